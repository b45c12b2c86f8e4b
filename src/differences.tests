// The cases begin in March, with two people who each have R2,000 a month from then.
import json
import tasks
import server/scenarios { Reply, kill, start }
import ./scenes {
  Cash, Download, March, add_pay_point, bag_body, conflict_on, details, expect_refusal, march,
  nomsa, officer, oldest_conflict, only_conflict, open_conflicts, outcome, pass_months, restart,
  send_action, send_decision, send_query, statement, with_server,
}

with scenarios

// Uploads these, reports on the list, and returns bag B.
fn Download.finish(self, paid: [Cash], returned: Int) -> Reply {
  uploaded = @upload(paid)
  expect @report(paid.size).status() == 204
    and @record_bag("returned", "B", returned).status() == 201
  uploaded
}

fn Download.status(self) -> Text { @look_up().text_at("status") }

fn amounts(list: Reply) -> List<Int> {
  ["short", "undecided", "charged", "written_off", "accepted"].map(name => list.int_at(name))
}

fn charged_to_pay_point() -> Int { officer().get("/pay-points").int_at("items.0.charged") }

test "a list whose cash was all paid is settled by an empty bag" {
  with_server(() => {
    March { list, hers, his, .. } = march()
    for _ in 0..2 { _ = list.upload([hers, his]) }
    shown = list.look_up()
    expect shown.text_at("status") == "unreported"
    expect shown.int_at("offered") == 400_000 and shown.int_at("paid") == 400_000
    _ = list.report(2)
    expect list.status() == "uncounted" and list.look_up().json_at("short") == "null"

    counted = list.record_bag("returned", "B", 0)
    expect counted.text_at("status") == "settled" and counted.int_at("short") == 0
    expect open_conflicts().int_at("items.size") == 0
    expect officer().get("/lists?status=settled").text_at("items.0.id") == list.id
    expect officer().get("/lists/{list.id}/payments").int_at("items.size") == 2
  })
}

test "rejecting a payment leaves a settled list short, but querying it doesn't" {
  with_server(() => {
    March { list, hers, his, .. } = march()
    queried = send_query(list.finish([hers, his], 0).text_at("payments.1.payment"))
    expect list.status() == "settled"
    _ = send_action(queried.text_at("id"), "reject")
    expect statement(his.beneficiary).int_at("owed") == 200_000
    expect list.look_up().int_at("paid") == 200_000
    _ = only_conflict(["cash_short"], :cash(list.id, 200_000))
  })
}

test "a report counts a bag that came back before it, and rejecting a mistake clears the surplus" {
  with_server(() => {
    March { list, hers, .. } = march()
    _ = list.upload([hers, Cash { ..hers, amount: 20_000 }])
    expect list.record_bag("returned", "B", 200_000).json_at("short") == "null"
    _ = list.report(2)

    // Her overpayment and the reused receipt are before it.
    open = open_conflicts()
    expect open.json_at("items.2.reasons") == `["cash_over"]`
      and open.int_at("items.2.amount") == 20_000
    expect open.json_at("items.0.reasons") == `["receipt_reused"]`
    _ = send_action(open.text_at("items.0.id"), "reject")
    expect outcome(open.text_at("items.2.id")) == "cleared" and list.status() == "settled"
  })
}

test "a double collection leaves neither pay point short" {
  with_server(() => {
    March { point, list, hers, .. } = march()
    mvezo = add_pay_point("Mvezo")
    _ = officer().put("/beneficiaries/{hers.beneficiary}", details(nomsa, [point.id, mvezo.id]))
    other = mvezo.download()
    _ = other.record_bag("sent", "A", 200_000)
    _ = list.finish([hers], 200_000)
    _ = other.finish([hers], 0)

    expect list.status() == "settled" and other.status() == "settled"
    open = open_conflicts()
    expect open.int_at("items.size") == 1 and open.int_at("items.0.amount") == 200_000
    expect open.json_at("items.0.reasons") == `["double_collection"]`
    expect open.text_at("items.0.beneficiary") == hers.beneficiary
  })
}

test "a difference that passes zero clears its conflict, and opens one the other way" {
  with_server(() => {
    March { list, hers, .. } = march()
    _ = list.finish([hers], 150_000)
    shortage = only_conflict(["cash_short"], :cash(list.id, 50_000))
    _ = list.record_bag("sent", "C", 1)
    expect only_conflict(["cash_short"], :cash(list.id, 50_001)) == shortage
    expect list.record_bag("returned", "D", 50_002).int_at("short") == -1
    expect only_conflict(["cash_over"], :cash(list.id, 1)) != shortage
      and outcome(shortage) == "cleared"
  })
}

test "nothing that a pay point sends after its report lessens its shortage" {
  with_server(() => {
    March { point, list, hers, his, .. } = march()
    _ = list.finish([hers], 0)
    before = list.look_up()
    _ = list.upload([hers, his, Cash { ..his, beneficiary: "mistyped" }])
    expect list.report(3).status() == 204
    _ = point.download().upload([hers, his, Cash { ..his, receipt: "3" }])
    expect list.look_up().body == before.body and before.int_at("short") == 200_000
  })
}

test "a shortage is recounted, charged, and repaid by returning a bag" {
  with_server(() => {
    March { list, hers, .. } = march()
    _ = list.finish([hers], 150_000)
    conflict = only_conflict(["cash_short"], :cash(list.id, 50_000))
    expect list.record_bag("returned", "B", 150_000).status() == 200
    expect_refusal(list.record_bag("returned", "B", 180_000), 409, "bag_recorded")
    recount = bag_body("returned", "B", 180_000, is_recount: true)
    expect officer().post("/lists/{list.id}/cash", recount).status() == 403
    expect list.recount("returned", "B", 180_000).status() == 201
    expect only_conflict(["cash_short"], :cash(list.id, 20_000)) == conflict

    expect_refusal(send_action(conflict, "charge", 50_000), 409, "amount_changed")
    expect send_action(conflict, "charge", 20_000).text_at("closed.outcome") == "charge"
    expect_refusal(send_action(conflict, "charge", 20_000), 409, "closed")
    expect list.status() == "settled" and charged_to_pay_point() == 20_000

    repaid = list.record_bag("returned", "C", 20_000)
    expect amounts(repaid) == [0, 0, 0, 0, 0] and charged_to_pay_point() == 0
    expect repaid.int_at("cash.size") == 4
  })
}

test "a change toward zero cancels what's undecided, then what's charged, then what's written off" {
  with_server(() => {
    March { list, hers, .. } = march()
    _ = list.finish([hers], 100_000)
    _ = send_action(only_conflict(["cash_short"], :cash(list.id, 100_000)), "charge", 100_000)
    _ = list.recount("returned", "B", 70_000)
    _ = send_action(only_conflict(["cash_short"], :cash(list.id, 30_000)), "write_off", 30_000)
    _ = list.recount("returned", "B", 50_000)
    last = only_conflict(["cash_short"], :cash(list.id, 20_000))
    expect amounts(list.record_bag("returned", "C", 90_000)) == [60_000, 0, 30_000, 30_000, 0]
    expect outcome(last) == "cleared"
    expect amounts(list.record_bag("returned", "D", 70_000)) == [-10_000, 10_000, 0, 0, 0]

    surplus = only_conflict(["cash_over"], :cash(list.id, 10_000))
    expect_refusal(send_action(surplus, "write_off", 10_000), 400, "wrong_action")
    expect send_action(surplus, "accept", 10_000).status() == 200
    expect list.status() == "settled" and amounts(list.look_up()) == [-10_000, 0, 0, 0, 10_000]
  })
}

test "a pay point is charged the total over its own lists" {
  with_server(() => {
    March { point, list, hers, his, .. } = march()
    _ = list.finish([hers, his], 0)
    for (at, amount) in [(point, 100), (point, 20), (add_pay_point("Mvezo"), 3)] {
      next = at.download()
      _ = next.record_bag("sent", "A", amount)
      _ = next.finish([], 0)
      _ = send_action(only_conflict(["cash_short"], :cash(next.id, amount)), "charge", amount)
    }

    expect [0, 1].map(at => officer().get("/pay-points").int_at("items.{at}.charged")) == [120, 3]
  })
}

test "each conflict takes only the actions that suit it" {
  with_server(() => {
    March { list, hers, .. } = march()
    uploaded = list.finish([Cash { ..hers, amount: 200_001 }], 199_998)
    overpayment = oldest_conflict()
    expect_refusal(send_action(overpayment, "charge", 1), 400, "wrong_action")
    _ = send_action(overpayment, "write_off", 1)

    shortage = only_conflict(["cash_short"], :cash(list.id, 1))
    for body in [
      `{"action":"accept"}`,
      `{"action":"reject"}`,
      `{"action":"accept","amount":1}`,
      `{"action":"recover","amount":1,"months":1}`,
    ] {
      expect_refusal(send_decision(shortage, body), 400, "wrong_action")
    }

    _ = list.record_bag("returned", "C", 2)
    surplus = only_conflict(["cash_over"], :cash(list.id, 1))
    expect_refusal(send_action(surplus, "charge", 1), 400, "wrong_action")
    expect_refusal(send_action(surplus, "accept", 2), 409, "amount_changed")
    expect send_action(surplus, "accept").status() == 400

    query = conflict_on(uploaded.text_at("payments.0.payment"))
    expect_refusal(send_action(surplus, "accept", 1), 409, "payments_undecided")
    for action in ["charge", "accept"] {
      expect_refusal(send_action(query, action, 200_001), 400, "wrong_action")
    }

    expect send_action(query, "accept").status() == 200
    expect send_action(surplus, "accept", 1).status() == 200
  })
}

test "a query on another list's payment doesn't delay a decision" {
  with_server(() => {
    March { point, list, hers, his, .. } = march()
    _ = list.finish([hers], 0)
    conflict = only_conflict(["cash_short"], :cash(list.id, 200_000))
    _ = point.download().upload([Cash { ..his, collector: "stranger" }])
    expect send_action(conflict, "charge", 200_000).status() == 200
  })
}

test "a shortage is decided once, when two supervisors and a returned bag come at the same time" {
  with_server(() => {
    March { list, hers, .. } = march()
    _ = list.finish([hers], 150_000)
    conflict = only_conflict(["cash_short"], :cash(list.id, 50_000))
    statuses = simulate(only: [], () => tasks.map_index(3, i => match i {
      0 => send_action(conflict, "charge", 50_000).status()
      1 => send_action(conflict, "write_off", 50_000).status()
      else => list.record_bag("returned", "C", 10_000).status()
    }))

    expect amounts(list.look_up()) == match statuses {
      [200, 409, 201] => [40_000, 0, 40_000, 0, 0]
      [409, 200, 201] => [40_000, 0, 0, 40_000, 0]
      [409, 409, 201] => [40_000, 40_000, 0, 0, 0]
      else => panic("it answered {statuses}")
    }
  })
}

// What's held and what has lapsed of this person's grant.
fn held_and_lapsed(paid: Cash) -> (Int, Int) {
  shown = statement(paid.beneficiary)
  (shown.int_at("held"), shown.int_at("lapsed"))
}

test "a shortage holds its list's months, so that a lost payment can still pay one" {
  with_server(() => {
    March { list, hers, his, .. } = march()
    _ = list.finish([], 200_000)
    conflict = only_conflict(["cash_short"], :cash(list.id, 200_000))
    pass_months(4)
    for paid in [hers, his] { expect held_and_lapsed(paid) == (200_000, 0) }

    payment = list.upload([hers]).text_at("payments.0.payment")
    shown = statement(hers.beneficiary)
    expect shown.int_at("months.0.paid") == 200_000 and shown.int_at("overpaid.undecided") == 0
    expect list.look_up().int_at("short") == 200_000
    expect_refusal(send_action(conflict, "charge", 200_000), 409, "payments_undecided")

    query = open_conflicts()
    expect query.text_at("items.1.payment.id") == payment
    _ = send_action(query.text_at("items.1.id"), "accept")
    expect outcome(conflict) == "cleared" and list.status() == "settled"
    expect held_and_lapsed(hers) == (0, 0) and held_and_lapsed(his) == (0, 200_000)
  })
}

test "cash that's recorded after the report holds nothing" {
  with_server(() => {
    March { point, list, hers, his, .. } = march(is_cash_sent: false)
    _ = list.report(0)
    expect list.status() == "uncounted" and open_conflicts().int_at("items.size") == 0
    pass_months(1)
    expect list.record_bag("sent", "A", 400_000).status() == 201
    pass_months(3)
    for paid in [hers, his] { expect held_and_lapsed(paid) == (0, 200_000) }

    expect point.client.post("/lists/{list.id}/cash", bag_body("returned", "B", 1)).status() == 403
    for path in ["/lists/{list.id}", "/lists"] { expect point.client.get(path).status() == 403 }
  })
}

test "a list holds through a repeated report and the next list, and only until it's first settled" {
  with_server(() => {
    March { point, list, hers, .. } = march()
    for _ in 0..2 { expect list.report(0).status() == 204 }
    next = point.download()
    expect statement(hers.beneficiary).json_at("awaiting") == json.encode([point.id])
    _ = next.report(0)
    pass_months(4)
    restart()
    expect held_and_lapsed(hers) == (200_000, 0)
    expect statement(hers.beneficiary).json_at("awaiting") == json.encode([point.id])

    _ = list.record_bag("returned", "B", 400_001)
    expect held_and_lapsed(hers) == (200_000, 0)
    _ = send_action(only_conflict(["cash_over"], :cash(list.id, 1)), "accept", 1)
    expect held_and_lapsed(hers) == (0, 200_000)

    expect list.recount("returned", "B", 0).text_at("status") == "unbalanced"
    pass_months(1)
    expect held_and_lapsed(hers) == (0, 400_000)
    expect statement(hers.beneficiary).json_at("awaiting") == "[]"
  })
}

test "a bag that's recounted to nothing before the report starts no hold, and after it ends none" {
  is_before = each(true, false)
  with_server(() => {
    March { list, hers, .. } = march()
    if is_before { _ = list.recount("sent", "A", 0) }
    _ = list.report(0)
    _ = list.recount("sent", "A", 0)
    _ = list.report(0)
    pass_months(4)
    expect held_and_lapsed(hers) == if is_before { (0, 200_000) } else { (200_000, 0) }
  })
}

test "a report that settles its list ends the hold at once" {
  with_server(() => {
    March { list, hers, .. } = march()
    expect list.record_bag("returned", "B", 400_000).text_at("status") == "unreported"
    pass_months(4)
    expect held_and_lapsed(hers) == (200_000, 0)
    _ = list.report(0)
    expect held_and_lapsed(hers) == (0, 200_000)
  })
}
