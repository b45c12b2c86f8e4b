// A supervisor says whose a mistyped payment was. The cases begin in March, with two people who
// each have R2,000 a month from then.
import json
import tasks
import server/scenarios { Reply, kill, start }
import ./scenes {
  Cash, Download, March, add_beneficiary, add_pay_point, add_stand_in, award, conflict_on, details,
  end_stand_in, expect_refusal, march, nomsa, officer, oldest_conflict, only_conflict,
  open_conflicts, outcome, pass_months, restart, send_action, send_assignment, send_query,
  statement, thabo, with_server, zola,
}

with scenarios

// Nomsa collected it, and her ID number was typed in place of her id.
const mistyped = Cash { receipt: "1", beneficiary: nomsa, amount: 200_000 }

// Returns the ids of the payment and of its conflict.
fn Download.upload_mistyped(self, cash: Cash = mistyped) -> (Text, Text) {
  payment = @upload([cash]).text_at("payments.0.payment")
  open = open_conflicts()
  last = "items.{open.int_at("items.size") - 1}"
  expect open.text_at("{last}.payment.id") == payment
  expect open.json_at("{last}.reasons") == `["unknown_beneficiary"]`
  (payment, open.text_at("{last}.id"))
}

fn Download.paid(self) -> Int { @look_up().int_at("paid") }

fn owed(beneficiary: Str) -> Int { statement(beneficiary).int_at("owed") }

fn payments_of(beneficiary: Str) -> Reply { officer().get("/beneficiaries/{beneficiary}/payments") }

test "an assigned payment is that person's, and pays their month" {
  with_server(() => {
    March { list, her, .. } = march()
    (payment, conflict) = list.upload_mistyped()
    expect owed(her) == 200_000 and list.paid() == 200_000
    before = officer().get("/lists/{list.id}/payments")
    assigned = send_assignment(conflict, her)
    expect assigned.status() == 200 and assigned.text_at("payment.beneficiary") == her
    expect assigned.text_at("beneficiary") == nomsa and assigned.int_at("amount") == 200_000

    for is_restarted in [false, true] {
      if is_restarted { restart() }

      expect outcome(conflict) == "assign" and open_conflicts().int_at("items.size") == 0
      expect statement(her).int_at("collected") == 200_000 and owed(her) == 0
      hers = payments_of(her)
      expect hers.int_at("items.size") == 1 and hers.text_at("items.0.id") == payment
      expect hers.text_at("items.0.beneficiary") == her and hers.int_at("items.0.overpaid") == 0
      expect hers.json_at("items.0.months") == `[{"month":"2027-03","amount":200000}]`
      for field in [
        "pay_point", "list", "receipt", "collector", "paid_on", "amount", "uploaded_at",
      ] {
        expect hers.json_at("items.0.{field}") == before.json_at("items.0.{field}")
      }

      expect officer().get("/lists/{list.id}/payments").json_at("items") == hers.json_at("items")
      expect list.paid() == 200_000
    }
  })
}

test "only a supervisor assigns a payment, once, and to someone who's known" {
  with_server(() => {
    March { list, her, him, .. } = march()
    (payment, conflict) = list.upload_mistyped()
    body = json.object().put("action", "assign").put("beneficiary", her).finish()
    expect officer().post("/conflicts/{conflict}/decision", body).status() == 403
    for id in ["nobody", nomsa, "", "x".repeat(60_000)] {
      expect_refusal(send_assignment(conflict, id), 400, "unknown_beneficiary")
    }

    expect send_action(conflict, "assign").status() == 400
    expect oldest_conflict() == conflict

    expect send_assignment(conflict, her).status() == 200
    expect_refusal(send_assignment(conflict, her), 409, "closed")
    query = send_query(payment)
    expect query.text_at("beneficiary") == her
    expect_refusal(send_assignment(query.text_at("id"), him), 400, "wrong_action")
  })
}

test "assigning a late payment pays a held month, and clears the shortage" {
  with_server(() => {
    March { list, her, him, .. } = march()
    _ = list.report(0)
    _ = list.record_bag("returned", "B", 200_000)
    shortage = oldest_conflict()
    (_, conflict) = list.upload_mistyped()
    expect list.look_up().int_at("short") == 200_000

    pass_months(4)
    expect send_assignment(conflict, her).status() == 200
    hers = statement(her)
    expect hers.int_at("months.0.paid") == 200_000 and hers.int_at("owed") == 800_000
    expect hers.int_at("overpaid.undecided") == 0
    expect outcome(shortage) == "cleared" and open_conflicts().int_at("items.size") == 0
    expect list.look_up().text_at("status") == "settled" and list.paid() == 200_000
    expect statement(him).int_at("months.0.lapsed") == 200_000
  })
}

test "an assigned payment can be a double collection" {
  with_server(() => {
    March { point, list, her, .. } = march()
    mvezo = add_pay_point("Mvezo")
    _ = officer().put("/beneficiaries/{her}", details(nomsa, [point.id, mvezo.id]))
    _ = mvezo.download().upload([Cash { ..mistyped, beneficiary: her }])
    (_, conflict) = list.upload_mistyped()
    expect send_assignment(conflict, her).status() == 200
    expect statement(her).int_at("collected") == 400_000
    _ = only_conflict(["double_collection"], :overpayment(her, 200_000))
  })
}

test "an assigned payment opens no query whoever collected it, and can be rejected later" {
  with_server(() => {
    March { list, her, him, .. } = march()
    (payment, conflict) = list.upload_mistyped()
    expect send_assignment(conflict, him).status() == 200
    expect open_conflicts().int_at("items.size") == 0 and owed(him) == 0 and owed(her) == 200_000

    expect send_action(conflict_on(payment), "reject").status() == 200
    expect owed(him) == 200_000 and owed(her) == 200_000 and list.paid() == 0
  })
}

test "an assigned payment can't pay a month that has lapsed" {
  with_server(() => {
    March { list, her, .. } = march(is_cash_sent: false)
    (_, conflict) = list.upload_mistyped()
    _ = list.report(1)
    pass_months(4)
    expect statement(her).int_at("months.0.lapsed") == 200_000

    expect send_assignment(conflict, her).status() == 200
    expect statement(her).int_at("months.0.lapsed") == 200_000 and owed(her) == 800_000
    _ = only_conflict(["more_than_due"], :overpayment(her, 200_000))
  })
}

test "a mistyped payment that's uploaded again after it's assigned counts once" {
  with_server(() => {
    March { point, list, her, .. } = march()
    (payment, conflict) = list.upload_mistyped()
    _ = send_assignment(conflict, her)
    _ = list.report(1)
    restart()
    for each_list in [list, point.download()] {
      again = each_list.upload([mistyped])
      expect again.text_at("payments.0.outcome") == "duplicate"
      expect again.text_at("payments.0.payment") == payment
    }

    expect statement(her).int_at("collected") == 200_000 and list.paid() == 200_000
    expect open_conflicts().int_at("items.size") == 0
  })
}

test "an overpayment or a list's cash can't be assigned, even while a payment is queried" {
  with_server(() => {
    March { list, her, .. } = march()
    uploaded = list.upload([Cash { ..mistyped, beneficiary: her, amount: 200_001 }])
    _ = list.report(1)
    _ = list.record_bag("returned", "B", 0)
    for count in [2, 3] {
      if count == 3 { _ = send_query(uploaded.text_at("payments.0.payment")) }
      open = open_conflicts()
      expect open.int_at("items.size") == count
      for at in 0..count {
        for id in [her, "nobody"] {
          expect_refusal(send_assignment(open.text_at("items.{at}.id"), id), 400, "wrong_action")
        }
      }
    }
  })
}

test "a query on an assigned payment delays its person's overpayment and its list's cash" {
  with_server(() => {
    March { list, her, .. } = march()
    (payment, conflict) = list.upload_mistyped(Cash { ..mistyped, amount: 300_000 })
    expect conflict_on(payment) == conflict
    expect send_assignment(conflict, her).int_at("payment.overpaid") == 100_000
    _ = list.report(1)
    _ = list.record_bag("returned", "B", 0)
    open = open_conflicts()
    expect open.int_at("items.size") == 2

    query = conflict_on(payment)
    for at in 0..2 {
      expect_refusal(
        send_action(open.text_at("items.{at}.id"), "write_off", 100_000),
        409,
        "payments_undecided",
      )
    }

    expect send_action(query, "accept").text_at("closed.outcome") == "accept"
    for at in 0..2 {
      expect send_action(open.text_at("items.{at}.id"), "write_off", 100_000).status() == 200
    }
  })
}

test "ending a stand-in in the past queries an assigned payment that they collected" {
  with_server(() => {
    March { list, her, .. } = march()
    stand_in = add_stand_in(her, thabo, "2027-01-01")
    (payment, conflict) = list.upload_mistyped(Cash { ..mistyped, collector: thabo })
    _ = send_assignment(conflict, her)
    _ = end_stand_in(her, stand_in, "2027-02-28")
    query = open_conflicts()
    expect query.text_at("items.0.payment.id") == payment
    expect query.json_at("items.0.reasons") == `["collector_not_allowed"]`
    expect send_action(query.text_at("items.0.id"), "reject").status() == 200
    expect owed(her) == 200_000
  })
}

test "a payment can be assigned to someone who was entered after its list, and then rejected" {
  with_server(() => {
    March { list, .. } = march()
    (payment, conflict) = list.upload_mistyped()
    pass_months(2)
    newcomer = add_beneficiary("5001010000003", [add_pay_point("Mvezo")])
    _ = award(newcomer, "2027-05", 200_000)
    expect send_assignment(conflict, newcomer).status() == 200
    expect owed(newcomer) == 200_000
    _ = only_conflict(["more_than_due"], :overpayment(newcomer, 200_000))

    expect send_action(conflict_on(payment), "reject").status() == 200
    expect owed(newcomer) == 200_000 and open_conflicts().int_at("items.size") == 0
  })
}

test "a payment is charged once at most, when supervisors assign and reject it at the same time" {
  with_server(() => {
    March { list, her, him, .. } = march()
    (_, conflict) = list.upload_mistyped()
    statuses = simulate(only: [], () => tasks.map_index(4, i => match i {
      0 => send_assignment(conflict, her).status()
      1 => send_assignment(conflict, him).status()
      2 => send_action(conflict, "reject").status()
      else => list.upload([mistyped]).status()
    }))

    expect (owed(her), owed(him), list.paid()) == match statuses {
      [200, 409, 409, 200] => (0, 200_000, 200_000)
      [409, 200, 409, 200] => (200_000, 0, 200_000)
      [409, 409, 200, 200] => (200_000, 200_000, 0)
      else => panic("it answered {statuses}")
    }
  })
}

test "whatever fails during an assignment, it's made whole or not at all" {
  set_time_limit(120s)
  with_server(() => {
    March { list, her, .. } = march()
    _ = list.report(0)
    (_, conflict) = list.upload_mistyped()
    reply = simulate(() => send_assignment(conflict, her))
    is_assigned = open_conflicts().int_at("items.size") == 0
    if reply.end is :status(200) { expect is_assigned }
    expect (owed(her), list.paid()) == if is_assigned { (0, 200_000) } else { (200_000, 0) }
    expect send_assignment(conflict, her).status() == if is_assigned { 409 } else { 200 }
    expect statement(her).int_at("collected") == 200_000
  })
}

type Few = Int where 0 <= it <= 4

// What happens to two people alike while a mistyped payment waits.
type Event = wait(months: Few) | change_award(Few) | collect_elsewhere(Few) | report
type Events = List<Event> where it.size <= 6

test "assigning a payment does to an account what uploading it at that moment does to its twin's" (
  is_cash_sent: Bool,
  size: Few,
  events: Events,
) {
  set_time_limit(5m)
  with_server(() => {
    March { point, list, her, him, .. } = march(is_cash_sent)
    mvezo = add_pay_point("Mvezo")
    for (id, number) in [(her, nomsa), (him, zola)] {
      _ = officer().put("/beneficiaries/{id}", details(number, [point.id, mvezo.id]))
    }

    cash = Cash { ..mistyped, amount: 100_000 * (size + 1) }
    (_, conflict) = list.upload_mistyped(cash)
    for at, event in events {
      match event {
        :wait(months) => pass_months(months)
        :change_award(amount) => for id in [her, him] { _ = award(id, "2027-03", 100_000 * amount) }
        :collect_elsewhere(amount) => {
          other = mvezo.download()
          _ = other.upload([her, him].map(id => Cash {
            receipt: "{at} {id}",
            beneficiary: id,
            amount: 100_000 * (amount + 1),
          }))

          _ = other.report(2)
        }
        :report => { _ = list.report(1) }
      }
    }

    assigned = send_assignment(conflict, her)
    twin = list.upload([Cash { ..cash, receipt: "2", beneficiary: him }])
    uploaded = send_query(twin.text_at("payments.0.payment"))
    expect assigned.json_at("payment.months") == uploaded.json_at("payment.months")
    expect overpayment_reasons(her) == overpayment_reasons(him)

    // Putting the award back shows what each overpayment was put down to.
    for is_put_back in [false, true] {
      if is_put_back {
        for id in [her, him] { _ = award(id, "2027-03", 200_000) }
      }

      for field in ["months", "overpaid", "collected"] {
        expect statement(her).json_at(field) == statement(him).json_at(field)
      }
    }
  })
}

fn overpayment_reasons(beneficiary: Str) -> List<Text> {
  for conflict in json.parse(open_conflicts().body).at("items").items() {
    if conflict.at("payment").at("id").opt_text() is not none { continue }
    if conflict.at("beneficiary").opt_text() == beneficiary {
      return conflict.at("reasons").decode<List<Text>>()
    }
  }

  []
}
