import tasks
import server/scenarios { Reply, kill, set_disk_fault, start }
import ../scenes {
  Cash, Point, award, award_between, collect_at_both, nomsa_at_one_point, nomsa_at_two_points,
  officer, oldest_conflict, open_conflicts, pass_months, recover, restart, send_action,
  send_decision, send_recovery, statement, supervisor, with_server,
}

with scenarios

// Nomsa collects March at two pay points. Returns her id and one of them.
fn collect_twice() -> (Text, Point) {
  (id, qunu, mvezo) = nomsa_at_two_points()
  _ = collect_at_both(id, qunu, mvezo)
  (id, qunu)
}

test "a double collection goes to a supervisor, who spreads its recovery" {
  with_server(() => {
    (id, qunu) = collect_twice()
    open = open_conflicts()
    expect open.int_at("items.size") == 1 and open.int_at("items.0.amount") == 200_000
    expect open.json_at("items.0.reasons") == `["double_collection"]`
    conflict = open.text_at("items.0.id")
    body = `{"action":"recover","amount":200000,"months":4}`
    expect officer().post("/conflicts/{conflict}/decision", body).status() == 403
    expect send_decision(conflict, body).text_at("closed.by") == "supervisor:sipho"
    expect send_decision(conflict, body).text_at("error") == "closed"
    expect open_conflicts().int_at("items.size") == 0
    expect supervisor().get("/conflicts?status=closed").text_at("items.0.id") == conflict

    for due in [150_000, 150_000, 150_000, 150_000, 200_000] {
      pass_months(1)
      list = qunu.download()
      expect list.total == due
      _ = list.upload([Cash { receipt: list.id, beneficiary: id, amount: due }])
      _ = list.report(1)
    }

    expect statement(id).int_at("overpaid.recovered") == 200_000
  })
}

test "a second recovery spreads all that's left afresh" {
  with_server(() => {
    (id, qunu, mvezo) = nomsa_at_two_points()
    _ = collect_at_both(id, qunu, mvezo)
    recover(200_000, months: 4)
    pass_months(1)
    _ = collect_at_both(id, qunu, mvezo)
    recover(150_000, months: 3)
    april = statement(id)
    expect april.int_at("collected") == 2 * 200_000 + 2 * 150_000
    expect april.int_at("overpaid.to_recover") == 300_000
    expect april.int_at("overpaid.instalment") == 100_000

    pass_months(4)
    august = statement(id)
    expect august.int_at("owed") == 500_000 and august.int_at("overpaid.recovered") == 350_000
    expect august.int_at("overpaid.to_recover") == 0
  })
}

test "recovery waits while there's no award, or the grant is at the minimum" {
  with_server(() => {
    (id, _) = collect_twice()
    recover(200_000, months: 1)
    award_between(id, "2027-04", "2027-04", 0)
    award_between(id, "2027-05", "2027-05", 50_000)
    pass_months(1)

    // These are May, June and July.
    for (owed, to_recover) in [(50_000, 200_000), (100_000, 50_000), (250_000, 0)] {
      pass_months(1)
      shown = statement(id)
      expect shown.int_at("owed") == owed and shown.int_at("overpaid.to_recover") == to_recover
    }
  })
}

test "a recovery is spread over 1 to 120 months, and its instalment is rounded up" {
  with_server(() => {
    (id, _) = collect_twice()
    for months in [0, 121] {
      expect send_recovery(oldest_conflict(), 200_000, months).status() == 400
    }

    recover(200_000, months: 120)
    expect statement(id).int_at("overpaid.instalment") == 1_667
    pass_months(1)
    expect statement(id).int_at("owed") == 198_333
  })
}

test "recovery leaves the protected minimum that applied when the month began" {
  with_server(() => {
    (id, qunu) = collect_twice()
    recover(200_000, months: 1)
    pass_months(1)
    expect qunu.download().total == 50_000

    restart(["PROTECTED_MINIMUM=180000"])
    pass_months(1)
    expect statement(id).int_at("months.1.owed") == 50_000
    expect statement(id).int_at("months.2.owed") == 180_000
  })
}

test "the minimum is whatever it's set to, from nothing to more than the grant" {
  minimum = each(0, 1, 199_999, 100_000_000)
  with_server(() => {
    restart(["PROTECTED_MINIMUM={minimum}"])
    (id, _) = collect_twice()
    recover(200_000, months: 1)
    pass_months(1)
    expect statement(id).int_at("months.1.owed") == min(minimum, 200_000)
  })
}

test "a month keeps its minimum across restarts, even if nothing was saved in it" {
  with_server(() => {
    restart(["PROTECTED_MINIMUM=180000"])
    (id, _) = collect_twice()
    recover(200_000, months: 1)
    pass_months(1)
    expect statement(id).int_at("months.1.withheld") == 20_000

    // May has begun too, so the lower minimum is for June on.
    pass_months(1)
    restart(["PROTECTED_MINIMUM=50000"])
    pass_months(1)
    shown = statement(id)
    expect [1, 2, 3].map(at => shown.int_at("months.{at}.withheld")) == [20_000, 20_000, 150_000]
  })
}

test "the service starts on a full disk, if the minimum is as it was" {
  with_server(() => {
    (id, _) = collect_twice()
    pass_months(1)
    kill()
    set_disk_fault(:full)
    start([])
    expect statement(id).int_at("owed") == 200_000
  })
}

test "a decision is refused if the overpayment has grown since the supervisor looked" {
  with_server(() => {
    (id, _) = collect_twice()
    conflict = oldest_conflict()
    _ = award(id, "2027-03", 190_000)
    expect send_action(conflict, "write_off", 200_000).text_at("error") == "amount_changed"
    decided = send_action(conflict, "write_off", 210_000)
    expect decided.json_at("reasons") == `["double_collection","award_lowered"]`
    pass_months(1)
    expect statement(id).int_at("owed") == 190_000
  })
}

test "a late double collection all goes to a supervisor, even after a write-off and a raise" {
  with_server(() => {
    (id, qunu, mvezo) = nomsa_at_two_points()
    (march, offline) = (qunu.download(), mvezo.download())
    paid = Cash { receipt: "1", beneficiary: id, amount: 200_000 }
    _ = march.upload([paid])
    _ = march.report(1)
    pass_months(1)
    april = qunu.download()
    _ = april.upload([Cash { ..paid, receipt: "2", amount: 400_000 }])
    _ = april.report(1)
    conflict = oldest_conflict()
    expect send_action(conflict, "write_off", 200_000).status() == 200
    expect award(id, "2027-04", 250_000).int_at("owed") == 50_000

    _ = offline.upload([paid])
    expect open_conflicts().int_at("items.0.amount") == 200_000
    expect statement(id).int_at("months.1.owed") == 50_000
  })
}

test "a conflict clears when a corrected award covers the overpayment" {
  with_server(() => {
    (id, qunu) = nomsa_at_one_point()
    _ = qunu.download().upload([Cash { receipt: "1", beneficiary: id, amount: 210_000 }])
    conflict = oldest_conflict()
    _ = award(id, "2027-03", 210_000)
    shown = supervisor().get("/conflicts/{conflict}")
    expect shown.json_at("reasons") == `["more_than_due"]`
      and shown.text_at("closed.outcome") == "cleared"
    expect statement(id).int_at("owed") == 0
  })
}

test "of two decisions at once, only one takes effect" {
  with_server(() => {
    (id, _) = collect_twice()
    conflict = oldest_conflict()
    bodies = [
      `{"action":"write_off","amount":200000}`,
      `{"action":"recover","amount":200000,"months":2}`,
    ]
    statuses =
      simulate(only: [], () => tasks.map_index(2, i => send_decision(conflict, bodies[i]).status()))
    expect statuses.sorted() == [200, 409]
    expect statement(id)
        .int_at(if statuses[0] == 200 { "overpaid.written_off" } else { "overpaid.to_recover" })
      == 200_000
  })
}
