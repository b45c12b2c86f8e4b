import tasks
import server/scenarios { day, move_clock }
import ./scenes {
  Cash, add_pay_point, add_stand_in, collect, conflict_on, details, end_stand_in, expect_refusal,
  nomsa, nomsa_at_one_point, nomsa_at_two_points, officer, only_conflict, open_conflicts,
  pass_months, pensioner, send_action, send_query, send_recovery, statement, thabo, with_server,
}

with scenarios

test "what an ended stand-in collected is owed again if it's rejected, whichever was known first" {
  is_ended_first = each(true, false)
  with_server(() => {
    (id, qunu) = nomsa_at_one_point()
    stand_in = add_stand_in(id, thabo, "2027-01-01")
    list = qunu.download()
    move_clock(day)
    if is_ended_first { _ = end_stand_in(id, stand_in, "2027-03-01") }
    on_time = Cash { receipt: "1", beneficiary: id, amount: 50_000, collector: thabo }
    _ = list.upload([
      on_time,
      Cash { ..on_time, receipt: "2", amount: 150_000, paid_on: "2027-03-02" },
    ])
    _ = end_stand_in(id, stand_in, "2027-03-01")

    conflict = only_conflict(["collector_not_allowed"])
    expect statement(id).int_at("owed") == 0
    expect send_action(conflict, "write_off", 150_000).status() == 400
    expect send_action(conflict, "reject").text_at("payment.receipt") == "2"
    expect statement(id).int_at("owed") == 150_000
    expect officer().get("/beneficiaries/{id}/payments").json_at("items.1.is_rejected") == "true"

    // The rejected payment isn't queried again.
    _ = end_stand_in(id, stand_in, "2026-12-31")
    expect send_action(only_conflict(["collector_not_allowed"]), "accept").status() == 200
    expect statement(id).int_at("owed") == 150_000
  })
}

test "a beneficiary isn't made to repay what a stranger collected" {
  with_server(() => {
    (id, qunu) = nomsa_at_one_point()
    list = qunu.download()
    hers = Cash { receipt: "1", beneficiary: id, amount: 200_000 }
    _ = list.upload([Cash { ..hers, receipt: "2", collector: thabo }])
    stranger = only_conflict(["collector_not_allowed"])
    move_clock(1m)
    _ = list.upload([hers])

    overpayment = open_conflicts().text_at("items.1.id")
    refused = send_recovery(overpayment, 200_000, months: 2)
    expect refused.text_at("error") == "payments_undecided"
    _ = send_action(stranger, "reject")
    expect open_conflicts().int_at("items.size") == 0
    expect statement(id).int_at("owed") == 0 and statement(id).int_at("overpaid.undecided") == 0
  })
}

test "a month isn't paid again when a double collection is written off, and rejected later" {
  amount = each(200_000, 20_000_000)
  with_server(() => {
    (id, qunu, mvezo) = nomsa_at_two_points()
    stand_in = add_stand_in(id, thabo, "2027-01-01")
    (here, there) = (qunu.download(), mvezo.download())
    hers = Cash { receipt: "1", beneficiary: id, amount: 200_000 }
    _ = here.upload([hers])
    _ = there.upload([Cash { ..hers, amount, collector: thabo }])
    expect send_action(only_conflict(["double_collection"]), "write_off", amount).status() == 200

    _ = end_stand_in(id, stand_in, "2027-02-28")
    expect send_action(only_conflict(["collector_not_allowed"]), "reject").status() == 200
    expect statement(id).int_at("owed") == 0
    expect statement(id).int_at("overpaid.written_off") == 0
  })
}

test "each odd payment is kept, counted and sent to a supervisor" {
  with_server(() => {
    qunu = add_pay_point("Qunu")
    list = qunu.download()
    id = pensioner([qunu], "2027-03")
    paid = Cash { receipt: "1", beneficiary: id, amount: 100 }
    _ = list.upload([paid])
    _ = send_action(only_conflict(["not_on_list"]), "accept")
    _ = list.report(1)
    _ = list.upload([Cash { ..paid, receipt: "2" }])
    _ = send_action(only_conflict(["after_report"]), "accept")

    next = qunu.download()
    _ = next.upload([Cash { ..paid, amount: 200 }])
    _ = send_action(only_conflict(["receipt_reused"]), "accept")
    for date in ["2027-02-28", "2027-03-02"] {
      _ = next.upload([Cash { ..paid, receipt: date, paid_on: date }])
      _ = send_action(only_conflict(["impossible_date"]), "accept")
    }

    expect statement(id).int_at("owed") == 200_000 - 600
  })
}

test "a payment to nobody that's known can be rejected, but not just accepted" {
  with_server(() => {
    _ = add_pay_point("Qunu")
      .download()
      .upload([Cash { receipt: "1", beneficiary: "mistyped", amount: 100 }])
    conflict = only_conflict(["unknown_beneficiary"])
    expect send_action(conflict, "accept").status() == 400
    expect send_action(conflict, "reject").int_at("amount") == 100
  })
}

// Nomsa's March is recorded as paid to that collector. Returns her id and the payment's.
fn march_paid_to(collector: Str) -> (Text, Text) {
  (id, qunu) = nomsa_at_one_point()
  (id, collect(qunu.download(), id, 200_000, collector))
}

test "a supervisor can query a payment that nothing else did, until it's rejected" {
  with_server(() => {
    (id, payment) = march_paid_to(nomsa)
    pass_months(1)
    before = statement(id)
    expect officer().post("/payments/{payment}/query", "\{}").status() == 403
    expect send_query("unknown").status() == 404

    first = send_query(payment)
    expect first.status() == 200 and first.text_at("payment.id") == payment
    expect send_query(payment).body == first.body
    expect only_conflict(["disputed"]) == first.text_at("id")
    expect statement(id).body == before.body and before.int_at("owed") == 200_000

    expect send_action(first.text_at("id"), "accept").status() == 200
    expect send_action(conflict_on(payment), "reject").status() == 200
    expect statement(id).int_at("owed") == 400_000
    refused = send_query(payment)
    expect_refusal(refused, 409, "already_rejected")
    expect open_conflicts().int_at("items.size") == 0
  })
}

test "a payment that's already queried keeps its conflict, which gains the reason once" {
  with_server(() => {
    (_, payment) = march_paid_to(thabo)
    conflict = only_conflict(["collector_not_allowed"])
    for _ in 0..2 { expect conflict_on(payment) == conflict }
    expect only_conflict(["collector_not_allowed", "disputed"]) == conflict
  })
}

test "changing an ID number queries nothing" {
  with_server(() => {
    (id, _) = march_paid_to(nomsa)
    changed = details(thabo, [add_pay_point("Mvezo").id])
    expect officer().put("/beneficiaries/{id}", changed).status() == 200
    expect open_conflicts().int_at("items.size") == 0
  })
}

test "a payment is credited once, however many supervisors query and reject it at the same time" {
  with_server(() => {
    (id, payment) = march_paid_to(nomsa)
    statuses = simulate(only: [], () => tasks.map_index(3, _ => {
      queried = send_query(payment)
      if queried.status() != 200 { return queried.status() }
      send_action(queried.text_at("id"), "reject").status()
    }))

    expect statuses.sorted() == [200, 409, 409]
    expect statement(id).int_at("owed") == 200_000 and open_conflicts().int_at("items.size") == 0
  })
}
