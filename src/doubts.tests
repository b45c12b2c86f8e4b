import server/scenarios { day, move_clock }
import ./scenes {
  Cash, add_pay_point, add_stand_in, end_stand_in, officer, open_conflicts, pensioner,
  send_decision, statement, with_server,
}

with scenarios

const thabo = "8001010000001"
const accept = `{"action":"accept"}`
const reject = `{"action":"reject"}`

// Expects just one open conflict, and returns its id.
fn only_conflict(reasons: Str) -> Text {
  open = open_conflicts()
  expect open.int_at("items.size") == 1 and open.json_at("items.0.reasons") == reasons
  open.text_at("items.0.id")
}

test "what an ended stand-in collected is owed again if it's rejected, whichever was known first" {
  is_ended_first = each(true, false)
  with_server(() => {
    qunu = add_pay_point("Qunu")
    id = pensioner([qunu], "2027-03")
    stand_in = add_stand_in(id, thabo, "2027-01-01")
    list = qunu.download()
    move_clock(day)
    if is_ended_first { _ = end_stand_in(id, stand_in, "2027-03-01") }
    on_time = Cash { receipt: "1", beneficiary: id, amount: 50_000, collector: thabo }
    _ = list.upload([
      on_time,
      Cash { ..on_time, receipt: "2", amount: 150_000, paid_on: "2027-03-02" },
    ])
    _ = end_stand_in(id, stand_in, "2027-03-01")

    conflict = only_conflict(`["collector_not_allowed"]`)
    expect statement(id).int_at("owed") == 0
    expect send_decision(conflict, `{"action":"write_off","amount":150000}`).status() == 400
    expect send_decision(conflict, reject).text_at("payment.receipt") == "2"
    expect statement(id).int_at("owed") == 150_000
    expect officer().get("/beneficiaries/{id}/payments").json_at("items.1.is_rejected") == "true"

    // The rejected payment isn't queried again.
    _ = end_stand_in(id, stand_in, "2026-12-31")
    expect send_decision(only_conflict(`["collector_not_allowed"]`), accept).status() == 200
    expect statement(id).int_at("owed") == 150_000
  })
}

test "a beneficiary isn't made to repay what a stranger collected" {
  with_server(() => {
    qunu = add_pay_point("Qunu")
    id = pensioner([qunu], "2027-03")
    list = qunu.download()
    hers = Cash { receipt: "1", beneficiary: id, amount: 200_000 }
    _ = list.upload([Cash { ..hers, receipt: "2", collector: thabo }])
    stranger = only_conflict(`["collector_not_allowed"]`)
    move_clock(1m)
    _ = list.upload([hers])

    overpayment = open_conflicts().text_at("items.1.id")
    refused = send_decision(overpayment, `{"action":"recover","amount":200000,"months":2}`)
    expect refused.text_at("error") == "payments_undecided"
    _ = send_decision(stranger, reject)
    expect open_conflicts().int_at("items.size") == 0
    expect statement(id).int_at("owed") == 0 and statement(id).int_at("overpaid.undecided") == 0
  })
}

test "a month isn't paid again when a double collection is written off, and rejected later" {
  amount = each(200_000, 20_000_000)
  with_server(() => {
    (qunu, mvezo) = (add_pay_point("Qunu"), add_pay_point("Mvezo"))
    id = pensioner([qunu, mvezo], "2027-03")
    stand_in = add_stand_in(id, thabo, "2027-01-01")
    (here, there) = (qunu.download(), mvezo.download())
    hers = Cash { receipt: "1", beneficiary: id, amount: 200_000 }
    _ = here.upload([hers])
    _ = there.upload([Cash { ..hers, amount, collector: thabo }])
    write_off = "\{\"action\":\"write_off\",\"amount\":{amount}}"
    expect send_decision(only_conflict(`["double_collection"]`), write_off).status() == 200

    _ = end_stand_in(id, stand_in, "2027-02-28")
    expect send_decision(only_conflict(`["collector_not_allowed"]`), reject).status() == 200
    expect statement(id).int_at("owed") == 0
    expect statement(id).int_at("overpaid.written_off") == 0
  })
}

test "each odd payment is kept, counted and sent to a supervisor" {
  with_server(() => {
    qunu = add_pay_point("Qunu")
    list = qunu.download()
    id = pensioner([qunu], "2027-03")
    paid = Cash { receipt: "1", beneficiary: id, amount: 100 }
    _ = list.upload([paid])
    _ = send_decision(only_conflict(`["not_on_list"]`), accept)
    _ = list.report(1)
    _ = list.upload([Cash { ..paid, receipt: "2" }])
    _ = send_decision(only_conflict(`["after_report"]`), accept)

    next = qunu.download()
    _ = next.upload([Cash { ..paid, amount: 200 }])
    _ = send_decision(only_conflict(`["receipt_reused"]`), accept)
    for date in ["2027-02-28", "2027-03-02"] {
      _ = next.upload([Cash { ..paid, receipt: date, paid_on: date }])
      _ = send_decision(only_conflict(`["impossible_date"]`), accept)
    }

    expect statement(id).int_at("owed") == 200_000 - 600
  })
}

test "a payment to nobody that's known can only be rejected" {
  with_server(() => {
    _ = add_pay_point("Qunu")
      .download()
      .upload([Cash { receipt: "1", beneficiary: "mistyped", amount: 100 }])
    conflict = only_conflict(`["unknown_beneficiary"]`)
    expect send_decision(conflict, accept).status() == 400
    expect send_decision(conflict, reject).int_at("amount") == 100
  })
}
