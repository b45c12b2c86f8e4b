import time
import ./state { Closing, PayList, Payment, Reason, Slip }

const reported_at = Moment.epoch() + 1h

// Adds a payment as an older build saved it, with a conflict for that reason.
fn add(edit state: State, id: Str, uploaded_at: Moment, reason: Reason, closing: Closing? = none) {
  slip = Slip {
    pay_point: "qunu",
    receipt: id,
    beneficiary: "nomsa",
    collector: "x",
    paid_on: time.date(reported_at),
    amount: 100,
  }

  state.payments.insert(id, Payment { slip, list: "list", uploaded_at })
  state.conflicts.insert(id, Conflict {
    beneficiary: "nomsa",
    payment: id,
    reasons: [reason],
    opened_at: uploaded_at,
    closing,
  })
}

test "an older build's late payments wait to be accepted, unless they have been" {
  var state = State {}
  state.lists.insert("list", PayList { pay_point: "qunu", issued_at: Moment.epoch(), reported_at })
  accepted = Closing { outcome: :accept, amount: 100, by: "sipho", at: reported_at }
  add(edit state, "accepted", reported_at + 1m, :after_report, accepted)
  add(edit state, "disputed", reported_at + 1m, :disputed)
  add(edit state, "late", reported_at - 1m, :after_report)  // The clock was set back.
  add(edit state, "unknown, early", reported_at - 1m, :unknown_beneficiary)
  add(edit state, "unknown, late", reported_at + 1m, :unknown_beneficiary)

  found = unnoted(state)
  expect found == [("late", true), ("unknown, early", false), ("unknown, late", true)]
  note(edit state, found)
  expect state.paid_from("list") == 300 and unnoted(state).is_empty()
}
