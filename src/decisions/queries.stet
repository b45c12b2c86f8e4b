// A supervisor accepts, rejects or assigns a queried payment.
part of decisions

fn decide_payment(
  edit state: State,
  edit tx: Tx,
  id: Str,
  conflict: Conflict,
  payment_id: Str,
  decision: Decision,
) {
  claim if succeeds {
    state.conflicts.row(id)?.closing?.outcome == decision.outcome()
  }

  // An assignment is to the person who was asked for.
  claim if succeeds and decision is :assign(asked) {
    state.payments.row(payment_id)?.assigned_to == asked.beneficiary
  }

  // It decides no overpayment, though a rejection may cancel what was decided.
  claim if succeeds { state.has_decided_no_more_since(old state) }
  claim if succeeds { state.has_credited_undone_write_offs(old state) }

  payment = state.payments.get(payment_id) else panic("a queried payment is stored")
  amount = payment.slip.amount
  match decision {
    :accept(Acceptance { amount: none }) if payment.is_charged => {
      if payment.awaits_acceptance == true {
        state.payments.put(payment_id, Payment { ..payment, awaits_acceptance: false })
      }

      saving.close_conflict(edit state, tx, id, conflict, :accept, amount)
    }
    :reject => {
      state.payments.put(payment_id, Payment { ..payment, is_rejected: true })
      if payment.is_charged { credit_rejected(edit state, edit tx, payment) }
      saving.close_conflict(edit state, tx, id, conflict, :reject, amount)
    }
    :assign(Assignment { beneficiary }) if not payment.is_charged => {
      assign_payment(edit state, edit tx, payment_id, payment, beneficiary)
      saving.close_conflict(edit state, tx, id, conflict, :assign, amount)
    }
    :accept(_) | :assign(_) | :recover(_) | :write_off(_) | :charge(_) => fail wrong_action()
  }

  list = state.lists.get(payment.list) else panic("a payment's list is stored")
  saving.save_list(edit state, edit tx, payment.list, list)
}

// Charges a payment that was nobody's to this person, and accepts it.
fn assign_payment(edit state: State, edit tx: Tx, id: Str, payment: Payment, beneficiary: Str) {
  // It's refused just if nobody has that id, or they're charged with that slip already.
  claim fails
    == ((old state).accounts.row(beneficiary) is none
      or (old state).times_charged(Slip { ..payment.slip, beneficiary }) > 0)

  claim if fails { identical(state, old state) }

  // Their account is charged just its amount, and no other account changes.
  claim if succeeds and (old state).accounts.row(beneficiary) is some(saved) {
    state.accounts.row(beneficiary) is some(account)
      and account.lines.sum(line => line.collected)
        == saved.lines.sum(line => line.collected) + payment.slip.amount
  }

  claim state.accounts.differs_only_at((old state).accounts, beneficiary)

  // Any excess is left for a supervisor to decide.
  claim state.has_decided_nothing_since(old state)

  // It's saved as theirs and as accepted, with the slip that was uploaded.
  claim if succeeds {
    state.payments.row(id) is some(saved)
      and saved.assigned_to is some(owner)
      and owner == beneficiary
      and saved.is_charged
      and saved.awaits_acceptance == false
      and saved.slip == payment.slip
  }

  // The ledger is told the month of the list that it was paid from.
  claim before Account.pay(_, month, _, _) {
    (old state).lists.row(payment.list) is some(its_list) and month == its_list.month()
  }

  if not state.accounts.has(beneficiary) {
    fail error.bad_request("there's no such beneficiary", code: "unknown_beneficiary")
  }

  list = state.lists.get(payment.list) else panic("a payment's list is stored")
  var assigned = Payment { ..payment, assigned_to: beneficiary, awaits_acceptance: false }
  if state.times_charged(assigned.corrected_slip()) > 0 {
    fail error.conflict("it repeats one of their payments", code: "duplicate_payment")
  }

  payments.charge(edit state, edit tx, edit assigned, list)
  state.payments.put(id, assigned)
}

fn credit_rejected(edit state: State, edit tx: Tx, payment: Payment) {
  claim before Account.reject(_, month, amount, _) {
    amount == payment.slip.amount
      and (old state).lists.row(payment.list) is some(its_list)
      and month == its_list.month()
  }

  // Its person is credited just its amount, which is the most that comes off their write-offs.
  claim (old state).accounts.row(payment.beneficiary()) is some(saved)
    and state.accounts.row(payment.beneficiary()) is some(account)
    and account.lines.sum(line => line.credited)
      == saved.lines.sum(line => line.credited) + payment.slip.amount
    and saved.written_off - account.written_off <= payment.slip.amount

  claim state.accounts.differs_only_at((old state).accounts, payment.beneficiary())
  claim state.has_decided_no_more_since(old state)

  list = state.lists.get(payment.list) else panic("a payment's list is stored")
  var account = state.account(payment.beneficiary(), tx.now) else panic("it was charged")
  account.reject(list.month(), payment.slip.amount, first_write_off_since(state, payment, account))
  saving.save_account(edit state, edit tx, payment.beneficiary(), account, reason: none)
}

// The number of the first write-off since the payment was charged. For an older build's payment,
// the clock says how many there have been since its upload.
fn first_write_off_since(state: State, payment: Payment, account: Account) -> Size {
  if payment.next_write_off is some(number) { return number }
  since = state.conflicts
    .all_with_key(it => it.written_off, payment.beneficiary())
    .values()
    .count(conflict => conflict.closing is some(closing) and closing.at >= payment.uploaded_at)

  // If that build made one of those too, it has the number 0, like all of its others.
  max(account.next_write_off() - since, 0)
}
