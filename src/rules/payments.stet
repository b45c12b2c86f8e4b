// The rules on payments: how one is added, and how it may then be rejected, assigned or accepted.
part of state

fn guard_payments(before: State, after: State, edit tx: Tx) {
  kept_payments = tx.keeps_rule(
    "no payment is changed or removed, though it may be assigned, accepted or rejected",
    after.payments.all_changes(before.payments, (_, old_payment, new_payment) => {
      earlier = old_payment else return true
      payment = new_payment else return false
      decided = Payment {
        ..earlier,
        is_rejected: payment.is_rejected,
        awaits_acceptance: payment.awaits_acceptance,
      }

      assigned = Payment {
        ..decided,
        assigned_to: payment.assigned_to,
        is_charged: true,
        shares: payment.shares,
        next_write_off: payment.next_write_off,
      }

      payment == decided
        or (not earlier.is_charged and payment.assigned_to is not none and payment == assigned)
    }),
  )
  proved require kept_payments

  tx.guard_rule(
    "only its pay point adds a payment",
    after.payments.all_new_values(
      before.payments,
      payment => payment.slip.pay_point,
      id => id == tx.user_id,
    ),
  )

  tx.guard_rule(
    "a new payment is charged to its beneficiary, or else is before a supervisor",
    after.payments.all_changes(before.payments, (id, old_payment, new_payment) => {
      (none, some(payment)) = (old_payment, new_payment) else return true
      beneficiary = payment.slip.beneficiary
      if after.accounts.has(beneficiary) { return payment.is_charged }
      after.conflicts.find(it => it.open_query, (beneficiary, id)) is not none
    }),
  )

  tx.guard_rule(
    "one slip is charged to a person once, however their id was typed",
    after.payments.all_changes(before.payments, (_, old_payment, new_payment) => {
      payment = new_payment else return true

      // An older build may have charged it twice already.
      old_payment?.is_charged == true or after.times_charged(payment.corrected_slip()) <= 1
    }),
  )

  tx.guard_rule(
    "an account has collected just what its payments add up to",
    after.payments.totals_match(
      before.payments,
      key: payment => payment.beneficiary(),
      amount: payment => if payment.is_charged { payment.slip.amount } else { 0 },
      totals: after.accounts,
      totals_before: before.accounts,
      total: account => account.collected(),
    ),
  )
}

fn guard_rejections(before: State, after: State, edit tx: Tx) {
  is_supervisor = tx.role == access.supervisor_role

  tx.guard_rule(
    "only a supervisor's decision on its conflict rejects a payment, and that's for good",
    after.payments.all_changes(before.payments, (id, old_payment, new_payment) => {
      payment = new_payment else return true
      if payment.is_rejected == (old_payment?.is_rejected else false) { return true }
      is_supervisor and payment.is_rejected and query_outcome(before, after, id) == :reject
    }),
  )

  tx.guard_rule(
    "an account is credited with just what its rejected payments add up to",
    after.payments.totals_match(
      before.payments,
      key: payment => payment.beneficiary(),
      amount: payment => if payment.is_charged and payment.is_rejected {
        payment.slip.amount
      } else {
        0
      },
      totals: after.accounts,
      totals_before: before.accounts,
      total: account => account.credited(),
    ),
  )
}

fn guard_assignments(before: State, after: State, edit tx: Tx) {
  kept_assignments = tx.keeps_rule(
    "only a supervisor assigns a payment, and only one that's charged to nobody",
    after.payments.all_changes(before.payments, (_, old_payment, new_payment) => {
      payment = new_payment else return true
      earlier = old_payment else return payment.assigned_to is none
      payment.assigned_to == earlier.assigned_to
        or (tx.role == access.supervisor_role and not earlier.is_charged)
    }),
  )
  proved require kept_assignments

  tx.guard_rule(
    "an assignment closes its payment's conflict, and accepts the payment",
    after.payments.all_changes(before.payments, (id, old_payment, new_payment) => {
      (some(earlier), some(payment)) = (old_payment, new_payment) else return true
      payment.assigned_to == earlier.assigned_to
        or (query_outcome(before, after, id) == :assign and payment.awaits_acceptance != true)
    }),
  )
}

fn guard_late_payments(before: State, after: State, edit tx: Tx) {
  is_supervisor = tx.role == access.supervisor_role

  kept_late_payments = tx.keeps_rule(
    "a new payment waits to be accepted just if its list has been reported on",
    after.payments.all_changes(before.payments, (_, old_payment, new_payment) => {
      (none, some(payment)) = (old_payment, new_payment) else return true
      payment.awaits_acceptance == (before.lists.get(payment.list)?.reported_at is not none)
    }),
  )
  proved require kept_late_payments

  tx.guard_rule(
    "only a supervisor's acceptance makes a late payment count, and that's for good",
    after.payments.all_changes(before.payments, (id, old_payment, new_payment) => {
      (some(earlier), some(payment)) = (old_payment, new_payment) else return true
      if payment.awaits_acceptance == earlier.awaits_acceptance { return true }
      if earlier.awaits_acceptance is none { return tx.user_id == "" }  // It's an older build's.
      is_supervisor
        and payment.awaits_acceptance == false
        and query_outcome(before, after, id) is some(:accept | :assign)
    }),
  )
}

// How this change closes the conflict that was open on a payment, if it does.
fn query_outcome(before: State, after: State, payment_id: Str) -> Outcome? {
  payment = try before.payments.get(payment_id)
  (conflict, _) =
    try before.conflicts.find(it => it.open_query, (payment.beneficiary(), payment_id))
  after.conflicts.get(conflict)?.closing?.outcome
}
