// The rules on stored data that tie each supervisor's decision to what it does to an account.
part of state

// All that supervisors have decided to recover, and that back pay hasn't cancelled.
fn approved(account: Account) -> Int { account.to_recover + account.recovered() }

// What's undecided or to recover, beyond the payments that weren't rejected.
fn excess_debt(account: Account) -> Int {
  max(account.undecided + account.to_recover - (account.collected() - account.credited()), 0)
}

fn needs_no_decision(earlier: Account, account: Account) -> Bool {
  approved(account) <= approved(earlier)
    and account.written_off <= earlier.written_off
    and account.instalment == earlier.instalment
}

// Whether all that was undecided went where the decision says, and nothing else did.
pub fn carries_out(closing: Closing, earlier: Account, account: Account) -> Bool {
  closing.amount == earlier.undecided and account.undecided == 0 and match closing.outcome {
    :recover => approved(account) - approved(earlier) == closing.amount
      and account.written_off == earlier.written_off
    :write_off => account.written_off - earlier.written_off == closing.amount
      and approved(account) == approved(earlier)
      and account.instalment == earlier.instalment
    :accept | :reject | :cleared | :charge | :assign => false
  }
}

// Whether the same accounts exist, with nothing decided in any of them.
pub spec fn State.has_decided_nothing_since(self, earlier: State) -> Bool {
  every id: Text {
    match (earlier.accounts.row(id), @accounts.row(id)) {
      (some(saved), some(account)) => account.approved() == saved.approved()
        and account.written_off == saved.written_off
        and account.instalment == saved.instalment
      (saved, account) => saved is none and account is none
    }
  }
}

// The same, except that some of what was decided may have been cancelled.
pub spec fn State.has_decided_no_more_since(self, earlier: State) -> Bool {
  every id: Text {
    match (earlier.accounts.row(id), @accounts.row(id)) {
      (some(saved), some(account)) => account.approved() <= saved.approved()
        and account.written_off <= saved.written_off
        and account.instalment == saved.instalment
      (saved, account) => saved is none and account is none
    }
  }
}

// Whether each account has been credited at least as much as has come off its write-offs.
pub spec fn State.has_credited_undone_write_offs(self, earlier: State) -> Bool {
  every id: Text {
    if earlier.accounts.row(id) is some(saved) and @accounts.row(id) is some(account) {
      credited = account.lines.sum(line => line.credited) - saved.lines.sum(line => line.credited)
      saved.written_off - account.written_off <= max(credited, 0)
    }
  }
}

// How this change closes the conflict that was open on a payment, if it does.
fn query_outcome(before: State, after: State, payment_id: Str) -> Outcome? {
  payment = try before.payments.get(payment_id)
  (conflict, _) =
    try before.conflicts.find(it => it.open_query, (payment.beneficiary(), payment_id))
  after.conflicts.get(conflict)?.closing?.outcome
}

fn guard_decisions(before: State, after: State, edit tx: Tx) {
  is_supervisor = tx.role == access.supervisor_role

  kept_overpayments = tx.keeps_rule(
    "only a supervisor's decision on its conflict recovers or writes off an overpayment",
    after.accounts.all_changes(before.accounts, (id, old_account, new_account) => {
      account = new_account else return true
      earlier = old_account else return approved(account) == 0 and account.written_off == 0
      if needs_no_decision(earlier, account) { return true }
      (conflict, _) = before.open_overpayment(id) else return false
      closing = after.conflicts.get(conflict)?.closing else return false
      is_supervisor and carries_out(closing, earlier, account)
    }),
  )
  proved require kept_overpayments

  kept_write_offs = tx.keeps_rule(
    "a write-off is only undone by as much as a supervisor rejects, or an award puts back",
    after.accounts.all_changes(before.accounts, (_, old_account, new_account) => {
      (some(earlier), some(account)) = (old_account, new_account) else return true
      undone = earlier.written_off - account.written_off
      undone <= 0
        or (is_supervisor and undone <= account.credited() - earlier.credited())
        or (account.awards.size > earlier.awards.size
          and undone <= earlier.written_off_after_lowering())
    }),
  )
  proved require kept_write_offs

  tx.guard_rule(
    "a conflict is only closed by doing what its outcome says",
    after.conflicts.all_changes(before.conflicts, (_, old_conflict, new_conflict) => {
      conflict = new_conflict else return true
      if old_conflict is some(earlier)
          and (earlier.beneficiary != conflict.beneficiary
            or earlier.payment != conflict.payment
            or earlier.list != conflict.list) {
        return false
      }

      closing = conflict.closing else return true
      if closing.by != tx.user_id { return false }
      if conflict.payment is some(id) {
        payment = after.payments.get(id) else return false
        if payment.is_rejected { return closing.outcome is :reject }
        is_assigned_now = payment.assigned_to != before.payments.get(id)?.assigned_to
        return closing.outcome == if is_assigned_now { :assign } else { :accept }
      }

      if conflict.list is some(id) {
        (some(earlier), some(list)) = (before.lists.get(id), after.lists.get(id)) else return false
        if closing.outcome is :cleared { return list.imbalance() != earlier.imbalance() }
        return settles(closing, earlier, list)
      }

      beneficiary = conflict.beneficiary else return false
      earlier = before.accounts.get(beneficiary) else return false
      account = after.accounts.get(beneficiary) else return false
      if closing.outcome is :cleared {
        account.undecided == 0
      } else {
        carries_out(closing, earlier, account)
      }
    }),
  )

  tx.guard_rule(
    "only a supervisor's decision on its conflict rejects a payment, and that's for good",
    after.payments.all_changes(before.payments, (id, old_payment, new_payment) => {
      payment = new_payment else return true
      if payment.is_rejected == (old_payment?.is_rejected else false) { return true }
      is_supervisor and payment.is_rejected and query_outcome(before, after, id) == :reject
    }),
  )

  tx.guard_rule(
    "an account is credited with just what its rejected payments add up to",
    after.payments.totals_match(
      before.payments,
      key: payment => payment.beneficiary(),
      amount: payment => if payment.is_charged and payment.is_rejected {
        payment.slip.amount
      } else {
        0
      },
      totals: after.accounts,
      totals_before: before.accounts,
      total: account => account.credited(),
    ),
  )

  tx.guard_rule(
    "nobody is asked to repay more than they were handed",
    after.accounts.all_changes(before.accounts, (_, old_account, new_account) => {
      (some(earlier), some(account)) = (old_account, new_account) else return true

      // An older build may have asked for more already.
      excess_debt(account) <= excess_debt(earlier)
    }),
  )
}

fn guard_assignments(before: State, after: State, edit tx: Tx) {
  kept_assignments = tx.keeps_rule(
    "only a supervisor assigns a payment, and only one that's charged to nobody",
    after.payments.all_changes(before.payments, (_, old_payment, new_payment) => {
      payment = new_payment else return true
      earlier = old_payment else return payment.assigned_to is none
      payment.assigned_to == earlier.assigned_to
        or (tx.role == access.supervisor_role and not earlier.is_charged)
    }),
  )
  proved require kept_assignments

  tx.guard_rule(
    "an assignment closes its payment's conflict, and accepts the payment",
    after.payments.all_changes(before.payments, (id, old_payment, new_payment) => {
      (some(earlier), some(payment)) = (old_payment, new_payment) else return true
      payment.assigned_to == earlier.assigned_to
        or (query_outcome(before, after, id) == :assign and payment.awaits_acceptance != true)
    }),
  )
}
