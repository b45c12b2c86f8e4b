// The rules on closing a conflict.
part of state

fn guard_conflicts(before: State, after: State, edit tx: Tx) {
  is_supervisor = tx.role == access.supervisor_role

  tx.guard_rule(
    "only a supervisor decides a conflict, and a closed one stays as it is",
    after.conflicts.all_changes(before.conflicts, (_, old_conflict, new_conflict) => {
      conflict = new_conflict else return false
      is_decided = conflict.closing is some(closing) and closing.outcome is not :cleared
      old_conflict?.closing is none and (is_supervisor or not is_decided)
    }),
  )

  tx.guard_rule(
    "a conflict is only closed by doing what its outcome says",
    after.conflicts.all_changes(before.conflicts, (_, old_conflict, new_conflict) => {
      conflict = new_conflict else return true
      if old_conflict is some(earlier)
          and (earlier.beneficiary != conflict.beneficiary
            or earlier.payment != conflict.payment
            or earlier.list != conflict.list) {
        return false
      }

      closing = conflict.closing else return true
      if closing.by != tx.user_id { return false }
      if conflict.payment is some(id) {
        payment = after.payments.get(id) else return false
        if payment.is_rejected { return closing.outcome is :reject }
        is_assigned_now = payment.assigned_to != before.payments.get(id)?.assigned_to
        return closing.outcome == if is_assigned_now { :assign } else { :accept }
      }

      if conflict.list is some(id) {
        (some(earlier), some(list)) = (before.lists.get(id), after.lists.get(id)) else return false
        if closing.outcome is :cleared { return list.imbalance() != earlier.imbalance() }
        return settles(closing, earlier, list)
      }

      beneficiary = conflict.beneficiary else return false
      earlier = before.accounts.get(beneficiary) else return false
      account = after.accounts.get(beneficiary) else return false
      if closing.outcome is :cleared {
        account.undecided == 0
      } else {
        carries_out(closing, earlier, account)
      }
    }),
  )
}
