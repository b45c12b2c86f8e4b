// The rules on stored data that account for each list's cash.
part of state

fn guard_cash(before: State, after: State, edit tx: Tx) {
  is_supervisor = tx.role == access.supervisor_role

  tx.guard_rule(
    "only staff record a bag, only a supervisor recounts one, and no entry is changed or removed",
    after.lists.all_changes(before.lists, (_, old_list, new_list) => {
      list = new_list else return false
      earlier = old_list else return list.bags.entries.is_empty()
      count = earlier.bags.entries.size
      list.bags.entries.first_items(count) == earlier.bags.entries
        and list.bags.entries[count..].all(entry => {
          entry.count.entered_by == tx.user_id
            and (is_supervisor or (tx.role == access.officer_role and entry.replaces is none))
        })
    }),
  )

  kept_late_payments = tx.keeps_rule(
    "a new payment waits to be accepted just if its list has been reported on",
    after.payments.all_changes(before.payments, (_, old_payment, new_payment) => {
      (none, some(payment)) = (old_payment, new_payment) else return true
      payment.awaits_acceptance == (before.lists.get(payment.list)?.reported_at is not none)
    }),
  )
  proved require kept_late_payments

  tx.guard_rule(
    "only a supervisor's acceptance makes a late payment count, and that's for good",
    after.payments.all_changes(before.payments, (id, old_payment, new_payment) => {
      (some(earlier), some(payment)) = (old_payment, new_payment) else return true
      if payment.awaits_acceptance == earlier.awaits_acceptance { return true }
      if earlier.awaits_acceptance is none { return tx.user_id == "" }  // It's an older build's.
      (conflict, _) =
        before.conflicts.find(it => it.open_query, (payment.slip.beneficiary, id)) else return false
      is_supervisor
        and payment.awaits_acceptance == false
        and after.conflicts.get(conflict)?.closing?.outcome == :accept
    }),
  )
}
