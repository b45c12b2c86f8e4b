// The rules on stored data that account for each list's cash.
part of state

fn State.is_balanced(self, id: Str) -> Bool {
  list = @lists.get(id) else return false
  open = @open_difference(id).map(((_, conflict)) => conflict.reasons)
  list.difference?.short == @short(id, list) and open == list.imbalance().map(reason => [reason])
}

fn guard_cash(before: State, after: State, edit tx: Tx) {
  is_supervisor = tx.role == access.supervisor_role

  tx.guard_rule(
    "only staff record a bag, only a supervisor recounts one, and no entry is changed or removed",
    after.lists.all_changes(before.lists, (_, old_list, new_list) => {
      list = new_list else return false
      earlier = old_list else return list.bags.entries.is_empty()
      count = earlier.bags.entries.size
      list.bags.entries.first_items(count) == earlier.bags.entries
        and list.bags.entries[count..].all(entry => {
          entry.count.entered_by == tx.user_id
            and (is_supervisor or (tx.role == access.officer_role and entry.replaces is none))
        })
    }),
  )

  tx.guard_rule(
    "a counted list's difference is what's neither paid nor returned, and goes to a supervisor",
    after.lists.all_changes(before.lists, (id, _, _) => after.is_balanced(id))
      and after.payments.all_changes(before.payments, (_, _, new_payment) => {
        payment = new_payment else return true
        after.paid_from(payment.list) == before.paid_from(payment.list)
          or after.is_balanced(payment.list)
      })
      and after.conflicts.all_changes(before.conflicts, (_, _, conflict) => {
        after.is_balanced(conflict?.list else return true)
      }),
  )

  kept_late_payments = tx.keeps_rule(
    "a new payment waits to be accepted just if its list has been reported on",
    after.payments.all_changes(before.payments, (_, old_payment, new_payment) => {
      (none, some(payment)) = (old_payment, new_payment) else return true
      payment.awaits_acceptance == (before.lists.get(payment.list)?.reported_at is not none)
    }),
  )
  proved require kept_late_payments

  tx.guard_rule(
    "only a supervisor's acceptance makes a late payment count, and that's for good",
    after.payments.all_changes(before.payments, (id, old_payment, new_payment) => {
      (some(earlier), some(payment)) = (old_payment, new_payment) else return true
      if payment.awaits_acceptance == earlier.awaits_acceptance { return true }
      if earlier.awaits_acceptance is none { return tx.user_id == "" }  // It's an older build's.
      (conflict, _) =
        before.conflicts.find(it => it.open_query, (payment.slip.beneficiary, id)) else return false
      is_supervisor
        and payment.awaits_acceptance == false
        and after.conflicts.get(conflict)?.closing?.outcome == :accept
    }),
  )
}
