// The rules that account for each list's cash.
part of state

fn guard_cash(before: State, after: State, edit tx: Tx) {
  is_supervisor = tx.role == access.supervisor_role

  tx.guard_rule(
    "only staff record a bag, only a supervisor recounts one, and no entry is changed or removed",
    after.lists.all_changes(before.lists, (_, old_list, new_list) => {
      list = new_list else return false
      earlier = old_list else return list.bags.entries.is_empty()
      count = earlier.bags.entries.size
      list.bags.entries.first_items(count) == earlier.bags.entries
        and list.bags.entries[count..].all(entry => {
          entry.count.entered_by == tx.user_id
            and (is_supervisor or (tx.role == access.officer_role and entry.replaces is none))
        })
    }),
  )

  tx.guard_rule(
    "a counted list's difference is what's neither paid nor returned, and goes to a supervisor",
    after.lists.all_changes(before.lists, (id, _, _) => after.has_current_difference(id))
      and after.payments.all_changes(before.payments, (_, _, new_payment) => {
        payment = new_payment else return true
        after.paid_from(payment.list) == before.paid_from(payment.list)
          or after.has_current_difference(payment.list)
      })
      and after.conflicts.all_changes(before.conflicts, (_, _, conflict) => {
        after.has_current_difference(conflict?.list else return true)
      }),
  )

  kept_differences = tx.keeps_rule(
    "only a supervisor's decision on its conflict charges, writes off or accepts a difference",
    after.lists.all_changes(before.lists, (id, old_list, new_list) => {
      list = new_list else return true
      (was, now) = (old_list?.difference else Difference(), list.difference else Difference())
      if now.charged <= was.charged
          and now.written_off <= was.written_off
          and now.accepted <= was.accepted {
        return true
      }

      earlier = old_list else return false
      (conflict, _) = before.open_difference(id) else return false
      closing = after.conflicts.get(conflict)?.closing else return false
      is_supervisor and settles(closing, earlier, list)
    }),
  )
  proved require kept_differences

  kept_reported_lists = tx.keeps_rule(
    "only staff change a list once it's reported on",
    after.lists.all_old_rows(
      before.lists,
      list => list.reported_at is none or tx.role >= access.officer_role,
    ),
  )
  proved require kept_reported_lists
}

// Whether the list's difference and its open conflict agree with its bags and payments.
fn State.has_current_difference(self, id: Str) -> Bool {
  list = @lists.get(id) else return false
  open = @open_difference(id).map(((_, conflict)) => conflict.reasons)
  list.difference?.short == @short(id, list) and open == list.imbalance().map(reason => [reason])
}

// Whether all of the list's difference that was undecided went where the decision says.
fn settles(closing: Closing, earlier: PayList, list: PayList) -> Bool {
  (some(was), some(now)) = (earlier.difference, list.difference) else return false
  amount = closing.amount
  added =
    (now.charged - was.charged, now.written_off - was.written_off, now.accepted - was.accepted)
  amount == was.undecided() and now.short == was.short and match closing.outcome {
    :charge => added == (amount, 0, 0)
    :write_off => added == (0, amount, 0)
    :accept => added == (0, 0, amount)
    :recover | :reject | :cleared | :assign => false
  }
}
