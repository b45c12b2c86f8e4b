// Saves accounts and lists, and opens and closes the conflicts that go with them.
import server/saved_state { Tx }
import ./differences { Difference }
import ./ledger { Account, Cents }
import ./state { Closing, Conflict, Outcome, PayList, Reason, State }

// Saves an account. It has one open overpayment conflict for as long as any of it is undecided, and
// `reason` is added to that conflict if this change added to the overpayment.
pub fn save_account(
  edit state: State,
  edit tx: Tx,
  beneficiary: Str,
  take account: Account,
  reason: Reason?,
) {
  saved = state.accounts.get(beneficiary) else panic("a beneficiary has an account")
  open = state.open_overpayment(beneficiary)
  if account.undecided > saved.undecided {
    var (id, conflict) = open else (tx.new_id(), Conflict { beneficiary, opened_at: tx.now })
    conflict.reasons.push_unique(reason else panic("an overpayment has a reason"))
    state.conflicts.put(id, conflict)
  } else if account.undecided == 0 and open is some((id, conflict)) {
    close_conflict(edit state, tx, id, conflict, :cleared, saved.undecided)
  }

  state.accounts.put(beneficiary, account)
}

// Saves a list after a change to it or to what it paid, and brings its difference up to date. It
// has one open conflict for as long as any of that is undecided.
pub fn save_list(edit state: State, edit tx: Tx, id: Str, take list: PayList) {
  // No account or payment changes.
  claim identical(state, State {
    ..old state,
    lists: state.lists,
    listings: state.listings,
    conflicts: state.conflicts,
  })

  earlier = list.difference else Difference()
  if state.short(id, list) is some(short) {
    var difference = earlier
    difference.move_to(short)
    list.difference = difference
  }

  if state.open_difference(id) is some((open, conflict))
      and conflict.reasons.first() != list.imbalance() {
    close_conflict(edit state, tx, open, conflict, :cleared, earlier.undecided())
  }

  if list.imbalance() is some(reason) and state.open_difference(id) is none {
    conflict = Conflict { beneficiary: none, list: id, reasons: [reason], opened_at: tx.now }
    state.conflicts.insert(tx.new_id(), conflict)
  }

  put_list(edit state, id, list)
}

// Saves a list as it is, and lets its people's months lapse if that ends its hold.
pub fn put_list(edit state: State, id: Str, take list: PayList) {
  saved = state.lists.get(id) else panic("the list is stored")
  if list.ends_hold(saved) {
    for key in state.listings.all_with_key(it => it.list, id).keys() { state.listings.remove(key) }
  }

  state.lists.put(id, list)
}

// Sends a payment to a supervisor, or adds these doubts if it's already there. Returns the
// conflict's id.
pub fn query_payment(
  edit state: State,
  edit tx: Tx,
  payment: Str,
  beneficiary: Str,
  doubts: [Reason],
) -> Text {
  open = state.conflicts.find(it => it.open_query, (beneficiary, payment))
  var (id, conflict) = open else (tx.new_id(), Conflict { beneficiary, payment, opened_at: tx.now })
  for doubt in doubts { conflict.reasons.push_unique(doubt) }
  state.conflicts.put(id, conflict)
  id
}

pub fn close_conflict(
  edit state: State,
  tx: Tx,
  id: Str,
  conflict: Conflict,
  outcome: Outcome,
  amount: Cents,
) {
  closing = Closing { outcome, amount, by: tx.user_id, at: tx.now }
  state.conflicts.put(id, Conflict { ..conflict, closing })
}
