// A supervisor charges or writes off a list's shortage, or accepts its surplus.
part of decisions

fn decide_difference(edit state: State, tx: Tx, id: Str, conflict: Conflict, decision: Decision) {
  claim if succeeds {
    state.conflicts.row(id)?.closing?.outcome == decision.outcome()
  }

  claim identical(state, State {
    ..old state,
    lists: state.lists,
    listings: state.listings,
    conflicts: state.conflicts,
  })

  list_id = conflict.list else panic("a conflict has a beneficiary or a list")

  // Accepting or rejecting one of those may change the difference.
  if has_queried_payment(state, list_id) {
    fail error.conflict("decide the list's queried payments first", code: "payments_undecided")
  }

  list = state.lists.get(list_id) else panic("a conflict's list is stored")
  var difference = list.difference else panic("it was counted")
  (undecided, is_short) = (difference.undecided(), difference.short > 0)
  match decision {
    :charge(Seen { amount }) if is_short => {
      check_amount(amount, undecided)
      difference.charge()
      saving.close_conflict(edit state, tx, id, conflict, :charge, amount)
    }
    :write_off(Seen { amount }) if is_short => {
      check_amount(amount, undecided)
      difference.write_off()
      saving.close_conflict(edit state, tx, id, conflict, :write_off, amount)
    }
    :accept(Acceptance { amount }) if not is_short => {
      check_amount(error.check_field("amount", amount, "is needed"), undecided)
      difference.accept()
      saving.close_conflict(edit state, tx, id, conflict, :accept, undecided)
    }
    :charge(_) | :write_off(_) | :accept(_) | :recover(_) | :reject | :assign(_) =>
      fail wrong_action()
  }

  saving.put_list(edit state, list_id, PayList { ..list, difference })
}

fn has_queried_payment(state: State, list: Str) -> Bool {
  state.payments.all_with_key(it => it.list, list).any(row => {
    state.conflicts.count_by(it => it.open_query, (row.value().beneficiary(), row.key())) > 0
  })
}
