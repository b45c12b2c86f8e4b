// A supervisor recovers or writes off what's undecided of someone's overpayment.
part of decisions

fn decide_overpayment(
  edit state: State,
  tx: Tx,
  id: Str,
  conflict: Conflict,
  beneficiary: Str,
  decision: Decision,
) {
  claim if succeeds {
    state.conflicts.row(id)?.closing?.outcome == decision.outcome()
  }

  // All that was undecided goes where the outcome says, and no list or other account changes.
  claim if succeeds {
    state.conflicts.row(id)?.closing is some(closing)
      and (old state).accounts.row(beneficiary) is some(saved)
      and state.accounts.row(beneficiary) is some(account)
      and carries_out(closing, saved, account)
      and account.written_off >= saved.written_off
  }

  claim state.accounts.differs_only_at((old state).accounts, beneficiary)
  claim identical(state, State {
    ..old state,
    accounts: state.accounts,
    conflicts: state.conflicts,
  })

  // A recovery is spread over as many months as were asked for.
  claim if succeeds and decision is :recover(asked) {
    state.accounts.row(beneficiary) is some(account)
      and account.instalment * asked.months >= account.to_recover
      and account.to_recover > (account.instalment - 1) * asked.months
  }

  // Rejecting one of those may show that the beneficiary wasn't overpaid at all.
  if state.conflicts.all_by(it => it.open_query).under(beneficiary).count() > 0 {
    fail error.conflict("decide their queried payments first", code: "payments_undecided")
  }

  var account = state.account(beneficiary, tx.now) else panic("it was overpaid")
  overpaid = account.undecided
  match decision {
    :recover(Recovery { amount, months }) => {
      check_amount(amount, overpaid)
      account.recover_over(months)
      saving.close_conflict(edit state, tx, id, conflict, :recover, amount)
    }
    :write_off(Seen { amount }) => {
      check_amount(amount, overpaid)
      account.write_off()
      saving.close_conflict(edit state, tx, id, conflict, :write_off, amount)
    }
    :charge(_) | :accept(_) | :reject | :assign(_) => fail wrong_action()
  }

  state.accounts.put(beneficiary, account)
}
