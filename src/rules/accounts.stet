// The rules on accounts: their awards, their months and their overpayments.
part of state

fn guard_accounts(before: State, after: State, edit tx: Tx) {
  is_staff = tx.role >= access.officer_role

  tx.guard_rule(
    "only staff add an award, and none is changed or removed",
    after.accounts.all_changes(before.accounts, (_, old_account, new_account) => {
      account = new_account else return false
      earlier = old_account else return is_staff
      account.awards.first_items(earlier.awards.size) == earlier.awards
        and (is_staff or account.awards.size == earlier.awards.size)
    }),
  )

  tx.guard_rule(
    "a month never lapses while a pay point that might have paid it has yet to report or settle",
    after.accounts.all_changes(before.accounts, (id, old_account, new_account) => {
      (some(earlier), some(account)) = (old_account, new_account) else return true

      // The oldest list holds every month that a later one does.
      held_from = before.listings.all().under(id).values().map(listing => listing.month).min()
      not account.has_lapsed_since(earlier, held_from else return true)
    }),
  )

  tx.guard_rule(
    "recovery leaves the protected minimum that applied when the month began",
    after.accounts.all_changes(before.accounts, (_, earlier, new_account) => {
      account = new_account else return true
      account.lines.all(line => {
        if line.withheld == 0 or line.minimum == after.minimums.at_start_of(line.month) {
          return true
        }

        // It may have been saved before minimums were recorded.
        saved = earlier?.line_for(line.month) else return false
        line.minimum == saved.minimum and line.withheld <= saved.withheld
      })
    }),
  )
}

fn guard_overpayments(before: State, after: State, edit tx: Tx) {
  is_supervisor = tx.role == access.supervisor_role

  tx.guard_rule(
    "an undecided overpayment is always before a supervisor",
    after.accounts.all_changes(before.accounts, (id, _, account) => {
      account?.undecided == 0 or after.open_overpayment(id) is not none
    }),
  )

  kept_overpayments = tx.keeps_rule(
    "only a supervisor's decision on its conflict recovers or writes off an overpayment",
    after.accounts.all_changes(before.accounts, (id, old_account, new_account) => {
      account = new_account else return true
      earlier = old_account else return approved(account) == 0 and account.written_off == 0
      if needs_no_decision(earlier, account) { return true }
      (conflict, _) = before.open_overpayment(id) else return false
      closing = after.conflicts.get(conflict)?.closing else return false
      is_supervisor and carries_out(closing, earlier, account)
    }),
  )
  proved require kept_overpayments

  kept_write_offs = tx.keeps_rule(
    "a write-off is only undone by as much as a supervisor rejects, or an award puts back",
    after.accounts.all_changes(before.accounts, (_, old_account, new_account) => {
      (some(earlier), some(account)) = (old_account, new_account) else return true
      undone = earlier.written_off - account.written_off
      undone <= 0
        or (is_supervisor and undone <= account.credited() - earlier.credited())
        or (account.awards.size > earlier.awards.size
          and undone <= earlier.written_off_after_lowering())
    }),
  )
  proved require kept_write_offs

  tx.guard_rule(
    "nobody is asked to repay more than they were handed",
    after.accounts.all_changes(before.accounts, (_, old_account, new_account) => {
      (some(earlier), some(account)) = (old_account, new_account) else return true

      // An older build may have asked for more already.
      excess_debt(account) <= excess_debt(earlier)
    }),
  )
}

// All that supervisors have decided to recover, and that back pay hasn't cancelled.
fn approved(account: Account) -> Int { account.to_recover + account.recovered() }

// What's undecided or to recover, beyond the payments that weren't rejected.
fn excess_debt(account: Account) -> Int {
  max(account.undecided + account.to_recover - (account.collected() - account.credited()), 0)
}

fn needs_no_decision(earlier: Account, account: Account) -> Bool {
  approved(account) <= approved(earlier)
    and account.written_off <= earlier.written_off
    and account.instalment == earlier.instalment
}

// Whether all that was undecided went where the decision says, and nothing else did.
pub fn carries_out(closing: Closing, earlier: Account, account: Account) -> Bool {
  closing.amount == earlier.undecided and account.undecided == 0 and match closing.outcome {
    :recover => approved(account) - approved(earlier) == closing.amount
      and account.written_off == earlier.written_off
    :write_off => account.written_off - earlier.written_off == closing.amount
      and approved(account) == approved(earlier)
      and account.instalment == earlier.instalment
    :accept | :reject | :cleared | :charge | :assign => false
  }
}

// Whether the same accounts exist, with nothing decided in any of them.
pub spec fn State.has_decided_nothing_since(self, earlier: State) -> Bool {
  every id: Text {
    match (earlier.accounts.row(id), @accounts.row(id)) {
      (some(saved), some(account)) => account.approved() == saved.approved()
        and account.written_off == saved.written_off
        and account.instalment == saved.instalment
      (saved, account) => saved is none and account is none
    }
  }
}

// The same, except that some of what was decided may have been cancelled.
pub spec fn State.has_decided_no_more_since(self, earlier: State) -> Bool {
  every id: Text {
    match (earlier.accounts.row(id), @accounts.row(id)) {
      (some(saved), some(account)) => account.approved() <= saved.approved()
        and account.written_off <= saved.written_off
        and account.instalment == saved.instalment
      (saved, account) => saved is none and account is none
    }
  }
}

// Whether each account has been credited at least as much as has come off its write-offs.
pub spec fn State.has_credited_undone_write_offs(self, earlier: State) -> Bool {
  every id: Text {
    if earlier.accounts.row(id) is some(saved) and @accounts.row(id) is some(account) {
      credited = account.lines.sum(line => line.credited) - saved.lines.sum(line => line.credited)
      saved.written_off - account.written_off <= max(credited, 0)
    }
  }
}
