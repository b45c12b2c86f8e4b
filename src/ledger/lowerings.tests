// What a lowering takes from a month, and where the money that it frees goes.

test "an award that's lowered after it was paid is an overpayment, until it's put back" {
  var account = account_in(11)
  _ = account.pay(10, 1000)
  account.award(10, none, 600)
  expect account.owed_by_month() == [0, 600] and account.undecided == 400
  account.award(10, none, 1000)
  expect account.owed_by_month() == [0, 1000] and account.undecided == 0
}

test "what a lowered award frees goes to the other months on the same list" {
  var account = account_in(12)
  _ = account.pay(11, 1000)
  account.award(10, 10, 0)
  expect account.owed_by_month() == [0, 0, 1000] and account.undecided == 0
}

test "lowering an award takes back what lapsed before it makes an overpayment" {
  var account = account_in(14)
  _ = account.pay(10, 600)
  account.lapse([])
  account.award(10, 10, 700)
  expect account.lines[0].lapsed == 100 and account.undecided == 0
}

test "lowering a month's award gives back what it can no longer spare" {
  var account = overpaid_account()
  account.recover_over(1)
  account.advance_to(11, minimum)
  account.award(11, none, 700)
  expect account.owed_by_month() == [0, 600] and account.to_recover == 900
}

// Leaves out what's only kept for putting an award back.
fn Account.without_lowerings(self) -> Account {
  Account { ..self, undo: UndoLog { ..@undo, freed: [], unlapsed: [] } }
}

test "an award that's lowered late leaves the account as if it had been right from the start" (
  visits: Visits,
  quiet_months: Small,
  offline_since: Small?,
  from: Small,
  months: Small,
) {
  lowered = award(10 + from, 10 + from + months, each(0, 300, 800))
  unreported = lists_out(offline_since)
  var early = account_in(10), late = account_in(10)
  _ = early.add_award(lowered)
  early.live_through(visits, quiet_months, unreported)
  late.live_through(visits, quiet_months, unreported)
  _ = late.add_award(lowered)
  expect late.without_lowerings() == early.without_lowerings()
}
