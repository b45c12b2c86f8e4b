// Months are small numbers here, and the account is opened in month 10.

fn award(from: Int, through: Int?, amount: Amount) -> Award {
  Award {
    from: Month(from),
    through: through.map(month => Month(month)),
    amount,
    entered_by: "olga",
    entered_at: Moment.epoch(),
  }
}

// An account that's awarded 1,000 a month from month 10, as it is in month `now`.
fn account_in(now: Int) -> Account {
  var account = Account.new(10)
  _ = account.add_award(award(10, none, 1000))
  account.advance_to(Month(now))
  account
}

fn Account.owed_by_month(self) -> List<Int> { @lines.map(line => line.owed()) }

test "uncollected months add up" { expect account_in(12).owed_by_month() == [1000, 1000, 1000] }

test "a later award replaces an earlier one, in just the months that it covers" {
  var account = account_in(12)
  expect account.add_award(award(9, 10, 1200)) == 1200 + 200
  expect account.add_award(award(12, 13, 700)) == 0
  expect account.add_award(award(15, none, 0)) == 0
  account.advance_to(16)
  expect account.owed_by_month() == [1200, 1200, 1000, 700, 700, 1000, 0, 0]
}

test "an award that's entered twice gives no more back pay" {
  var account = account_in(12)
  expect account.add_award(award(10, none, 1100)) == 200
  expect account.add_award(award(10, none, 1100)) == 0
}
