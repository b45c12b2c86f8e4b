// Months add up, and are held or lapse. src/lapsing.tests has more, through the service.

test "uncollected months add up" { expect account_in(12).owed_by_month() == [1000, 1000, 1000] }

test "a new list's payment doesn't go to a month that's held" {
  var account = account_in(14)
  account.lapse([Month(13)])
  _ = account.pay(14, 1000)
  expect account.owed_by_month() == [1000, 0, 1000, 1000, 1000]
}

test "two overpayments don't pay a held month that neither list had" {
  var account = account_in(15)
  _ = account.pay(15, 5000)
  _ = account.pay(10, 2000)
  expect account.owed_by_month() == [0, 1000, 0, 0, 0, 0] and account.undecided == 2000
}

test "a month doesn't lapse because its late payment went to older back pay" {
  var account = account_in(14)
  account.award(9, 9, 1000)
  _ = account.pay(10, 1000)
  account.lapse([])
  expect account.due(14) == 5000
}
