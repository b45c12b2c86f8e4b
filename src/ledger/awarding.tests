// Which months an award covers, and the back pay that it gives.

test "a later award replaces an earlier one, in just the months that it covers" {
  var account = account_in(12)
  expect account.add_award(award(9, 10, 1200)) == 1200 + 200
  expect account.add_award(award(12, 13, 700)) == 0
  expect account.add_award(award(15, none, 0)) == 0
  account.advance_to(16, minimum)
  expect account.owed_by_month() == [1200, 1200, 1000, 700, 700, 1000, 0, 0]
}

test "an award that's entered twice gives no more back pay" {
  var account = account_in(12)
  expect account.add_award(award(10, none, 1100)) == 200
  expect account.add_award(award(10, none, 1100)) == 0
}

test "back pay isn't paid by an older double collection, when a later one was written off" {
  var account = overpaid_in_11()
  account.write_off()
  _ = account.pay(10, 1000)
  account.award(11, 11, 1250)
  expect account.owed_by_month() == [0, 250] and account.undecided == 1000
}

test "back pay cancels its own month's recovery, and not an older list's undecided overpayment" {
  var account = overpaid_in_11()
  account.recover_over(1)
  _ = account.pay(10, 1000)
  account.award(11, 11, 1250)
  expect account.owed() == 0 and account.to_recover == 750 and account.undecided == 1000
}
