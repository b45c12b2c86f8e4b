// How an overpayment is recovered.

test "nothing is withheld until a supervisor says so, or after a write-off" {
  var account = overpaid_account()
  account.advance_to(11, minimum)
  account.write_off()
  account.advance_to(12, minimum)
  expect account.owed_by_month() == [0, 1000, 1000] and account.written_off == 1000
}

test "recovery is spread over later months, and the last takes just what's left" {
  var account = overpaid_account()
  account.recover_over(3)
  account.advance_to(14, minimum)
  expect account.owed_by_month() == [0, 666, 666, 668, 1000] and account.to_recover == 0
}

test "recovery takes longer instead of going under the minimum" {
  var account = overpaid_account()
  account.award(12, 12, 500)
  account.recover_over(1)
  account.advance_to(15, minimum)
  expect account.owed_by_month() == [0, 600, 500, 600, 800, 1000]
}
