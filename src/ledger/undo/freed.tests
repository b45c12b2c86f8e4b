// What a list overpays because an award was lowered while it was out isn't paid again when the
// award is put back.

test "a late upload that displaces a lowered month's money is that lowering's overpayment" {
  var account = account_in(11)
  _ = account.pay(11, 1000)
  account.award(10, 10, 0)
  _ = account.pay(11, 1000, awards_since: 1)
  account.write_off()
  account.award(10, 10, 1000)
  expect account.standing() == Standing {}
}

test "late uploads of a stopped grant aren't paid again, in whichever order they come" {
  var account = account_in(11)
  account.award(10, none, 0)
  for month in each([10, 11], [11, 10]) { _ = account.pay(Month(month), 1000, awards_since: 1) }
  account.write_off()
  for month in each([10, 11], [11, 10]) { account.award(month, month, 1000) }
  expect account.standing() == Standing {}
}

test "a list overpays because of a lowering if an older month's money has since paid one of its own" {
  var account = account_in(14)
  _ = account.pay(12, 1000)
  account.award(10, 10, 0)
  _ = account.pay(14, 4000, awards_since: 1)
  account.write_off()
  account.award(10, 10, 1000)
  expect account.standing() == Standing {}
}

test "late uploads aren't paid again when a stopped grant is put back in steps" {
  var account = account_in(13)
  account.award(10, none, 0)
  _ = account.pay(13, 500, awards_since: 1)
  _ = account.pay(11, 2000, awards_since: 1)
  account.award(10, none, 200)
  account.write_off()
  account.award(10, none, 1000)
  expect account.standing() == Standing { net_owed: 1500 }
}

// A raise of that many 200s for each month from one on, and what a newer list then pays in 500s.
data PaidRaise { from: Small, size: Small, paid_elsewhere: Small }
type PaidRaises = List<PaidRaise> where it.size <= 4

test "a grant that was raised while a list was out is owed what's unpaid, once it's put back" (
  raises: PaidRaises,
  uploaded: Small,
  lowered_to: Small,
) {
  var account = account_in(13), amount = 1000
  for raise in raises {
    amount += raise.size * 200
    account.award(8 + raise.from, none, amount)
    _ = account.pay(13, raise.paid_elsewhere * 500)
  }

  granted = copy account.lines
  account.award(Int(granted[0].month), none, lowered_to * 200)
  _ = account.pay(13, uploaded * 2000, awards_since: raises.size + 1)
  account.write_off()
  for line in granted {
    account.award(Int(line.month), Int(line.month), line.entitled)
  }

  unpaid = granted.sum(line => line.entitled) - account.collected()
  expect account.standing() == Standing { net_owed: max(unpaid, 0), written_off: max(-unpaid, 0) }
}
