// Putting back a lowered award pays nothing twice. undo/freed.tests adds late uploads, and
// undo/unlapsed.tests adds months that had lapsed.

test "putting back a lowered award stops its recovery, and repays what was withheld" {
  var account = account_in(10)
  _ = account.pay(10, 1000)
  account.award(10, 10, 0)
  account.recover_over(4)
  account.advance_to(11, minimum)
  account.award(10, 10, 1000)
  account.advance_to(12, minimum)
  expect account.owed_by_month() == [250, 750, 1000] and account.to_recover == 0
}

test "a raise cancels the overpayment that its month's lowering caused, and no other" {
  var account = account_in(11)
  for month in [10, 11] { _ = account.pay(Month(month), 1000) }
  account.award(11, 11, 0)
  account.write_off()
  account.award(10, 10, 0)
  account.recover_over(4)
  account.advance_to(12, minimum)
  _ = account.pay(10, 300)

  account.award(10, 10, 750)
  expect (account.undecided, account.to_recover, account.written_off) == (300, 0, 1000)
  account.award(10, 10, 1100)
  expect account.lines[0].owed() == 50 and account.written_off == 1000
  account.award(11, 11, 1000)
  expect account.lines[1].owed() == 0 and account.written_off == 0
}

test "a month isn't paid again because its money was written off by way of another month" {
  var account = account_in(11)
  _ = account.pay(11, 1000)
  for month in [10, 11] { account.award(month, month, 0) }
  account.write_off()
  account.award(10, 10, 1000)
  expect account.owed() == 0 and account.written_off == 0
  account.award(11, 11, 1000)
  expect account.owed_by_month() == [0, 1000]
}

test "a month isn't paid again because an older rejection cancelled its overpayment" {
  var account = overpaid_account()
  account.write_off()
  account.advance_to(11, minimum)
  _ = account.pay(11, 1000)
  account.award(11, none, 0)
  account.reject(10, 1000, first_write_off: 1)
  account.award(11, none, 1000)
  expect account.standing() == Standing {}
}

test "a write-off is still cancelled once a later lowering's money has been made good" {
  var start = account_in(13)
  _ = start.pay(11, 500)
  var twins = Twins(start)

  // Both months on her list are stopped. Month 10 gets 200 back, and the other 300 is written off.
  twins.lower(10, 11, to: 0)
  twins.lower(10, 10, to: 200)
  twins.write_off()

  // Month 10 is stopped again, and its 200 has paid month 11 by the time that it's made good.
  twins.lower(10, 10, to: 0)
  twins.lower(11, 11, to: 200)
  twins.lower(10, 10, to: 200)
  twins.expect_same_once_put_back()
}

test "a grant that's stopped and partly put back charges no more than its lists overpaid" {
  var account = account_in(16)
  _ = account.pay(11, 1000)
  _ = account.pay(12, 500)
  account.lapse([])
  for amount in [0, 300] { account.award(10, 12, amount) }
  expect account.undecided == 600 and account.standing().lapsed == 0
}

test "an award that's lowered and put back pays nothing twice, whatever was decided meanwhile" (
  payments: List<Paid>,
  steps: List<Meanwhile>,
) {
  start = account_after(payments)
  expect_undone(start, steps)
}

test "an award that's lowered too far and partly put back is as if it had been lowered once" (
  visits: Visits,
  quiet_months: Small,
  offline_since: Small?,
  from: Small,
  months: Small,
) {
  var direct = account_in(10)
  direct.live_through(visits, quiet_months, lists_out(offline_since))
  var in_steps = copy direct
  in_steps.award(10 + from, 10 + from + months, each(0, 200))
  has_paid_an_owed_month = in_steps.undo.freed.any(money => money.stage is none)
  right = award(10 + from, 10 + from + months, each(300, 800))
  _ = in_steps.add_award(right)
  _ = direct.add_award(right)

  // A held month that's put back has a new date, so a later list's overpayment may pay it.
  less_overpaid = direct.undecided - in_steps.undecided
  expect if offline_since is none { less_overpaid == 0 } else { less_overpaid >= 0 }

  // Money that has paid a month which was owed stays there, and what had lapsed lapses again.
  extra_lapsed = in_steps.standing().lapsed - direct.standing().lapsed
  expect extra_lapsed == direct.standing().net_owed - in_steps.standing().net_owed
  expect if has_paid_an_owed_month { extra_lapsed >= 0 } else { extra_lapsed == 0 }
}

test "a payment that's rejected while a grant is stopped is owed as if it had never been stopped" (
  rejected: Paid,
  others: List<Paid>,
  size: Small,
) {
  var untouched = account_after([rejected] + others)
  if each(true, false) { untouched.write_off() }

  var lowered = copy untouched
  lowered.award(10, none, size * 200)
  if each(true, false) {
    lowered.write_off()
    untouched.write_off()
  }

  lowered.reject(rejected.month(), rejected.amount(), first_write_off: 1)
  untouched.reject(rejected.month(), rejected.amount(), first_write_off: 1)
  lowered.award(10, none, 1000)
  expect lowered.standing() == untouched.standing()
}
