// Which overpayments and write-offs a rejection cancels.

test "a rejected payment cancels its overpayment, even if that was written off" {
  var account = overpaid_account()
  if each(true, false) { account.write_off() }
  account.reject(10, 1000, first_write_off: 1)
  expect account.undecided == 0 and account.written_off == 0 and account.owed() == 0
}

test "a rejected payment leaves the write-off of a list that didn't have its month" {
  var account = account_in(10)
  _ = account.pay(10, 1000)
  list_month = Month(each(13, 14))
  account.advance_to(list_month, minimum)
  _ = account.pay(list_month, account.due(list_month) + 700)
  account.write_off()
  account.reject(10, 1000, first_write_off: 1)
  expect (account.owed(), account.written_off)
    == if list_month == 13 { (300, 0) } else { (1000, 700) }
}

test "a rejected payment doesn't let a write-off pay back pay" {
  var account = overpaid_account()
  account.write_off()
  account.award(10, 10, 1250)
  account.reject(10, 100, first_write_off: 1)
  expect account.owed() == 250 and account.written_off == 900
}

test "a rejection cancels a later write-off, after a raise has cancelled an earlier one" {
  var account = account_in(10)
  _ = account.pay(10, 1000)
  account.award(10, none, 0)
  account.write_off()
  _ = account.pay(10, 1000)
  first_write_off = account.next_write_off()
  account.write_off()
  account.award(10, none, 1000)
  account.reject(10, 1000, first_write_off)
  expect account.standing() == Standing {}
}

test "a rejection and a write-off come to the same in either order" (
  rejected: Paid,
  others: List<Paid>,
) {
  start = account_after([rejected] + others)

  var rejected_first = copy start, written_off_first = copy start
  rejected_first.reject(rejected.month(), rejected.amount(), first_write_off: 1)
  rejected_first.write_off()
  written_off_first.write_off()
  written_off_first.reject(rejected.month(), rejected.amount(), first_write_off: 1)

  // Only the record of what was once written off may differ.
  written_off_first.undo.write_offs = rejected_first.undo.write_offs
  expect written_off_first == rejected_first
}

// In the rest, a lowering frees rejected money after its credit has lapsed. That money pays the
// credit, and she isn't asked for it.

test "an instalment isn't asked for again if its refund went to a payment that was rejected too" {
  var account = account_in(10)
  _ = account.pay(10, 1000)
  account.award(10, 10, 600)
  account.recover_over(1)
  account.advance_to(12, minimum)
  account.reject(10, 1000, first_write_off: 1)
  _ = account.pay(12, 1000)
  account.reject(12, 1000, first_write_off: 1)
  account.lapse_until(16)
  account.award(11, 11, 0)
  expect account.undecided == 0 and account.to_recover == 0
}

test "a raise that's taken back doesn't ask for a written-off payment that has been rejected" {
  var account = account_in(10)
  _ = account.pay(10, 1000)
  account.award(10, none, 0)
  account.write_off()
  _ = account.pay(10, 1000)
  for first_write_off in [1, 2] { account.reject(10, 1000, first_write_off) }
  account.lapse_until(14)
  for amount in [1000, 0] { account.award(10, none, amount) }
  expect account.standing() == Standing {}
}

test "rejected money isn't asked for if it paid a raise that's taken back" {
  var account = account_in(11)
  _ = account.pay(11, 500)
  account.reject(11, 500, first_write_off: 1)
  account.lapse_until(15)
  account.award(10, none, 1500)
  account.award(10, 10, 0)
  _ = account.pay(15, 500)
  account.award(11, none, 500)
  expect account.undecided == 0
  before = account.standing()
  account.award(11, none, 500)
  expect account.standing() == before
}

test "a month that's put back and stopped again keeps its credit paid, after it gave back an instalment" {
  // She's shown as collecting 1,000 too much, which is withheld from months 11 and 12.
  var account = account_in(10, grant: 2000)
  _ = account.pay(10, 3000)
  account.recover_over(2)
  account.lapse_until(12, lower_minimum)

  // That payment is rejected, and later so is one from month 12's list. Only a third is hers.
  _ = account.pay(12, 1000)
  account.reject(10, 3000, first_write_off: 1)
  account.lapse_until(16, lower_minimum)
  _ = account.pay(16, 1000)
  account.reject(12, 1000, first_write_off: 1)

  // A stop gives back the instalments. Both credits are paid, and her own 1,000 is written off.
  account.award(9, none, 0)
  account.write_off()

  for amount in [2000, 0] { account.award(12, 12, amount) }
  expect account.standing().lapsed == 0 and account.to_repay() == 0
}

test "a write-off is cancelled in full, though some of the stop's money paid a credit" {
  var twins = twins_with_lapsed_credit([12, 13])

  // Both payments paid month 10. Lowering it passes 800 on to what had lapsed of months 11 and 12.
  twins.lower(11, 11, to: 0)
  twins.lower(10, 11, to: 200)

  // Once all three are stopped, 500 pays month 13's credit, and her own 500 is written off.
  twins.lower(10, 12, to: 0)
  twins.write_off()
  twins.expect_same_once_put_back()
}

test "a write-off is cancelled in full, whichever list's money paid a credit" {
  var twins = twins_with_lapsed_credit([11, 12])

  // Both payments paid month 10. The first lowering pays 200 of month 12's credit, and stopping
  // month 10 pays the rest, after a raise has put month 12 back on the lists.
  twins.lower(10, 12, to: 400)
  twins.lower(12, 12, to: 600)
  twins.lower(10, 10, to: 0)

  // Two more leave her own 500 with no month to pay, and it's written off.
  twins.lower(10, 12, to: 200)
  twins.lower(10, 11, to: 0)
  twins.write_off()
  twins.expect_same_once_put_back()
}

test "a put-back that gives back no instalment cancels no recovery against a lapsed credit" {
  var twins = twins_with_lapsed_credit([12])

  // The rejected 500 paid month 10. As that and month 11 are stopped, it moves on to month 12's
  // credit. What she collects meanwhile pays month 13, so there's nothing to write off.
  twins.lower(11, 11, to: 0)
  twins.upload_late(16, 500)
  twins.lower(10, 11, to: 200)
  twins.lower(10, 11, to: 0)
  twins.write_off()

  // Month 11's list then overpays, and none of that has been withheld when the award is put back.
  twins.upload_late(11, 500)
  twins.recover()
  twins.expect_same_once_put_back()
}

test "no lowering asks for more than she was handed, whatever came before" (rounds: Rounds) {
  var account = account_with_past(rounds)
  pass_months(edit account, each(0, 4))
  span = any_span()
  if each(false, true) { _ = account.add_award(span.award(5000)) }
  _ = account.add_award(span.award(each(0, 500)))
  expect account.to_repay() <= account.collected() - account.credited()
}
