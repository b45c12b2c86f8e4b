// Putting back a lowered award lapses again what had lapsed, whether that was a grant or a rejected
// payment's credit.

test "a stop that took only what was owed is put back as owed, though an earlier lowering unlapsed" {
  var account = account_in(14)
  _ = account.pay(10, 500)
  account.lapse([])
  account.award(10, 10, 500)
  account.reject(10, 500, first_write_off: 1)
  before = account.standing()
  for amount in [0, 500] { account.award(10, 10, amount) }
  expect account.standing() == before
}

test "an award that's lowered and put back leaves lapsed just what had lapsed" (
  visits: Visits,
  quiet_months: Small,
  offline_since: Small?,
  steps: List<Meanwhile>,
) {
  var start = account_in(10)
  start.live_through(visits, quiet_months, lists_out(offline_since))
  expect_undone(start, steps)
}

test "a grant that's stopped and put back has as much lapsed and owed as before, whatever its past" (
  rounds: Rounds,
) {
  var before = account_with_past(rounds)
  pass_months(edit before, each(0, 4))
  span = any_span()
  level = level_of(before, span) else return
  var after = copy before
  for amount in [0, level] { _ = after.add_award(span.award(amount)) }
  expect after.standing().lapsed == before.standing().lapsed

  // README.md says how an earlier lowering's write-off can come to pay what she was owed.
  expect after.standing().net_owed
    == before.standing().net_owed - (before.written_off - after.written_off)
}

test "a credit that a stop cancelled lapses again, though a late upload was overpaid too" {
  var twins = twins_with_lapsed_credit([11])
  twins.upload_late(10, 500)  // Month 10 has lapsed, so this is overpaid.
  twins.lower(10, 10, to: 0)  // This frees the rejected 500, which cancels month 11's credit.
  twins.expect_same_once_put_back()
}

test "a credit that a stop cancelled lapses again with that month, and not with another" {
  // A payment from month 10's list is rejected, after one instalment of it has been withheld.
  var account = account_in(10, grant: 2000)
  _ = account.pay(10, 3000)
  account.recover_over(2)
  account.lapse_until(11, lower_minimum)
  account.reject(10, 3000, first_write_off: 1)

  // The rest of its credit lapses, and so does a raise's back pay.
  account.lapse_until(15, lower_minimum)
  account.award(9, none, 3000)
  account.lapse_until(19, lower_minimum)

  // She collects 1,000. A stop from month 11 leaves that to recover, and gives back the instalment,
  // which pays the credit.
  _ = account.pay(19, 1000)
  account.award(11, none, 0)
  account.recover_over(2)

  for amount in [0, 3000] { account.award(10, 10, amount) }
  expect account.standing().lapsed == 6000
}

test "a credit that an instalment paid lapses again, though more of that recovery is left" {
  // Month 10 is collected and then stopped, and the 2,000 is withheld from months 12 and 13.
  var account = account_in(10, grant: 2000)
  _ = account.pay(10, 2000)
  account.lapse_until(11, lower_minimum)
  account.award(9, 11, 0)
  account.recover_over(2)
  account.lapse_until(13, lower_minimum)

  // That payment is rejected between two of her own, and half of its credit lapses.
  _ = account.pay(13, 1000)
  account.reject(10, 2000, first_write_off: 1)
  _ = account.pay(13, 1000)
  account.lapse_until(17, lower_minimum)

  // The stop gives back both instalments. One pays the credit, and the other is left to recover.
  for amount in [0, 2000] { account.award(12, none, amount) }
  expect account.standing().lapsed == 2000
}

test "a credit that an instalment paid lapses again, though its month has an older debt" {
  // She's shown as collecting 2,000 too much. It's withheld from months 11 and 12, and then that
  // payment is rejected.
  var account = account_in(10, grant: 2000)
  _ = account.pay(10, 4000)
  account.recover_over(2)
  account.lapse_until(12, lower_minimum)
  _ = account.pay(12, 1000)
  account.reject(10, 4000, first_write_off: 1)

  // Its credit lapses. A lowering gives back half of each instalment, and leaves 500 to recover.
  account.lapse_until(16, lower_minimum)
  account.award(9, none, 1000)

  // The stop gives back the rest, which pays 1,000 of the credit.
  for amount in [0, 1000] { account.award(10, none, amount) }
  expect account.standing().lapsed == 3500
}
