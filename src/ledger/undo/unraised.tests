// Taking back a raise leaves lapsed what had lapsed before it.

test "a mistaken raise that's taken back doesn't pay a month that had lapsed before it" {
  var account = account_in(15)
  _ = account.pay(10, 1000)
  account.lapse([])
  account.award(10, 10, 1500)
  _ = account.pay(15, 4500)
  account.award(10, 10, 1000)
  expect account.lines[1].lapsed == 1000 and account.undecided == 500
}

test "money from before a raise still pays a month that had lapsed, if the award goes lower" {
  var account = account_in(15)
  _ = account.pay(11, 1000)
  account.lapse([])
  account.award(10, 11, 1100)
  account.lapse_until(19)
  account.award(10, 11, 500)
  expect account.lines[1].paid == 500 and account.undecided == 0
}

test "an old raise keeps nothing lapsed that has been paid since" {
  // A payment from month 11's list is rejected, and its credit lapses.
  var account = account_in(10, grant: 2000)
  account.lapse_until(11, lower_minimum)
  _ = account.pay(11, 1000)
  account.reject(11, 1000, first_write_off: 1)
  account.lapse_until(15, lower_minimum)

  // Her grant is stopped, she collects 1,000, and it's raised while that credit stands lapsed.
  account.award(11, none, 0)
  _ = account.pay(15, 1000)
  account.award(9, none, 1000)

  // Another stop pays the credit with the rejected money, and her own 1,000 is written off.
  account.award(9, none, 0)
  account.write_off()

  for amount in [2000, 0] { account.award(10, none, amount) }
  expect account.standing().lapsed == 0 and account.to_repay() == 0
}

test "a raise that's taken back leaves lapsed what had lapsed, whatever came before or between" (
  rounds: Rounds,
  collected: Few,
  months: Few,
) {
  var before = account_with_past(rounds)
  pass_months(edit before, each(0, 4))
  (span, kept) = (any_span(), each(0, 500))
  level = level_of(before, span) else return
  var after = copy before
  _ = after.add_award(span.award(level + 2000))
  _ = after.pay(after.current_month(), collected * 3000)
  pass_months(edit after, months)
  _ = after.add_award(span.award(level + kept))

  // She isn't asked for more than she was handed, in all or by one month's lists. Beyond that, a
  // lapsed credit is cancelled.
  is_asked_for_all = after.to_repay() == after.collected() - after.credited()
  for at, line in before.lines {
    Line { collected: from_lists, overpaid, .. } = after.lines[at]
    is_list_asked_for = overpaid.undecided + overpaid.to_recover >= from_lists - line.credited
    cancellable = if is_asked_for_all or is_list_asked_for {
      max(line.credited - line.paid, 0)
    } else {
      0
    }

    expect after.lines[at].lapsed >= line.lapsed - cancellable
  }

  // All that she collected meanwhile has paid a month or is to repay. But a lowering takes what's
  // owed before what has lapsed again, even if it was owed before the raise.
  if months > 0 or kept > 0 { return }
  expect after.owed() <= before.owed()
  if before.lines.any(line => line.month + 3 < before.current_month() and line.owed() > 0) {
    return
  }

  expect after.standing().net_owed - after.written_off
    == before.standing().net_owed
      - before.written_off
      - collected * 3000
      + max(before.standing().lapsed - after.standing().lapsed, 0)
}
