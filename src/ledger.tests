// Months are small numbers here, and the account is opened in month 10.

import random
import time
import ./minimums { Minimums }

const minimum = always_at(600)

fn always_at(amount: Amount) -> Minimums {
  var all_months = Minimums()
  all_months.set(amount, 0)
  all_months
}

fn award(from: Int, through: Int?, amount: Amount) -> Award {
  Award {
    from: Month(from),
    through: through.map(month => Month(month)),
    amount,
    entered_by: "olga",
    entered_at: Moment.epoch(),
  }
}

// An account that's awarded 1,000 a month from month 10, as it is in month `now`.
fn account_in(now: Int) -> Account {
  var account = Account.new(10)
  _ = account.add_award(award(10, none, 1000))
  account.advance_to(Month(now), minimum)
  account
}

fn Account.owed_by_month(self) -> List<Int> { @lines.map(line => line.owed()) }

test "uncollected months add up" { expect account_in(12).owed_by_month() == [1000, 1000, 1000] }

test "a later award replaces an earlier one, in just the months that it covers" {
  var account = account_in(12)
  expect account.add_award(award(9, 10, 1200)) == 1200 + 200
  expect account.add_award(award(12, 13, 700)) == 0
  expect account.add_award(award(15, none, 0)) == 0
  account.advance_to(16, minimum)
  expect account.owed_by_month() == [1200, 1200, 1000, 700, 700, 1000, 0, 0]
}

test "an award that's entered twice gives no more back pay" {
  var account = account_in(12)
  expect account.add_award(award(10, none, 1100)) == 200
  expect account.add_award(award(10, none, 1100)) == 0
}

test "a payment goes to the oldest months" {
  var account = account_in(12)
  shares = account.pay(12, 1500)
  expect shares == [Share { month: 10, amount: 1000 }, Share { month: 11, amount: 500 }]
  expect account.owed_by_month() == [0, 500, 1000]
}

test "a double collection that's uploaded late doesn't touch the next month" {
  var account = account_in(11)
  _ = account.pay(10, 1000)
  expect account.pay(10, 1000).is_empty()
  expect account.owed_by_month() == [0, 1000] and account.undecided == 1000
}

test "a payment that's uploaded after the next month's is no overpayment" {
  var account = account_in(12)
  _ = account.pay(11, 1000)
  _ = account.pay(10, 1000)
  expect account.owed_by_month() == [0, 0, 1000] and account.undecided == 0
}

test "an award that's lowered after it was paid is an overpayment, until it's put back" {
  var account = account_in(11)
  _ = account.pay(10, 1000)
  _ = account.add_award(award(10, none, 600))
  expect account.owed_by_month() == [0, 600] and account.undecided == 400
  _ = account.add_award(award(10, none, 1000))
  expect account.owed_by_month() == [0, 1000] and account.undecided == 0
}

test "what a lowered award frees goes to the other months on the same list" {
  var account = account_in(12)
  _ = account.pay(11, 1000)
  _ = account.add_award(award(10, 10, 0))
  expect account.owed_by_month() == [0, 0, 1000] and account.undecided == 0
}

test "a payment from before the account's first month is an overpayment" {
  var account = account_in(10)
  expect account.pay(8, 300).is_empty()
  expect account.owed_by_month() == [0, 0, 1000] and account.undecided == 300
}

// An account in month 10, which has been collected twice.
fn overpaid_account() -> Account {
  var account = account_in(10)
  for _ in 0..2 { _ = account.pay(10, 1000) }
  account
}

test "nothing is withheld until a supervisor says so, or after a write-off" {
  var account = overpaid_account()
  account.advance_to(11, minimum)
  account.write_off()
  account.advance_to(12, minimum)
  expect account.owed_by_month() == [0, 1000, 1000] and account.written_off == 1000
}

test "recovery is spread over later months, and the last takes just what's left" {
  var account = overpaid_account()
  account.recover_over(3)
  account.advance_to(14, minimum)
  expect account.owed_by_month() == [0, 666, 666, 668, 1000] and account.to_recover == 0
}

test "recovery takes longer instead of going under the minimum" {
  var account = overpaid_account()
  _ = account.add_award(award(12, 12, 500))
  account.recover_over(1)
  account.advance_to(15, minimum)
  expect account.owed_by_month() == [0, 600, 500, 600, 800, 1000]
}

test "lowering a month's award gives back what it can no longer spare" {
  var account = overpaid_account()
  account.recover_over(1)
  account.advance_to(11, minimum)
  _ = account.add_award(award(11, none, 700))
  expect account.owed_by_month() == [0, 600] and account.to_recover == 900
}

test "putting back a lowered award stops its recovery, and repays what was withheld" {
  var account = account_in(10)
  _ = account.pay(10, 1000)
  _ = account.add_award(award(10, 10, 0))
  account.recover_over(4)
  account.advance_to(11, minimum)
  _ = account.add_award(award(10, 10, 1000))
  account.advance_to(12, minimum)
  expect account.owed_by_month() == [250, 750, 1000] and account.to_recover == 0
}

// Month 11's list paid twice what was due.
fn overpaid_in_11() -> Account {
  var account = account_in(11)
  _ = account.pay(10, 1000)
  _ = account.pay(11, 2000)
  account
}

test "a double collection doesn't pay a later month whose own overpayment was decided" {
  var account = overpaid_in_11()
  if each(true, false) { account.write_off() } else { account.recover_over(1) }
  account.advance_to(14, minimum)
  _ = account.add_award(award(11, 11, 1250))
  _ = account.pay(10, 1000)
  expect account.lines[1].owed() == 250 and account.undecided == 1000
}

test "back pay isn't paid by an older double collection, when a later one was written off" {
  var account = overpaid_in_11()
  account.write_off()
  _ = account.pay(10, 1000)
  _ = account.add_award(award(11, 11, 1250))
  expect account.owed_by_month() == [0, 250] and account.undecided == 1000
}

test "back pay cancels its own month's recovery, and not an older list's undecided overpayment" {
  var account = overpaid_in_11()
  account.recover_over(1)
  _ = account.pay(10, 1000)
  _ = account.add_award(award(11, 11, 1250))
  expect account.owed() == 0 and account.to_recover == 750 and account.undecided == 1000
}

test "a rejected payment cancels its overpayment, even if that was written off" {
  var account = overpaid_account()
  if each(true, false) { account.write_off() }
  account.credit(10, 1000)
  expect account.undecided == 0 and account.written_off == 0 and account.owed() == 0
}

test "a rejected payment leaves the write-off of a list that didn't have its month" {
  var account = account_in(10)
  _ = account.pay(10, 1000)
  list_month = Month(each(13, 14))
  account.advance_to(list_month, minimum)
  _ = account.pay(list_month, account.due(list_month) + 700)
  account.write_off()
  account.credit(10, 1000)
  expect (account.owed(), account.written_off)
    == if list_month == 13 { (300, 0) } else { (1000, 700) }
}

test "a rejected payment doesn't let a write-off pay back pay" {
  var account = overpaid_account()
  account.write_off()
  _ = account.add_award(award(10, 10, 1250))
  account.credit(10, 100)
  expect account.owed() == 250 and account.written_off == 900
}

test "two overpayments don't pay a held month that neither list had" {
  var account = account_in(15)
  _ = account.pay(15, 5000)
  _ = account.pay(10, 2000)
  expect account.owed_by_month() == [0, 1000, 0, 0, 0, 0] and account.undecided == 2000
}

test "an account from before overpayments were kept with their lists is read as it stood" {
  var account = overpaid_in_11()
  account.write_off()
  _ = account.pay(11, 700)
  account.recover_over(2)
  account.advance_to(12, minimum)
  _ = account.pay(10, 1000)
  Account { awards, lines, undecided, to_recover, written_off, instalment, .. } = copy account
  old_lines = lines.map(line => Line { ..line, overpaid: Overpaid {} })
  saved = AccountV1 { awards, lines: old_lines, undecided, to_recover, written_off, instalment }
  expect upgraded(saved) == Account { ..account, write_offs: [] }
}

test "a new list's payment doesn't go to a month that's held" {
  var account = account_in(14)
  account.lapse([Month(13)])
  _ = account.pay(14, 1000)
  expect account.owed_by_month() == [1000, 0, 1000, 1000, 1000]
}

test "lowering an award takes back what lapsed before it makes an overpayment" {
  var account = account_in(14)
  _ = account.pay(10, 600)
  account.lapse([])
  _ = account.add_award(award(10, 10, 700))
  expect account.lines[0].lapsed == 100 and account.undecided == 0
}

test "a mistaken raise that's taken back doesn't pay a month that had lapsed before it" {
  var account = account_in(15)
  _ = account.pay(10, 1000)
  account.lapse([])
  _ = account.add_award(award(10, 10, 1500))
  _ = account.pay(15, 4500)
  _ = account.add_award(award(10, 10, 1000))
  expect account.lines[1].lapsed == 1000 and account.undecided == 500
}

test "a month doesn't lapse because its late payment went to older back pay" {
  var account = account_in(14)
  _ = account.add_award(award(9, 9, 1000))
  _ = account.pay(10, 1000)
  account.lapse([])
  expect account.due(14) == 5000
}

type Small = Int where 0 <= it <= 5

test "the order of uploads doesn't change an account" (payments: List<(Small, Small)>, seed: u64) {
  var shuffled = payments, rng = random.new(seed)
  rng.shuffle(edit shuffled)
  var one = account_in(15), other = account_in(15)
  for (month, size) in payments { _ = one.pay(Month(10 + month), size * 400) }
  for (month, size) in shuffled { _ = other.pay(Month(10 + month), size * 400) }
  expect one == other
}

// Generated payments seldom overpay a recent list while an old one is out, so this tries them all.
test "the order of three uploads doesn't matter, even if a month is too old for some of the lists" {
  var choices = List<(Month, Amount)>()
  for month in 10..=15 {
    for amount in [1000, 2000, 5000] { choices.push((Month(month), amount)) }
  }

  start = account_in(15)
  for first in choices {
    for second in choices {
      for third in choices {
        var one = copy start, other = copy start
        for (month, amount) in [first, second, third] { _ = one.pay(month, amount) }
        for (month, amount) in [third, first, second] { _ = other.pay(month, amount) }
        expect one == other
      }
    }
  }
}

// What's collected from a month's list, in units of 500, and whether that payment is rejected.
data Visit { size: Small, is_rejected: Bool }
type Visits = List<Visit> where it.size <= 8

// Goes through a month for each visit, and then some more in which nobody comes.
fn Account.live_through(edit self, visits: [Visit], quiet_months: Int, unreported: [Month]) {
  for at in 0..visits.size + quiet_months {
    month = Month(10 + at)
    @advance_to(month, minimum)
    @lapse(unreported)
    visit = visits.get(at) else continue
    _ = @pay(month, visit.size * 500)
    if visit.is_rejected { @credit(month, visit.size * 500) }
  }
}

fn lists_out(offline_since: Small?) -> List<Month> {
  if offline_since is some(at) { [Month(10 + at)] } else { [] }
}

// Leaves out what's only kept for putting an award back.
fn Account.without_lowerings(self) -> Account {
  Account {
    ..self,
    lines: @lines.map(line => Line { ..line, unlapsed: 0 }),
    freed: [],
    unlapsed: [],
  }
}

test "an award that's lowered late leaves the account as if it had been right from the start" (
  visits: Visits,
  quiet_months: Small,
  offline_since: Small?,
  from: Small,
  months: Small,
) {
  lowered = award(10 + from, 10 + from + months, each(0, 300, 800))
  unreported = lists_out(offline_since)
  var early = account_in(10), late = account_in(10)
  _ = early.add_award(lowered)
  early.live_through(visits, quiet_months, unreported)
  late.live_through(visits, quiet_months, unreported)
  _ = late.add_award(lowered)
  expect late.without_lowerings() == early.without_lowerings()
}

type Recent = Int where 10 <= it <= 13

test "a rejection and a write-off come to the same in either order" (
  rejected: (Recent, Small),
  others: List<(Recent, Small)>,
) {
  var start = account_in(13)
  for (month, size) in [rejected] + others { _ = start.pay(Month(month), size * 500) }

  var rejected_first = copy start, written_off_first = copy start
  rejected_first.credit(Month(rejected.0), rejected.1 * 500)
  rejected_first.write_off()
  written_off_first.write_off()
  written_off_first.credit(Month(rejected.0), rejected.1 * 500)
  expect Account { ..written_off_first, write_offs: [] }
    == Account { ..rejected_first, write_offs: [] }
}

// What may happen to an account before its award is put back to 1,000.
type Meanwhile =
  | lower(from: Small, months: Small, size: Small)
  | upload(months_ago: Small, size: Small)  // Its list was issued before any of this.
  | write_off
  | recover

// What's owed less what's to repay, what has lapsed, and what was written off.
fn Account.standing(self) -> (Int, Int, Int) {
  (@owed() - @undecided - @to_recover, @lines.sum(line => line.lapsed), @written_off)
}

// Expects the same as if the award had never been lowered, and all else had still happened.
fn expect_undone(start: Account, steps: [Meanwhile]) {
  var lowered = copy start, untouched = copy start
  var is_partly_put_back = false, may_overpay_more = false
  for step in steps {
    match step {
      :lower(from, months, size) => {
        entitled = lowered.lines.map(line => (line.month, line.entitled))
        _ = lowered.add_award(award(10 + from, 10 + from + months, size * 200))
        if entitled.any(((month, amount)) => awarded(lowered.awards, month) > amount) {
          is_partly_put_back = true
        }
      }
      :upload(months_ago, size) => {
        list_month = start.current_month() - Month(months_ago)
        _ = lowered.pay(list_month, size * 500, lowered.awards.size - start.awards.size)
        _ = untouched.pay(list_month, size * 500)

        // No upload pays a month that has lapsed since its list, or moves what's already decided
        // to a month that has been put back. So this one may overpay where the twin's doesn't.
        is_after_report = start.lines.any(line => line.lapsed > 0 and list_month <= line.collect_by)
        if is_after_report or is_partly_put_back { may_overpay_more = true }
      }
      :write_off => {
        lowered.write_off()
        untouched.write_off()
      }
      :recover => {
        lowered.recover_over(2)
        untouched.recover_over(2)
      }
    }
  }

  _ = lowered.add_award(award(10, none, 1000))
  expect lowered.standing().1 == untouched.standing().1
  if may_overpay_more { return }

  // A late upload's overpayment is also put down to a lowered month that's held.
  is_held = start.lines.any(line => line.held(start.current_month()) > 0)
  if is_held and steps.any(step => step is :upload(_, _)) {
    expect lowered.owed() <= untouched.owed()
  } else {
    expect lowered.standing() == untouched.standing()
  }
}

test "an award that's lowered and put back pays nothing twice, whatever was decided meanwhile" (
  payments: List<(Recent, Small)>,
  steps: List<Meanwhile>,
) {
  var start = account_in(13)
  for (month, size) in payments { _ = start.pay(Month(month), size * 500) }
  expect_undone(start, steps)
}

test "a payment that's rejected while a grant is stopped is owed as if it had never been stopped" (
  rejected: (Recent, Small),
  others: List<(Recent, Small)>,
  size: Small,
) {
  var untouched = account_in(13)
  for (month, count) in [rejected] + others { _ = untouched.pay(Month(month), count * 500) }
  if each(true, false) { untouched.write_off() }

  var lowered = copy untouched
  _ = lowered.add_award(award(10, none, size * 200))
  if each(true, false) {
    lowered.write_off()
    untouched.write_off()
  }

  lowered.credit(Month(rejected.0), rejected.1 * 500)
  untouched.credit(Month(rejected.0), rejected.1 * 500)
  _ = lowered.add_award(award(10, none, 1000))
  expect lowered.standing() == untouched.standing()
}

test "a raise cancels the overpayment that its month's lowering caused, and no other" {
  var account = account_in(11)
  for month in [10, 11] { _ = account.pay(Month(month), 1000) }
  _ = account.add_award(award(11, 11, 0))
  account.write_off()
  _ = account.add_award(award(10, 10, 0))
  account.recover_over(4)
  account.advance_to(12, minimum)
  _ = account.pay(10, 300)

  _ = account.add_award(award(10, 10, 750))
  expect (account.undecided, account.to_recover, account.written_off) == (300, 0, 1000)
  _ = account.add_award(award(10, 10, 1100))
  expect account.lines[0].owed() == 50 and account.written_off == 1000
  _ = account.add_award(award(11, 11, 1000))
  expect account.lines[1].owed() == 0 and account.written_off == 0
}

test "a month isn't paid again because its money was written off by way of another month" {
  var account = account_in(11)
  _ = account.pay(11, 1000)
  for month in [10, 11] { _ = account.add_award(award(month, month, 0)) }
  account.write_off()
  _ = account.add_award(award(10, 10, 1000))
  expect account.owed() == 0 and account.written_off == 0
  _ = account.add_award(award(11, 11, 1000))
  expect account.owed_by_month() == [0, 1000]
}

test "a month isn't paid again because an older rejection cancelled its overpayment" {
  var account = overpaid_account()
  account.write_off()
  account.advance_to(11, minimum)
  _ = account.pay(11, 1000)
  _ = account.add_award(award(11, none, 0))
  account.credit(10, 1000)
  _ = account.add_award(award(11, none, 1000))
  expect account.standing() == (0, 0, 0)
}

test "an award that's lowered and put back leaves lapsed just what had lapsed" (
  visits: Visits,
  quiet_months: Small,
  offline_since: Small?,
  steps: List<Meanwhile>,
) {
  var start = account_in(10)
  start.live_through(visits, quiet_months, lists_out(offline_since))
  expect_undone(start, steps)
}

test "an award that's lowered too far and partly put back is as if it had been lowered once" (
  visits: Visits,
  quiet_months: Small,
  offline_since: Small?,
  from: Small,
  months: Small,
) {
  var direct = account_in(10)
  direct.live_through(visits, quiet_months, lists_out(offline_since))
  var in_steps = copy direct
  _ = in_steps.add_award(award(10 + from, 10 + from + months, each(0, 200)))
  has_paid_an_owed_month = in_steps.freed.any(money => money.stage is none)
  right = award(10 + from, 10 + from + months, each(300, 800))
  _ = in_steps.add_award(right)
  _ = direct.add_award(right)

  // A held month that's put back has a new date, so a later list's overpayment may pay it.
  less_overpaid = direct.undecided - in_steps.undecided
  expect if offline_since is none { less_overpaid == 0 } else { less_overpaid >= 0 }

  // Money that has paid a month which was owed stays there, and what had lapsed lapses again.
  extra_lapsed = in_steps.standing().1 - direct.standing().1
  expect extra_lapsed == direct.standing().0 - in_steps.standing().0
  expect if has_paid_an_owed_month { extra_lapsed >= 0 } else { extra_lapsed == 0 }
}

test "a grant that's stopped and partly put back charges no more than its lists overpaid" {
  var account = account_in(16)
  _ = account.pay(11, 1000)
  _ = account.pay(12, 500)
  account.lapse([])
  for amount in [0, 300] { _ = account.add_award(award(10, 12, amount)) }
  expect account.undecided == 600 and account.standing().1 == 0
}

test "a late upload that displaces a lowered month's money is that lowering's overpayment" {
  var account = account_in(11)
  _ = account.pay(11, 1000)
  _ = account.add_award(award(10, 10, 0))
  _ = account.pay(11, 1000, awards_since: 1)
  account.write_off()
  _ = account.add_award(award(10, 10, 1000))
  expect account.standing() == (0, 0, 0)
}

test "late uploads of a stopped grant aren't paid again, in whichever order they come" {
  var account = account_in(11)
  _ = account.add_award(award(10, none, 0))
  for month in each([10, 11], [11, 10]) { _ = account.pay(Month(month), 1000, awards_since: 1) }
  account.write_off()
  for month in each([10, 11], [11, 10]) { _ = account.add_award(award(month, month, 1000)) }
  expect account.standing() == (0, 0, 0)
}

test "a list overpays because of a lowering if an older month's money has since paid one of its own" {
  var account = account_in(14)
  _ = account.pay(12, 1000)
  _ = account.add_award(award(10, 10, 0))
  _ = account.pay(14, 4000, awards_since: 1)
  account.write_off()
  _ = account.add_award(award(10, 10, 1000))
  expect account.standing() == (0, 0, 0)
}

test "late uploads aren't paid again when a stopped grant is put back in steps" {
  var account = account_in(13)
  _ = account.add_award(award(10, none, 0))
  _ = account.pay(13, 500, awards_since: 1)
  _ = account.pay(11, 2000, awards_since: 1)
  _ = account.add_award(award(10, none, 200))
  account.write_off()
  _ = account.add_award(award(10, none, 1000))
  expect account.standing() == (1500, 0, 0)
}

// A raise of that many 200s for each month from one on, and what a newer list then pays in 500s.
data PaidRaise { from: Small, size: Small, paid_elsewhere: Small }
type PaidRaises = List<PaidRaise> where it.size <= 4

test "a grant that was raised while a list was out is owed what's unpaid, once it's put back" (
  raises: PaidRaises,
  uploaded: Small,
  lowered_to: Small,
) {
  var account = account_in(13), amount = 1000
  for raise in raises {
    amount += raise.size * 200
    _ = account.add_award(award(8 + raise.from, none, amount))
    _ = account.pay(13, raise.paid_elsewhere * 500)
  }

  granted = copy account.lines
  _ = account.add_award(award(Int(granted[0].month), none, lowered_to * 200))
  _ = account.pay(13, uploaded * 2000, awards_since: raises.size + 1)
  account.write_off()
  for line in granted {
    _ = account.add_award(award(Int(line.month), Int(line.month), line.entitled))
  }

  unpaid = granted.sum(line => line.entitled) - account.collected()
  expect account.standing() == (max(unpaid, 0), 0, max(-unpaid, 0))
}

test "what an older build wrote off stands when a payment that came after it is rejected" {
  var account = overpaid_account()
  account.write_off()
  account.write_offs = []
  _ = account.add_award(award(10, none, 1500))
  _ = account.pay(10, 500)
  account.credit(10, 500, account.next_write_off())
  expect account.standing() == (500, 0, 1000)
}

test "a rejection cancels a later write-off, after a raise has cancelled an earlier one" {
  var account = account_in(10)
  _ = account.pay(10, 1000)
  _ = account.add_award(award(10, none, 0))
  account.write_off()
  _ = account.pay(10, 1000)
  first_write_off = account.next_write_off()
  account.write_off()
  _ = account.add_award(award(10, none, 1000))
  account.credit(10, 1000, first_write_off)
  expect account.standing() == (0, 0, 0)
}

test "a stop that took only what was owed is put back as owed, though an earlier lowering unlapsed" {
  var account = account_in(14)
  _ = account.pay(10, 500)
  account.lapse([])
  _ = account.add_award(award(10, 10, 500))
  account.credit(10, 500)
  before = account.standing()
  for amount in [0, 500] { _ = account.add_award(award(10, 10, amount)) }
  expect account.standing() == before
}

// The same award, entered in that month.
fn Award.entered(self, month: Int) -> Award {
  year_0 = time.parse("0000-01-15T00:00:00Z") else panic("that's a time")
  Award { ..self, entered_at: year_0 + 730h * month }
}

test "an older build's stop lapses again first, if its other lowering came before any could lapse" {
  lowered_in = each(13, 14)
  var account = Account.new(10)
  _ = account.add_award(award(10, 10, 1000).entered(10))
  _ = account.pay(10, 1000)
  account.advance_to(Month(lowered_in), minimum)
  _ = account.add_award(award(10, 10, 500).entered(lowered_in))
  account.credit(10, 1000)
  account.advance_to(18, minimum)
  account.lapse([])
  _ = account.add_award(award(10, 10, 0).entered(18))
  account.unlapsed = []
  _ = account.add_award(award(10, 10, 500).entered(18))
  expect account.standing() == if lowered_in == 13 { (0, 500, 0) } else { (500, 0, 0) }
}

test "a write-off is still cancelled once a later lowering's money has been made good" {
  var start = account_in(13)
  _ = start.pay(11, 500)
  expect_undone(start, [
    :lower(0, 1, 0),
    :lower(0, 0, 1),
    :write_off,
    :lower(0, 0, 0),
    :lower(1, 0, 1),
    :lower(0, 0, 1),
  ])
}

test "an older build's raise is taken back the same way, until what it added could have lapsed" {
  var account = Account.new(10)
  _ = account.add_award(award(10, 10, 1000).entered(10))
  account.advance_to(14, minimum)
  account.lapse([])
  _ = account.add_award(award(10, 10, 2000).entered(14))
  account.raises = []
  _ = account.pay(14, 1000)
  now = each(14, 17, 18)
  account.advance_to(Month(now), minimum)
  _ = account.add_award(award(10, 10, 1000).entered(now))
  expect account.standing() == if now < 18 { (-1000, 1000, 0) } else { (0, 0, 0) }
}

test "money from before a raise still pays a month that had lapsed, if the award goes lower" {
  var account = account_in(15)
  _ = account.pay(11, 1000)
  account.lapse([])
  _ = account.add_award(award(10, 11, 1100))
  account.advance_to(19, minimum)
  account.lapse([])
  _ = account.add_award(award(10, 11, 500))
  expect account.lines[1].paid == 500 and account.undecided == 0
}

test "an instalment isn't asked for again if its refund went to a payment that was rejected too" {
  var account = account_in(10)
  _ = account.pay(10, 1000)
  _ = account.add_award(award(10, 10, 600))
  account.recover_over(1)
  account.advance_to(12, minimum)
  account.reject(10, 1000, 1)
  _ = account.pay(12, 1000)
  account.reject(12, 1000, 1)
  account.advance_to(16, minimum)
  account.lapse([])
  _ = account.add_award(award(11, 11, 0))
  expect account.undecided == 0 and account.to_recover == 0
}

test "a raise that's taken back doesn't ask for a written-off payment that has been rejected" {
  var account = account_in(10)
  _ = account.pay(10, 1000)
  _ = account.add_award(award(10, none, 0))
  account.write_off()
  _ = account.pay(10, 1000)
  for first_write_off in [1, 2] { account.reject(10, 1000, first_write_off) }
  account.advance_to(14, minimum)
  account.lapse([])
  for amount in [1000, 0] { _ = account.add_award(award(10, none, amount)) }
  expect account.standing() == (0, 0, 0)
}

test "rejected money isn't asked for if it paid a raise that's taken back" {
  var account = account_in(11)
  _ = account.pay(11, 500)
  account.reject(11, 500, 1)
  account.advance_to(15, minimum)
  account.lapse([])
  _ = account.add_award(award(10, none, 1500))
  _ = account.add_award(award(10, 10, 0))
  _ = account.pay(15, 500)
  _ = account.add_award(award(11, none, 500))
  expect account.undecided == 0
  before = account.standing()
  _ = account.add_award(award(11, none, 500))
  expect account.standing() == before
}

test "a credit that a stop cancelled lapses again, though a late upload was overpaid too" {
  var start = account_in(11)
  _ = start.pay(11, 500)
  start.reject(11, 500, 1)
  start.advance_to(15, minimum)
  start.lapse([])
  expect_undone(start, [:upload(5, 1), :lower(0, 0, 0)])
}

test "a write-off is cancelled in full, though some of the stop's money paid a credit" {
  var start = account_in(13)
  for month in [12, 13] { _ = start.pay(Month(month), 500) }
  start.reject(13, 500, 1)
  start.advance_to(17, minimum)
  start.lapse([])
  expect_undone(start, [:lower(1, 0, 0), :lower(0, 1, 1), :lower(0, 2, 0), :write_off])
}

test "a put-back that gives back no instalment cancels no recovery against a lapsed credit" {
  var start = account_in(12)
  _ = start.pay(12, 500)
  start.reject(12, 500, 1)
  start.advance_to(16, minimum)
  start.lapse([])
  expect_undone(start, [
    :lower(1, 0, 0),
    :upload(0, 1),
    :lower(0, 1, 1),
    :lower(0, 1, 0),
    :write_off,
    :upload(5, 1),
    :recover,
  ])
}

test "a write-off is cancelled in full, whichever list's money paid a credit" {
  var start = account_in(12)
  for month in [11, 12] { _ = start.pay(Month(month), 500) }
  start.reject(12, 500, 1)
  start.advance_to(16, minimum)
  start.lapse([])
  expect_undone(start, [
    :lower(0, 2, 2),
    :lower(2, 0, 3),
    :lower(0, 0, 0),
    :lower(0, 2, 1),
    :lower(0, 1, 0),
    :write_off,
  ])
}
