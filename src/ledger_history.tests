// Makes a mistake in an account with a generated past, and puts it right. Months are small numbers,
// and the account begins in month 10 with 2,000 a month.
import ./calendar { Month }
import ./ledger { Account, Amount, Award, Line }
import ./minimums { Minimums }

type Few = Int where 0 <= it <= 4

// The months of an award, counting from month 9.
data Span { from: Few, more_months: Few? }

type Decision = leave | write_off | recover

// Some months pass, and she's shown as collecting. Then her award may change, a payment may be
// rejected, and an overpayment may be decided. Amounts are in thousands.
data Round { months: Few, collected: Few, award: (Span, Few)?, rejected: Few?, decision: Decision }
type Rounds = List<Round> where 2 <= it.size <= 5

data Charged { month: Month, amount: Amount, next_write_off: Size }

fn Span.award(self, amount: Amount) -> Award {
  from = Month(9 + @from)
  through = @more_months.map(more => from + Month(more))
  Award { from, through, amount, entered_by: "olga", entered_at: Moment.epoch() }
}

fn pass_months(edit account: Account, months: Int) {
  var minimums = Minimums()
  minimums.set(500, 0)
  account.advance_to(account.current_month() + Month(months), minimums)
  account.lapse([])
}

fn account_after(rounds: [Round]) -> Account {
  var account = Account.new(10), payments = List<Charged>()
  _ = account.add_award(Span { from: 1, more_months: none }.award(2000))
  for round in rounds {
    pass_months(edit account, round.months)
    (month, amount) = (account.current_month(), round.collected * 1000)
    _ = account.pay(month, amount)
    if amount > 0 {
      payments.push(Charged { month, amount, next_write_off: account.next_write_off() })
    }

    if round.award is some((span, size)) { _ = account.add_award(span.award(size * 1000)) }
    if round.rejected is some(which) and not payments.is_empty() {
      payment = payments.remove(which % payments.size)
      account.reject(payment.month, payment.amount, payment.next_write_off)
    }

    if account.undecided == 0 { continue }
    if round.decision is :write_off { account.write_off() }
    if round.decision is :recover { account.recover_over(2) }
  }

  account
}

// What each of those months is entitled to, or none if they differ or haven't begun.
fn level_of(account: Account, span: Span) -> Amount? {
  Award { from, through, .. } = span.award(0)
  level = try account.line_for(from)?.entitled
  covered = account.lines.filter(line => from <= line.month <= (through else line.month))
  if covered.all(line => line.entitled == level) { level } else { none }
}

fn any_span() -> Span {
  Span { from: each(1, 2, 3), more_months: each(none, some(0)) }
}

fn lapsed(account: Account) -> Int { account.lines.sum(line => line.lapsed) }
fn to_repay(account: Account) -> Int { account.undecided + account.to_recover }
fn net_owed(account: Account) -> Int { account.owed() - to_repay(account) }

test "a grant that's stopped and put back has as much lapsed and owed as before, whatever its past" (
  rounds: Rounds,
) {
  var before = account_after(rounds)
  pass_months(edit before, each(0, 4))
  span = any_span()
  level = level_of(before, span) else return
  var after = copy before
  for amount in [0, level] { _ = after.add_award(span.award(amount)) }
  expect lapsed(after) == lapsed(before)

  // README.md says how an earlier lowering's write-off can come to pay what she was owed.
  expect net_owed(after) == net_owed(before) - (before.written_off - after.written_off)
}

test "a raise that's taken back leaves lapsed what had lapsed, whatever came before or between" (
  rounds: Rounds,
  collected: Few,
  months: Few,
) {
  var before = account_after(rounds)
  pass_months(edit before, each(0, 4))
  (span, kept) = (any_span(), each(0, 500))
  level = level_of(before, span) else return
  var after = copy before
  _ = after.add_award(span.award(level + 2000))
  _ = after.pay(after.current_month(), collected * 3000)
  pass_months(edit after, months)
  _ = after.add_award(span.award(level + kept))

  // She isn't asked for more than she was handed, in all or by one month's lists. Beyond that, a
  // lapsed credit is cancelled.
  is_asked_for_all = to_repay(after) == after.collected() - after.credited()
  for at, line in before.lines {
    Line { collected: from_lists, overpaid, .. } = after.lines[at]
    is_list_asked_for = overpaid.undecided + overpaid.to_recover >= from_lists - line.credited
    cancellable = if is_asked_for_all or is_list_asked_for {
      max(line.credited - line.paid, 0)
    } else {
      0
    }

    expect after.lines[at].lapsed >= line.lapsed - cancellable
  }

  // All that she collected meanwhile has paid a month or is to repay. But a lowering takes what's
  // owed before what has lapsed again, even if it was owed before the raise.
  if months > 0 or kept > 0 { return }
  expect after.owed() <= before.owed()
  if before.lines.any(line => line.month + 3 < before.current_month() and line.owed() > 0) {
    return
  }

  expect net_owed(after) - after.written_off
    == net_owed(before)
      - before.written_off
      - collected * 3000
      + max(lapsed(before) - lapsed(after), 0)
}

test "no lowering asks for more than she was handed, whatever came before" (rounds: Rounds) {
  var account = account_after(rounds)
  pass_months(edit account, each(0, 4))
  span = any_span()
  if each(false, true) { _ = account.add_award(span.award(5000)) }
  _ = account.add_award(span.award(each(0, 500)))
  expect to_repay(account) <= account.collected() - account.credited()
}

test "a month that's put back and stopped again keeps its credit paid, after it gave back an instalment" {
  quiet = Round { months: 0, collected: 1, award: none, rejected: 0, decision: :leave }
  var account = account_after([
    Round { ..quiet, collected: 3, rejected: none, decision: :recover },
    Round { ..quiet, months: 2 },
    Round {
      ..quiet,
      months: 4,
      award: (Span { from: 0, more_months: none }, 0),
      decision: :write_off,
    },
  ])

  for amount in [2000, 0] {
    _ = account.add_award(Span { from: 3, more_months: 0 }.award(amount))
  }

  expect lapsed(account) == 0 and to_repay(account) == 0
}

test "a credit that an instalment paid lapses again, though more of that recovery is left" {
  quiet = Round { months: 0, collected: 1, award: none, rejected: none, decision: :recover }
  var account = account_after([
    Round { ..quiet, collected: 2 },
    Round { ..quiet, months: 1, collected: 0, award: (Span { from: 0, more_months: 2 }, 0) },
    Round { ..quiet, months: 2, rejected: 0 },
    quiet,
  ])

  pass_months(edit account, 4)
  for amount in [0, 2000] {
    _ = account.add_award(Span { from: 3, more_months: none }.award(amount))
  }

  expect lapsed(account) == 2000
}

test "a credit that an instalment paid lapses again, though its month has an older debt" {
  quiet = Round { months: 0, collected: 0, award: none, rejected: none, decision: :recover }
  var account = account_after([
    Round { ..quiet, collected: 4 },
    Round { ..quiet, months: 2, collected: 1, rejected: 0 },
    Round { ..quiet, months: 4, award: (Span { from: 0, more_months: none }, 1) },
  ])

  for amount in [0, 1000] {
    _ = account.add_award(Span { from: 1, more_months: none }.award(amount))
  }

  expect lapsed(account) == 3500
}

test "an old raise keeps nothing lapsed that has been paid since" {
  quiet = Round { months: 0, collected: 0, award: none, rejected: none, decision: :recover }
  all_months = Span { from: 0, more_months: none }
  var account = account_after([
    Round { ..quiet, months: 1, collected: 1, rejected: 0 },
    Round { ..quiet, months: 4, award: (Span { ..all_months, from: 2 }, 0) },
    Round { ..quiet, collected: 1, award: (all_months, 1) },
    Round { ..quiet, award: (all_months, 0), decision: :write_off },
  ])

  for amount in [2000, 0] {
    _ = account.add_award(Span { ..all_months, from: 1 }.award(amount))
  }

  expect lapsed(account) == 0 and to_repay(account) == 0
}

test "a credit that a stop cancelled lapses again with that month, and not with another" {
  quiet = Round { months: 4, collected: 0, award: none, rejected: none, decision: :recover }
  var account = account_after([
    Round { ..quiet, months: 0, collected: 3 },
    Round { ..quiet, months: 1, rejected: 0 },
    Round { ..quiet, award: (Span { from: 0, more_months: none }, 3) },
    Round { ..quiet, collected: 1, award: (Span { from: 2, more_months: none }, 0) },
  ])

  for amount in [0, 3000] {
    _ = account.add_award(Span { from: 1, more_months: 0 }.award(amount))
  }

  expect lapsed(account) == 6000
}
