// What the ledger's tests share. Each rule's tests are beside its part, in ledger/. Months are
// small numbers there, and an account is opened in month 10.
import ./minimums { Minimums }

const minimum = always_at(600)
const lower_minimum = always_at(500)

fn always_at(amount: Amount) -> Minimums {
  var all_months = Minimums()
  all_months.set(amount, 0)
  all_months
}

fn award(from: Int, through: Int?, amount: Amount) -> Award {
  Award {
    from: Month(from),
    through: through.map(month => Month(month)),
    amount,
    entered_by: "olga",
    entered_at: Moment.epoch(),
  }
}

fn Account.award(edit self, from: Int, through: Int?, amount: Amount) {
  _ = @add_award(award(from, through, amount))
}

// An account that's awarded that much a month from month 10, as it is in month `now`.
fn account_in(now: Int, grant: Amount = 1000) -> Account {
  var account = Account.new(10)
  account.award(10, none, grant)
  account.advance_to(Month(now), minimum)
  account
}

// Moves on to that month, with no list out to hold any.
fn Account.lapse_until(edit self, now: Month, minimums: Minimums = minimum) {
  @advance_to(now, minimums)
  @lapse([])
}

// `net_owed` is what's owed, less what's undecided or to recover.
data Standing { net_owed: Int = 0, lapsed: Int = 0, written_off: Int = 0 }

fn Account.standing(self) -> Standing {
  Standing {
    net_owed: @owed() - @to_repay(),
    lapsed: @lines.sum(line => line.lapsed),
    written_off: @written_off,
  }
}

fn Account.to_repay(self) -> Int { @undecided + @to_recover }

fn Account.owed_by_month(self) -> List<Int> { @lines.map(line => line.owed()) }

// An account in month 10, which has been collected twice.
fn overpaid_account() -> Account {
  var account = account_in(10)
  for _ in 0..2 { _ = account.pay(10, 1000) }
  account
}

// Month 11's list paid twice what was due.
fn overpaid_in_11() -> Account {
  var account = account_in(11)
  _ = account.pay(10, 1000)
  _ = account.pay(11, 2000)
  account
}

type Small = Int where 0 <= it <= 5

// What's collected from a month's list, in units of 500, and whether that payment is rejected.
data Visit { size: Small, is_rejected: Bool }
type Visits = List<Visit> where it.size <= 8

// Goes through a month for each visit, and then some more in which nobody comes.
fn Account.live_through(edit self, visits: [Visit], quiet_months: Int, unreported: [Month]) {
  for at in 0..visits.size + quiet_months {
    month = Month(10 + at)
    @advance_to(month, minimum)
    @lapse(unreported)
    visit = visits.get(at) else continue
    _ = @pay(month, visit.size * 500)
    if visit.is_rejected { @reject(month, visit.size * 500, first_write_off: 1) }
  }
}

fn lists_out(offline_since: Small?) -> List<Month> {
  if offline_since is some(at) { [Month(10 + at)] } else { [] }
}

type Recent = Int where 10 <= it <= 13

// A payment from that month's list, in units of 500.
data Paid { list: Recent, size: Small }

fn Paid.month(self) -> Month { Month(@list) }
fn Paid.amount(self) -> Amount { @size * 500 }

// An account in month 13, after those payments.
fn account_after(payments: [Paid]) -> Account {
  var account = account_in(13)
  for paid in payments { _ = account.pay(paid.month(), paid.amount()) }
  account
}

// Two copies of an account that has 1,000 a month. The same happens to both, except that only one
// has its award lowered.
type Twins {
  start: Account,
  lowered: Account,
  untouched: Account,
  is_partly_put_back: Bool = false,
  may_overpay_more: Bool = false,
}

fn Twins.new(start: Account) -> Twins { Twins { start, lowered: start, untouched: start } }

fn Twins.lower(edit self, from: Int, through: Int, to: Amount) {
  entitled = @lowered.lines.map(line => (line.month, line.entitled))
  @lowered.award(from, through, to)
  if entitled.any(((month, amount)) => awarded(@lowered.awards, month) > amount) {
    @is_partly_put_back = true
  }
}

// Its list was issued before any of the lowerings.
fn Twins.upload_late(edit self, list_month: Month, amount: Amount) {
  _ = @lowered.pay(list_month, amount, awards_since: @lowered.awards.size - @start.awards.size)
  _ = @untouched.pay(list_month, amount)

  // No upload pays a month that has lapsed since its list, or moves what's already decided to a
  // month that has been put back. So this one may overpay where the twin's doesn't.
  is_after_report = @start.lines.any(line => line.lapsed > 0 and list_month <= line.collect_by)
  if is_after_report or @is_partly_put_back { @may_overpay_more = true }
}

fn Twins.write_off(edit self) {
  @lowered.write_off()
  @untouched.write_off()
}

fn Twins.recover(edit self) {
  @lowered.recover_over(2)
  @untouched.recover_over(2)
}

// Puts the award back, and expects the same as if it had never been lowered.
fn Twins.expect_same_once_put_back(edit self) {
  has_late_upload = @lowered.collected() > @start.collected()
  @lowered.award(10, none, 1000)
  expect @lowered.standing().lapsed == @untouched.standing().lapsed
  if @may_overpay_more { return }

  // A late upload's overpayment is also put down to a lowered month that's held.
  is_held = @start.lines.any(line => line.held(@start.current_month()) > 0)
  if is_held and has_late_upload {
    expect @lowered.owed() <= @untouched.owed()
  } else {
    expect @lowered.standing() == @untouched.standing()
  }
}

// What may be drawn to happen to twins before the award is put back.
type Meanwhile =
  | lower(from: Small, months: Small, size: Small)
  | upload(months_ago: Small, size: Small)
  | write_off
  | recover

fn expect_undone(start: Account, steps: [Meanwhile]) {
  var twins = Twins(start)
  for step in steps {
    match step {
      :lower(from, months, size) => twins.lower(10 + from, 10 + from + months, to: size * 200)
      :upload(months_ago, size) =>
        twins.upload_late(start.current_month() - Month(months_ago), size * 500)
      :write_off => twins.write_off()
      :recover => twins.recover()
    }
  }

  twins.expect_same_once_put_back()
}

// She's shown as collecting 500 from each of these months' lists. The last payment is rejected, so
// its month is credited. Four months later, all that was left of those months has lapsed.
fn twins_with_lapsed_credit(lists: [Int]) -> Twins {
  last = lists[lists.size - 1]
  var start = account_in(last)
  for month in lists { _ = start.pay(Month(month), 500) }
  start.reject(Month(last), 500, first_write_off: 1)
  start.lapse_until(Month(last + 4))
  Twins(start)
}

type Few = Int where 0 <= it <= 4

// The months of an award, counting from month 9.
data Span { from: Few, more_months: Few? }

type Decision = leave | write_off | recover

// Some months pass, and she's shown as collecting. Then her award may change, a payment may be
// rejected, and an overpayment may be decided. Amounts are in thousands.
data Round { months: Few, collected: Few, award: (Span, Few)?, rejected: Few?, decision: Decision }
type Rounds = List<Round> where 2 <= it.size <= 5

data Charged { month: Month, amount: Amount, next_write_off: Size }

fn Span.award(self, amount: Amount) -> Award {
  award(9 + @from, @more_months.map(more => 9 + @from + more), amount)
}

fn pass_months(edit account: Account, months: Int) {
  account.lapse_until(account.current_month() + Month(months), lower_minimum)
}

// An account that began with 2,000 a month, after those rounds.
fn account_with_past(rounds: [Round]) -> Account {
  var account = account_in(10, grant: 2000), payments = List<Charged>()
  for round in rounds {
    pass_months(edit account, round.months)
    (month, amount) = (account.current_month(), round.collected * 1000)
    _ = account.pay(month, amount)
    if amount > 0 {
      payments.push(Charged { month, amount, next_write_off: account.next_write_off() })
    }

    if round.award is some((span, size)) { _ = account.add_award(span.award(size * 1000)) }
    if round.rejected is some(which) and not payments.is_empty() {
      payment = payments.remove(which % payments.size)
      account.reject(payment.month, payment.amount, payment.next_write_off)
    }

    if account.undecided == 0 { continue }
    if round.decision is :write_off { account.write_off() }
    if round.decision is :recover { account.recover_over(2) }
  }

  account
}

// What each of those months is entitled to, or none if they differ or haven't begun.
fn level_of(account: Account, span: Span) -> Amount? {
  Award { from, through, .. } = span.award(0)
  level = try account.line_for(from)?.entitled
  covered = account.lines.filter(line => from <= line.month <= (through else line.month))
  if covered.all(line => line.entitled == level) { level } else { none }
}

fn any_span() -> Span {
  Span { from: each(1, 2, 3), more_months: each(none, some(0)) }
}
