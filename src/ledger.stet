// One beneficiary's account, month by month. Nothing here uses a port, and amounts are in cents.
part lowerings, old_accounts, overpayments, raises, rejections, unlapsed, write_offs

import server/store
import ./calendar { Month }
import ./minimums { Minimums }

pub type Cents = Int where it >= 0

// The most that one award or payment can be, which is a million rand.
pub const max_amount = 100_000_000
pub type Amount = Int where 0 <= it <= max_amount

// A monthly amount, from one month through another, or with no end.
pub data Award {
  from: Month,
  through: Month?,
  amount: Amount,
  entered_by: Text,
  entered_at: Moment,
}

fn Award.covers(self, month: Month) -> Bool { @from <= month and month <= (@through else month) }

fn Award.amount_for(self, line: Line) -> Amount {
  if @covers(line.month) { @amount } else { line.entitled }
}

fn Award.entered_in(self) -> Month { calendar.this_month(@entered_at) }

// Where awards overlap, the one that was entered last applies.
fn awarded(awards: [Award], month: Month) -> Amount {
  claim if awards.all(award => not award.covers(month)) { result == 0 }
  claim every at, award in awards {
    if award.covers(month) and awards[at + 1..].all(later => not later.covers(month)) {
      result == award.amount
    }
  }

  awards.last_where(award => award.covers(month))?.amount else 0
}

// The most that a month has been entitled to since it had just the first `count` awards.
fn highest_since(awards: [Award], count: Int, month: Month) -> Amount {
  var highest = awarded(awards[..count], month)
  for award in awards[count..] {
    if award.covers(month) { highest = max(highest, award.amount) }
  }

  highest
}

// How many more months an amount can be collected in, after the one in which it became due.
const months_to_collect = 3

// One month of an account.
pub type Line {
  pub readonly month: Month,
  pub readonly collect_by: Month,  // The last month whose lists have this one.
  pub readonly entitled: Amount,
  pub readonly minimum: Amount = 0,  // The protected minimum when the month began.
  pub readonly withheld: Cents = 0,  // What's kept back to recover an overpayment.
  pub readonly credited: Cents = 0,  // Rejected payments from this month's lists.
  pub readonly paid: Cents = 0,      // Money that's assigned to this month, from any list.
  pub readonly lapsed: Cents = 0,
  pub readonly collected: Cents = 0,  // Money handed over from this month's lists, for any month.
  pub readonly overpaid: Overpaid = Overpaid {},  // The part of `collected` that paid no month.

  // What lowering this month took off the account's lapsed total. A raise lapses it again.
  unlapsed: Cents = 0,
}
  // Recovery never cuts a grant below the protected minimum, or at all if it's under that already.
  claim @entitled - @withheld >= min(@entitled, @minimum)
  claim @paid + @lapsed <= @entitled - @withheld + @credited
  claim @overpaid.undecided + @overpaid.to_recover + @overpaid.recovered + @overpaid.written_off
    <= @collected

pub Line is store.Row
pub Line is Equal

// The most that recovery may take from one month's grant.
fn recoverable(entitled: Amount, minimum: Amount) -> Cents { max(entitled - minimum, 0) }

fn Line.new(month: Month, entitled: Amount) -> Line {
  Line { month, collect_by: month + months_to_collect, entitled }
}

// All that's paid, owed or lapsed.
spec fn Line.payable(self) -> Int { @entitled - @withheld + @credited }

pub fn Line.owed(self) -> Int { @entitled - @withheld + @credited - @paid - @lapsed }

// What's too old for a new list, and waits for a pay point to report before it lapses.
pub fn Line.held(self, now: Month) -> Int {
  if @collect_by < now { @owed() } else { 0 }
}

// A lowered amount may no longer have room for all that was withheld from it, lapsed or paid. Up to
// `stays_lapsed` of what has lapsed keeps its room ahead of what was paid.
fn Line.with_entitlement(self, entitled: Amount, stays_lapsed: Cents = 0) -> Line {
  claim result.minimum == @minimum and result.withheld <= @withheld and result.lapsed <= @lapsed
  claim if entitled >= @entitled { result.owed() == @owed() + entitled - @entitled }

  withheld = min(@withheld, recoverable(entitled, @minimum))
  payable = entitled - withheld + @credited
  paid = min(@paid, max(payable - min(@lapsed, stays_lapsed), 0))
  lapsed = min(@lapsed, payable - paid)
  Line { ..self, entitled, withheld, paid, lapsed, unlapsed: @unlapsed + @lapsed - lapsed }
}

// Whether nothing has happened in this month yet, apart from its award.
spec fn Line.is_blank(self) -> Bool {
  @withheld == 0
    and @credited == 0
    and @paid == 0
    and @lapsed == 0
    and @collected == 0
    and @unlapsed == 0
}

fn Line.is_on_list(self, list_month: Month) -> Bool { @month <= list_month <= @collect_by }

// `lines` has every month from the first that matters to the current one.
pub type Account {
  pub readonly awards: List<Award> = [],
  pub readonly lines: List<Line>,

  // What was overpaid is in one of these three, until it's withheld from a month.
  pub readonly undecided: Cents = 0,
  pub readonly to_recover: Cents = 0,
  pub readonly written_off: Cents = 0,

  pub readonly instalment: Cents = 0,  // The most of `to_recover` that one month takes.
  freed: List<Freed> = [],
  unlapsed: List<Unlapsed> = [],
  raises: List<Raise> = [],
  write_offs: List<WrittenOff> = [],
}
  claim @lines.size > 0
  claim every at, line in @lines { Int(line.month) == Int(@lines[0].month) + at }

  // Each month is entitled to what its awards say.
  // allow(slow-guard): an account has a few hundred months and awards at most
  claim every line in @lines { line.entitled == awarded(@awards, line.month) }

  // A month is only ever paid by lists of that month or a later one, and never by money that's
  // an overpayment, whether or not it has been decided.
  // allow(slow-guard): an account has a few hundred months at most
  claim every at in 0..@lines.size { @lines[at..].sum(line => line.spare()) >= 0 }

  // Every cent that was handed over has paid a month, or is an overpayment in exactly one state.
  // So no more is ever recovered than was overpaid.
  claim @lines.sum(line => line.collected)
    == @lines.sum(line => line.paid)
      + @lines.sum(line => line.withheld)
      + @undecided
      + @to_recover
      + @written_off

  claim @undecided == @lines.sum(line => line.overpaid.undecided)
  claim @to_recover == @lines.sum(line => line.overpaid.to_recover)
  claim @written_off == @lines.sum(line => line.overpaid.written_off)
  claim @lines.sum(line => line.withheld) == @lines.sum(line => line.overpaid.recovered)

  // Once a month has begun, it keeps its minimum and no more is withheld from it. And what was
  // written off stays that way, unless a payment is rejected or an award is entered.
  claim every method {
    every earlier in (old self).lines {
      at = Int(earlier.month) - Int(@lines[0].month)
      0 <= at < @lines.size
        and @lines[at].minimum == earlier.minimum
        and @lines[at].withheld <= earlier.withheld
        and (@lines[at].overpaid.written_off >= earlier.overpaid.written_off
          or @lines.sum(line => line.credited) > (old @lines).sum(line => line.credited)
          or @awards.size > (old @awards).size)
    }
  }

pub Account is store.Row {
  version = 2
  fn upgrade(take old: AccountV1) -> Account { upgraded(old) }
}

pub Account is Equal

pub fn Account.new(month: Month) -> Account { Account { lines: [Line(month, 0)] } }

pub fn Account.current_month(self) -> Month { @lines[@lines.size - 1].month }

fn Account.position_of(self, month: Month) -> Int { position(@lines, month) }

pub fn Account.line_for(self, month: Month) -> Line? { @lines.get(@position_of(month)) }

pub fn Account.owed(self) -> Int { @lines.sum(line => line.owed()) }

pub fn Account.collected(self) -> Int { @lines.sum(line => line.collected) }

pub fn Account.credited(self) -> Int { @lines.sum(line => line.credited) }

pub fn Account.recovered(self) -> Int { @lines.sum(line => line.withheld) }

// The part of `written_off` that lowered awards caused.
pub fn Account.written_off_after_lowering(self) -> Int {
  @freed.sum(money => if money.stage == :written_off { money.amount } else { 0 })
}

// An account can gain months at its start, so these split it where an earlier version began.
spec fn Account.lines_before(self, earlier: Account) -> [Line] {
  @lines[..max(@lines.size - earlier.lines.size, 0)]
}

spec fn Account.lines_from(self, earlier: Account) -> [Line] {
  @lines[max(@lines.size - earlier.lines.size, 0)..]
}

// All that supervisors have decided to recover, and that hasn't been cancelled since.
pub spec fn Account.approved(self) -> Int { @to_recover + @lines.sum(line => line.withheld) }

// What the beneficiary is owed, less what they may still have to repay.
spec fn Account.net_owed(self) -> Int {
  @lines.sum(line => line.entitled - line.withheld + line.credited - line.paid - line.lapsed)
    - @undecided
    - @to_recover
}

// Whether all that's undecided or to recover is covered by payments that weren't rejected.
pub spec fn Account.asks_only_what_was_handed(self) -> Bool {
  @undecided + @to_recover <= @lines.sum(line => max(line.collected - line.credited, 0))
}

// Whether no month is left to collect while money from its own or a later list may be recovered.
spec fn Account.has_nothing_to_cancel(self) -> Bool {
  is_used_up(@lines, :undecided, @current_month())
    and is_used_up(@lines, :to_recover, @current_month())
}

// What a list of that month may pay.
pub fn Account.due(self, list_month: Month) -> Int {
  @lines.sum(line => if line.is_on_list(list_month) { line.owed() } else { 0 })
}

// The part of `due` that's for months before the list's own.
pub fn Account.arrears(self, list_month: Month) -> Int {
  @lines.sum(line => if line.is_on_list(list_month) and line.month < list_month {
    line.owed()
  } else {
    0
  })
}

// Opens each month up to this one, and withholds an instalment from each that has room for it.
pub fn Account.advance_to(edit self, now: Month, minimums: Minimums) {
  claim @current_month() == max(now, (old self).current_month())
  claim @lines.size >= (old @lines).size
    and has_same_grants(@lines[..(old @lines).size], old @lines)
  claim every line in @lines[(old @lines).size..] {
    line.entitled == awarded(@awards, line.month)
      and line.minimum == minimums.at_start_of(line.month)
      and line.withheld <= @instalment
      and line.lapsed == 0
      and line.collect_by == line.month + 3
      and line.owed() >= min(line.entitled, minimums.at_start_of(line.month))
  }

  // Nothing is withheld that a supervisor hasn't decided to recover.
  claim @undecided == old @undecided and @written_off == old @written_off
  claim @approved() == (old self).approved() and @instalment == old @instalment
  claim @lines.sum(line => line.collected) == (old @lines).sum(line => line.collected)
  claim @lines.sum(line => line.credited) == (old @lines).sum(line => line.credited)
  claim if old @to_recover == 0 {
    every line in @lines[(old @lines).size..] { line.owed() == line.entitled }
  }

  while @current_month() < now {
    invariant @to_recover + @lines.sum(line => line.withheld) == (old self).approved()
    invariant @lines.sum(line => line.collected) == (old @lines).sum(line => line.collected)
    invariant @lines.sum(line => line.credited) == (old @lines).sum(line => line.credited)

    month = @current_month() + 1
    (entitled, minimum) = (awarded(@awards, month), minimums.at_start_of(month))
    withheld = min(min(@instalment, @to_recover), recoverable(entitled, minimum))
    @lines.push(Line { ..Line(month, entitled), minimum, withheld })
    move_overpaid(edit @lines, withheld, from: :to_recover, to: :recovered)
    @to_recover -= withheld
  }
}

// Lapses what's too old to collect. `holding` has the month of each list that has this
// beneficiary and may have paid more than is known. Such a list holds the months after its own too,
// since a payment from it would free later money to pay them.
pub fn Account.lapse(edit self, holding: [Month]) {
  claim @lines.sum(line => line.credited) == (old @lines).sum(line => line.credited)
  claim @lines.sum(line => line.collected) == (old @lines).sum(line => line.collected)
  claim @approved() == (old self).approved()
  claim @lines.size == (old @lines).size
  claim every at, line in old @lines {
    if @current_month() <= line.collect_by
        or any list_month in holding { list_month <= line.collect_by } {
      @lines[at] == line
    } else {
      @lines[at].owed() == 0 and @lines[at].lapsed == line.lapsed + line.owed()
    }
  }

  (now, oldest) = (@current_month(), holding.min())
  for edit line in @lines {
    if oldest is some(list_month) and list_month <= line.collect_by { continue }
    line.lapsed += line.held(now)
  }
}

// Whether anything has lapsed since `earlier` that could still be collected in that month. Back pay
// may have given it a new date since then, so this goes by the old one. What a raise lapses again
// had lapsed already, and was on no list in between.
pub fn Account.has_lapsed_since(self, earlier: Account, month: Month) -> Bool {
  @lines.any(line => {
    if line.lapsed == 0 { return false }
    saved = earlier.line_for(line.month) else Line(line.month, 0)
    line.lapsed > saved.lapsed + max(saved.unlapsed - line.unlapsed, 0)
      and month <= saved.collect_by
  })
}

// Starts the time to collect again, for this line and those after it. Payments go to the oldest
// month, so if a later one kept its date, it could lapse because its money had gone to this one.
fn reopen_from(edit lines: List<Line>, first: Int, now: Month) {
  require 0 <= first < lines.size
  claim has_same_totals(lines, old lines) and lines.size == (old lines).size
  claim ever_lapsed(lines) == ever_lapsed(old lines)
  claim every stage: Stage { total_at(lines, stage) == total_at(old lines, stage) }
  claim if is_balanced(old lines) { is_balanced(lines) }
  claim every at, line in old lines {
    lines[at] == if at < first { line } else { Line { ..line, collect_by: now + 3 } }
  }

  for edit line in lines[first..] { line.collect_by = now + months_to_collect }
}

// Adds the months from this one to the account's first.
fn Account.reach_back_to(edit self, earliest: Month) {
  claim @lines.sum(line => line.collected) == (old @lines).sum(line => line.collected)
  claim @approved() == (old self).approved()
  claim ever_lapsed(@lines) == ever_lapsed(old @lines)
  claim @lines[0].month <= earliest and @current_month() == (old self).current_month()
  claim @lines.size >= (old @lines).size and @lines_from(old self) == old @lines
  claim every line in @lines_before(old self) { line.is_blank() }

  while @lines[0].month > earliest {
    month = @lines[0].month - 1
    @lines.insert(0, Line(month, awarded(@awards, month)))
  }
}

// Returns the back pay, which is what the award adds to the months before the current one, less
// what lapses again.
pub fn Account.add_award(edit self, award: Award) -> Int {
  claim @awards == old @awards + [award] and @current_month() == (old self).current_month()
  claim @lines[0].month <= award.from
  claim @lines.sum(line => line.collected) == (old @lines).sum(line => line.collected)

  claim result == @lines.sum(line => if line.month < @current_month() {
    lapsed_again = max(line.lapsed - ((old self).line_for(line.month)?.lapsed else 0), 0)
    max(line.entitled - awarded(old @awards, line.month) - lapsed_again, 0)
  } else {
    0
  })

  // Whatever the award leaves owed can be collected for three more months.
  claim every line in @lines_before(old self) {
    line.owed() <= awarded(old @awards, line.month) or line.collect_by == @current_month() + 3
  }

  claim every at, earlier in old @lines {
    line = @lines_from(old self)[at]
    line.owed() <= earlier.owed() or line.collect_by == @current_month() + 3
  }

  // All of that is owed, unless it cancels an overpayment. None of it is withheld.
  claim @lines.size >= (old @lines).size and @has_nothing_to_cancel()
  claim every line in @lines_before(old self) { line.owed() + line.paid == line.entitled }
  claim every at, earlier in old @lines {
    line = @lines_from(old self)[at]
    if line.entitled >= earlier.entitled {
      line.payable() == earlier.payable() + line.entitled - earlier.entitled
    }
  }

  // What has lapsed is never owed again, though the money from a lowered month may pay it.
  claim every at, earlier in old @lines {
    line = @lines_from(old self)[at]
    if line.entitled >= earlier.entitled {
      line.paid + line.lapsed >= earlier.paid + earlier.lapsed
    }
  }

  // What an award takes off the lapsed total is kept to lapse again, and only that lapses again.
  claim ever_lapsed(@lines) == ever_lapsed(old @lines)
  claim if every line in @lines { line.entitled >= awarded(old @awards, line.month) } {
    every at, earlier in old @lines {
      @lines_from(old self)[at].lapsed >= earlier.lapsed - max(earlier.credited - earlier.paid, 0)
    }
  }

  // None of that is owed when the part of the award that it was taken from is put back.
  claim every at, earlier in old @lines {
    @lines_from(old self)[at].revives_nothing_of(earlier, old @unlapsed)
  }

  // No award takes more from a month, or adds to what a supervisor has decided on.
  claim every at, earlier in old @lines {
    @lines_from(old self)[at].withheld <= earlier.withheld
      and @lines_from(old self)[at].lapsed <= earlier.lapsed + earlier.unlapsed
  }

  claim @approved() <= (old self).approved()

  // She isn't left to repay more than she was handed.
  claim @asks_only_what_was_handed()

  // It undoes no write-off but one that a lowering caused.
  claim 0 <= old @written_off - @written_off <= forgiven(old @freed)

  @reach_back_to(award.from)
  (before, now) = (copy @lines, @current_month())
  @apply(award)
  @reassign_overpayment()
  follow_up(edit @freed, @lines, reached: [])
  @cancel_unhanded(before)
  @lines.sum(line => if line.month < now {
    earlier = before[position(before, line.month)]
    max(line.entitled - earlier.entitled - max(line.lapsed - earlier.lapsed, 0), 0)
  } else {
    0
  })
}

fn Account.apply(edit self, award: Award) {
  claim @awards == old @awards + [award]
  claim @approved() <= (old self).approved()
  claim 0 <= old @written_off - @written_off <= forgiven(old @freed)
  claim @lines.sum(line => line.collected) == (old @lines).sum(line => line.collected)
  claim ever_lapsed(@lines) == ever_lapsed(old @lines)
  claim @lines.size == (old @lines).size
  claim every at, line in @lines {
    earlier = (old @lines)[at]
    line.month == earlier.month
      and line.entitled == (if award.covers(line.month) { award.amount } else { earlier.entitled })
      and (line.owed() <= earlier.owed() or line.collect_by == @current_month() + 3)
  }

  claim every at, earlier in old @lines {
    line = @lines[at]
    line.withheld <= earlier.withheld
      and line.lapsed
        <= earlier.lapsed + (if line.entitled > earlier.entitled { earlier.unlapsed } else { 0 })
      and line.credited == earlier.credited
      and line.minimum == earlier.minimum
      and (line.entitled < earlier.entitled
        or (line.withheld == earlier.withheld
          and line.paid + line.lapsed >= earlier.paid + earlier.lapsed))
  }

  claim if every at, line in old @lines { @lines[at].entitled >= line.entitled } {
    every at, line in old @lines { @lines[at].lapsed >= line.lapsed }
  }

  claim every at, line in @lines { line.revives_nothing_of((old @lines)[at], old @unlapsed) }

  (earlier, now) = (copy @lines, @current_month())
  proof spare_adds_up(@lines)
  note_paid_since(edit @raises, @lines)
  raises = if recent_raise(@lines, @awards, now) is some(raise) {
    [raise] + @raises
  } else {
    @raises
  }

  note_older_unlapsed(edit @unlapsed, @lines, @freed, @awards)
  @awards.push(award)
  note_older_write_offs(edit @write_offs, @lines)
  raise_months(edit @lines, edit @freed, edit @write_offs, @unlapsed, award, now)
  note_raise(edit @raises, @lines, earlier, @unlapsed)
  note_lapsed_again(edit @unlapsed, @lines, @freed)
  spec raised = @lines
  prove every at, line in raised { line.revives_nothing_of(earlier[at], old @unlapsed) }
  prove raised.sum(line => line.collected) == earlier.sum(line => line.collected)
  prove total_at(raised, :recovered) == total_at(earlier, :recovered)
  prove total_at(raised, :to_recover) <= total_at(earlier, :to_recover)
  prove total_at(raised, :written_off) <= total_at(earlier, :written_off)
  prove total_at(raised, :written_off) >= total_at(earlier, :written_off) - forgiven(old @freed)
  if first_owed_more(@lines, earlier) is some(at) { reopen_from(edit @lines, at, now) }
  spec reopened = @lines
  prove every at, line in reopened {
    line == Line { ..raised[at], collect_by: line.collect_by }
      and (line.owed() <= earlier[at].owed() or line.collect_by == now + 3)
  }

  lower_in_steps(edit @lines, edit @freed, edit @unlapsed, raises, award, now)
  prove every at, line in @lines {
    line.month == earlier[at].month
      and line.collect_by == reopened[at].collect_by
      and line.owed() <= reopened[at].owed()
      and line.entitled
        == (if award.covers(line.month) { award.amount } else { earlier[at].entitled })
  }

  prove @lines[@lines.size - 1].month == now
  proof spare_adds_up(@lines)
  @undecided = @lines.sum(line => line.overpaid.undecided)
  @to_recover = @lines.sum(line => line.overpaid.to_recover)
  @written_off = @lines.sum(line => line.overpaid.written_off)
}

fn first_owed_more(lines: [Line], earlier: [Line]) -> Int? {
  require lines.size == earlier.size
  claim if result is some(at) { 0 <= at < lines.size }
  claim every at in 0..(result else lines.size) { lines[at].owed() <= earlier[at].owed() }

  for at, line in lines {
    if line.owed() > earlier[at].owed() { return at }
  }

  none
}

// What a lowered month can't keep of its payments is overpaid, unless it pays a month that's past
// its date. What it can't spare of its instalment is left to recover from other months.
fn lower_months(
  edit lines: List<Line>,
  edit freed: List<Freed>,
  edit unlapsed: List<Unlapsed>,
  floors: [Floor],
  now: Month,
) {
  proved require is_balanced(lines)
  proved require floors.size == lines.size
  proved require every at, line in lines { floors[at].entitled <= line.entitled }

  claim is_balanced(lines) and is_lowered_from(lines, old lines)
  claim every at, line in old lines {
    lines[at].has_caught_up_from(line.with_entitlement(floors[at].entitled, floors[at].lapsed))
  }

  claim every at, line in lines { line.entitled == floors[at].entitled }

  // What has to stay lapsed does, so far as its month has room for it.
  claim every at, line in lines {
    line.lapsed >= min(min((old lines)[at].lapsed, floors[at].lapsed), line.payable())
  }

  earlier = copy lines
  var given_back = 0
  for at, edit line in lines {
    invariant given_back + lines.sum(each => each.withheld) == earlier.sum(each => each.withheld)

    changed = line.with_entitlement(floors[at].entitled, floors[at].lapsed)
    given_back += line.withheld - changed.withheld
    line = changed
  }

  prove every at, line in lines {
    line.entitled < earlier[at].entitled
      or (line.spare() == earlier[at].spare() and line.lapsed == earlier[at].lapsed)
  }

  lowered = copy lines
  pay_past_months(edit lines, earlier, floors, now)
  prove lines.sum(line => line.collected) == earlier.sum(line => line.collected)
  prove every stage: Stage { total_at(lines, stage) == total_at(earlier, stage) }
  prove ever_lapsed(lines) == ever_lapsed(earlier)
  spec passed_on = lines
  prove every at, line in passed_on { line.has_caught_up_from(lowered[at]) }
  prove lines.sum(line => line.withheld) + given_back == earlier.sum(line => line.withheld)
  mark_overpaid(edit lines, :undecided)
  spec marked = lines
  note_lowering(edit lines, edit freed, earlier, lowered)
  note_unlapsed(edit unlapsed, lines, earlier, lowered)
  prove every at in 0..=lines.size {
    lines[at..].sum(line => line.spare()) == marked[at..].sum(line => line.spare())
  }

  prove lines.sum(line => line.spare()) == 0
  prove has_same_totals(lines, marked)
  prove every stage: Stage { total_at(lines, stage) == total_at(marked, stage) }
  prove total_at(lines, :recovered) == total_at(earlier, :recovered)
  prove total_at(lines, :to_recover) == total_at(earlier, :to_recover)
  move_overpaid(edit lines, given_back, from: :recovered, to: :to_recover)
  prove every at, line in lines { line.has_caught_up_from(lowered[at]) }
}

// What any number of lowerings can have done since `earlier`.
spec fn is_lowered_from(lines: [Line], earlier: [Line]) -> Bool {
  lines.size == earlier.size
    and lines.sum(line => line.collected) == earlier.sum(line => line.collected)
    and ever_lapsed(lines) == ever_lapsed(earlier)
    and total_at(lines, :written_off) == total_at(earlier, :written_off)
    and total_at(lines, :to_recover) + total_at(lines, :recovered)
      == total_at(earlier, :to_recover) + total_at(earlier, :recovered)
    and every at, line in lines { line.is_lowered_from(earlier[at]) }
    and if every at, line in earlier { lines[at].entitled == line.entitled } {
      every at, line in earlier { lines[at].lapsed == line.lapsed }
    }
}

spec fn Line.is_lowered_from(self, earlier: Line) -> Bool {
  @month == earlier.month
    and @collect_by == earlier.collect_by
    and @credited == earlier.credited
    and @minimum == earlier.minimum
    and @entitled <= earlier.entitled
    and @owed() <= earlier.owed()
    and @withheld <= earlier.withheld
    and @lapsed <= earlier.lapsed
    and (@entitled < earlier.entitled
      or (@withheld == earlier.withheld and @paid + @lapsed >= earlier.paid + earlier.lapsed))
}

// Whether the lines differ only in that more has been paid, perhaps of what had lapsed.
spec fn Line.has_caught_up_from(self, other: Line) -> Bool {
  @month == other.month
    and @collect_by == other.collect_by
    and @entitled == other.entitled
    and @minimum == other.minimum
    and @withheld == other.withheld
    and @credited == other.credited
    and @collected == other.collected
    and @lapsed <= other.lapsed
    and @paid + @lapsed >= other.paid + other.lapsed
}

// Passes the money that months have given up since `earlier` on to later months that are past their
// date, whether they've lapsed or are held. Its lists would have paid those if the award had been
// right at the time. In a month that's back on the lists, it only pays what lapsed of a rejected
// payment's credit.
fn pay_past_months(edit lines: List<Line>, earlier: [Line], floors: [Floor], now: Month) {
  proved require lines.size == earlier.size
  proved require every at in 0..earlier.size { earlier[at..].sum(line => line.spare()) >= 0 }
  proved require every at, line in lines { line.spare() >= earlier[at].spare() }

  claim lines.size == (old lines).size
  claim every at, line in lines {
    line.has_caught_up_from((old lines)[at]) and line.overpaid == (old lines)[at].overpaid
  }

  claim every at in 0..lines.size { lines[at..].sum(line => line.spare()) >= 0 }
  claim ever_lapsed(lines) == ever_lapsed(old lines)
  claim if every at, line in old lines { line.spare() == earlier[at].spare() } {
    lines == old lines
  }

  var freed = 0

  // What the lists from this line's month on had paid to older months.
  var from_later_lists = earlier.sum(line => line.spare())
  for at in 0..lines.size {
    invariant lines.size == (old lines).size and lines[at..] == (old lines)[at..]
    invariant from_later_lists == earlier[at..].sum(line => line.spare())
    invariant freed >= 0
    invariant if every i, line in old lines { line.spare() == earlier[i].spare() } {
      freed == 0 and lines == old lines
    }

    invariant every i in 0..at {
      lines[i..].sum(line => line.spare())
        >= freed + (old lines)[at..].sum(line => line.spare()) - from_later_lists
    }

    line = lines[at]
    freed = min(freed, from_later_lists) + (line.spare() - earlier[at].spare())
    from_later_lists -= earlier[at].spare()
    may_unlapse = max(line.lapsed - floors[at].lapsed, 0)
    lapsed_credit = min(may_unlapse, max(line.lapsed - (line.entitled - line.withheld), 0))
    amount =
      min(freed, if line.collect_by < now { may_unlapse + line.owed() } else { lapsed_credit })
    spec before = lines
    lapsed = line.lapsed - min(amount, may_unlapse)
    unlapsed = line.unlapsed + line.lapsed - lapsed
    lines[at] = Line { ..line, paid: line.paid + amount, lapsed, unlapsed }
    freed -= amount
    proof one_line_changes_spare(before, lines, at)
  }
}

// Money that was overpaid may turn out to have been due after all. What has been recovered or
// written off stays that way.
fn Account.reassign_overpayment(edit self) {
  claim @awards == old @awards
    and @written_off == old @written_off
    and @instalment == old @instalment
  claim @undecided <= old @undecided and @to_recover <= old @to_recover
  claim @approved() <= (old self).approved()
  claim ever_lapsed(@lines) == ever_lapsed(old @lines)
  claim @net_owed() == (old self).net_owed() and @has_nothing_to_cancel()
  claim @lines.sum(line => line.credited) == (old @lines).sum(line => line.credited)
  claim @lines.size == (old @lines).size
  claim every at, line in @lines {
    line.has_terms_of((old @lines)[at])
      and line.paid >= (old @lines)[at].paid
      and line.overpaid.written_off == (old @lines)[at].overpaid.written_off
  }

  now = @current_month()
  @undecided -= reassign(edit @lines, :undecided, @undecided, now)
  @to_recover -= reassign(edit @lines, :to_recover, @to_recover, now)
}

// Pays what it can from the overpayments at that stage, which add up to `amount`, and returns how
// much that was.
fn reassign(edit lines: List<Line>, stage: Stage, amount: Cents, now: Month) -> Int {
  proved require every at in 0..lines.size { lines[at..].sum(line => line.spare()) >= 0 }
  proved require lines.sum(line => line.spare()) == 0
  proved require amount == total_at(lines, stage)

  claim every at in 0..lines.size { lines[at..].sum(line => line.spare()) >= 0 }
  claim lines.sum(line => line.spare()) == 0 and 0 <= result <= amount
  claim total_at(lines, stage) == amount - result and is_used_up(lines, stage, now)
  claim lines.sum(line => line.paid) == (old lines).sum(line => line.paid) + result
  claim lines.size == (old lines).size
  claim every at, line in lines {
    line.paid >= (old lines)[at].paid
      and line.has_terms_of((old lines)[at])
      and line.overpaid == (old lines)[at].overpaid.with_amount(stage, line.overpaid.at(stage))
  }

  if amount == 0 { return 0 }
  release_overpaid(edit lines, stage)
  shares = assign(edit lines, amount, now)
  mark_overpaid(edit lines, stage)
  total(shares)
}

pub type Spread = Int where 1 <= it <= 120

// Recovers the undecided overpayment, and any that's still being recovered, in equal instalments
// from next month on. It takes more months than that if the protected minimum cuts one short.
pub fn Account.recover_over(edit self, months: Spread) {
  claim @to_recover == old @to_recover + old @undecided and has_same_grants(@lines, old @lines)
  claim @undecided == 0 and @written_off == old @written_off
  claim @approved() == (old self).approved() + old @undecided
  claim @instalment * months >= @to_recover > (@instalment - 1) * months

  move_overpaid(edit @lines, @undecided, from: :undecided, to: :to_recover)
  note_decision(edit @freed, :to_recover)
  @to_recover += @undecided
  @undecided = 0
  @instalment = @to_recover.ceil_div(months)
}

pub fn Account.write_off(edit self) {
  // No month is owed any more or any less, and nothing more will be recovered.
  claim has_same_grants(@lines, old @lines) and @awards == old @awards
  claim @to_recover == old @to_recover and @instalment == old @instalment
  claim @approved() == (old self).approved()
  claim @undecided == 0 and @written_off == old @written_off + old @undecided
  claim every at, line in @lines {
    line.overpaid.written_off
      == (old @lines)[at].overpaid.written_off + (old @lines)[at].overpaid.undecided
  }

  number = @next_write_off()
  note_write_off(edit @write_offs, @lines, number)
  move_overpaid(edit @lines, @undecided, from: :undecided, to: :written_off)
  note_decision(edit @freed, :written_off, number)
  @written_off += @undecided
  @undecided = 0
}

// The part of a payment that went to one month.
pub data Share { month: Month, amount: Cents }

pub fn total(shares: [Share]) -> Int { shares.sum(share => share.amount) }

// Records a payment from a list of that month. What its shares leave over is an overpayment.
// `awards_since` is how many awards have been entered since the list was issued.
pub fn Account.pay(
  edit self,
  list_month: Month,
  amount: Amount,
  awards_since: Int = 0,
) -> List<Share> {
  require list_month <= @current_month()
  claim @lines.sum(line => line.collected) == (old @lines).sum(line => line.collected) + amount
  claim @undecided == old @undecided + amount - total(result)
  claim @to_recover == old @to_recover and @written_off == old @written_off
  claim @approved() == (old self).approved()

  // Nothing is called an overpayment while a month on that list is still owed.
  claim if @undecided > old @undecided {
    every line in @lines {
      line.owed() == 0 or not (line.month <= list_month <= line.collect_by)
    }
  }

  // It pays a later month only with money that it frees, where a later list had paid its month or
  // an older one. So a double collection never eats into a later month.
  claim @lines.size >= (old @lines).size
  claim every from, line in old @lines {
    if line.month > list_month and (old @lines)[from..].sum(each => each.spare()) == 0 {
      every at in from..(old @lines).size {
        @lines_from(old self)[at].paid == (old @lines)[at].paid
      }
    }
  }

  // An overpayment is put down to the latest lists that can spare it, so no later list's money is
  // left looking as if it had paid that month.
  claim every at, earlier in old @lines {
    @lines_from(old self)[at].overpaid == earlier.overpaid
      or @lines_from(old self)[at + 1..].sum(line => line.spare()) == 0
  }

  // No month gets a share while an older one that the list could pay is still owed.
  claim every share in result {
    every line in @lines {
      line.month >= share.month or line.owed() == 0 or line.collect_by < list_month
    }
  }

  @reach_back_to(list_month)
  at = @position_of(list_month)
  spec before = @lines
  @lines[at].collected += amount
  proof one_line_changes_spare(before, @lines, at)
  proof spare_adds_up(before)
  prove @lines.sum(line => line.spare()) == amount
  prove total_at(@lines, :undecided) == @undecided
  prove every stage: Stage { total_at(@lines, stage) == total_at(before, stage) }
  shares = assign(edit @lines, amount, list_month)
  prove @lines.sum(line => line.withheld) == before.sum(line => line.withheld)
  unmarked = copy @lines
  mark_overpaid(edit @lines, :undecided)
  if awards_since > 0 {
    offered = @lines.map(line => highest_since(@awards, @awards.size - awards_since, line.month))
    note_late_payment(edit @freed, @lines, unmarked, list_month, offered)
  }

  prove total_at(@lines, :recovered) == total_at(before, :recovered)
  prove total_at(@lines, :to_recover) == total_at(before, :to_recover)
  prove total_at(@lines, :written_off) == total_at(before, :written_off)
  prove every i in 0..before.size {
    @lines[i].overpaid == before[i].overpaid or @lines[i + 1..].sum(line => line.spare()) == 0
  }

  prove every from in at + 1..before.size {
    if before[from..].sum(line => line.spare()) == 0 {
      every i in from..before.size { @lines[i].paid == before[i].paid }
    }
  }

  spec added = before.size - (old @lines).size
  prove every from in 0..(old @lines).size { before[added + from..] == (old @lines)[from..] }
  @undecided += amount - total(shares)
  proof spare_adds_up(@lines)
  shares
}

// Credits a rejected payment to its list's month. It's owed again, apart from what it cancels of an
// overpayment.
fn Account.credit(edit self, list_month: Month, amount: Amount, first_write_off: Size = 0) {
  require @lines[0].month <= list_month <= @current_month()
  claim @lines.sum(line => line.collected) == (old @lines).sum(line => line.collected)
  claim every line in @lines {
    line.month != list_month or line.collect_by == @current_month() + 3
  }

  // The beneficiary is better off by just that amount, counting what they no longer need to be
  // forgiven, and has no more to repay than before.
  claim @net_owed() - @written_off == (old self).net_owed() - old @written_off + amount
  claim @lines.sum(line => line.credited) == (old @lines).sum(line => line.credited) + amount
  claim @undecided <= old @undecided and @to_recover <= old @to_recover
  claim @approved() <= (old self).approved()
  claim old @written_off - amount <= @written_off <= old @written_off
  claim @has_nothing_to_cancel()

  // Whatever was written off before the payment stands.
  claim every at, earlier in old @lines {
    @lines[at].overpaid.written_off >= (old self).written_off_before(first_write_off, earlier)
  }

  // No more is owed while the lists that had this month are still forgiven a later overpayment.
  claim every at, earlier in old @lines {
    if earlier.month == list_month and @lines[at].owed() > earlier.owed() {
      every i, later in old @lines {
        @lines[i].overpaid.written_off == (old self).written_off_before(first_write_off, later)
          or not (list_month <= later.month <= list_month + 3)
      }
    }
  }

  // Any other write-off stands.
  claim every at, earlier in old @lines {
    list_month <= earlier.month <= list_month + 3
      or @lines[at].overpaid.written_off == earlier.overpaid.written_off
  }

  // Only the list's month gets it. Any month may be paid by what's cancelled.
  claim @lines.size == (old @lines).size
  claim every at, line in old @lines {
    @lines[at].owed() + (@lines[at].paid - line.paid)
        == line.owed() + if line.month == list_month { amount } else { 0 }
      and @lines[at].paid >= line.paid
      and @lines[at].withheld == line.withheld
  }

  at = @position_of(list_month)
  owed = @lines[at].owed()
  standing = @lines.map(line => @written_off_before(first_write_off, line))
  note_older_write_offs(edit @write_offs, @lines)
  @lines[at].credited += amount
  reopen_from(edit @lines, at, @current_month())
  @reassign_overpayment()
  prove every i, line in @lines {
    line.month == (old @lines)[i].month
      and line.minimum == (old @lines)[i].minimum
      and line.withheld == (old @lines)[i].withheld
      and line.overpaid.written_off == (old @lines)[i].overpaid.written_off
  }

  prove amount > 0 or @lines[at].owed() <= owed
  owed_again = max(@lines[at].owed() - owed, 0)
  @written_off -= cancel_write_offs(edit @lines, at, owed_again, standing)
  prove @lines.sum(line => line.credited) == (old @lines).sum(line => line.credited) + amount
  prove every i, line in old @lines {
    Int(line.month) - Int(@lines[0].month) == i
      and @lines[i].minimum == line.minimum
      and @lines[i].withheld == line.withheld
      and (amount > 0 or @lines[i].overpaid.written_off == line.overpaid.written_off)
  }

  reached = note_rejection(edit @write_offs, @lines, list_month, first_write_off)
  follow_up(edit @freed, @lines, reached)
}

// Pays up to `limit` of one month from what was written off of the lists that had it, and returns
// how much that was. `standing` has what must be left of each line's write-offs.
fn cancel_write_offs(edit lines: List<Line>, at: Int, limit: Cents, standing: [Int]) -> Int {
  proved require 0 <= at < lines.size and limit <= lines[at].owed()
  require standing.size == lines.size
  require every i, line in lines { 0 <= standing[i] <= line.overpaid.written_off }
  proved require every i in 0..lines.size { lines[i..].sum(line => line.spare()) >= 0 }

  claim every i in 0..lines.size { lines[i..].sum(line => line.spare()) >= 0 }
  claim 0 <= result <= limit and lines.size == (old lines).size
  claim lines.sum(line => line.credited) == (old lines).sum(line => line.credited)
  claim total_at(lines, :written_off) == total_at(old lines, :written_off) - result
  claim lines.sum(line => line.paid) == (old lines).sum(line => line.paid) + result
  claim every i, line in old lines {
    written_off = lines[i].overpaid.written_off
    lines[i].has_terms_of(line)
      and lines[i].paid == line.paid + (if i == at { result } else { 0 })
      and lines[i].overpaid == Overpaid { ..line.overpaid, written_off }
      and if at <= i <= at + 3 {
        standing[i] <= written_off <= line.overpaid.written_off
          and (written_off == standing[i] or result == limit)
      } else {
        written_off == line.overpaid.written_off
      }
  }

  var left: Int = limit
  for list in at..min(at + months_to_collect + 1, lines.size) {
    invariant 0 <= left <= limit and lines.size == (old lines).size
    invariant every i, line in old lines {
      written_off = lines[i].overpaid.written_off
      lines[i].has_terms_of(line)
        and lines[i].paid == line.paid + (if i == at { limit - left } else { 0 })
        and lines[i].overpaid == Overpaid { ..line.overpaid, written_off }
        and if at <= i < list {
          standing[i] <= written_off <= line.overpaid.written_off
            and (written_off == standing[i] or left == 0)
        } else {
          written_off == line.overpaid.written_off
        }
    }

    amount = min(left, lines[list].overpaid.written_off - standing[list])
    spec before = lines
    lines[list].overpaid.written_off -= amount
    proof one_line_changes_spare(before, lines, list)
    spec between = lines
    lines[at].paid += amount
    proof one_line_changes_spare(between, lines, at)
    left -= amount
  }

  limit - left
}

// Assigns up to `limit` of the money that no month has yet, to the oldest months that are owed
// and could still be collected in the month `as_of`.
//
// Money from a list can only pay that list's month and earlier ones, so a double collection never
// eats into a later month. That's applied to the totals and not to each payment, so the order in
// which pay points upload doesn't matter. If February's list has paid January when January's own
// payment arrives, the two have paid both months between them.
fn assign(edit lines: List<Line>, limit: Cents, as_of: Month) -> List<Share> {
  proved require every at in 0..lines.size { lines[at..].sum(line => line.spare()) >= 0 }

  claim every at in 0..lines.size { lines[at..].sum(line => line.spare()) >= 0 }
  claim every later, line in lines {
    if line.paid > (old lines)[later].paid {
      as_of <= line.collect_by
        and every older in lines[..later] { older.owed() == 0 or older.collect_by < as_of }
    }
  }

  claim every share in result {
    any at in 0..lines.size {
      lines[at].month == share.month
        and lines[at].paid == (old lines)[at].paid + share.amount
        and share.amount > 0
    }
  }

  // It assigns as much as it can.
  claim every at in 0..lines.size {
    if every i in 0..=at { (old lines)[i..].sum(line => line.spare()) >= limit } {
      result.sum(share => share.amount) == limit
        or lines[at].owed() == 0
        or lines[at].collect_by < as_of
    }
  }

  claim every from in 0..lines.size {
    if (old lines)[from..].sum(line => line.spare()) == 0 {
      every at in from..lines.size { lines[at] == (old lines)[at] }
    }
  }

  claim if limit == (old lines).sum(line => line.spare()) {
    any from in 0..=lines.size {
      lines[from..].sum(line => line.spare()) == 0
        and every at in 0..from { lines[at].owed() == 0 or lines[at].collect_by < as_of }
    }
  }

  claim lines.size == (old lines).size
  claim every at, line in lines {
    line.paid >= (old lines)[at].paid and line == Line { ..(old lines)[at], paid: line.paid }
  }

  claim lines.sum(line => line.collected) == (old lines).sum(line => line.collected)
  claim 0 <= result.sum(share => share.amount) <= limit
  claim every stage: Stage { total_at(lines, stage) == total_at(old lines, stage) }
  claim lines.sum(line => line.spare())
    == (old lines).sum(line => line.spare()) - result.sum(share => share.amount)
  claim lines.sum(line => line.paid)
    == (old lines).sum(line => line.paid) + result.sum(share => share.amount)

  var shares = List<Share>(), left: Int = limit

  // What the lists from this line's month on have collected, over what those months were paid.
  var spare = lines.sum(line => line.spare())
  spec var tightest = 0  // `left` is what the lists from this line on can spare.
  for at in 0..lines.size {
    invariant lines.size == (old lines).size and lines[at..] == (old lines)[at..]
    invariant every i in 0..at {
      lines[i].paid >= (old lines)[i].paid
        and lines[i] == Line { ..(old lines)[i], paid: lines[i].paid }
    }

    invariant spare == lines[at..].sum(line => line.spare())
    invariant 0 <= left <= limit - shares.sum(share => share.amount)
    invariant lines.sum(line => line.paid)
      == (old lines).sum(line => line.paid) + shares.sum(share => share.amount)
    invariant every i in 0..lines.size {
      lines[i..].sum(line => line.spare()) >= if i < at { left } else { 0 }
    }

    invariant every share in shares {
      any i in 0..at {
        lines[i].month == share.month
          and lines[i].paid == (old lines)[i].paid + share.amount
          and share.amount > 0
      }
    }

    invariant if every i in 0..at { (old lines)[i..].sum(line => line.spare()) >= limit } {
      left == limit - shares.sum(share => share.amount)
    }

    invariant every done in 0..at {
      if every i in 0..=done { (old lines)[i..].sum(line => line.spare()) >= limit } {
        shares.sum(share => share.amount) == limit
          or lines[done].owed() == 0
          or lines[done].collect_by < as_of
      }
    }

    invariant left == 0 or every i in 0..at { lines[i].owed() == 0 or lines[i].collect_by < as_of }
    invariant every later in 0..at {
      if lines[later].paid > (old lines)[later].paid {
        as_of <= lines[later].collect_by
          and every i in 0..later { lines[i].owed() == 0 or lines[i].collect_by < as_of }
      }
    }

    invariant every from in 0..at {
      if (old lines)[from..].sum(line => line.spare()) == 0 {
        left == 0 and every i in from..at { lines[i] == (old lines)[i] }
      }
    }

    invariant 0 <= tightest <= at
    invariant every i in 0..tightest { lines[i].owed() == 0 or lines[i].collect_by < as_of }
    invariant if limit == (old lines).sum(line => line.spare()) {
      lines[tightest..].sum(line => line.spare()) == left
    }

    line = lines[at]
    spec tightest = if spare < left { at } else { tightest }
    left = min(left, spare)
    spare -= line.spare()
    amount = min(left, line.owed())
    if amount > 0 and as_of <= line.collect_by {
      spec before = lines
      lines[at].paid += amount
      left -= amount
      shares.push(Share { month: line.month, amount })
      proof one_line_changes_spare(before, lines, at)
    }
  }

  shares
}

// Editing one line moves the spare money of that month and each earlier one by the same amount.
proof fn one_line_changes_spare(before: [Line], after: [Line], at: Int) {
  require 0 <= at < before.size and after.size == before.size
  require every i in 0..before.size { i == at or after[i] == before[i] }
  claim every i in 0..=before.size {
    after[i..].sum(line => line.spare())
      == before[i..].sum(line => line.spare())
        + if i <= at { after[at].spare() - before[at].spare() } else { 0 }
  }
}
