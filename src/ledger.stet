// One beneficiary's account, month by month. Nothing here uses a port, and amounts are in cents.
//
// This file has the types, and what's always true of them. Each kind of change has a part in
// ledger/. ledger/undo.stet explains what is kept so that a later correction can undo one.
part ledger/months, ledger/paying, ledger/overpayments, ledger/rejections
part ledger/awarding, ledger/raises, ledger/lowerings, ledger/undo
part ledger/undo/freed, ledger/undo/unlapsed, ledger/undo/unraised, ledger/undo/write_offs
part ledger/old_accounts, ledger/old_accounts/v1, ledger/old_accounts/v2, ledger/specs

import server/store
import ./calendar { Month }
import ./minimums { Minimums }

pub type Cents = Int where it >= 0

// The most that one award or payment can be, which is a million rand.
pub const max_amount = 100_000_000
pub type Amount = Int where 0 <= it <= max_amount

// A monthly amount, from one month through another, or with no end.
pub data Award {
  from: Month,
  through: Month?,
  amount: Amount,
  entered_by: Text,
  entered_at: Moment,
}

fn Award.covers(self, month: Month) -> Bool { @from <= month and month <= (@through else month) }

fn Award.amount_for(self, line: Line) -> Amount {
  if @covers(line.month) { @amount } else { line.entitled }
}

fn Award.entered_in(self) -> Month { calendar.this_month(@entered_at) }

// Where awards overlap, the one that was entered last applies.
fn awarded(awards: [Award], month: Month) -> Amount {
  claim if awards.all(award => not award.covers(month)) { result == 0 }
  claim every at, award in awards {
    if award.covers(month) and awards[at + 1..].all(later => not later.covers(month)) {
      result == award.amount
    }
  }

  awards.last_where(award => award.covers(month))?.amount else 0
}

// The most that a month has been entitled to since it had just the first `count` awards.
fn highest_since(awards: [Award], count: Int, month: Month) -> Amount {
  var highest = awarded(awards[..count], month)
  for award in awards[count..] {
    if award.covers(month) { highest = max(highest, award.amount) }
  }

  highest
}

// How many more months an amount can be collected in, after the one in which it became due.
const months_to_collect = 3

// One month of an account.
pub type Line {
  pub readonly month: Month,
  pub readonly collect_by: Month,  // The last month whose lists have this one.
  pub readonly entitled: Amount,
  pub readonly minimum: Amount = 0,  // The protected minimum when the month began.
  pub readonly withheld: Cents = 0,  // What's kept back to recover an overpayment.
  pub readonly credited: Cents = 0,  // Rejected payments from this month's lists.
  pub readonly paid: Cents = 0,      // Money that has paid this month, from any list.
  pub readonly lapsed: Cents = 0,
  pub readonly collected: Cents = 0,  // Money handed over from this month's lists, for any month.
  pub readonly overpaid: Overpaid = Overpaid {},  // The part of `collected` that paid no month.
}
  // Recovery never cuts a grant below the protected minimum, or at all if it's under that already.
  claim @entitled - @withheld >= min(@entitled, @minimum)
  claim @paid + @lapsed <= @entitled - @withheld + @credited
  claim @overpaid.undecided + @overpaid.to_recover + @overpaid.recovered + @overpaid.written_off
    <= @collected

pub Line is store.Row
pub Line is Equal

// The most that recovery may take from one month's grant.
fn recoverable(entitled: Amount, minimum: Amount) -> Cents { max(entitled - minimum, 0) }

fn Line.new(month: Month, entitled: Amount) -> Line {
  Line { month, collect_by: month + months_to_collect, entitled }
}

// All that's paid, owed or lapsed.
spec fn Line.payable(self) -> Int { @entitled - @withheld + @credited }

pub fn Line.owed(self) -> Int { @entitled - @withheld + @credited - @paid - @lapsed }

// What's too old for a new list, and waits for a pay point to report before it lapses.
pub fn Line.held(self, now: Month) -> Int {
  if @collect_by < now { @owed() } else { 0 }
}

// A lowered amount may no longer have room for all that was withheld from it, lapsed or paid. Up to
// `stays_lapsed` of what has lapsed keeps its room ahead of what was paid.
fn Line.with_entitlement(self, entitled: Amount, stays_lapsed: Cents = 0) -> Line {
  claim result.minimum == @minimum and result.withheld <= @withheld and result.lapsed <= @lapsed
  claim if entitled >= @entitled { result.owed() == @owed() + entitled - @entitled }

  withheld = min(@withheld, recoverable(entitled, @minimum))
  payable = entitled - withheld + @credited
  paid = min(@paid, max(payable - min(@lapsed, stays_lapsed), 0))
  lapsed = min(@lapsed, payable - paid)
  Line { ..self, entitled, withheld, paid, lapsed }
}

fn Line.is_on_list(self, list_month: Month) -> Bool { @month <= list_month <= @collect_by }

fn position(lines: [Line], month: Month) -> Int { Int(month - lines[0].month) }

// `lines` has every month from the first that matters to the current one.
pub type Account {
  pub readonly awards: List<Award> = [],
  pub readonly lines: List<Line>,

  // What was overpaid is in one of these three, until it's withheld from a month.
  pub readonly undecided: Cents = 0,
  pub readonly to_recover: Cents = 0,
  pub readonly written_off: Cents = 0,

  pub readonly instalment: Cents = 0,  // The most of `to_recover` that one month takes.
  undo: UndoLog = UndoLog {},
}
  claim @lines.size > 0
  claim every at, line in @lines { Int(line.month) == Int(@lines[0].month) + at }

  // Each month is entitled to what its awards say.
  // allow(slow-guard): an account has a few hundred months and awards at most
  claim every line in @lines { line.entitled == awarded(@awards, line.month) }

  // A month is only ever paid by lists of that month or a later one, and never by money that's
  // an overpayment, whether or not it has been decided.
  // allow(slow-guard): an account has a few hundred months at most
  claim every at in 0..@lines.size { @lines[at..].sum(line => line.spare()) >= 0 }

  // Every cent that was handed over has paid a month, or is an overpayment in exactly one state.
  // So no more is ever recovered than was overpaid.
  claim @lines.sum(line => line.collected)
    == @lines.sum(line => line.paid)
      + @lines.sum(line => line.withheld)
      + @undecided
      + @to_recover
      + @written_off

  claim @undecided == @lines.sum(line => line.overpaid.undecided)
  claim @to_recover == @lines.sum(line => line.overpaid.to_recover)
  claim @written_off == @lines.sum(line => line.overpaid.written_off)
  claim @lines.sum(line => line.withheld) == @lines.sum(line => line.overpaid.recovered)

  // Once a month has begun, it keeps its minimum and no more is withheld from it. And what was
  // written off stays that way, unless a payment is rejected or an award is entered.
  claim every method {
    every earlier in (old self).lines {
      at = Int(earlier.month) - Int(@lines[0].month)
      0 <= at < @lines.size
        and @lines[at].minimum == earlier.minimum
        and @lines[at].withheld <= earlier.withheld
        and (@lines[at].overpaid.written_off >= earlier.overpaid.written_off
          or @lines.sum(line => line.credited) > (old @lines).sum(line => line.credited)
          or @awards.size > (old @awards).size)
    }
  }

pub Account is store.Row {
  version = 3
  fn upgrade(take old: AccountV2) -> Account { upgraded_from_v2(old) }
}

pub Account is Equal

pub fn Account.new(month: Month) -> Account { Account { lines: [Line(month, 0)] } }

pub fn Account.current_month(self) -> Month { @lines[@lines.size - 1].month }

fn Account.position_of(self, month: Month) -> Int { position(@lines, month) }

pub fn Account.line_for(self, month: Month) -> Line? { @lines.get(@position_of(month)) }

pub fn Account.owed(self) -> Int { @lines.sum(line => line.owed()) }

pub fn Account.collected(self) -> Int { @lines.sum(line => line.collected) }

pub fn Account.credited(self) -> Int { @lines.sum(line => line.credited) }

pub fn Account.recovered(self) -> Int { @lines.sum(line => line.withheld) }

// The part of `written_off` that lowered awards caused.
pub fn Account.written_off_after_lowering(self) -> Int {
  @undo.freed.sum(money => if money.stage == :written_off { money.amount } else { 0 })
}

// What a list of that month may pay.
pub fn Account.due(self, list_month: Month) -> Int {
  @lines.sum(line => if line.is_on_list(list_month) { line.owed() } else { 0 })
}

// The part of `due` that's for months before the list's own.
pub fn Account.arrears(self, list_month: Month) -> Int {
  @lines.sum(line => if line.is_on_list(list_month) and line.month < list_month {
    line.owed()
  } else {
    0
  })
}
