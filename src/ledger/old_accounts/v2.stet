// Reads the accounts that kept some of their undo log's amounts twice.
part of ledger

type AccountV2 {
  awards: List<Award> = [],
  lines: List<LineV2>,
  undecided: Cents = 0,
  to_recover: Cents = 0,
  written_off: Cents = 0,
  instalment: Cents = 0,
  freed: List<FreedV2> = [],
  unlapsed: List<Unlapsed> = [],
  raises: List<Raise> = [],
  write_offs: List<WrittenOffV2> = [],
}
  claim @lines.size > 0
  claim every at, line in @lines { Int(line.month) == Int(@lines[0].month) + at }

  // allow(slow-guard): an account has a few hundred months and awards at most
  claim every line in @lines { line.entitled == awarded(@awards, line.month) }

  // allow(slow-guard): an account has a few hundred months at most
  claim every at in 0..@lines.size { @lines[at..].sum(line => line.spare()) >= 0 }
  claim @lines.sum(line => line.collected)
    == @lines.sum(line => line.paid)
      + @lines.sum(line => line.withheld)
      + @undecided
      + @to_recover
      + @written_off

  claim @undecided == @lines.sum(line => line.overpaid.undecided)
  claim @to_recover == @lines.sum(line => line.overpaid.to_recover)
  claim @written_off == @lines.sum(line => line.overpaid.written_off)
  claim @lines.sum(line => line.withheld) == @lines.sum(line => line.overpaid.recovered)

pub AccountV2 is store.Row {
  version = 2
  fn upgrade(take old: AccountV1) -> AccountV2 { upgraded_from_v1(old) }
}

// `unlapsed` was the total of the month's parts, along with any amount that hadn't been placed.
type LineV2 {
  month: Month,
  collect_by: Month,
  entitled: Amount,
  minimum: Amount = 0,
  withheld: Cents = 0,
  credited: Cents = 0,
  paid: Cents = 0,
  lapsed: Cents = 0,
  collected: Cents = 0,
  overpaid: Overpaid = Overpaid {},
  unlapsed: Cents = 0,
}
  claim @entitled - @withheld >= min(@entitled, @minimum)
  claim @paid + @lapsed <= @entitled - @withheld + @credited
  claim @overpaid.undecided + @overpaid.to_recover + @overpaid.recovered + @overpaid.written_off
    <= @collected

pub LineV2 is store.Row

fn LineV2.spare(self) -> Int {
  Overpaid { undecided, to_recover, recovered, written_off } = @overpaid
  @collected - undecided - to_recover - recovered - written_off - @paid
}

fn LineV2.upgraded(self) -> Line {
  LineV2 {
    month,
    collect_by,
    entitled,
    minimum,
    withheld,
    credited,
    paid,
    lapsed,
    collected,
    overpaid,
    unlapsed: _,
  } = self

  Line {
    month,
    collect_by,
    entitled,
    minimum,
    withheld,
    credited,
    paid,
    lapsed,
    collected,
    overpaid,
  }
}

spec fn Line.has_amounts_of(self, saved: LineV2) -> Bool {
  (@month, @collect_by, @entitled, @minimum, @withheld)
      == (saved.month, saved.collect_by, saved.entitled, saved.minimum, saved.withheld)
    and (@credited, @paid, @lapsed, @collected, @overpaid)
      == (saved.credited, saved.paid, saved.lapsed, saved.collected, saved.overpaid)
}

// `write_off` was none until there had been one since.
pub data FreedV2 {
  month: Month,
  list: Month,
  stage: Stage?,
  amount: Cents,
  write_off: Size? = 0,
  out_of_reach: Month? = none,
}

// `amount` included the freed money that it took.
pub data WrittenOffV2 { number: Size, list: Month, amount: Cents }

fn upgraded_from_v2(take saved: AccountV2) -> Account {
  // Nothing that a statement shows is changed.
  claim result.lines.size == (old saved).lines.size and result.awards == (old saved).awards
  claim every at, line in result.lines { line.has_amounts_of((old saved).lines[at]) }
  claim result.undecided == (old saved).undecided and result.to_recover == (old saved).to_recover
  claim result.written_off == (old saved).written_off
    and result.instalment == (old saved).instalment

  undo = UndoLog {
    freed: saved.upgraded_freed(),
    unlapsed: saved.upgraded_unlapsed(),
    raises: saved.raises,
    write_offs: saved.upgraded_write_offs(),
  }

  lines = saved.lines.map(line => line.upgraded())
  proof keeps_totals(lines, saved.lines)
  prove every at in 0..lines.size {
    lines[at..].sum(line => line.spare()) == saved.lines[at..].sum(line => line.spare())
  } by {
    keeps_totals(lines[at..], saved.lines[at..])
  }

  AccountV2 { awards, undecided, to_recover, written_off, instalment, .. } = take saved
  Account { awards, lines, undecided, to_recover, written_off, instalment, undo }
}

// Why the upgraded account still adds up.
proof fn keeps_totals(lines: [Line], saved: [LineV2]) {
  require lines.size == saved.size and every at, line in lines { line.has_amounts_of(saved[at]) }
  claim lines.sum(line => line.spare()) == saved.sum(line => line.spare())
  claim lines.sum(line => line.collected) == saved.sum(line => line.collected)
  claim lines.sum(line => line.paid) == saved.sum(line => line.paid)
  claim lines.sum(line => line.withheld) == saved.sum(line => line.withheld)
  claim lines.sum(line => line.overpaid.recovered) == saved.sum(line => line.overpaid.recovered)
}

fn AccountV2.upgraded_freed(self) -> List<Freed> {
  next = (@write_offs.last()?.number else 0) + 1
  @freed.map(money => {
    FreedV2 { month, list, stage, amount, write_off, out_of_reach } = money
    Freed { month, list, stage, amount, next_write_off: write_off else next, out_of_reach }
  })
}

fn AccountV2.upgraded_unlapsed(self) -> List<Unlapsed> {
  unplaced = @lines.filter(line => line.unlapsed > 0).map(line => {
    placed = @unlapsed.filter(part => part.month == line.month).map(part => part.amount)
    Unlapsed { month: line.month, above: none, amount: rest_of(line.unlapsed, placed) }
  })

  @unlapsed + unplaced.filter(part => part.amount > 0)
}

// All that was written off before write-offs were numbered counts as one, whose number is 0.
fn AccountV2.upgraded_write_offs(self) -> List<WrittenOff> {
  unnumbered = @lines.filter(line => line.overpaid.written_off > 0).map(line => {
    numbered = @write_offs.filter(part => part.list == line.month).map(part => part.amount)
    WrittenOffV2 {
      number: 0,
      list: line.month,
      amount: rest_of(line.overpaid.written_off, numbered),
    }
  })

  var taken = Map<(Size?, Month), List<Cents>>()
  for money in @freed {
    if money.stage != :written_off { continue }
    taken.get_or_insert((money.write_off, money.list), []).push(money.amount)
  }

  (unnumbered.filter(part => part.amount > 0) + @write_offs).map(part => {
    WrittenOffV2 { number, list, amount } = part
    WrittenOff { number, list, other_causes: rest_of(amount, taken.get((number, list)) else []) }
  })
}

// What's left of a total without these parts of it. No build saved parts that came to more, but an
// upgrade has to be proved not to panic.
fn rest_of(total: Cents, parts: [Cents]) -> Cents {
  var rest = total
  for part in parts { rest -= min(part, rest) }
  rest
}
