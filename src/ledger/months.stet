// How months are added to an account, how they lapse, and how they get more time.
part of ledger

// Opens each month up to this one, and withholds an instalment from each that has room for it.
pub fn Account.advance_to(edit self, now: Month, minimums: Minimums) {
  claim @current_month() == max(now, (old self).current_month())
  claim @lines.size >= (old @lines).size
    and differ_only_in_overpaid(@lines[..(old @lines).size], old @lines)
  claim every line in @lines[(old @lines).size..] {
    line.entitled == awarded(@awards, line.month)
      and line.minimum == minimums.at_start_of(line.month)
      and line.withheld <= @instalment
      and line.lapsed == 0
      and line.collect_by == line.month + 3
      and line.owed() >= min(line.entitled, minimums.at_start_of(line.month))
  }

  // Nothing is withheld that a supervisor hasn't decided to recover.
  claim @undecided == old @undecided and @written_off == old @written_off
  claim @approved() == (old self).approved() and @instalment == old @instalment
  claim @lines.sum(line => line.collected) == (old @lines).sum(line => line.collected)
  claim @lines.sum(line => line.credited) == (old @lines).sum(line => line.credited)
  claim if old @to_recover == 0 {
    every line in @lines[(old @lines).size..] { line.owed() == line.entitled }
  }

  while @current_month() < now {
    invariant @to_recover + @lines.sum(line => line.withheld) == (old self).approved()
    invariant @lines.sum(line => line.collected) == (old @lines).sum(line => line.collected)
    invariant @lines.sum(line => line.credited) == (old @lines).sum(line => line.credited)

    month = @current_month() + 1
    (entitled, minimum) = (awarded(@awards, month), minimums.at_start_of(month))
    withheld = min(min(@instalment, @to_recover), recoverable(entitled, minimum))
    @lines.push(Line { ..Line(month, entitled), minimum, withheld })
    move_overpaid(edit @lines, withheld, from: :to_recover, to: :recovered)
    @to_recover -= withheld
  }
}

// Adds the months from this one to the account's first.
fn Account.reach_back_to(edit self, earliest: Month) {
  claim @lines.sum(line => line.collected) == (old @lines).sum(line => line.collected)
  claim @approved() == (old self).approved()
  claim total_lapsed(@lines) == total_lapsed(old @lines)
  claim @lines[0].month <= earliest and @current_month() == (old self).current_month()
  claim @lines.size >= (old @lines).size and @lines_from(old self) == old @lines
  claim every line in @lines_before(old self) { line.is_blank() }

  while @lines[0].month > earliest {
    month = @lines[0].month - 1
    @lines.insert(0, Line(month, awarded(@awards, month)))
  }
}

// An account can gain months at its start, so these split it where an earlier version began.
spec fn Account.lines_before(self, earlier: Account) -> [Line] {
  @lines[..max(@lines.size - earlier.lines.size, 0)]
}

spec fn Account.lines_from(self, earlier: Account) -> [Line] {
  @lines[max(@lines.size - earlier.lines.size, 0)..]
}

// Whether nothing has happened in this month yet, apart from its award.
spec fn Line.is_blank(self) -> Bool {
  @withheld == 0 and @credited == 0 and @paid == 0 and @lapsed == 0 and @collected == 0
}

// Lapses what's too old to collect. `holding` has the month of each list that has this
// beneficiary and may have paid more than is known. Such a list holds the months after its own too,
// since a payment from it would free later money to pay them.
pub fn Account.lapse(edit self, holding: [Month]) {
  claim @lines.sum(line => line.credited) == (old @lines).sum(line => line.credited)
  claim @lines.sum(line => line.collected) == (old @lines).sum(line => line.collected)
  claim @approved() == (old self).approved()
  claim @lines.size == (old @lines).size
  claim every at, line in old @lines {
    if @current_month() <= line.collect_by
        or any list_month in holding { list_month <= line.collect_by } {
      @lines[at] == line
    } else {
      @lines[at].owed() == 0 and @lines[at].lapsed == line.lapsed + line.owed()
    }
  }

  (now, oldest) = (@current_month(), holding.min())
  for edit line in @lines {
    if oldest is some(list_month) and list_month <= line.collect_by { continue }
    line.lapsed += line.held(now)
  }
}

// Whether anything has lapsed since `earlier` that could still be collected in that month. Back pay
// may have given it a new date since then, so this goes by the old one. What a raise lapses again
// had lapsed already, and was on no list in between.
pub fn Account.has_lapsed_since(self, earlier: Account, month: Month) -> Bool {
  @lines.any(line => {
    if line.lapsed == 0 { return false }
    saved = earlier.line_for(line.month) else Line(line.month, 0)
    if line.lapsed <= saved.lapsed or month > saved.collect_by { return false }
    lapsed_again = earlier.undo.unlapsed_from(line.month) - @undo.unlapsed_from(line.month)
    line.lapsed > saved.lapsed + lapsed_again
  })
}

// Starts the time to collect again, for this line and those after it. Payments go to the oldest
// month, so if a later one kept its date, it could lapse because its money had gone to this one.
fn reopen_from(edit lines: List<Line>, first: Int, now: Month) {
  require 0 <= first < lines.size
  claim has_same_totals(lines, old lines) and lines.size == (old lines).size
  claim total_lapsed(lines) == total_lapsed(old lines)
  claim every stage: Stage { total_at(lines, stage) == total_at(old lines, stage) }
  claim if is_balanced(old lines) { is_balanced(lines) }
  claim every at, line in old lines {
    lines[at] == if at < first { line } else { Line { ..line, collect_by: now + 3 } }
  }

  for edit line in lines[first..] { line.collect_by = now + months_to_collect }
}
