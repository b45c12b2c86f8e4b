// The terms and lemmas that the claims of several parts share. None of this runs.
part of ledger

spec fn total_at(lines: [Line], stage: Stage) -> Int {
  claim result == lines.sum(line => line.overpaid.at(stage))

  match stage {
    :undecided => lines.sum(line => line.overpaid.undecided)
    :to_recover => lines.sum(line => line.overpaid.to_recover)
    :recovered => lines.sum(line => line.overpaid.recovered)
    :written_off => lines.sum(line => line.overpaid.written_off)
  }
}

spec fn total_lapsed(lines: [Line]) -> Int { lines.sum(line => line.lapsed) }

spec fn has_each_month_in_order(lines: [Line]) -> Bool {
  every at, line in lines { Int(line.month) == Int(lines[0].month) + at }
}

// Whether all the money is accounted for, and no month is paid by an older list's.
spec fn is_balanced(lines: [Line]) -> Bool {
  lines.sum(line => line.spare()) == 0
    and lines.sum(line => line.withheld) == lines.sum(line => line.overpaid.recovered)
    and every at in 0..lines.size { lines[at..].sum(line => line.spare()) >= 0 }
}

// Whether no overpayment at that stage could pay a month that can still be collected.
spec fn is_used_up(lines: [Line], stage: Stage, now: Month) -> Bool {
  every at, line in lines {
    line.owed() == 0
      or line.collect_by < now
      or every later in at..lines.size { lines[later].overpaid.at(stage) == 0 }
  }
}

// Whether no month is left to collect while money from its own or a later list may be recovered.
spec fn Account.has_nothing_to_cancel(self) -> Bool {
  is_used_up(@lines, :undecided, @current_month())
    and is_used_up(@lines, :to_recover, @current_month())
}

// All that supervisors have decided to recover, and that hasn't been cancelled since.
pub spec fn Account.approved(self) -> Int { @to_recover + @lines.sum(line => line.withheld) }

// What the beneficiary is owed, less what they may still have to repay.
spec fn Account.net_owed(self) -> Int {
  @lines.sum(line => line.entitled - line.withheld + line.credited - line.paid - line.lapsed)
    - @undecided
    - @to_recover
}

// Whether all that's undecided or to recover is covered by payments that weren't rejected.
pub spec fn Account.asks_only_what_was_handed(self) -> Bool {
  @undecided + @to_recover <= @lines.sum(line => max(line.collected - line.credited, 0))
}

spec fn has_same_totals(lines: [Line], earlier: [Line]) -> Bool {
  lines.sum(line => line.collected) == earlier.sum(line => line.collected)
    and lines.sum(line => line.credited) == earlier.sum(line => line.credited)
    and lines.sum(line => line.paid) == earlier.sum(line => line.paid)
    and lines.sum(line => line.withheld) == earlier.sum(line => line.withheld)
}

spec fn differ_only_in_overpaid(lines: [Line], earlier: [Line]) -> Bool {
  lines.size == earlier.size
    and every at, line in lines { line.differs_only_in_overpaid(earlier[at]) }
}

spec fn Line.differs_only_in_overpaid(self, other: Line) -> Bool {
  @differs_only_in_paid_or_overpaid(other) and @paid == other.paid
}

spec fn Line.differs_only_in_paid_or_overpaid(self, other: Line) -> Bool {
  @month == other.month
    and @collect_by == other.collect_by
    and @entitled == other.entitled
    and @minimum == other.minimum
    and @withheld == other.withheld
    and @credited == other.credited
    and @lapsed == other.lapsed
    and @collected == other.collected
}

// Whether the lines differ only in that more has been paid, perhaps of what had lapsed.
spec fn Line.has_caught_up_from(self, other: Line) -> Bool {
  @month == other.month
    and @collect_by == other.collect_by
    and @entitled == other.entitled
    and @minimum == other.minimum
    and @withheld == other.withheld
    and @credited == other.credited
    and @collected == other.collected
    and @lapsed <= other.lapsed
    and @paid + @lapsed >= other.paid + other.lapsed
}

spec fn Overpaid.is_left_of(self, earlier: Overpaid) -> Bool {
  @to_recover <= earlier.to_recover
    and @recovered == earlier.recovered
    and @written_off <= earlier.written_off
}

proof fn spare_adds_up(lines: [Line]) {
  claim lines.sum(line => line.spare())
    == lines.sum(line => line.collected)
      - lines.sum(line => line.paid)
      - total_at(lines, :undecided)
      - total_at(lines, :to_recover)
      - total_at(lines, :recovered)
      - total_at(lines, :written_off)
}

// Editing one line moves the spare money of that month and each earlier one by the same amount.
proof fn one_line_changes_spare(before: [Line], after: [Line], at: Int) {
  require 0 <= at < before.size and after.size == before.size
  require every i in 0..before.size { i == at or after[i] == before[i] }
  claim every i in 0..=before.size {
    after[i..].sum(line => line.spare())
      == before[i..].sum(line => line.spare())
        + if i <= at { after[at].spare() - before[at].spare() } else { 0 }
  }
}
