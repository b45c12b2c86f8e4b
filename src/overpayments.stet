// Which month's lists each overpayment came from, and what has become of it. Without that, money
// that was written off or recovered would look as if it were still there to pay a month.
part of ledger

pub type Stage = undecided | to_recover | recovered | written_off

pub data Overpaid {
  undecided: Cents = 0,
  to_recover: Cents = 0,
  recovered: Cents = 0,
  written_off: Cents = 0,
}

fn Overpaid.at(self, stage: Stage) -> Cents {
  match stage {
    :undecided => @undecided
    :to_recover => @to_recover
    :recovered => @recovered
    :written_off => @written_off
  }
}

fn Overpaid.with_amount(self, stage: Stage, amount: Cents) -> Overpaid {
  match stage {
    :undecided => Overpaid { ..self, undecided: amount }
    :to_recover => Overpaid { ..self, to_recover: amount }
    :recovered => Overpaid { ..self, recovered: amount }
    :written_off => Overpaid { ..self, written_off: amount }
  }
}

// What this month's lists collected and wasn't overpaid, less what this month was paid. It's
// negative if later lists paid the month.
fn Line.spare(self) -> Int {
  Overpaid { undecided, to_recover, recovered, written_off } = @overpaid
  @collected - undecided - to_recover - recovered - written_off - @paid
}

// Whether the lines differ only in their overpayments.
spec fn has_same_grants(lines: [Line], earlier: [Line]) -> Bool {
  lines.size == earlier.size and every at, line in lines { line.has_grant_of(earlier[at]) }
}

spec fn Line.has_grant_of(self, other: Line) -> Bool {
  @has_terms_of(other) and @paid == other.paid
}

// Whether they differ only in what was paid and overpaid.
spec fn Line.has_terms_of(self, other: Line) -> Bool {
  @month == other.month
    and @collect_by == other.collect_by
    and @entitled == other.entitled
    and @minimum == other.minimum
    and @withheld == other.withheld
    and @credited == other.credited
    and @lapsed == other.lapsed
    and @unlapsed == other.unlapsed
    and @collected == other.collected
}

spec fn total_at(lines: [Line], stage: Stage) -> Int {
  claim result == lines.sum(line => line.overpaid.at(stage))

  match stage {
    :undecided => lines.sum(line => line.overpaid.undecided)
    :to_recover => lines.sum(line => line.overpaid.to_recover)
    :recovered => lines.sum(line => line.overpaid.recovered)
    :written_off => lines.sum(line => line.overpaid.written_off)
  }
}

spec fn has_same_totals(lines: [Line], earlier: [Line]) -> Bool {
  lines.sum(line => line.collected) == earlier.sum(line => line.collected)
    and lines.sum(line => line.credited) == earlier.sum(line => line.credited)
    and lines.sum(line => line.paid) == earlier.sum(line => line.paid)
    and lines.sum(line => line.withheld) == earlier.sum(line => line.withheld)
}

// Whether all the money is accounted for, and no month is paid by an older list's.
spec fn is_balanced(lines: [Line]) -> Bool {
  lines.sum(line => line.spare()) == 0
    and lines.sum(line => line.withheld) == lines.sum(line => line.overpaid.recovered)
    and every at in 0..lines.size { lines[at..].sum(line => line.spare()) >= 0 }
}

// Whether no overpayment at that stage could pay a month that can still be collected.
spec fn is_used_up(lines: [Line], stage: Stage, now: Month) -> Bool {
  every at, line in lines {
    line.owed() == 0
      or line.collect_by < now
      or every later in at..lines.size { lines[later].overpaid.at(stage) == 0 }
  }
}

proof fn spare_adds_up(lines: [Line]) {
  claim lines.sum(line => line.spare())
    == lines.sum(line => line.collected)
      - lines.sum(line => line.paid)
      - total_at(lines, :undecided)
      - total_at(lines, :to_recover)
      - total_at(lines, :recovered)
      - total_at(lines, :written_off)
}

// Calls all the money that no month has an overpayment. Months are paid by the oldest money, so
// what's left over is from the latest lists that can spare it.
fn mark_overpaid(edit lines: List<Line>, stage: Stage) {
  proved require every at in 0..lines.size { lines[at..].sum(line => line.spare()) >= 0 }

  claim has_same_grants(lines, old lines) and has_same_totals(lines, old lines)
  claim every at in 0..lines.size { lines[at..].sum(line => line.spare()) >= 0 }
  claim lines.sum(line => line.spare()) == 0
  claim total_at(lines, stage) == total_at(old lines, stage) + (old lines).sum(line => line.spare())
  claim every other: Stage {
    other == stage or total_at(lines, other) == total_at(old lines, other)
  }

  claim every at, line in lines {
    line.overpaid.at(stage) >= (old lines)[at].overpaid.at(stage)
      and line.overpaid == (old lines)[at].overpaid.with_amount(stage, line.overpaid.at(stage))
  }

  // A month's lists aren't blamed while a later list's money is paying that month or an older one.
  claim every at, line in lines {
    line == (old lines)[at] or lines[at + 1..].sum(each => each.spare()) == 0
  }

  // Lists that have nothing to spare weren't overpaid.
  claim every from in 0..lines.size {
    if (old lines)[from..].sum(line => line.spare()) == 0 {
      every at in from..lines.size { lines[at] == (old lines)[at] }
    }
  }

  var left = lines.sum(line => line.spare()), later = left
  for at in 0..lines.size {
    invariant lines.size == (old lines).size and lines[at..] == (old lines)[at..]
    invariant later == lines[at..].sum(line => line.spare())
    invariant left == lines.sum(line => line.spare()) and left >= 0
    invariant lines.sum(line => line.overpaid.at(stage)) + left
      == (old lines).sum(line => line.overpaid.at(stage)) + (old lines).sum(line => line.spare())
    invariant every i in 0..=at { lines[i..].sum(line => line.spare()) >= left }
    invariant every i in 0..at {
      lines[i] == (old lines)[i] or lines[i + 1..].sum(line => line.spare()) == left
    }

    invariant every from in 0..=at {
      if (old lines)[from..].sum(line => line.spare()) == 0 {
        left == 0 and every i in from..at { lines[i] == (old lines)[i] }
      }
    }

    later -= lines[at].spare()
    prove later == (old lines)[at + 1..].sum(line => line.spare()) and later >= 0
    if left <= later { continue }
    spec before = lines
    overpaid = lines[at].overpaid
    lines[at].overpaid = overpaid.with_amount(stage, overpaid.at(stage) + (left - later))
    left = later
    proof one_line_changes_spare(before, lines, at)
  }
}

// Frees the overpayments at that stage to pay months.
fn release_overpaid(edit lines: List<Line>, stage: Stage) {
  claim has_same_grants(lines, old lines) and has_same_totals(lines, old lines)
  claim every at, line in lines {
    line.overpaid == (old lines)[at].overpaid.with_amount(stage, 0)
  }

  claim total_at(lines, stage) == 0
  claim lines.sum(line => line.spare())
    == (old lines).sum(line => line.spare()) + total_at(old lines, stage)

  for edit line in lines { line.overpaid = line.overpaid.with_amount(stage, 0) }
}

// Moves that much from one stage to another, beginning with the oldest lists.
fn move_overpaid(edit lines: List<Line>, amount: Cents, from: Stage, to: Stage) {
  proved require from != to and amount <= total_at(lines, from)

  claim has_same_grants(lines, old lines) and has_same_totals(lines, old lines)
  claim every at, line in lines {
    line.spare() == (old lines)[at].spare()
      and line.overpaid.at(from) <= (old lines)[at].overpaid.at(from)
      and line.overpaid
        == (old lines)[at].overpaid
          .with_amount(from, line.overpaid.at(from))
          .with_amount(to, line.overpaid.at(to))
  }

  claim every at in 0..=lines.size {
    lines[at..].sum(line => line.spare()) == (old lines)[at..].sum(line => line.spare())
  }

  claim total_at(lines, from) == total_at(old lines, from) - amount
  claim total_at(lines, to) == total_at(old lines, to) + amount
  claim every other: Stage {
    other == from or other == to or total_at(lines, other) == total_at(old lines, other)
  }

  var left: Int = amount
  for at, edit line in lines {
    invariant 0 <= left <= (old lines)[at..].sum(each => each.overpaid.at(from))
    invariant lines.sum(each => each.overpaid.at(from))
      == (old lines).sum(each => each.overpaid.at(from)) - amount + left
    invariant lines.sum(each => each.overpaid.at(to))
      == (old lines).sum(each => each.overpaid.at(to)) + amount - left

    if left == 0 { break }
    overpaid = line.overpaid
    moved = min(left, overpaid.at(from))
    line.overpaid =
      overpaid.with_amount(from, overpaid.at(from) - moved).with_amount(to, overpaid.at(to) + moved)
    left -= moved
  }
}
