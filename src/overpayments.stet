// Which month's lists each overpayment came from, and what has become of it. Without that, money
// that was written off or recovered would look as if it were still there to pay a month.
part of ledger

type Stage = undecided | to_recover | recovered | written_off

pub data Overpaid {
  undecided: Cents = 0,
  to_recover: Cents = 0,
  recovered: Cents = 0,
  written_off: Cents = 0,
}

fn Overpaid.at(self, stage: Stage) -> Cents {
  match stage {
    :undecided => @undecided
    :to_recover => @to_recover
    :recovered => @recovered
    :written_off => @written_off
  }
}

fn Overpaid.with_amount(self, stage: Stage, amount: Cents) -> Overpaid {
  match stage {
    :undecided => Overpaid { ..self, undecided: amount }
    :to_recover => Overpaid { ..self, to_recover: amount }
    :recovered => Overpaid { ..self, recovered: amount }
    :written_off => Overpaid { ..self, written_off: amount }
  }
}

// What this month's lists collected and wasn't overpaid, less what this month was paid. It's
// negative if later lists paid the month.
fn Line.spare(self) -> Int {
  Overpaid { undecided, to_recover, recovered, written_off } = @overpaid
  @collected - undecided - to_recover - recovered - written_off - @paid
}

// Whether the lines differ only in their overpayments.
spec fn has_same_grants(lines: [Line], earlier: [Line]) -> Bool {
  lines.size == earlier.size and every at, line in lines { line.has_grant_of(earlier[at]) }
}

spec fn Line.has_grant_of(self, other: Line) -> Bool {
  @month == other.month
    and @collect_by == other.collect_by
    and @entitled == other.entitled
    and @minimum == other.minimum
    and @withheld == other.withheld
    and @credited == other.credited
    and @paid == other.paid
    and @lapsed == other.lapsed
    and @collected == other.collected
}

// Calls all the money that no month has an overpayment. Months are paid by the oldest money, so
// what's left over is from the latest lists that can spare it.
fn mark_overpaid(edit lines: List<Line>, stage: Stage) {
  proved require every at in 0..lines.size { lines[at..].sum(line => line.spare()) >= 0 }

  claim has_same_grants(lines, old lines)
  claim every at in 0..lines.size { lines[at..].sum(line => line.spare()) >= 0 }
  claim lines.sum(line => line.spare()) == 0
  claim every at, line in lines {
    line.overpaid.at(stage) >= (old lines)[at].overpaid.at(stage)
      and line.overpaid == (old lines)[at].overpaid.with_amount(stage, line.overpaid.at(stage))
  }

  // A month's lists aren't blamed while a later list's money is paying that month or an older one.
  claim every at, line in lines {
    line == (old lines)[at] or lines[at + 1..].sum(each => each.spare()) == 0
  }

  var left = lines.sum(line => line.spare()), later = left
  for at in 0..lines.size {
    later -= lines[at].spare()
    if left <= later { continue }
    overpaid = lines[at].overpaid
    lines[at].overpaid = overpaid.with_amount(stage, overpaid.at(stage) + (left - later))
    left = later
  }
}

// Frees the overpayments at that stage to pay months.
fn release_overpaid(edit lines: List<Line>, stage: Stage) {
  claim has_same_grants(lines, old lines)
  claim every at, line in lines {
    line.overpaid == (old lines)[at].overpaid.with_amount(stage, 0)
  }

  for edit line in lines { line.overpaid = line.overpaid.with_amount(stage, 0) }
}

// Moves that much from one stage to another, beginning with the oldest lists.
fn move_overpaid(edit lines: List<Line>, amount: Cents, from: Stage, to: Stage) {
  proved require from != to and amount <= lines.sum(line => line.overpaid.at(from))

  claim has_same_grants(lines, old lines)
  claim every at, line in lines {
    line.spare() == (old lines)[at].spare()
      and line.overpaid.at(from) <= (old lines)[at].overpaid.at(from)
      and line.overpaid
        == (old lines)[at].overpaid
          .with_amount(from, line.overpaid.at(from))
          .with_amount(to, line.overpaid.at(to))
  }

  claim lines.sum(line => line.overpaid.at(from))
    == (old lines).sum(line => line.overpaid.at(from)) - amount
  claim lines.sum(line => line.overpaid.at(to))
    == (old lines).sum(line => line.overpaid.at(to)) + amount

  var left: Int = amount
  for edit line in lines {
    if left == 0 { break }
    overpaid = line.overpaid
    moved = min(left, overpaid.at(from))
    line.overpaid =
      overpaid.with_amount(from, overpaid.at(from) - moved).with_amount(to, overpaid.at(to) + moved)
    left -= moved
  }
}
