// Which month's lists each overpayment came from, and what has become of it. Without that, money
// that was written off or recovered would look as if it were still there to pay a month.
part of ledger

pub type Stage = undecided | to_recover | recovered | written_off

pub data Overpaid {
  undecided: Cents = 0,
  to_recover: Cents = 0,
  recovered: Cents = 0,
  written_off: Cents = 0,
}

fn Overpaid.at(self, stage: Stage) -> Cents {
  match stage {
    :undecided => @undecided
    :to_recover => @to_recover
    :recovered => @recovered
    :written_off => @written_off
  }
}

fn Overpaid.with_amount(self, stage: Stage, amount: Cents) -> Overpaid {
  match stage {
    :undecided => Overpaid { ..self, undecided: amount }
    :to_recover => Overpaid { ..self, to_recover: amount }
    :recovered => Overpaid { ..self, recovered: amount }
    :written_off => Overpaid { ..self, written_off: amount }
  }
}

// Takes up to `limit` from that stage, and returns how much that was.
fn Overpaid.draw(edit self, stage: Stage, limit: Cents) -> Cents {
  amount = min(limit, @at(stage))
  self = @with_amount(stage, @at(stage) - amount)
  amount
}

// What this month's lists collected and wasn't overpaid, less what this month was paid. It's
// negative if later lists paid the month.
fn Line.spare(self) -> Int {
  Overpaid { undecided, to_recover, recovered, written_off } = @overpaid
  @collected - undecided - to_recover - recovered - written_off - @paid
}

pub type Spread = Int where 1 <= it <= 120

// Recovers the undecided overpayment, and any that's still being recovered, in equal instalments
// from next month on. It takes more months than that if the protected minimum cuts one short.
pub fn Account.recover_over(edit self, months: Spread) {
  claim @to_recover == old @to_recover + old @undecided
    and differ_only_in_overpaid(@lines, old @lines)
  claim @undecided == 0 and @written_off == old @written_off
  claim @approved() == (old self).approved() + old @undecided
  claim @instalment * months >= @to_recover > (@instalment - 1) * months

  move_overpaid(edit @lines, @undecided, from: :undecided, to: :to_recover)
  @undo.note_decision(:to_recover)
  @to_recover += @undecided
  @undecided = 0
  @instalment = @to_recover.ceil_div(months)
}

pub fn Account.write_off(edit self) {
  // No month is owed any more or any less, and nothing more will be recovered.
  claim differ_only_in_overpaid(@lines, old @lines) and @awards == old @awards
  claim @to_recover == old @to_recover and @instalment == old @instalment
  claim @approved() == (old self).approved()
  claim @undecided == 0 and @written_off == old @written_off + old @undecided
  claim every at, line in @lines {
    line.overpaid.written_off
      == (old @lines)[at].overpaid.written_off + (old @lines)[at].overpaid.undecided
  }

  @undo.note_write_off(@lines)
  move_overpaid(edit @lines, @undecided, from: :undecided, to: :written_off)
  @written_off += @undecided
  @undecided = 0
}

// Money that was overpaid may turn out to have been due after all. What has been recovered or
// written off stays that way.
fn Account.cancel_overpayments(edit self) {
  claim @awards == old @awards
    and @written_off == old @written_off
    and @instalment == old @instalment
  claim @undecided <= old @undecided and @to_recover <= old @to_recover
  claim @approved() <= (old self).approved()
  claim total_lapsed(@lines) == total_lapsed(old @lines)
  claim @net_owed() == (old self).net_owed() and @has_nothing_to_cancel()
  claim @lines.sum(line => line.credited) == (old @lines).sum(line => line.credited)
  claim @lines.size == (old @lines).size
  claim every at, line in @lines {
    line.differs_only_in_paid_or_overpaid((old @lines)[at])
      and line.paid >= (old @lines)[at].paid
      and line.overpaid.written_off == (old @lines)[at].overpaid.written_off
  }

  now = @current_month()
  @undecided -= pay_from_overpaid(edit @lines, :undecided, @undecided, now)
  @to_recover -= pay_from_overpaid(edit @lines, :to_recover, @to_recover, now)
}

// Pays what it can from the overpayments at that stage, which add up to `amount`, and returns how
// much that was.
fn pay_from_overpaid(edit lines: List<Line>, stage: Stage, amount: Cents, now: Month) -> Int {
  proved require every at in 0..lines.size { lines[at..].sum(line => line.spare()) >= 0 }
  proved require lines.sum(line => line.spare()) == 0
  proved require amount == total_at(lines, stage)

  claim every at in 0..lines.size { lines[at..].sum(line => line.spare()) >= 0 }
  claim lines.sum(line => line.spare()) == 0 and 0 <= result <= amount
  claim total_at(lines, stage) == amount - result and is_used_up(lines, stage, now)
  claim lines.sum(line => line.paid) == (old lines).sum(line => line.paid) + result
  claim lines.size == (old lines).size
  claim every at, line in lines {
    line.paid >= (old lines)[at].paid
      and line.differs_only_in_paid_or_overpaid((old lines)[at])
      and line.overpaid == (old lines)[at].overpaid.with_amount(stage, line.overpaid.at(stage))
  }

  if amount == 0 { return 0 }
  release_overpaid(edit lines, stage)
  shares = pay_oldest_months(edit lines, amount, now)
  mark_overpaid(edit lines, stage)
  total(shares)
}

// Calls all the money that no month has an overpayment. Months are paid by the oldest money, so
// what's left over is from the latest lists that can spare it.
fn mark_overpaid(edit lines: List<Line>, stage: Stage) {
  proved require every at in 0..lines.size { lines[at..].sum(line => line.spare()) >= 0 }

  claim differ_only_in_overpaid(lines, old lines) and has_same_totals(lines, old lines)
  claim every at in 0..lines.size { lines[at..].sum(line => line.spare()) >= 0 }
  claim lines.sum(line => line.spare()) == 0
  claim total_at(lines, stage) == total_at(old lines, stage) + (old lines).sum(line => line.spare())
  claim every other: Stage {
    other == stage or total_at(lines, other) == total_at(old lines, other)
  }

  claim every at, line in lines {
    line.overpaid.at(stage) >= (old lines)[at].overpaid.at(stage)
      and line.overpaid == (old lines)[at].overpaid.with_amount(stage, line.overpaid.at(stage))
  }

  // A month's lists aren't blamed while a later list's money is paying that month or an older one.
  claim every at, line in lines {
    line == (old lines)[at] or lines[at + 1..].sum(each => each.spare()) == 0
  }

  // Lists that have nothing to spare weren't overpaid.
  claim every from in 0..lines.size {
    if (old lines)[from..].sum(line => line.spare()) == 0 {
      every at in from..lines.size { lines[at] == (old lines)[at] }
    }
  }

  var left = lines.sum(line => line.spare()), later = left
  for at in 0..lines.size {
    invariant lines.size == (old lines).size and lines[at..] == (old lines)[at..]
    invariant later == lines[at..].sum(line => line.spare())
    invariant left == lines.sum(line => line.spare()) and left >= 0
    invariant lines.sum(line => line.overpaid.at(stage)) + left
      == (old lines).sum(line => line.overpaid.at(stage)) + (old lines).sum(line => line.spare())
    invariant every i in 0..=at { lines[i..].sum(line => line.spare()) >= left }
    invariant every i in 0..at {
      lines[i] == (old lines)[i] or lines[i + 1..].sum(line => line.spare()) == left
    }

    invariant every from in 0..=at {
      if (old lines)[from..].sum(line => line.spare()) == 0 {
        left == 0 and every i in from..at { lines[i] == (old lines)[i] }
      }
    }

    later -= lines[at].spare()
    prove later == (old lines)[at + 1..].sum(line => line.spare()) and later >= 0
    if left <= later { continue }
    spec before = lines
    overpaid = lines[at].overpaid
    lines[at].overpaid = overpaid.with_amount(stage, overpaid.at(stage) + (left - later))
    left = later
    proof one_line_changes_spare(before, lines, at)
  }
}

// Frees the overpayments at that stage to pay months.
fn release_overpaid(edit lines: List<Line>, stage: Stage) {
  claim differ_only_in_overpaid(lines, old lines) and has_same_totals(lines, old lines)
  claim every at, line in lines {
    line.overpaid == (old lines)[at].overpaid.with_amount(stage, 0)
  }

  claim total_at(lines, stage) == 0
  claim lines.sum(line => line.spare())
    == (old lines).sum(line => line.spare()) + total_at(old lines, stage)

  for edit line in lines { line.overpaid = line.overpaid.with_amount(stage, 0) }
}

// Moves that much from one stage to another, beginning with the oldest lists.
fn move_overpaid(edit lines: List<Line>, amount: Cents, from: Stage, to: Stage) {
  proved require from != to and amount <= total_at(lines, from)

  claim differ_only_in_overpaid(lines, old lines) and has_same_totals(lines, old lines)
  claim every at, line in lines {
    line.spare() == (old lines)[at].spare()
      and line.overpaid.at(from) <= (old lines)[at].overpaid.at(from)
      and line.overpaid
        == (old lines)[at].overpaid
          .with_amount(from, line.overpaid.at(from))
          .with_amount(to, line.overpaid.at(to))
  }

  claim every at in 0..=lines.size {
    lines[at..].sum(line => line.spare()) == (old lines)[at..].sum(line => line.spare())
  }

  claim total_at(lines, from) == total_at(old lines, from) - amount
  claim total_at(lines, to) == total_at(old lines, to) + amount
  claim every other: Stage {
    other == from or other == to or total_at(lines, other) == total_at(old lines, other)
  }

  var left: Int = amount
  for at, edit line in lines {
    invariant 0 <= left <= (old lines)[at..].sum(each => each.overpaid.at(from))
    invariant lines.sum(each => each.overpaid.at(from))
      == (old lines).sum(each => each.overpaid.at(from)) - amount + left
    invariant lines.sum(each => each.overpaid.at(to))
      == (old lines).sum(each => each.overpaid.at(to)) + amount - left

    if left == 0 { break }
    overpaid = line.overpaid
    moved = min(left, overpaid.at(from))
    line.overpaid =
      overpaid.with_amount(from, overpaid.at(from) - moved).with_amount(to, overpaid.at(to) + moved)
    left -= moved
  }
}
