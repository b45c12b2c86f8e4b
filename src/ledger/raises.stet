// What an award does to the months that it raises.
part of ledger

// Raises the months that the award adds to. Each first undoes what its lowerings did, and the rest
// is owed.
fn raise_months(edit lines: List<Line>, edit undo: UndoLog, award: Award, now: Month) {
  proved require is_balanced(lines)

  claim is_balanced(lines) and lines.size == (old lines).size
  claim other_write_offs(lines, undo.freed) >= other_write_offs(old lines, old undo.freed)
  claim ever_lapsed(lines) == ever_lapsed(old lines)
  claim every at, line in lines { line.is_raised_from((old lines)[at], award) }
  claim every at, line in lines { line.revives_nothing_of((old lines)[at], undo.unlapsed) }

  for at in 0..lines.size {
    invariant is_balanced(lines) and lines.size == (old lines).size
    invariant other_write_offs(lines, undo.freed) >= other_write_offs(old lines, old undo.freed)
    invariant ever_lapsed(lines) == ever_lapsed(old lines)
    invariant every i in 0..at { lines[i].is_raised_from((old lines)[i], award) }
    invariant every i in 0..at { lines[i].revives_nothing_of((old lines)[i], undo.unlapsed) }
    invariant every i in at..lines.size {
      lines[i].differs_only_in_overpaid((old lines)[i])
        and lines[i].overpaid.is_left_of((old lines)[i].overpaid)
    }

    added = award.amount - lines[at].entitled
    if added <= 0 or not award.covers(lines[at].month) { continue }
    lapsed = lapsing(undo.unlapsed, lines[at], award.amount)
    spec before = lines
    lines[at] = lines[at].with_entitlement(award.amount)
    proof one_line_changes_spare(before, lines, at)
    make_good(edit lines, edit undo, at, added - lapsed)
    lapse_again(edit lines, edit undo.freed, at, lapsed, now)
  }
}

// What was written off for another cause than a lowering.
spec fn other_write_offs(lines: [Line], freed: [Freed]) -> Int {
  lines.sum(line => line.overpaid.written_off) - forgiven(freed)
}

// Whether it's only owed more by what a raise adds beyond the parts of its award that had lapsed.
spec fn Line.revives_nothing_of(self, earlier: Line, unlapsed: [Unlapsed]) -> Bool {
  had_lapsed = min(unlapsed_below(unlapsed, @month, @entitled), earlier.unlapsed)
  @owed() <= earlier.owed() + max(@entitled - earlier.entitled - had_lapsed, 0)
}

spec fn Line.is_raised_from(self, earlier: Line, award: Award) -> Bool {
  @keeps_what_no_raise_changes(earlier)
    and @overpaid.is_left_of(earlier.overpaid)
    and if award.covers(@month) and award.amount > earlier.entitled {
      @entitled == award.amount
        and @paid >= earlier.paid
        and earlier.lapsed <= @lapsed <= earlier.lapsed + earlier.unlapsed
    } else {
      @entitled == earlier.entitled and @paid == earlier.paid and @lapsed == earlier.lapsed
    }
}

spec fn Line.keeps_what_no_raise_changes(self, other: Line) -> Bool {
  @month == other.month
    and @collect_by == other.collect_by
    and @minimum == other.minimum
    and @withheld == other.withheld
    and @credited == other.credited
    and @collected == other.collected
}

// Makes good up to `limit` of the money that a month gave up. The month is paid what's still an
// overpayment, and is owed what was recovered or went elsewhere.
fn make_good(edit lines: List<Line>, edit undo: UndoLog, at: Int, limit: Cents) {
  proved require is_balanced(lines) and 0 <= at < lines.size and limit <= lines[at].owed()

  claim is_balanced(lines) and has_cancelled(lines, old lines, at)
  claim lines[at].paid - (old lines)[at].paid <= limit
  claim other_write_offs(lines, undo.freed) >= other_write_offs(old lines, old undo.freed)

  month = lines[at].month
  gone = undo.freed.filter(money => money.month == month and money.stage is none)

  // Money that's out of a month's reach was freed by an earlier lowering, so it goes last.
  var own = List.filled_by(undo.freed.size, i => i).filter(i => undo.freed[i].month == month)
  own.sort_by(i => undo.freed[i].out_of_reach is not none)
  var left: Int = limit
  for stage in [Stage.undecided, Stage.to_recover, Stage.written_off] {
    for i in own {
      if undo.freed[i].stage != stage { continue }

      // What the month has given up since a write-off is made good before that is.
      newer = if stage == :written_off {
        gone.sum(money => if money.is_newer_than(undo.freed[i]) { money.amount } else { 0 })
      } else {
        0
      }

      left -= cancel(edit lines, edit undo.freed, i, at, max(left - newer, 0))
    }
  }

  own.sort_by(i => (undo.freed[i].stage == :written_off, i))
  for i in own {
    // A trade, like a cancellation, leaves the months balanced.
    invariant is_balanced(lines) and has_cancelled(lines, old lines, at)
    invariant 0 <= left <= limit - (lines[at].paid - (old lines)[at].paid)

    money = Freed { ..undo.freed[i], amount: min(left, undo.freed[i].amount) }
    undo.freed[i].amount -= money.amount
    left -= money.amount
    if money.stage == :written_off { undo.note_left_standing(money) }
    if money.stage is none { trade(edit lines, edit undo.freed, at, money) }
  }
}

// Whether the lines differ only in that overpayments have paid the one at that position.
spec fn has_cancelled(lines: [Line], earlier: [Line], at: Int) -> Bool {
  lines.size == earlier.size and every i, line in lines {
    line.differs_only_in_paid_or_overpaid(earlier[i])
      and line.overpaid.is_left_of(earlier[i].overpaid)
      and if i == at { line.paid >= earlier[i].paid } else { line.paid == earlier[i].paid }
  }
}

// A month's money has gone elsewhere. If another lowering's money could have gone there instead and
// has been written off since, the two change places, and the month is paid with that.
fn trade(edit lines: List<Line>, edit freed: List<Freed>, at: Int, gone: Freed) {
  proved require is_balanced(lines) and 0 <= at < lines.size and gone.amount <= lines[at].owed()

  claim is_balanced(lines) and has_cancelled(lines, old lines, at)
  claim lines[at].paid - (old lines)[at].paid <= gone.amount
  claim other_write_offs(lines, freed) >= other_write_offs(old lines, old freed)

  var left: Int = gone.amount
  for i in 0..freed.size {
    invariant 0 <= left == gone.amount - (lines[at].paid - (old lines)[at].paid)

    if left == 0 { break }
    Freed { month, list, stage, .. } = copy freed[i]
    if stage != :written_off or not (month <= gone.list <= list) { continue }
    if gone.is_newer_than(freed[i]) { continue }
    amount = cancel(edit lines, edit freed, i, at, left)
    add_freed(edit freed, Freed { ..gone, month, stage: none, amount })
    left -= amount
  }
}

// Lapses up to `limit` of what lowering a month took off the lapsed total. Nobody is asked to repay
// money that could have paid it, so an older month's lowering pays what it can, as it would have if
// this month hadn't been lowered too.
fn lapse_again(edit lines: List<Line>, edit freed: List<Freed>, at: Int, limit: Cents, now: Month) {
  proved require is_balanced(lines) and 0 <= at < lines.size and limit <= lines[at].owed()

  claim is_balanced(lines) and lines.size == (old lines).size
  claim other_write_offs(lines, freed) >= other_write_offs(old lines, old freed)
  claim ever_lapsed(lines) == ever_lapsed(old lines)
  claim every i, line in lines { line.keeps_what_lapsing_again_leaves((old lines)[i], i, at) }

  // None of it is left owed.
  claim lines[at].owed() == (old lines)[at].owed() - min(limit, (old lines)[at].unlapsed)
  claim lines[at].paid >= (old lines)[at].paid and lines[at].lapsed >= (old lines)[at].lapsed

  var left = min(limit, lines[at].unlapsed)
  lines[at].unlapsed -= left
  for i in 0..freed.size {
    invariant is_balanced(lines) and lines.size == (old lines).size
    invariant other_write_offs(lines, freed) >= other_write_offs(old lines, old freed)
    invariant left >= 0 and ever_lapsed(lines) + left == ever_lapsed(old lines)
    invariant every j, line in lines { line.keeps_what_lapsing_again_leaves((old lines)[j], j, at) }
    invariant lines[at].paid + left == (old lines)[at].paid + min(limit, (old lines)[at].unlapsed)
    invariant lines[at].paid >= (old lines)[at].paid and lines[at].lapsed == (old lines)[at].lapsed

    if left == 0 or now <= lines[at].collect_by { break }
    from = position(lines, freed[i].month)
    if freed[i].out_of_reach is some(month) and month <= lines[at].month { continue }
    if from >= at or not freed[i].is_to_repay() { continue }
    amount = cancel(edit lines, edit freed, i, at, left)
    spec before = lines
    lines[from].unlapsed += amount
    proof one_line_changes_spare(before, lines, from)
    left -= amount
  }

  spec unlapsed = lines
  lines[at].lapsed += left
  proof one_line_changes_spare(unlapsed, lines, at)
}

// What lapsing the line at `at` again leaves alone of this one, which is at `i`.
spec fn Line.keeps_what_lapsing_again_leaves(self, earlier: Line, i: Int, at: Int) -> Bool {
  @keeps_what_no_raise_changes(earlier)
    and @entitled == earlier.entitled
    and @overpaid.is_left_of(earlier.overpaid)
    and (i == at or (@paid == earlier.paid and @lapsed == earlier.lapsed))
    and (i <= at or @unlapsed == earlier.unlapsed)
}

// Pays the month at `at` up to `limit` of the overpayment `freed[which]`, and returns how much.
fn cancel(
  edit lines: List<Line>,
  edit freed: List<Freed>,
  which: Int,
  at: Int,
  limit: Cents,
) -> Cents {
  proved require is_balanced(lines) and 0 <= at < lines.size and limit <= lines[at].owed()

  claim is_balanced(lines) and has_cancelled(lines, old lines, at)
  claim lines[at].paid - (old lines)[at].paid == result <= limit
  claim other_write_offs(lines, freed) >= other_write_offs(old lines, old freed)
  claim ever_lapsed(lines) == ever_lapsed(old lines)

  money = copy freed[which]
  stage = money.stage else panic("it's an overpayment")
  if stage == :recovered { panic("what was recovered can't be cancelled") }
  list = position(lines, money.list)
  most = payable_by(lines, list, at, min(limit, money.amount))
  spec before = lines
  amount = lines[list].overpaid.draw(stage, most)
  proof one_line_changes_spare(before, lines, list)
  spec between = lines
  lines[at].paid += amount
  proof one_line_changes_spare(between, lines, at)
  freed[which].amount -= amount
  amount
}

// How much of `limit` the money of one month's lists can pay another month. It can only pay a later
// month by freeing the money of later lists that's paying older ones.
fn payable_by(lines: [Line], list: Int, at: Int, limit: Cents) -> Cents {
  require 0 <= list < lines.size and 0 <= at < lines.size
  claim result <= limit
  claim every from in list + 1..at + 1 { result <= lines[from..].sum(line => line.spare()) }

  if at <= list { return limit }
  var most = limit, spare = lines[at + 1..].sum(line => line.spare())
  for from in reverse list + 1..at + 1 {
    invariant spare == lines[from..].sum(line => line.spare()) and most <= limit

    spare += lines[from].spare()
    most = min(most, spare)
  }

  most
}
