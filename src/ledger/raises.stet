// What an award does to the months that it raises.
part of ledger

// Raises the months that the award adds to, and notes that it did.
fn raise_months(edit lines: List<Line>, edit undo: UndoLog, award: Award, now: Month) {
  proved require is_balanced(lines)
  proved require has_each_month_in_order(lines)

  claim is_balanced(lines) and lines.size == (old lines).size
  claim other_write_offs(lines, undo.freed) >= other_write_offs(old lines, old undo.freed)
  claim ever_lapsed(lines, undo) == ever_lapsed(old lines, old undo)
  claim every at, line in lines { line.is_raised_from((old lines)[at], award) }
  claim every at, line in lines { line.revives_nothing_of((old lines)[at], old undo.unlapsed) }
  claim every at, line in old lines {
    lines[at].lapsed <= line.lapsed + unlapsed_in(old undo.unlapsed, line.month)
  }

  (earlier, unlapsed) = (copy lines, copy undo.unlapsed)
  var to_lapse = take_reached(edit undo.unlapsed, lines, award)
  raise_each(edit lines, edit undo, edit to_lapse, award, now)
  undo.note_unlapsed(lines, to_lapse, unlowered: lines)
  note_raise(edit undo.raises, lines, earlier, unlapsed)
}

// Each month first undoes what its lowerings did, and the rest of its raise is owed. `to_lapse` has
// what each is to lapse again, and is left with what has to wait for another raise.
fn raise_each(
  edit lines: List<Line>,
  edit undo: UndoLog,
  edit to_lapse: List<Cents>,
  award: Award,
  now: Month,
) {
  proved require is_balanced(lines) and to_lapse.size == lines.size

  claim is_balanced(lines) and lines.size == (old lines).size
  claim other_write_offs(lines, undo.freed) >= other_write_offs(old lines, old undo.freed)
  claim total_lapsed(lines) + to_lapse.sum() == total_lapsed(old lines) + (old to_lapse).sum()
  claim every at, line in lines { line.is_raised_from((old lines)[at], award) }
  claim every at, line in lines { line.has_lapsed_again((old to_lapse)[at], (old lines)[at]) }

  for at in 0..lines.size {
    invariant is_balanced(lines) and lines.size == (old lines).size == to_lapse.size
    invariant other_write_offs(lines, undo.freed) >= other_write_offs(old lines, old undo.freed)
    invariant total_lapsed(lines) + to_lapse.sum() == total_lapsed(old lines) + (old to_lapse).sum()
    invariant every i in 0..at { lines[i].is_raised_from((old lines)[i], award) }
    invariant every i in 0..at { lines[i].has_lapsed_again((old to_lapse)[i], (old lines)[i]) }
    invariant every i in at..lines.size { to_lapse[i] == (old to_lapse)[i] }
    invariant every i in at..lines.size {
      lines[i].differs_only_in_overpaid((old lines)[i])
        and lines[i].overpaid.is_left_of((old lines)[i].overpaid)
    }

    if award.amount_for(lines[at]) <= lines[at].entitled { continue }
    raise_month(edit lines, edit undo, edit to_lapse, at, award, now)
  }
}

fn raise_month(
  edit lines: List<Line>,
  edit undo: UndoLog,
  edit to_lapse: List<Cents>,
  at: Int,
  award: Award,
  now: Month,
) {
  proved require is_balanced(lines) and 0 <= at < lines.size and to_lapse.size == lines.size
  proved require award.amount_for(lines[at]) > lines[at].entitled

  claim is_balanced(lines) and has_changed_only_month(lines, old lines, at)
  claim other_write_offs(lines, undo.freed) >= other_write_offs(old lines, old undo.freed)
  claim total_lapsed(lines) + to_lapse.sum() == total_lapsed(old lines) + (old to_lapse).sum()
  claim to_lapse.size == lines.size
    and every i in at + 1..lines.size { to_lapse[i] == (old to_lapse)[i] }
  claim lines[at].is_raised_from((old lines)[at], award)
  claim lines[at].has_lapsed_again((old to_lapse)[at], (old lines)[at])

  added = award.amount - lines[at].entitled
  lapsed = min(to_lapse[at], added)
  spec before = lines
  lines[at] = lines[at].with_entitlement(award.amount)
  proof one_line_changes_spare(before, lines, at)
  make_good(edit lines, edit undo, at, added - lapsed)
  prove total_lapsed(lines) == total_lapsed(before)
  lapse_again(edit lines, edit undo.freed, edit to_lapse, at, lapsed, now)
}

// Whether no more than `amount` has lapsed since `earlier`, and none of that amount has become
// owed.
spec fn Line.has_lapsed_again(self, amount: Int, earlier: Line) -> Bool {
  @lapsed <= earlier.lapsed + amount
    and @owed() <= earlier.owed() + max(@entitled - earlier.entitled - amount, 0)
}

// What was written off for another cause than a lowering.
spec fn other_write_offs(lines: [Line], freed: [Freed]) -> Int {
  lines.sum(line => line.overpaid.written_off) - forgiven(freed)
}

// Whether it's only owed more by what a raise adds beyond the parts of its award that had lapsed.
spec fn Line.revives_nothing_of(self, earlier: Line, unlapsed: [Unlapsed]) -> Bool {
  had_lapsed = unlapsed_below(unlapsed, @month, @entitled)
  @owed() <= earlier.owed() + max(@entitled - earlier.entitled - had_lapsed, 0)
}

spec fn Line.is_raised_from(self, earlier: Line, award: Award) -> Bool {
  @keeps_what_no_raise_changes(earlier)
    and @overpaid.is_left_of(earlier.overpaid)
    and if award.covers(@month) and award.amount > earlier.entitled {
      @entitled == award.amount and @paid >= earlier.paid and @lapsed >= earlier.lapsed
    } else {
      @entitled == earlier.entitled and @paid == earlier.paid and @lapsed == earlier.lapsed
    }
}

spec fn Line.keeps_what_no_raise_changes(self, other: Line) -> Bool {
  @month == other.month
    and @collect_by == other.collect_by
    and @minimum == other.minimum
    and @withheld == other.withheld
    and @credited == other.credited
    and @collected == other.collected
}

// Makes good up to `limit` of the money that a month gave up. The month is paid what's still an
// overpayment, and is owed what was recovered or went elsewhere.
fn make_good(edit lines: List<Line>, edit undo: UndoLog, at: Int, limit: Cents) {
  proved require is_balanced(lines) and 0 <= at < lines.size and limit <= lines[at].owed()

  claim is_balanced(lines) and has_cancelled(lines, old lines, at)
  claim lines[at].paid - (old lines)[at].paid <= limit
  claim other_write_offs(lines, undo.freed) >= other_write_offs(old lines, old undo.freed)

  month = lines[at].month
  gone = undo.freed.filter(money => money.month == month and money.stage is none)

  // Money that's out of a month's reach was freed by an earlier lowering, so it goes last.
  var own = List.filled_by(undo.freed.size, i => i).filter(i => undo.freed[i].month == month)
  own.sort_by(i => undo.freed[i].out_of_reach is not none)
  var left: Int = limit
  for stage in [Stage.undecided, Stage.to_recover, Stage.written_off] {
    for i in own {
      if undo.freed[i].stage != stage { continue }

      // What the month has given up since a write-off is made good before that is.
      newer = if stage == :written_off {
        gone.sum(money => if money.is_newer_than(undo.freed[i]) { money.amount } else { 0 })
      } else {
        0
      }

      left -= cancel(edit lines, edit undo.freed, i, at, max(left - newer, 0))
    }
  }

  own.sort_by(i => (undo.freed[i].stage == :written_off, i))
  for i in own {
    // A trade, like a cancellation, leaves the months balanced.
    invariant is_balanced(lines) and has_cancelled(lines, old lines, at)
    invariant 0 <= left <= limit - (lines[at].paid - (old lines)[at].paid)

    money = Freed { ..undo.freed[i], amount: min(left, undo.freed[i].amount) }
    undo.freed[i].amount -= money.amount
    left -= money.amount
    if money.stage == :written_off { undo.note_left_standing(money) }
    if money.stage is none { trade(edit lines, edit undo.freed, at, money) }
  }
}

// Whether the lines differ only in that overpayments have paid the one at that position.
spec fn has_cancelled(lines: [Line], earlier: [Line], at: Int) -> Bool {
  lines.size == earlier.size and every i, line in lines {
    line.differs_only_in_paid_or_overpaid(earlier[i])
      and line.overpaid.is_left_of(earlier[i].overpaid)
      and if i == at { line.paid >= earlier[i].paid } else { line.paid == earlier[i].paid }
  }
}

// A month's money has gone elsewhere. If another lowering's money could have gone there instead and
// has been written off since, the two change places, and the month is paid with that.
fn trade(edit lines: List<Line>, edit freed: List<Freed>, at: Int, gone: Freed) {
  proved require is_balanced(lines) and 0 <= at < lines.size and gone.amount <= lines[at].owed()

  claim is_balanced(lines) and has_cancelled(lines, old lines, at)
  claim lines[at].paid - (old lines)[at].paid <= gone.amount
  claim other_write_offs(lines, freed) >= other_write_offs(old lines, old freed)

  var left: Int = gone.amount
  for i in 0..freed.size {
    invariant 0 <= left == gone.amount - (lines[at].paid - (old lines)[at].paid)

    if left == 0 { break }
    Freed { month, list, stage, .. } = copy freed[i]
    if stage != :written_off or not (month <= gone.list <= list) { continue }
    if gone.is_newer_than(freed[i]) { continue }
    amount = cancel(edit lines, edit freed, i, at, left)
    add_freed(edit freed, Freed { ..gone, month, stage: none, amount })
    left -= amount
  }
}

// Lapses that much of a month's `to_lapse`. Nobody is asked to repay money that could have paid it,
// so an older month's lowering pays what it can, as it would have if this month hadn't been lowered
// too. That part is then the older month's to lapse.
fn lapse_again(
  edit lines: List<Line>,
  edit freed: List<Freed>,
  edit to_lapse: List<Cents>,
  at: Int,
  amount: Cents,
  now: Month,
) {
  proved require is_balanced(lines) and 0 <= at < lines.size and amount <= lines[at].owed()
  proved require to_lapse.size == lines.size

  claim is_balanced(lines) and has_changed_only_month(lines, old lines, at)
  claim other_write_offs(lines, freed) >= other_write_offs(old lines, old freed)
  claim total_lapsed(lines) + to_lapse.sum() == total_lapsed(old lines) + (old to_lapse).sum()
  claim to_lapse.size == lines.size
    and every i in at + 1..lines.size { to_lapse[i] == (old to_lapse)[i] }

  // None of it is left owed.
  claim lines[at].owed() == (old lines)[at].owed() - amount
  claim lines[at].entitled == (old lines)[at].entitled
  claim lines[at].paid >= (old lines)[at].paid and lines[at].lapsed >= (old lines)[at].lapsed

  var left: Int = amount
  to_lapse[at] -= amount
  for i in 0..freed.size {
    invariant is_balanced(lines) and has_cancelled(lines, old lines, at)
    invariant other_write_offs(lines, freed) >= other_write_offs(old lines, old freed)
    invariant 0 <= left == amount - (lines[at].paid - (old lines)[at].paid)
    invariant to_lapse.sum() + left == (old to_lapse).sum()
    invariant to_lapse.size == lines.size
      and every j in at + 1..lines.size { to_lapse[j] == (old to_lapse)[j] }

    if left == 0 or now <= lines[at].collect_by { break }
    from = position(lines, freed[i].month)
    if freed[i].out_of_reach is some(month) and month <= lines[at].month { continue }
    if from >= at or not freed[i].is_to_repay() { continue }
    paid = cancel(edit lines, edit freed, i, at, left)
    to_lapse[from] += paid
    left -= paid
  }

  prove total_lapsed(lines) == total_lapsed(old lines)
  spec before = lines
  lines[at].lapsed += left
  proof one_line_changes_spare(before, lines, at)
}

// Whether no line but the one at `at` has been raised, paid or lapsed. Any may have less overpaid.
spec fn has_changed_only_month(lines: [Line], earlier: [Line], at: Int) -> Bool {
  lines.size == earlier.size and every i, line in lines {
    line.keeps_what_no_raise_changes(earlier[i])
      and line.overpaid.is_left_of(earlier[i].overpaid)
      and (i == at or line.differs_only_in_overpaid(earlier[i]))
  }
}

// Pays the month at `at` up to `limit` of the overpayment `freed[which]`, and returns how much.
fn cancel(
  edit lines: List<Line>,
  edit freed: List<Freed>,
  which: Int,
  at: Int,
  limit: Cents,
) -> Cents {
  proved require is_balanced(lines) and 0 <= at < lines.size and limit <= lines[at].owed()

  claim is_balanced(lines) and has_cancelled(lines, old lines, at)
  claim lines[at].paid - (old lines)[at].paid == result <= limit
  claim other_write_offs(lines, freed) >= other_write_offs(old lines, old freed)

  money = copy freed[which]
  stage = money.stage else panic("it's an overpayment")
  if stage == :recovered { panic("what was recovered can't be cancelled") }
  list = position(lines, money.list)
  most = payable_by(lines, list, at, min(limit, money.amount))
  spec before = lines
  amount = lines[list].overpaid.draw(stage, most)
  proof one_line_changes_spare(before, lines, list)
  spec between = lines
  lines[at].paid += amount
  proof one_line_changes_spare(between, lines, at)
  freed[which].amount -= amount
  amount
}

// How much of `limit` the money of one month's lists can pay another month. It can only pay a later
// month by freeing the money of later lists that's paying older ones.
fn payable_by(lines: [Line], list: Int, at: Int, limit: Cents) -> Cents {
  require 0 <= list < lines.size and 0 <= at < lines.size
  claim result <= limit
  claim every from in list + 1..at + 1 { result <= lines[from..].sum(line => line.spare()) }

  if at <= list { return limit }
  var most = limit, spare = lines[at + 1..].sum(line => line.spare())
  for from in reverse list + 1..at + 1 {
    invariant spare == lines[from..].sum(line => line.spare()) and most <= limit

    spare += lines[from].spare()
    most = min(most, spare)
  }

  most
}
