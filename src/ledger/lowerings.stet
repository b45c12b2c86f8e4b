// What an award does to the months that it lowers.
part of ledger

// What one step of a lowering must leave of a month.
data Floor { entitled: Amount, lapsed: Cents = 0 }

// Lowers the months that the award takes from. It takes back one raise at a time, from the latest,
// and then what was there before them.
fn lower_in_steps(
  edit lines: List<Line>,
  edit undo: UndoLog,
  raises: [Raise],
  award: Award,
  now: Month,
) {
  proved require is_balanced(lines)
  proved require every line in lines { line.entitled >= award.amount_for(line) }

  claim is_balanced(lines) and is_lowered_from(lines, old lines)
  claim ever_lapsed(lines, undo) == ever_lapsed(old lines, old undo)
  claim every at, line in old lines { lines[at].entitled == award.amount_for(line) }

  for raise in reverse raises {
    invariant is_balanced(lines) and is_lowered_from(lines, old lines)
    invariant ever_lapsed(lines, undo) == ever_lapsed(old lines, old undo)
    invariant every at, line in old lines { lines[at].entitled >= award.amount_for(line) }

    floors = lines.map(line => raise.floor(line, award))
    if floors.sum(floor => floor.entitled) == lines.sum(line => line.entitled) { continue }
    lower_months(edit lines, edit undo, floors, now)
  }

  floors = lines.map(line => Floor { entitled: award.amount_for(line) })
  lower_months(edit lines, edit undo, floors, now)
}

// What a lowered month can't keep of its payments is overpaid, unless it pays a month that's past
// its date. What it can't spare of its instalment is left to recover from other months.
fn lower_months(edit lines: List<Line>, edit undo: UndoLog, floors: [Floor], now: Month) {
  proved require is_balanced(lines)
  proved require floors.size == lines.size
  proved require every at, line in lines { floors[at].entitled <= line.entitled }

  claim is_balanced(lines) and is_lowered_from(lines, old lines)
  claim ever_lapsed(lines, undo) == ever_lapsed(old lines, old undo)
  claim every at, line in old lines {
    lines[at].has_caught_up_from(line.with_entitlement(floors[at].entitled, floors[at].lapsed))
  }

  claim every at, line in lines { line.entitled == floors[at].entitled }

  // What has to stay lapsed does, so far as its month has room for it.
  claim every at, line in lines {
    line.lapsed >= min(min((old lines)[at].lapsed, floors[at].lapsed), line.payable())
  }

  earlier = copy lines
  var given_back = 0
  for at, edit line in lines {
    invariant given_back + lines.sum(each => each.withheld) == earlier.sum(each => each.withheld)

    changed = line.with_entitlement(floors[at].entitled, floors[at].lapsed)
    given_back += line.withheld - changed.withheld
    line = changed
  }

  prove every at, line in lines {
    line.entitled < earlier[at].entitled
      or (line.spare() == earlier[at].spare() and line.lapsed == earlier[at].lapsed)
  }

  lowered = copy lines
  pay_past_months(edit lines, earlier, floors, now)
  prove lines.sum(line => line.collected) == earlier.sum(line => line.collected)
  prove every stage: Stage { total_at(lines, stage) == total_at(earlier, stage) }
  spec passed_on = lines
  prove every at, line in passed_on { line.has_caught_up_from(lowered[at]) }
  prove lines.sum(line => line.withheld) + given_back == earlier.sum(line => line.withheld)
  mark_overpaid(edit lines, :undecided)
  undo.note_lowering(lines, earlier, lowered)
  prove total_at(lines, :recovered) == total_at(earlier, :recovered)
  prove total_at(lines, :to_recover) == total_at(earlier, :to_recover)
  move_overpaid(edit lines, given_back, from: :recovered, to: :to_recover)
  prove every at, line in lines { line.has_caught_up_from(lowered[at]) }
}

// What any number of lowerings can have done since `earlier`.
spec fn is_lowered_from(lines: [Line], earlier: [Line]) -> Bool {
  lines.size == earlier.size
    and lines.sum(line => line.collected) == earlier.sum(line => line.collected)
    and total_at(lines, :written_off) == total_at(earlier, :written_off)
    and total_at(lines, :to_recover) + total_at(lines, :recovered)
      == total_at(earlier, :to_recover) + total_at(earlier, :recovered)
    and every at, line in lines { line.is_lowered_from(earlier[at]) }
    and if every at, line in earlier { lines[at].entitled == line.entitled } {
      every at, line in earlier { lines[at].lapsed == line.lapsed }
    }
}

spec fn Line.is_lowered_from(self, earlier: Line) -> Bool {
  @month == earlier.month
    and @collect_by == earlier.collect_by
    and @credited == earlier.credited
    and @minimum == earlier.minimum
    and @entitled <= earlier.entitled
    and @owed() <= earlier.owed()
    and @withheld <= earlier.withheld
    and @lapsed <= earlier.lapsed
    and (@entitled < earlier.entitled
      or (@withheld == earlier.withheld and @paid + @lapsed >= earlier.paid + earlier.lapsed))
}

// Passes the money that months have given up since `earlier` on to later months that are past their
// date, whether they've lapsed or are held. Its lists would have paid those if the award had been
// right at the time. In a month that's back on the lists, it only pays what lapsed of a rejected
// payment's credit.
fn pay_past_months(edit lines: List<Line>, earlier: [Line], floors: [Floor], now: Month) {
  proved require lines.size == earlier.size
  proved require every at in 0..earlier.size { earlier[at..].sum(line => line.spare()) >= 0 }
  proved require every at, line in lines { line.spare() >= earlier[at].spare() }

  claim lines.size == (old lines).size
  claim every at, line in lines {
    line.has_caught_up_from((old lines)[at]) and line.overpaid == (old lines)[at].overpaid
  }

  claim every at in 0..lines.size { lines[at..].sum(line => line.spare()) >= 0 }
  claim if every at, line in old lines { line.spare() == earlier[at].spare() } {
    lines == old lines
  }

  var freed = 0

  // What the lists from this line's month on had paid to older months.
  var from_later_lists = earlier.sum(line => line.spare())
  for at in 0..lines.size {
    invariant lines.size == (old lines).size and lines[at..] == (old lines)[at..]
    invariant from_later_lists == earlier[at..].sum(line => line.spare())
    invariant freed >= 0
    invariant if every i, line in old lines { line.spare() == earlier[i].spare() } {
      freed == 0 and lines == old lines
    }

    invariant every i in 0..at {
      lines[i..].sum(line => line.spare())
        >= freed + (old lines)[at..].sum(line => line.spare()) - from_later_lists
    }

    line = lines[at]
    freed = min(freed, from_later_lists) + (line.spare() - earlier[at].spare())
    from_later_lists -= earlier[at].spare()
    may_unlapse = max(line.lapsed - floors[at].lapsed, 0)
    lapsed_credit = min(may_unlapse, max(line.lapsed - (line.entitled - line.withheld), 0))
    amount =
      min(freed, if line.collect_by < now { may_unlapse + line.owed() } else { lapsed_credit })
    spec before = lines
    lapsed = line.lapsed - min(amount, may_unlapse)
    lines[at] = Line { ..line, paid: line.paid + amount, lapsed }
    freed -= amount
    proof one_line_changes_spare(before, lines, at)
  }
}
