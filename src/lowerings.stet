// What lowering an award did to an account, which is kept so that a raise can undo it.
part of ledger

// Money that a month gave up when its award was lowered, and that no raise has made good. If it
// paid what had lapsed, it's in the month's `unlapsed` instead.
pub data Freed {
  month: Month,
  list: Month,    // The month of the lists whose overpayment it is, or was.
  stage: Stage?,  // It's none if it has paid another month, or a rejection has cancelled it.
  amount: Cents,

  // The number of its write-off, or else of the first since it was freed, if there has been one.
  write_off: Size? = 0,

  // The first month that it can't pay, since it was left over while that one had lapsed.
  out_of_reach: Month? = none,
}

fn Freed.is_to_repay(self) -> Bool { @stage is some(:undecided | :to_recover) }

// Whether it was freed after that money was written off.
fn Freed.is_newer_than(self, written_off: Freed) -> Bool {
  (@write_off else return true) > (written_off.write_off else panic("it was written off"))
}

fn position(lines: [Line], month: Month) -> Int { Int(month - lines[0].month) }

// The part of it that was written off.
spec fn forgiven(freed: [Freed]) -> Int {
  freed.sum(money => if money.stage == :written_off { money.amount } else { 0 })
}

// What has lapsed, and what will lapse again if every lowered award is put back.
spec fn ever_lapsed(lines: [Line]) -> Int { lines.sum(line => line.lapsed + line.unlapsed) }

fn note(edit freed: List<Freed>, money: Freed) {
  claim money.stage is not none or forgiven(freed) == forgiven(old freed)

  if money.amount == 0 { return }
  same = freed.find_where(each => Freed { ..each, amount: money.amount } == money)
  if same is some(at) { freed[at].amount += money.amount } else { freed.push(money) }
}

// Notes where the money went that months have given up since `earlier`. `lowered` has the lines as
// they were before any of it was passed on.
fn note_lowering(
  edit lines: List<Line>,
  edit freed: List<Freed>,
  earlier: [Line],
  lowered: [Line],
) {
  claim ever_lapsed(lines) == ever_lapsed(old lines) and lines.size == (old lines).size
  claim every at, line in lines { line == Line { ..(old lines)[at], unlapsed: line.unlapsed } }

  var given_up = List.filled_by(lines.size, at => earlier[at].paid - lowered[at].paid)
  for at in 0..lines.size {
    var unlapsed = lowered[at].lapsed - lines[at].lapsed
    var held = lines[at].paid - lowered[at].paid - unlapsed

    // The latest months' money is from the latest lists, so that's what paid this one.
    for from in reverse 0..at {
      if unlapsed + held == 0 { break }
      moved = min(unlapsed, given_up[from])
      lines[at].unlapsed -= moved
      lines[from].unlapsed += moved
      unlapsed -= moved

      amount = min(held, given_up[from] - moved)
      note(edit freed, Freed {
        month: lines[from].month,
        list: lines[at].month,
        stage: none,
        amount,
        write_off: none,
      })

      held -= amount
      given_up[from] -= moved + amount
    }
  }

  note_out_of_reach(edit freed, lines, earlier)
  _ = note_overpaid(edit freed, lines, earlier, given_up, first: 0)
}

// If money that was freed before could have paid what this lowering takes off the lapsed total, it
// would have.
fn note_out_of_reach(edit freed: List<Freed>, lines: [Line], earlier: [Line]) {
  unlapsed = lines.filter(line => line.unlapsed > earlier[position(earlier, line.month)].unlapsed)
  for edit money in freed {
    month = unlapsed.first_where(line => line.month > money.month)?.month else continue
    money.out_of_reach = min(month, money.out_of_reach else month)
  }
}

// `offered` has the most that each month has been entitled to since the list was issued. What the
// list overpays of a month that has been lowered from that is the lowering's doing, as it would be
// if the upload had come first.
fn note_late_payment(
  edit freed: List<Freed>,
  lines: [Line],
  earlier: [Line],
  list_month: Month,
  offered: [Amount],
) {
  var limits =
    List.filled_by(lines.size, at => offered[at] - lines[at].entitled - lines[at].unlapsed)
  for money in freed {
    if money.stage is not none { limits[position(lines, money.month)] -= money.amount }
  }

  // A month that's too old for the list comes last. Its money may have paid one that's on it.
  first = lines.count(line => line.collect_by < list_month)
  var noted = note_overpaid(edit freed, lines, earlier, limits, first)

  // This payment has taken the place of what those months' money had paid elsewhere.
  for edit money in freed {
    if money.stage is not none { continue }
    at = position(lines, money.month)
    amount = min(money.amount, noted[at])
    money.amount -= amount
    noted[at] -= amount
  }

  if freed.any(money => money.list < money.month) { pair_in_order(edit freed) }
}

// Gives the oldest months the oldest lists' overpayments, as if they had been uploaded in order.
fn pair_in_order(edit freed: List<Freed>) {
  overpaid = freed.filter(money => money.stage is not none and money.amount > 0)
  freed.retain(money => money.stage is none)
  var months = overpaid.sorted_by(money => Int(money.month)), at = 0
  for money in overpaid.sorted_by(each => (Int(each.list), Int(each.month))) {
    var left: Int = money.amount
    while left > 0 {
      amount = min(left, months[at].amount)
      note(edit freed, Freed { ..money, month: months[at].month, amount })
      left -= amount
      months[at].amount -= amount
      if months[at].amount == 0 { at += 1 }
    }
  }
}

// Puts what has been overpaid since `earlier` down to the months from `first` on, and then to those
// before it, each up to its limit. Returns how much that was for each.
fn note_overpaid(
  edit freed: List<Freed>,
  lines: [Line],
  earlier: [Line],
  limits: [Int],
  first: Int,
) -> List<Int> {
  var noted = List.filled(lines.size, 0)
  for at, line in lines {
    var left = line.overpaid.undecided - earlier[at].overpaid.undecided, reach = left
    for step in 0..lines.size {
      if left == 0 { break }
      from = (first + step) % lines.size
      if from > at and reach > 0 { reach = min(reach, paying_older_months(lines, freed, from)) }
      amount = min(if from > at { min(left, reach) } else { left }, limits[from] - noted[from])
      if amount <= 0 { continue }
      note(edit freed, Freed {
        month: lines[from].month,
        list: line.month,
        stage: :undecided,
        amount,
        write_off: none,
      })

      noted[from] += amount
      left -= amount
      if from > at { reach -= amount }
    }
  }

  noted
}

// What the lists from that month on would be paying to older months, if no award had been lowered.
// An older list's money can only reach that month by freeing this.
fn paying_older_months(lines: [Line], freed: [Freed], from: Int) -> Int {
  month = lines[from].month
  var amount = lines[from..].sum(line => line.spare())
  for money in freed {
    if money.stage is none { continue }
    if money.list >= month { amount += money.amount }
    if money.month >= month { amount -= money.amount }
  }

  amount
}

fn note_decision(edit freed: List<Freed>, stage: Stage, write_off: Size? = none) {
  for edit money in freed {
    if money.stage == :undecided { money = Freed { ..money, stage, write_off } }
    money.write_off = money.write_off else write_off
  }
}

// Brings `freed` up to date with the overpayments that are left. Those with another cause count as
// cancelled first, since they would have been if no award were lowered. If a payment has just
// been rejected, `reached` has what's left of the write-offs that it could cancel.
fn follow_up(edit freed: List<Freed>, lines: [Line], take reached: List<WrittenOff>) {
  var unclaimed = lines.map(line => line.overpaid), missing = List<Freed>()
  for edit money in freed {
    stage = money.stage else continue
    found = if stage == :written_off {
      at = reached.find_where(part => part.number == money.write_off and part.list == money.list)
        else continue
      reached[at].draw(money.amount)
    } else {
      unclaimed[position(lines, money.list)].draw(stage, money.amount)
    }

    if found < money.amount {
      missing.push(Freed { ..money, amount: money.amount - found })
    }

    money.amount = found
  }

  freed.retain(money => money.amount > 0)
  for money in missing {
    var left = money.amount
    for stage in Stage.all {
      for at, line in lines {
        if not money.may_be(line.month, stage) { continue }
        amount = unclaimed[at].draw(stage, left)
        note(edit freed, Freed { ..money, list: line.month, stage, amount })
        left -= amount
      }
    }

    // The rejection would have cancelled these if this money hadn't been there.
    for edit part in reached {
      amount = part.draw(left)
      note(edit freed, Freed {
        ..money,
        list: part.list,
        stage: :written_off,
        amount,
        write_off: part.number,
      })

      left -= amount
    }

    note(edit freed, Freed { ..money, stage: none, amount: left })
  }
}

// Takes up to `limit` from that stage, and returns how much that was.
fn Overpaid.draw(edit self, stage: Stage, limit: Cents) -> Cents {
  amount = min(limit, @at(stage))
  self = @with_amount(stage, @at(stage) - amount)
  amount
}

// Whether that overpayment may be this money, or else was only spared because this was cancelled.
fn Freed.may_be(self, list: Month, stage: Stage) -> Bool {
  match stage {
    :undecided => list >= @list and @stage == :undecided
    :to_recover => list >= @list and @stage != :written_off
    :recovered => list >= @list and (@stage == :to_recover or @stage == :recovered)
    :written_off => false
  }
}

// Whether the lines differ only in that overpayments have paid the one at that position.
spec fn has_cancelled(lines: [Line], earlier: [Line], at: Int) -> Bool {
  lines.size == earlier.size and every i, line in lines {
    line.has_terms_of(earlier[i])
      and line.overpaid.is_left_of(earlier[i].overpaid)
      and if i == at { line.paid >= earlier[i].paid } else { line.paid == earlier[i].paid }
  }
}

spec fn Overpaid.is_left_of(self, earlier: Overpaid) -> Bool {
  @to_recover <= earlier.to_recover
    and @recovered == earlier.recovered
    and @written_off <= earlier.written_off
}

// What was written off for another cause than a lowering.
spec fn other_write_offs(lines: [Line], freed: [Freed]) -> Int {
  lines.sum(line => line.overpaid.written_off) - forgiven(freed)
}

// Raises the months that the award adds to. Each first undoes what its lowerings did, and the rest
// is owed.
fn raise_months(
  edit lines: List<Line>,
  edit freed: List<Freed>,
  edit write_offs: List<WrittenOff>,
  unlapsed: [Unlapsed],
  award: Award,
  now: Month,
) {
  proved require is_balanced(lines)

  claim is_balanced(lines) and lines.size == (old lines).size
  claim other_write_offs(lines, freed) >= other_write_offs(old lines, old freed)
  claim ever_lapsed(lines) == ever_lapsed(old lines)
  claim every at, line in lines { line.is_raised_from((old lines)[at], award) }
  claim every at, line in lines { line.revives_nothing_of((old lines)[at], unlapsed) }

  for at in 0..lines.size {
    invariant is_balanced(lines) and lines.size == (old lines).size
    invariant other_write_offs(lines, freed) >= other_write_offs(old lines, old freed)
    invariant ever_lapsed(lines) == ever_lapsed(old lines)
    invariant every i in 0..at { lines[i].is_raised_from((old lines)[i], award) }
    invariant every i in 0..at { lines[i].revives_nothing_of((old lines)[i], unlapsed) }
    invariant every i in at..lines.size {
      lines[i].has_grant_of((old lines)[i])
        and lines[i].overpaid.is_left_of((old lines)[i].overpaid)
    }

    added = award.amount - lines[at].entitled
    if added <= 0 or not award.covers(lines[at].month) { continue }
    lapsed = lapsing(unlapsed, lines[at], award.amount)
    spec before = lines
    lines[at] = lines[at].with_entitlement(award.amount)
    proof one_line_changes_spare(before, lines, at)
    make_good(edit lines, edit freed, edit write_offs, at, added - lapsed)
    lapse_again(edit lines, edit freed, edit write_offs, at, lapsed, now)
  }
}

// Whether it's only owed more by what a raise adds beyond the parts of its award that had lapsed.
spec fn Line.revives_nothing_of(self, earlier: Line, unlapsed: [Unlapsed]) -> Bool {
  had_lapsed = min(unlapsed_below(unlapsed, @month, @entitled), earlier.unlapsed)
  @owed() <= earlier.owed() + max(@entitled - earlier.entitled - had_lapsed, 0)
}

spec fn Line.is_raised_from(self, earlier: Line, award: Award) -> Bool {
  @has_history_of(earlier)
    and @overpaid.is_left_of(earlier.overpaid)
    and if award.covers(@month) and award.amount > earlier.entitled {
      @entitled == award.amount
        and @paid >= earlier.paid
        and earlier.lapsed <= @lapsed <= earlier.lapsed + earlier.unlapsed
    } else {
      @entitled == earlier.entitled and @paid == earlier.paid and @lapsed == earlier.lapsed
    }
}

// Whether they have the same in all that a raise leaves alone.
spec fn Line.has_history_of(self, other: Line) -> Bool {
  @month == other.month
    and @collect_by == other.collect_by
    and @minimum == other.minimum
    and @withheld == other.withheld
    and @credited == other.credited
    and @collected == other.collected
}

// Makes good up to `limit` of the money that a month gave up. The month is paid what's still an
// overpayment, and is owed what was recovered or went elsewhere.
fn make_good(
  edit lines: List<Line>,
  edit freed: List<Freed>,
  edit write_offs: List<WrittenOff>,
  at: Int,
  limit: Cents,
) {
  proved require is_balanced(lines) and 0 <= at < lines.size and limit <= lines[at].owed()

  claim is_balanced(lines) and has_cancelled(lines, old lines, at)
  claim lines[at].paid - (old lines)[at].paid <= limit
  claim other_write_offs(lines, freed) >= other_write_offs(old lines, old freed)

  month = lines[at].month
  gone = freed.filter(money => money.month == month and money.stage is none)

  // Money that's out of a month's reach was freed by an earlier lowering, so it goes last.
  var own = List.filled_by(freed.size, i => i).filter(i => freed[i].month == month)
  own.sort_by(i => freed[i].out_of_reach is not none)
  var left: Int = limit
  for stage in [Stage.undecided, Stage.to_recover, Stage.written_off] {
    for i in own {
      if freed[i].stage != stage { continue }

      // What the month has given up since a write-off is made good before that is.
      newer = if stage == :written_off {
        gone.sum(money => if money.is_newer_than(freed[i]) { money.amount } else { 0 })
      } else {
        0
      }

      left -= cancel(edit lines, edit freed, edit write_offs, i, at, max(left - newer, 0))
    }
  }

  own.sort_by(i => (freed[i].stage == :written_off, i))
  for i in own {
    // A trade, like a cancellation, leaves the months balanced.
    invariant is_balanced(lines) and has_cancelled(lines, old lines, at)
    invariant 0 <= left <= limit - (lines[at].paid - (old lines)[at].paid)

    money = Freed { ..freed[i], amount: min(left, freed[i].amount) }
    freed[i].amount -= money.amount
    left -= money.amount
    if money.stage is none { trade(edit lines, edit freed, edit write_offs, at, money) }
  }
}

// A month's money has gone elsewhere. If another lowering's money could have gone there instead and
// has been written off since, the two change places, and the month is paid with that.
fn trade(
  edit lines: List<Line>,
  edit freed: List<Freed>,
  edit write_offs: List<WrittenOff>,
  at: Int,
  gone: Freed,
) {
  proved require is_balanced(lines) and 0 <= at < lines.size and gone.amount <= lines[at].owed()

  claim is_balanced(lines) and has_cancelled(lines, old lines, at)
  claim lines[at].paid - (old lines)[at].paid <= gone.amount
  claim other_write_offs(lines, freed) >= other_write_offs(old lines, old freed)

  var left: Int = gone.amount
  for i in 0..freed.size {
    invariant 0 <= left == gone.amount - (lines[at].paid - (old lines)[at].paid)

    if left == 0 { break }
    Freed { month, list, stage, .. } = copy freed[i]
    if stage != :written_off or not (month <= gone.list <= list) { continue }
    if gone.is_newer_than(freed[i]) { continue }
    amount = cancel(edit lines, edit freed, edit write_offs, i, at, left)
    note(edit freed, Freed { ..gone, month, stage: none, amount })
    left -= amount
  }
}

// Lapses up to `limit` of what lowering a month took off the lapsed total. Nobody is asked to repay
// money that could have paid it, so an older month's lowering pays what it can, as it would have if
// this month hadn't been lowered too.
fn lapse_again(
  edit lines: List<Line>,
  edit freed: List<Freed>,
  edit write_offs: List<WrittenOff>,
  at: Int,
  limit: Cents,
  now: Month,
) {
  proved require is_balanced(lines) and 0 <= at < lines.size and limit <= lines[at].owed()

  claim is_balanced(lines) and lines.size == (old lines).size
  claim other_write_offs(lines, freed) >= other_write_offs(old lines, old freed)
  claim ever_lapsed(lines) == ever_lapsed(old lines)
  claim every i, line in lines { line.is_beside((old lines)[i], i, at) }

  // None of it is left owed.
  claim lines[at].owed() == (old lines)[at].owed() - min(limit, (old lines)[at].unlapsed)
  claim lines[at].paid >= (old lines)[at].paid and lines[at].lapsed >= (old lines)[at].lapsed

  var left = min(limit, lines[at].unlapsed)
  lines[at].unlapsed -= left
  for i in 0..freed.size {
    invariant is_balanced(lines) and lines.size == (old lines).size
    invariant other_write_offs(lines, freed) >= other_write_offs(old lines, old freed)
    invariant left >= 0 and ever_lapsed(lines) + left == ever_lapsed(old lines)
    invariant every j, line in lines { line.is_beside((old lines)[j], j, at) }
    invariant lines[at].paid + left == (old lines)[at].paid + min(limit, (old lines)[at].unlapsed)
    invariant lines[at].paid >= (old lines)[at].paid and lines[at].lapsed == (old lines)[at].lapsed

    if left == 0 or now <= lines[at].collect_by { break }
    from = position(lines, freed[i].month)
    if freed[i].out_of_reach is some(month) and month <= lines[at].month { continue }
    if from >= at or not freed[i].is_to_repay() { continue }
    amount = cancel(edit lines, edit freed, edit write_offs, i, at, left)
    spec before = lines
    lines[from].unlapsed += amount
    proof one_line_changes_spare(before, lines, from)
    left -= amount
  }

  spec unlapsed = lines
  lines[at].lapsed += left
  proof one_line_changes_spare(unlapsed, lines, at)
}

// What lapsing the line at `at` again leaves alone of this one, which is at `i`.
spec fn Line.is_beside(self, earlier: Line, i: Int, at: Int) -> Bool {
  @has_history_of(earlier)
    and @entitled == earlier.entitled
    and @overpaid.is_left_of(earlier.overpaid)
    and (i == at or (@paid == earlier.paid and @lapsed == earlier.lapsed))
    and (i <= at or @unlapsed == earlier.unlapsed)
}

// Pays the month at `at` up to `limit` of the overpayment `freed[which]`, and returns how much.
fn cancel(
  edit lines: List<Line>,
  edit freed: List<Freed>,
  edit write_offs: List<WrittenOff>,
  which: Int,
  at: Int,
  limit: Cents,
) -> Cents {
  proved require is_balanced(lines) and 0 <= at < lines.size and limit <= lines[at].owed()

  claim is_balanced(lines) and has_cancelled(lines, old lines, at)
  claim lines[at].paid - (old lines)[at].paid == result <= limit
  claim other_write_offs(lines, freed) >= other_write_offs(old lines, old freed)
  claim ever_lapsed(lines) == ever_lapsed(old lines)

  money = copy freed[which]
  stage = money.stage else panic("it's an overpayment")
  if stage == :recovered { panic("what was recovered can't be cancelled") }
  list = position(lines, money.list)
  most = payable_by(lines, list, at, min(limit, money.amount))
  spec before = lines
  amount = lines[list].overpaid.draw(stage, most)
  proof one_line_changes_spare(before, lines, list)
  spec between = lines
  lines[at].paid += amount
  proof one_line_changes_spare(between, lines, at)
  freed[which].amount -= amount
  if stage == :written_off and amount > 0 { note_made_good(edit write_offs, money, amount) }
  amount
}

// How much of `limit` the money of one month's lists can pay another month. It can only pay a later
// month by freeing the money of later lists that's paying older ones.
fn payable_by(lines: [Line], list: Int, at: Int, limit: Cents) -> Cents {
  require 0 <= list < lines.size and 0 <= at < lines.size
  claim result <= limit
  claim every from in list + 1..at + 1 { result <= lines[from..].sum(line => line.spare()) }

  if at <= list { return limit }
  var most = limit, spare = lines[at + 1..].sum(line => line.spare())
  for from in reverse list + 1..at + 1 {
    invariant spare == lines[from..].sum(line => line.spare()) and most <= limit

    spare += lines[from].spare()
    most = min(most, spare)
  }

  most
}
