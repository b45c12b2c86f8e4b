// Which part of a month's award had lapsed when it was lowered, which is kept so that it lapses
// again when just that part is put back.
part of ledger

// Some of a month's `unlapsed`. It lapses again as the award rises past `above`.
pub data Unlapsed { month: Month, above: Cents, amount: Cents }

fn Unlapsed.reached_by(self, entitled: Amount) -> Cents { min(max(entitled - @above, 0), @amount) }

// What has lapsed, and what will lapse again if every lowered award is put back.
spec fn ever_lapsed(lines: [Line]) -> Int { lines.sum(line => line.lapsed + line.unlapsed) }

// How much of what was taken off a month's award, up to that amount, had lapsed.
spec fn unlapsed_below(unlapsed: [Unlapsed], month: Month, entitled: Int) -> Int {
  claim result >= 0

  unlapsed.sum(part => if part.month == month {
    min(max(entitled - part.above, 0), part.amount)
  } else {
    0
  })
}

// How much lapses again if that month is raised to `entitled`.
fn lapsing(unlapsed: [Unlapsed], line: Line, entitled: Amount) -> Cents {
  claim result == min(
    min(unlapsed_below(unlapsed, line.month, entitled), line.unlapsed),
    max(entitled - line.entitled, 0),
  )

  reached =
    unlapsed.sum(part => if part.month == line.month { part.reached_by(entitled) } else { 0 })
  min(min(reached, line.unlapsed), max(entitled - line.entitled, 0))
}

// The award at which all of that month's parts have lapsed again, if it has any. They may overlap.
fn top_of(unlapsed: [Unlapsed], month: Month) -> Int? {
  var top: Int? = none
  for part in unlapsed.filter(each => each.month == month).sorted_by(each => each.above) {
    top = max(top else 0, part.above) + part.amount
  }

  top
}

// Notes what months have added to their `unlapsed` since `earlier`. It lies above the rest of the
// money that they gave up. `lowered` has the lines as they were before any of that was passed on.
fn note_unlapsed(edit unlapsed: List<Unlapsed>, lines: [Line], earlier: [Line], lowered: [Line]) {
  for at, line in lines {
    amount = line.unlapsed - earlier[at].unlapsed
    if amount == 0 { continue }
    paid_what_lapsed = line.unlapsed - lowered[at].unlapsed
    above = line.entitled + (earlier[at].paid - lowered[at].paid) - paid_what_lapsed
    part = Unlapsed { month: line.month, above, amount }
    match unlapsed.find_where(next => next.month == line.month and next.above == above + amount) {
      some(next) => unlapsed[next] = Unlapsed { ..part, amount: amount + unlapsed[next].amount }
      none => unlapsed.push(part)
    }
  }
}

// Drops what a raise has lapsed again.
fn note_lapsed_again(edit unlapsed: List<Unlapsed>, lines: [Line], freed: [Freed]) {
  for edit part in unlapsed {
    amount = part.reached_by(lines[position(lines, part.month)].entitled)
    part.above += amount
    part.amount -= amount
  }

  unlapsed.retain(part => part.amount > 0)
  note_passed_on(edit unlapsed, lines, freed, unlowered: lines)
}

// Where a month's overpayment has paid what would be lapsed, that lapses with this month, once a
// raise has made good what's still to repay, or has put it back as it is in `unlowered`.
fn note_passed_on(edit unlapsed: List<Unlapsed>, lines: [Line], freed: [Freed], unlowered: [Line]) {
  note_the_rest(edit unlapsed, lines, line => {
    (left_to_repay(freed, line.month), unlowered[position(unlowered, line.month)].entitled)
  })
}

fn left_to_repay(freed: [Freed], month: Month) -> Int {
  freed.sum(money => if money.month == month and money.is_to_repay() { money.amount } else { 0 })
}

// An older build didn't note which lowering took what had lapsed, and lapsed it again once all the
// month's money was made good. But it can't have been one from before the month could lapse.
fn note_older_unlapsed(
  edit unlapsed: List<Unlapsed>,
  lines: [Line],
  freed: [Freed],
  awards: [Award],
) {
  claim every month: Month, entitled: Int {
    unlapsed_below(unlapsed, month, entitled) >= unlapsed_below(old unlapsed, month, entitled)
  }

  note_the_rest(edit unlapsed, lines, line => {
    given_up = freed.sum(money => if money.month == line.month { money.amount } else { 0 })
    in_time = awards.count(award => award.entered_in() <= line.month + months_to_collect)
    (given_up, highest_since(awards, in_time, line.month))
  })
}

// Notes whatever it doesn't have yet of each line's `unlapsed`. `bounds` gives how much a raise
// makes good before it, and the award that it was taken from. If that has room, it all lapses by
// then.
fn note_the_rest(edit unlapsed: List<Unlapsed>, lines: [Line], bounds: fn(Line) -> (Int, Amount)) {
  claim every month: Month, entitled: Int {
    unlapsed_below(unlapsed, month, entitled) >= unlapsed_below(old unlapsed, month, entitled)
  }

  var missing = lines.map(line => line.unlapsed)
  for part in unlapsed { missing[position(lines, part.month)] -= part.amount }
  for at, line in lines {
    if missing[at] == 0 { continue }
    (made_good, taken_from) = bounds(line)
    room = taken_from - line.entitled - missing[at]
    above = line.entitled + if room < 0 { made_good } else { min(made_good, room) }
    unlapsed.push(Unlapsed { month: line.month, above, amount: missing[at] })
  }
}

// What has come off the lapsed total since `earlier` was paid with what months had `given_up`. So
// it lapses again when those are put back.
fn move_unlapsed(edit lines: List<Line>, earlier: [Line], take given_up: List<Share>) {
  claim ever_lapsed(lines) == ever_lapsed(old lines) and lines.size == (old lines).size
  claim every at in 0..=lines.size {
    lines[at..].sum(line => line.spare()) == (old lines)[at..].sum(line => line.spare())
  }

  claim every at, line in lines { line == Line { ..(old lines)[at], unlapsed: line.unlapsed } }

  for at in 0..lines.size {
    var left = earlier[at].lapsed - lines[at].lapsed
    for edit share in given_up {
      if left == 0 { break }
      (from, amount) = (position(lines, share.month), min(left, share.amount))
      lines[at].unlapsed -= amount
      lines[from].unlapsed += amount
      share.amount -= amount
      left -= amount
    }
  }
}
