// What lowerings have taken off the lapsed total, which is kept so that it lapses again when just
// that part of the award is put back.
part of ledger

// An amount that lapses again as this month's award rises past `above`. Either it had lapsed in
// this month, or it had lapsed in another and this month's money paid it.
pub data Unlapsed {
  month: Month,

  // It's none until the step that took the amount has placed it. An older build saved only the
  // amount, and where that lies depends on the account at its next correction, so it waits for
  // that.
  above: Cents?,
  amount: Cents,
}

fn Unlapsed.reached_by(self, entitled: Amount) -> Cents {
  above = @above else return 0
  min(max(entitled - above, 0), @amount)
}

// Places it above the money that a raise makes good first. But if the award that it was taken from
// has room for it, it all lapses by then.
fn Unlapsed.place(edit self, entitled: Amount, made_good: Int, taken_from: Amount) {
  room = taken_from - entitled - @amount
  @above = entitled + if room < 0 { made_good } else { min(made_good, room) }
}

fn UndoLog.unlapsed_from(self, month: Month) -> Int {
  @unlapsed.sum(part => if part.month == month { part.amount } else { 0 })
}

// Notes a part that's placed already, and joins it to one that lies just above it.
fn add_placed(edit unlapsed: List<Unlapsed>, month: Month, above: Cents, amount: Cents) {
  claim total_unlapsed(unlapsed) == total_unlapsed(old unlapsed) + amount

  match unlapsed.find_where(part => part.month == month and part.above == above + amount) {
    some(at) => unlapsed[at] = Unlapsed { month, above, amount: amount + unlapsed[at].amount }
    none => unlapsed.push(Unlapsed { month, above, amount })
  }
}

// `amounts` has what each month's overpayment has paid, of what would otherwise be lapsed. That
// lapses again once a raise has made good what's still to repay, or has put the month back as it is
// in `unlowered`.
fn UndoLog.note_unlapsed(edit self, lines: [Line], amounts: [Cents], unlowered: [Line]) {
  claim total_unlapsed(@unlapsed) == total_unlapsed(old @unlapsed) + amounts.sum()

  for at, amount in amounts {
    if amount == 0 { continue }
    month = lines[at].month
    match @unlapsed.find_where(part => part.month == month and part.above is none) {
      some(older) => @unlapsed[older].amount += amount
      none => @unlapsed.push(Unlapsed { month, above: none, amount })
    }
  }

  for edit part in @unlapsed {
    if part.above is not none { continue }
    at = position(lines, part.month)
    made_good = left_to_repay(@freed, part.month)
    part.place(lines[at].entitled, made_good, taken_from: unlowered[at].entitled)
  }
}

// Takes out all that the award rises past, and returns how much that is for each line.
fn take_reached(edit unlapsed: List<Unlapsed>, lines: [Line], award: Award) -> List<Cents> {
  proved require has_each_month_in_order(lines)

  claim total_unlapsed(unlapsed) + result.sum() == total_unlapsed(old unlapsed)
  claim result.size == lines.size and every at, line in lines {
    result[at] == unlapsed_below(old unlapsed, line.month, award.amount_for(line))
  }

  var reached = List.filled(lines.size, Cents(0))
  for edit part in unlapsed {
    invariant total_unlapsed(unlapsed) + reached.sum() == total_unlapsed(old unlapsed)

    above = part.above else continue
    at = position(lines, part.month)
    amount = part.reached_by(award.amount_for(lines[at]))
    part = Unlapsed { ..part, above: above + amount, amount: part.amount - amount }
    reached[at] += amount
  }

  unlapsed.retain(part => part.amount > 0)
  reached
}

// The award at which all of that month's parts have lapsed again, if it has any. They may overlap.
fn top_of(unlapsed: [Unlapsed], month: Month) -> Int? {
  parts = unlapsed
    .filter(part => part.month == month)
    .map(part => (part.above else panic("a raise has reached it"), part.amount))
  var top: Int? = none
  for (above, amount) in parts.sorted() { top = max(top else 0, above) + amount }
  top
}

spec fn total_unlapsed(unlapsed: [Unlapsed]) -> Int { unlapsed.sum(part => part.amount) }

// What has lapsed, and what will lapse again if every lowered award is put back.
spec fn ever_lapsed(lines: [Line], undo: UndoLog) -> Int {
  total_lapsed(lines) + total_unlapsed(undo.unlapsed)
}

// How much of what was taken off a month's award had lapsed.
spec fn unlapsed_in(unlapsed: [Unlapsed], month: Month) -> Int {
  claim result >= 0

  unlapsed.sum(part => if part.month == month { part.amount } else { 0 })
}

// The same, of just the part of the award up to that amount.
spec fn unlapsed_below(unlapsed: [Unlapsed], month: Month, entitled: Int) -> Int {
  claim 0 <= result <= unlapsed_in(unlapsed, month)

  unlapsed.sum(part => if part.month == month and part.above is some(above) {
    min(max(entitled - above, 0), part.amount)
  } else {
    0
  })
}
