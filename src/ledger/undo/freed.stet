// Where the money went that lowered months had been paid, which is kept so that a raise can cancel
// just the overpayment that its month's lowering caused.
part of ledger

// Money that a month gave up when its award was lowered, and that no raise has made good. If it
// paid what had lapsed, it's an `Unlapsed` instead.
pub data Freed {
  month: Month,
  list: Month,    // The month of the lists whose overpayment it is, or was.
  stage: Stage?,  // It's none if it has paid another month, or a rejection has cancelled it.
  amount: Cents,

  // Its account's `next_write_off` when it was freed. A write-off takes all that's undecided, so if
  // this money is written off, it's by that one.
  next_write_off: Int,

  // The first month that it can't pay, since it was left over while that one had lapsed.
  out_of_reach: Month? = none,
}

fn Freed.is_to_repay(self) -> Bool { @stage is some(:undecided | :to_recover) }

fn left_to_repay(freed: [Freed], month: Month) -> Int {
  freed.sum(money => if money.month == month and money.is_to_repay() { money.amount } else { 0 })
}

// Whether it was freed after that money was written off.
fn Freed.is_newer_than(self, written_off: Freed) -> Bool {
  @next_write_off > written_off.next_write_off
}

// The part of it that was written off.
spec fn forgiven(freed: [Freed]) -> Int {
  freed.sum(money => if money.stage == :written_off { money.amount } else { 0 })
}

fn add_freed(edit freed: List<Freed>, money: Freed) {
  claim money.stage is not none or forgiven(freed) == forgiven(old freed)

  if money.amount == 0 { return }
  same = freed.find_where(each => Freed { ..each, amount: money.amount } == money)
  if same is some(at) { freed[at].amount += money.amount } else { freed.push(money) }
}

fn UndoLog.note_freed(edit self, month: Month, list: Month, stage: Stage?, amount: Cents) {
  money = Freed { month, list, stage, amount, next_write_off: @next_write_off() }
  add_freed(edit @freed, money)
}

// `unlapsed` has what each month has just taken off the lapsed total. If money that was freed
// before could have paid that, it would have.
fn note_out_of_reach(edit freed: List<Freed>, lines: [Line], unlapsed: [Cents]) {
  months = lines.map(line => line.month).filter(month => unlapsed[position(lines, month)] > 0)
  for edit money in freed {
    month = months.first_where(each => each > money.month) else continue
    money.out_of_reach = min(month, money.out_of_reach else month)
  }
}

// `offered` has the most that each month has been entitled to since the list was issued. What the
// list overpays of a month that has been lowered from that is the lowering's doing, as it would be
// if the upload had come first.
fn UndoLog.note_late_payment(
  edit self,
  lines: [Line],
  earlier: [Line],
  list_month: Month,
  offered: [Amount],
) {
  // Each month could have freed what it was lowered by, less what's noted for it already.
  var limits = List.filled_by(lines.size, at => offered[at] - lines[at].entitled)
  for part in @unlapsed { limits[position(lines, part.month)] -= part.amount }
  for money in @freed {
    if money.stage is not none { limits[position(lines, money.month)] -= money.amount }
  }

  // A month that's too old for the list comes last. Its money may have paid one that's on it.
  first = lines.count(line => line.collect_by < list_month)
  var noted = @note_overpaid(lines, earlier, limits, first)

  // This payment has taken the place of what those months' money had paid elsewhere.
  for edit money in @freed {
    if money.stage is not none { continue }
    at = position(lines, money.month)
    amount = min(money.amount, noted[at])
    money.amount -= amount
    noted[at] -= amount
  }

  if @freed.any(money => money.list < money.month) { pair_in_order(edit @freed) }
}

// If a later list is uploaded first, its overpayment is put down to the oldest months, and an older
// list is left with a later month. A raise might then be unable to cancel it, since a list's money
// pays its own month and earlier ones. So this gives the oldest months the oldest lists'
// overpayments, as if the uploads had come in order. Each month and each overpayment keeps its
// total.
fn pair_in_order(edit freed: List<Freed>) {
  overpaid = freed.filter(money => money.stage is not none and money.amount > 0)
  freed.retain(money => money.stage is none)
  by_list = overpaid.sorted_by(money => (Int(money.list), Int(money.month)))
  var by_month = overpaid.sorted_by(money => Int(money.month)), oldest = 0
  for money in by_list {
    var left: Int = money.amount
    while left > 0 {
      amount = min(left, by_month[oldest].amount)
      add_freed(edit freed, Freed { ..money, month: by_month[oldest].month, amount })
      left -= amount
      by_month[oldest].amount -= amount
      if by_month[oldest].amount == 0 { oldest += 1 }
    }
  }
}

// The lines only say which lists have overpaid since `earlier`, but a raise needs to know which
// month's lowering that came from. So this puts it down to the months that it would have paid:
// those from `first` on, and then those before it, each up to its limit. Returns how much that was
// for each month. Whatever is left over has another cause.
fn UndoLog.note_overpaid(
  edit self,
  lines: [Line],
  earlier: [Line],
  limits: [Int],
  first: Int,
) -> List<Int> {
  var noted = List.filled(lines.size, 0)
  for list, line in lines {
    var left = line.overpaid.undecided - earlier[list].overpaid.undecided

    // It only reaches a later month by taking the place of later lists' money, at each month on the
    // way there.
    var for_later_months = left
    for step in 0..lines.size {
      if left == 0 { break }
      at = (first + step) % lines.size
      var amount = min(left, limits[at] - noted[at])
      if at > list {
        if for_later_months <= 0 { continue }
        for_later_months = min(for_later_months, paying_older_months(lines, @freed, at))
        amount = min(amount, for_later_months)
      }

      if amount <= 0 { continue }
      @note_freed(lines[at].month, list: line.month, stage: :undecided, amount)
      noted[at] += amount
      left -= amount
      if at > list { for_later_months -= amount }
    }
  }

  noted
}

// What the lists from that month on would be paying to older months, if no award had been lowered.
fn paying_older_months(lines: [Line], freed: [Freed], from: Int) -> Int {
  month = lines[from].month
  var amount = lines[from..].sum(line => line.spare())
  for money in freed {
    if money.stage is none { continue }
    if money.list >= month { amount += money.amount }
    if money.month >= month { amount -= money.amount }
  }

  amount
}

// Moves all that's undecided to that stage. It came after every write-off so far, which is set here
// because an older build didn't note it.
fn UndoLog.note_decision(edit self, stage: Stage) {
  next_write_off = @next_write_off()
  for edit money in @freed {
    if money.stage == :undecided { money = Freed { ..money, stage, next_write_off } }
  }
}

// Instalments, back pay and rejections change overpayments without asking what caused them, so this
// brings the freed money up to date afterward. Overpayments with other causes count as cancelled
// first, since they would have been if no award were lowered. So each sum first keeps all that it
// can of its own overpayment, and only then does what's missing look among the others.
fn UndoLog.follow_up(edit self, lines: [Line], rejection: Rejection? = none) {
  var other_causes = lines.map(line => line.overpaid), missing = List<Freed>()
  for at, edit money in @freed {
    stage = money.stage else continue
    amount = match (stage, rejection) {
      (:written_off, some(rejected)) => rejected.cancelled[at]
      (:written_off, none) => 0
      else => money.amount - other_causes[position(lines, money.list)].draw(stage, money.amount)
    }

    if amount > 0 { missing.push(Freed { ..money, amount }) }
    money.amount -= amount
  }

  @freed.retain(money => money.amount > 0)
  for edit money in missing {
    @find_in_overpayments(edit money, edit other_causes, lines)
    if rejection is some(rejected) { @find_in_write_offs(edit money, rejected.reached) }
    add_freed(edit @freed, Freed { ..money, stage: none })  // The rest really was cancelled.
  }
}

// Notes as much of this money as it can as one of the overpayments with other causes, and takes
// that off both.
fn UndoLog.find_in_overpayments(
  edit self,
  edit money: Freed,
  edit other_causes: List<Overpaid>,
  lines: [Line],
) {
  for stage in Stage.all {
    for at, line in lines {
      if money.amount == 0 { return }
      if not money.may_be(line.month, stage) { continue }
      amount = other_causes[at].draw(stage, money.amount)
      add_freed(edit @freed, Freed { ..money, list: line.month, stage, amount })
      money.amount -= amount
    }
  }
}

// The same, for the write-offs that a rejection would have cancelled if this money hadn't been
// there. What's found in one counts as freed just before it.
fn UndoLog.find_in_write_offs(edit self, edit money: Freed, reached: [Int]) {
  for at in reached {
    amount = @write_offs[at].draw(money.amount)
    if amount == 0 { continue }
    WrittenOff { number: next_write_off, list, .. } = @write_offs[at]
    add_freed(edit @freed, Freed { ..money, list, stage: :written_off, amount, next_write_off })
    money.amount -= amount
  }
}

// Whether that overpayment may be this money, or else was only spared because this was cancelled.
fn Freed.may_be(self, list: Month, stage: Stage) -> Bool {
  match stage {
    :undecided => list >= @list and @stage == :undecided
    :to_recover => list >= @list and @stage != :written_off
    :recovered => list >= @list and (@stage == :to_recover or @stage == :recovered)
    :written_off => false
  }
}
