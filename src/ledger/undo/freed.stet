// What lowering an award did to an account, which is kept so that a raise can undo it.
part of ledger

// Money that a month gave up when its award was lowered, and that no raise has made good. If it
// paid what had lapsed, it's in the month's `unlapsed` instead.
pub data Freed {
  month: Month,
  list: Month,    // The month of the lists whose overpayment it is, or was.
  stage: Stage?,  // It's none if it has paid another month, or a rejection has cancelled it.
  amount: Cents,

  // The number of its write-off, or else of the first since it was freed, if there has been one.
  write_off: Size? = 0,

  // The first month that it can't pay, since it was left over while that one had lapsed.
  out_of_reach: Month? = none,
}

fn Freed.is_to_repay(self) -> Bool { @stage is some(:undecided | :to_recover) }

// Whether it was freed after that money was written off.
fn Freed.is_newer_than(self, written_off: Freed) -> Bool {
  (@write_off else return true) > (written_off.write_off else panic("it was written off"))
}

// The part of it that was written off.
spec fn forgiven(freed: [Freed]) -> Int {
  freed.sum(money => if money.stage == :written_off { money.amount } else { 0 })
}

fn note(edit freed: List<Freed>, money: Freed) {
  claim money.stage is not none or forgiven(freed) == forgiven(old freed)

  if money.amount == 0 { return }
  same = freed.find_where(each => Freed { ..each, amount: money.amount } == money)
  if same is some(at) { freed[at].amount += money.amount } else { freed.push(money) }
}

// Notes where the money went that months have given up since `earlier`. `lowered` has the lines as
// they were before any of it was passed on.
fn note_lowering(
  edit lines: List<Line>,
  edit freed: List<Freed>,
  earlier: [Line],
  lowered: [Line],
) {
  claim ever_lapsed(lines) == ever_lapsed(old lines) and lines.size == (old lines).size
  claim every at, line in lines { line == Line { ..(old lines)[at], unlapsed: line.unlapsed } }

  var given_up = List.filled_by(lines.size, at => earlier[at].paid - lowered[at].paid)
  for at in 0..lines.size {
    var unlapsed = lowered[at].lapsed - lines[at].lapsed
    var held = lines[at].paid - lowered[at].paid - unlapsed

    // The latest months' money is from the latest lists, so that's what paid this one.
    for from in reverse 0..at {
      if unlapsed + held == 0 { break }
      moved = min(unlapsed, given_up[from])
      lines[at].unlapsed -= moved
      lines[from].unlapsed += moved
      unlapsed -= moved

      amount = min(held, given_up[from] - moved)
      note(edit freed, Freed {
        month: lines[from].month,
        list: lines[at].month,
        stage: none,
        amount,
        write_off: none,
      })

      held -= amount
      given_up[from] -= moved + amount
    }
  }

  note_out_of_reach(edit freed, lines, earlier)
  _ = note_overpaid(edit freed, lines, earlier, given_up, first: 0)
}

// If money that was freed before could have paid what this lowering takes off the lapsed total, it
// would have.
fn note_out_of_reach(edit freed: List<Freed>, lines: [Line], earlier: [Line]) {
  unlapsed = lines.filter(line => line.unlapsed > earlier[position(earlier, line.month)].unlapsed)
  for edit money in freed {
    month = unlapsed.first_where(line => line.month > money.month)?.month else continue
    money.out_of_reach = min(month, money.out_of_reach else month)
  }
}

// `offered` has the most that each month has been entitled to since the list was issued. What the
// list overpays of a month that has been lowered from that is the lowering's doing, as it would be
// if the upload had come first.
fn note_late_payment(
  edit freed: List<Freed>,
  lines: [Line],
  earlier: [Line],
  list_month: Month,
  offered: [Amount],
) {
  var limits =
    List.filled_by(lines.size, at => offered[at] - lines[at].entitled - lines[at].unlapsed)
  for money in freed {
    if money.stage is not none { limits[position(lines, money.month)] -= money.amount }
  }

  // A month that's too old for the list comes last. Its money may have paid one that's on it.
  first = lines.count(line => line.collect_by < list_month)
  var noted = note_overpaid(edit freed, lines, earlier, limits, first)

  // This payment has taken the place of what those months' money had paid elsewhere.
  for edit money in freed {
    if money.stage is not none { continue }
    at = position(lines, money.month)
    amount = min(money.amount, noted[at])
    money.amount -= amount
    noted[at] -= amount
  }

  if freed.any(money => money.list < money.month) { pair_in_order(edit freed) }
}

// Gives the oldest months the oldest lists' overpayments, as if they had been uploaded in order.
fn pair_in_order(edit freed: List<Freed>) {
  overpaid = freed.filter(money => money.stage is not none and money.amount > 0)
  freed.retain(money => money.stage is none)
  var months = overpaid.sorted_by(money => Int(money.month)), at = 0
  for money in overpaid.sorted_by(each => (Int(each.list), Int(each.month))) {
    var left: Int = money.amount
    while left > 0 {
      amount = min(left, months[at].amount)
      note(edit freed, Freed { ..money, month: months[at].month, amount })
      left -= amount
      months[at].amount -= amount
      if months[at].amount == 0 { at += 1 }
    }
  }
}

// Puts what has been overpaid since `earlier` down to the months from `first` on, and then to those
// before it, each up to its limit. Returns how much that was for each.
fn note_overpaid(
  edit freed: List<Freed>,
  lines: [Line],
  earlier: [Line],
  limits: [Int],
  first: Int,
) -> List<Int> {
  var noted = List.filled(lines.size, 0)
  for at, line in lines {
    var left = line.overpaid.undecided - earlier[at].overpaid.undecided, reach = left
    for step in 0..lines.size {
      if left == 0 { break }
      from = (first + step) % lines.size
      if from > at and reach > 0 { reach = min(reach, paying_older_months(lines, freed, from)) }
      amount = min(if from > at { min(left, reach) } else { left }, limits[from] - noted[from])
      if amount <= 0 { continue }
      note(edit freed, Freed {
        month: lines[from].month,
        list: line.month,
        stage: :undecided,
        amount,
        write_off: none,
      })

      noted[from] += amount
      left -= amount
      if from > at { reach -= amount }
    }
  }

  noted
}

// What the lists from that month on would be paying to older months, if no award had been lowered.
// An older list's money can only reach that month by freeing this.
fn paying_older_months(lines: [Line], freed: [Freed], from: Int) -> Int {
  month = lines[from].month
  var amount = lines[from..].sum(line => line.spare())
  for money in freed {
    if money.stage is none { continue }
    if money.list >= month { amount += money.amount }
    if money.month >= month { amount -= money.amount }
  }

  amount
}

fn note_decision(edit freed: List<Freed>, stage: Stage, write_off: Size? = none) {
  for edit money in freed {
    if money.stage == :undecided { money = Freed { ..money, stage, write_off } }
    money.write_off = money.write_off else write_off
  }
}

// Brings `freed` up to date with the overpayments that are left. Those with another cause count as
// cancelled first, since they would have been if no award were lowered. If a payment has just
// been rejected, `reached` has what's left of the write-offs that it could cancel.
fn follow_up(edit freed: List<Freed>, lines: [Line], take reached: List<WrittenOff>) {
  var unclaimed = lines.map(line => line.overpaid), missing = List<Freed>()
  for edit money in freed {
    stage = money.stage else continue
    found = if stage == :written_off {
      at = reached.find_where(part => part.number == money.write_off and part.list == money.list)
        else continue
      reached[at].draw(money.amount)
    } else {
      unclaimed[position(lines, money.list)].draw(stage, money.amount)
    }

    if found < money.amount {
      missing.push(Freed { ..money, amount: money.amount - found })
    }

    money.amount = found
  }

  freed.retain(money => money.amount > 0)
  for money in missing {
    var left = money.amount
    for stage in Stage.all {
      for at, line in lines {
        if not money.may_be(line.month, stage) { continue }
        amount = unclaimed[at].draw(stage, left)
        note(edit freed, Freed { ..money, list: line.month, stage, amount })
        left -= amount
      }
    }

    // The rejection would have cancelled these if this money hadn't been there.
    for edit part in reached {
      amount = part.draw(left)
      note(edit freed, Freed {
        ..money,
        list: part.list,
        stage: :written_off,
        amount,
        write_off: part.number,
      })

      left -= amount
    }

    note(edit freed, Freed { ..money, stage: none, amount: left })
  }
}

// Whether that overpayment may be this money, or else was only spared because this was cancelled.
fn Freed.may_be(self, list: Month, stage: Stage) -> Bool {
  match stage {
    :undecided => list >= @list and @stage == :undecided
    :to_recover => list >= @list and @stage != :written_off
    :recovered => list >= @list and (@stage == :to_recover or @stage == :recovered)
    :written_off => false
  }
}

// Brings `freed` up to date with the credits that have been paid since `earlier`, and returns which
// months' money may have paid them, likeliest first.
fn note_credits_paid(
  edit freed: List<Freed>,
  lines: [Line],
  earlier: [Line],
  unlowered: [Line],
) -> List<Share> {
  var given_up = List.filled_by(lines.size, at => Share {
    month: lines[at].month,
    amount: unlowered[at].withheld - lines[at].withheld,
  })

  uncancelled = copy freed
  follow_up(edit freed, lines, reached: [])
  for Line { month, .. } in lines {
    amount = left_to_repay(uncancelled, month) - left_to_repay(freed, month)
    given_up.push(Share { month, amount })
  }

  // If another overpayment paid what had lapsed, this lowering's takes its place.
  var left = earlier.sum(line => line.lapsed) - lines.sum(line => line.lapsed) - total(given_up)
  for edit money in freed {
    is_lowered = lines[position(lines, money.month)].is_lower_than_in(unlowered)
    if left <= 0 or not is_lowered or not money.is_to_repay() { continue }
    amount = min(left, money.amount)
    given_up.push(Share { month: money.month, amount })
    money.amount -= amount
    left -= amount
  }

  given_up
}
