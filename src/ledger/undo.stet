// What an account remembers of its past, so that a correction can undo it. No statement shows this.
part of ledger

// Each field has its file in undo/. They agree with the account's lines in two ways, which
// undo.tests checks:
// - Each cent that's written off of a month's lists is in just one of `freed` and `write_offs`.
// - At any other stage, `freed` is part of those lists' overpayment, and the rest has other causes.
//   An instalment doesn't update it, so until the next `follow_up`, money that has been recovered
//   may still be down as to recover.
pub data UndoLog {
  freed: List<Freed> = [],  // What lowered months had been paid, for a raise to make good.
  unlapsed: List<Unlapsed> = [],  // What lowerings took off the lapsed total, to lapse again.
  raises: List<Raise> = [],  // What had lapsed before each raise, for a lowering to leave lapsed.
  write_offs: List<WrittenOff> = [],  // When money was written off, for a rejection to go by.
}

// Notes what one step of a lowering has taken from the months since `earlier`, and where their
// money went. `lowered` has the lines as they were before any of that was passed on.
fn UndoLog.note_lowering(edit self, lines: [Line], earlier: [Line], lowered: [Line]) {
  proved require lines.size == earlier.size
  claim ever_lapsed(lines, self) == ever_lapsed(earlier, old self)

  var given_up = List.filled_by(lines.size, at => earlier[at].paid - lowered[at].paid)
  var unlapsed = no_longer_lapsed(lines, earlier)
  @note_passed_on(lines, lowered, edit given_up, edit unlapsed)
  note_out_of_reach(edit @freed, lines, unlapsed)
  _ = @note_overpaid(lines, earlier, limits: given_up, first: 0)

  // In each month's award, what had lapsed lies above the rest of the money that it gave up.
  for at, amount in unlapsed {
    invariant total_unlapsed(@unlapsed) == total_unlapsed(old @unlapsed) + unlapsed[..at].sum()

    if amount == 0 { continue }
    paid_what_lapsed = amount - (earlier[at].lapsed - lowered[at].lapsed)
    above = lines[at].entitled + (earlier[at].paid - lowered[at].paid) - paid_what_lapsed
    add_placed(edit @unlapsed, lines[at].month, above, amount)
  }
}

// Works out whose money has paid the months that are past their date, and takes that off what those
// had `given_up`. Where it paid what had lapsed, that's `unlapsed` from the month that gave it up.
fn UndoLog.note_passed_on(
  edit self,
  lines: [Line],
  lowered: [Line],
  edit given_up: List<Int>,
  edit unlapsed: List<Cents>,
) {
  claim unlapsed.sum() == (old unlapsed).sum()

  for at, line in lines {
    var lapsed = lowered[at].lapsed - line.lapsed
    var held = line.paid - lowered[at].paid - lapsed

    // The latest months' money is from the latest lists, so that's what paid this one.
    for from in reverse 0..at {
      if lapsed + held == 0 { break }
      moved = min(lapsed, given_up[from])
      unlapsed[at] -= moved
      unlapsed[from] += moved
      lapsed -= moved

      amount = min(held, given_up[from] - moved)
      @note_freed(lines[from].month, list: line.month, stage: none, amount)
      held -= amount
      given_up[from] -= moved + amount
    }
  }
}

// Notes that overpayments have paid rejected payments' credits since `earlier`. `unlowered` has the
// lines as they were before this change lowered any.
fn UndoLog.note_credits_paid(edit self, lines: [Line], earlier: [Line], unlowered: [Line]) {
  proved require lines.size == earlier.size
  claim ever_lapsed(lines, self) == ever_lapsed(earlier, old self)

  // A credit that had lapsed has to lapse again when the lowering that paid it is put back. So it's
  // unlapsed from the month whose money that was, and only from its own if there's none.
  var unlapsed = no_longer_lapsed(lines, earlier)
  var payers = @take_payers(lines, unlowered, needed: unlapsed.sum())
  for at in 0..lines.size {
    var left = earlier[at].lapsed - lines[at].lapsed
    for edit payer in payers {
      if left == 0 { break }
      amount = min(left, payer.amount)
      unlapsed[at] -= amount
      unlapsed[position(lines, payer.month)] += amount
      payer.amount -= amount
      left -= amount
    }
  }

  note_out_of_reach(edit @freed, lines, unlapsed)
  @note_unlapsed(lines, unlapsed, unlowered)
}

// Returns which months' money may have just paid credits, likeliest first. That money stops being
// noted as an overpayment.
fn UndoLog.take_payers(edit self, lines: [Line], unlowered: [Line], needed: Int) -> List<Share> {
  // First come the instalments that lowered months gave back, which aren't noted as freed.
  var payers = List.filled_by(lines.size, at => Share {
    month: lines[at].month,
    amount: unlowered[at].withheld - lines[at].withheld,
  })

  // Next is the freed money that's no longer to repay.
  uncancelled = copy @freed
  @follow_up(lines)
  for Line { month, .. } in lines {
    amount = left_to_repay(uncancelled, month) - left_to_repay(@freed, month)
    payers.push(Share { month, amount })
  }

  // The rest was paid by an overpayment with another cause. That wouldn't have happened without
  // this lowering, so the lowering's money takes its place.
  var left = needed - total(payers)
  for edit money in @freed {
    is_lowered = lines[position(lines, money.month)].is_lower_than_in(unlowered)
    if left <= 0 or not is_lowered or not money.is_to_repay() { continue }
    amount = min(left, money.amount)
    payers.push(Share { month: money.month, amount })
    money.amount -= amount
    left -= amount
  }

  payers
}

// What has come off each line's `lapsed` since `earlier`.
fn no_longer_lapsed(lines: [Line], earlier: [Line]) -> List<Cents> {
  proved require lines.size == earlier.size
  claim result.sum() == total_lapsed(earlier) - total_lapsed(lines)

  List.filled_by(lines.size, at => Cents(earlier[at].lapsed - lines[at].lapsed))
}
