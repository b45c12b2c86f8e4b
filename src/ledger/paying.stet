// How a payment is spread over the months that are owed.
part of ledger

// The part of a payment that went to one month.
pub data Share { month: Month, amount: Cents }

pub fn total(shares: [Share]) -> Int { shares.sum(share => share.amount) }

// Records a payment from a list of that month. What its shares leave over is an overpayment.
// `awards_since` is how many awards have been entered since the list was issued.
pub fn Account.pay(
  edit self,
  list_month: Month,
  amount: Amount,
  awards_since: Int = 0,
) -> List<Share> {
  require list_month <= @current_month()
  claim @lines.sum(line => line.collected) == (old @lines).sum(line => line.collected) + amount
  claim @undecided == old @undecided + amount - total(result)
  claim @to_recover == old @to_recover and @written_off == old @written_off
  claim @approved() == (old self).approved()

  // Nothing is called an overpayment while a month on that list is still owed.
  claim if @undecided > old @undecided {
    every line in @lines {
      line.owed() == 0 or not (line.month <= list_month <= line.collect_by)
    }
  }

  // It pays a later month only with money that it frees, where a later list had paid its month or
  // an older one. So a double collection never eats into a later month.
  claim @lines.size >= (old @lines).size
  claim every from, line in old @lines {
    if line.month > list_month and (old @lines)[from..].sum(each => each.spare()) == 0 {
      every at in from..(old @lines).size {
        @lines_from(old self)[at].paid == (old @lines)[at].paid
      }
    }
  }

  // An overpayment is put down to the latest lists that can spare it, so no later list's money is
  // left looking as if it had paid that month.
  claim every at, earlier in old @lines {
    @lines_from(old self)[at].overpaid == earlier.overpaid
      or @lines_from(old self)[at + 1..].sum(line => line.spare()) == 0
  }

  // No month gets a share while an older one that the list could pay is still owed.
  claim every share in result {
    every line in @lines {
      line.month >= share.month or line.owed() == 0 or line.collect_by < list_month
    }
  }

  @reach_back_to(list_month)
  at = @position_of(list_month)
  spec before = @lines
  @lines[at].collected += amount
  proof one_line_changes_spare(before, @lines, at)
  proof spare_adds_up(before)
  prove @lines.sum(line => line.spare()) == amount
  prove total_at(@lines, :undecided) == @undecided
  prove every stage: Stage { total_at(@lines, stage) == total_at(before, stage) }
  shares = pay_oldest_months(edit @lines, amount, list_month)
  prove @lines.sum(line => line.withheld) == before.sum(line => line.withheld)
  unmarked = copy @lines
  mark_overpaid(edit @lines, :undecided)
  if awards_since > 0 {
    offered = @lines.map(line => highest_since(@awards, @awards.size - awards_since, line.month))
    @undo.note_late_payment(@lines, unmarked, list_month, offered)
  }

  prove total_at(@lines, :recovered) == total_at(before, :recovered)
  prove total_at(@lines, :to_recover) == total_at(before, :to_recover)
  prove total_at(@lines, :written_off) == total_at(before, :written_off)
  prove every i in 0..before.size {
    @lines[i].overpaid == before[i].overpaid or @lines[i + 1..].sum(line => line.spare()) == 0
  }

  prove every from in at + 1..before.size {
    if before[from..].sum(line => line.spare()) == 0 {
      every i in from..before.size { @lines[i].paid == before[i].paid }
    }
  }

  spec added = before.size - (old @lines).size
  prove every from in 0..(old @lines).size { before[added + from..] == (old @lines)[from..] }
  @undecided += amount - total(shares)
  proof spare_adds_up(@lines)
  shares
}

// Pays up to `limit` of the money that no month has yet, to the oldest months that are owed
// and could still be collected in the month `as_of`.
//
// Money from a list can only pay that list's month and earlier ones, so a double collection never
// eats into a later month. That's applied to the totals and not to each payment, so the order in
// which pay points upload doesn't matter. If February's list has paid January when January's own
// payment arrives, the two have paid both months between them.
fn pay_oldest_months(edit lines: List<Line>, limit: Cents, as_of: Month) -> List<Share> {
  proved require every at in 0..lines.size { lines[at..].sum(line => line.spare()) >= 0 }

  claim every at in 0..lines.size { lines[at..].sum(line => line.spare()) >= 0 }
  claim every later, line in lines {
    if line.paid > (old lines)[later].paid {
      as_of <= line.collect_by
        and every older in lines[..later] { older.owed() == 0 or older.collect_by < as_of }
    }
  }

  claim every share in result {
    any at in 0..lines.size {
      lines[at].month == share.month
        and lines[at].paid == (old lines)[at].paid + share.amount
        and share.amount > 0
    }
  }

  // It pays as much as it can.
  claim every at in 0..lines.size {
    if every i in 0..=at { (old lines)[i..].sum(line => line.spare()) >= limit } {
      result.sum(share => share.amount) == limit
        or lines[at].owed() == 0
        or lines[at].collect_by < as_of
    }
  }

  claim every from in 0..lines.size {
    if (old lines)[from..].sum(line => line.spare()) == 0 {
      every at in from..lines.size { lines[at] == (old lines)[at] }
    }
  }

  claim if limit == (old lines).sum(line => line.spare()) {
    any from in 0..=lines.size {
      lines[from..].sum(line => line.spare()) == 0
        and every at in 0..from { lines[at].owed() == 0 or lines[at].collect_by < as_of }
    }
  }

  claim lines.size == (old lines).size
  claim every at, line in lines {
    line.paid >= (old lines)[at].paid and line == Line { ..(old lines)[at], paid: line.paid }
  }

  claim lines.sum(line => line.collected) == (old lines).sum(line => line.collected)
  claim 0 <= result.sum(share => share.amount) <= limit
  claim every stage: Stage { total_at(lines, stage) == total_at(old lines, stage) }
  claim lines.sum(line => line.spare())
    == (old lines).sum(line => line.spare()) - result.sum(share => share.amount)
  claim lines.sum(line => line.paid)
    == (old lines).sum(line => line.paid) + result.sum(share => share.amount)

  var shares = List<Share>(), left: Int = limit

  // What the lists from this line's month on have collected, over what those months were paid.
  var spare = lines.sum(line => line.spare())
  spec var tightest = 0  // `left` is what the lists from this line on can spare.
  for at in 0..lines.size {
    invariant lines.size == (old lines).size and lines[at..] == (old lines)[at..]
    invariant every i in 0..at {
      lines[i].paid >= (old lines)[i].paid
        and lines[i] == Line { ..(old lines)[i], paid: lines[i].paid }
    }

    invariant spare == lines[at..].sum(line => line.spare())
    invariant 0 <= left <= limit - shares.sum(share => share.amount)
    invariant lines.sum(line => line.paid)
      == (old lines).sum(line => line.paid) + shares.sum(share => share.amount)
    invariant every i in 0..lines.size {
      lines[i..].sum(line => line.spare()) >= if i < at { left } else { 0 }
    }

    invariant every share in shares {
      any i in 0..at {
        lines[i].month == share.month
          and lines[i].paid == (old lines)[i].paid + share.amount
          and share.amount > 0
      }
    }

    invariant if every i in 0..at { (old lines)[i..].sum(line => line.spare()) >= limit } {
      left == limit - shares.sum(share => share.amount)
    }

    invariant every done in 0..at {
      if every i in 0..=done { (old lines)[i..].sum(line => line.spare()) >= limit } {
        shares.sum(share => share.amount) == limit
          or lines[done].owed() == 0
          or lines[done].collect_by < as_of
      }
    }

    invariant left == 0 or every i in 0..at { lines[i].owed() == 0 or lines[i].collect_by < as_of }
    invariant every later in 0..at {
      if lines[later].paid > (old lines)[later].paid {
        as_of <= lines[later].collect_by
          and every i in 0..later { lines[i].owed() == 0 or lines[i].collect_by < as_of }
      }
    }

    invariant every from in 0..at {
      if (old lines)[from..].sum(line => line.spare()) == 0 {
        left == 0 and every i in from..at { lines[i] == (old lines)[i] }
      }
    }

    invariant 0 <= tightest <= at
    invariant every i in 0..tightest { lines[i].owed() == 0 or lines[i].collect_by < as_of }
    invariant if limit == (old lines).sum(line => line.spare()) {
      lines[tightest..].sum(line => line.spare()) == left
    }

    line = lines[at]
    spec tightest = if spare < left { at } else { tightest }
    left = min(left, spare)
    spare -= line.spare()
    amount = min(left, line.owed())
    if amount > 0 and as_of <= line.collect_by {
      spec before = lines
      lines[at].paid += amount
      left -= amount
      shares.push(Share { month: line.month, amount })
      proof one_line_changes_spare(before, lines, at)
    }
  }

  shares
}
