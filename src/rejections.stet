// A rejected payment stays in an account, and its list's month is credited as much. If the credit
// lapses, that money can be left over as an overpayment, though she never had it.
part of ledger

// What this month's lists paid that wasn't rejected.
fn Line.handed(self) -> Int { max(@collected - @credited, 0) }

fn Line.to_repay(self) -> Int { @overpaid.undecided + @overpaid.to_recover }

fn Line.unhanded(self) -> Int { @to_repay() - @handed() }

// Makes up for a payment from a list of that month that didn't reach the beneficiary.
// `first_write_off` is the number of the first write-off since it was charged.
pub fn Account.reject(edit self, list_month: Month, amount: Amount, first_write_off: Size) {
  require @lines[0].month <= list_month <= @current_month()
  claim @asks_only_what_was_handed()
  claim @lines.sum(line => line.credited) == (old @lines).sum(line => line.credited) + amount
  claim @approved() <= (old self).approved() and @instalment == old @instalment
  claim old @written_off - amount <= @written_off <= old @written_off
  claim @has_nothing_to_cancel()

  // Whatever was written off before the payment stands.
  claim @lines.size == (old @lines).size and every at, earlier in old @lines {
    @lines[at].overpaid.written_off >= (old self).written_off_before(first_write_off, earlier)
  }

  @credit(list_month, amount, first_write_off)
  @cancel_unhanded(copy @lines)
}

// Uses rejected payments' credits to cancel what's to repay beyond what she was handed. `unlowered`
// has the lines as they were before this change lowered any.
fn Account.cancel_unhanded(edit self, unlowered: [Line]) {
  claim @asks_only_what_was_handed()
  claim if (old self).has_nothing_to_cancel() { @has_nothing_to_cancel() }
  claim @undecided <= old @undecided and @to_recover <= old @to_recover
  claim @approved() <= (old self).approved()
  claim identical(self, Account {
    ..old self,
    lines: @lines,
    undecided: @undecided,
    to_recover: @to_recover,
    freed: @freed,
    unlapsed: @unlapsed,
  })

  claim @lines.sum(line => line.collected) == (old @lines).sum(line => line.collected)
  claim @lines.sum(line => line.credited) == (old @lines).sum(line => line.credited)
  claim has_paid_credits(@lines, old @lines)

  proof spare_adds_up(@lines)
  earlier = copy @lines
  pay_own_credits(edit @lines, unlowered)
  pay_other_credits(edit @lines)
  if @lines == earlier { return }

  given_up = note_credits_paid(edit @freed, @lines, earlier, unlowered)
  spec paid = @lines
  move_unlapsed(edit @lines, earlier, given_up)
  prove is_balanced(@lines) and has_paid_credits(@lines, earlier)
  prove @lines.sum(line => line.unhanded()) == paid.sum(line => line.unhanded())
  prove @lines.sum(line => line.collected) == earlier.sum(line => line.collected)
  prove total_at(@lines, :undecided) <= total_at(earlier, :undecided)
  prove total_at(@lines, :to_recover) <= total_at(earlier, :to_recover)
  prove total_at(@lines, :recovered) == total_at(earlier, :recovered)
  prove total_at(@lines, :written_off) == total_at(earlier, :written_off)
  note_out_of_reach(edit @freed, @lines, earlier)
  note_passed_on(edit @unlapsed, @lines, @freed, unlowered)
  proof spare_adds_up(@lines)
  @undecided = @lines.sum(line => line.overpaid.undecided)
  @to_recover = @lines.sum(line => line.overpaid.to_recover)
}

// Whether the lines differ only in that what was to repay has paid credits, perhaps lapsed ones.
spec fn has_paid_credits(lines: [Line], earlier: [Line]) -> Bool {
  ever_lapsed(lines) == ever_lapsed(earlier)
    and lines.size == earlier.size
    and every at, line in lines {
      other = earlier[at]
      line.has_caught_up_from(other)
        and other.paid <= line.paid <= max(other.paid, other.credited)
        and line.overpaid.is_left_of(other.overpaid)
        and line.overpaid.undecided <= other.overpaid.undecided
        and line.overpaid.written_off == other.overpaid.written_off
    }
}

// What a lowering leaves to repay of one month's lists, beyond what they handed over, is their own
// rejected money.
fn pay_own_credits(edit lines: List<Line>, unlowered: [Line]) {
  proved require is_balanced(lines)
  claim is_balanced(lines) and has_paid_credits(lines, old lines)

  if not lines.any(line => line.is_lower_than_in(unlowered)) { return }
  for at in 0..lines.size {
    excess = lines[at].to_repay() - max(lines[at].handed(), unlowered[at].to_repay())
    if excess > 0 { _ = pay_credit(edit lines, at, at, excess) }
  }
}

fn Line.is_lower_than_in(self, earlier: [Line]) -> Bool {
  @entitled < earlier[position(earlier, @month)].entitled
}

// One rejected payment may have paid another's credit, so the total can still be too much.
fn pay_other_credits(edit lines: List<Line>) {
  proved require is_balanced(lines)
  claim is_balanced(lines) and has_paid_credits(lines, old lines)
  claim lines.sum(line => line.unhanded()) <= 0

  var excess = lines.sum(line => line.unhanded())
  for at in 0..lines.size {
    invariant is_balanced(lines) and has_paid_credits(lines, old lines)
    invariant excess == lines.sum(line => line.unhanded())
    invariant excess <= 0 or every i in 0..at { lines[i].paid >= lines[i].credited }

    for list in reverse 0..lines.size {
      invariant excess <= 0 or every i in 0..at { lines[i].paid >= lines[i].credited }
      invariant excess <= 0
        or lines[at].paid >= lines[at].credited
        or every i in list..lines.size { lines[i].to_repay() == 0 }

      if excess <= 0 { return }
      if lines[at].paid >= lines[at].credited { break }
      proof rejected_money_is_spare(lines, list, at)
      excess -= pay_credit(edit lines, list, at, excess)
    }
  }

  prove excess <= 0 or lines.sum(line => line.spare() + line.unhanded()) <= 0
}

// Why an older list's overpayment can pay a later month's credit: the excess is later lists'
// rejected money, which is paying older months.
proof fn rejected_money_is_spare(lines: [Line], list: Int, at: Int) {
  require lines.sum(line => line.spare()) == 0 and 0 <= list < lines.size and 0 <= at < lines.size
  require every i in 0..at { lines[i].paid >= lines[i].credited }
  require every i in list + 1..lines.size { lines[i].to_repay() == 0 }
  claim every from in list + 1..at + 1 {
    lines[from..].sum(line => line.spare()) >= lines.sum(line => line.unhanded())
  } by {
    prove lines[from..].sum(line => line.unhanded()) <= 0
    prove lines[..from].sum(line => line.spare() + line.unhanded()) <= 0
  }
}

// Pays up to `limit` of the credit at `at` with what's to repay at `list`, and returns how much.
fn pay_credit(edit lines: List<Line>, list: Int, at: Int, limit: Cents) -> Cents {
  proved require is_balanced(lines) and 0 <= list < lines.size and 0 <= at < lines.size
  proved require every from in list + 1..at + 1 { limit <= lines[from..].sum(line => line.spare()) }

  claim is_balanced(lines) and has_paid_credits(lines, old lines)
  claim lines.sum(line => line.unhanded()) == (old lines).sum(line => line.unhanded()) - result
  claim result == limit or lines[at].paid >= lines[at].credited or lines[list].to_repay() == 0

  spec before = lines
  most = min(limit, max(lines[at].credited - lines[at].paid, 0))
  undecided = lines[list].overpaid.draw(:undecided, most)
  amount = undecided + lines[list].overpaid.draw(:to_recover, most - undecided)
  proof one_line_changes_spare(before, lines, list)
  spec between = lines
  line = lines[at]
  unlapsed = max(amount - line.owed(), 0)
  lines[at] = Line {
    ..line,
    paid: line.paid + amount,
    lapsed: line.lapsed - unlapsed,
    unlapsed: line.unlapsed + unlapsed,
  }

  proof one_line_changes_spare(between, lines, at)
  amount
}

// Brings `freed` up to date with the credits that have been paid since `earlier`, and returns which
// months' money may have paid them, likeliest first.
fn note_credits_paid(
  edit freed: List<Freed>,
  lines: [Line],
  earlier: [Line],
  unlowered: [Line],
) -> List<Share> {
  var given_up = List.filled_by(lines.size, at => Share {
    month: lines[at].month,
    amount: unlowered[at].withheld - lines[at].withheld,
  })

  uncancelled = copy freed
  follow_up(edit freed, lines, reached: [])
  for Line { month, .. } in lines {
    amount = left_to_repay(uncancelled, month) - left_to_repay(freed, month)
    given_up.push(Share { month, amount })
  }

  // If another overpayment paid what had lapsed, this lowering's takes its place.
  var left = earlier.sum(line => line.lapsed) - lines.sum(line => line.lapsed) - total(given_up)
  for edit money in freed {
    is_lowered = lines[position(lines, money.month)].is_lower_than_in(unlowered)
    if left <= 0 or not is_lowered or not money.is_to_repay() { continue }
    amount = min(left, money.amount)
    given_up.push(Share { month: money.month, amount })
    money.amount -= amount
    left -= amount
  }

  given_up
}

// What has come off the lapsed total since `earlier` was paid with what months had `given_up`. So
// it lapses again when those are put back.
fn move_unlapsed(edit lines: List<Line>, earlier: [Line], take given_up: List<Share>) {
  claim ever_lapsed(lines) == ever_lapsed(old lines) and lines.size == (old lines).size
  claim every at in 0..=lines.size {
    lines[at..].sum(line => line.spare()) == (old lines)[at..].sum(line => line.spare())
  }

  claim every at, line in lines { line == Line { ..(old lines)[at], unlapsed: line.unlapsed } }

  for at in 0..lines.size {
    var left = earlier[at].lapsed - lines[at].lapsed
    for edit share in given_up {
      if left == 0 { break }
      (from, amount) = (position(lines, share.month), min(left, share.amount))
      lines[at].unlapsed -= amount
      lines[from].unlapsed += amount
      share.amount -= amount
      left -= amount
    }
  }
}
