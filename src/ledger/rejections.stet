// A rejected payment stays in an account, and its list's month is credited as much. If the credit
// lapses, that money can be left over as an overpayment, though she never had it.
part of ledger

// What this month's lists paid that wasn't rejected.
fn Line.handed(self) -> Int { max(@collected - @credited, 0) }

fn Line.to_repay(self) -> Int { @overpaid.undecided + @overpaid.to_recover }

fn Line.to_repay_less_handed(self) -> Int { @to_repay() - @handed() }

// Makes up for a payment from a list of that month that didn't reach the beneficiary.
// `first_write_off` is the number of the first write-off since it was charged.
pub fn Account.reject(edit self, list_month: Month, amount: Amount, first_write_off: Size) {
  require @lines[0].month <= list_month <= @current_month()
  claim @asks_only_what_was_handed()
  claim @lines.sum(line => line.credited) == (old @lines).sum(line => line.credited) + amount
  claim @approved() <= (old self).approved() and @instalment == old @instalment
  claim old @written_off - amount <= @written_off <= old @written_off
  claim @has_nothing_to_cancel()

  // Whatever was written off before the payment stands.
  claim @lines.size == (old @lines).size and every at, earlier in old @lines {
    @lines[at].overpaid.written_off
      >= (old @undo).written_off_before(first_write_off, earlier.month)
  }

  @credit(list_month, amount, first_write_off)
  @cancel_rejected_debt(copy @lines)
}

// Credits a rejected payment to its list's month. It's owed again, apart from what it cancels of an
// overpayment.
fn Account.credit(edit self, list_month: Month, amount: Amount, first_write_off: Size) {
  require @lines[0].month <= list_month <= @current_month()
  claim @lines.sum(line => line.collected) == (old @lines).sum(line => line.collected)
  claim every line in @lines {
    line.month != list_month or line.collect_by == @current_month() + 3
  }

  // The beneficiary is better off by just that amount, counting what they no longer need to be
  // forgiven, and has no more to repay than before.
  claim @net_owed() - @written_off == (old self).net_owed() - old @written_off + amount
  claim @lines.sum(line => line.credited) == (old @lines).sum(line => line.credited) + amount
  claim @undecided <= old @undecided and @to_recover <= old @to_recover
  claim @approved() <= (old self).approved()
  claim old @written_off - amount <= @written_off <= old @written_off
  claim @has_nothing_to_cancel()

  // Whatever was written off before the payment stands.
  claim every at, earlier in old @lines {
    @lines[at].overpaid.written_off
      >= (old @undo).written_off_before(first_write_off, earlier.month)
  }

  // No more is owed while the lists that had this month are still forgiven a later overpayment.
  claim every at, earlier in old @lines {
    if earlier.month == list_month and @lines[at].owed() > earlier.owed() {
      every i, later in old @lines {
        @lines[i].overpaid.written_off
            == (old @undo).written_off_before(first_write_off, later.month)
          or not (list_month <= later.month <= list_month + 3)
      }
    }
  }

  // Any other write-off stands.
  claim every at, earlier in old @lines {
    list_month <= earlier.month <= list_month + 3
      or @lines[at].overpaid.written_off == earlier.overpaid.written_off
  }

  // Only the list's month gets it. Any month may be paid by what's cancelled.
  claim @lines.size == (old @lines).size
  claim every at, line in old @lines {
    @lines[at].owed() + (@lines[at].paid - line.paid)
        == line.owed() + if line.month == list_month { amount } else { 0 }
      and @lines[at].paid >= line.paid
      and @lines[at].withheld == line.withheld
  }

  at = @position_of(list_month)
  owed = @lines[at].owed()
  standing = @undo.write_offs_before(first_write_off, @lines)
  @lines[at].credited += amount
  reopen_from(edit @lines, at, @current_month())
  @cancel_overpayments()
  prove every i, line in @lines {
    line.month == (old @lines)[i].month
      and line.minimum == (old @lines)[i].minimum
      and line.withheld == (old @lines)[i].withheld
      and line.overpaid.written_off == (old @lines)[i].overpaid.written_off
  }

  prove amount > 0 or @lines[at].owed() <= owed
  owed_again = max(@lines[at].owed() - owed, 0)
  @written_off -= cancel_write_offs(edit @lines, at, owed_again, standing)
  prove @lines.sum(line => line.credited) == (old @lines).sum(line => line.credited) + amount
  prove every i, line in old @lines {
    Int(line.month) - Int(@lines[0].month) == i
      and @lines[i].minimum == line.minimum
      and @lines[i].withheld == line.withheld
      and (amount > 0 or @lines[i].overpaid.written_off == line.overpaid.written_off)
  }

  @undo.note_rejection(@lines, list_month, first_write_off)
}

// Pays up to `limit` of one month from what was written off of the lists that had it, and returns
// how much that was. `standing` has what must be left of each line's write-offs.
fn cancel_write_offs(edit lines: List<Line>, at: Int, limit: Cents, standing: [Int]) -> Int {
  proved require 0 <= at < lines.size and limit <= lines[at].owed()
  require standing.size == lines.size
  require every i, line in lines { 0 <= standing[i] <= line.overpaid.written_off }
  proved require every i in 0..lines.size { lines[i..].sum(line => line.spare()) >= 0 }

  claim every i in 0..lines.size { lines[i..].sum(line => line.spare()) >= 0 }
  claim 0 <= result <= limit and lines.size == (old lines).size
  claim lines.sum(line => line.credited) == (old lines).sum(line => line.credited)
  claim total_at(lines, :written_off) == total_at(old lines, :written_off) - result
  claim lines.sum(line => line.paid) == (old lines).sum(line => line.paid) + result
  claim every i, line in old lines {
    written_off = lines[i].overpaid.written_off
    lines[i].differs_only_in_paid_or_overpaid(line)
      and lines[i].paid == line.paid + (if i == at { result } else { 0 })
      and lines[i].overpaid == Overpaid { ..line.overpaid, written_off }
      and if at <= i <= at + 3 {
        standing[i] <= written_off <= line.overpaid.written_off
          and (written_off == standing[i] or result == limit)
      } else {
        written_off == line.overpaid.written_off
      }
  }

  var left: Int = limit
  for list in at..min(at + months_to_collect + 1, lines.size) {
    invariant 0 <= left <= limit and lines.size == (old lines).size
    invariant every i, line in old lines {
      written_off = lines[i].overpaid.written_off
      lines[i].differs_only_in_paid_or_overpaid(line)
        and lines[i].paid == line.paid + (if i == at { limit - left } else { 0 })
        and lines[i].overpaid == Overpaid { ..line.overpaid, written_off }
        and if at <= i < list {
          standing[i] <= written_off <= line.overpaid.written_off
            and (written_off == standing[i] or left == 0)
        } else {
          written_off == line.overpaid.written_off
        }
    }

    amount = min(left, lines[list].overpaid.written_off - standing[list])
    spec before = lines
    lines[list].overpaid.written_off -= amount
    proof one_line_changes_spare(before, lines, list)
    spec between = lines
    lines[at].paid += amount
    proof one_line_changes_spare(between, lines, at)
    left -= amount
  }

  limit - left
}

// Uses rejected payments' credits to cancel what's to repay beyond what she was handed. `unlowered`
// has the lines as they were before this change lowered any.
fn Account.cancel_rejected_debt(edit self, unlowered: [Line]) {
  claim @asks_only_what_was_handed()
  claim if (old self).has_nothing_to_cancel() { @has_nothing_to_cancel() }
  claim @undecided <= old @undecided and @to_recover <= old @to_recover
  claim @approved() <= (old self).approved()
  claim identical(self, Account {
    ..old self,
    lines: @lines,
    undecided: @undecided,
    to_recover: @to_recover,
    undo: @undo,
  })

  claim @lines.sum(line => line.collected) == (old @lines).sum(line => line.collected)
  claim @lines.sum(line => line.credited) == (old @lines).sum(line => line.credited)
  claim has_paid_credits(@lines, old @lines)
  claim ever_lapsed(@lines, @undo) == ever_lapsed(old @lines, old @undo)

  proof spare_adds_up(@lines)
  earlier = copy @lines
  pay_own_credits(edit @lines, unlowered)
  pay_other_credits(edit @lines)
  if @lines == earlier { return }

  @undo.note_credits_paid(@lines, earlier, unlowered)
  prove is_balanced(@lines) and has_paid_credits(@lines, earlier)
  prove @lines.sum(line => line.collected) == earlier.sum(line => line.collected)
  prove total_at(@lines, :undecided) <= total_at(earlier, :undecided)
  prove total_at(@lines, :to_recover) <= total_at(earlier, :to_recover)
  prove total_at(@lines, :recovered) == total_at(earlier, :recovered)
  prove total_at(@lines, :written_off) == total_at(earlier, :written_off)
  proof spare_adds_up(@lines)
  @undecided = @lines.sum(line => line.overpaid.undecided)
  @to_recover = @lines.sum(line => line.overpaid.to_recover)
}

// Whether the lines differ only in that what was to repay has paid credits, perhaps lapsed ones.
spec fn has_paid_credits(lines: [Line], earlier: [Line]) -> Bool {
  lines.size == earlier.size and every at, line in lines {
    other = earlier[at]
    line.has_caught_up_from(other)
      and other.paid <= line.paid <= max(other.paid, other.credited)
      and line.overpaid.is_left_of(other.overpaid)
      and line.overpaid.undecided <= other.overpaid.undecided
      and line.overpaid.written_off == other.overpaid.written_off
  }
}

// What a lowering leaves to repay of one month's lists, beyond what they handed over, is their own
// rejected money.
fn pay_own_credits(edit lines: List<Line>, unlowered: [Line]) {
  proved require is_balanced(lines)
  claim is_balanced(lines) and has_paid_credits(lines, old lines)

  if not lines.any(line => line.is_lower_than_in(unlowered)) { return }
  for at in 0..lines.size {
    excess = lines[at].to_repay() - max(lines[at].handed(), unlowered[at].to_repay())
    if excess > 0 { _ = pay_credit(edit lines, at, at, excess) }
  }
}

fn Line.is_lower_than_in(self, earlier: [Line]) -> Bool {
  @entitled < earlier[position(earlier, @month)].entitled
}

// One rejected payment may have paid another's credit, so the total can still be too much.
fn pay_other_credits(edit lines: List<Line>) {
  proved require is_balanced(lines)
  claim is_balanced(lines) and has_paid_credits(lines, old lines)
  claim lines.sum(line => line.to_repay_less_handed()) <= 0

  var excess = lines.sum(line => line.to_repay_less_handed())
  for at in 0..lines.size {
    invariant is_balanced(lines) and has_paid_credits(lines, old lines)
    invariant excess == lines.sum(line => line.to_repay_less_handed())
    invariant excess <= 0 or every i in 0..at { lines[i].paid >= lines[i].credited }

    for list in reverse 0..lines.size {
      invariant excess <= 0 or every i in 0..at { lines[i].paid >= lines[i].credited }
      invariant excess <= 0
        or lines[at].paid >= lines[at].credited
        or every i in list..lines.size { lines[i].to_repay() == 0 }

      if excess <= 0 { return }
      if lines[at].paid >= lines[at].credited { break }
      proof rejected_money_is_spare(lines, list, at)
      excess -= pay_credit(edit lines, list, at, excess)
    }
  }

  prove excess <= 0 or lines.sum(line => line.spare() + line.to_repay_less_handed()) <= 0
}

// Why an older list's overpayment can pay a later month's credit: the excess is later lists'
// rejected money, which is paying older months.
proof fn rejected_money_is_spare(lines: [Line], list: Int, at: Int) {
  require lines.sum(line => line.spare()) == 0 and 0 <= list < lines.size and 0 <= at < lines.size
  require every i in 0..at { lines[i].paid >= lines[i].credited }
  require every i in list + 1..lines.size { lines[i].to_repay() == 0 }
  claim every from in list + 1..at + 1 {
    lines[from..].sum(line => line.spare()) >= lines.sum(line => line.to_repay_less_handed())
  } by {
    prove lines[from..].sum(line => line.to_repay_less_handed()) <= 0
    prove lines[..from].sum(line => line.spare() + line.to_repay_less_handed()) <= 0
  }
}

// Pays up to `limit` of the credit at `at` with what's to repay at `list`, and returns how much.
fn pay_credit(edit lines: List<Line>, list: Int, at: Int, limit: Cents) -> Cents {
  proved require is_balanced(lines) and 0 <= list < lines.size and 0 <= at < lines.size
  proved require every from in list + 1..at + 1 { limit <= lines[from..].sum(line => line.spare()) }

  claim is_balanced(lines) and has_paid_credits(lines, old lines)
  claim lines.sum(line => line.to_repay_less_handed())
    == (old lines).sum(line => line.to_repay_less_handed()) - result
  claim result == limit or lines[at].paid >= lines[at].credited or lines[list].to_repay() == 0

  spec before = lines
  most = min(limit, max(lines[at].credited - lines[at].paid, 0))
  undecided = lines[list].overpaid.draw(:undecided, most)
  amount = undecided + lines[list].overpaid.draw(:to_recover, most - undecided)
  proof one_line_changes_spare(before, lines, list)
  spec between = lines
  line = lines[at]
  lapsed = line.lapsed - max(amount - line.owed(), 0)
  lines[at] = Line { ..line, paid: line.paid + amount, lapsed }
  proof one_line_changes_spare(between, lines, at)
  amount
}
