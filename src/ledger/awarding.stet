// The steps of entering an award, which may raise some months and lower others.
part of ledger

// Returns the back pay, which is what the award adds to the months before the current one, less
// what lapses again.
pub fn Account.add_award(edit self, award: Award) -> Int {
  require every part in @undo.unlapsed { part.month >= @lines[0].month }
  claim @awards == old @awards + [award] and @current_month() == (old self).current_month()
  claim @lines[0].month <= award.from
  claim @lines.sum(line => line.collected) == (old @lines).sum(line => line.collected)

  claim result == @lines.sum(line => if line.month < @current_month() {
    lapsed_again = max(line.lapsed - ((old self).line_for(line.month)?.lapsed else 0), 0)
    max(line.entitled - awarded(old @awards, line.month) - lapsed_again, 0)
  } else {
    0
  })

  // Whatever the award leaves owed can be collected for three more months.
  claim every line in @lines_before(old self) {
    line.owed() <= awarded(old @awards, line.month) or line.collect_by == @current_month() + 3
  }

  claim every at, earlier in old @lines {
    line = @lines_from(old self)[at]
    line.owed() <= earlier.owed() or line.collect_by == @current_month() + 3
  }

  // All of that is owed, unless it cancels an overpayment. None of it is withheld.
  claim @lines.size >= (old @lines).size and @has_nothing_to_cancel()
  claim every line in @lines_before(old self) { line.owed() + line.paid == line.entitled }
  claim every at, earlier in old @lines {
    line = @lines_from(old self)[at]
    if line.entitled >= earlier.entitled {
      line.payable() == earlier.payable() + line.entitled - earlier.entitled
    }
  }

  // What has lapsed is never owed again, though the money from a lowered month may pay it.
  claim every at, earlier in old @lines {
    line = @lines_from(old self)[at]
    if line.entitled >= earlier.entitled {
      line.paid + line.lapsed >= earlier.paid + earlier.lapsed
    }
  }

  // What an award takes off the lapsed total is kept to lapse again, and only that lapses again.
  claim ever_lapsed(@lines, @undo) == ever_lapsed(old @lines, old @undo)
  claim if every line in @lines { line.entitled >= awarded(old @awards, line.month) } {
    every at, earlier in old @lines {
      @lines_from(old self)[at].lapsed >= earlier.lapsed - max(earlier.credited - earlier.paid, 0)
    }
  }

  // None of that is owed when the part of the award that it was taken from is put back.
  claim every at, earlier in old @lines {
    @lines_from(old self)[at].revives_nothing_of(earlier, old @undo.unlapsed)
  }

  // No award takes more from a month, or adds to what a supervisor has decided on.
  claim every at, earlier in old @lines {
    @lines_from(old self)[at].withheld <= earlier.withheld
      and @lines_from(old self)[at].lapsed
        <= earlier.lapsed + unlapsed_in(old @undo.unlapsed, earlier.month)
  }

  claim @approved() <= (old self).approved()

  // She isn't left to repay more than she was handed.
  claim @asks_only_what_was_handed()

  // It undoes no write-off but one that a lowering caused.
  claim 0 <= old @written_off - @written_off <= forgiven(old @undo.freed)

  @reach_back_to(award.from)
  (before, now) = (copy @lines, @current_month())
  prove every line in @lines_before(old self) { unlapsed_in(@undo.unlapsed, line.month) == 0 }
  older_raise = @undo.fill_in_for_older_builds(@lines, @awards)
  @apply(award, older_raise)
  @cancel_overpayments()
  @undo.follow_up(@lines)
  @cancel_rejected_debt(before)
  @lines.sum(line => if line.month < now {
    earlier = before[position(before, line.month)]
    max(line.entitled - earlier.entitled - max(line.lapsed - earlier.lapsed, 0), 0)
  } else {
    0
  })
}

// Raises the months that the award adds to, and then lowers those that it takes from. `older_raise`
// counts as the first of the raises that it may take back.
fn Account.apply(edit self, award: Award, older_raise: Raise?) {
  claim @awards == old @awards + [award]
  claim @approved() <= (old self).approved()
  claim 0 <= old @written_off - @written_off <= forgiven(old @undo.freed)
  claim @lines.sum(line => line.collected) == (old @lines).sum(line => line.collected)
  claim ever_lapsed(@lines, @undo) == ever_lapsed(old @lines, old @undo)
  claim @lines.size == (old @lines).size
  claim every at, line in @lines {
    earlier = (old @lines)[at]
    line.month == earlier.month
      and line.entitled == (if award.covers(line.month) { award.amount } else { earlier.entitled })
      and (line.owed() <= earlier.owed() or line.collect_by == @current_month() + 3)
  }

  claim every at, earlier in old @lines {
    line = @lines[at]
    line.withheld <= earlier.withheld
      and line.lapsed
        <= earlier.lapsed
          + (if line.entitled > earlier.entitled {
            unlapsed_in(old @undo.unlapsed, earlier.month)
          } else {
            0
          })
      and line.credited == earlier.credited
      and line.minimum == earlier.minimum
      and (line.entitled < earlier.entitled
        or (line.withheld == earlier.withheld
          and line.paid + line.lapsed >= earlier.paid + earlier.lapsed))
  }

  claim if every at, line in old @lines { @lines[at].entitled >= line.entitled } {
    every at, line in old @lines { @lines[at].lapsed >= line.lapsed }
  }

  claim every at, line in @lines {
    line.revives_nothing_of((old @lines)[at], old @undo.unlapsed)
  }

  (earlier, now) = (copy @lines, @current_month())
  proof spare_adds_up(@lines)
  @undo.note_paid_since(@lines)
  raises = if older_raise is some(raise) { [raise] + @undo.raises } else { @undo.raises }
  @awards.push(award)
  raise_months(edit @lines, edit @undo, award, now)
  spec raised = @lines
  prove every at, line in raised { line.revives_nothing_of(earlier[at], old @undo.unlapsed) }
  prove raised.sum(line => line.collected) == earlier.sum(line => line.collected)
  prove total_at(raised, :recovered) == total_at(earlier, :recovered)
  prove total_at(raised, :to_recover) <= total_at(earlier, :to_recover)
  prove total_at(raised, :written_off) <= total_at(earlier, :written_off)
  prove total_at(raised, :written_off)
    >= total_at(earlier, :written_off) - forgiven(old @undo.freed)
  if first_owed_more(@lines, earlier) is some(at) { reopen_from(edit @lines, at, now) }
  spec reopened = @lines
  prove every at, line in reopened {
    line == Line { ..raised[at], collect_by: line.collect_by }
      and (line.owed() <= earlier[at].owed() or line.collect_by == now + 3)
  }

  lower_in_steps(edit @lines, edit @undo, raises, award, now)
  prove every at, line in @lines {
    line.month == earlier[at].month
      and line.collect_by == reopened[at].collect_by
      and line.owed() <= reopened[at].owed()
      and line.entitled
        == (if award.covers(line.month) { award.amount } else { earlier[at].entitled })
  }

  prove @lines[@lines.size - 1].month == now
  proof spare_adds_up(@lines)
  @undecided = @lines.sum(line => line.overpaid.undecided)
  @to_recover = @lines.sum(line => line.overpaid.to_recover)
  @written_off = @lines.sum(line => line.overpaid.written_off)
}

fn first_owed_more(lines: [Line], earlier: [Line]) -> Int? {
  require lines.size == earlier.size
  claim if result is some(at) { 0 <= at < lines.size }
  claim every at in 0..(result else lines.size) { lines[at].owed() <= earlier[at].owed() }

  for at, line in lines {
    if line.owed() > earlier[at].owed() { return at }
  }

  none
}
