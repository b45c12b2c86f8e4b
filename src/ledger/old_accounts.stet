// What older builds didn't note about an account's past, and how that's made up for.
//
// Most of it is done as the account is read, by the upgrades in old_accounts/. They don't call the
// ledger's helpers, since a change to those mustn't change how an old row is read. The two repairs
// here can't be done then, because they depend on the account as it is when an award is entered.
part of ledger

// Gets the log ready for an award. Returns a raise that may be missing from it.
fn UndoLog.fill_in_for_older_builds(edit self, lines: [Line], awards: [Award]) -> Raise? {
  claim has_only_placed(@unlapsed, old @unlapsed)

  @place_older_unlapsed(lines, awards)
  recent_raise(lines, awards, now: lines[lines.size - 1].month)
}

// An older build didn't note which lowering took what had lapsed, and lapsed it again once all the
// month's money was made good. But it can't have been one from before the month could lapse.
fn UndoLog.place_older_unlapsed(edit self, lines: [Line], awards: [Award]) {
  claim has_only_placed(@unlapsed, old @unlapsed)

  for edit part in @unlapsed {
    if part.above is not none { continue }
    Line { month, entitled, .. } = lines[position(lines, part.month)]
    made_good = @freed.sum(money => if money.month == month { money.amount } else { 0 })
    in_time = awards.count(award => award.entered_in() <= month + months_to_collect)
    part.place(entitled, made_good, taken_from: highest_since(awards, in_time, month))
  }
}

// Whether the amounts are the same, and no raise would reach less of them.
spec fn has_only_placed(unlapsed: [Unlapsed], earlier: [Unlapsed]) -> Bool {
  total_unlapsed(unlapsed) == total_unlapsed(earlier)
    and every month: Month { unlapsed_in(unlapsed, month) == unlapsed_in(earlier, month) }
    and every month: Month, entitled: Int {
      unlapsed_below(unlapsed, month, entitled) >= unlapsed_below(earlier, month, entitled)
    }
}

// An older build didn't note its raises. But if one took months higher than they had ever been, and
// they can still be collected, then all that has lapsed of them had lapsed before it.
fn recent_raise(lines: [Line], awards: [Award], now: Month) -> Raise? {
  last_older =
    try awards.find_last_where(award => not (now - months_to_collect <= award.entered_in() <= now))
  Raise.of(
    lines,
    at => raised_from(highest_since(awards[..last_older + 1], 0, lines[at].month), lines[at]),
  )
}
