fn Account.expect_undo_log_to_agree(self) {
  for line in @lines {
    freed = Stage.all.map(
      stage => @undo.freed
        .filter(money => money.list == line.month and money.stage == stage)
        .sum(money => money.amount)
    )
    [undecided, to_recover, recovered, written_off] = freed else panic("there are four stages")
    others = @undo.write_offs.filter(part => part.list == line.month)
    expect written_off + others.sum(part => part.other_causes) == line.overpaid.written_off
    expect undecided <= line.overpaid.undecided and recovered <= line.overpaid.recovered
    expect to_recover + recovered <= line.overpaid.to_recover + line.overpaid.recovered
  }

  for money in @undo.freed.filter(each => each.stage == :written_off) {
    expect @undo.write_offs.count(part => part.took(money)) == 1
  }
}

test "the undo log agrees with the lines, through a stop, a late upload and their correction" (
  rounds: Rounds,
  uploaded: Few,
) {
  var account = account_with_past(rounds)
  account.expect_undo_log_to_agree()

  (span, list_month) = (any_span(), account.current_month())
  _ = account.add_award(span.award(0))
  _ = account.pay(list_month, uploaded * 1000, awards_since: 1)
  account.expect_undo_log_to_agree()

  first_write_off = account.next_write_off()
  if each(true, false) { account.write_off() } else { account.recover_over(2) }
  pass_months(edit account, 1)
  account.expect_undo_log_to_agree()

  _ = account.add_award(span.award(1000))
  account.expect_undo_log_to_agree()

  account.reject(list_month, uploaded * 1000, first_write_off)
  account.expect_undo_log_to_agree()
}
