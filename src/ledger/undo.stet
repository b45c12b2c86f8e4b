// What an account remembers of its past, so that a correction can undo it. No statement shows this.
part of ledger

// Each list has a part in undo/. They agree with the account's lines in two ways, which undo.tests
// checks:
// - All that's written off of a month's lists is in either `freed` or `write_offs`, and not in
//   both.
// - At any other stage, `freed` is part of those lists' overpayment, and the rest has other causes.
//   An instalment doesn't update it, so until the next `follow_up`, money that has been recovered
//   may still be down as to recover.
pub data UndoLog {
  freed: List<Freed> = [],  // What lowered months had been paid, for a raise to make good.
  unlapsed: List<Unlapsed> = [],  // What lowerings took off the lapsed total, to lapse again.
  raises: List<Raise> = [],  // What had lapsed before each raise, for a lowering to leave lapsed.
  write_offs: List<WrittenOff> = [],  // When money was written off, for a rejection to go by.
}
