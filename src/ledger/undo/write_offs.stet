// The order in which overpayments were written off, which is kept so that a rejection can leave
// alone those from before its payment.
part of ledger

// What's left of one write-off, of one month's lists. An account's write-offs are numbered from 1,
// and 0 stands for all that an older build made. They're kept in order of number, and then of list.
pub data WrittenOff { number: Size, list: Month, amount: Cents }

// The number that the next write-off will have.
pub fn Account.next_write_off(self) -> Size { (@write_offs.last()?.number else 0) + 1 }

// What's left of the write-offs of this line's lists whose numbers are lower than `first`.
fn Account.written_off_before(self, first: Size, line: Line) -> Int {
  if first == 0 { return 0 }
  line.overpaid.written_off - written_off_from(@write_offs, first, line.month)
}

fn written_off_from(write_offs: [WrittenOff], first: Size, list: Month) -> Int {
  write_offs.sum(part => if part.list == list and part.number >= first { part.amount } else { 0 })
}

// Notes that all that's undecided is about to be written off.
fn note_write_off(edit write_offs: List<WrittenOff>, lines: [Line], number: Size) {
  for line in lines {
    amount = line.overpaid.undecided
    if amount > 0 {
      write_offs.push(WrittenOff { number, list: line.month, amount })
    }
  }
}

// Notes what an older build wrote off, unless that has been done.
fn note_older_write_offs(edit write_offs: List<WrittenOff>, lines: [Line]) {
  var older =
    lines.map(line => WrittenOff { number: 0, list: line.month, amount: line.overpaid.written_off })
  for part in write_offs { older[position(lines, part.list)].amount -= part.amount }
  write_offs = older.filter(part => part.amount > 0) + write_offs
}

// Notes that a raise has cancelled that much of this money's write-off.
fn note_made_good(edit write_offs: List<WrittenOff>, money: Freed, amount: Cents) {
  number = money.write_off else panic("it was written off")
  at = write_offs.partition_point(part => (part.number, part.list) < (number, money.list))
  write_offs[at].amount -= amount
}

// Notes what rejecting a payment from that month's list has cancelled of the write-offs from
// `first` on. The oldest go first, since a later payment's rejection couldn't cancel them. Returns
// what's left of each that it could have cancelled.
fn note_rejection(
  edit write_offs: List<WrittenOff>,
  lines: [Line],
  month: Month,
  first: Size,
) -> List<WrittenOff> {
  var reached = List<WrittenOff>()
  for line in lines[position(lines, month)..].first_items(months_to_collect + 1) {
    var cancelled = written_off_from(write_offs, 0, line.month) - line.overpaid.written_off
    for edit part in write_offs {
      if part.list != line.month or part.number < first { continue }
      cancelled -= part.draw(cancelled)
      reached.push(part)
    }
  }

  reached
}

// Takes up to `limit` from it, and returns how much that was.
fn WrittenOff.draw(edit self, limit: Cents) -> Cents {
  amount = min(limit, @amount)
  @amount -= amount
  amount
}
