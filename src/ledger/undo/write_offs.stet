// The order in which overpayments were written off, which is kept so that a rejection can leave
// alone those from before its payment.
part of ledger

// What's left of one write-off of one month's lists, apart from any freed money that it took. They
// are kept in order of number and then of list, even once nothing is left.
pub data WrittenOff { number: Size, list: Month, other_causes: Cents }

// Takes up to `limit` from it, and returns how much that was.
fn WrittenOff.draw(edit self, limit: Cents) -> Cents {
  amount = min(limit, @other_causes)
  @other_causes -= amount
  amount
}

fn WrittenOff.took(self, money: Freed) -> Bool {
  money.stage == :written_off and money.next_write_off == @number and money.list == @list
}

// The number that the next write-off will have. Payments and freed money each save this, to tell
// which write-offs came after them.
pub fn Account.next_write_off(self) -> Size { @undo.next_write_off() }

fn UndoLog.next_write_off(self) -> Size { (@write_offs.last()?.number else 0) + 1 }

// What's left of the write-offs of that month's lists whose numbers are lower than `number`.
spec fn written_off_before(
  freed: [Freed],
  write_offs: [WrittenOff],
  number: Int,
  list: Month,
) -> Int {
  freed.sum(money => {
    is_taken = money.stage == :written_off and money.next_write_off < number
    if is_taken and money.list == list { money.amount } else { 0 }
  })
    + write_offs.sum(part => {
      is_earlier = part.list == list and part.number < number
      if is_earlier { part.other_causes } else { 0 }
    })
}

spec fn UndoLog.written_off_before(self, number: Int, list: Month) -> Int {
  written_off_before(@freed, @write_offs, number, list)
}

// What's left of the write-offs before that one, for each line.
fn UndoLog.write_offs_before(self, number: Size, lines: [Line]) -> List<Int> {
  proved require has_each_month_in_order(lines)
  claim result.size == lines.size
    and every at, line in lines { result[at] == @written_off_before(number, line.month) }

  var amounts = List.filled(lines.size, 0)
  for money in @freed {
    if money.stage != :written_off or money.next_write_off >= number { continue }
    amounts[position(lines, money.list)] += money.amount
  }

  for done, part in @write_offs {
    invariant every at, line in lines {
      amounts[at] == written_off_before(@freed, @write_offs[..done], number, line.month)
    }

    if part.number < number { amounts[position(lines, part.list)] += part.other_causes }
  }

  amounts
}

// Notes that all that's undecided is about to be written off.
fn UndoLog.note_write_off(edit self, lines: [Line]) {
  var other_causes = lines.map(line => line.overpaid.undecided)
  for money in @freed {
    if money.stage == :undecided { other_causes[position(lines, money.list)] -= money.amount }
  }

  @note_decision(:written_off)
  number = @next_write_off()
  for at, line in lines {
    if line.overpaid.undecided == 0 { continue }
    @write_offs.push(WrittenOff { number, list: line.month, other_causes: other_causes[at] })
  }
}

// A raise has made good this money without cancelling its write-off, which from now on stands like
// any other.
fn UndoLog.note_left_standing(edit self, money: Freed) {
  if money.amount == 0 { return }
  at = @write_offs.partition_point(
    part => (part.number, part.list) < (money.next_write_off, money.list)
  )
  @write_offs[at].other_causes += money.amount
}

// What a rejection did to the write-offs.
data Rejection {
  cancelled: List<Cents>,  // What it cancelled of each item of `freed`.
  reached: List<Int>,      // The position in `write_offs` of each that it could have cancelled.
}

// Notes what rejecting a payment from that month's list has cancelled of the write-offs from
// `first` on. The oldest go first, since a later payment's rejection couldn't cancel them. Of each
// one, what has other causes goes first, and then the money that was freed last.
fn UndoLog.note_rejection(edit self, lines: [Line], month: Month, first: Size) {
  proved require has_each_month_in_order(lines)

  noted = @write_offs_before(@next_write_off(), lines)
  var cancelled = List.filled(@freed.size, Cents(0)), reached = List<Int>()
  for line in lines[position(lines, month)..].first_items(months_to_collect + 1) {
    var left = noted[position(lines, line.month)] - line.overpaid.written_off
    for at, edit part in @write_offs {
      if part.list != line.month or part.number < first { continue }
      reached.push(at)
      left -= part.draw(left)
      for i, money in reverse @freed {
        if left == 0 { break }
        if not part.took(money) { continue }
        cancelled[i] = min(left, money.amount)
        left -= cancelled[i]
      }
    }
  }

  @follow_up(lines, Rejection { cancelled, reached })
}
