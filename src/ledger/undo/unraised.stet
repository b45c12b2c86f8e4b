// What had lapsed before each raise, which is kept so that it stays lapsed if the raise is taken
// back.
part of ledger

// It has each month from the first that it raised, through the last that had lapsed at all.
pub data Raise { months: List<Unraised> }

pub data Unraised {
  month: Month,
  entitled: Amount?,  // It's none if this month wasn't raised.
  lapsed: Cents,
}

// Notes the raise that has been entered since `earlier`. `unlapsed` is as it was before the raise.
fn note_raise(edit raises: List<Raise>, lines: [Line], earlier: [Line], unlapsed: [Unlapsed]) {
  add_raise(edit raises, Raise.of(earlier, at => raised_from(earlier[at].entitled, lines[at])))

  // If it lapsed anything again, what it added beyond that is another raise, which came after.
  lapsed_again =
    unlapsed.filter(part => part.reached_by(lines[position(lines, part.month)].entitled) > 0)
  if lapsed_again.is_empty() { return }
  add_raise(edit raises, Raise.of(lines, at => {
    line = lines[at]
    newly_owed = line.owed() - earlier[at].owed()
    raised_from(top_of(lapsed_again, line.month) else (line.entitled - newly_owed), line)
  }))
}

fn raised_from(amount: Int, line: Line) -> Amount? {
  if amount < line.entitled { amount } else { none }
}

fn add_raise(edit raises: List<Raise>, take new: Raise?) {
  raise = new else return
  if raises.last()?.stands_for(raise) != true { raises.push(raise) }
}

// Where freed money has paid what had lapsed before a raise, there's that much less to leave
// lapsed.
fn UndoLog.note_paid_since(edit self, lines: [Line]) {
  var unlapsed = List.filled(lines.size, 0)
  for part in @unlapsed { unlapsed[position(lines, part.month)] += part.amount }
  for edit raise in @raises {
    for edit month in raise.months {
      at = position(lines, month.month)
      lowered_by = max((month.entitled else max_amount) - lines[at].entitled, 0)
      month.lapsed = min(month.lapsed, lines[at].lapsed + min(unlapsed[at], lowered_by))
    }
  }
}

// `unraised` gives what the line at each position was raised from. The result is none if taking the
// raise back couldn't touch anything that has lapsed.
fn Raise.of(lines: [Line], unraised: fn(Int) -> Amount?) -> Raise? {
  last = try lines.find_last_where(line => line.lapsed > 0)
  var months = List<Unraised>()
  for at, line in lines[..last + 1] {
    entitled = unraised(at)
    if entitled is none and months.is_empty() { continue }
    months.push(Unraised { month: line.month, entitled, lapsed: line.lapsed })
  }

  if months.is_empty() { none } else { Raise { months } }
}

fn Raise.find(self, month: Month) -> Unraised? { @months.get(Int(month - @months[0].month)) }

// Whether taking back this raise does all that taking back the later one would.
fn Raise.stands_for(self, later: Raise) -> Bool {
  later.months.all(other => {
    own = @find(other.month) else return false
    own.lapsed == other.lapsed
      and (own.entitled else max_amount) <= (other.entitled else max_amount)
  })
}

// What the award leaves of a line, as it takes back just this raise.
fn Raise.floor(self, line: Line, award: Award) -> Floor {
  claim award.amount_for(line) <= result.entitled <= line.entitled
    or result.entitled == line.entitled

  own = @find(line.month) else return Floor { entitled: line.entitled }
  lowest = max(own.entitled else line.entitled, award.amount_for(line))
  Floor { entitled: min(line.entitled, lowest), lapsed: own.lapsed }
}
