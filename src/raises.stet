// What had lapsed before each raise, which is kept so that it stays lapsed if the raise is taken
// back.
part of ledger

// It has each month from the first that it raised, through the last that had lapsed at all.
pub data Raise { months: List<Unraised> }

pub data Unraised {
  month: Month,
  entitled: Amount?,  // It's none if this month wasn't raised.
  lapsed: Cents,
}

// What one step of a lowering must leave of a month.
data Floor { entitled: Amount, lapsed: Cents = 0 }

// Notes the raise that has been entered since `earlier`. `unlapsed` is as it was before the raise.
fn note_raise(edit raises: List<Raise>, lines: [Line], earlier: [Line], unlapsed: [Unlapsed]) {
  keep(edit raises, Raise.of(earlier, at => below(earlier[at].entitled, lines[at])))

  // If it lapsed anything again, what it added beyond that is another raise, which came after.
  lapsed_again = unlapsed.filter(part => part.above < lines[position(lines, part.month)].entitled)
  if lapsed_again.is_empty() { return }
  var put_back =
    List.filled_by(lines.size, at => lines[at].entitled - (lines[at].owed() - earlier[at].owed()))
  for part in lapsed_again.sorted_by(each => each.above) {
    put_back[position(lines, part.month)] = part.above + part.amount
  }

  keep(edit raises, Raise.of(lines, at => below(put_back[at], lines[at])))
}

fn below(amount: Int, line: Line) -> Amount? {
  if amount < line.entitled { amount } else { none }
}

fn keep(edit raises: List<Raise>, take new: Raise?) {
  raise = new else return
  if raises.last()?.stands_for(raise) != true { raises.push(raise) }
}

// `unraised` gives what the line at each position was raised from. The result is none if taking the
// raise back couldn't touch anything that has lapsed.
fn Raise.of(lines: [Line], unraised: fn(Int) -> Amount?) -> Raise? {
  last = try lines.find_last_where(line => line.lapsed > 0)
  var months = List<Unraised>()
  for at, line in lines[..last + 1] {
    entitled = unraised(at)
    if entitled is none and months.is_empty() { continue }
    months.push(Unraised { month: line.month, entitled, lapsed: line.lapsed })
  }

  if months.is_empty() { none } else { Raise { months } }
}

// Whether taking back this raise does all that taking back the later one would.
fn Raise.stands_for(self, later: Raise) -> Bool {
  later.months.all(other => {
    own = @months.get(Int(other.month - @months[0].month)) else return false
    own.lapsed == other.lapsed
      and (own.entitled else max_amount) <= (other.entitled else max_amount)
  })
}

// An older build didn't note its raises. But if one took months higher than they had ever been, and
// they can still be collected, then all that has lapsed of them had lapsed before it.
fn recent_raise(lines: [Line], awards: [Award], now: Month) -> Raise? {
  last_older =
    try awards.find_last_where(award => not (now - months_to_collect <= award.entered_in() <= now))
  Raise.of(
    lines,
    at => below(highest_since(awards[..last_older + 1], 0, lines[at].month), lines[at]),
  )
}

// The steps by which an award lowers months. It takes back one raise at a time, from the latest,
// and then what was there before them. Each step has a floor for each line.
fn lowering_steps(lines: [Line], raises: [Raise], award: Award) -> List<List<Floor>> {
  last = lines.map(line => Floor {
    entitled: if award.covers(line.month) { award.amount } else { line.entitled },
  })

  var steps = List<List<Floor>>(), entitled = lines.map(line => line.entitled)
  for raise in reverse raises {
    before = copy entitled
    var floors = entitled.map(amount => Floor { entitled: amount })
    for month in raise.months {
      at = position(lines, month.month)
      if month.entitled is some(amount) {
        entitled[at] = min(entitled[at], max(amount, last[at].entitled))
      }

      floors[at] = Floor { entitled: entitled[at], lapsed: month.lapsed }
    }

    if entitled != before { steps.push(floors) }
  }

  steps + [last]
}
