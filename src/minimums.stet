// The protected minimum, and when it changed. A month may not be saved until long after it began,
// so it has to be possible to ask what the minimum was then.
import server/store
import ./calendar { Month }
import ./ledger { Amount, max_amount }

// The first that's recorded has no `from`, and is for all earlier months too.
pub data Minimum { from: Month?, amount: Amount }

pub type Minimums { pub readonly recorded: List<Minimum> = [] }

pub Minimums is store.Row
pub Minimums is Equal

pub fn Minimums.new() -> Minimums { Minimums {} }

// Until a minimum is recorded, all of a grant is protected.
pub fn Minimums.at_start_of(self, month: Month) -> Amount {
  @recorded.last_where(minimum => (minimum.from else month) <= month)?.amount else max_amount
}

// Sets the minimum for the months that have yet to begin.
pub fn Minimums.set(edit self, amount: Amount, now: Month) {
  claim every month: Month {
    @at_start_of(month)
      == if month > now or (old @recorded).is_empty() {
        amount
      } else {
        (old self).at_start_of(month)
      }
  }

  last = @recorded.last() else return @recorded.push(Minimum { from: none, amount })
  if last.amount != amount or (last.from else now) > now + 1 {
    @recorded.push(Minimum { from: now + 1, amount })
  }
}

// Whether each month up to `now` has the minimum that it had in `earlier`.
pub fn Minimums.keeps_past_of(self, earlier: Minimums, now: Month) -> Bool {
  claim if result and not earlier.recorded.is_empty() {
    every month: Month {
      month > now or @at_start_of(month) == earlier.at_start_of(month)
    }
  }

  count = earlier.recorded.size
  if count == 0 { return true }
  @recorded.first_items(count) == earlier.recorded
    and @recorded[count..].all(minimum => (minimum.from else now) > now)
}

test "a new minimum is for the months after the one in which it's set" {
  var minimums = Minimums()
  for (amount, now) in [(100, 10), (200, 12), (300, 12), (300, 13), (400, 14)] {
    minimums.set(amount, Month(now))
  }

  expect [1, 12, 13, 14, 15].map(month => minimums.at_start_of(Month(month)))
    == [100, 100, 300, 300, 400]
  expect minimums.recorded.size == 4
}

test "a minimum that was set while the clock was years fast is put right by the next start" {
  var minimums = Minimums()
  for (amount, now) in [(100, 10), (200, 900), (200, 12)] { minimums.set(amount, Month(now)) }
  expect minimums.at_start_of(12) == 100 and minimums.at_start_of(13) == 200
}
