// One beneficiary's account, month by month. Nothing here uses a port, and amounts are in cents.
import server/store
import ./calendar { Month }

pub type Cents = Int where it >= 0

// The most that one award or payment can be, which is a million rand.
pub type Amount = Int where 0 <= it <= 100_000_000

// A monthly amount, from one month through another, or with no end.
pub data Award {
  from: Month,
  through: Month?,
  amount: Amount,
  entered_by: Text,
  entered_at: Moment,
}

fn Award.covers(self, month: Month) -> Bool { @from <= month and month <= (@through else month) }

// Where awards overlap, the one that was entered last applies.
fn awarded(awards: [Award], month: Month) -> Amount {
  awards.last_where(award => award.covers(month))?.amount else 0
}

// One month of an account.
pub data Line { month: Month, entitled: Amount }

pub fn Line.owed(self) -> Int { @entitled }

fn Line.is_on_list(self, list_month: Month) -> Bool { @month <= list_month }

// `lines` has every month from the first that matters to the current one.
pub type Account { pub readonly awards: List<Award> = [], pub readonly lines: List<Line> }

pub Account is store.Row
pub Account is Equal

pub fn Account.new(month: Month) -> Account { Account { lines: [Line { month, entitled: 0 }] } }

pub fn Account.current_month(self) -> Month { @lines[@lines.size - 1].month }

pub fn Account.owed(self) -> Int { @lines.sum(line => line.owed()) }

// What a list of that month may pay.
pub fn Account.due(self, list_month: Month) -> Int {
  @lines.sum(line => if line.is_on_list(list_month) { line.owed() } else { 0 })
}

// The part of `due` that's for months before the list's own.
pub fn Account.arrears(self, list_month: Month) -> Int {
  @lines.sum(line => if line.is_on_list(list_month) and line.month < list_month {
    line.owed()
  } else {
    0
  })
}

// Opens each month up to this one.
pub fn Account.advance_to(edit self, now: Month) {
  while @current_month() < now {
    month = @current_month() + 1
    @lines.push(Line { month, entitled: awarded(@awards, month) })
  }
}

// Adds the months from this one to the account's first.
fn Account.reach_back_to(edit self, earliest: Month) {
  while @lines[0].month > earliest {
    month = @lines[0].month - 1
    @lines.insert(0, Line { month, entitled: awarded(@awards, month) })
  }
}

// Returns the back pay, which is what the award adds to the months before the current one.
pub fn Account.add_award(edit self, award: Award) -> Int {
  @reach_back_to(award.from)
  now = @current_month()
  back_pay = @lines.sum(line => {
    if line.month < now and award.covers(line.month) {
      max(award.amount - line.entitled, 0)
    } else {
      0
    }
  })

  @awards.push(award)
  for edit line in @lines {
    if award.covers(line.month) { line.entitled = award.amount }
  }

  back_pay
}
