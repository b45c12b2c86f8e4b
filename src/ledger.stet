// One beneficiary's account, month by month. Nothing here uses a port, and amounts are in cents.
import server/store
import ./calendar { Month }

pub type Cents = Int where it >= 0

// The most that one award or payment can be, which is a million rand.
pub const max_amount = 100_000_000
pub type Amount = Int where 0 <= it <= max_amount

// A monthly amount, from one month through another, or with no end.
pub data Award {
  from: Month,
  through: Month?,
  amount: Amount,
  entered_by: Text,
  entered_at: Moment,
}

fn Award.covers(self, month: Month) -> Bool { @from <= month and month <= (@through else month) }

// Where awards overlap, the one that was entered last applies.
fn awarded(awards: [Award], month: Month) -> Amount {
  awards.last_where(award => award.covers(month))?.amount else 0
}

// How many more months an amount can be collected in, after the one in which it became due.
const months_to_collect = 3

// One month of an account.
pub data Line {
  month: Month,
  collect_by: Month,  // The last month whose lists have this one.
  entitled: Amount,
  minimum: Amount = 0,  // The protected minimum when the month began.
  withheld: Cents = 0,  // What's kept back to recover an overpayment.
  credited: Cents = 0,  // Payments from this month's lists that a supervisor has rejected.
  paid: Cents = 0,      // The money that's assigned to this month, from any list.
  lapsed: Cents = 0,
  collected: Cents = 0,  // The money that was handed over from this month's lists, for any month.
}
  where withheld <= recoverable(entitled, minimum)
    and paid + lapsed <= entitled - withheld + credited

// The most that recovery may take from one month's grant.
fn recoverable(entitled: Amount, minimum: Amount) -> Cents { max(entitled - minimum, 0) }

fn Line.new(month: Month, entitled: Amount) -> Line {
  Line { month, collect_by: month + months_to_collect, entitled }
}

pub fn Line.owed(self) -> Int { @entitled - @withheld + @credited - @paid - @lapsed }

// What's too old for a new list, and waits for a pay point to report before it lapses.
pub fn Line.held(self, now: Month) -> Int {
  if @collect_by < now { @owed() } else { 0 }
}

// A lowered amount may no longer have room for all that was withheld from it, lapsed or paid.
fn Line.with_entitlement(self, entitled: Amount) -> Line {
  withheld = min(@withheld, recoverable(entitled, @minimum))
  payable = entitled - withheld + @credited
  paid = min(@paid, payable)
  Line { ..self, entitled, withheld, paid, lapsed: min(@lapsed, payable - paid) }
}

fn Line.is_on_list(self, list_month: Month) -> Bool { @month <= list_month <= @collect_by }

// `lines` has every month from the first that matters to the current one.
pub type Account {
  pub readonly awards: List<Award> = [],
  pub readonly lines: List<Line>,

  // What was overpaid is in one of these three, until it's withheld from a month.
  pub readonly undecided: Cents = 0,
  pub readonly to_recover: Cents = 0,
  pub readonly written_off: Cents = 0,

  pub readonly instalment: Cents = 0,  // The most of `to_recover` that one month takes.
}

pub Account is store.Row
pub Account is Equal

pub fn Account.new(month: Month) -> Account { Account { lines: [Line(month, 0)] } }

pub fn Account.current_month(self) -> Month { @lines[@lines.size - 1].month }

fn Account.position_of(self, month: Month) -> Int { Int(month - @lines[0].month) }

pub fn Account.owed(self) -> Int { @lines.sum(line => line.owed()) }

pub fn Account.collected(self) -> Int { @lines.sum(line => line.collected) }

pub fn Account.recovered(self) -> Int { @lines.sum(line => line.withheld) }

// What a list of that month may pay.
pub fn Account.due(self, list_month: Month) -> Int {
  @lines.sum(line => if line.is_on_list(list_month) { line.owed() } else { 0 })
}

// The part of `due` that's for months before the list's own.
pub fn Account.arrears(self, list_month: Month) -> Int {
  @lines.sum(line => if line.is_on_list(list_month) and line.month < list_month {
    line.owed()
  } else {
    0
  })
}

// Opens each month up to this one, and withholds an instalment from each that has room for it.
pub fn Account.advance_to(edit self, now: Month, minimum: Amount) {
  while @current_month() < now {
    month = @current_month() + 1
    entitled = awarded(@awards, month)
    withheld = min(min(@instalment, @to_recover), recoverable(entitled, minimum))
    @lines.push(Line { ..Line(month, entitled), minimum, withheld })
    @to_recover -= withheld
  }
}

// Lapses what's too old to collect. `unreported` has the month of each list that has this
// beneficiary and hasn't been reported on. Such a list holds the months after its own too, since
// a payment from it would free later money to pay them.
pub fn Account.lapse(edit self, unreported: [Month]) {
  now = @current_month()
  for edit line in @lines {
    if unreported.all(list_month => line.collect_by < list_month) { line.lapsed += line.held(now) }
  }
}

// Whether anything that a list of that month might have paid has lapsed since `earlier`.
pub fn Account.has_lapsed_since(self, earlier: Account, list_month: Month) -> Bool {
  earlier.lines.any(line => {
    line.is_on_list(list_month) and @lines[@position_of(line.month)].lapsed > line.lapsed
  })
}

// Starts the time to collect again, for this line and those after it. Payments go to the oldest
// month, so if a later one kept its date, it could lapse because its money had gone to this one.
fn Account.reopen_from(edit self, position: Int) {
  collect_by = @current_month() + months_to_collect
  for edit line in @lines[position..] { line.collect_by = collect_by }
}

// Adds the months from this one to the account's first.
fn Account.reach_back_to(edit self, earliest: Month) {
  while @lines[0].month > earliest {
    month = @lines[0].month - 1
    @lines.insert(0, Line(month, awarded(@awards, month)))
  }
}

// Returns the back pay, which is what the award adds to the months before the current one.
pub fn Account.add_award(edit self, award: Award) -> Int {
  @reach_back_to(award.from)
  now = @current_month()
  back_pay = @lines.sum(line => {
    if line.month < now and award.covers(line.month) {
      max(award.amount - line.entitled, 0)
    } else {
      0
    }
  })

  raised = @lines.find_where(line => award.covers(line.month) and award.amount > line.entitled)
  if raised is some(position) { @reopen_from(position) }

  @awards.push(award)
  (paid_before, recovered_before) = (@lines.sum(line => line.paid), @recovered())
  for edit line in @lines {
    if award.covers(line.month) { line = line.with_entitlement(award.amount) }
  }

  @undecided += paid_before - @lines.sum(line => line.paid)
  @to_recover += recovered_before - @recovered()
  @reassign_overpayment()
  back_pay
}

// Money that was overpaid may turn out to have been due after all. What has been recovered or
// written off stays that way.
fn Account.reassign_overpayment(edit self) {
  assigned = total(assign(edit @lines, @undecided + @to_recover, @current_month()))
  from_undecided = min(assigned, @undecided)
  @undecided -= from_undecided
  @to_recover -= assigned - from_undecided
}

pub type Spread = Int where 1 <= it <= 120

// Recovers the undecided overpayment, and any that's still being recovered, in equal instalments
// from next month on. It takes more months than that if the protected minimum cuts one short.
pub fn Account.recover_over(edit self, months: Spread) {
  @to_recover += @undecided
  @undecided = 0
  @instalment = @to_recover.ceil_div(months)
}

pub fn Account.write_off(edit self) {
  @written_off += @undecided
  @undecided = 0
}

// The part of a payment that went to one month.
pub data Share { month: Month, amount: Cents }

pub fn total(shares: [Share]) -> Int { shares.sum(share => share.amount) }

// Records a payment from a list of that month. What its shares leave over is an overpayment.
pub fn Account.pay(edit self, list_month: Month, amount: Amount) -> List<Share> {
  require list_month <= @current_month()

  @reach_back_to(list_month)
  @lines[@position_of(list_month)].collected += amount
  shares = assign(edit @lines, amount, list_month)
  @undecided += amount - total(shares)
  shares
}

// Makes up for a payment from a list of that month that didn't reach the beneficiary. It's owed
// again, apart from what it cancels of an overpayment.
pub fn Account.credit(edit self, list_month: Month, amount: Amount) {
  require @lines[0].month <= list_month <= @current_month()

  @lines[@position_of(list_month)].credited += amount
  @reopen_from(@position_of(list_month))
  @reassign_overpayment()
}

// Assigns up to `limit` of the money that no month has yet, to the oldest months that are owed
// and could still be collected in the month `as_of`.
//
// Money from a list can only pay that list's month and earlier ones, so a double collection never
// eats into a later month. That's applied to the totals and not to each payment, so the order in
// which pay points upload doesn't matter. If February's list has paid January when January's own
// payment arrives, the two have paid both months between them.
fn assign(edit lines: List<Line>, limit: Cents, as_of: Month) -> List<Share> {
  var shares = List<Share>(), left: Int = limit

  // What the lists from this line's month on have collected, over what those months were paid.
  var spare = lines.sum(line => line.collected - line.paid)
  for edit line in lines {
    left = min(left, spare)
    spare -= line.collected - line.paid
    amount = min(left, line.owed())
    if amount > 0 and as_of <= line.collect_by {
      line.paid += amount
      left -= amount
      shares.push(Share { month: line.month, amount })
    }
  }

  shares
}
