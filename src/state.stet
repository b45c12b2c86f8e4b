// The stored data. The parts in rules/ have the rules that every change to it has to follow.
part rules/people, rules/lists, rules/payments, rules/accounts, rules/conflicts, rules/cash

import error
import time
import server/saved_state { Tx }
import server/store
import ./access
import ./bags { Bags }
import ./calendar { Month }
import ./differences { Difference }
import ./ledger { Account, Amount, Cents, Share }
import ./minimums { Minimums }

pub type Name = Text where not it.is_blank() and it.size <= 200, "must be 1 to 200 bytes of text"

// The numbers are made up, so a real one's date of birth and check digit aren't tested.
pub type IdNumber = Text
  where it.size == 13 and it.bytes.all(b => b.is_digit()), "must be 13 digits"

pub data PayPoint { name: Name, token_hash: Text }

pub data PayPointIndexes { token: store.Index<Text> }

pub PayPointIndexes is store.Indexes<Text, PayPoint> {
  fn add_keys(edit self, _id: Text, point: PayPoint) { @token.add_unique(point.token_hash) }
}

// Someone who may collect for a beneficiary, from one day through another, or with no end.
pub data StandIn { id: Text, name: Name, id_number: IdNumber, from: time.Date, through: time.Date? }

// Whether they may collect on that day or any later one.
pub fn StandIn.has_days_from(self, day: time.Date) -> Bool {
  last_day = @through else return true
  @from <= last_day and day <= last_day
}

pub data Beneficiary {
  name: Name,
  id_number: IdNumber,
  pay_points: List<Text>,
  stand_ins: List<StandIn> = [],
}

// Whether the person with this ID number may collect their grant on that day.
pub fn Beneficiary.lets_collect(self, collector: Str, day: time.Date) -> Bool {
  collector == @id_number or @stand_ins.any(stand_in => {
    stand_in.id_number == collector and stand_in.from <= day and day <= (stand_in.through else day)
  })
}

pub data BeneficiaryIndexes { id_number: store.Index<Text>, pay_point: store.Index<Text> }

pub BeneficiaryIndexes is store.Indexes<Text, Beneficiary> {
  fn add_keys(edit self, _id: Text, person: Beneficiary) {
    @id_number.add_unique(person.id_number)
    for point in person.pay_points { @pay_point.add(point) }
  }
}

// One download of amounts due, and the cash that went with it.
pub data PayList {
  pay_point: Text,
  issued_at: Moment,
  reported_at: Moment? = none,
  offered: Int? = none,  // Its total when it was issued. Older builds didn't save it.
  bags: Bags = Bags(),
  difference: Difference? = none,  // It's none until the list is counted.
}

pub fn PayList.month(self) -> Month { calendar.this_month(@issued_at) }

pub type ListStatus = unreported | uncounted | unbalanced | settled

pub fn PayList.status(self) -> ListStatus {
  if @reported_at is none { return :unreported }
  difference = @difference else return :uncounted
  if difference.undecided() > 0 { :unbalanced } else { :settled }
}

// Whether the change from `earlier` lets its people's months lapse. A shortage may be a lost
// payment, so a list that was sent cash before its report holds them until it's settled.
pub fn PayList.ends_hold(self, earlier: PayList) -> Bool {
  is_reported_now = earlier.reported_at is none and @reported_at is not none
  @status() is :settled or (is_reported_now and @bags.total(:sent) == 0)
}

// The reason for its open conflict, if it needs one.
pub fn PayList.imbalance(self) -> Reason? {
  difference = try @difference
  if difference.undecided() == 0 { return none }
  if difference.short > 0 { :cash_short } else { :cash_over }
}

pub data PayListIndexes {
  unreported: store.Index<Text>,  // by pay point
  pay_point: store.Index<Text>,   // with the total that's charged
  status: store.Index<Text>,
  pay_point_and_status: store.Index<(Text, Text)>,
}

pub PayListIndexes is store.Indexes<Text, PayList> {
  fn add_keys(edit self, _id: Text, list: PayList) {
    if list.reported_at is none { @unreported.add_unique(list.pay_point) }
    @pay_point.add_amount(list.pay_point, list.difference?.charged else 0)
    @status.add(list.status().name)
    @pay_point_and_status.add((list.pay_point, list.status().name))
  }
}

// A beneficiary's place on a list, which holds their months. It's kept until `ends_hold` says.
pub data Listing {
  month: Month,
  collected: Int,             // All that they had collected when the list was issued.
  award_count: Size? = none,  // How many awards they had then. Older builds didn't save it.
}

pub data ListingIndexes { list: store.Index<Text> }

pub ListingIndexes is store.Indexes<(Text, Text), Listing> {
  fn add_keys(edit self, key: (Text, Text), _listing: Listing) { @list.add(key.1) }
}

// What a pay point says that it paid. An upload repeats a payment if all of this matches, either as
// that payment was typed or as an assignment corrected it. So a device that uses a receipt number
// again can't hide a real payment.
pub data Slip {
  pay_point: Text,
  receipt: Text,
  beneficiary: Text,
  collector: Text,  // their ID number
  paid_on: time.Date,
  amount: Amount,
}

pub Slip is Ordered

pub data Payment {
  slip: Slip,  // It stays as it was uploaded, so that a repeat is still known after an assignment.
  list: Text,
  uploaded_at: Moment,
  is_charged: Bool = false,  // It's false if there's no such beneficiary, until it's assigned.
  is_rejected: Bool = false,
  shares: List<Share> = [],  // The months that it paid when it was charged.

  // Whether it came after its list's report, and has yet to be accepted. Older builds didn't save
  // this, so `note_late_payments` fills it in wherever it could be true.
  awaits_acceptance: Bool? = none,
  assigned_to: Text? = none,  // Whose a supervisor said it was, if its slip names nobody.

  // Its account's `next_write_off` when it was charged. Older builds didn't save it.
  next_write_off: Size? = none,
}

pub fn Payment.beneficiary(self) -> Text { @assigned_to else @slip.beneficiary }

// Its slip as it should have been typed.
pub fn Payment.corrected_slip(self) -> Slip { Slip { ..@slip, beneficiary: @beneficiary() } }

// Whether an upload of that slip is this very payment.
pub spec fn Payment.matches(self, slip: Slip) -> Bool { slip == @slip or slip == @corrected_slip() }

// What it adds to its list's `paid`.
pub fn Payment.counted_amount(self) -> Amount {
  if @is_rejected or @awaits_acceptance == true { 0 } else { @slip.amount }
}

pub data PaymentIndexes {
  slip: store.Index<Slip>,
  assigned: store.Index<Slip>,  // by its corrected slip
  receipt: store.Index<(Text, Text)>,
  list: store.Index<Text>,  // with the total that it paid
  beneficiary: store.Index<(Text, time.Date)>,
}

pub PaymentIndexes is store.Indexes<Text, Payment> {
  fn add_keys(edit self, _id: Text, payment: Payment) {
    @slip.add_unique(payment.slip)
    if payment.beneficiary() != payment.slip.beneficiary { @assigned.add(payment.corrected_slip()) }
    @receipt.add((payment.slip.pay_point, payment.slip.receipt))
    @list.add_amount(payment.list, payment.counted_amount())
    @beneficiary.add((payment.beneficiary(), payment.slip.paid_on))
  }
}

// The first three are for an overpayment, the last two for a list's cash, and the rest for a
// queried payment.
pub type Reason =
  | double_collection
  | more_than_due
  | award_lowered
  | collector_not_allowed
  | not_on_list
  | after_report
  | receipt_reused
  | impossible_date
  | unknown_beneficiary
  | disputed
  | cash_short
  | cash_over

// A conflict is `cleared` if a later change leaves nothing to decide.
pub type Outcome = recover | write_off | accept | reject | cleared | charge | assign

pub data Closing { outcome: Outcome, amount: Cents, by: Text, at: Moment }

// Something for a supervisor to decide. One with a beneficiary is about one payment, or else about
// all of their undecided overpayment. One with a list is about all that's undecided of its cash.
pub data Conflict {
  beneficiary: Text?,
  payment: Text? = none,
  list: Text? = none,
  reasons: List<Reason> = [],
  opened_at: Moment,
  closing: Closing? = none,
}

pub data ConflictIndexes {
  queue: store.Index<(Bool, Moment)>,     // by whether it's closed, and when it was opened
  open_overpayment: store.Index<Text>,    // by beneficiary
  open_query: store.Index<(Text, Text)>,  // by beneficiary and payment
  open_difference: store.Index<Text>,     // by list
  written_off: store.Index<Text>,         // by beneficiary
}

pub ConflictIndexes is store.Indexes<Text, Conflict> {
  fn add_keys(edit self, _id: Text, conflict: Conflict) {
    @queue.add((conflict.closing is not none, conflict.opened_at))
    if conflict.closing?.outcome == :write_off and conflict.beneficiary is some(id) {
      @written_off.add(id)
    }

    if conflict.closing is not none { return }
    if conflict.list is some(list) { @open_difference.add_unique(list) }
    beneficiary = conflict.beneficiary else return
    match conflict.payment {
      some(payment) => @open_query.add_unique((beneficiary, payment))
      none => @open_overpayment.add_unique(beneficiary)
    }
  }
}

pub type State {
  pub pay_points: store.Table<Text, PayPoint, store.InMemory, PayPointIndexes> = store.Table(),
  pub beneficiaries: store.Table<Text, Beneficiary, store.InMemory, BeneficiaryIndexes> =
    store.Table(),
  pub accounts: store.Table<Text, Account> = store.Table(),  // by beneficiary
  pub lists: store.Table<Text, PayList, store.InMemory, PayListIndexes> = store.Table(),

  // by beneficiary and list
  pub listings: store.Table<(Text, Text), Listing, store.InMemory, ListingIndexes> = store.Table(),
  pub payments: store.Table<Text, Payment, store.InMemory, PaymentIndexes> = store.Table(),
  pub conflicts: store.Table<Text, Conflict, store.InMemory, ConflictIndexes> = store.Table(),
  pub minimums: Minimums = Minimums(),
}

pub State is store.Tables

pub const database = saved_state.Database<State>.new()

// A beneficiary's account as it stands now. The saved row is as it was at its last change, so read
// accounts through this. That way no job has to run for a month to begin or to lapse.
pub fn State.account(self, beneficiary: Str, now: Moment) -> Account? {
  // Nothing lapses that a list might have paid, for as long as they have a place on it.
  claim if result is some(account) and @accounts.row(beneficiary) is some(saved) {
    every list: Text {
      if @listings.row((beneficiary, list)) is some(listing) {
        every at, line in saved.lines {
          line.collect_by < listing.month or account.lines[at].lapsed == line.lapsed
        }
          and every line in account.lines[saved.lines.size..] {
            line.month + 3 < listing.month or line.lapsed == 0
          }
      }
    }
  }

  // It's brought up to this month and no further, and nothing lapses before its date.
  claim if result is some(account) and @accounts.row(beneficiary) is some(saved) {
    account.current_month() == max(calendar.this_month(now), saved.current_month())
      and every at, line in account.lines {
        line.collect_by < account.current_month()
          or line.lapsed == (saved.lines.get(at)?.lapsed else 0)
      }
  }

  // A month that has begun since it was saved leaves the minimum that applied when it began.
  claim if result is some(account) and @accounts.row(beneficiary) is some(saved) {
    every line in account.lines[saved.lines.size..] {
      line.minimum == @minimums.at_start_of(line.month)
    }
  }

  // The passing of time decides nothing.
  claim (result is none) == (@accounts.row(beneficiary) is none)
  claim if result is some(account) and @accounts.row(beneficiary) is some(saved) {
    account.approved() == saved.approved()
      and account.lines.sum(line => line.collected) == saved.lines.sum(line => line.collected)
      and account.lines.sum(line => line.credited) == saved.lines.sum(line => line.credited)
      and account.undecided == saved.undecided
      and account.written_off == saved.written_off
      and account.instalment == saved.instalment
  }

  var account = try @accounts.get(beneficiary)
  account.advance_to(calendar.this_month(now), @minimums)
  account.lapse(@listings.all().under(beneficiary).values().map(listing => listing.month))
  account
}

pub fn State.unreported_list(self, pay_point: Str) -> (Text, PayList)? {
  @lists.find(it => it.unreported, pay_point)
}

// Another pay point's list gets 404, as if it didn't exist.
pub fn State.own_list(self, pay_point: Str, id: Str) -> PayList {
  list = error.found(@lists.get(id))
  if list.pay_point != pay_point { fail error.not_found() }
  list
}

// The payment that was uploaded with this slip, and then any that an assignment corrected to it.
pub fn State.payments_with(self, slip: Slip) -> List<(Text, Payment)> {
  @payments.all_with_key(it => it.slip, slip).to_list()
    + @payments.all_with_key(it => it.assigned, slip).to_list()
}

// How many payments with this slip are charged to its beneficiary, and haven't been rejected.
pub fn State.times_charged(self, slip: Slip) -> Int {
  @payments_with(slip).count(((_, payment)) => payment.is_charged and not payment.is_rejected)
}

pub fn State.paid_from(self, list: Str) -> Size { @payments.sum_by(it => it.list, list) }

// What the list is short of, or none if it isn't counted yet.
pub fn State.short(self, id: Str, list: PayList) -> Int? {
  if list.reported_at is none or not list.bags.has_returned() { return none }
  list.bags.total(:sent) - list.bags.total(:returned) - @paid_from(id)
}

pub fn State.open_difference(self, list: Str) -> (Text, Conflict)? {
  @conflicts.find(it => it.open_difference, list)
}

pub fn State.open_overpayment(self, beneficiary: Str) -> (Text, Conflict)? {
  @conflicts.find(it => it.open_overpayment, beneficiary)
}

pub State is saved_state.Stored {
  // A pay point's token may be replaced while one of its requests is running.
  fn check_caller(self, user: saved_state.AppUser, _now: Moment) {
    hash = user.key_hash else return
    if @pay_points.get(user.id)?.token_hash != hash { fail error.new(401, code: "token_replaced") }
  }

  fn rules(before: State, after: State, edit tx: Tx) {
    // A new table won't compile until it's listed here. Give it its rules first.
    State {
      pay_points: _,
      beneficiaries: _,
      accounts: _,
      lists: _,
      listings: _,
      payments: _,
      conflicts: _,
      minimums,
    } = after

    // Keep this one here. Stet only asks the routes to prove the groups' rules if this function has
    // a `proved require` of its own.
    kept_minimums = tx.keeps_rule(
      "no caller changes the protected minimum, and it never changes for a month that has begun",
      minimums == before.minimums
        or (tx.user_id == ""
          and minimums.keeps_past_of(before.minimums, calendar.this_month(tx.now))),
    )
    proved require kept_minimums

    guard_people(before, after, edit tx)
    guard_lists(before, after, edit tx)
    guard_payments(before, after, edit tx)
    guard_rejections(before, after, edit tx)
    guard_assignments(before, after, edit tx)
    guard_late_payments(before, after, edit tx)
    guard_accounts(before, after, edit tx)
    guard_overpayments(before, after, edit tx)
    guard_conflicts(before, after, edit tx)
    guard_cash(before, after, edit tx)
  }
}
