// What's sent to a supervisor, and the routes with which they decide it.
import error
import json { Json }
import server/http { Request, Response }
import server/saved_state { Tx }
import server/verbs { Verbs }
import ./access { Supervisor }
import ./differences { Difference }
import ./ledger { Account, Cents, Spread }
import ./paging { Paged }
import ./payments { PaymentReply }
import ./state {
  carries_out, Closing, Conflict, database, Outcome, PayList, Payment, Reason, Slip, State,
}

pub fn add_routes(edit router: http.Router<Text>) {
  router.read("GET /conflicts", list)
  router.read("GET /conflicts/:id", show)
  router.write("POST /conflicts/:id/decision", decide)
  router.write("POST /payments/:id/query", dispute)
}

// Saves an account. It has one open overpayment conflict for as long as any of it is undecided, and
// `reason` is added to that conflict if this change added to the overpayment.
pub fn save_account(
  edit state: State,
  edit tx: Tx,
  beneficiary: Str,
  take account: Account,
  reason: Reason?,
) {
  saved = state.accounts.get(beneficiary) else panic("a beneficiary has an account")
  open = state.open_overpayment(beneficiary)
  if account.undecided > saved.undecided {
    var (id, conflict) = open else (tx.new_id(), Conflict { beneficiary, opened_at: tx.now })
    conflict.reasons.push_unique(reason else panic("an overpayment has a reason"))
    state.conflicts.put(id, conflict)
  } else if account.undecided == 0 and open is some((id, conflict)) {
    close(edit state, tx, id, conflict, :cleared, saved.undecided)
  }

  state.accounts.put(beneficiary, account)
}

// Saves a list after a change to it or to what it paid, and brings its difference up to date. It
// has one open conflict for as long as any of that is undecided.
pub fn save_list(edit state: State, edit tx: Tx, id: Str, take list: PayList) {
  // No account or payment changes.
  claim identical(state, State {
    ..old state,
    lists: state.lists,
    listings: state.listings,
    conflicts: state.conflicts,
  })

  earlier = list.difference else Difference()
  if state.short(id, list) is some(short) {
    var difference = earlier
    difference.move_to(short)
    list.difference = difference
  }

  if state.open_difference(id) is some((open, conflict))
      and conflict.reasons.first() != list.imbalance() {
    close(edit state, tx, open, conflict, :cleared, earlier.undecided())
  }

  if list.imbalance() is some(reason) and state.open_difference(id) is none {
    conflict = Conflict { beneficiary: none, list: id, reasons: [reason], opened_at: tx.now }
    state.conflicts.insert(tx.new_id(), conflict)
  }

  put_list(edit state, id, list)
}

// Saves a list as it is, and lets its people's months lapse if that ends its hold.
fn put_list(edit state: State, id: Str, take list: PayList) {
  saved = state.lists.get(id) else panic("the list is stored")
  if list.ends_hold(saved) {
    for key in state.listings.all_with_key(it => it.list, id).keys() { state.listings.remove(key) }
  }

  state.lists.put(id, list)
}

// Sends a payment to a supervisor, or adds these doubts if it's already there. Returns the
// conflict's id.
pub fn query_payment(
  edit state: State,
  edit tx: Tx,
  payment: Str,
  beneficiary: Str,
  doubts: [Reason],
) -> Text {
  open = state.conflicts.find(it => it.open_query, (beneficiary, payment))
  var (id, conflict) = open else (tx.new_id(), Conflict { beneficiary, payment, opened_at: tx.now })
  for doubt in doubts { conflict.reasons.push_unique(doubt) }
  state.conflicts.put(id, conflict)
  id
}

fn dispute(by: Supervisor, request: Request, id: Str) -> Response {
  database.write(request, by.caller, (state, tx) => {
    conflict = open_dispute(edit state, edit tx, id)
    http.json_of(200, reply(state, conflict, error.found(state.conflicts.get(conflict))))
  })
}

// Returns the conflict's id.
fn open_dispute(edit state: State, edit tx: Tx, payment_id: Str) -> Text {
  // No amount changes, since nothing does but the conflicts.
  claim identical(state, State { ..old state, conflicts: state.conflicts })

  // A payment that has been credited can't come up for another decision.
  claim succeeds == ((old state).payments.row(payment_id)?.is_rejected == false)

  payment = error.found(state.payments.get(payment_id))
  if payment.is_rejected {
    fail error.conflict("it's already rejected", code: "already_rejected")
  }

  query_payment(edit state, edit tx, payment_id, payment.beneficiary(), [:disputed])
}

fn close(edit state: State, tx: Tx, id: Str, conflict: Conflict, outcome: Outcome, amount: Cents) {
  closing = Closing { outcome, amount, by: tx.user_id, at: tx.now }
  state.conflicts.put(id, Conflict { ..conflict, closing })
}

// A decision on an overpayment or on a list's cash repeats the amount that the supervisor saw,
// since it may have changed.
type Decision =
  | recover(Recovery)
  | write_off(Seen)
  | charge(Seen)
  | accept(Acceptance)
  | reject
  | assign(Assignment)

Decision is Json { tag = :member("action") }

data Recovery { amount: Cents, months: Spread }
data Seen { amount: Cents }
data Assignment { beneficiary: Text }

// Accepting a surplus takes an amount, and accepting a payment doesn't.
data Acceptance { amount: Cents? }
Acceptance is Json { null_is_none = false }

spec fn Decision.outcome(self) -> Outcome {
  match self {
    :recover(_) => :recover
    :write_off(_) => :write_off
    :charge(_) => :charge
    :accept(_) => :accept
    :reject => :reject
    :assign(_) => :assign
  }
}

fn decide(by: Supervisor, request: Request, id: Str, decision: Decision) -> Response {
  database.write(request, by.caller, (state, tx) => {
    // The route has tested this, but a proof of the rules only sees what the change does.
    if tx.role != access.supervisor_role { fail error.forbidden() }
    conflict = error.found(state.conflicts.get(id))
    if conflict.closing is not none { fail error.conflict("it's already closed", code: "closed") }

    // This comes before `payments_undecided`, since deciding those wouldn't help.
    if decision is :assign(_) and conflict.payment is none { fail wrong_action() }
    spec before = state
    match (conflict.payment, conflict.beneficiary) {
      (some(payment), _) => decide_payment(edit state, edit tx, id, conflict, payment, decision)
      (none, some(person)) => decide_overpayment(edit state, tx, id, conflict, person, decision)
      (none, none) => decide_difference(edit state, tx, id, conflict, decision)
    }

    // The rule on write-offs needs this, whichever kind of decision it was.
    prove state.has_credited_undone_write_offs(before)

    http.json_of(200, reply(state, id, error.found(state.conflicts.get(id))))
  })
}

fn decide_overpayment(
  edit state: State,
  tx: Tx,
  id: Str,
  conflict: Conflict,
  beneficiary: Str,
  decision: Decision,
) {
  claim if succeeds {
    state.conflicts.row(id)?.closing?.outcome == decision.outcome()
  }

  // All that was undecided goes where the outcome says, and no list or other account changes.
  claim if succeeds {
    state.conflicts.row(id)?.closing is some(closing)
      and (old state).accounts.row(beneficiary) is some(saved)
      and state.accounts.row(beneficiary) is some(account)
      and carries_out(closing, saved, account)
      and account.written_off >= saved.written_off
  }

  claim state.accounts.differs_only_at((old state).accounts, beneficiary)
  claim identical(state, State {
    ..old state,
    accounts: state.accounts,
    conflicts: state.conflicts,
  })

  // A recovery is spread over as many months as were asked for.
  claim if succeeds and decision is :recover(asked) {
    state.accounts.row(beneficiary) is some(account)
      and account.instalment * asked.months >= account.to_recover
      and account.to_recover > (account.instalment - 1) * asked.months
  }

  // Rejecting one of those may show that the beneficiary wasn't overpaid at all.
  if state.conflicts.all_by(it => it.open_query).under(beneficiary).count() > 0 {
    fail error.conflict("decide their queried payments first", code: "payments_undecided")
  }

  var account = state.account(beneficiary, tx.now) else panic("it was overpaid")
  overpaid = account.undecided
  match decision {
    :recover(Recovery { amount, months }) => {
      check_amount(amount, overpaid)
      account.recover_over(months)
      close(edit state, tx, id, conflict, :recover, amount)
    }
    :write_off(Seen { amount }) => {
      check_amount(amount, overpaid)
      account.write_off()
      close(edit state, tx, id, conflict, :write_off, amount)
    }
    :charge(_) | :accept(_) | :reject | :assign(_) => fail wrong_action()
  }

  state.accounts.put(beneficiary, account)
}

fn decide_payment(
  edit state: State,
  edit tx: Tx,
  id: Str,
  conflict: Conflict,
  payment_id: Str,
  decision: Decision,
) {
  claim if succeeds {
    state.conflicts.row(id)?.closing?.outcome == decision.outcome()
  }

  // An assignment is to the person who was asked for.
  claim if succeeds and decision is :assign(asked) {
    state.payments.row(payment_id)?.assigned_to == asked.beneficiary
  }

  // It decides no overpayment, though a rejection may cancel what was decided.
  claim if succeeds { state.has_decided_no_more_since(old state) }
  claim if succeeds { state.has_credited_undone_write_offs(old state) }

  payment = state.payments.get(payment_id) else panic("a queried payment is stored")
  amount = payment.slip.amount
  match decision {
    :accept(Acceptance { amount: none }) if payment.is_charged => {
      if payment.awaits_acceptance == true {
        state.payments.put(payment_id, Payment { ..payment, awaits_acceptance: false })
      }

      close(edit state, tx, id, conflict, :accept, amount)
    }
    :reject => {
      state.payments.put(payment_id, Payment { ..payment, is_rejected: true })
      if payment.is_charged { credit_rejected(edit state, edit tx, payment) }
      close(edit state, tx, id, conflict, :reject, amount)
    }
    :assign(Assignment { beneficiary }) if not payment.is_charged => {
      assign_payment(edit state, edit tx, payment_id, payment, beneficiary)
      close(edit state, tx, id, conflict, :assign, amount)
    }
    :accept(_) | :assign(_) | :recover(_) | :write_off(_) | :charge(_) => fail wrong_action()
  }

  list = state.lists.get(payment.list) else panic("a payment's list is stored")
  save_list(edit state, edit tx, payment.list, list)
}

fn decide_difference(edit state: State, tx: Tx, id: Str, conflict: Conflict, decision: Decision) {
  claim if succeeds {
    state.conflicts.row(id)?.closing?.outcome == decision.outcome()
  }

  claim identical(state, State {
    ..old state,
    lists: state.lists,
    listings: state.listings,
    conflicts: state.conflicts,
  })

  list_id = conflict.list else panic("a conflict has a beneficiary or a list")

  // Accepting or rejecting one of those may change the difference.
  if has_queried_payment(state, list_id) {
    fail error.conflict("decide the list's queried payments first", code: "payments_undecided")
  }

  list = state.lists.get(list_id) else panic("a conflict's list is stored")
  var difference = list.difference else panic("it was counted")
  (undecided, is_short) = (difference.undecided(), difference.short > 0)
  match decision {
    :charge(Seen { amount }) if is_short => {
      check_amount(amount, undecided)
      difference.charge()
      close(edit state, tx, id, conflict, :charge, amount)
    }
    :write_off(Seen { amount }) if is_short => {
      check_amount(amount, undecided)
      difference.write_off()
      close(edit state, tx, id, conflict, :write_off, amount)
    }
    :accept(Acceptance { amount }) if not is_short => {
      check_amount(error.check_field("amount", amount, "is needed"), undecided)
      difference.accept()
      close(edit state, tx, id, conflict, :accept, undecided)
    }
    :charge(_) | :write_off(_) | :accept(_) | :recover(_) | :reject | :assign(_) =>
      fail wrong_action()
  }

  put_list(edit state, list_id, PayList { ..list, difference })
}

fn has_queried_payment(state: State, list: Str) -> Bool {
  state.payments.all_with_key(it => it.list, list).any(row => {
    state.conflicts.count_by(it => it.open_query, (row.value().beneficiary(), row.key())) > 0
  })
}

// Charges a payment that was nobody's to this person, and accepts it.
fn assign_payment(edit state: State, edit tx: Tx, id: Str, payment: Payment, beneficiary: Str) {
  // It's refused just if nobody has that id, or they're charged with that slip already.
  claim fails
    == ((old state).accounts.row(beneficiary) is none
      or (old state).times_charged(Slip { ..payment.slip, beneficiary }) > 0)

  claim if fails { identical(state, old state) }

  // Their account is charged just its amount, and no other account changes.
  claim if succeeds and (old state).accounts.row(beneficiary) is some(saved) {
    state.accounts.row(beneficiary) is some(account)
      and account.lines.sum(line => line.collected)
        == saved.lines.sum(line => line.collected) + payment.slip.amount
  }

  claim state.accounts.differs_only_at((old state).accounts, beneficiary)

  // Any excess is left for a supervisor to decide.
  claim state.has_decided_nothing_since(old state)

  // It's saved as theirs and as accepted, with the slip that was uploaded.
  claim if succeeds {
    state.payments.row(id) is some(saved)
      and saved.assigned_to is some(owner)
      and owner == beneficiary
      and saved.is_charged
      and saved.awaits_acceptance == false
      and saved.slip == payment.slip
  }

  // The ledger is told the month of the list that it was paid from.
  claim before Account.pay(_, month, _, _) {
    (old state).lists.row(payment.list) is some(its_list) and month == its_list.month()
  }

  if not state.accounts.has(beneficiary) {
    fail error.bad_request("there's no such beneficiary", code: "unknown_beneficiary")
  }

  list = state.lists.get(payment.list) else panic("a payment's list is stored")
  var assigned = Payment { ..payment, assigned_to: beneficiary, awaits_acceptance: false }
  if state.times_charged(assigned.corrected_slip()) > 0 {
    fail error.conflict("it repeats one of their payments", code: "duplicate_payment")
  }

  payments.charge(edit state, edit tx, edit assigned, list)
  state.payments.put(id, assigned)
}

fn credit_rejected(edit state: State, edit tx: Tx, payment: Payment) {
  claim before Account.reject(_, month, amount, _) {
    amount == payment.slip.amount
      and (old state).lists.row(payment.list) is some(its_list)
      and month == its_list.month()
  }

  // Its person is credited just its amount, which is the most that comes off their write-offs.
  claim (old state).accounts.row(payment.beneficiary()) is some(saved)
    and state.accounts.row(payment.beneficiary()) is some(account)
    and account.lines.sum(line => line.credited)
      == saved.lines.sum(line => line.credited) + payment.slip.amount
    and saved.written_off - account.written_off <= payment.slip.amount

  claim state.accounts.differs_only_at((old state).accounts, payment.beneficiary())
  claim state.has_decided_no_more_since(old state)

  list = state.lists.get(payment.list) else panic("a payment's list is stored")
  var account = state.account(payment.beneficiary(), tx.now) else panic("it was charged")
  account.reject(list.month(), payment.slip.amount, first_write_off_since(state, payment, account))
  save_account(edit state, edit tx, payment.beneficiary(), account, reason: none)
}

// The number of the first write-off since the payment was charged. For an older build's payment,
// the clock says how many there have been since its upload.
fn first_write_off_since(state: State, payment: Payment, account: Account) -> Size {
  if payment.next_write_off is some(number) { return number }
  since = state.conflicts
    .all_with_key(it => it.written_off, payment.beneficiary())
    .values()
    .count(conflict => conflict.closing is some(closing) and closing.at >= payment.uploaded_at)

  // If that build made one of those too, it has the number 0, like all of its others.
  max(account.next_write_off() - since, 0)
}

fn wrong_action() -> error.Error {
  error.bad_request("that action doesn't suit this conflict", code: "wrong_action")
}

fn check_amount(seen: Cents, undecided: Cents) {
  if seen != undecided {
    fail error.conflict("that isn't the amount that's undecided now", code: "amount_changed")
  }
}

data ConflictReply is Json {
  id: Text,
  beneficiary: Text??,  // It's null for a list's cash, and is never left out.
  list: Text?,
  reasons: List<Reason>,
  amount: Int,
  payment: PaymentReply?,
  opened_at: Moment,
  closed: ClosingReply?,
}

data ClosingReply { outcome: Outcome, by: Text, at: Moment }

fn reply(state: State, id: Str, conflict: Conflict) -> ConflictReply {
  payment = conflict.payment.map(
    key => payments.reply(key, state.payments.get(key) else panic("a queried payment is stored"))
  )
  ConflictReply {
    id,
    beneficiary: some(conflict.beneficiary),
    list: conflict.list,
    reasons: conflict.reasons,
    amount: conflict.closing?.amount
      else payment?.amount
      else undecided_amount(state, conflict)
      else panic("an open conflict has something undecided"),
    payment,
    opened_at: conflict.opened_at,
    closed: conflict.closing.map(it => ClosingReply { outcome: it.outcome, by: it.by, at: it.at }),
  }
}

fn undecided_amount(state: State, conflict: Conflict) -> Int? {
  if conflict.list is some(list) { return state.lists.get(list)?.difference?.undecided() }
  state.accounts.get(try conflict.beneficiary)?.undecided
}

fn show(_: Supervisor, request: Request, id: Str) -> ConflictReply {
  database.read(request, state => reply(state, id, error.found(state.conflicts.get(id))))
}

type Status = open | closed
data Filter is http.Query { status: Status = :open }

// The oldest come first.
fn list(
  _: Supervisor,
  request: Request,
  filter: Filter,
  wanted: paging.Wanted,
) -> Paged<ConflictReply> {
  database.read(request, state => {
    rows = state.conflicts.all_by(it => it.queue).under(filter.status is :closed)
    paging.reply(rows.page(wanted.from, wanted.limit, (id, conflict) => reply(state, id, conflict)))
  })
}
