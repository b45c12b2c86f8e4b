import time
import ./bags { BagAmount, Count, Kind }
import ./ledger { Award }
import ./minimums { Minimums }

fn day_in_march(day: Int) -> time.Date { time.Date.of(2027, 3, day) else panic("that's a date") }

test "a stand-in may collect from their first day through their last" {
  person = Beneficiary {
    name: "Nomsa",
    id_number: "5001010000001",
    pay_points: [],
    stand_ins: [
      StandIn {
        id: "a",
        name: "Thabo",
        id_number: "8001010000001",
        from: day_in_march(5),
        through: day_in_march(7),
      },
    ],
  }

  day = each(1..=10)
  expect person.lets_collect("8001010000001", day_in_march(day)) == (5 <= day <= 7)
  expect person.lets_collect("5001010000001", day_in_march(day))
  expect not person.lets_collect("9001010000001", day_in_march(day))
}

// The rest break each of `State.rules` on purpose. The routes never do, so nothing else would
// notice if one were weakened.

const start = Moment.epoch()

fn slip(receipt: Str) -> Slip {
  Slip {
    pay_point: "qunu",
    receipt,
    beneficiary: "nomsa",
    collector: "x",
    paid_on: day_in_march(1),
    amount: 100,
  }
}

fn award(amount: Amount) -> Award {
  Award {
    from: calendar.this_month(start),
    through: none,
    amount,
    entered_by: "olga",
    entered_at: start,
  }
}

fn edit_account(edit state: State, change: fn(edit Account)) {
  expect state.accounts.update("nomsa", change)
}

fn add_payment(edit state: State, id: Str, receipt: Str? = none) {
  state.payments.insert(id, Payment {
    slip: slip(receipt else id),
    list: "list",
    uploaded_at: start,
    is_charged: true,
    awaits_acceptance: false,
  })

  edit_account(edit state, account => { _ = account.pay(calendar.this_month(start), 100) })
}

// Nomsa is awarded 300 a month, and is on Qunu's list, from which she has had one payment of 100.
fn sample() -> State {
  var state = State {}
  month = calendar.this_month(start)
  state.minimums.set(250, month)
  state.pay_points.insert("qunu", PayPoint { name: "Qunu", token_hash: "hash" })
  state.beneficiaries.insert("nomsa", Beneficiary {
    name: "Nomsa",
    id_number: "5001010000001",
    pay_points: ["qunu"],
  })

  state.accounts.insert("nomsa", Account.new(month))
  edit_account(edit state, account => { _ = account.add_award(award(300)) })
  state.lists.insert("list", PayList { pay_point: "qunu", issued_at: start })
  state.listings.insert(("nomsa", "list"), Listing { month, collected: 0 })
  add_payment(edit state, "1")
  state.conflicts.insert("open", Conflict { beneficiary: "nomsa", payment: "1", opened_at: start })
  state
}

// Returns the name of the rule that this edit breaks, or "" if it's allowed.
fn broken_by(caller: Str, make_edit: fn(edit State)) -> Text {
  broken_from(sample(), caller, make_edit)
}

fn broken_from(before: State, caller: Str, make_edit: fn(edit State)) -> Text {
  role = match caller {
    "sipho" => access.supervisor_role
    "olga" => access.officer_role
    else => access.pay_point_role
  }

  var after = copy before, tx = saved_state.fake_tx(caller, start, role)
  make_edit(edit after)
  saved_state.run_rules(before, after, edit tx)
  if tx.broken_rule is some(rule) { "{rule}" } else { "" }
}

test "a payment can't be lost, forged, left out of its account or counted twice" {
  expect broken_by("qunu", state => add_payment(edit state, "2")) == ""
  expect broken_by("mvezo", state => add_payment(edit state, "2")).contains("adds a payment")
  expect broken_by("qunu", state => state.payments.remove("1")).contains("changed or removed")
  expect broken_by("qunu", state => {
    _ = state.payments.update("1", payment => { payment.is_charged = false })
  }).contains("changed or removed")

  expect broken_by("qunu", state => {
    _ = state.payments.update("1", payment => { payment.list = "another" })
  }).contains("changed or removed")

  unposted = Payment { slip: slip("2"), list: "list", uploaded_at: start }
  expect broken_by("qunu", state => {
    state.payments.insert("2", Payment { ..unposted, is_charged: true })
  }).contains("add up")

  expect broken_by("qunu", state => {
    state.payments.insert("2", Payment {
      ..unposted,
      slip: Slip { ..slip("2"), beneficiary: each("nomsa", "nobody") },
    })
  }).contains("is charged to its beneficiary")

  expect broken_by("qunu", state => {
    edit_account(edit state, account => { _ = account.pay(calendar.this_month(start), 100) })
  }).contains("add up")
}

test "a month can't lapse, or leave its list, before the list is reported on" {
  expect broken_by("olga", state => {
    edit_account(edit state, account => {
      account.advance_to(account.current_month() + 4, Minimums())
      account.lapse([])
    })
  }).contains("never lapses")

  expect broken_by("qunu", state => state.listings.remove(("nomsa", "list")))
    .contains("stays on a list")
  expect broken_by("mvezo", state => {
    _ = state.lists.update("list", list => { list.reported_at = start })
  }).contains("reports on a list")
}

test "a raise may lapse again what a lowering took, while a list is out, but nothing more may lapse" {
  var before = sample()
  edit_account(edit before, account => {
    account.advance_to(account.current_month() + 4, Minimums())
    account.lapse([])
    _ = account.add_award(award(100))
  })

  is_more_lapsed = each(false, true)
  broken = broken_from(before, "olga", state => {
    edit_account(edit state, account => {
      _ = account.add_award(award(301))
      if is_more_lapsed {
        account.advance_to(account.current_month() + 4, Minimums())
        account.lapse([])
      }
    })
  })

  expect if is_more_lapsed { broken.contains("never lapses") } else { broken == "" }
}

test "a month that began since the list was issued can't lapse either" {
  var before = sample()
  for receipt in ["2", "3"] { add_payment(edit before, receipt) }
  months = each(4, 5)
  broken = broken_from(before, "olga", state => {
    edit_account(edit state, account => {
      account.advance_to(account.current_month() + Month(months), Minimums())
      account.lapse([])
    })
  })

  expect if months == 4 { broken == "" } else { broken.contains("never lapses") }
}

test "a list can't be redated or reopened, or hold the wrong month" {
  expect broken_by("qunu", state => {
    _ = state.lists.update("list", list => { list.issued_at = start + 24h * 40 })
  }).contains("keeps its date")

  var reported = sample()
  _ = reported.lists.update("list", list => { list.reported_at = start })
  expect broken_from(reported, "qunu", state => {
    _ = state.lists.update("list", list => { list.reported_at = none })
  }).contains("report is final")

  months = each(0, 4)
  listing = Listing { month: calendar.this_month(start) + Month(months), collected: 0 }
  broken = broken_by("qunu", state => state.listings.insert(("thabo", "list"), listing))
  expect if months == 0 { broken == "" } else { broken.contains("that list's month") }
}

test "an overpayment can't be hidden from the supervisors, or decided without one" {
  expect broken_by("olga", state => {
    edit_account(edit state, account => { _ = account.add_award(award(0)) })
  }).contains("always before a supervisor")

  caller = each("olga", "sipho")
  broken = broken_by(caller, state => {
    closing = Closing { outcome: :reject, amount: 100, by: caller, at: start }
    _ = state.conflicts.update("open", conflict => { conflict.closing = closing })
  })

  expect broken.contains("decides a conflict") == (caller == "olga")
}

test "a pay point can't edit what staff enter, and an officer can't issue a token" {
  expect broken_by("qunu", state => {
    edit_account(edit state, account => { _ = account.add_award(award(900)) })
  }).contains("add an award")

  expect broken_by("qunu", state => {
    _ = state.beneficiaries.update("nomsa", person => { person.name = "Thabo" })
  }).contains("change a beneficiary")

  expect broken_by("olga", state => {
    _ = state.pay_points.update("qunu", point => { point.token_hash = "mine" })
  }).contains("changes a pay point")
}

test "the minimum can only be changed at startup, and only for months that have yet to begin" {
  month = calendar.this_month(start)
  expect broken_by("", state => state.minimums.set(0, month)) == ""
  expect broken_by("", state => state.minimums.set(0, month - 1)).contains("has begun")
  expect broken_by("", state => state.minimums = Minimums()).contains("has begun")
  expect broken_by("sipho", state => state.minimums.set(0, month)).contains("no caller changes")
}

test "a month can't be opened with a minimum other than the recorded one" {
  var before = overpaid_sample()
  edit_account(edit before, account => account.recover_over(1))

  var used = Minimums()
  amount = each(249, 250)
  used.set(amount, 0)
  broken = broken_from(before, "qunu", state => {
    edit_account(edit state, account => account.advance_to(account.current_month() + 1, used))
  })

  expect if amount == 250 { broken == "" } else { broken.contains("leaves the protected minimum") }
}

// Nomsa has had 400 of her 300, and the conflict "overpaid" is open.
fn overpaid_sample() -> State {
  var state = sample()
  for receipt in ["2", "3", "4"] { add_payment(edit state, receipt) }
  state.conflicts.insert("overpaid", Conflict { beneficiary: "nomsa", opened_at: start })
  state
}

fn close(edit state: State, conflict: Str, outcome: Outcome, amount: Cents, by: Str) {
  closing = Closing { outcome, amount, by, at: start }
  expect state.conflicts.update(conflict, row => { row.closing = closing })
}

type Action = recover | write_off | nothing

test "an overpayment is only recovered or written off as a supervisor closed its conflict" {
  (caller, action) = (each("qunu", "olga", "sipho"), each(Action.all))
  (outcome, amount) = (each(none, some(each(Outcome.all))), each(99, 100))
  broken = broken_from(overpaid_sample(), caller, state => {
    edit_account(edit state, account => match action {
      :recover => account.recover_over(1)
      :write_off => account.write_off()
      :nothing => {}
    })

    if outcome is some(said) { close(edit state, "overpaid", said, amount, caller) }
  })

  is_allowed = match outcome {
    some(said) => caller == "sipho" and amount == 100 and said.name == action.name
    none => action is :nothing
  }

  expect (broken == "") == is_allowed
}

test "a write-off can't be undone without a supervisor's rejection" {
  var before = overpaid_sample()
  unforgiven = before.accounts.get("nomsa") else panic("she has an account")
  edit_account(edit before, account => account.write_off())
  expect broken_from(
    before,
    each("qunu", "sipho"),
    state => state.accounts.put("nomsa", unforgiven),
  ).contains("only undone by")
}

test "an award can't undo a write-off that no lowering caused" {
  var before = overpaid_sample()
  var unforgiven = before.accounts.get("nomsa") else panic("she has an account")
  _ = unforgiven.add_award(award(400))
  edit_account(edit before, account => account.write_off())
  expect broken_from(before, "olga", state => state.accounts.put("nomsa", unforgiven))
    .contains("only undone by")
}

test "a recovery can't be sped up without a decision" {
  var before = overpaid_sample()
  edit_account(edit before, account => account.recover_over(4))
  close(edit before, "overpaid", :recover, 100, "sipho")
  expect broken_from(before, each("qunu", "sipho"), state => {
    edit_account(edit state, account => account.recover_over(1))
  }).contains("recovers or writes off")
}

test "a conflict can't be moved to someone else, or closed in another's name" {
  expect broken_from(overpaid_sample(), "sipho", state => {
    _ = state.conflicts.update("overpaid", conflict => { conflict.beneficiary = "thabo" })
  }).contains("only closed by")

  expect broken_by("sipho", state => close(edit state, "open", :accept, 100, "sipho")) == ""
  expect broken_by("sipho", state => close(edit state, "open", :accept, 100, "zola"))
    .contains("only closed by")
  expect broken_by("qunu", state => close(edit state, "open", :cleared, 100, "qunu"))
    .contains("only closed by")
}

test "a rejection closes its conflict, marks its payment and credits its amount, or does nothing" {
  (caller, credit) = (each("qunu", "olga", "sipho"), each(0, 99, 100))
  (is_closed, is_marked) = (each(true, false), each(true, false))
  broken = broken_by(caller, state => {
    if is_closed { close(edit state, "open", :reject, 100, caller) }
    _ = state.payments.update("1", payment => { payment.is_rejected = is_marked })
    edit_account(edit state, account => account.reject(account.current_month(), credit, 1))
  })

  is_whole = caller == "sipho" and is_closed and is_marked and credit == 100
  expect (broken == "") == (is_whole or (not is_closed and not is_marked and credit == 0))
}

test "a payment that comes after the report only counts once a supervisor accepts it" {
  var before = sample()
  _ = before.lists.update("list", list => { list.reported_at = start })
  expect broken_from(before, "qunu", state => add_payment(edit state, "2"))
    .contains("waits to be accepted")

  _ = before.payments.update("1", payment => { payment.awaits_acceptance = true })
  (caller, is_closed) = (each("", "qunu", "olga", "sipho"), each(true, false))
  broken = broken_from(before, caller, state => {
    if is_closed { close(edit state, "open", :accept, 100, caller) }
    _ = state.payments.update("1", payment => { payment.awaits_acceptance = false })
  })

  expect (broken == "") == (caller == "sipho" and is_closed)
  expect broken_by("sipho", state => {
    close(edit state, "open", :accept, 100, "sipho")
    _ = state.payments.update("1", payment => { payment.awaits_acceptance = true })
  }).contains("for good")
}

fn record_bag(edit state: State, kind: Kind, amount: BagAmount, by: Str, is_recount: Bool = false) {
  count = Count { kind, bag: "A", amount, entered_by: by, entered_at: start }
  _ = state.lists.update("list", list => { expect list.bags.record(count, is_recount) is :added })
}

test "a pay point can't record a bag, an officer can't recount one, and nobody can remove one" {
  var before = sample()
  record_bag(edit before, :sent, 500, "olga")
  caller = each("qunu", "olga", "sipho")
  added = broken_from(before, caller, state => record_bag(edit state, :returned, 1, caller))
  expect (added == "") == (caller != "qunu")
  recounted =
    broken_from(before, caller, state => record_bag(edit state, :sent, 1, caller, is_recount: true))
  expect (recounted == "") == (caller == "sipho")
  expect broken_from(before, caller, state => record_bag(edit state, :returned, 1, "zola"))
    .contains("record a bag")
  expect broken_from(before, caller, state => {
    _ = state.lists.update("list", list => { list.bags = Bags() })
  }).contains("no entry is changed or removed")

  expect broken_from(before, caller, state => {
    _ = state.lists.update("list", list => { list.offered = 1 })
  }).contains("what it offered")

  expect broken_from(before, caller, state => {
    _ = state.lists.update("list", list => { list.pay_point = "mvezo" })
  }).contains("only its pay point")
}

// The sample's list is reported on. It was sent 500 and returned 100, so it's 300 short, and the
// conflict "short" is open.
fn short_sample() -> State {
  var state = sample()
  record_bag(edit state, :sent, 500, "olga")
  record_bag(edit state, :returned, 100, "olga")
  _ = state.lists.update("list", list => { list.reported_at = start })
  move_difference(edit state, 300)
  state.conflicts.insert("short", Conflict {
    beneficiary: none,
    list: "list",
    reasons: [:cash_short],
    opened_at: start,
  })

  state
}

fn move_difference(edit state: State, short: Int) {
  _ = state.lists.update("list", list => {
    var difference = list.difference else Difference()
    difference.move_to(short)
    list.difference = difference
  })
}

test "a list's difference follows its bags, and is before a supervisor while any is undecided" {
  (returned, short, is_cleared) = (each(200, 400, 500), each(300, 200, 0, -100), each(true, false))
  broken = broken_from(short_sample(), "sipho", state => {
    record_bag(edit state, :returned, returned, "sipho", is_recount: true)
    move_difference(edit state, short)
    if is_cleared { close(edit state, "short", :cleared, 300, "sipho") }
  })

  // A surplus would need a new conflict.
  expect (broken == "") == (short == 400 - returned and short >= 0 and is_cleared == (short == 0))
}

test "a shortage is only charged or written off as a supervisor closed its conflict" {
  (caller, action) =
    (each("qunu", "olga", "sipho"), each(none, some(Outcome.charge), some(Outcome.write_off)))
  (outcome, amount) = (each(none, some(each(Outcome.all))), each(299, 300))
  broken = broken_from(short_sample(), caller, state => {
    _ = state.lists.update("list", list => {
      if edit list.difference is some(difference) {
        if action == :charge { difference.charge() }
        if action == :write_off { difference.write_off() }
      }
    })

    if outcome is some(said) { close(edit state, "short", said, amount, caller) }
  })

  is_allowed = outcome == action and (action is none or (caller == "sipho" and amount == 300))
  expect (broken == "") == is_allowed
}

test "a list's difference follows its payments" {
  short = each(300, 400)
  broken = broken_from(short_sample(), "sipho", state => {
    close(edit state, "open", :reject, 100, "sipho")
    _ = state.payments.update("1", payment => { payment.is_rejected = true })
    edit_account(edit state, account => account.reject(account.current_month(), 100, 1))
    if short != 300 { move_difference(edit state, short) }
  })

  expect if short == 400 { broken == "" } else { broken.contains("neither paid nor returned") }
}

test "a list that was sent cash keeps its people until it's settled" {
  leave = ("nomsa", "list")
  var before = sample()
  sent = each(0, 1)
  record_bag(edit before, :sent, sent, "olga")
  broken = broken_from(before, "qunu", state => {
    _ = state.lists.update("list", list => { list.reported_at = start })
    state.listings.remove(leave)
  })

  expect if sent == 0 { broken == "" } else { broken.contains("stays on a list") }
  expect broken_from(short_sample(), "sipho", state => state.listings.remove(leave))
    .contains("stays on a list")
  expect broken_from(short_sample(), "sipho", state => {
    record_bag(edit state, :returned, 400, "sipho", is_recount: true)
    move_difference(edit state, 0)
    close(edit state, "short", :cleared, 300, "sipho")
    state.listings.remove(leave)
  }) == ""
}

test "a pay point can't take back a charge" {
  var before = short_sample()
  uncharged = before.lists.get("list") else panic("it's in the sample")
  _ = before.lists.update("list", list => {
    if edit list.difference is some(difference) { difference.charge() }
  })

  expect broken_from(before, "qunu", state => state.lists.put("list", uncharged))
    .contains("only staff change a list")
}

// The sample also has the late payment "2" to nobody that's known, whose conflict "unknown" is
// open.
fn mistyped_sample() -> State {
  var state = sample()
  state.accounts.insert("thabo", Account.new(calendar.this_month(start)))
  state.payments.insert("2", Payment {
    slip: Slip { ..slip("2"), beneficiary: "mistyped" },
    list: "list",
    uploaded_at: start,
    awaits_acceptance: true,
  })

  state.conflicts.insert("unknown", Conflict {
    beneficiary: "mistyped",
    payment: "2",
    opened_at: start,
  })

  state
}

fn mark_assigned(edit state: State, id: Str, beneficiary: Str) {
  expect state.payments.update(id, payment => {
    payment.assigned_to = some(copy beneficiary)
    payment.is_charged = true
    payment.awaits_acceptance = false
  })
}

test "an assignment closes its conflict, and charges one person its amount, or does nothing" {
  (caller, outcome) = (each("qunu", "olga", "sipho"), each(none, some(each(Outcome.all))))
  (owner, amount) = (each(none, some("nomsa"), some("thabo"), some("nobody")), each(0, 99, 100))
  broken = broken_from(mistyped_sample(), caller, state => {
    if outcome is some(said) { close(edit state, "unknown", said, 100, caller) }
    if owner is some(id) { mark_assigned(edit state, "2", id) }
    edit_account(edit state, account => { _ = account.pay(account.current_month(), amount) })
  })

  is_whole = caller == "sipho" and outcome == :assign and owner == "nomsa" and amount == 100

  // It's only the route that refuses to accept a payment that's nobody's.
  is_unassigned = outcome is none or (caller == "sipho" and outcome == :accept)
  expect (broken == "") == (is_whole or (is_unassigned and owner is none and amount == 0))
}

test "a payment can't be assigned if it's charged or new, by an officer, or unless it's accepted" {
  expect broken_by("sipho", state => {
    close(edit state, "open", :assign, 100, "sipho")
    mark_assigned(edit state, "1", "nomsa")
  }).contains("changed or removed")

  expect broken_from(mistyped_sample(), "olga", state => {
    mark_assigned(edit state, "2", "nomsa")
    edit_account(edit state, account => { _ = account.pay(account.current_month(), 100) })
  }).contains("only a supervisor assigns")

  expect broken_by("qunu", state => {
    add_payment(edit state, "2")
    mark_assigned(edit state, "2", "nomsa")
  }).contains("only a supervisor assigns")

  expect broken_from(mistyped_sample(), "sipho", state => {
    close(edit state, "unknown", :assign, 100, "sipho")
    mark_assigned(edit state, "2", "nomsa")
    edit_account(edit state, account => { _ = account.pay(account.current_month(), 100) })
    _ = state.payments.update("2", payment => { payment.awaits_acceptance = true })
  }).contains("accepts the payment")

  expect broken_from(mistyped_sample(), "sipho", state => {
    mark_assigned(edit state, "2", "nomsa")
    _ = state.payments.update("2", payment => { payment.slip.beneficiary = "nomsa" })
  }).contains("changed or removed")
}

test "a slip can't be charged twice, whether the upload or the assignment comes second" {
  (is_assigned_first, receipt) = (each(true, false), each("2", "3"))
  var before = mistyped_sample()
  if is_assigned_first {
    assign_to_nomsa(edit before)
  } else {
    add_payment(edit before, "copy", receipt)
  }

  broken = broken_from(before, if is_assigned_first { "qunu" } else { "sipho" }, state => {
    if is_assigned_first {
      add_payment(edit state, "copy", receipt)
    } else {
      assign_to_nomsa(edit state)
    }
  })

  expect if receipt == "2" { broken.contains("to a person once") } else { broken == "" }
}

fn assign_to_nomsa(edit state: State) {
  close(edit state, "unknown", :assign, 100, "sipho")
  mark_assigned(edit state, "2", "nomsa")
  edit_account(edit state, account => { _ = account.pay(account.current_month(), 100) })
}
