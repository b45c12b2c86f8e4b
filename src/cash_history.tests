// Plays generated histories of one list against the running service, and compares it after each
// step with a plain model of NOTES.md's rules on cash. Amounts are a few cents, so that they often
// match.
import json { Json }
import server/scenarios { kill, start }
import ./scenes {
  Cash, Download, add_pay_point, conflict_on, officer, open_conflicts, pass_months, pensioner,
  restart, send_action, send_assignment, send_query, statement, with_server,
}

type Few = Int where 0 <= it <= 3
type Kind = sent | returned
type Action = charge | write_off | accept

type Step =
  | record(kind: Kind, bag: Few, amount: Few)  // It's a recount if the bag has another amount.
  | upload(amount: Few, is_known: Bool)  // Sends one more payment, after all the earlier ones.
  | report
  | query(Few)
  | decide_payments(is_accepted: Bool)
  | assign_payments  // Gives the person each payment that's queried, if it's nobody's.
  | decide_cash(Action)
  | restart

type Steps = List<Step> where it.size <= 25

data Amounts is Json {
  undecided: Int = 0,
  charged: Int = 0,
  written_off: Int = 0,
  accepted: Int = 0,
}

data Paid {
  cash: Cash,
  id: Text,
  is_theirs: Bool,
  is_late: Bool,
  is_queried: Bool,
  is_rejected: Bool = false,
}

data Model {
  list: Download,
  person: Text,
  bags: Map<(Kind, Int), Int> = Map(),
  payments: List<Paid> = [],
  is_reported: Bool = false,
  is_holding: Bool = true,
  short: Int = 0,
  amounts: Amounts = Amounts {},
}

fn Model.total(self, kind: Kind) -> Int {
  @bags.entry_list().sum(bag => if bag.key.0 == kind { bag.value } else { 0 })
}

fn Model.paid(self) -> Int {
  @payments.filter(paid => not paid.is_late and not paid.is_rejected).sum(paid => paid.cash.amount)
}

fn Model.status(self) -> Str {
  if not @is_reported { return "unreported" }
  if not @bags.keys().any(key => key.0 is :returned) { return "uncounted" }
  if @amounts.undecided > 0 { "unbalanced" } else { "settled" }
}

fn Model.is_counted(self) -> Bool { @status() is "unbalanced" | "settled" }

// Moves the difference a cent at a time.
fn Model.balance(edit self) {
  if not @is_counted() { return }
  target = @total(:sent) - @total(:returned) - @paid()
  while @short != target {
    next = @short + (target - @short).sign()
    edit amounts = @amounts
    if next.abs() > @short.abs() {
      amounts.undecided += 1
    } else if amounts.undecided > 0 {
      amounts.undecided -= 1
    } else if amounts.charged > 0 {
      amounts.charged -= 1
    } else if amounts.written_off > 0 {
      amounts.written_off -= 1
    } else {
      amounts.accepted -= 1
    }

    @short = next
  }

  if @status() == "settled" { @is_holding = false }
}

fn Model.take_step(edit self, step: Step) {
  match step {
    :record(kind, bag, amount) => @record(kind, bag, 2 * amount)
    :upload(amount, is_known) => @upload(amount + 1, is_known)
    :report => {
      expect @list.report(@payments.size).status() == 204
      if not @is_reported and @total(:sent) == 0 { @is_holding = false }
      @is_reported = true
    }
    :query(at) => if at < @payments.size and not @payments[at].is_rejected {
      expect send_query(@payments[at].id).status() == 200
      @payments[at].is_queried = true
    }
    :decide_payments(is_accepted) => @decide_payments(is_accepted)
    :assign_payments => @assign_payments()
    :decide_cash(action) => @decide_cash(action)
    :restart => restart()
  }

  @balance()
}

fn Model.record(edit self, kind: Kind, bag: Int, amount: Int) {
  known = @bags.get((kind, bag))
  reply = if known is none or known == amount {
    @list.record_bag(kind.name, "{bag}", amount)
  } else {
    @list.recount(kind.name, "{bag}", amount)
  }

  expect reply.status() == if known == amount { 200 } else { 201 }
  @bags[(kind, bag)] = amount
}

fn Model.upload(edit self, amount: Int, is_known: Bool) {
  beneficiary = if is_known { @person } else { "mistyped" }
  cash = Cash { receipt: "{@payments.size}", beneficiary, amount }
  reply = @list.upload(@payments.map(paid => paid.cash) + [cash])
  id = reply.text_at("payments.{@payments.size}.payment")
  @payments.push(Paid {
    cash,
    id,
    is_theirs: is_known,
    is_late: @is_reported,
    is_queried: @is_reported or not is_known,
  })
}

fn Model.decide_payments(edit self, is_accepted: Bool) {
  for at in 0..@payments.size {
    paid = copy @payments[at]
    if not paid.is_queried { continue }
    action = if is_accepted and paid.is_theirs { "accept" } else { "reject" }
    expect send_action(conflict_on(paid.id), action).status() == 200
    @payments[at] = Paid {
      ..paid,
      is_late: false,
      is_queried: false,
      is_rejected: action == "reject",
    }

    @balance()
  }
}

fn Model.assign_payments(edit self) {
  for at in 0..@payments.size {
    paid = copy @payments[at]
    if not paid.is_queried { continue }
    reply = send_assignment(conflict_on(paid.id), @person)
    if paid.is_theirs {
      expect reply.text_at("error") == "wrong_action"
    } else {
      expect reply.text_at("closed.outcome") == "assign"
      @payments[at] = Paid { ..paid, is_theirs: true, is_late: false, is_queried: false }
      @balance()
    }
  }
}

data Open is Json { id: Text, reasons: List<Text>, amount: Int }

fn cash_conflicts() -> List<Open> {
  var found = List<Open>()
  for item in json.parse(open_conflicts().body).at("items").items() {
    if item.at("list").opt_text() is not none { found.push(item.decode<Open>()) }
  }

  found
}

fn Model.decide_cash(edit self, action: Action) {
  [conflict] = cash_conflicts() else return
  amount = @amounts.undecided
  reply = send_action(conflict.id, action.name, amount)
  if @payments.any(paid => paid.is_queried) {
    expect reply.text_at("error") == "payments_undecided"
  } else if (action is :accept) != (@short < 0) {
    expect reply.text_at("error") == "wrong_action"
  } else {
    expect reply.text_at("closed.outcome") == action.name
    @amounts.undecided = 0
    match action {
      :charge => @amounts.charged += amount
      :write_off => @amounts.written_off += amount
      :accept => @amounts.accepted += amount
    }
  }
}

fn Model.check(self) {
  shown = @list.look_up()
  expect shown.text_at("status") == @status() and shown.int_at("paid") == @paid()
  expect shown.int_at("sent") == @total(:sent) and shown.int_at("returned") == @total(:returned)
  expect shown.json_at("short") == if @is_counted() { "{@short}" } else { "null" }
  expect json.decode<Amounts>(shown.body) == @amounts
  expect officer().get("/lists?status={@status()}").int_at("items.size") == 1
  expect officer().get("/pay-points").int_at("items.0.charged") == @amounts.charged

  reason = if @short > 0 { "cash_short" } else { "cash_over" }
  expect cash_conflicts().map(open => "{open.reasons.join(",")} {open.amount}")
    == if @amounts.undecided > 0 { ["{reason} {@amounts.undecided}"] } else { List<Text>() }
  expect statement(@person).int_at("awaiting.size") == if @is_holding { 1 } else { 0 }
  expect statement(@person).int_at("collected")
    == @payments.filter(paid => paid.is_theirs).sum(paid => paid.cash.amount)
  if @is_holding { expect statement(@person).int_at("lapsed") == 0 }
}

// The list is March's, and it's played in July, when March is past its date.
fn play(steps: [Step]) {
  with_server(() => {
    point = add_pay_point("Qunu")
    person = pensioner([point], "2027-03")
    var model = Model { list: point.download(), person }
    pass_months(4)
    for step in steps {
      (before, was_holding) = (statement(person), model.is_holding)
      model.take_step(step)
      model.check()
      if step is not (:record(_, _, _) | :decide_cash(_)) { continue }

      // Cash changes no account, except that what was held lapses.
      after = statement(person)
      if model.is_holding == was_holding {
        expect after.body == before.body
      } else {
        expect after.int_at("lapsed") == before.int_at("held")
        expect after.int_at("owed") == before.int_at("owed") - before.int_at("held")
        expect after.json_at("overpaid") == before.json_at("overpaid")
      }
    }
  })
}

test "a list's cash is accounted for through any history" (steps: Steps) with scenarios {
  set_time_limit(5m)
  play(steps)
}

// Generated histories are short, and seldom get as far as two decisions.
test "a list's cash is accounted for through any history that follows a shortage" (steps: Steps)
    with scenarios {
  set_time_limit(5m)
  counted: List<Step> = [:record(:sent, 0, 3), :upload(1, true), :report, :record(:returned, 0, 1)]
  decided: List<Step> = [:decide_cash(:charge), :record(:sent, 1, 1), :decide_cash(:write_off)]
  play(counted + steps)
  play(counted + decided + steps)
}

test "a list's cash is accounted for through any history that follows an assignment" (steps: Steps)
    with scenarios {
  set_time_limit(5m)
  mistyped: List<Step> = [:record(:sent, 0, 3), :upload(1, false), :report, :upload(2, false)]
  assigned: List<Step> = [:assign_payments, :query(1)]
  play(mistyped + assigned + steps)
}
