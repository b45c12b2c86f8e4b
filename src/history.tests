// Plays generated histories against the running service, and checks NOTES.md's rules after each
// step. What it expects comes from its own notes of what happened, and not from the ledger's code.
import json { Json }
import time
import server/scenarios { kill }
import ./scenes {
  Cash, Download, Point, add_pay_point, nomsa, officer, open_conflicts, pass_months, pensioner,
  restart, send_decision, statement, with_server,
}

type Place = Int where 0 <= it <= 1
type Few = Int where 0 <= it <= 4

type Step =
  | visit(place: Place, quarters: Few, is_stranger: Bool)  // Pays that many quarters of the list.
  | upload(Place)  // Sends all that was paid from the list, including what was sent before.
  | report(Place)
  | wait(months: Few)
  | change_award(months_back: Few, months_on: Few, size: Few)
  | decide(is_lenient: Bool, months: Few)
  | restart(minimum_size: Few)

type Steps = List<Step> where it.size <= 30

const default_minimum = 50_000
const minimum_sizes = [0, 30_000, 50_000, 180_000, 250_000]
const award_sizes = [0, 30_000, 60_000, 200_000, 250_000]

// The fields of a statement that the rules are about.
data Shown is Json { owed: Int, collected: Int, overpaid: Overpaid, months: List<ShownMonth> }
data Overpaid { undecided: Int, to_recover: Int, recovered: Int, written_off: Int }

data ShownMonth {
  month: time.YearMonth,
  entitled: Int,
  withheld: Int,
  credited: Int,
  paid: Int,
  lapsed: Int,
  owed: Int,
  held: Int,
}

fn Shown.net_owed(self) -> Int { @owed - @overpaid.undecided - @overpaid.to_recover }

fn Shown.lapsed_in(self, month: time.YearMonth) -> Int {
  @months.first_where(each => each.month == month)?.lapsed else 0
}

// A pay point's device. `months` are those that its list offered.
data Device {
  point: Point,
  list: Download? = none,
  months: List<time.YearMonth> = [],
  paid: List<Cash> = [],
}

data World {
  id: Text,
  now: time.YearMonth,
  devices: List<Device>,
  awards: List<(time.YearMonth, time.YearMonth, Int)>,
  uploaded: Map<Text, Int> = Map(),  // by receipt
  approved: Int = 0,                 // All that supervisors have decided to recover.
  written_off: Int = 0,
  rejected: Int = 0,
  unlapsed: Int = 0,  // What awards have taken off the lapsed total, less what they've put back.
  restarts: List<(time.YearMonth, Int)> = [],  // The month of each, and its protected minimum.
  receipts: Int = 0,
}

fn shifted(month: time.YearMonth, by: Int) -> time.YearMonth {
  month.plus_months(by) else panic("it's near 2027")
}

fn World.shown(self) -> Shown { json.decode<Shown>(statement(@id).body) }

fn World.take_step(edit self, step: Step) {
  match step {
    :visit(place, quarters, is_stranger) => @visit(place, quarters, is_stranger)
    :upload(place) => @upload(place)
    :report(place) => {
      @upload(place)
      device = @devices[place]
      if device.list is some(list) { expect list.report(device.paid.size).status() == 204 }
      @devices[place] = Device { point: device.point }
    }
    :wait(months) => {
      pass_months(months)
      @now = time.date(Moment.from_ms(scenarios.checkpoint().at)).year_month()
    }
    :change_award(back, on, size) =>
      @change_award(shifted(@now, -2 * back), 3 * on, award_sizes[size])
    :decide(is_lenient, months) => @decide(is_lenient, months + 1)
    :restart(size) => {
      before = statement(@id).body
      restart(["PROTECTED_MINIMUM={minimum_sizes[size]}"])
      @restarts.push((@now, minimum_sizes[size]))
      expect statement(@id).body == before
    }
  }
}

fn World.minimum(self, month: time.YearMonth) -> Int {
  @restarts.last_where(restart => restart.0 < month)?.1 else default_minimum
}

fn World.visit(edit self, place: Place, quarters: Few, is_stranger: Bool) {
  offered = @shown().months.filter(month => month.owed > month.held)
  edit device = @devices[place]
  if device.list is none {
    device.list = device.point.download()
    device.months = offered.map(month => month.month)
    expect device.list?.total == offered.sum(month => month.owed)
  }

  amount = (device.list?.total else 0) * quarters / 4
  if amount == 0 { return }
  @receipts += 1
  collector = if is_stranger { "stranger" } else { nomsa }
  device.paid.push(Cash { receipt: "{@receipts}", beneficiary: @id, amount, collector })
}

fn World.upload(edit self, place: Place) {
  device = @devices[place]
  list = device.list else return
  reply = list.upload(device.paid)
  for at, cash in device.paid {
    expect reply.text_at("payments.{at}.outcome")
      == if @uploaded.has(cash.receipt) { "duplicate" } else { "recorded" }
    @uploaded[cash.receipt] = cash.amount
  }
}

fn World.entitled(self, month: time.YearMonth) -> Int {
  var amount = 0
  for (from, through, awarded) in @awards {
    if from <= month <= through { amount = awarded }
  }

  amount
}

// How much of a raise to this amount would only put back what the month had before.
fn World.put_back(self, month: time.YearMonth, amount: Int) -> Int {
  var highest = 0
  for (from, through, awarded) in @awards {
    if from <= month <= through { highest = max(highest, awarded) }
  }

  max(min(amount, highest) - @entitled(month), 0)
}

fn World.change_award(edit self, from: time.YearMonth, more_months: Int, amount: Int) {
  through = shifted(from, more_months)
  months = from.through(through).filter(month => month <= @now)
  before = @shown()
  body = json.object().put("from", "{from}").put("through", "{through}").put("amount", amount)
  reply = officer().post("/beneficiaries/{@id}/awards", body.finish())
  after = @shown()

  var back_pay = 0
  for month in months.filter(month => month < @now) {
    lapsed_again = max(after.lapsed_in(month) - before.lapsed_in(month), 0)
    expect lapsed_again <= @put_back(month, amount)
    back_pay += max(amount - @entitled(month), 0) - lapsed_again
  }

  expect reply.int_at("back_pay") == back_pay
  @unlapsed += before.months.sum(month => month.lapsed) - after.months.sum(month => month.lapsed)
  expect @unlapsed >= 0
  no_longer_forgiven = before.overpaid.written_off - after.overpaid.written_off
  expect 0 <= no_longer_forgiven <= months.sum(month => @put_back(month, amount))
  @written_off -= no_longer_forgiven
  @awards.push((from, through, amount))
}

// Decides every open conflict, with the queried payments first.
fn World.decide(edit self, is_lenient: Bool, months: Int) {
  open = open_conflicts()
  for conflict in json.parse(open.body).at("items").items() {
    if conflict.at("payment").at("id").opt_text() is none { continue }
    body = if is_lenient { `{"action":"reject"}` } else { `{"action":"accept"}` }
    rejected = if is_lenient { conflict.at("amount").int() } else { 0 }
    earlier = @shown()
    expect send_decision(conflict.at("id").text(), body).status() == 200
    shown = @shown()
    no_longer_forgiven = earlier.overpaid.written_off - shown.overpaid.written_off
    expect 0 <= no_longer_forgiven <= rejected
    expect shown.net_owed() == earlier.net_owed() + rejected - no_longer_forgiven
    @written_off -= no_longer_forgiven
    @rejected += rejected
  }

  before = @shown()
  amount = before.overpaid.undecided
  left = open_conflicts()
  expect left.int_at("items.size") == min(amount, 1)
  if amount == 0 { return }
  body = if is_lenient {
    @written_off += amount
    json.object().put("action", "write_off").put("amount", amount)
  } else {
    @approved += amount
    json.object().put("action", "recover").put("amount", amount).put("months", months)
  }

  expect send_decision(left.text_at("items.0.id"), body.finish()).status() == 200
  expect @shown().months == before.months
}

fn World.check_rules(self, before: Shown, after: Shown) {
  Overpaid { undecided, to_recover, recovered, written_off } = after.overpaid
  expect after.collected == @uploaded.values().sum()
  expect after.collected
    == after.months.sum(month => month.paid) + undecided + to_recover + recovered + written_off
  expect recovered == after.months.sum(month => month.withheld)
    and recovered + to_recover <= @approved
  expect undecided + to_recover <= @uploaded.values().sum() - @rejected
  expect written_off == @written_off and after.months.sum(month => month.credited) == @rejected

  is_any_list_out = @devices.any(device => not device.months.is_empty())
  for month in after.months {
    expect month.entitled == @entitled(month.month)
    expect month.paid + month.lapsed + month.owed
      == month.entitled - month.withheld + month.credited
    expect month.paid + month.lapsed + month.owed >= min(month.entitled, @minimum(month.month))
    if not is_any_list_out { expect month.held == 0 }

    earlier = before.months.first_where(each => each.month == month.month)
    expect month.withheld <= (earlier?.withheld else month.withheld)
    if month.lapsed > (earlier?.lapsed else 0) { expect shifted(month.month, 3) < @now }

    // `change_award` checks what a raise lapses again.
    is_raised = month.entitled > (earlier?.entitled else month.entitled)
    if month.lapsed > (earlier?.lapsed else 0) and not is_raised {
      expect @devices.all(device => not device.months.has(month.month))
    }
  }
}

fn play(steps: [Step]) {
  with_server(() => {
    points = [add_pay_point("Qunu"), add_pay_point("Mvezo")]
    march = time.YearMonth { year: 2027, month: 3 }
    var world = World {
      id: pensioner(points, "2027-03"),
      now: march,
      devices: points.map(point => Device { point }),
      awards: [(march, shifted(march, 1200), 200_000)],
    }

    for step in steps {
      before = world.shown()
      world.take_step(step)
      world.check_rules(before, world.shown())
    }
  })
}

test "the rules hold through any history" (steps: Steps) with scenarios {
  set_time_limit(5m)
  play(steps)
}

// Generated histories are short, and seldom get as far as a recovery.
test "the rules hold through any history that follows a double collection" (steps: Steps)
    with scenarios {
  set_time_limit(5m)
  start: List<Step> = [
    :visit(0, 4, false),
    :visit(1, 4, false),
    :report(0),
    :upload(1),
    :decide(false, 1),
    :wait(1),
  ]
  play(start + steps)
}
