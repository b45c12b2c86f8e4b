// Runs the built service at its largest sizes: a full pay point whose people all have ten years of
// back pay, and the most payments and bags allowed. It starts in an empty folder, with the
// program's path in PROGRAM and its address in URL.
import exec
import json { Json }
import settings
import tasks
import time
import web

const people = 2_000
const batch_size = 500
const months = 121
const max_awards = 200
const max_bags = 200
const max_in_bag = 10_000_000_000
const max_payment = 100_000_000
const grant = 200_000
const supervisor_token = "sipho-token-0123456789"

data Made is Json { id: Text }
data Point is Json { id: Text, token: Text }
data Details is Json { name: Text, id_number: Text, pay_points: List<Text> }
data Award is Json { from: time.YearMonth, amount: Int }
data Awarded is Json { back_pay: Int, owed: Int }
data Entry { beneficiary: Text, id_number: Text, due: Int }
data PayList is Json { id: Text, total: Int, entries: List<Entry> }
data Paid { receipt: Text, beneficiary: Text, collector: Text, paid_on: time.Date, amount: Int }
data Upload is Json { payments: List<Paid> }
data Acknowledgement { payment: Text, outcome: Text }
data Uploaded is Json { payments: List<Acknowledgement> }
data Payments is Json { items: List<Made> }
data Conflict is Json { id: Text, beneficiary: Text?, amount: Int }
data Conflicts is Json { items: List<Conflict> }
data Bag is Json { kind: Text, bag: Text, amount: Int }
data Balance is Json { status: Text, paid: Int, short: Int? }
data Balances is Json { items: List<Balance> }
data Statement is Json { awaiting: List<Text>, collected: Int, owed: Int }

fn check(holds: Bool, what: Str) {
  if not holds { panic("this isn't so: {what}") }
}

// Starts the service, and waits until it says that it's ready.
fn start() -> exec.Child {
  program = settings.program("PROGRAM") else panic("PROGRAM isn't set")
  options = exec.Start {
    output: :pipe,
    overrides: exec.any_environment(),
    env: [
      exec.Variable { name: "OFFICER_TOKENS", value: "olga:olga-token-0123456789" },
      exec.Variable { name: "SUPERVISOR_TOKENS", value: "sipho:{supervisor_token}" },
    ],
  }

  :started(server) = exec.start(program, options) else panic("the service didn't start")
  if Exec.stream(server, :output)?.next() is none { panic("the service didn't start") }
  server
}

fn client(token: Str) -> web.Client {
  url = settings.url("URL") else panic("URL isn't set")
  web.Client { site: web.site(url), auth: web.bearer_from_secret(copy token, url) }
}

fn today() -> time.Date { time.date(Clock.now() + 2h) }

// Awards that much for all ten years.
fn award(staff: web.Client, id: Str, amount: Int) -> Awarded {
  from = today().year_month().plus_months(1 - months) else panic("that's a month")
  staff.post_json<Awarded>("/beneficiaries/{id}/awards", json.encode(Award { from, amount }))
}

fn enroll(staff: web.Client, number: Int, pay_points: [Text]) {
  details = Details { name: "N".repeat(200), id_number: number.zero_pad(13), pay_points }
  id = staff.post_json<Made>("/beneficiaries", json.encode(details)).id
  awarded = award(staff, id, grant)
  check(awarded.back_pay == (months - 1) * grant, "all but this month is back pay")
}

// Pays all that the list shows, and expects this outcome for each payment.
fn upload(point: web.Client, list: PayList, paid_on: time.Date, outcome: Str) {
  for entries in list.entries.chunks(batch_size) {
    payments = entries.map(entry => Paid {
      receipt: entry.id_number,
      beneficiary: entry.beneficiary,
      collector: entry.id_number,
      paid_on,
      amount: entry.due,
    })

    reply = point.post_json<Uploaded>("/lists/{list.id}/payments", json.encode(Upload { payments }))
    check(
      reply.payments.count(each => each.outcome == outcome) == entries.size,
      "each is {outcome}",
    )
  }
}

// Someone has collected everything twice. Their grant is lowered until they have room for just one
// more award, all that's overpaid is written off, and the grant is put back.
fn lower_and_put_back(staff: web.Client, conflict: Conflict) {
  id = conflict.beneficiary else panic("it's an overpayment")
  for left in reverse 0..max_awards - 2 { _ = award(staff, id, left * 1_000) }
  write_off = json.object().put("action", "write_off").put("amount", 2 * conflict.amount).finish()
  _ = staff.post_json<Made>("/conflicts/{conflict.id}/decision", write_off)
  check(award(staff, id, grant).owed == 0, "nothing is paid again")

  payment = staff.get_json<Payments>("/beneficiaries/{id}/payments").items[0].id
  queried = staff.post_json<Conflict>("/payments/{payment}/query", "\{}")
  check(queried.amount == conflict.amount, "a payment can be queried")
}

fn record_bag(staff: web.Client, list: PayList, kind: Str, number: Int, amount: Int) -> Balance {
  bag = Bag { kind, bag: number.zero_pad(64), amount }
  staff.post_json<Balance>("/lists/{list.id}/cash", json.encode(bag))
}

// The list was sent all but one of its bags, paid all that it offered, and has been reported on.
fn return_nothing(staff: web.Client, list: PayList) {
  short = (max_bags - 1) * max_in_bag - list.total
  check(record_bag(staff, list, "returned", 0, 0).short == short, "what wasn't paid is short")
  statement: Url = "/beneficiaries/{list.entries[0].beneficiary}/statement"
  check(staff.get_json<Statement>(statement).awaiting.size == 2, "both lists hold")

  conflict = staff.get_json<Conflicts>("/conflicts").items[0]
  charge = json.object().put("action", "charge").put("amount", short).finish()
  _ = staff.post_json<Made>("/conflicts/{conflict.id}/decision", charge)
  check(staff.get_json<Statement>(statement).awaiting.size == 1, "a settled list doesn't hold")
  check(
    staff.get_json<Balances>("/lists?status=settled").items[0].paid == list.total,
    "it's settled",
  )
  check(
    staff.get_json<Payments>("/lists/{list.id}/payments?limit=200").items.size == 200,
    "it has payments",
  )
}

// The list is just the largest payment short, which comes late and mistyped. Assigning it settles
// the list. It's then uploaded with the right id, and rejected.
fn assign_late_payment(staff: web.Client, point: web.Client, list: PayList, beneficiary: Str) {
  check(record_bag(staff, list, "returned", 0, 0).short == max_payment, "one payment is missing")
  paid = Paid {
    receipt: "late",
    beneficiary: "mistyped",
    collector: "x",
    paid_on: today(),
    amount: max_payment,
  }

  uploaded =
    point.post_json<Uploaded>("/lists/{list.id}/payments", json.encode(Upload { payments: [paid] }))
  conflict = staff.post_json<Made>("/payments/{uploaded.payments[0].payment}/query", "\{}")
  assignment = json.object().put("action", "assign").put("beneficiary", beneficiary).finish()
  _ = staff.post_json<Made>("/conflicts/{conflict.id}/decision", assignment)

  statement = staff.get_json<Statement>("/beneficiaries/{beneficiary}/statement")
  check(statement.collected == 2 * months * grant + max_payment, "it's charged to that person")
  check(statement.awaiting.is_empty(), "the list is settled")

  corrected =
    json.encode(Upload { payments: List.filled(batch_size, Paid { ..paid, beneficiary }) })
  again = point.post_json<Uploaded>("/lists/{list.id}/payments", corrected)
  check(again.payments.all(each => each.outcome == "duplicate"), "a corrected slip is the same one")

  queried = staff.post_json<Made>("/payments/{uploaded.payments[0].payment}/query", "\{}")
  _ = staff.post_json<Made>("/conflicts/{queried.id}/decision", `{"action":"reject"}`)
  rejected = staff.get_json<Statement>("/beneficiaries/{beneficiary}/statement")
  check(rejected.owed == 0, "a rejected overpayment isn't owed")
}

fn report(point: web.Client, list: PayList) {
  body = json.object().put("payment_count", people).finish()
  _ = point.request("/lists/{list.id}/report", web.Request { method: "POST", body: :json(body) })
}

fn main() {
  var server = start()
  staff = client(supervisor_token)
  qunu = staff.post_json<Point>("/pay-points", `{"name":"Qunu"}`)
  mvezo = staff.post_json<Point>("/pay-points", `{"name":"Mvezo"}`)
  _ = tasks.map_index(20, clerk => {
    for number in clerk..people by 20 { enroll(staff, number, [qunu.id, mvezo.id]) }
  })

  one_more = Details { name: "N", id_number: people.zero_pad(13), pay_points: [qunu.id] }
  sent =
    staff.send("/beneficiaries", web.Request { method: "POST", body: :json(json.encode(one_more)) })
  check(sent.status() == some(409), "a full pay point takes nobody else")

  (here, there) = (client(qunu.token), client(mvezo.token))
  (first, second) =
    (here.post_json<PayList>("/lists", "\{}"), there.post_json<PayList>("/lists", "\{}"))
  check(first.total == people * months * grant, "the list has all that's owed")
  for number in 1..max_bags { _ = record_bag(staff, first, "sent", number, max_in_bag) }
  paid_on = today()
  upload(here, first, paid_on, "recorded")

  // The payments are really on the disk.
  _ = exec.stop(server, :kill, 0s)
  server = start()
  upload(here, first, paid_on, "duplicate")
  report(here, first)
  check(here.post_json<PayList>("/lists", "\{}").entries.is_empty(), "nothing more is due")
  return_nothing(staff, first)

  upload(there, second, paid_on, "recorded")
  conflicts = staff.get_json<Conflicts>("/conflicts?limit=200").items
  check(conflicts.count(each => each.amount == months * grant) == 200, "they were collected twice")
  lower_and_put_back(staff, conflicts[0])

  sent_cash = second.total + max_payment
  for number in 0..sent_cash.ceil_div(max_in_bag) {
    _ = record_bag(staff, second, "sent", number, min(max_in_bag, sent_cash - number * max_in_bag))
  }

  report(there, second)
  assign_late_payment(
    staff,
    there,
    second,
    conflicts[0].beneficiary else panic("it's an overpayment"),
  )
  check(exec.stop(server, :term, 10s) is :exited(0), "the service stops cleanly")
}
