// What the scenario tests share. A scene begins on 1 March 2027.
import json
import server/scenarios { Reply, TestClient, as_user, day, kill, move_clock, start }
import ./main

pub fn with_server(scene: fn()) {
  scenarios.run(
    main.main,
    settings: [
      "OFFICER_TOKENS=olga:olga-token-0123456789", "SUPERVISOR_TOKENS=sipho:sipho-token-0123456789",
    ],
    scene,
  )
}

// Kills the service, and starts it again with these settings too.
pub fn restart(settings: [Text] = []) {
  kill()
  start(settings)
}

pub fn with_token(name: Str, token: Str) -> TestClient {
  as_user(name).with_header("authorization", "Bearer {token}")
}

pub fn officer() -> TestClient { with_token("olga", "olga-token-0123456789") }
pub fn supervisor() -> TestClient { with_token("sipho", "sipho-token-0123456789") }

pub fn expect_refusal(reply: Reply, status: Int, code: Str) {
  expect reply.status() == status and reply.text_at("error") == code
}

pub data Point { id: Text, client: TestClient }

pub fn add_pay_point(name: Str) -> Point {
  reply = supervisor().post("/pay-points", "\{\"name\":\"{name}\"}")
  expect reply.status() == 201
  Point { id: reply.text_at("id"), client: with_token(name, reply.text_at("token")) }
}

pub fn details(id_number: Str, pay_points: [Text]) -> Text {
  json.object()
    .put("name", "Nomsa Dlamini")
    .put("id_number", id_number)
    .put("pay_points", pay_points)
    .finish()
}

// Returns their id.
pub fn add_beneficiary(id_number: Str, points: [Point]) -> Text {
  reply = officer().post("/beneficiaries", details(id_number, points.map(point => point.id)))
  expect reply.status() == 201
  reply.text_at("id")
}

pub fn award(beneficiary: Str, from: Str, amount: Int) -> Reply {
  body = json.object().put("from", from).put("amount", amount).finish()
  officer().post("/beneficiaries/{beneficiary}/awards", body)
}

pub fn award_between(beneficiary: Str, from: Str, through: Str, amount: Int) {
  body = json.object().put("from", from).put("through", through).put("amount", amount)
  expect officer().post("/beneficiaries/{beneficiary}/awards", body.finish()).status() == 201
}

pub fn statement(beneficiary: Str) -> Reply {
  officer().get("/beneficiaries/{beneficiary}/statement")
}

pub data Totals { owed: Int = 0, lapsed: Int = 0, to_repay: Int = 0, written_off: Int = 0 }

pub fn totals(id: Str) -> Totals {
  shown = statement(id)
  Totals {
    owed: shown.int_at("owed"),
    lapsed: shown.int_at("lapsed"),
    to_repay: shown.int_at("overpaid.undecided") + shown.int_at("overpaid.to_recover"),
    written_off: shown.int_at("overpaid.written_off"),
  }
}

// A scene begins on the 1st, so each 31 days is one month for the first three years.
pub fn pass_months(count: Int) { move_clock(day * 31 * count) }

pub data NewStandIn {
  name: Text = "Thabo Dlamini",
  id_number: Text = thabo,
  from: Text,
  through: Text? = none,
}

NewStandIn is json.Json

pub fn send_stand_in(by: TestClient, beneficiary: Str, new: NewStandIn) -> Reply {
  by.post("/beneficiaries/{beneficiary}/stand-ins", json.encode(new))
}

// Returns the stand-in's id.
pub fn add_stand_in(beneficiary: Str, id_number: Str, from: Str) -> Text {
  send_stand_in(officer(), beneficiary, NewStandIn { id_number, from }).text_at("id")
}

pub fn end_stand_in(beneficiary: Str, stand_in: Str, through: Str) -> Reply {
  body = json.object().put("through", through).finish()
  officer().post("/beneficiaries/{beneficiary}/stand-ins/{stand_in}/end", body)
}

// The ID numbers of two beneficiaries, and of someone who may be Nomsa's stand-in.
pub const nomsa = "5001010000001"
pub const zola = "5001010000002"
pub const thabo = "8001010000001"

// Adds Nomsa, with R2,000 a month from that month, and returns her id.
pub fn pensioner(points: [Point], from: Str) -> Text {
  id = add_beneficiary(nomsa, points)
  expect award(id, from, 200_000).status() == 201
  id
}

// Adds a pay point, and that pensioner at it. Returns her id and the pay point.
pub fn nomsa_at_one_point(from: Str = "2027-03") -> (Text, Point) {
  qunu = add_pay_point("Qunu")
  (pensioner([qunu], from), qunu)
}

pub fn nomsa_at_two_points(from: Str = "2027-03") -> (Text, Point, Point) {
  (qunu, mvezo) = (add_pay_point("Qunu"), add_pay_point("Mvezo"))
  (pensioner([qunu, mvezo], from), qunu, mvezo)
}

// A list that a pay point has downloaded.
pub data Download { client: TestClient, id: Text, issued_on: Text, total: Int }

pub fn Point.download(self) -> Download {
  reply = @client.post("/lists", "")
  expect reply.status() == 201
  issued_on = reply.text_at("issued_at").first_bytes(10)
  Download { client: @client, id: reply.text_at("id"), issued_on, total: reply.int_at("total") }
}

// A payment. Unless it says otherwise, Nomsa collected it on the day of the download.
pub data Cash {
  receipt: Text,
  beneficiary: Text,
  amount: Int,
  collector: Text = nomsa,
  paid_on: Text? = none,
}

data Upload is json.Json { payments: List<Cash> }

pub fn Download.upload(self, paid: [Cash]) -> Reply {
  payments = paid.map(cash => Cash { ..cash, paid_on: cash.paid_on else @issued_on })
  @client.post("/lists/{@id}/payments", json.encode(Upload { payments }))
}

pub fn Download.report(self, payment_count: Int) -> Reply {
  @client.post("/lists/{@id}/report", json.object().put("payment_count", payment_count).finish())
}

// Uploads one payment from the list, and reports on it. Returns the payment's id.
pub fn collect(list: Download, id: Str, amount: Int, collector: Str = nomsa) -> Text {
  uploaded = list.upload([Cash { receipt: list.id, beneficiary: id, amount, collector }])
  expect list.report(1).status() == 204
  uploaded.text_at("payments.0.payment")
}

// Both pay points download a list, and then she collects all that each offers. Returns the
// payments' ids.
pub fn collect_at_both(id: Str, one: Point, other: Point) -> List<Text> {
  [one.download(), other.download()].map(list => collect(list, id, list.total))
}

// The list as staff see it.
pub fn Download.look_up(self) -> Reply { officer().get("/lists/{@id}") }

pub fn bag_body(kind: Str, bag: Str, amount: Int, is_recount: Bool = false) -> Text {
  body = json.object().put("kind", kind).put("bag", bag).put("amount", amount)
  if is_recount { body.put("recount", true).finish() } else { body.finish() }
}

pub fn Download.record_bag(self, kind: Str, bag: Str, amount: Int) -> Reply {
  officer().post("/lists/{@id}/cash", bag_body(kind, bag, amount))
}

pub fn Download.recount(self, kind: Str, bag: Str, amount: Int) -> Reply {
  supervisor().post("/lists/{@id}/cash", bag_body(kind, bag, amount, is_recount: true))
}

// March's list for two people, who each have R2,000 a month from then. `her` and `him` are their
// ids, and `hers` and `his` are their payments in full.
pub data March { point: Point, list: Download, her: Text, him: Text, hers: Cash, his: Cash }

pub fn march(is_cash_sent: Bool = true) -> March {
  (her, point) = nomsa_at_one_point()
  him = add_beneficiary(zola, [point])
  _ = award(him, "2027-03", 200_000)
  list = point.download()
  if is_cash_sent { expect list.record_bag("sent", "A", 400_000).status() == 201 }
  hers = Cash { receipt: "1", beneficiary: her, amount: 200_000 }
  his = Cash { receipt: "2", beneficiary: him, amount: 200_000, collector: zola }
  March { point, list, her, him, hers, his }
}

pub fn open_conflicts() -> Reply { supervisor().get("/conflicts") }

pub fn oldest_conflict() -> Text { open_conflicts().text_at("items.0.id") }

// What a conflict is about, unless that's a payment: the id of a person or a list, and an amount.
pub type Subject = overpayment(Text, Int) | cash(Text, Int)

// Expects just one open conflict, and returns its id.
pub fn only_conflict(reasons: [Str], subject: Subject? = none) -> Text {
  open = open_conflicts()
  expect open.int_at("items.size") == 1 and open.json_at("items.0.reasons") == json.encode(reasons)
  match subject {
    some(:overpayment(beneficiary, amount)) => {
      expect open.text_at("items.0.beneficiary") == beneficiary
      expect open.int_at("items.0.amount") == amount
    }
    some(:cash(list, amount)) => {
      expect open.text_at("items.0.list") == list and open.json_at("items.0.beneficiary") == "null"
      expect open.int_at("items.0.amount") == amount
      shown = officer().get("/lists/{list}")
      expect shown.text_at("status") == "unbalanced" and shown.int_at("undecided") == amount
    }
    none => {}
  }

  open.text_at("items.0.id")
}

pub fn outcome(conflict: Str) -> Text {
  supervisor().get("/conflicts/{conflict}").text_at("closed.outcome")
}

pub fn send_decision(conflict: Str, body: Str) -> Reply {
  supervisor().post("/conflicts/{conflict}/decision", body)
}

pub fn send_action(conflict: Str, action: Str, amount: Int? = none) -> Reply {
  body = json.object().put("action", action)
  if amount is some(seen) {
    return send_decision(conflict, body.put("amount", seen).finish())
  }

  send_decision(conflict, body.finish())
}

pub fn send_recovery(conflict: Str, amount: Int, months: Int) -> Reply {
  body = json.object().put("action", "recover").put("amount", amount).put("months", months)
  send_decision(conflict, body.finish())
}

pub fn send_query(payment: Str) -> Reply { supervisor().post("/payments/{payment}/query", "\{}") }

pub fn send_assignment(conflict: Str, beneficiary: Str) -> Reply {
  send_decision(
    conflict,
    json.object().put("action", "assign").put("beneficiary", beneficiary).finish(),
  )
}

// Queries the payment, unless it's queried already, and returns its conflict's id.
pub fn conflict_on(payment: Str) -> Text { send_query(payment).text_at("id") }

pub fn accept(payment: Str) {
  expect send_action(conflict_on(payment), "accept").status() == 200
}

pub fn reject(payment: Str) {
  expect send_action(conflict_on(payment), "reject").status() == 200
}

// These two decide the oldest open conflict.
pub fn write_off(amount: Int) {
  expect send_action(oldest_conflict(), "write_off", amount).status() == 200
}

pub fn recover(amount: Int, months: Int) {
  expect send_recovery(oldest_conflict(), amount, months).status() == 200
}
