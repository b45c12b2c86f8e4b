// Tests of the whole service. Each feature's own scenes are beside its module.
import server/access_test { Customer }
import server/request_search
import server/scenarios { anonymous }
import server/two_worlds
import ./scenes {
  Cash, add_beneficiary, add_pay_point, add_stand_in, award, end_stand_in, nomsa, officer,
  oldest_conflict, send_action, send_query, send_recovery, supervisor, with_server,
}

with scenarios

test "each route refuses everyone that it isn't for" {
  with_server(() => {
    point = add_pay_point("Qunu").client
    for_pay_points = [
      "POST /lists",
      "GET /lists/current",
      "POST /lists/x/payments",
      "POST /lists/x/report",
    ]
    for_supervisors = [
      "POST /pay-points",
      "POST /pay-points/x/token",
      "GET /conflicts",
      "GET /conflicts/x",
      "POST /conflicts/x/decision",
      "POST /payments/x/query",
    ]
    for_officers = [
      "GET /pay-points",
      "GET /beneficiaries",
      "POST /beneficiaries",
      "GET /beneficiaries/x",
      "PUT /beneficiaries/x",
      "POST /beneficiaries/x/awards",
      "GET /beneficiaries/x/statement",
      "GET /beneficiaries/x/payments",
      "POST /beneficiaries/x/stand-ins",
      "POST /beneficiaries/x/stand-ins/y/end",
      "POST /lists/x/cash",
      "GET /lists",
      "GET /lists/x",
      "GET /lists/x/payments",
    ]
    expect_refused(anonymous(), for_pay_points, 401)
    expect_refused(anonymous(), for_supervisors, 401)
    expect_refused(anonymous(), for_officers, 401)
    expect_refused(point, for_supervisors, 403)
    expect_refused(point, for_officers, 403)
    expect_refused(officer(), for_supervisors, 403)
    expect_refused(officer(), for_pay_points, 403)
    expect_refused(supervisor(), for_pay_points, 403)
  })
}

fn expect_refused(client: scenarios.TestClient, routes: [Str], status: Int) {
  for route in routes {
    (method, path) = route.cut(' ')
    expect client.call(method, path else panic("a route has a path"), "").status() == status
  }
}

test "a pay point can't learn the grant of someone who isn't on its list" {
  set_time_limit(120s)
  two_worlds.run(with_server, worlds => {
    (qunu, mvezo) = (add_pay_point("Qunu"), add_pay_point("Mvezo"))
    id = add_beneficiary(nomsa, [qunu])
    _ = worlds.secretly(
      owner: officer(),
      outsiders: [mvezo.client, anonymous()],
      () => award(id, "2027-03", 200_000),
    )

    // This is an overpayment in just one of the worlds.
    list = mvezo.download()
    _ = list.upload([Cash { receipt: "1", beneficiary: id, amount: 100 }])
  })
}

// This passes through each kind of conflict, so that the search has requests to vary.
fn set_up(name: Str) -> Customer {
  (one, other) = (add_pay_point("{name} east"), add_pay_point("{name} west"))
  number = "50010100000{(officer().get("/beneficiaries").int_at("items.size") + 1).zero_pad(2)}"
  id = add_beneficiary(number, [one, other])
  _ = award(id, "2026-12", 200_000)
  stand_in = add_stand_in(id, "8001010000001", "2027-01-01")
  (first, second) = (one.download(), other.download())
  paid = Cash { receipt: "1", beneficiary: id, amount: first.total, collector: number }
  _ = first.upload([Cash { ..paid, collector: "8001010000001" }])
  _ = first.report(1)
  _ = end_stand_in(id, stand_in, "2027-02-01")
  _ = send_action(oldest_conflict(), "reject")
  uploaded = second.upload([paid, Cash { ..paid, receipt: "2", amount: 100 }])
  disputed = send_query(uploaded.text_at("payments.0.payment"))
  _ = send_action(disputed.text_at("id"), "accept")
  _ = send_recovery(oldest_conflict(), 100, months: 2)
  Customer { people: [supervisor(), officer(), one.client, other.client] }
}

test "no sequence of requests breaks a rule" (seed: request_search.Seed) {
  set_time_limit(5m)
  request_search.run(with_server, seed, set_up)
}
