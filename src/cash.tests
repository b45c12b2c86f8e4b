import json
import server/scenarios { Reply, kill, start }
import ./scenes {
  Cash, add_pay_point, award, officer, pass_months, pensioner, send_decision, send_query,
  with_server,
}

with scenarios

// The ids on every page of a long list, which is fetched two at a time.
fn all_ids(path: Str, filter: Str = "") -> List<Text> {
  var ids = List<Text>(), from = ""
  loop {
    page = json.parse(officer().get("{path}?limit=2&from={from}&{filter}").body)
    for item in page.at("items").items() { ids.push(item.at("id").text()) }
    from = page.at("next").opt_text() else return ids
  }
}

test "staff can look a list up, and it shows what it offered when it was issued" {
  with_server(() => {
    qunu = add_pay_point("Qunu")
    id = pensioner([qunu], "2027-02")
    list = qunu.download()
    _ = list.upload([Cash { receipt: "1", beneficiary: id, amount: 100 }])
    _ = award(id, "2027-02", 300_000)
    pass_months(1)

    shown = list.look_up()
    expect shown.text_at("id") == list.id and shown.text_at("pay_point") == qunu.id
    expect shown.text_at("month") == "2027-03" and shown.int_at("offered") == 400_000
    expect shown.text_at("status") == "unreported"
    _ = list.report(1)
    expect list.look_up().text_at("status") == "uncounted"
    expect officer().get("/lists/unknown").status() == 404
  })
}

test "lists come oldest first, and can be filtered by pay point, status or both" {
  with_server(() => {
    (qunu, mvezo) = (add_pay_point("Qunu"), add_pay_point("Mvezo"))
    var ids = List<Text>()
    for at, point in [mvezo, qunu, qunu, qunu, mvezo, qunu] {
      list = point.download()
      if at < 4 { _ = list.report(0) }
      ids.push(list.id)
    }

    expect all_ids("/lists") == ids
    expect all_ids("/lists", "pay_point={mvezo.id}") == [ids[0], ids[4]]
    expect all_ids("/lists", "status=unreported") == ids[4..]
    expect all_ids("/lists", "status=uncounted&pay_point={qunu.id}") == ids[1..4]
    expect all_ids("/lists", "pay_point=unknown").is_empty()
    expect officer().get("/lists?status=lost").status() == 400
  })
}

test "a list's payments are those that first came with it" {
  with_server(() => {
    qunu = add_pay_point("Qunu")
    id = pensioner([qunu], "2027-03")
    paid = ["1", "2", "3"].map(receipt => Cash { receipt, beneficiary: id, amount: 100 })
    first = qunu.download()
    uploaded = first.upload(paid)
    _ = first.report(3)
    second = qunu.download()
    _ = second.upload(paid)

    expect all_ids("/lists/{first.id}/payments")
      == [0, 1, 2].map(at => uploaded.text_at("payments.{at}.payment"))
    expect all_ids("/lists/{second.id}/payments").is_empty()
    expect officer().get("/lists/unknown/payments").status() == 404
  })
}

// Decides the payment's conflict, and opens one first if it has none.
fn decide_payment(uploaded: Reply, at: Int, action: Str) {
  conflict = send_query(uploaded.text_at("payments.{at}.payment")).text_at("id")
  expect send_decision(conflict, json.object().put("action", action).finish()).status() == 200
}

test "a list has paid its queried payments and overpayments, but not its rejected ones" {
  with_server(() => {
    qunu = add_pay_point("Qunu")
    id = pensioner([qunu], "2027-03")
    list = qunu.download()
    paid: List<Cash> = [
      Cash { receipt: "1", beneficiary: id, amount: 300_000 },
      Cash { receipt: "2", beneficiary: id, amount: 20, collector: "stranger" },
      Cash { receipt: "3", beneficiary: "mistyped", amount: 1 },
    ]

    uploaded = list.upload(paid)
    _ = list.upload(paid)
    expect list.look_up().int_at("paid") == 300_021
    decide_payment(uploaded, 1, "reject")
    expect list.look_up().int_at("paid") == 300_001
    decide_payment(uploaded, 2, "reject")
    expect list.look_up().int_at("paid") == 300_000

    _ = list.report(3)
    next = qunu.download()
    _ = next.upload(paid)
    expect next.look_up().int_at("paid") == 0
  })
}

test "a payment that's uploaded after the report counts from when it's first accepted" {
  with_server(() => {
    qunu = add_pay_point("Qunu")
    id = pensioner([qunu], "2027-03")
    list = qunu.download()
    _ = list.report(0)
    uploaded = list.upload([
      Cash { receipt: "1", beneficiary: id, amount: 300 },
      Cash { receipt: "2", beneficiary: id, amount: 20 },
      Cash { receipt: "3", beneficiary: "mistyped", amount: 1 },
    ])

    kill()
    start([])
    expect list.look_up().int_at("paid") == 0
    decide_payment(uploaded, 1, "reject")
    for _ in 0..2 {
      decide_payment(uploaded, 0, "accept")
      expect list.look_up().int_at("paid") == 300
    }

    _ = send_query(uploaded.text_at("payments.0.payment"))
    expect list.look_up().int_at("paid") == 300
    decide_payment(uploaded, 0, "reject")
    expect list.look_up().int_at("paid") == 0
  })
}
