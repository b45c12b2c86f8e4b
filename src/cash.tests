import json
import tasks
import server/scenarios { Reply, kill, start }
import ./scenes {
  Cash, accept, add_pay_point, award, bag_body, expect_refusal, nomsa_at_one_point, officer,
  pass_months, reject, restart, send_query, supervisor, with_server,
}

with scenarios

// The ids on every page of a long list, which is fetched two at a time.
fn all_ids(path: Str, filter: Str = "") -> List<Text> {
  var ids = List<Text>(), from = ""
  loop {
    page = json.parse(officer().get("{path}?limit=2&from={from}&{filter}").body)
    for item in page.at("items").items() { ids.push(item.at("id").text()) }
    from = page.at("next").opt_text() else return ids
  }
}

test "staff can look a list up, and it shows what it offered when it was issued" {
  with_server(() => {
    (id, qunu) = nomsa_at_one_point("2027-02")
    list = qunu.download()
    _ = list.upload([Cash { receipt: "1", beneficiary: id, amount: 100 }])
    _ = award(id, "2027-02", 300_000)
    pass_months(1)

    shown = list.look_up()
    expect shown.text_at("id") == list.id and shown.text_at("pay_point") == qunu.id
    expect shown.text_at("month") == "2027-03" and shown.int_at("offered") == 400_000
    expect shown.text_at("status") == "unreported"
    _ = list.report(1)
    expect list.look_up().text_at("status") == "uncounted"
    expect officer().get("/lists/unknown").status() == 404
  })
}

test "lists come oldest first, and can be filtered by pay point, status or both" {
  with_server(() => {
    (qunu, mvezo) = (add_pay_point("Qunu"), add_pay_point("Mvezo"))
    var ids = List<Text>()
    for at, point in [mvezo, qunu, qunu, qunu, mvezo, qunu] {
      list = point.download()
      if at < 4 { _ = list.report(0) }
      ids.push(list.id)
    }

    expect all_ids("/lists") == ids
    expect all_ids("/lists", "pay_point={mvezo.id}") == [ids[0], ids[4]]
    expect all_ids("/lists", "status=unreported") == ids[4..]
    expect all_ids("/lists", "status=uncounted&pay_point={qunu.id}") == ids[1..4]
    expect all_ids("/lists", "pay_point=unknown").is_empty()
    expect officer().get("/lists?status=lost").status() == 400
  })
}

test "a list's payments are those that first came with it" {
  with_server(() => {
    (id, qunu) = nomsa_at_one_point()
    paid = ["1", "2", "3"].map(receipt => Cash { receipt, beneficiary: id, amount: 100 })
    first = qunu.download()
    uploaded = first.upload(paid)
    _ = first.report(3)
    second = qunu.download()
    _ = second.upload(paid)

    expect all_ids("/lists/{first.id}/payments")
      == [0, 1, 2].map(at => uploaded.text_at("payments.{at}.payment"))
    expect all_ids("/lists/{second.id}/payments").is_empty()
    expect officer().get("/lists/unknown/payments").status() == 404
  })
}

test "a list has paid its queried payments and overpayments, but not its rejected ones" {
  with_server(() => {
    (id, qunu) = nomsa_at_one_point()
    list = qunu.download()
    paid: List<Cash> = [
      Cash { receipt: "1", beneficiary: id, amount: 300_000 },
      Cash { receipt: "2", beneficiary: id, amount: 20, collector: "stranger" },
      Cash { receipt: "3", beneficiary: "mistyped", amount: 1 },
    ]

    uploaded = list.upload(paid)
    _ = list.upload(paid)
    expect list.look_up().int_at("paid") == 300_021
    reject(uploaded.text_at("payments.1.payment"))
    expect list.look_up().int_at("paid") == 300_001
    reject(uploaded.text_at("payments.2.payment"))
    expect list.look_up().int_at("paid") == 300_000

    _ = list.report(3)
    next = qunu.download()
    _ = next.upload(paid)
    expect next.look_up().int_at("paid") == 0
  })
}

test "a payment that's uploaded after the report counts from when it's first accepted" {
  with_server(() => {
    (id, qunu) = nomsa_at_one_point()
    list = qunu.download()
    _ = list.report(0)
    uploaded = list.upload([
      Cash { receipt: "1", beneficiary: id, amount: 300 },
      Cash { receipt: "2", beneficiary: id, amount: 20 },
      Cash { receipt: "3", beneficiary: "mistyped", amount: 1 },
    ])

    restart()
    expect list.look_up().int_at("paid") == 0
    reject(uploaded.text_at("payments.1.payment"))
    for _ in 0..2 {
      accept(uploaded.text_at("payments.0.payment"))
      expect list.look_up().int_at("paid") == 300
    }

    _ = send_query(uploaded.text_at("payments.0.payment"))
    expect list.look_up().int_at("paid") == 300
    reject(uploaded.text_at("payments.0.payment"))
    expect list.look_up().int_at("paid") == 0
  })
}

test "a bag counts once, and only a supervisor's recount changes its amount" {
  is_reported = each(true, false)
  with_server(() => {
    list = add_pay_point("Qunu").download()
    if is_reported { _ = list.report(0) }
    path = "/lists/{list.id}/cash"
    first = list.record_bag("sent", "A", 500)
    expect first.status() == 201 and first.body == list.look_up().body
    for again in [list.record_bag("sent", "A", 500), list.recount("sent", "A", 500)] {
      expect again.status() == 200 and again.body == first.body
    }

    for client in [officer(), supervisor()] {
      refused = client.post(path, bag_body("sent", "A", 400))
      expect_refusal(refused, 409, "bag_recorded")
    }

    expect officer().post(path, bag_body("sent", "A", 400, is_recount: true)).status() == 403
    expect list.recount("returned", "A", 400).status() == 404
    expect list.recount("sent", "a", 400).status() == 404
    expect officer().post("/lists/unknown/cash", bag_body("sent", "A", 500)).status() == 404
    expect list.look_up().body == first.body

    // The amount that it had before isn't its current one.
    expect list.recount("sent", "A", 400).status() == 201
    expect list.record_bag("sent", "A", 500).text_at("error") == "bag_recorded"
    expect list.record_bag("sent", "A", 400).status() == 200
    _ = list.record_bag("sent", "B", 30)
    _ = list.record_bag("returned", "A", 2)

    restart()
    shown = list.look_up()
    expect shown.int_at("sent") == 430 and shown.int_at("returned") == 2
    expect [0, 1, 2, 3].map(at => shown.int_at("cash.{at}.amount")) == [500, 400, 30, 2]
    expect shown.json_at("cash.0") == first.json_at("cash.0")
    expect shown.text_at("cash.0.entered_by") == "officer:olga"
    expect shown.text_at("cash.0.entered_at").starts_with("2027-03-01")
    expect shown.text_at("cash.1.entered_by") == "supervisor:sipho"
    expect [0, 1].map(at => shown.json_at("cash.{at}.recount")) == ["false", "true"]
    expect not officer().get("/lists").contains("cash")
  })
}

test "an entry that's out of range is refused, and so is a 201st" {
  set_time_limit(120s)
  with_server(() => {
    list = add_pay_point("Qunu").download()
    most = 10_000_000_000
    for (kind, bag, amount) in [
      ("lost", "A", 1),
      ("sent", "", 1),
      ("sent", "é".repeat(33), 1),
      ("sent", "A", -1),
      ("sent", "A", most + 1),
    ] {
      expect list.record_bag(kind, bag, amount).status() == 400
    }

    for number in 0..199 {
      expect list.record_bag("sent", number.zero_pad(64), most).status() == 201
    }

    known = 0.zero_pad(64)
    expect list.recount("sent", known, 0).int_at("sent") == 198 * most
    for refused in [list.record_bag("returned", "B", 0), list.recount("sent", known, 1)] {
      expect_refusal(refused, 409, "too_many_entries")
    }

    expect list.record_bag("sent", known, 0).status() == 200
    expect list.record_bag("sent", known, 1).text_at("error") == "bag_recorded"
  })
}

test "a bag that several officers record at once counts once" {
  with_server(() => {
    list = add_pay_point("Qunu").download()
    statuses =
      simulate(only: [], () => tasks.map_index(3, _ => list.record_bag("sent", "A", 500).status()))
    expect statuses.sorted() == [200, 200, 201] and list.look_up().int_at("sent") == 500
  })
}
