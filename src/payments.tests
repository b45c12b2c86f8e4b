import tasks
import server/scenarios { kill, start }
import ./scenes {
  Cash, Download, add_beneficiary, add_pay_point, award, nomsa, nomsa_at_one_point,
  nomsa_at_two_points, officer, open_conflicts, pass_months, pensioner, recover, restart, statement,
  supervisor, with_server,
}

with scenarios

test "a payment that's uploaded twice counts once, even under another list" {
  with_server(() => {
    (id, qunu) = nomsa_at_one_point("2027-02")
    list = qunu.download()
    paid = Cash { receipt: "1", beneficiary: id, amount: 250_000 }
    first = list.upload([paid, paid])
    expect first.text_at("payments.0.outcome") == "recorded"
    expect first.text_at("payments.1.outcome") == "duplicate"
    expect qunu.client.get("/lists/current").int_at("entries.0.due") == 150_000
    expect list.report(1).status() == 204

    restart()
    again = qunu.download().upload([paid])
    expect again.text_at("payments.0.outcome") == "duplicate"
    expect again.text_at("payments.0.payment") == first.text_at("payments.0.payment")
    expect statement(id).int_at("collected") == 250_000
    expect officer().get("/beneficiaries/{id}/payments").json_at("items.0.months")
      == `[{"month":"2027-02","amount":200000},{"month":"2027-03","amount":50000}]`
  })
}

test "two real payments are both kept, however alike they are" {
  with_server(() => {
    (id, qunu, mvezo) = nomsa_at_two_points()
    (here, there) = (qunu.download(), mvezo.download())
    paid = Cash { receipt: "1", beneficiary: id, amount: 100 }
    _ = here.upload([paid, Cash { ..paid, receipt: "2" }, Cash { ..paid, amount: 101 }])
    _ = there.upload([paid])
    expect statement(id).int_at("collected") == 401
    expect officer().get("/beneficiaries/{id}/payments").int_at("items.size") == 4
  })
}

test "a list can't be reported on until all of its payments have arrived" {
  with_server(() => {
    (id, qunu) = nomsa_at_one_point()
    list = qunu.download()
    _ = list.upload([Cash { receipt: "1", beneficiary: id, amount: 100 }])
    expect list.report(2).text_at("error") == "payments_missing"
    _ = list.upload([Cash { receipt: "2", beneficiary: "mistyped", amount: 100 }])
    expect list.report(2).status() == 204
  })
}

test "an upload to another's list, or with an amount that can't be, saves nothing" {
  with_server(() => {
    (qunu, mvezo) = (add_pay_point("Qunu"), add_pay_point("Mvezo"))
    id = pensioner([qunu], "2027-03")
    list = qunu.download()
    paid = Cash { receipt: "1", beneficiary: id, amount: 100 }
    expect Download { ..list, client: mvezo.client }.upload([paid]).status() == 404
    for amount in [0, -1, 100_000_001] {
      expect list.upload([paid, Cash { ..paid, amount }]).status() == 400
    }

    expect statement(id).int_at("collected") == 0
  })
}

test "an upload has at most 500 payments" {
  set_time_limit(120s)
  with_server(() => {
    (id, qunu, _) = nomsa_at_two_points()
    list = qunu.download()
    paid = List.filled_by(501, at => Cash { receipt: "{at}", beneficiary: id, amount: 100 })
    expect list.upload(paid).status() == 400 and statement(id).int_at("collected") == 0
    expect list.upload(paid[..500]).status() == 200
    expect statement(id).int_at("collected") == 50_000 and statement(id).int_at("owed") == 150_000
  })
}

test "a payment is kept after the clock is set back, in the middle of a recovery" {
  with_server(() => {
    (id, qunu) = nomsa_at_one_point()
    march = qunu.download()
    _ = march.upload([Cash { receipt: "1", beneficiary: id, amount: 400_000 }])
    _ = march.report(1)
    recover(200_000, months: 4)
    pass_months(2)
    may = qunu.download()

    pass_months(-2)
    restart(["PROTECTED_MINIMUM=180000"])
    expect may.total == 300_000
    expect may.upload([Cash { receipt: "2", beneficiary: id, amount: may.total }]).status() == 200
    expect statement(id).int_at("owed") == 0 and statement(id).int_at("overpaid.undecided") == 0
  })
}

test "whatever fails while pay points upload at once, each payment counts once" {
  set_time_limit(120s)
  with_server(() => {
    (id, qunu, mvezo) = nomsa_at_two_points()
    lists = [qunu.download(), mvezo.download()]
    paid = Cash { receipt: "1", beneficiary: id, amount: 200_000 }

    // Qunu sends its payment twice.
    replies = simulate(() => tasks.map_index(3, i => lists[i % 2].upload([paid])))
    saved = officer().get("/beneficiaries/{id}/payments")
    for reply in replies {
      if reply.end is :status(200) { expect saved.contains(reply.text_at("payments.0.payment")) }
    }

    for list in lists { expect list.upload([paid]).status() == 200 }
    expect statement(id).int_at("collected") == 400_000
    expect statement(id).int_at("overpaid.undecided") == 200_000
  })
}

test "ten years of back pay can be collected as the lists show it" {
  with_server(() => {
    qunu = add_pay_point("Qunu")
    id = add_beneficiary(nomsa, [qunu])
    _ = award(id, "2017-03", 1_000_000)
    for (receipt, due, arrears) in [
      ("1", 100_000_000, 100_000_000),
      ("2", 21_000_000, 20_000_000),
    ] {
      list = qunu.download()
      expect list.total == due
      expect qunu.client.get("/lists/current").int_at("entries.0.arrears") == arrears
      expect list.upload([Cash { receipt, beneficiary: id, amount: list.total }]).status() == 200
      expect list.report(1).status() == 204
    }

    expect statement(id).int_at("collected") == 121 * 1_000_000
    expect statement(id).int_at("owed") == 0 and open_conflicts().int_at("items.size") == 0
  })
}

test "receipts that differ at all are different payments" {
  with_server(() => {
    (id, qunu) = nomsa_at_one_point()
    receipts = [
      "a1",
      "A1",
      "a1 ",
      "a-1",
      "a01",
      "1",
      "01",
      "{"x".repeat(63)}1",
      "{"x".repeat(63)}2",
    ]
    _ = qunu.download()
      .upload(receipts.map(receipt => Cash { receipt, beneficiary: id, amount: 100 }))
    expect statement(id).int_at("collected") == 100 * receipts.size
    expect open_conflicts().int_at("items.size") == 0
  })
}

test "nothing is saved with a pay point's old token once it has been replaced" {
  with_server(() => {
    (id, qunu) = nomsa_at_one_point()
    list = qunu.download()
    seen = simulate(only: [], () => tasks.map_index(3, i => {
      if i > 0 {
        return list.upload([Cash { receipt: "{i}", beneficiary: id, amount: 100 }]).status()
      }

      expect supervisor().post("/pay-points/{qunu.id}/token", "").status() == 200
      statement(id).int_at("collected")
    }))

    expect statement(id).int_at("collected") == seen[0]
    expect seen[1..].count(status => status == 401) == 2 - seen[0] / 100
  })
}
