import server/scenarios { kill, start }
import ./scenes {
  Cash, award, details, nomsa, nomsa_at_one_point, nomsa_at_two_points, officer, oldest_conflict,
  open_conflicts, pass_months, restart, send_action, statement, with_server,
}

with scenarios

test "a month can be collected for three more months, and then it lapses" {
  with_server(() => {
    (id, qunu) = nomsa_at_one_point()
    pass_months(3)
    expect statement(id).text_at("months.0.collect_by") == "2027-06"
    expect statement(id).int_at("lapsed") == 0
    pass_months(1)
    expect statement(id).int_at("months.0.lapsed") == 200_000
    expect qunu.download().total == 4 * 200_000
  })
}

test "a month is held until every pay point that might have paid it has reported" {
  was_paid = each(true, false)
  with_server(() => {
    (id, qunu, mvezo) = nomsa_at_two_points()
    (offline, online) = (qunu.download(), mvezo.download())

    // Moving away from Qunu doesn't take her off the list that it has.
    _ = officer().put("/beneficiaries/{id}", details(nomsa, [mvezo.id]))
    pass_months(4)
    _ = online.report(0)
    expect mvezo.download().total == 4 * 200_000
    restart()
    expect statement(id).int_at("months.0.held") == 200_000 and statement(id).int_at("lapsed") == 0
    expect statement(id).contains(qunu.id)

    // Mvezo's new list doesn't have March, so it doesn't hold it.
    if was_paid {
      _ = offline.upload([Cash { receipt: "1", beneficiary: id, amount: 200_000 }])
    }

    expect offline.report(if was_paid { 1 } else { 0 }).status() == 204
    shown = statement(id)
    expect shown.int_at("months.0.paid") == if was_paid { 200_000 } else { 0 }
    expect shown.int_at("lapsed") == if was_paid { 0 } else { 200_000 }
    expect shown.int_at("held") == 0 and open_conflicts().int_at("items.size") == 0
  })
}

test "back pay for a lapsed month can be collected, and what had lapsed stays lapsed" {
  with_server(() => {
    (id, qunu) = nomsa_at_one_point()
    pass_months(4)
    expect award(id, "2027-03", 210_000).int_at("back_pay") == 40_000
    expect qunu.download().total == 10_000 + 4 * 210_000
    expect statement(id).text_at("months.0.collect_by") == "2027-10"
  })
}

test "a payment that's rejected long afterward can still be collected" {
  with_server(() => {
    (id, qunu) = nomsa_at_one_point()
    list = qunu.download()
    _ = list.upload([Cash { receipt: "1", beneficiary: id, amount: 200_000, collector: "unknown" }])
    _ = list.report(1)
    pass_months(6)
    _ = send_action(oldest_conflict(), "reject")
    expect statement(id).int_at("months.0.owed") == 200_000
    expect qunu.download().total == 5 * 200_000
  })
}

test "someone who collected no more than their corrected award has nothing to repay" {
  is_held = each(true, false)
  with_server(() => {
    (id, qunu, mvezo) = nomsa_at_two_points("2027-02")
    if is_held { _ = mvezo.download() }

    // Qunu has cash for just one of her two months, and she doesn't come back in time.
    list = qunu.download()
    _ = list.upload([Cash { receipt: "1", beneficiary: id, amount: 200_000 }])
    _ = list.report(1)
    pass_months(4)

    _ = award(id, "2027-02", 100_000)
    shown = statement(id)
    expect shown.int_at("overpaid.undecided") == 0 and open_conflicts().int_at("items.size") == 0
    expect [0, 1].map(at => shown.int_at("months.{at}.paid")) == [100_000, 100_000]
    expect shown.int_at("owed") == 4 * 100_000
  })
}

test "someone whose only payment was rejected has nothing to repay when their grant is stopped" {
  with_server(() => {
    (id, qunu) = nomsa_at_one_point("2027-02")
    list = qunu.download()
    _ = list.upload([Cash { receipt: "1", beneficiary: id, amount: 400_000, collector: "unknown" }])
    _ = list.report(1)
    _ = send_action(oldest_conflict(), "reject")
    pass_months(4)

    expect award(id, "2027-02", 0).int_at("owed") == 0
    expect statement(id).int_at("overpaid.undecided") == 0 and statement(id).int_at("lapsed") == 0
  })
}
