import server/scenarios
import ./scenes {
  Totals, add_beneficiary, add_pay_point, award, award_between, collect, collect_at_both,
  expect_refusal, nomsa, nomsa_at_one_point, nomsa_at_two_points, officer, oldest_conflict,
  pass_months, pensioner, restart, send_action, statement, totals, with_server, write_off,
}

with scenarios

test "a backdated award gives back pay, and each new month is added" {
  with_server(() => {
    id = add_beneficiary("5001010000001", [add_pay_point("Qunu")])
    expect award(id, "2027-01", 200_000).int_at("back_pay") == 400_000
    expect award(id, "2027-02", 210_000).int_at("back_pay") == 10_000
    pass_months(1)
    shown = statement(id)
    expect shown.int_at("owed") == 830_000
    expect shown.text_at("months.3.month") == "2027-04"
    expect shown.text_at("awards.1.entered_by") == "officer:olga"
  })
}

test "an award with impossible dates or amounts is refused" {
  with_server(() => {
    id = add_beneficiary("5001010000001", [add_pay_point("Qunu")])
    for body in [
      `{"from":"2027-03","through":"2027-02","amount":1}`,
      `{"from":"2017-02","amount":1}`,
      `{"from":"2027-13","amount":1}`,
      `{"from":"2027-03","amount":-1}`,
      `{"from":"2027-03","amount":100000001}`,
    ] {
      expect officer().post("/beneficiaries/{id}/awards", body).status() == 400
    }

    expect award("nobody", "2027-03", 1).status() == 404
    expect award(id, "9999-12", 1).int_at("owed") == 0
    expect award(id, "2017-03", 1).int_at("back_pay") == 120
  })
}

test "a 201st award is refused" {
  set_time_limit(120s)
  with_server(() => {
    (id, _, _) = nomsa_at_two_points()
    for _ in 0..199 { expect award(id, "2027-03", 210_000).status() == 201 }
    expect_refusal(award(id, "2027-03", 220_000), 409, "too_many_awards")
    expect statement(id).int_at("owed") == 210_000
  })
}

test "a grant that's stopped, written off and put back doesn't pay the month again" {
  with_server(() => {
    (id, qunu) = nomsa_at_one_point()
    _ = collect(qunu.download(), id, 200_000)
    _ = award(id, "2027-03", 0)
    write_off(200_000)
    restart()
    expect award(id, "2027-03", 200_000).int_at("owed") == 0
    expect totals(id) == Totals {} and qunu.download().total == 0
  })
}

test "a double collection that's written off doesn't pay a raise" {
  is_stopped_first = each(false, true)
  with_server(() => {
    (id, qunu, mvezo) = nomsa_at_two_points()
    _ = collect_at_both(id, qunu, mvezo)
    if is_stopped_first { _ = award(id, "2027-03", 0) }
    write_off(if is_stopped_first { 400_000 } else { 200_000 })
    _ = award(id, "2027-03", 210_000)
    expect totals(id) == Totals { owed: 10_000, written_off: 200_000 }
  })
}

test "what had lapsed isn't owed again when a stopped grant is put back" {
  with_server(() => {
    id = pensioner([add_pay_point("Qunu")], "2027-03")
    pass_months(8)
    _ = award(id, "2027-03", 0)
    expect award(id, "2027-03", 200_000).int_at("back_pay") == 600_000
    expect totals(id) == Totals { owed: 800_000, lapsed: 1_000_000 }
  })
}

test "a grant that's put back in steps lapses again first, and only the rest is owed" {
  with_server(() => {
    (id, qunu) = nomsa_at_one_point()
    pass_months(8)
    for amount in [0, 120_000] { _ = award(id, "2027-03", amount) }
    expect totals(id) == Totals { owed: 480_000, lapsed: 600_000 }
    _ = award(id, "2027-03", 210_000)
    expect totals(id) == Totals { owed: 890_000, lapsed: 1_000_000 }

    // A list that's out has the months that lapsed, but couldn't have paid what lapsed from them.
    expect qunu.download().total == 890_000
    for amount in [0, 210_000] { expect award(id, "2027-03", amount).status() == 201 }
    expect totals(id) == Totals { owed: 890_000, lapsed: 1_000_000 }
  })
}

test "a lapsed month that a lowered award's money paid lapses again when it's put back" {
  is_stopped_first = each(false, true)
  with_server(() => {
    qunu = add_pay_point("Qunu")
    id = add_beneficiary(nomsa, [qunu])
    award_between(id, "2027-03", "2027-04", 200_000)
    pass_months(1)
    _ = collect(qunu.download(), id, 200_000)
    pass_months(4)
    for _ in 0..2 {
      expect totals(id) == Totals { lapsed: 200_000 }
      if is_stopped_first { award_between(id, "2027-03", "2027-04", 0) }
      award_between(id, "2027-03", "2027-04", 100_000)
      expect totals(id) == Totals {}
      award_between(id, "2027-03", "2027-04", 200_000)
    }

    expect totals(id) == Totals { lapsed: 200_000 }
  })
}

test "a raise makes good what was paid before anything lapses again" {
  with_server(() => {
    qunu = add_pay_point("Qunu")
    id = add_beneficiary(nomsa, [qunu])
    award_between(id, "2027-03", "2027-03", 200_000)
    _ = collect(qunu.download(), id, 50_000)
    pass_months(4)
    expect totals(id) == Totals { lapsed: 150_000 }
    award_between(id, "2027-03", "2027-03", 0)
    expect totals(id) == Totals { to_repay: 50_000 }
    award_between(id, "2027-03", "2027-03", 100_000)
    expect totals(id) == Totals { lapsed: 50_000 }
  })
}

test "months that were stopped before they began or lapsed are owed in full when they're put back" {
  months_before_stop = each(0, 4)
  with_server(() => {
    (id, qunu) = nomsa_at_one_point()
    _ = collect(qunu.download(), id, 200_000)
    pass_months(months_before_stop)
    _ = award(id, "2027-04", 0)
    pass_months(9 - months_before_stop)
    expect award(id, "2027-04", 200_000).int_at("back_pay") == 1_600_000
    expect totals(id) == Totals { owed: 1_800_000 } and qunu.download().total == 1_800_000
  })
}

test "a month that's paid offline while its grant is stopped isn't paid again when it's put back" {
  is_reported_first = each(false, true)
  with_server(() => {
    (id, qunu) = nomsa_at_one_point()
    list = qunu.download()
    if is_reported_first { scenarios.move_clock(1m) }
    _ = award(id, "2027-03", 0)
    if is_reported_first { _ = list.report(0) }
    _ = collect(list, id, 200_000)
    if is_reported_first { _ = send_action(oldest_conflict(), "accept") }

    write_off(200_000)
    _ = award(id, "2027-03", 200_000)
    expect totals(id) == Totals {}
  })
}

test "a double collection of a grant that was already lowered doesn't pay for putting it back" {
  with_server(() => {
    (id, qunu, mvezo) = nomsa_at_two_points()
    _ = award(id, "2027-03", 100_000)
    for list in [qunu.download(), mvezo.download()] { _ = collect(list, id, 100_000) }
    write_off(100_000)
    _ = award(id, "2027-03", 200_000)
    expect totals(id) == Totals { owed: 100_000, written_off: 100_000 }
  })
}

type Few = Int where 0 <= it <= 3

test "a grant that's put back is owed the same, whichever uploads came before it was lowered" (
  months: Few,
  visits: [(Few, Bool); 2],
  lowered_to: Few,
) {
  set_time_limit(5m)
  with_server(() => {
    points = [add_pay_point("Qunu"), add_pay_point("Mvezo")]
    id = pensioner(points, "2027-03")
    pass_months(months)
    lists = points.map(point => point.download())
    for is_lowered in [false, true] {
      if is_lowered { _ = award(id, "2027-03", lowered_to * 50_000) }
      for at, (size, is_late) in visits {
        if is_late == is_lowered { _ = collect(lists[at], id, (size + 1) * 100_000) }
      }
    }

    if totals(id).to_repay > 0 { write_off(totals(id).to_repay) }
    _ = award(id, "2027-03", 200_000)
    unpaid = (months + 1) * 200_000 - statement(id).int_at("collected")
    expect totals(id) == Totals { owed: max(unpaid, 0), written_off: max(-unpaid, 0) }
  })
}
