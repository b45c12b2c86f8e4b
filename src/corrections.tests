// Staff put an award or a payment right. Each case begins in March, with one person who has R2,000
// a month from then, at two pay points.
import server/scenarios
import ./scenes {
  Point, Totals, add_beneficiary, add_pay_point, award, award_between, collect, collect_at_both,
  nomsa, nomsa_at_two_points, oldest_conflict, only_conflict, open_conflicts, pass_months, recover,
  reject, restart, send_assignment, totals, with_server, write_off,
}

with scenarios

test "back pay that's handed over from an older list isn't offered again after a stop" {
  is_mistyped = each(false, true)
  with_server(() => {
    (id, qunu, _) = nomsa_at_two_points()
    list = qunu.download()
    _ = award(id, "2026-09", 200_000)
    if is_mistyped { _ = collect(list, nomsa, 1_400_000) }
    _ = award(id, "2026-09", 0)
    if is_mistyped {
      expect send_assignment(oldest_conflict(), id).status() == 200
    } else {
      _ = collect(list, id, 1_400_000)
    }

    write_off(1_400_000)
    _ = award(id, "2026-09", 200_000)
    expect totals(id) == Totals {}
  })
}

test "a raise that two pay points paid between them isn't offered again after a stop" {
  with_server(() => {
    (id, qunu, mvezo) = nomsa_at_two_points()
    list = qunu.download()
    _ = award(id, "2027-03", 300_000)
    _ = collect(mvezo.download(), id, 100_000)
    _ = award(id, "2027-03", 0)
    _ = collect(list, id, 200_000)
    write_off(300_000)
    _ = award(id, "2027-03", 300_000)
    expect totals(id) == Totals {}
  })
}

// She collects March at both pay points, and the extra is written off. Returns her id, the first
// pay point and its payment.
fn forgiven_march() -> (Text, Point, Text) {
  (id, qunu, mvezo) = nomsa_at_two_points()
  payments = collect_at_both(id, qunu, mvezo)
  write_off(200_000)
  (id, qunu, payments[0])
}

test "back pay that a stranger took is owed again, and an older write-off stands" {
  with_server(() => {
    (id, qunu, _) = forgiven_march()
    _ = award(id, "2027-03", 300_000)
    stolen = collect(qunu.download(), id, 100_000, collector: "stranger")
    restart()
    reject(stolen)
    expect totals(id) == Totals { owed: 100_000, written_off: 200_000 }
  })
}

test "an older write-off stands, if a stranger's overpayment has since become back pay" {
  is_stopped = each(false, true)
  with_server(() => {
    (id, qunu, _) = forgiven_march()
    stolen = collect(qunu.download(), id, 200_000, collector: "stranger")
    if is_stopped { _ = award(id, "2027-03", 0) }
    award_between(id, "2027-02", "2027-02", 200_000)
    reject(stolen)
    if is_stopped { _ = award(id, "2027-03", 200_000) }
    expect totals(id) == Totals { owed: 200_000, written_off: 200_000 }
  })
}

test "a rejection cancels a write-off that came after its payment" {
  with_server(() => {
    (id, _, payment) = forgiven_march()
    reject(payment)
    expect totals(id) == Totals {}
  })
}

test "a write-off between a payment's upload and its assignment stands" {
  with_server(() => {
    (id, qunu, mvezo) = nomsa_at_two_points()
    _ = collect(qunu.download(), id, 400_000)
    stolen = collect(mvezo.download(), nomsa, 100_000, collector: "stranger")
    write_off(200_000)
    _ = award(id, "2027-03", 300_000)
    expect send_assignment(oldest_conflict(), id).status() == 200
    reject(stolen)
    expect totals(id) == Totals { owed: 100_000, written_off: 200_000 }
  })
}

test "a stop that's put back leaves lapsed what had lapsed, after a lowering and a rejection" {
  with_server(() => {
    (id, qunu, _) = nomsa_at_two_points()
    payment = collect(qunu.download(), id, 200_000)
    _ = award(id, "2027-03", 100_000)
    reject(payment)
    pass_months(4)
    expect totals(id) == Totals { owed: 400_000, lapsed: 100_000 }
    _ = award(id, "2027-03", 0)
    restart()
    _ = award(id, "2027-03", 100_000)
    expect totals(id) == Totals { owed: 400_000, lapsed: 100_000 }
  })
}

test "a stop that's put back leaves lapsed what had lapsed, after a lowering paid another month" {
  with_server(() => {
    qunu = add_pay_point("Qunu")
    id = add_beneficiary(nomsa, [qunu])
    award_between(id, "2027-03", "2027-04", 200_000)
    pass_months(1)
    _ = collect(qunu.download(), id, 200_000)
    award_between(id, "2027-03", "2027-03", 100_000)
    pass_months(4)
    expect totals(id) == Totals { lapsed: 100_000 }
    for amount in [0, 100_000] { award_between(id, "2027-03", "2027-03", amount) }
    expect totals(id) == Totals { lapsed: 100_000 }
  })
}

test "a stop that's put back leaves her back pay owed, after a lowering was written off" {
  with_server(() => {
    (id, qunu, _) = nomsa_at_two_points()
    _ = collect(qunu.download(), id, 200_000)
    _ = award(id, "2027-03", 100_000)
    write_off(100_000)
    award_between(id, "2027-02", "2027-02", 200_000)
    expect totals(id) == Totals { owed: 200_000, written_off: 100_000 }
    _ = award(id, "2027-03", 0)
    restart()
    _ = award(id, "2027-03", 100_000)
    expect totals(id) == Totals { owed: 200_000, written_off: 100_000 }
  })
}

// It's November. She has collected nothing, a list is out, and R4,000 has been typed for R2,000.
// The list pays that much. Returns her id.
fn mistyped_raise(collected: Int) -> Text {
  (id, qunu, _) = nomsa_at_two_points()
  pass_months(8)
  list = qunu.download()
  expect list.total == 800_000 and totals(id).lapsed == 1_000_000
  _ = award(id, "2027-03", 400_000)
  _ = collect(list, id, collected)
  restart()
  id
}

test "taking back a mistyped raise leaves lapsed what had lapsed" {
  is_stopped_first = each(false, true)
  (collected, corrected, expected) = each(
    (800_000, 200_000, Totals { lapsed: 1_000_000 }),
    (800_000, 300_000, Totals { owed: 900_000, lapsed: 1_000_000 }),
    (2_600_000, 200_000, Totals { lapsed: 1_000_000, to_repay: 1_800_000 }),
    (800_000, 100_000, Totals { lapsed: 500_000, to_repay: 400_000 }),
  )

  with_server(() => {
    id = mistyped_raise(collected)
    if is_stopped_first { _ = award(id, "2027-03", 0) }
    _ = award(id, "2027-03", corrected)
    expect totals(id) == expected
    if expected.to_repay == 0 {
      expect open_conflicts().int_at("items.size") == 0
    } else {
      _ = only_conflict(["award_lowered"], :overpayment(id, expected.to_repay))
    }
  })
}

test "taking back a mistyped raise months later pays just the months that have lapsed since" {
  (collected, to_repay) = each((800_000, 0), (2_600_000, 1_800_000))
  with_server(() => {
    id = mistyped_raise(collected)
    pass_months(4)
    _ = award(id, "2027-03", 200_000)
    expect totals(id) == Totals { owed: 800_000, lapsed: 1_000_000, to_repay }
  })
}

test "taking back a mistyped raise sends the debt that it cancelled to a supervisor" {
  with_server(() => {
    (id, qunu, mvezo) = nomsa_at_two_points()
    pass_months(4)
    (here, there) = (qunu.download(), mvezo.download())
    _ = collect(here, id, 800_000)
    _ = collect(there, id, 200_000)
    recover(200_000, months: 2)
    for amount in [400_000, 200_000] { _ = award(id, "2027-03", amount) }
    expect totals(id) == Totals { lapsed: 200_000, to_repay: 200_000 }
    _ = only_conflict(["award_lowered"], :overpayment(id, 200_000))
  })
}

test "someone whose only payment was rejected has nothing to repay after a raise and a stop" {
  with_server(() => {
    (id, qunu, _) = nomsa_at_two_points()
    pass_months(1)
    reject(collect(qunu.download(), id, 400_000))
    pass_months(4)
    expect totals(id).lapsed == 400_000
    _ = award(id, "2027-03", 210_000)
    raised = totals(id)
    _ = award(id, "2027-03", 0)
    expect totals(id) == Totals {} and open_conflicts().int_at("items.size") == 0
    _ = award(id, "2027-03", 210_000)
    expect totals(id) == raised
  })
}

test "a rejected payment isn't asked for when a grant is stopped, even if she has had others" {
  with_server(() => {
    (id, qunu, _) = nomsa_at_two_points()
    _ = collect(qunu.download(), id, 200_000)
    pass_months(2)
    reject(collect(qunu.download(), id, 400_000))
    pass_months(4)
    for amount in [210_000, 0] { _ = award(id, "2027-04", amount) }
    expect totals(id) == Totals {}
  })
}

test "an instalment of a rejected payment isn't recovered again when its month is stopped" {
  with_server(() => {
    (id, qunu, _) = nomsa_at_two_points()
    payment = collect(qunu.download(), id, 400_000)
    recover(200_000, months: 2)
    pass_months(2)
    reject(payment)
    pass_months(4)
    before = totals(id)
    _ = award(id, "2027-04", 0)
    expect totals(id) == Totals { lapsed: 200_000 }
    _ = award(id, "2027-04", 200_000)
    expect totals(id) == before
  })
}
