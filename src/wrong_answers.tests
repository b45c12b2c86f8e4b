// Some of the wrong answers that README.md lists, as they are today. If you mend one, change its
// test and take it out of README.md.
import server/scenarios
import ./scenes {
  Totals, award, award_between, collect, collect_at_both, nomsa_at_one_point, nomsa_at_two_points,
  pass_months, recover, reject, statement, totals, with_server, write_off,
}

with scenarios

test "two extra payments with a write-off between them have to be rejected newer first" {
  (months_apart, is_newer_first) = (each(0, 1), each(true, false))
  with_server(() => {
    (id, qunu, mvezo) = nomsa_at_two_points()
    older = collect_at_both(id, qunu, mvezo)[1]
    write_off(200_000)
    pass_months(months_apart)
    if months_apart > 0 { _ = collect(qunu.download(), id, 200_000) }
    newer = collect(mvezo.download(), id, 200_000)
    for payment in if is_newer_first { [newer, older] } else { [older, newer] } { reject(payment) }
    wrongly_owed = if is_newer_first { 0 } else { 200_000 }
    expect totals(id) == Totals { owed: wrongly_owed, written_off: wrongly_owed }
  })
}

test "a late upload that's rejected keeps a put-back from cancelling its write-off" {
  is_uploaded = each(true, false)
  with_server(() => {
    (id, qunu, mvezo) = nomsa_at_two_points()
    pass_months(1)
    offline = mvezo.download()
    _ = collect(qunu.download(), id, 400_000)
    _ = award(id, "2027-02", 100_000)
    write_off(100_000)
    if is_uploaded { reject(collect(offline, id, 400_000)) }
    expect award(id, "2027-04", 200_000).int_at("owed") == if is_uploaded { 100_000 } else { 0 }
  })
}

test "a paid month is offered again, if an older payment is rejected while it's stopped" {
  with_server(() => {
    (id, qunu) = nomsa_at_one_point()
    older = collect(qunu.download(), id, 200_000)
    award_between(id, "2027-03", "2027-03", 0)
    write_off(200_000)
    pass_months(1)
    _ = collect(qunu.download(), id, 200_000)
    _ = award(id, "2027-04", 0)
    reject(older)
    expect award(id, "2027-04", 200_000).int_at("owed") == 200_000
  })
}

test "a rejected overpayment is owed, if it was written off as a much later list's" {
  with_server(() => {
    (id, qunu, mvezo) = nomsa_at_two_points()
    _ = award(id, "2027-04", 0)
    offline = qunu.download()
    _ = collect(mvezo.download(), id, 200_000)
    pass_months(4)
    award_between(id, "2027-02", "2027-02", 200_000)
    _ = collect(mvezo.download(), id, 200_000)
    extra = collect(offline, id, 200_000)
    write_off(200_000)
    reject(extra)
    expect totals(id).owed == 200_000
  })
}

test "a stopped month is offered again, if an older and a newer list both paid" {
  with_server(() => {
    (id, qunu, mvezo) = nomsa_at_two_points()
    pass_months(1)
    older = qunu.download()
    award_between(id, "2027-03", "2027-03", 0)
    for list in [older, mvezo.download()] { _ = collect(list, id, 200_000) }
    write_off(200_000)
    expect award(id, "2027-03", 200_000).int_at("owed") == 200_000
  })
}

test "a raise that's taken back leaves a held month on the lists" {
  with_server(() => {
    (id, qunu, mvezo) = nomsa_at_two_points()
    _ = qunu.download()
    pass_months(4)
    for amount in [200_100, 200_000] { _ = award(id, "2027-03", amount) }
    expect mvezo.download().total == 5 * 200_000
  })
}

test "a double collection from lists that had a mistyped raise pays a later raise" {
  with_server(() => {
    (id, qunu, mvezo) = nomsa_at_two_points()
    _ = award(id, "2027-03", 300_000)
    lists = [qunu.download(), mvezo.download()]
    _ = award(id, "2027-03", 200_000)
    for list in lists { _ = collect(list, id, 200_000) }
    write_off(200_000)
    expect award(id, "2027-03", 300_000).int_at("owed") == 0
  })
}

test "a mistyped raise makes what an old month is owed lapse" {
  with_server(() => {
    (id, qunu) = nomsa_at_one_point()
    payment = collect(qunu.download(), id, 100_000)
    pass_months(4)
    award_between(id, "2027-03", "2027-03", 100_000)
    reject(payment)
    expect statement(id).int_at("months.0.owed") == 100_000
    for amount in [200_000, 100_000] { award_between(id, "2027-03", "2027-03", amount) }
    expect statement(id).int_at("months.0.owed") == 0 and totals(id).lapsed == 100_000
  })
}

test "a new award cancels a recovery without leaving the minimum" {
  with_server(() => {
    (id, qunu, mvezo) = nomsa_at_two_points()
    _ = award(id, "2027-04", 0)
    pass_months(1)
    _ = collect_at_both(id, qunu, mvezo)
    recover(200_000, months: 10)
    expect award(id, "2027-04", 200_000).int_at("owed") == 0
  })
}

test "a stop that's put back cancels a recovery, and a mistyped raise undoes a write-off" {
  is_stopped = each(true, false)
  with_server(() => {
    (id, qunu) = nomsa_at_one_point()
    _ = collect(qunu.download(), id, 200_000)
    _ = award(id, "2027-03", 100_000)
    if is_stopped {
      recover(100_000, months: 2)
      _ = award(id, "2027-03", 0)
    }

    write_off(100_000)
    if not is_stopped { _ = award(id, "2027-03", 1_000_000) }
    _ = award(id, "2027-03", 100_000)
    expect totals(id)
      == if is_stopped { Totals { written_off: 100_000 } } else { Totals { to_repay: 100_000 } }
  })
}
