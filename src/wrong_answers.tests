// Some of the wrong answers that README.md lists, as they are today. If you mend one, change its
// test and take it out of README.md.
import server/scenarios
import ./scenes {
  Totals, award, collect, collect_at_both, nomsa_at_two_points, pass_months, reject, totals,
  with_server, write_off,
}

with scenarios

test "two extra payments with a write-off between them have to be rejected newer first" {
  (months_apart, is_newer_first) = (each(0, 1), each(true, false))
  with_server(() => {
    (id, qunu, mvezo) = nomsa_at_two_points()
    older = collect_at_both(id, qunu, mvezo)[1]
    write_off(200_000)
    pass_months(months_apart)
    if months_apart > 0 { _ = collect(qunu.download(), id, 200_000) }
    newer = collect(mvezo.download(), id, 200_000)
    for payment in if is_newer_first { [newer, older] } else { [older, newer] } { reject(payment) }
    wrongly_owed = if is_newer_first { 0 } else { 200_000 }
    expect totals(id) == Totals { owed: wrongly_owed, written_off: wrongly_owed }
  })
}

test "a late upload that's rejected keeps a put-back from cancelling its write-off" {
  is_uploaded = each(true, false)
  with_server(() => {
    (id, qunu, mvezo) = nomsa_at_two_points()
    pass_months(1)
    offline = mvezo.download()
    _ = collect(qunu.download(), id, 400_000)
    _ = award(id, "2027-02", 100_000)
    write_off(100_000)
    if is_uploaded { reject(collect(offline, id, 400_000)) }
    expect award(id, "2027-04", 200_000).int_at("owed") == if is_uploaded { 100_000 } else { 0 }
  })
}
