// Staff put an award or a payment right. Each case begins in March, with one person who has R2,000
// a month from then, at two pay points.
import server/scenarios
import ./scenes {
  Point, Totals, add_pay_point, award, collect, nomsa, open_conflicts, pensioner, send_assignment,
  totals, with_server, write_off,
}

with scenarios

// Returns her id and the pay points.
fn march() -> (Text, Point, Point) {
  (qunu, mvezo) = (add_pay_point("Qunu"), add_pay_point("Mvezo"))
  (pensioner([qunu, mvezo], "2027-03"), qunu, mvezo)
}

test "back pay that's handed over from an older list isn't offered again after a stop" {
  is_mistyped = each(false, true)
  with_server(() => {
    (id, qunu, _) = march()
    list = qunu.download()
    _ = award(id, "2026-09", 200_000)
    if is_mistyped { _ = collect(list, nomsa, 1_400_000) }
    _ = award(id, "2026-09", 0)
    if is_mistyped {
      expect send_assignment(open_conflicts().text_at("items.0.id"), id).status() == 200
    } else {
      _ = collect(list, id, 1_400_000)
    }

    write_off(1_400_000)
    _ = award(id, "2026-09", 200_000)
    expect totals(id) == Totals {}
  })
}

test "a raise that two pay points paid between them isn't offered again after a stop" {
  with_server(() => {
    (id, qunu, mvezo) = march()
    list = qunu.download()
    _ = award(id, "2027-03", 300_000)
    _ = collect(mvezo.download(), id, 100_000)
    _ = award(id, "2027-03", 0)
    _ = collect(list, id, 200_000)
    write_off(300_000)
    _ = award(id, "2027-03", 300_000)
    expect totals(id) == Totals {}
  })
}
