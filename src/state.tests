import time

fn march(day: Int) -> time.Date { time.Date.of(2027, 3, day) else panic("that's a date") }

test "a stand-in may collect from their first day through their last" {
  person = Beneficiary {
    name: "Nomsa",
    id_number: "5001010000001",
    pay_points: [],
    stand_ins: [
      StandIn {
        id: "a",
        name: "Thabo",
        id_number: "8001010000001",
        from: march(5),
        through: march(7),
      },
    ],
  }

  day = each(1..=10)
  expect person.lets_collect("8001010000001", march(day)) == (5 <= day <= 7)
  expect person.lets_collect("5001010000001", march(day))
  expect not person.lets_collect("9001010000001", march(day))
}
