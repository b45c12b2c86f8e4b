import time
import ../state { Closing }

test "the clock says which write-offs came after an older build's payment" {
  // That build made the write-off in hour 2, and this one made the one in hour 4.
  var state = State {}, account = Account.new(10)
  _ = account.pay(10, 100)
  account.write_off()
  for (id, beneficiary, hour) in [("a", "nomsa", 2), ("b", "nomsa", 4), ("c", "thabo", 6)] {
    at = Moment.epoch() + 1h * hour
    closing = Closing { outcome: :write_off, amount: 100, by: "sipho", at }
    state.conflicts.insert(id, Conflict { beneficiary, opened_at: at, closing })
  }

  for (hour, first) in [(1, 0), (2, 0), (3, 1), (5, 2)] {
    uploaded_at = Moment.epoch() + 1h * hour
    slip = Slip {
      pay_point: "qunu",
      receipt: "1",
      beneficiary: "nomsa",
      collector: "x",
      paid_on: time.date(uploaded_at),
      amount: 100,
    }

    expect first_write_off_since(state, Payment { slip, list: "list", uploaded_at }, account)
      == first
  }
}
