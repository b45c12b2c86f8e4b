// Plays generated payments, raises, write-offs and rejections in one month, beside a plain model.
import server/scenarios
import ./scenes { Cash, Totals, award, nomsa_at_one_point, reject, totals, with_server, write_off }

type Few = Int where 0 <= it <= 3

// She's raised and shown as collecting, in thousands of rand. What's overpaid may be written off,
// and one of her payments may be rejected, counting from the latest. Her grant may be stopped for
// those two, which should make no difference.
data Round { raised: Few, collected: Few, is_written_off: Bool, rejected: Few?, is_stopped: Bool }
type Rounds = List<Round> where 2 <= it.size <= 6

data Charged { id: Text, amount: Int, write_offs_before: Int }
data Model { owed: Int, undecided: Int = 0, write_offs: List<Int> = [] }

fn Model.add_owed(edit self, amount: Int) {
  net = @owed - @undecided + amount
  @owed = max(net, 0)
  @undecided = max(-net, 0)
}

fn Model.reject(edit self, payment: Charged) {
  var left = max(payment.amount - @undecided, 0)
  @undecided -= payment.amount - left
  for edit written_off in @write_offs[payment.write_offs_before..] {
    cancelled = min(left, written_off)
    written_off -= cancelled
    left -= cancelled
  }

  @owed += left
}

test "a rejection cancels just the write-offs that came after its payment" (rounds: Rounds)
    with scenarios {
  set_time_limit(5m)
  with_server(() => {
    (id, qunu) = nomsa_at_one_point()
    list = qunu.download()
    var grant = 200_000, model = Model { owed: 200_000 }, payments = List<Charged>()
    for at, round in rounds {
      grant += round.raised * 100_000
      _ = award(id, "2027-03", grant)
      amount = (round.collected + 1) * 100_000
      uploaded = list.upload([Cash { receipt: "{at}", beneficiary: id, amount }])
      model.add_owed(round.raised * 100_000 - amount)
      payments.insert(0, Charged {
        id: uploaded.text_at("payments.0.payment"),
        amount,
        write_offs_before: model.write_offs.size,
      })

      if round.is_stopped { _ = award(id, "2027-03", 0) }
      if round.is_written_off and totals(id).to_repay > 0 {
        write_off(totals(id).to_repay)
        model.write_offs.push(replace(edit model.undecided, 0))
      }

      if round.rejected is some(which) {
        payment = payments.remove(which % payments.size)
        reject(payment.id)
        model.reject(payment)
      }

      if round.is_stopped { _ = award(id, "2027-03", grant) }
      expect totals(id) == Totals {
        owed: model.owed,
        to_repay: model.undecided,
        written_off: model.write_offs.sum(),
      }
    }
  })
}
