// One slip that's uploaded more than once, with its beneficiary typed in different ways.
import tasks
import server/scenarios { kill, start }
import ./scenes {
  Cash, Download, add_beneficiary, add_pay_point, conflict_on, expect_refusal, nomsa,
  nomsa_at_one_point, open_conflicts, reject, restart, send_assignment, statement, thabo,
  with_server, zola,
}

with scenarios

fn typed_as(beneficiary: Str) -> Cash { Cash { receipt: "1", beneficiary, amount: 200_000 } }

// Expects that outcome, and returns the payment's id.
fn Download.send(self, cash: Cash, outcome: Str = "recorded") -> Text {
  reply = @upload([cash])
  expect reply.text_at("payments.0.outcome") == outcome
  reply.text_at("payments.0.payment")
}

test "an assigned payment that's uploaded with her id is a duplicate" {
  with_server(() => {
    (her, qunu) = nomsa_at_one_point()
    list = qunu.download()
    payment = list.send(typed_as(nomsa))
    expect send_assignment(conflict_on(payment), her).status() == 200
    restart()
    expect list.send(typed_as(her), "duplicate") == payment
    expect list.send(typed_as(nomsa), "duplicate") == payment
    expect statement(her).int_at("collected") == 200_000
    expect list.look_up().int_at("paid") == 200_000 and open_conflicts().int_at("items.size") == 0

    _ = list.send(Cash { ..typed_as(her), receipt: "2" })
    expect statement(her).int_at("collected") == 400_000
  })
}

type Original = uploaded_before | uploaded_after | assigned

test "a copy of one of her payments can't be assigned to her, unless that one was rejected" {
  (original, is_rejected) = (each(Original.all), each(false, true))
  with_server(() => {
    (her, qunu) = nomsa_at_one_point()
    list = qunu.download()
    hers = if original is :assigned { typed_as("mistyped") } else { typed_as(her) }
    at = if original is :uploaded_after { 1 } else { 0 }
    uploaded = list.upload(if at == 0 { [hers, typed_as(nomsa)] } else { [typed_as(nomsa), hers] })
    payment = uploaded.text_at("payments.{at}.payment")
    if original is :assigned {
      expect send_assignment(conflict_on(payment), her).status() == 200
    }

    if is_rejected { reject(payment) }

    (open, before) = (open_conflicts(), statement(her))
    reply = send_assignment(open.text_at("items.0.id"), her)
    if is_rejected {
      expect reply.status() == 200
    } else {
      expect_refusal(reply, 409, "duplicate_payment")
      expect open_conflicts().body == open.body and statement(her).body == before.body
      reject(uploaded.text_at("payments.{1 - at}.payment"))
    }

    shown = statement(her)
    expect shown.int_at("collected") == if is_rejected { 400_000 } else { 200_000 }
    expect shown.int_at("owed") == 0 and shown.int_at("overpaid.undecided") == 0
    expect list.look_up().int_at("paid") == 200_000

    // Hers was queried if it came second, since its receipt had been used.
    (left, is_queried) = (open_conflicts(), original is :uploaded_after and not is_rejected)
    expect left.int_at("items.size") == if is_queried { 1 } else { 0 }
    if is_queried {
      expect left.json_at("items.0.reasons") == `["receipt_reused"]`
    }
  })
}

test "a slip is charged once, when it's uploaded and its copies are assigned at the same time" {
  with_server(() => {
    (her, qunu) = nomsa_at_one_point()
    list = qunu.download()
    copies = [nomsa, "mistyped"].map(typed => conflict_on(list.send(typed_as(typed))))
    answers = simulate(only: [], () => tasks.map_index(3, i => {
      if i == 2 {
        return list.upload([typed_as(her)]).text_at("payments.0.outcome")
      }

      reply = send_assignment(copies[i], her)
      reply.text_at(if reply.status() == 200 { "closed.outcome" } else { "error" })
    }))

    expect answers.sorted().join(" ") is "assign duplicate duplicate_payment"
      | "duplicate_payment duplicate_payment recorded"
    expect statement(her).int_at("collected") == 200_000
  })
}

// What sets a slip apart from the usual one, and so makes it another real payment.
type Detail = usual | pay_point | receipt | collector | day | amount

// The first two are the ids of two people, and the others are nobody's.
type Typed = Int where 0 <= it <= 3
type Person = Int where 0 <= it <= 1

// A slip is uploaded. It's then assigned to `owner` if it's nobody's, and may be rejected.
data Step { is_usual: Bool, typed: Typed, owner: Person?, is_rejected: Bool }
type Steps = List<Step> where it.size <= 12

data Noted { id: Text, is_usual: Bool, typed: Int, owner: Int?, is_rejected: Bool = false }

fn Detail.cash(self, beneficiary: Str) -> Cash {
  usual = typed_as(beneficiary)
  match self {
    :usual | :pay_point => usual
    :receipt => Cash { ..usual, receipt: "2" }
    :collector => Cash { ..usual, collector: thabo }
    :day => Cash { ..usual, paid_on: "2027-03-02" }
    :amount => Cash { ..usual, amount: 200_001 }
  }
}

test "each slip is charged to a person once, and every other one is kept" (
  other: Detail,
  steps: Steps,
) {
  set_time_limit(5m)
  with_server(() => {
    (her, qunu) = nomsa_at_one_point()
    list = qunu.download()
    mvezo = add_pay_point("Mvezo")
    ids: List<Text> = [her, add_beneficiary(zola, [mvezo]), nomsa, "mistyped"]
    elsewhere = mvezo.download()
    var noted = List<Noted>(), collected = [0, 0]
    for step in steps {
      detail = if step.is_usual { Detail.usual } else { other }
      (is_usual, cash) = (detail is :usual, detail.cash(ids[step.typed]))
      same = noted.find_where(it => it.is_usual == is_usual and it.typed == step.typed)
        else noted.find_where(it => it.is_usual == is_usual and it.owner == step.typed)
      from = if detail is :pay_point { elsewhere } else { list }
      id = from.send(cash, if same is none { "recorded" } else { "duplicate" })
      if same is none {
        noted.push(Noted { id, is_usual, typed: step.typed, owner: Person.of(step.typed) })
        if step.typed <= 1 { collected[step.typed] += cash.amount }
      }

      at = same else (noted.size - 1)
      expect noted[at].id == id
      if noted[at].is_rejected { continue }
      if noted[at].owner is none and step.owner is some(owner) {
        is_copy =
          noted.any(it => it.is_usual == is_usual and it.owner == owner and not it.is_rejected)
        expect send_assignment(conflict_on(id), ids[owner]).status()
          == if is_copy { 409 } else { 200 }
        if not is_copy {
          noted[at].owner = owner
          collected[owner] += cash.amount
        }
      }

      if step.is_rejected { reject(id) }
      noted[at].is_rejected = step.is_rejected
    }

    for person, amount in collected { expect statement(ids[person]).int_at("collected") == amount }
  })
}
