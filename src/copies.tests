// One slip that's uploaded more than once, with its beneficiary typed in different ways.
import server/scenarios { kill, start }
import ./scenes {
  Cash, Download, add_pay_point, nomsa, open_conflicts, pensioner, send_assignment, send_decision,
  send_query, statement, with_server,
}

with scenarios

// Nomsa has R2,000 a month from March. Returns her id and March's list.
fn march() -> (Text, Download) {
  qunu = add_pay_point("Qunu")
  her = pensioner([qunu], "2027-03")
  (her, qunu.download())
}

fn typed_as(beneficiary: Str) -> Cash { Cash { receipt: "1", beneficiary, amount: 200_000 } }

// Expects that outcome, and returns the payment's id.
fn Download.send(self, cash: Cash, outcome: Str = "recorded") -> Text {
  reply = @upload([cash])
  expect reply.text_at("payments.0.outcome") == outcome
  reply.text_at("payments.0.payment")
}

fn conflict_on(payment: Str) -> Text { send_query(payment).text_at("id") }

fn reject(payment: Str) {
  expect send_decision(conflict_on(payment), `{"action":"reject"}`).status() == 200
}

test "an assigned payment that's uploaded with her id is a duplicate" {
  with_server(() => {
    (her, list) = march()
    payment = list.send(typed_as(nomsa))
    expect send_assignment(conflict_on(payment), her).status() == 200
    kill()
    start([])
    expect list.send(typed_as(her), "duplicate") == payment
    expect list.send(typed_as(nomsa), "duplicate") == payment
    expect statement(her).int_at("collected") == 200_000
    expect list.look_up().int_at("paid") == 200_000 and open_conflicts().int_at("items.size") == 0

    _ = list.send(Cash { ..typed_as(her), receipt: "2" })
    expect statement(her).int_at("collected") == 400_000
  })
}

type Original = uploaded_before | uploaded_after | assigned

test "a copy of one of her payments can't be assigned to her, unless that one was rejected" {
  (original, is_rejected) = (each(Original.all), each(false, true))
  with_server(() => {
    (her, list) = march()
    hers = if original is :assigned { typed_as("mistyped") } else { typed_as(her) }
    at = if original is :uploaded_after { 1 } else { 0 }
    uploaded = list.upload(if at == 0 { [hers, typed_as(nomsa)] } else { [typed_as(nomsa), hers] })
    payment = uploaded.text_at("payments.{at}.payment")
    if original is :assigned {
      expect send_assignment(conflict_on(payment), her).status() == 200
    }

    if is_rejected { reject(payment) }

    (open, before) = (open_conflicts(), statement(her))
    reply = send_assignment(open.text_at("items.0.id"), her)
    if is_rejected {
      expect reply.status() == 200
    } else {
      expect reply.status() == 409 and reply.text_at("error") == "duplicate_payment"
      expect open_conflicts().body == open.body and statement(her).body == before.body
      reject(uploaded.text_at("payments.{1 - at}.payment"))
    }

    shown = statement(her)
    expect shown.int_at("collected") == if is_rejected { 400_000 } else { 200_000 }
    expect shown.int_at("owed") == 0 and open_conflicts().int_at("items.size") == 0
    expect list.look_up().int_at("paid") == 200_000
  })
}
