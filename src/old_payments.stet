// Works out which of an older build's payments came after their list's report, and have yet to be
// accepted. Each of those still has the conflict that it was given when it arrived.
import server/rules
import ./state { Conflict, database, State }

const payments_per_change = 10_000

// This saves nothing once it has been done, so it runs at every start.
pub fn note_late_payments() {
  for batch in unnoted(database.state()).chunks(payments_per_change) {
    database.change(rules.no_caller(), (state, _) => note(edit state, batch))
  }
}

fn note(edit state: State, found: [(Text, Bool)]) {
  for (id, is_late) in found {
    _ = state.payments.update(id, payment => { payment.awaits_acceptance = is_late })
  }
}

// The id of each payment that may be waiting, and whether it is.
fn unnoted(state: State) -> List<(Text, Bool)> {
  var found = List<(Text, Bool)>()
  for row in state.conflicts.all_by(it => it.open_query) {
    Conflict { payment: queried, reasons, .. } = row.value()
    id = queried else panic("a query is about a payment")
    payment = state.payments.get(id) else panic("a queried payment is stored")
    if payment.awaits_acceptance is not none { continue }
    if reasons.has(:after_report) {
      found.push((id, true))
    } else if reasons.has(:unknown_beneficiary) {
      // Such a payment was given no other reason, so only the clock can tell.
      list = state.lists.get(payment.list) else panic("a payment's list is stored")
      found.push((id, list.reported_at is some(reported) and reported < payment.uploaded_at))
    }
  }

  found
}
