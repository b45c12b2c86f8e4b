// Why a payment goes to a supervisor, apart from being too much.
import server/saved_state { Tx }
import ./calendar
import ./saving
import ./state { Beneficiary, PayList, Reason, Slip, State }

// The doubts about a payment that's being uploaded, and hasn't been saved yet.
pub fn on_arrival(
  state: State,
  slip: Slip,
  list_id: Str,
  list: PayList,
  now: Moment,
) -> List<Reason> {
  person = state.beneficiaries.get(slip.beneficiary) else return [:unknown_beneficiary]
  var doubts = List<Reason>()
  if not person.lets_collect(slip.collector, slip.paid_on) { doubts.push(:collector_not_allowed) }

  if list.reported_at is not none {
    doubts.push(:after_report)
  } else if not state.listings.has((slip.beneficiary, list_id)) {
    doubts.push(:not_on_list)
  }

  if state.payments.count_by(it => it.receipt, (slip.pay_point, slip.receipt)) > 0 {
    doubts.push(:receipt_reused)
  }

  if not (calendar.today(list.issued_at) <= slip.paid_on <= calendar.today(now)) {
    doubts.push(:impossible_date)
  }

  doubts
}

// A stand-in can be ended after the fact. What they collected past their new last day is then
// queried, just as it would have been if it were uploaded later.
pub fn query_former_collectors(
  edit state: State,
  edit tx: Tx,
  id: Str,
  before: Beneficiary,
  after: Beneficiary,
) {
  for (payment_id, payment) in state.payments.all_by(it => it.beneficiary).under(id).to_list() {
    Slip { collector, paid_on, .. } = payment.slip
    if payment.is_rejected or not before.lets_collect(collector, paid_on) { continue }
    if not after.lets_collect(collector, paid_on) {
      _ = saving.query_payment(edit state, edit tx, payment_id, id, [:collector_not_allowed])
    }
  }
}
