// The routes with which a pay point uploads what it paid, and staff look at that.
//
// The cash has already been handed over, so a payment that can be read is never refused.
import error
import json { Json }
import time
import server/http { Request, Response }
import server/saved_state { Tx }
import server/verbs { Verbs }
import ./access { AtPayPoint, Officer }
import ./doubts
import ./ledger { Account, Amount }
import ./paging { Paged }
import ./saving
import ./state { database, Listing, PayList, Payment, Reason, Slip, State }

pub fn add_routes(edit router: http.Router<Text>) {
  router.with(http.Options { max_body: 1 << 20 }, group => {
    group.write("POST /lists/:id/payments", upload)
  })

  router.read("GET /beneficiaries/:id/payments", list_for_beneficiary)
  router.read("GET /lists/:id/payments", list_for_list)
}

type Reference = Text where 1 <= it.size <= 64, "must be 1 to 64 bytes of text"
type Cash = Amount where it > 0, "must be more than 0"

data Paid {
  receipt: Reference,
  beneficiary: Reference,
  collector: Reference,
  paid_on: time.Date,
  amount: Cash,
}

type Batch = List<Paid> where it.size <= 500, "must have at most 500 payments"
data Upload is Json { payments: Batch }

type Outcome = recorded | duplicate
data Acknowledgement { receipt: Text, payment: Text, outcome: Outcome }
data UploadReply is Json { payments: List<Acknowledgement> }

fn upload(point: AtPayPoint, request: Request, id: Str, sent: Upload) -> Response {
  database.write(request, point.caller, (state, tx) => {
    list = state.own_list(tx.user_id, id)
    var payments = List<Acknowledgement>()
    spec before = state
    for Paid { receipt, beneficiary, collector, paid_on, amount } in sent.payments {
      invariant state.has_decided_nothing_since(before)

      slip = Slip { pay_point: tx.user_id, receipt, beneficiary, collector, paid_on, amount }
      (payment, outcome) = record(edit state, edit tx, id, list, slip)
      payments.push(Acknowledgement { receipt, payment, outcome })
    }

    http.json_of(200, UploadReply { payments })
  })
}

// Returns the payment's id, which for a duplicate is the one that it was first given.
fn record(
  edit state: State,
  edit tx: Tx,
  list_id: Str,
  list: PayList,
  slip: Slip,
) -> (Text, Outcome) {
  // It's never refused, whatever is wrong with it.
  claim succeeds

  // A payment that's stored stays as it is, and a duplicate changes nothing at all.
  claim every other: Text {
    if (old state).payments.row(other) is some(stored) { state.payments.row(other) == stored }
  }

  claim if succeeds and result.1 is :duplicate { identical(state, old state) }

  // Either way this very payment is stored, and it's only new if it wasn't stored before.
  claim if succeeds {
    state.payments.row(result.0) is some(stored) and stored.matches(slip)
  }

  claim if succeeds and result.1 is :recorded {
    state.payments.row(result.0)?.slip == slip and every other: Text {
      if (old state).payments.row(other) is some(stored) { not stored.matches(slip) }
    }
  }

  // A new one adds just its amount to its beneficiary's account.
  claim if succeeds
      and result.1 is :recorded
      and (old state).accounts.row(slip.beneficiary) is some(saved) {
    state.accounts.row(slip.beneficiary) is some(account)
      and account.lines.sum(line => line.collected)
        == saved.lines.sum(line => line.collected) + slip.amount
  }

  // The ledger is told the month of the list that it was paid from.
  claim before Account.pay(_, month, _, _) { month == list.month() }

  claim if succeeds { state.has_decided_nothing_since(old state) }

  if state.payments_with(slip).first() is some((id, _)) { return (id, :duplicate) }

  id = tx.new_id()
  reasons = doubts.on_arrival(state, slip, list_id, list, tx.now)
  if not reasons.is_empty() {
    _ = saving.query_payment(edit state, edit tx, id, slip.beneficiary, reasons)
  }

  var payment = Payment {
    slip,
    list: list_id,
    uploaded_at: tx.now,
    awaits_acceptance: list.reported_at is not none,
  }

  charge(edit state, edit tx, edit payment, list)
  state.payments.insert(id, payment)
  (id, :recorded)
}

// Charges a payment from that list to its beneficiary's account, if there's such a person. The
// caller saves the payment.
pub fn charge(edit state: State, edit tx: Tx, edit payment: Payment, list: PayList) {
  (beneficiary, amount) = (payment.beneficiary(), payment.slip.amount)

  // The clock may have been set back since the list was issued.
  var account = state.account(beneficiary, max(tx.now, list.issued_at)) else return

  // Only a list that was sent cash has places after its report, and that mustn't change an account.
  listing = if list.reported_at is none {
    state.listings.get((beneficiary, payment.list))
  } else {
    none
  }

  reason = reason_for_excess(account, listing)
  payment.shares = account.pay(list.month(), amount, awards_since(account, list, listing))
  payment.is_charged = true
  payment.next_write_off = account.next_write_off()
  saving.save_account(edit state, edit tx, beneficiary, account, reason)
}

// Why a payment to this account would be too much. It's a double collection if another has come in
// since the list was issued.
fn reason_for_excess(account: Account, listing: Listing?) -> Reason {
  if listing is some(listed) and account.collected() > listed.collected {
    :double_collection
  } else {
    :more_than_due
  }
}

// How many awards have been entered since the list was issued. The clock is only asked if there's
// no count, since it can't tell which came first in one millisecond.
fn awards_since(account: Account, list: PayList, listing: Listing?) -> Int {
  if listing?.award_count is some(count) { return account.awards.size - count }
  account.awards.count(award => award.entered_at > list.issued_at)
}

pub data PaymentReply {
  id: Text,
  pay_point: Text,
  list: Text,
  receipt: Text,
  beneficiary: Text,
  collector: Text,
  paid_on: time.Date,
  amount: Int,
  uploaded_at: Moment,
  months: List<ShareReply>,
  overpaid: Int,
  is_rejected: Bool,
}

pub PaymentReply is Json

pub data ShareReply { month: time.YearMonth, amount: Int }

pub fn reply(id: Str, payment: Payment) -> PaymentReply {
  Slip { pay_point, receipt, collector, paid_on, amount, .. } = payment.slip
  PaymentReply {
    id,
    pay_point,
    list: payment.list,
    receipt,
    beneficiary: payment.beneficiary(),
    collector,
    paid_on,
    amount,
    uploaded_at: payment.uploaded_at,
    months: payment.shares.map(share => ShareReply {
      month: share.month.written(),
      amount: share.amount,
    }),
    overpaid: amount - ledger.total(payment.shares),
    is_rejected: payment.is_rejected,
  }
}

fn list_for_beneficiary(
  _: Officer,
  request: Request,
  id: Str,
  wanted: paging.Wanted,
) -> Paged<PaymentReply> {
  database.read(request, state => {
    if not state.beneficiaries.has(id) { fail error.not_found() }
    rows = state.payments.all_by(it => it.beneficiary).under(id)
    paging.reply(rows.page(wanted.from, wanted.limit, (key, payment) => reply(key, payment)))
  })
}

fn list_for_list(
  _: Officer,
  request: Request,
  id: Str,
  wanted: paging.Wanted,
) -> Paged<PaymentReply> {
  database.read(request, state => {
    if not state.lists.has(id) { fail error.not_found() }
    rows = state.payments.all_with_key(it => it.list, id)
    paging.reply(rows.page(wanted.from, wanted.limit, (key, payment) => reply(key, payment)))
  })
}
