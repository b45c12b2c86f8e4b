// The routes with which a supervisor looks at conflicts, and queries a payment.
import error
import json { Json }
import server/http { Request, Response }
import server/saved_state { Tx }
import server/verbs { Verbs }
import ./access { Supervisor }
import ./paging { Paged }
import ./payments { PaymentReply }
import ./saving
import ./state { Conflict, database, Outcome, Reason, State }

pub fn add_routes(edit router: http.Router<Text>) {
  router.read("GET /conflicts", list)
  router.read("GET /conflicts/:id", show)
  router.write("POST /payments/:id/query", dispute)
}

fn dispute(by: Supervisor, request: Request, id: Str) -> Response {
  database.write(request, by.caller, (state, tx) => {
    conflict = open_dispute(edit state, edit tx, id)
    http.json_of(200, reply(state, conflict, error.found(state.conflicts.get(conflict))))
  })
}

// Returns the conflict's id.
fn open_dispute(edit state: State, edit tx: Tx, payment_id: Str) -> Text {
  // No amount changes, since nothing does but the conflicts.
  claim identical(state, State { ..old state, conflicts: state.conflicts })

  // A payment that has been credited can't come up for another decision.
  claim succeeds == ((old state).payments.row(payment_id)?.is_rejected == false)

  payment = error.found(state.payments.get(payment_id))
  if payment.is_rejected {
    fail error.conflict("it's already rejected", code: "already_rejected")
  }

  saving.query_payment(edit state, edit tx, payment_id, payment.beneficiary(), [:disputed])
}

pub data ConflictReply {
  id: Text,
  beneficiary: Text??,  // It's null for a list's cash, and is never left out.
  list: Text?,
  reasons: List<Reason>,
  amount: Int,
  payment: PaymentReply?,
  opened_at: Moment,
  closed: ClosingReply?,
}

pub ConflictReply is Json

pub data ClosingReply { outcome: Outcome, by: Text, at: Moment }

pub fn reply(state: State, id: Str, conflict: Conflict) -> ConflictReply {
  payment = conflict.payment.map(
    key => payments.reply(key, state.payments.get(key) else panic("a queried payment is stored"))
  )
  ConflictReply {
    id,
    beneficiary: some(conflict.beneficiary),
    list: conflict.list,
    reasons: conflict.reasons,
    amount: conflict.closing?.amount
      else payment?.amount
      else undecided_amount(state, conflict)
      else panic("an open conflict has something undecided"),
    payment,
    opened_at: conflict.opened_at,
    closed: conflict.closing.map(it => ClosingReply { outcome: it.outcome, by: it.by, at: it.at }),
  }
}

fn undecided_amount(state: State, conflict: Conflict) -> Int? {
  if conflict.list is some(list) { return state.lists.get(list)?.difference?.undecided() }
  state.accounts.get(try conflict.beneficiary)?.undecided
}

fn show(_: Supervisor, request: Request, id: Str) -> ConflictReply {
  database.read(request, state => reply(state, id, error.found(state.conflicts.get(id))))
}

type Status = open | closed
data Filter is http.Query { status: Status = :open }

// The oldest come first.
fn list(
  _: Supervisor,
  request: Request,
  filter: Filter,
  wanted: paging.Wanted,
) -> Paged<ConflictReply> {
  database.read(request, state => {
    rows = state.conflicts.all_by(it => it.queue).under(filter.status is :closed)
    paging.reply(rows.page(wanted.from, wanted.limit, (id, conflict) => reply(state, id, conflict)))
  })
}
