// What's sent to a supervisor, and the routes with which they decide it.
import error
import json { Json }
import server/http { Request, Response }
import server/saved_state { Tx }
import server/verbs { Verbs }
import ./access { Supervisor }
import ./ledger { Account, Cents, Spread }
import ./paging { Paged }
import ./state { Closing, Conflict, database, Outcome, Reason, State }

pub fn add_routes(edit router: http.Router<Text>) {
  router.read("GET /conflicts", list)
  router.read("GET /conflicts/:id", show)
  router.write("POST /conflicts/:id/decision", decide)
}

// Saves an account. It has one open overpayment conflict for as long as any of it is undecided, and
// `reason` is added to that conflict if this change added to the overpayment.
pub fn save_account(
  edit state: State,
  edit tx: Tx,
  beneficiary: Str,
  take account: Account,
  reason: Reason?,
) {
  saved = state.accounts.get(beneficiary) else panic("a beneficiary has an account")
  open = state.open_overpayment(beneficiary)
  if account.undecided > saved.undecided {
    var (id, conflict) = open else (tx.new_id(), Conflict { beneficiary, opened_at: tx.now })
    conflict.reasons.push_unique(reason else panic("an overpayment has a reason"))
    state.conflicts.put(id, conflict)
  } else if account.undecided == 0 and open is some((id, conflict)) {
    close(edit state, tx, id, conflict, :cleared, saved.undecided)
  }

  state.accounts.put(beneficiary, account)
}

fn close(edit state: State, tx: Tx, id: Str, conflict: Conflict, outcome: Outcome, amount: Cents) {
  closing = Closing { outcome, amount, by: tx.user_id, at: tx.now }
  state.conflicts.put(id, Conflict { ..conflict, closing })
}

// A decision on an overpayment repeats the amount that the supervisor saw, since an upload may have
// added to it.
type Decision = recover(Recovery) | write_off(WriteOff)
Decision is Json { tag = :member("action") }

data Recovery { amount: Cents, months: Spread }
data WriteOff { amount: Cents }

fn decide(by: Supervisor, request: Request, id: Str, decision: Decision) -> Response {
  database.write(request, by.caller, (state, tx) => {
    conflict = error.found(state.conflicts.get(id))
    if conflict.closing is not none { fail error.conflict("it's already closed", code: "closed") }
    decide_overpayment(edit state, tx, id, conflict, decision)
    http.json_of(200, reply(state, id, error.found(state.conflicts.get(id))))
  })
}

fn decide_overpayment(edit state: State, tx: Tx, id: Str, conflict: Conflict, decision: Decision) {
  var account = state.account(conflict.beneficiary, tx.now) else panic("it was overpaid")
  overpaid = account.undecided
  match decision {
    :recover(Recovery { amount, months }) => {
      check_amount(amount, overpaid)
      account.recover_over(months)
      close(edit state, tx, id, conflict, :recover, amount)
    }
    :write_off(WriteOff { amount }) => {
      check_amount(amount, overpaid)
      account.write_off()
      close(edit state, tx, id, conflict, :write_off, amount)
    }
  }

  state.accounts.put(conflict.beneficiary, account)
}

fn check_amount(seen: Cents, overpaid: Cents) {
  if seen != overpaid {
    fail error.conflict("that isn't the amount that's overpaid now", code: "amount_changed")
  }
}

data ConflictReply is Json {
  id: Text,
  beneficiary: Text,
  reasons: List<Reason>,
  amount: Int,
  opened_at: Moment,
  closed: ClosingReply?,
}

data ClosingReply { outcome: Outcome, by: Text, at: Moment }

fn reply(state: State, id: Str, conflict: Conflict) -> ConflictReply {
  ConflictReply {
    id,
    beneficiary: conflict.beneficiary,
    reasons: conflict.reasons,
    amount: conflict.closing?.amount
      else state.accounts.get(conflict.beneficiary)?.undecided
      else panic("it was overpaid"),
    opened_at: conflict.opened_at,
    closed: conflict.closing.map(it => ClosingReply { outcome: it.outcome, by: it.by, at: it.at }),
  }
}

fn show(_: Supervisor, request: Request, id: Str) -> ConflictReply {
  database.read(request, state => reply(state, id, error.found(state.conflicts.get(id))))
}

type Status = open | closed
data Filter is http.Query { status: Status = :open }

// The oldest come first.
fn list(
  _: Supervisor,
  request: Request,
  filter: Filter,
  wanted: paging.Wanted,
) -> Paged<ConflictReply> {
  database.read(request, state => {
    rows = state.conflicts.all_by(it => it.queue).under(filter.status is :closed)
    paging.reply(rows.page(wanted.from, wanted.limit, (id, conflict) => reply(state, id, conflict)))
  })
}
