// The route with which a supervisor decides a conflict. Each kind of conflict has a part.
part decisions/overpayments, decisions/queries, decisions/cash

import error
import json { Json }
import server/http { Request, Response }
import server/saved_state { Tx }
import server/verbs { Verbs }
import ./access { Supervisor }
import ./conflicts
import ./ledger { Account, Cents, Spread }
import ./payments
import ./saving
import ./state { carries_out, Conflict, database, Outcome, PayList, Payment, Slip, State }

pub fn add_routes(edit router: http.Router<Text>) {
  router.write("POST /conflicts/:id/decision", decide)
}

// A decision on an overpayment or on a list's cash repeats the amount that the supervisor saw,
// since it may have changed.
type Decision =
  | recover(Recovery)
  | write_off(Seen)
  | charge(Seen)
  | accept(Acceptance)
  | reject
  | assign(Assignment)

Decision is Json { tag = :member("action") }

data Recovery { amount: Cents, months: Spread }
data Seen { amount: Cents }
data Assignment { beneficiary: Text }

// Accepting a surplus takes an amount, and accepting a payment doesn't.
data Acceptance { amount: Cents? }
Acceptance is Json { null_is_none = false }

spec fn Decision.outcome(self) -> Outcome {
  match self {
    :recover(_) => :recover
    :write_off(_) => :write_off
    :charge(_) => :charge
    :accept(_) => :accept
    :reject => :reject
    :assign(_) => :assign
  }
}

fn decide(by: Supervisor, request: Request, id: Str, decision: Decision) -> Response {
  database.write(request, by.caller, (state, tx) => {
    // The route has tested this, but a proof of the rules only sees what the change does.
    if tx.role != access.supervisor_role { fail error.forbidden() }
    conflict = error.found(state.conflicts.get(id))
    if conflict.closing is not none { fail error.conflict("it's already closed", code: "closed") }

    // This comes before `payments_undecided`, since deciding those wouldn't help.
    if decision is :assign(_) and conflict.payment is none { fail wrong_action() }
    spec before = state
    match (conflict.payment, conflict.beneficiary) {
      (some(payment), _) => decide_payment(edit state, edit tx, id, conflict, payment, decision)
      (none, some(person)) => decide_overpayment(edit state, tx, id, conflict, person, decision)
      (none, none) => decide_difference(edit state, tx, id, conflict, decision)
    }

    // The rule on write-offs needs this, whichever kind of decision it was.
    prove state.has_credited_undone_write_offs(before)

    http.json_of(200, conflicts.reply(state, id, error.found(state.conflicts.get(id))))
  })
}

fn wrong_action() -> error.Error {
  error.bad_request("that action doesn't suit this conflict", code: "wrong_action")
}

fn check_amount(seen: Cents, undecided: Cents) {
  if seen != undecided {
    fail error.conflict("that isn't the amount that's undecided now", code: "amount_changed")
  }
}
