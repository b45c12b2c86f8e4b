// The routes with which a pay point downloads its list of amounts due, and reports on it.
//
// A pay point has one list at a time, so a new list never shows what that pay point has paid and
// not yet uploaded.
import error
import json { Json }
import time
import server/http { Created, Reply, Request, Response }
import server/verbs { Verbs }
import ./access { AtPayPoint }
import ./calendar
import ./ledger { Amount, max_amount }
import ./saving
import ./stand_ins { StandInReply }
import ./state { database, Listing, PayList, State }

pub fn add_routes(edit router: http.Router<Text>) {
  router.write("POST /lists", issue)
  router.read("GET /lists/current", show_current)
  router.write("POST /lists/:id/report", report)
}

data ListReply is Json {
  id: Text,
  month: time.YearMonth,
  issued_at: Moment,
  total: Int,
  entries: List<Entry>,
}

// `arrears` is the part of `due` that's for earlier months.
data Entry {
  beneficiary: Text,
  name: Text,
  id_number: Text,
  due: Amount,  // This is a payment's type, so that whatever a list offers can be uploaded.
  arrears: Int,
  stand_ins: List<StandInReply>,
}

fn issue(point: AtPayPoint, request: Request) -> Response {
  database.write(request, point.caller, (state, tx) => {
    if state.unreported_list(tx.user_id) is not none {
      fail error.conflict("report on the current list first", code: "unreported_list")
    }

    id = tx.new_id()
    list = PayList { pay_point: tx.user_id, issued_at: tx.now }
    spec before = state
    for beneficiary in state.beneficiaries.all_with_key(it => it.pay_point, tx.user_id).keys() {
      invariant state.has_decided_nothing_since(before)

      account = state.account(beneficiary, tx.now) else panic("a beneficiary has an account")

      // What a list has shown mustn't change with the clock or the protected minimum.
      if state.accounts.get(beneficiary) != account { state.accounts.put(beneficiary, account) }
      if account.due(list.month()) == 0 { continue }
      state.listings.insert((beneficiary, id), Listing {
        month: list.month(),
        collected: account.collected(),
        award_count: account.awards.size,
      })
    }

    issued = reply(state, id, list, tx.now)
    state.lists.insert(id, PayList { ..list, offered: issued.total })
    Created(issued).respond()
  })
}

fn show_current(point: AtPayPoint, request: Request) -> ListReply {
  now = Clock.now()
  database.read(request, state => {
    (id, list) = error.found(state.unreported_list(point.caller.id))
    reply(state, id, list, now)
  })
}

// The amounts and stand-ins are as they stand now, so a list that's fetched again doesn't offer
// what has since been collected.
fn reply(state: State, id: Str, list: PayList, now: Moment) -> ListReply {
  issued_on = calendar.today(list.issued_at)
  entries = state.listings.all_with_key(it => it.list, id).keys().map(((beneficiary, _)) => {
    person = state.beneficiaries.get(beneficiary) else panic("a listed beneficiary is stored")
    account = state.account(beneficiary, now) else panic("a beneficiary has an account")
    due = min(account.due(list.month()), max_amount)  // The rest stays owed, for another list.
    Entry {
      beneficiary,
      name: person.name,
      id_number: person.id_number,
      due,
      arrears: min(account.arrears(list.month()), due),
      stand_ins: person.stand_ins
        .filter(each => each.has_days_from(issued_on))
        .map(stand_ins.reply),
    }
  })

  ListReply {
    id,
    month: list.month().written(),
    issued_at: list.issued_at,
    total: entries.sum(entry => entry.due),
    entries,
  }
}

// How many payments the pay point made from the list. It's how a lost upload gets noticed.
data Report is Json { payment_count: Size }

// The pay point says that it has finished with this list. That's safe to repeat.
fn report(point: AtPayPoint, request: Request, id: Str, sent: Report) -> Response {
  database.write(request, point.caller, (state, tx) => {
    list = state.own_list(tx.user_id, id)
    if state.payments.count_by(it => it.list, id) < sent.payment_count {
      fail error.conflict("upload the rest of this list's payments first", code: "payments_missing")
    }

    if list.reported_at is not none { return http.empty(204) }
    saving.save_list(edit state, edit tx, id, PayList { ..list, reported_at: tx.now })
    http.empty(204)
  })
}
