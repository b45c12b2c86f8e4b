// The routes with which staff record the cash that goes out with a list, and look lists up.
import error
import format { Flat }
import json { Json }
import time
import server/http { Request, Response }
import server/verbs { Verbs }
import ./access { Officer }
import ./bags { BagAmount, BagName, Count, Entry, Kind }
import ./differences { Difference }
import ./paging { Paged }
import ./saving
import ./state { database, ListStatus, PayList, State }

pub fn add_routes(edit router: http.Router<Text>) {
  router.write("POST /lists/:id/cash", record)
  router.read("GET /lists", list_all)
  router.read("GET /lists/:id", show)
}

data NewEntry is Json { kind: Kind, bag: BagName, amount: BagAmount, recount: Bool = false }

fn record(by: Officer, request: Request, id: Str, new: NewEntry) -> Response {
  NewEntry { kind, bag, amount, recount } = new
  database.write(request, by.caller, (state, tx) => {
    // The route has tested this, but a proof of the rules only sees what the change does.
    if tx.role < access.officer_role { fail error.forbidden() }
    if recount and tx.role != access.supervisor_role {
      fail error.forbidden("only a supervisor may recount a bag")
    }

    var list = error.found(state.lists.get(id))
    count = Count { kind, bag, amount, entered_by: tx.user_id, entered_at: tx.now }
    match list.bags.record(count, recount) {
      :added => saving.save_list(edit state, edit tx, id, list)
      :repeated => return http.json_of(200, reply(state, id))
      :has_other_amount =>
        fail error.conflict("that bag is recorded with another amount", code: "bag_recorded")
      :unknown_bag => fail error.not_found()
      :full => fail error.conflict("this list has too many entries", code: "too_many_entries")
    }

    http.json_of(201, reply(state, id))
  })
}

data Summary {
  id: Text,
  pay_point: Text,
  month: time.YearMonth,
  status: ListStatus,
  offered: Int?,
  sent: Int,
  returned: Int,
  paid: Int,
  short: Int?,
  undecided: Int,
  charged: Int,
  written_off: Int,
  accepted: Int,
}

Summary is Json { writes_null = true }

fn summary(state: State, id: Str, list: PayList) -> Summary {
  difference = list.difference else Difference()
  Summary {
    id,
    pay_point: list.pay_point,
    month: list.month().written(),
    status: list.status(),
    offered: list.offered,
    sent: list.bags.total(:sent),
    returned: list.bags.total(:returned),
    paid: state.paid_from(id),
    short: list.difference?.short,
    undecided: difference.undecided(),
    charged: difference.charged,
    written_off: difference.written_off,
    accepted: difference.accepted,
  }
}

data ListReply { summary: Flat<Summary>, cash: List<EntryReply> }
ListReply is Json { writes_null = true }

data EntryReply {
  kind: Kind,
  bag: Text,
  amount: Int,
  recount: Bool,
  entered_by: Text,
  entered_at: Moment,
}

fn reply(state: State, id: Str) -> ListReply {
  list = error.found(state.lists.get(id))
  ListReply { summary: Flat(summary(state, id, list)), cash: list.bags.entries.map(entry_reply) }
}

fn entry_reply(entry: Entry) -> EntryReply {
  Count { kind, bag, amount, entered_by, entered_at } = entry.count
  EntryReply { kind, bag, amount, recount: entry.replaces is not none, entered_by, entered_at }
}

fn show(_: Officer, request: Request, id: Str) -> ListReply {
  database.read(request, state => reply(state, id))
}

data Filter is http.Query { pay_point: Text?, status: ListStatus? }

// Ids are in the order that they were made, so the oldest come first.
fn list_all(_: Officer, request: Request, filter: Filter, wanted: paging.Wanted) -> Paged<Summary> {
  database.read(request, state => {
    rows = match (filter.pay_point, filter.status) {
      (some(point), some(status)) =>
        state.lists.all_with_key(it => it.pay_point_and_status, (point, status.name))
      (some(point), none) => state.lists.all_with_key(it => it.pay_point, point)
      (none, some(status)) => state.lists.all_with_key(it => it.status, status.name)
      (none, none) => {
        return paging.reply(
          state.lists.all().page(wanted.from, wanted.limit, (id, list) => summary(state, id, list))
        )
      }
    }

    paging.reply(rows.page(wanted.from, wanted.limit, (id, list) => summary(state, id, list)))
  })
}
