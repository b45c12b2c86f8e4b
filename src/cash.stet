// The routes with which staff look lists up.
import error
import json { Json }
import time
import server/http { Request }
import server/verbs { Verbs }
import ./access { Officer }
import ./paging { Paged }
import ./state { database, ListStatus, PayList, State }

pub fn add_routes(edit router: http.Router<Text>) {
  router.read("GET /lists", list_all)
  router.read("GET /lists/:id", show)
}

data Summary {
  id: Text,
  pay_point: Text,
  month: time.YearMonth,
  status: ListStatus,
  offered: Int?,
  paid: Int,
}

Summary is Json { writes_null = true }

fn summary(state: State, id: Str, list: PayList) -> Summary {
  Summary {
    id,
    pay_point: list.pay_point,
    month: list.month().written(),
    status: list.status(),
    offered: list.offered,
    paid: state.paid_from(id),
  }
}

fn show(_: Officer, request: Request, id: Str) -> Summary {
  database.read(request, state => summary(state, id, error.found(state.lists.get(id))))
}

data Filter is http.Query { pay_point: Text?, status: ListStatus? }

// Ids are in the order that they were made, so the oldest come first.
fn list_all(_: Officer, request: Request, filter: Filter, wanted: paging.Wanted) -> Paged<Summary> {
  database.read(request, state => {
    rows = match (filter.pay_point, filter.status) {
      (some(point), some(status)) =>
        state.lists.all_with_key(it => it.pay_point_and_status, (point, status.name))
      (some(point), none) => state.lists.all_with_key(it => it.pay_point, point)
      (none, some(status)) => state.lists.all_with_key(it => it.status, status.name)
      (none, none) => {
        return paging.reply(
          state.lists.all().page(wanted.from, wanted.limit, (id, list) => summary(state, id, list))
        )
      }
    }

    paging.reply(rows.page(wanted.from, wanted.limit, (id, list) => summary(state, id, list)))
  })
}
