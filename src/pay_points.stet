// The routes that set up pay points and issue their tokens.
import codec
import error
import json { Json }
import server/auth
import server/http { Created, Reply, Request, Response }
import server/verbs { Verbs }
import ./access { Officer, Supervisor }
import ./paging { Paged }
import ./state { database, Name, PayPoint, State }

pub fn add_routes(edit router: http.Router<Text>) {
  router.write("POST /pay-points", create)
  router.read("GET /pay-points", list)
  router.write("POST /pay-points/:id/token", replace_token)
}

data NewPayPoint is Json { name: Name }
data PayPointReply is Json { id: Text, name: Text, unreported_list: UnreportedList?, charged: Int }
data UnreportedList { id: Text, issued_at: Moment }

fn reply(state: State, id: Str, point: PayPoint) -> PayPointReply {
  unreported_list = state.unreported_list(id)
    .map(((list_id, list)) => UnreportedList { id: list_id, issued_at: list.issued_at })
  charged = state.lists.sum_by(it => it.pay_point, id)
  PayPointReply { id, name: point.name, unreported_list, charged }
}

fn create(by: Supervisor, request: Request, new: NewPayPoint) -> Response {
  database.write(request, by.caller, (state, tx) => {
    (id, token) = (tx.new_id(), auth.new_token())
    point = PayPoint { name: new.name, token_hash: codec.hex(token.hash) }
    state.pay_points.insert(id, point)
    Created(reply(state, id, point)).respond().with_token("token", token)
  })
}

fn list(_: Officer, request: Request, wanted: paging.Wanted) -> Paged<PayPointReply> {
  database.read(request, state => {
    rows = state.pay_points.all()
    paging.reply(rows.page(wanted.from, wanted.limit, (id, point) => reply(state, id, point)))
  })
}

// This is for a device that's lost. The old token stops working at once.
fn replace_token(by: Supervisor, request: Request, id: Str) -> Response {
  database.write(request, by.caller, (state, _) => {
    (point, token) = (error.found(state.pay_points.get(id)), auth.new_token())
    state.pay_points.put(id, PayPoint { ..point, token_hash: codec.hex(token.hash) })
    http.json_of(200, reply(state, id, point)).with_token("token", token)
  })
}
