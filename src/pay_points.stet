// The routes that set up pay points and issue their tokens.
import codec
import error
import json { Json }
import server/auth
import server/http { Created, Reply, Request, Response }
import server/verbs { Verbs }
import ./access { Officer, Supervisor }
import ./paging { Paged }
import ./state { database, Name, PayPoint }

pub fn add_routes(edit router: http.Router<Text>) {
  router.write("POST /pay-points", create)
  router.read("GET /pay-points", list)
  router.write("POST /pay-points/:id/token", replace_token)
}

data NewPayPoint is Json { name: Name }
data PayPointReply is Json { id: Text, name: Text }

fn create(by: Supervisor, request: Request, new: NewPayPoint) -> Response {
  database.write(request, by.caller, (state, tx) => {
    (id, token) = (tx.new_id(), auth.new_token())
    state.pay_points.insert(id, PayPoint { name: new.name, token_hash: codec.hex(token.hash) })
    Created(PayPointReply { id, name: new.name }).respond().with_token("token", token)
  })
}

fn list(_: Officer, request: Request, wanted: paging.Wanted) -> Paged<PayPointReply> {
  database.read(request, state => {
    rows = state.pay_points.all()
    paging.reply(rows.page(wanted.from, wanted.limit, (id, point) => PayPointReply {
      id,
      name: point.name,
    }))
  })
}

// This is for a device that's lost. The old token stops working at once.
fn replace_token(by: Supervisor, request: Request, id: Str) -> Response {
  database.write(request, by.caller, (state, _) => {
    (point, token) = (error.found(state.pay_points.get(id)), auth.new_token())
    state.pay_points.put(id, PayPoint { ..point, token_hash: codec.hex(token.hash) })
    http.json_of(200, PayPointReply { id, name: point.name }).with_token("token", token)
  })
}
