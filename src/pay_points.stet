// The routes that set up pay points and issue their tokens.
import codec
import json { Json }
import server/auth
import server/http { Created, Reply, Request, Response }
import server/verbs { Verbs }
import ./access { Supervisor }
import ./state { database, Name, PayPoint }

pub fn add_routes(edit router: http.Router<Text>) { router.write("POST /pay-points", create) }

data NewPayPoint is Json { name: Name }
data PayPointReply is Json { id: Text, name: Text }

fn create(by: Supervisor, request: Request, new: NewPayPoint) -> Response {
  database.write(request, by.caller, (state, tx) => {
    (id, token) = (tx.new_id(), auth.new_token())
    state.pay_points.insert(id, PayPoint { name: new.name, token_hash: codec.hex(token.hash) })
    Created(PayPointReply { id, name: new.name }).respond().with_token("token", token)
  })
}
