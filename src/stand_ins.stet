// The routes with which officers say who may collect for a beneficiary, and when.
import error
import json { Json }
import time
import server/http { Created, Reply, Request, Response }
import server/verbs { Verbs }
import ./access { Officer }
import ./doubts
import ./state { database, IdNumber, Name, StandIn }

const max_stand_ins = 50

pub fn add_routes(edit router: http.Router<Text>) {
  router.write("POST /beneficiaries/:id/stand-ins", create)
  router.write("POST /beneficiaries/:id/stand-ins/:stand_in_id/end", end)
}

pub data StandInReply {
  id: Text,
  name: Text,
  id_number: Text,
  from: time.Date,
  through: time.Date?,
}

pub StandInReply is Json

pub fn reply(stand_in: StandIn) -> StandInReply {
  StandIn { id, name, id_number, from, through } = stand_in
  StandInReply { id, name, id_number, from, through }
}

data NewStandIn is Json { name: Name, id_number: IdNumber, from: time.Date, through: time.Date? }

fn create(by: Officer, request: Request, id: Str, new: NewStandIn) -> Response {
  NewStandIn { name, id_number, from, through } = new
  error.check(from <= (through else from), "it ends before it begins", code: "bad_dates")
  database.write(request, by.caller, (state, tx) => {
    var person = error.found(state.beneficiaries.get(id))
    if person.stand_ins.size >= max_stand_ins {
      fail error.conflict("this beneficiary has too many stand-ins", code: "too_many_stand_ins")
    }

    stand_in = StandIn { id: tx.new_id(), name, id_number, from, through }
    person.stand_ins.push(stand_in)
    state.beneficiaries.put(id, person)
    Created(reply(stand_in)).respond()
  })
}

data Ending is Json { through: time.Date }

// A date before the stand-in's first day withdraws them altogether.
fn end(by: Officer, request: Request, id: Str, stand_in_id: Str, ending: Ending) -> Response {
  database.write(request, by.caller, (state, tx) => {
    before = error.found(state.beneficiaries.get(id))
    var person = before
    at = error.found(person.stand_ins.find_where(each => each.id == stand_in_id))
    if person.stand_ins[at].through is some(last_day) and last_day < ending.through {
      fail error.conflict("it already ends before that day", code: "already_ended")
    }

    person.stand_ins[at].through = ending.through
    state.beneficiaries.put(id, person)
    doubts.query_former_collectors(edit state, edit tx, id, before, person)
    http.json_of(200, reply(person.stand_ins[at]))
  })
}
