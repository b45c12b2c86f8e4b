// The routes with which officers enter beneficiaries, and say where each may collect.
import error
import json { Json }
import server/http { Created, Reply, Request, Response }
import server/verbs { Verbs }
import ./access { Officer }
import ./calendar
import ./ledger { Account }
import ./paging { Paged }
import ./stand_ins { StandInReply }
import ./state { Beneficiary, database, IdNumber, Name, State }

// A pay point's list is made in one change, which other writers wait for.
const max_per_pay_point = 2_000

pub fn add_routes(edit router: http.Router<Text>) {
  router.write("POST /beneficiaries", create)
  router.read("GET /beneficiaries", list)
  router.read("GET /beneficiaries/:id", show)
  router.write("PUT /beneficiaries/:id", change)
}

type PayPointIds = List<Text> where 1 <= it.size <= 10, "must name 1 to 10 pay points"

data Details is Json { name: Name, id_number: IdNumber, pay_points: PayPointIds }

data BeneficiaryReply is Json {
  id: Text,
  name: Text,
  id_number: Text,
  pay_points: List<Text>,
  stand_ins: List<StandInReply>,
}

fn reply(id: Str, person: Beneficiary) -> BeneficiaryReply {
  BeneficiaryReply {
    id,
    name: person.name,
    id_number: person.id_number,
    pay_points: person.pay_points,
    stand_ins: person.stand_ins.map(stand_ins.reply),
  }
}

fn create(by: Officer, request: Request, details: Details) -> Response {
  database.write(request, by.caller, (state, tx) => {
    id = tx.new_id()
    person = Beneficiary {
      name: details.name,
      id_number: details.id_number,
      pay_points: Set.of(details.pay_points).keys(),
    }

    save(edit state, id, person)
    state.accounts.insert(id, Account.new(calendar.this_month(tx.now)))
    Created(reply(id, person)).respond()
  })
}

fn change(by: Officer, request: Request, id: Str, details: Details) -> Response {
  database.write(request, by.caller, (state, _) => {
    person = Beneficiary {
      ..error.found(state.beneficiaries.get(id)),
      name: details.name,
      id_number: details.id_number,
      pay_points: Set.of(details.pay_points).keys(),
    }

    save(edit state, id, person)
    http.json_of(200, reply(id, person))
  })
}

fn save(edit state: State, id: Str, take person: Beneficiary) {
  if state.beneficiaries.has_conflict(id, person) {
    fail error.conflict("another beneficiary has that ID number", code: "id_number_taken")
  }

  state.beneficiaries.put(id, person)
  for point in person.pay_points {
    error.check(state.pay_points.has(point), "there's no such pay point", code: "unknown_pay_point")
    if state.beneficiaries.count_by(it => it.pay_point, point) > max_per_pay_point {
      fail error.conflict("that pay point has no room for more people", code: "pay_point_full")
    }
  }
}

fn show(_: Officer, request: Request, id: Str) -> BeneficiaryReply {
  database.read(request, state => reply(id, error.found(state.beneficiaries.get(id))))
}

data Search is http.Query { id_number: IdNumber? }

fn list(
  _: Officer,
  request: Request,
  search: Search,
  wanted: paging.Wanted,
) -> Paged<BeneficiaryReply> {
  database.read(request, state => {
    var rows = state.beneficiaries.all_by(it => it.id_number)
    if search.id_number is some(number) { rows = rows.from(number).through(number) }
    paging.reply(rows.page(wanted.from, wanted.limit, (id, person) => reply(id, person)))
  })
}
