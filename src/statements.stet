// The route that shows staff a beneficiary's account.
import error
import json { Json }
import time
import server/http { Request }
import server/verbs { Verbs }
import ./access { Officer }
import ./calendar { Month }
import ./ledger { Award, Line }
import ./state { database }

pub fn add_routes(edit router: http.Router<Text>) {
  router.read("GET /beneficiaries/:id/statement", show)
}

// `held` is part of `owed`. `awaiting` has the pay points whose lists hold this person's months.
data Statement is Json {
  owed: Int,
  held: Int,
  lapsed: Int,
  awaiting: List<Text>,
  collected: Int,
  overpaid: Overpaid,
  months: List<MonthReply>,
  awards: List<AwardReply>,
}

data Overpaid { undecided: Int, to_recover: Int, instalment: Int, recovered: Int, written_off: Int }

data MonthReply {
  month: time.YearMonth,
  entitled: Int,
  withheld: Int,
  credited: Int,
  paid: Int,
  lapsed: Int,
  owed: Int,
  held: Int,
  collect_by: time.YearMonth,
}

data AwardReply {
  from: time.YearMonth,
  through: time.YearMonth?,
  amount: Int,
  entered_by: Text,
  entered_at: Moment,
}

fn show(_: Officer, request: Request, id: Str) -> Statement {
  now = Clock.now()
  database.read(request, state => {
    account = error.found(state.account(id, now))
    months = account.lines.map(line => month_reply(line, account.current_month()))
    holding = state.listings.all()
      .under(id)
      .keys()
      .map(((_, list)) => state.lists.get(list)?.pay_point else panic("a listing's list is stored"))
    Statement {
      owed: account.owed(),
      held: months.sum(month => month.held),
      lapsed: months.sum(month => month.lapsed),
      awaiting: Set.of(holding).keys(),
      collected: account.collected(),
      overpaid: Overpaid {
        undecided: account.undecided,
        to_recover: account.to_recover,
        instalment: min(account.instalment, account.to_recover),
        recovered: account.recovered(),
        written_off: account.written_off,
      },
      months,
      awards: account.awards.map(award_reply),
    }
  })
}

fn month_reply(line: Line, now: Month) -> MonthReply {
  MonthReply {
    month: line.month.written(),
    entitled: line.entitled,
    withheld: line.withheld,
    credited: line.credited,
    paid: line.paid,
    lapsed: line.lapsed,
    owed: line.owed(),
    held: line.held(now),
    collect_by: line.collect_by.written(),
  }
}

fn award_reply(award: Award) -> AwardReply {
  AwardReply {
    from: award.from.written(),
    through: award.through.map(month => month.written()),
    amount: award.amount,
    entered_by: award.entered_by,
    entered_at: award.entered_at,
  }
}
