// The route that shows staff a beneficiary's account.
import error
import json { Json }
import time
import server/http { Request }
import server/verbs { Verbs }
import ./access { Officer }
import ./ledger { Award, Line }
import ./state { database }

pub fn add_routes(edit router: http.Router<Text>) {
  router.read("GET /beneficiaries/:id/statement", show)
}

data Statement is Json {
  owed: Int,
  collected: Int,
  overpaid: Overpaid,
  months: List<MonthReply>,
  awards: List<AwardReply>,
}

data Overpaid { undecided: Int, to_recover: Int, instalment: Int, recovered: Int, written_off: Int }

data MonthReply {
  month: time.YearMonth,
  entitled: Int,
  withheld: Int,
  credited: Int,
  paid: Int,
  owed: Int,
}

data AwardReply {
  from: time.YearMonth,
  through: time.YearMonth?,
  amount: Int,
  entered_by: Text,
  entered_at: Moment,
}

fn show(_: Officer, request: Request, id: Str) -> Statement {
  now = Clock.now()
  database.read(request, state => {
    account = error.found(state.account(id, now))
    Statement {
      owed: account.owed(),
      collected: account.collected(),
      overpaid: Overpaid {
        undecided: account.undecided,
        to_recover: account.to_recover,
        instalment: min(account.instalment, account.to_recover),
        recovered: account.recovered(),
        written_off: account.written_off,
      },
      months: account.lines.map(month_reply),
      awards: account.awards.map(award_reply),
    }
  })
}

fn month_reply(line: Line) -> MonthReply {
  MonthReply {
    month: line.month.written(),
    entitled: line.entitled,
    withheld: line.withheld,
    credited: line.credited,
    paid: line.paid,
    owed: line.owed(),
  }
}

fn award_reply(award: Award) -> AwardReply {
  AwardReply {
    from: award.from.written(),
    through: award.through.map(month => month.written()),
    amount: award.amount,
    entered_by: award.entered_by,
    entered_at: award.entered_at,
  }
}
