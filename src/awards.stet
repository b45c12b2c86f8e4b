// The routes with which officers enter a beneficiary's dated awards.
import error
import json { Json }
import time
import server/http { Created, Reply, Request, Response }
import server/verbs { Verbs }
import ./access { Officer }
import ./calendar
import ./ledger { Amount, Award }
import ./saving
import ./state { database }

const max_months_backdated = 120
const max_awards = 200

pub fn add_routes(edit router: http.Router<Text>) {
  router.write("POST /beneficiaries/:id/awards", create)
}

data NewAward is Json { from: time.YearMonth, through: time.YearMonth?, amount: Amount }
data AwardReply is Json { back_pay: Int, owed: Int }

fn create(by: Officer, request: Request, id: Str, new: NewAward) -> Response {
  error.check(
    new.from <= (new.through else new.from),
    "it ends before it begins",
    code: "bad_dates",
  )
  database.write(request, by.caller, (state, tx) => {
    var account = error.found(state.account(id, tx.now))
    award = Award {
      from: calendar.month(new.from),
      through: new.through.map(month => calendar.month(month)),
      amount: new.amount,
      entered_by: tx.user_id,
      entered_at: tx.now,
    }

    if award.from < account.current_month() - max_months_backdated {
      fail error.bad_request("an award can go back ten years at most", code: "bad_dates")
    }

    if account.awards.size >= max_awards {
      fail error.conflict("this beneficiary has too many awards", code: "too_many_awards")
    }

    // allow(slow-guard): an award goes through the account's undo log anyway
    back_pay = account.add_award(award)
    saving.save_account(edit state, edit tx, id, account, :award_lowered)
    Created(AwardReply { back_pay, owed: account.owed() }).respond()
  })
}
