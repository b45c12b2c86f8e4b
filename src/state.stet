// The stored data, and the rules that every change to it has to follow.
import error
import time
import server/saved_state { Tx }
import server/store
import ./access
import ./calendar
import ./ledger { Account }

pub type Name = Text where not it.is_blank() and it.size <= 200, "must be 1 to 200 bytes of text"

// The numbers are made up, so a real one's date of birth and check digit aren't tested.
pub type IdNumber = Text
  where it.size == 13 and it.bytes.all(b => b.is_digit()), "must be 13 digits"

pub data PayPoint { name: Name, token_hash: Text }

pub data PayPointIndexes { token: store.Index<Text> }

pub PayPointIndexes is store.Indexes<Text, PayPoint> {
  fn add_keys(edit self, _id: Text, point: PayPoint) { @token.add_unique(point.token_hash) }
}

// Someone who may collect for a beneficiary, from one day through another, or with no end.
pub data StandIn { id: Text, name: Name, id_number: IdNumber, from: time.Date, through: time.Date? }

pub data Beneficiary {
  name: Name,
  id_number: IdNumber,
  pay_points: List<Text>,
  stand_ins: List<StandIn> = [],
}

// Whether the person with this ID number may collect their grant on that day.
pub fn Beneficiary.lets_collect(self, collector: Str, day: time.Date) -> Bool {
  collector == @id_number or @stand_ins.any(stand_in => {
    stand_in.id_number == collector and stand_in.from <= day and day <= (stand_in.through else day)
  })
}

pub data BeneficiaryIndexes { id_number: store.Index<Text>, pay_point: store.Index<Text> }

pub BeneficiaryIndexes is store.Indexes<Text, Beneficiary> {
  fn add_keys(edit self, _id: Text, person: Beneficiary) {
    @id_number.add_unique(person.id_number)
    for point in person.pay_points { @pay_point.add(point) }
  }
}

pub type State {
  pub pay_points: store.Table<Text, PayPoint, store.InMemory, PayPointIndexes> = store.Table(),
  pub beneficiaries: store.Table<Text, Beneficiary, store.InMemory, BeneficiaryIndexes> =
    store.Table(),
  pub accounts: store.Table<Text, Account> = store.Table(),  // by beneficiary
}

pub State is store.Tables

pub const database = saved_state.Database<State>.new()

// A beneficiary's account as it stands now. The saved row is as it was at its last change, so read
// accounts through this. That way no job has to run for a month to begin.
pub fn State.account(self, beneficiary: Str, now: Moment) -> Account? {
  var account = try @accounts.get(beneficiary)
  account.advance_to(calendar.this_month(now))
  account
}

pub State is saved_state.Stored {
  // A pay point's token may be replaced while one of its requests is running.
  fn check_caller(self, user: saved_state.AppUser, _now: Moment) {
    hash = user.key_hash else return
    if @pay_points.get(user.id)?.token_hash != hash { fail error.new(401, code: "token_replaced") }
  }

  fn rules(before: State, after: State, edit tx: Tx) {
    // A new table won't compile until it's listed here. Give it a rule, or write `name: _`.
    State { pay_points, beneficiaries, accounts } = after
    is_staff = tx.role >= access.officer_role
    is_supervisor = tx.role == access.supervisor_role

    tx.guard_rule(
      "only a supervisor adds or changes a pay point, and none is removed",
      pay_points.all_changes(
        before.pay_points,
        (_, _, point) => is_supervisor and point is not none,
      ),
    )

    tx.guard_rule(
      "only staff add or change a beneficiary, and none is removed",
      beneficiaries.all_changes(
        before.beneficiaries,
        (_, _, person) => is_staff and person is not none,
      ),
    )

    tx.guard_rule(
      "only staff add an award, and none is changed or removed",
      accounts.all_changes(before.accounts, (_, old_account, new_account) => {
        account = new_account else return false
        earlier = old_account else return is_staff
        account.awards.first_items(earlier.awards.size) == earlier.awards
          and (is_staff or account.awards.size == earlier.awards.size)
      }),
    )
  }
}
