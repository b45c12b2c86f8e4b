// Starts the service. NOTES.md lists the rules that it keeps, and README.md has its settings.

import cores
import settings
import system
import server/config
import server/http
import server/rules
import server/saved_state
import ./access
import ./calendar
import ./cash
import ./conflicts
import ./decisions
import ./ledger
import ./old_payments
import ./payments
import ./lists
import ./stand_ins
import ./statements
import ./awards
import ./beneficiaries
import ./pay_points
import ./state { database }

const default_protected_minimum = 50_000

fn add_routes(edit router: http.Router<Text>) {
  pay_points.add_routes(edit router)
  beneficiaries.add_routes(edit router)
  awards.add_routes(edit router)
  statements.add_routes(edit router)
  stand_ins.add_routes(edit router)
  lists.add_routes(edit router)
  payments.add_routes(edit router)
  cash.add_routes(edit router)
  conflicts.add_routes(edit router)
  decisions.add_routes(edit router)
  router.health("/healthz", () => true)
}

fn main() {
  system.private_file_modes()  // so that this machine's other users can't read what it saves
  host = settings.host("HOST") else "127.0.0.1"
  port = settings.port("PORT") else 8080
  staff = access.StaffTokens.from_settings()
  minimum = settings.int("PROTECTED_MINIMUM", 0, ledger.max_amount) else default_protected_minimum
  http_config = http.Config { max_body: 65_536, logged_params: ["id"] }

  // Check the settings first, since opening the data may upgrade it, and that can't be undone.
  http_config.validate(host)
  with saved_state.Store = database.open() {
    database.change(rules.no_caller(), (state, tx) => {
      state.minimums.set(minimum, calendar.this_month(tx.now))
    })

    old_payments.note_late_payments()
    cores.each(config.core_count(port), _ => {
      http.serve(
        host,
        port,
        http_config,
        request => access.sign_in(staff, request),
        http.coded_errors,
        add_routes,
        store: database.upkeep(),
      )
    })
  }
}
