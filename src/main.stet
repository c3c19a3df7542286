// A service that turns trackers' reports into a count of the wolf packs in Norway and Sweden.
// NOTES.md lists the rules that must always hold, and README.md says what checks each of them.

import cores
import runtime
import settings
import system
import server/auth
import server/config
import server/http
import server/members
import server/rules
import server/saved_state
import ./access
import ./admin_account
import ./location
import ./routes/accounts
import ./routes/appointments
import ./routes/seasons
import ./routes/reports
import ./routes/groups
import ./routes/rulings
import ./routes/pairs
import ./state { admin_role, database }

// An exact position or a note gets out in no other way, whichever route asks for it.
claim never uses location.Hidden.disclose except [access.read_report, access.read_reason]

// Only the map shows rough places. The squares of many chosen sets of reports would pin one down.
claim never uses location.rough_middle except [state.State.dots]

fn add_routes(edit router: http.Router<Text>) {
  accounts.add_routes(edit router)
  appointments.add_routes(edit router)
  seasons.add_routes(edit router)
  reports.add_routes(edit router)
  groups.add_routes(edit router)
  rulings.add_routes(edit router)
  pairs.add_routes(edit router)
  router.health("/healthz", () => true)
}

fn sign_in(request: http.SignInRequest) -> auth.SignIn<Text> {
  members.identify_caller(request, database.members())
}

fn take_over_data() {
  // The linker makes a build's id from its code, so nobody has to say that the counting has
  // changed.
  build = runtime.read(:build_id) else panic("a native build has an id")

  // Any start may be on a restored copy, which can't know what revisions were read after it was
  // made.
  skipped = Random.below(1 << 32)
  database.change(rules.no_caller(), (state, tx) => {
    tx.allow_when_full()
    state.skip_revisions(skipped)
    state.hand_over(build)
  })
}

fn main() {
  system.private_file_modes()  // so that this machine's other users can't read what it saves
  host = settings.host("HOST") else "127.0.0.1"
  port = settings.port("PORT") else 8080
  http_config = http.Config { max_body: 65_536, staff_role: admin_role }

  // Check the settings first, since opening the data may upgrade it, and that can't be undone.
  http_config.validate(host)
  admin_settings = admin_account.read_settings()
  with saved_state.Store = database.open() {
    if admin_settings is some(given) { given.apply() }  // This may still refuse to start.
    take_over_data()
    cores.each(config.core_count(port), _ => {
      http.serve(
        host,
        port,
        http_config,
        sign_in,
        http.coded_errors,
        add_routes,
        store: database.upkeep(),
      )
    })
  }
}
