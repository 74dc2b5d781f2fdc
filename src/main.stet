// A service that judges restaurants' requests to clean their grease traps less often. NOTES.md
// lists the rules that must always hold.
import cores
import settings
import system
import time
import server/auth
import server/config
import server/http
import server/members
import server/rules
import server/saved_state
import ./privacy
import ./routes/accounts
import ./routes/assessments
import ./routes/blockages
import ./routes/history
import ./routes/loads
import ./routes/notices
import ./routes/requests
import ./routes/revocations
import ./routes/schedule
import ./routes/segments
import ./routes/traps
import ./state { admin_role, database }

fn add_routes(edit router: http.Router<Text>) {
  accounts.add_routes(edit router)
  segments.add_routes(edit router)
  traps.add_routes(edit router)
  loads.add_routes(edit router)
  assessments.add_routes(edit router)
  history.add_routes(edit router)
  revocations.add_routes(edit router)
  schedule.add_routes(edit router)
  notices.add_routes(edit router)
  blockages.add_routes(edit router)
  requests.add_routes(edit router)
  router.health("/healthz", () => true)
}

fn sign_in(request: http.SignInRequest) -> auth.SignIn<Text> {
  members.identify_caller(request, database.members())
}

// Earlier releases asked less of a confirmation, so their data may have some that are untested.
fn revoke_untested_exceptions() {
  for trap_id in database.state().wrongly_confirmed(time.date(Clock.now())) {
    database.change(rules.no_caller(), (state, tx) => {
      tx.allow_when_full()
      state.judge_exception(edit tx, trap_id)
    })
  }
}

pub fn main() {
  system.private_file_modes()  // so that this machine's other users can't read what it saves
  host = settings.host("HOST") else "127.0.0.1"
  port = settings.port("PORT") else 8080
  http_config = http.Config { max_body: 65_536, staff_role: admin_role, logged_params: ["id"] }

  // Check the settings first, since opening the data may upgrade it, and that can't be undone.
  http_config.validate(host)
  with saved_state.Store = database.open() {
    members.add_admin_from_env("ADMIN_NAME", "ADMIN_PASSWORD", database, role: admin_role)
    revoke_untested_exceptions()
    cores.each(config.core_count(port), _ => {
      http.serve(
        host,
        port,
        http_config,
        sign_in,
        http.coded_errors,
        add_routes,
        store: database.upkeep(),
      )
    })
  }
}
