// A server for contests in which vendors' detection results are scored against secret answers.
// NOTES.md lists the rules that must always hold.

import cores
import settings
import system
import server/auth
import server/config
import server/http
import server/members
import server/saved_state
import server/saved_state_disk
import ./accounts
import ./closing
import ./contests
import ./entries
import ./leaderboard
import ./privacy
import ./reports
import ./state { database, organizer_role }
import ./turns
import ./vendors

// `unsealed_answers` is the only way to read the private answers, and only the final scoring calls
// it, and the lookup of a ranked entry for a report or a comparison.
claim never uses state.State.unsealed_answers except [
  closing.score_finalist,
  closing.save,
  reports.ranked_entry,
]

fn add_routes(edit router: http.Router<Text>) {
  accounts.add_routes(edit router)
  contests.add_routes(edit router)
  vendors.add_routes(edit router)
  entries.add_routes(edit router)
  leaderboard.add_routes(edit router)
  closing.add_routes(edit router)
  reports.add_routes(edit router)
  router.health("/healthz", () => true)
}

fn sign_in(request: http.SignInRequest) -> auth.SignIn<Text> {
  members.identify_caller(request, database.members())
}

fn main() {
  system.private_file_modes()  // so that this machine's other users can't read the answers
  host = settings.host("HOST") else "127.0.0.1"
  port = settings.port("PORT") else 8080
  http_config = http.Config {
    max_body: 65_536,
    logged_params: ["id"],
    staff_role: organizer_role,
    queue_timeout: turns.max_wait,
  }

  // Check the settings first, since opening the data may upgrade it, and that can't be undone.
  http_config.validate(host)
  with saved_state.Store = saved_state_disk.open(database) {
    accounts.appoint_organizer()
    cores.each(config.core_count(port), _ => {
      http.serve(
        host,
        port,
        http_config,
        sign_in,
        http.coded_errors,
        add_routes,
        store: database.upkeep(),
      )
    })
  }
}
