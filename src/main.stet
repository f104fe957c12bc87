// After the Auction: tracks an agency's sales from the auction to settlement. NOTES.md lists the
// rules that must always hold, and README.md says what checks each of them.

import cores
import settings
import system
import server/auth
import server/config
import server/http
import server/members
import server/saved_state
import ./access
import ./calendar
import ./privacy  // so that its proof is checked
import ./routes/accounts
import ./routes/board
import ./routes/credits
import ./routes/deposits
import ./routes/extensions
import ./routes/funds
import ./routes/notices
import ./routes/people
import ./routes/promises
import ./routes/sales
import ./routes/settlements
import ./state { database }

fn add_routes(edit router: http.Router<Text>) {
  accounts.add_routes(edit router)
  sales.add_routes(edit router)
  people.add_routes(edit router)
  deposits.add_routes(edit router)
  funds.add_routes(edit router)
  promises.add_routes(edit router)
  credits.add_routes(edit router)
  settlements.add_routes(edit router)
  board.add_routes(edit router)
  extensions.add_routes(edit router)
  notices.add_routes(edit router)
  router.health("/healthz", () => true)
}

fn sign_in(request: http.SignInRequest) -> auth.SignIn<Text> {
  members.identify_caller(request, database.members())
}

pub fn main() {
  system.private_file_modes()  // so that this machine's other users can't read what it saves
  host = settings.host("HOST") else "127.0.0.1"
  port = settings.port("PORT") else 8080
  time_zone = calendar.zone_from_settings()
  http_config = http.Config {
    max_body: 65_536,
    staff_role: access.agent_role,
    logged_params: ["id"],
  }

  // Check the settings first, since opening the data may upgrade it, and that can't be undone.
  http_config.validate(host)
  with saved_state.Store = database.open(), settings.Given = settings.give(time_zone) {
    members.add_admin_from_env(
      "PRINCIPAL_NAME",
      "PRINCIPAL_PASSWORD",
      database,
      role: access.principal_role,
    )

    cores.each(config.core_count(port), _ => {
      http.serve(
        host,
        port,
        http_config,
        sign_in,
        http.coded_errors,
        add_routes,
        store: database.upkeep(),
      )
    })
  }
}
