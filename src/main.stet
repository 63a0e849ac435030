// A service that takes a wholesaler's recall to every pharmacy that might hold the batch. NOTES.md
// lists the rules that must always hold, and README.md says what checks each of them.

import cores
import settings
import system
import server/auth
import server/config
import server/http
import server/members
import server/saved_state
import ./accounts
import ./calendar
import ./dispensings
import ./loans
import ./notices
import ./officers
import ./pharmacies
import ./products
import ./recalls
import ./shipments
import ./state { database, officer_role }

fn add_routes(edit router: http.Router<Text>) {
  accounts.add_routes(edit router)
  officers.add_routes(edit router)
  pharmacies.add_routes(edit router)
  products.add_routes(edit router)
  shipments.add_routes(edit router)
  loans.add_routes(edit router)
  dispensings.add_routes(edit router)
  recalls.add_routes(edit router)
  notices.add_routes(edit router)
  router.health("/healthz", () => true)
}

fn sign_in(request: http.SignInRequest) -> auth.SignIn<Text> {
  members.identify_caller(request, database.members())
}

pub fn main() {
  system.private_file_modes()  // so that this machine's other users can't read what it saves
  host = settings.host("HOST") else "127.0.0.1"
  port = settings.port("PORT") else 8080
  zone = calendar.zone_from_settings()
  http_config = http.Config { max_body: 65_536, logged_params: ["id"], staff_role: officer_role }

  // Check the settings first, since opening the data may upgrade it, and that can't be undone.
  http_config.validate(host)
  with saved_state.Store = database.open(), settings.Given = settings.give(zone) {
    members.add_admin_from_env("OFFICER_NAME", "OFFICER_PASSWORD", database, role: officer_role)
    cores.each(config.core_count(port), _ => {
      http.serve(
        host,
        port,
        http_config,
        sign_in,
        http.coded_errors,
        add_routes,
        store: database.upkeep(),
      )
    })
  }
}
