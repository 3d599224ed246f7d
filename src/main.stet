// A service that grants partners temporary network access to a search feed, and compiles the list
// of address blocks that its gateways enforce. NOTES.md has the rules that must always hold.

import cores
import settings
import system
import server/config
import server/http
import server/saved_state
import ./access
import ./grants
import ./partners
import ./state { database }

fn add_routes(edit router: http.Router<Text>) {
  partners.add_routes(edit router)
  grants.add_routes(edit router)
  router.health("/healthz", () => true)
}

fn main() {
  system.private_file_modes()  // so that this machine's other users can't read what it saves
  host = settings.host("HOST") else "127.0.0.1"
  port = settings.port("PORT") else 8080
  tokens = access.Tokens.from_env()
  http_config = http.Config {
    max_body: 65_536,
    staff_role: access.operator_role,
    logged_params: ["partner", "id"],
  }

  // Check the settings first, since opening the data may upgrade it, and that can't be undone.
  http_config.validate(host)
  with saved_state.Store = database.open() {
    cores.each(config.core_count(port), _ => {
      http.serve(
        host,
        port,
        http_config,
        request => access.sign_in(tokens, request),
        http.coded_errors,
        add_routes,
        store: database.upkeep(),
      )
    })
  }
}
