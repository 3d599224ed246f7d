// A service that grants partners temporary network access to a search feed, and compiles the list
// of address blocks that its gateways enforce. NOTES.md has the rules that must always hold.

import cores
import error
import json
import settings
import system
import server/config
import server/http
import server/saved_state
import server/slots
import ./access
import ./decisions
import ./due_job
import ./exclusions
import ./grants
import ./lists
import ./partners
import ./requests
import ./rescheduling
import ./state { database }
import ./traffic
import ./withdrawals

fn add_routes(edit router: http.Router<Text>) {
  partners.add_routes(edit router)
  requests.add_routes(edit router)
  grants.add_routes(edit router)
  withdrawals.add_routes(edit router)
  decisions.add_routes(edit router)
  rescheduling.add_routes(edit router)
  exclusions.add_routes(edit router)
  lists.add_routes(edit router)
  traffic.add_routes(edit router)
  due_job.add_jobs(edit router)
  router.health("/healthz", () => true)
}

// An error that has values, such as the block that's taken, sends each as a field of its own.
fn error_response(request: http.Request, failure: error.Error) -> http.Response {
  (message, values) = failure.sentence() else return http.coded_errors(request, failure)
  var body = json.object().put("error", failure.code).put("message", message)
  for (name, value) in values { body = body.put(name, value) }
  http.json(failure.status, body.finish())
}

fn main() {
  system.private_file_modes()  // so that this machine's other users can't read what it saves
  host = settings.host("HOST") else "127.0.0.1"
  port = settings.port("PORT") else 8080
  tokens = access.Tokens.from_env()
  http_config = http.Config {
    max_body: 65_536,
    staff_role: access.operator_role,
    max_background_slice: 60s,  // for all that's due at once
    logged_params: ["partner", "id"],
  }

  // Check the settings first, since opening the data may upgrade it, and that can't be undone.
  http_config.validate(host)

  // All that's due is one change, which would be refused forever if it were over a limit.
  store_options = saved_state.Options { max_change_bytes: system.no_limit }
  with saved_state.Store = database.open(store_options), slots.Slots = slots.SlotTable.new() {
    cores.each(config.core_count(port), _ => {
      http.serve(
        host,
        port,
        http_config,
        request => access.sign_in(tokens, request),
        error_response,
        add_routes,
        store: database.upkeep(),
      )
    })
  }
}
