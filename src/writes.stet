// Adds the routes that write, so that no caller can keep what's due from being saved.
import error
import server/http
import server/verbs { Verbs }

// Under the default limit, a write that has waited ten seconds goes ahead of the change that's
// running, and the store drops that one. With a limit of its own it keeps waiting, as
// slow/renewals.py checks. Nor is its change stopped after a second of CPU time.
const waits_its_turn = http.Options { time_limit: 1h }

pub fn add_route<W: verbs.Caller<Text>, A: record of http.Input, R: http.Reply>(
  edit router: http.Router<Text>,
  route: verbs.Route<http.Writes, Text, W, A, R>,
  handler: concurrent fn(W, ..A) -> R fails error.Error,
) {
  from handler

  router.with(waits_its_turn, group => group.write(route, handler))
}
