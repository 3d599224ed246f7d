// Starts grants and exclusions, and closes grants, at their dates. That's saved like any other
// change, so it stays done even if the clock is set back.
import error
import tasks
import server/http
import server/jobs
import server/saved_state { Tx }
import ./state { State, database }

const max_wait = 5s

pub fn add_jobs(edit router: http.Router<Text>) {
  router.background(
    () => jobs.when_due(database, state => state.grants.times(it => it.due), advance)
  )
  router.background(
    () => jobs.when_due(database, state => state.exclusions.times(it => it.due), advance)
  )
}

// All that's due goes in one change, so that no list has only a part of it.
fn advance(edit state: State, edit tx: Tx, _due: (Text, Text)) {
  tx.allow_when_full()
  state.advance(tx.now)
}

// Waits until the allowlist has every start and expiry that's due, or fails with 503. The
// job can run late, as after a restart, so call this before relying on the allowlist.
pub fn catch_up() {
  claim if succeeds {
    last Clock.now() returned time and last State.has_overdue(_, time) returned false
  }

  (now, started) = (Clock.now(), Clock.monotonic())
  while database.state().has_overdue(now) { pause(started) }
}

// The same for one partner's. A route that partners can call has to use this one, or its
// wait would tell them when another's grant starts or ends.
pub fn catch_up_for(partner: Str) {
  claim if succeeds {
    last Clock.now() returned time and last State.has_own_overdue(_, partner, time) returned false
  }

  (now, started) = (Clock.now(), Clock.monotonic())
  while database.state().has_own_overdue(partner, now) { pause(started) }
}

fn pause(started: MonotonicTime) {
  if Clock.monotonic() - started > max_wait or tasks.sleep(10ms) is not :woke {
    fail error.unavailable("an expiry or a start is overdue", code: "expiry_overdue")
  }
}
