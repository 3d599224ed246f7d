// Starts grants and exclusions, and closes grants, at their dates. That's saved like any other
// change, so it stays done even if the clock is set back.
import error
import tasks
import server/http { Request, Response }
import server/jobs
import server/saved_state { Author, Edit, Tx }
import ./state { State, database }

const max_wait = 5s

pub fn add_jobs(edit router: http.Router<Text>) {
  router.background(
    () => jobs.when_due(database, state => state.grants.times(it => it.due), advance)
  )
  router.background(
    () => jobs.when_due(database, state => state.exclusions.times(it => it.due), advance)
  )
}

// All that's due goes in one change, so that no list has only a part of it.
fn advance(edit state: State, edit tx: Tx, _due: (Text, Text)) {
  tx.allow_when_full()
  state.advance(tx.now)
}

// Waits until the allowlist has every start and expiry that's due, or fails with 503. The
// job can run late, as after a restart, so call this before relying on the allowlist.
pub fn catch_up() {
  claim if succeeds {
    last Clock.now() returned time and last State.has_overdue(_, time) returned false
  }

  (now, started) = (Clock.now(), Clock.monotonic())
  while database.state().has_overdue(now) { pause(started) }
}

// The same for one partner's. A route that partners can call has to use this one, or its
// wait would tell them when another's grant starts or ends.
pub fn catch_up_for(partner: Str) {
  claim if succeeds {
    last Clock.now() returned time and last State.has_own_overdue(_, partner, time) returned false
  }

  (now, started) = (Clock.now(), Clock.monotonic())
  while database.state().has_own_overdue(partner, now) { pause(started) }
}

// The same, but also for what falls due during the wait.
pub fn keep_up_with(partner: Str) {
  claim if succeeds {
    last Clock.now() returned time and last State.has_own_overdue(_, partner, time) returned false
  }

  while database.state().has_own_overdue(partner, Clock.now()) { catch_up_for(partner) }
}

// Makes a route's change, and tries again for as long as `come_after_due` turns it back. It fails
// with 503 only if something stays overdue throughout `max_wait`.
pub fn write(request: Request, by: any Author, change: Edit<State, Response>) -> Response {
  var due_by = Clock.now(), started = Clock.monotonic()
  loop {
    return database.write(request, by, change) catch failure {
      if failure.code != overdue().code { fail failure }
      if not database.state().has_overdue(due_by) {
        due_by = Clock.now()
        started = Clock.monotonic()
      }

      pause(started)
      continue
    }
  }
}

// Call this in a `write`, before anything that depends on dates. It turns the change back while the
// job has anything to save. That can be any amount of work, which a refusal would throw away.
pub fn come_after_due(edit state: State, edit tx: Tx) {
  claim if succeeds {
    state.has_advanced(old state, tx.now) and state.is_settled(tx.now)
  }

  claim if succeeds and (old state).is_valid() { state.is_valid() }
  claim if succeeds and (old state).has_no_clash() { state.has_no_clash() }
  claim if succeeds { state.watches_what_reopened(old state, tx.now) }

  if state.has_overdue(Clock.now()) {
    tx.rollback()  // so that the request may write again
    fail overdue()
  }

  // After a small step back of the clock, a change's time is ahead of the job's.
  state.advance(tx.now)
}

// The same, but only if any of it is this partner's, so that others' bookings can't get in the way
// of a change that's just about this one.
pub fn come_after_due_for(edit state: State, edit tx: Tx, partner: Str) {
  claim if succeeds {
    identical(state, old state) or state.has_advanced(old state, tx.now)
  }

  claim every id: Text {
    if succeeds { not state.is_overdue((partner, id), tx.now) }
  }

  claim if succeeds and (old state).is_valid() { state.is_valid() }
  claim if succeeds and (old state).has_no_clash() { state.has_no_clash() }
  claim if succeeds { state.watches_what_reopened(old state, tx.now) }
  claim if not (old state).has_own_overdue(partner, tx.now) {
    succeeds and identical(state, old state)
  }

  if state.has_own_overdue(partner, tx.now) { come_after_due(edit state, edit tx) }
}

fn pause(started: MonotonicTime) {
  if Clock.monotonic() - started > max_wait or tasks.sleep(10ms) is not :woke { fail overdue() }
}

fn overdue() -> error.Error {
  error.unavailable("an expiry or a start is overdue", code: "expiry_overdue")
}
