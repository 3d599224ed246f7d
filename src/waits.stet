// How a route waits for the job in due_job.stet, which can run late, as after a restart or on a
// full disk. A start or an expiry is overdue from its date until that job has saved it.
//
// A route waits for just the dates that its answer goes by. A partner's call never waits for
// everyone's, since that would tell it when another's grant starts or ends.
//
//   If a route                                             it calls
//   reads the list, or who holds an address                for_everyone
//   reads one partner's addresses                          for_partner
//   shows a grant's status, which is never out of date     until_partner_is_current
//   makes a suggestion, which can tell an expiry itself    for_partner_if_starting
//   counts a request against the quota                     for_partner_if_over_quota
//   approves or lifts, where any grant may be in the way   write_after_waiting
//   reports traffic, or reschedules for an operator        write, with :everyone
//   ends a grant, cuts, or asks for or puts off a move     write, with :partner
//
// Other routes go by no dates, and use the database directly. But every route that writes is added
// by `add_write_route`, so that it can't keep the job from saving.
import error
import tasks
import server/http { Request, Response }
import server/saved_state { Author, Edit, Tx }
import server/verbs { Verbs }
import ./quota
import ./state { State, database }

const max_wait = 5s

// Waits until all that was due when it began has been saved, or fails with 503.
pub fn for_everyone() {
  claim if succeeds {
    last Clock.now() returned time and last State.has_overdue(_, time) returned false
  }

  (now, started) = (Clock.now(), Clock.monotonic())
  while database.state().has_overdue(now) { pause(started) }
}

// The same for one partner's dates.
pub fn for_partner(partner: Str) {
  claim if succeeds {
    last Clock.now() returned time and last State.has_own_overdue(_, partner, time) returned false
  }

  (now, started) = (Clock.now(), Clock.monotonic())
  while database.state().has_own_overdue(partner, now) { pause(started) }
}

// The same, but also for what falls due during the wait.
pub fn until_partner_is_current(partner: Str) {
  claim if succeeds {
    last Clock.now() returned time and last State.has_own_overdue(_, partner, time) returned false
  }

  while database.state().has_own_overdue(partner, Clock.now()) { for_partner(partner) }
}

// An overdue expiry alone needs no wait here, since `Grant.is_live` goes by the end date.
pub fn for_partner_if_starting(partner: Str) {
  if database.state().has_own_overdue_start(partner, Clock.now()) { for_partner(partner) }
}

// The partner may be over its quota only by a grant whose overlap has just ended.
pub fn for_partner_if_over_quota(partner: Str) {
  if quota.used_by(database.state(), partner) > quota.max_blocks { for_partner(partner) }
}

// Under the default limit, a write that has waited ten seconds goes ahead of the change that's
// running, and the store drops that one. With a limit of its own it keeps waiting, as
// slow/renewals.py checks. Nor is its change stopped after a second of CPU time.
const waits_its_turn = http.Options { time_limit: 1h }

pub fn add_write_route<W: verbs.Caller<Text>, A: record of http.Input, R: http.Reply>(
  edit router: http.Router<Text>,
  route: verbs.Route<http.Writes, Text, W, A, R>,
  handler: concurrent fn(W, ..A) -> R fails error.Error,
) {
  from handler

  router.with(waits_its_turn, group => group.write(route, handler))
}

// Whose starts and expiries a change has to come after.
pub type Dates = nobody | partner(Text) | everyone

// Makes a route's change, once nothing that it `goes_by` is overdue. `check_first` makes any
// refusals that needn't wait. This fails with 503 only if something stays overdue throughout
// `max_wait`, so it outlasts a run of dates that are each saved in time.
//
// The proofs of `State.rules` need to see each route's wait, so this is inline, and `goes_by` is a
// function.
pub inline fn write(
  request: Request,
  by: any Author,
  goes_by: pure fn(State) -> Dates,
  check_first: pure fn(State, Moment) fails error.Error = no_check,
  change: Edit<State, Response>,
) -> Response {
  var due_by = Clock.now(), started = Clock.monotonic()
  loop {
    return database.write(request, by, (state, tx) => {
      check_first(state, tx.now)
      match goes_by(state) {
        :nobody => {}
        :partner(partner) => require_none_overdue_for(edit state, edit tx, partner)
        :everyone => require_none_overdue(edit state, edit tx)
      }

      change(edit state, edit tx)
    }) catch failure {
      // A change can't wait, since the job's is queued behind it. So it fails, and is tried again.
      if failure.code != overdue().code { fail failure }
      if not database.state().has_overdue(due_by) {
        due_by = Clock.now()
        started = Clock.monotonic()
      }

      pause(started)
      continue
    }
  }
}

pub fn no_check(_state: State, _now: Moment) {}

// Waits as a read of the list does, and then writes by everyone's dates, since more may have come
// due. So while the job is slow this gets 503, where `write` alone would wait its turn.
pub inline fn write_after_waiting(
  request: Request,
  by: any Author,
  change: Edit<State, Response>,
) -> Response {
  for_everyone()
  write(request, by, goes_by: _ => :everyone, change)
}

// Turns a change back while the job has anything to save. That can be any amount of work, which a
// refusal would throw away, so the change doesn't do it itself.
fn require_none_overdue(edit state: State, edit tx: Tx) {
  claim if succeeds {
    state.has_advanced(old state, tx.now) and state.is_settled(tx.now)
  }

  claim if succeeds and (old state).is_valid() { state.is_valid() }
  claim if succeeds and (old state).has_no_clash() { state.has_no_clash() }
  claim if succeeds { state.watches_what_reopened(old state, tx.now) }

  if state.has_overdue(Clock.now()) {
    tx.rollback()  // so that the request may write again
    fail overdue()
  }

  // After a small step back of the clock, a change's time is ahead of the job's.
  state.advance(tx.now)
}

// The same, but only if any of it is this partner's, so that others' bookings can't get in the way
// of a change that's just about this one.
fn require_none_overdue_for(edit state: State, edit tx: Tx, partner: Str) {
  claim if succeeds {
    identical(state, old state) or state.has_advanced(old state, tx.now)
  }

  claim every id: Text {
    if succeeds { not state.is_overdue((partner, id), tx.now) }
  }

  claim if succeeds and (old state).is_valid() { state.is_valid() }
  claim if succeeds and (old state).has_no_clash() { state.has_no_clash() }
  claim if succeeds { state.watches_what_reopened(old state, tx.now) }
  claim if not (old state).has_own_overdue(partner, tx.now) {
    succeeds and identical(state, old state)
  }

  if state.has_own_overdue(partner, tx.now) { require_none_overdue(edit state, edit tx) }
}

fn pause(started: MonotonicTime) {
  if Clock.monotonic() - started > max_wait or tasks.sleep(10ms) is not :woke { fail overdue() }
}

fn overdue() -> error.Error {
  error.unavailable("an expiry or a start is overdue", code: "expiry_overdue")
}
