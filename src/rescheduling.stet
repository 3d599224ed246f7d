// The route that gives a scheduled grant a new start.
import error
import json { Json }
import server/http { Request, Response }
import server/rules
import ./access { ForPartner }
import ./grant { Grant }
import ./grants { view }
import ./state { State }
import ./waits

pub fn add_routes(edit router: http.Router<Text>) {
  waits.add_write_route(edit router, "POST /partners/:partner/grants/:id/reschedule", reschedule)
}

data NewStart is Json { starts_at: Moment }

fn reschedule(who: ForPartner, request: Request, id: Str, new: NewStart) -> Response {
  key: (Text, Text) = (who.partner, id)
  (caller, by_operator) = (rules.caller(who.caller), access.is_operator(who.caller.role))

  // A partner may do this any number of times, so keeping its replies would let it fill the memory.
  author = if by_operator { caller } else { caller.ignore_idempotency_key() }
  waits.write(
    request,
    author,
    goes_by: state => dates_to_go_by(state, key, by_operator),
    check_first: (state, now) => require_dates_allow(state, key, new.starts_at, now),
    (state, tx) => {
      grant = if by_operator {
        reschedule_as_operator(edit state, key, new.starts_at, tx.now)
      } else {
        reschedule_as_partner(edit state, key, new.starts_at, tx.now)
      }

      http.json_of(200, view(key, grant))
    },
  )
}

spec fn dates_allow(state: State, key: (Text, Text), start: Moment, now: Moment) -> Bool {
  state.grants.row(key) is some(row)
    and row.status is :scheduled
    and now < row.start()
    and now < start < row.ends_at
}

// Makes the refusals that go by the grant's own dates, and so needn't wait.
fn require_dates_allow(state: State, key: (Text, Text), start: Moment, now: Moment) {
  claim succeeds == dates_allow(state, key, start, now)

  grant = error.found(state.grants.get(key))
  if not grant.is_scheduled(now) {
    fail error.conflict("The grant isn't scheduled.", code: "not_scheduled")
  }

  error.check(
    now < start < grant.ends_at,
    "The start has to be after now, and before the end.",
    code: "bad_dates",
  )
}

fn dates_to_go_by(state: State, key: (Text, Text), by_operator: Bool) -> waits.Dates {
  if by_operator { return :everyone }  // A grant that was in the way may just have ended.

  // Another move may just have closed the grant that this one replaces.
  if state.grants.get(key)?.replaces is none { :nobody } else { :partner(key.0) }
}

spec fn may_reschedule(state: State, key: (Text, Text), start: Moment, now: Moment) -> Bool {
  row = state.grants.row(key) else return false
  is_all_excluded = row.replaces is some(move)
    and state.grants.row((key.0, move.grant)) is some(replaced)
    and replaced.status is :live
    and now < replaced.ends_at
    and state.is_all_excluded(key.0, row.blocks, start)
  dates_allow(state, key, start, now) and not is_all_excluded
}

fn reschedule_as_operator(
  edit state: State,
  key: (Text, Text),
  start: Moment,
  now: Moment,
) -> Grant {
  proved require dates_allow(state, key, start, now)
  claim if may_reschedule(old state, key, start, now) {
    state.has_rescheduled(old state, key, start)
  } else {
    fails
  }

  claim if (old state).is_valid()
      and (old state).is_settled(now)
      and may_reschedule(old state, key, start, now) {
    fails == state.has_rival_from(key.0, now)
  }

  claim if succeeds and (old state).is_valid() { state.is_valid() }
  claim if succeeds
      and (old state).is_valid()
      and (old state).has_no_clash()
      and (old state).is_settled(now) {
    state.has_no_clash()
  }

  grant = Grant { ..grant_to_reschedule(state, key, start, now), starts_at: start }
  state.save_grant(key, grant, now)
  grant
}

// A partner can only give dates up, so there's no clash to look for.
fn reschedule_as_partner(
  edit state: State,
  key: (Text, Text),
  start: Moment,
  now: Moment,
) -> Grant {
  proved require dates_allow(state, key, start, now)

  // Whether it's refused goes by the partner's own grants and exclusions alone.
  claim succeeds
    == (may_reschedule(old state, key, start, now)
      and (old state).grants.row(key) is some(row)
      and row.start() <= start)
  claim if succeeds { state.has_rescheduled(old state, key, start) }

  // It gives nobody an address for a moment that they didn't already have it for.
  claim state.books_no_more_than(old state)
  claim if (old state).is_valid() { state.is_valid() }

  booked = grant_to_reschedule(state, key, start, now)
  if start < booked.start() {
    fail error.conflict("Only an operator can make a start earlier.", code: "needs_operator")
  }

  grant = Grant { ..booked, starts_at: start }
  state.grants.put(key, grant)
  grant
}

// Returns the grant as it stands, unless it's a move that would be all cut out at this start.
fn grant_to_reschedule(state: State, key: (Text, Text), start: Moment, now: Moment) -> Grant {
  proved require dates_allow(state, key, start, now)
  claim succeeds == may_reschedule(state, key, start, now)
  claim if succeeds { state.grants.row(key) == some(result) }

  grant = state.grants.get(key) else panic("`require_dates_allow` has found the grant")
  if grant.replaces is some(move) {
    state.refuse_excluded_move(key.0, move, grant.blocks, start, now)
  }

  grant
}
