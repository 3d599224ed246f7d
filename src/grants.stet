// The routes by which partners ask for grants, and operators decide on them.
import error
import json { Json }
import server/http { Created, Reply, Request, Response }
import server/saved_state
import server/verbs { Verbs }
import ./access { ForPartner, Operator }
import ./blocks { Block }
import ./grant { Blocks, Decision, Grant, Move, Status }
import ./ids
import ./paging { Paging }
import ./quota
import ./state { State, database }
import ./waits

pub fn add_routes(edit router: http.Router<Text>) {
  waits.add_write_route(edit router, "POST /partners/:partner/grants", ask)
  router.read("GET /partners/:partner/grants", list)
  router.read("GET /partners/:partner/grants/:id", show)
  router.read("GET /requests", list_pending)
  waits.add_write_route(edit router, "POST /partners/:partner/grants/:id/reject", reject)
  waits.add_write_route(edit router, "POST /partners/:partner/grants/:id/approve", approve)
  waits.add_write_route(edit router, "POST /partners/:partner/grants/:id/end", end)
}

pub data GrantView is Json {
  id: Text,
  partner: Text,
  status: Status,
  blocks: List<Block>,
  requested_at: Moment,
  starts_at: Moment?,
  ends_at: Moment,
  replaces: Move?,
  decided_by: Text?,
  decided_at: Moment?,
}

data GrantPage is Json { grants: List<GrantView>, next: Text? }

pub fn view(key: (Text, Text), grant: Grant) -> GrantView {
  GrantView {
    id: key.1,
    partner: key.0,
    status: grant.status,
    blocks: grant.blocks,
    requested_at: grant.requested_at,
    starts_at: grant.starts_at,
    ends_at: grant.ends_at,
    replaces: grant.replaces,
    decided_by: grant.decision?.operator,
    decided_at: grant.decision?.at,
  }
}

data NewGrant is Json { blocks: Blocks, starts_at: Moment?, ends_at: Moment, replaces: Move? }

fn ask(who: ForPartner, request: Request, new: NewGrant) -> Response {
  if new.starts_at is some(start) {
    error.check(start < new.ends_at, "The start has to be before the end.", code: "bad_dates")
  }

  waits.for_partner_if_over_quota(who.partner)
  waits.write(
    request,
    who.caller,
    // The grant that a move names may just have started.
    goes_by: _ => if new.replaces is none { :nobody } else { :partner(who.partner) },
    check_first: (_, now) => {
      error.check(now < new.ends_at, "The end date has passed.", code: "already_ended")
    },
    (state, tx) => {
      replaced = if new.replaces is some(move) {
        state.live_grant((who.partner, move.grant), tx.now).blocks.size
      } else {
        0
      }

      quota.require_room(state, who.partner, new.blocks.size, replaced)
      key = ids.new_key(state.grants, who.partner, tx.now)
      grant = Grant {
        blocks: new.blocks,
        requested_at: tx.now,
        starts_at: new.starts_at,
        ends_at: new.ends_at,
        replaces: new.replaces,
        queue_place: tx.new_id(),
      }

      state.add_request(key, grant)
      Created(view(key, grant)).respond()
    },
  )
}

fn list(who: ForPartner, request: Request, paging: Paging) -> GrantPage {
  claim before saved_state.Database.read { waits.until_partner_is_current(who.partner) returned _ }

  waits.until_partner_is_current(who.partner)
  database.read(request, state => {
    page = state.grants.all().under(who.partner).reversed().page(paging.from, paging.limit, view)
    GrantPage { grants: page.items, next: page.next }
  })
}

fn show(who: ForPartner, request: Request, id: Str) -> GrantView {
  claim before saved_state.Database.read { waits.until_partner_is_current(who.partner) returned _ }

  waits.until_partner_is_current(who.partner)
  key: (Text, Text) = (who.partner, id)
  database.read(request, state => view(key, error.found(state.grants.get(key))))
}

fn list_pending(_: Operator, request: Request, paging: Paging) -> GrantPage {
  database.read(request, state => {
    page = state.grants.all_by(it => it.queue).page(paging.from, paging.limit, view)
    GrantPage { grants: page.items, next: page.next }
  })
}

fn reject(operator: Operator, request: Request, partner: Str, id: Str) -> Response {
  key: (Text, Text) = (partner, id)
  database.write(request, operator, (state, tx) => {
    decision = Decision { operator: tx.user_id, at: tx.now }
    grant = Grant { ..state.pending_grant(key), status: :rejected, decision }
    state.grants.put(key, grant)
    http.json_of(200, view(key, grant))
  })
}

fn approve(operator: Operator, request: Request, partner: Str, id: Str) -> Response {
  claim before saved_state.Database.write { waits.for_everyone() returned _ }

  key: (Text, Text) = (partner, id)
  waits.write_after_waiting(request, operator, (state, tx) => {
    grant = book(edit state, key, Decision { operator: tx.user_id, at: tx.now })
    http.json_of(200, view(key, grant))
  })
}

fn book(edit state: State, key: (Text, Text), decision: Decision) -> Grant {
  claim every partner: Text, id: Text {
    if succeeds and state.has_shortened(old state, partner, id) {
      state.has_open_successor(partner, id)
    }
  }

  claim if succeeds
      and (old state).is_valid()
      and (old state).has_no_clash()
      and (old state).is_settled(decision.at) {
    state.has_no_clash()
  }

  (asked, now) = (state.pending_grant(key), decision.at)
  if asked.ends_at <= now {
    fail error.conflict("The end date has passed.", code: "already_ended")
  }

  start = max(now, asked.starts_at else now)
  if asked.replaces is some(move) {
    state.refuse_excluded_move(key.0, move, asked.blocks, start, now)
  }

  grant = Grant { ..asked, status: if now < start { :scheduled } else { :live }, decision }
  state.save_grant(key, grant, now)
  if grant.status is :live { state.start_overlap(key.0, grant, now) }
  grant
}

fn end(who: ForPartner, request: Request, id: Str) -> Response {
  // A move that has just started can't be called off.
  waits.write(request, who.caller, goes_by: _ => :partner(who.partner), (state, tx) => {
    tx.allow_when_full()
    key: (Text, Text) = (who.partner, id)
    booked = match state.grants.get(key) {
      some(found) if found.status is :scheduled => found
      else => state.live_grant(key, tx.now)
    }

    grant = Grant { ..booked, status: :ended, ends_at: tx.now }
    state.save_grant(key, grant, tx.now)
    http.json_of(200, view(key, grant))
  })
}
