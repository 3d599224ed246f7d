// The routes that show a partner's grants, and end one.
import error
import json { Json }
import server/http { Request, Response }
import server/saved_state
import server/verbs { Verbs }
import ./access { ForPartner }
import ./blocks { Block }
import ./grant { Grant, Move, Status }
import ./paging { Paging }
import ./state { database }
import ./waits

pub fn add_routes(edit router: http.Router<Text>) {
  router.read("GET /partners/:partner/grants", list)
  router.read("GET /partners/:partner/grants/:id", show)
  waits.add_write_route(edit router, "POST /partners/:partner/grants/:id/end", end)
}

pub data GrantView is Json {
  id: Text,
  partner: Text,
  status: Status,
  blocks: List<Block>,
  requested_at: Moment,
  starts_at: Moment?,
  ends_at: Moment,
  replaces: Move?,
  decided_by: Text?,
  decided_at: Moment?,
}

pub data GrantPage is Json { grants: List<GrantView>, next: Text? }

pub fn view(key: (Text, Text), grant: Grant) -> GrantView {
  GrantView {
    id: key.1,
    partner: key.0,
    status: grant.status,
    blocks: grant.blocks,
    requested_at: grant.requested_at,
    starts_at: grant.starts_at,
    ends_at: grant.ends_at,
    replaces: grant.replaces,
    decided_by: grant.decision?.operator,
    decided_at: grant.decision?.at,
  }
}

fn list(who: ForPartner, request: Request, paging: Paging) -> GrantPage {
  claim before saved_state.Database.read { waits.until_partner_is_current(who.partner) returned _ }

  waits.until_partner_is_current(who.partner)
  database.read(request, state => {
    page = state.grants.all().under(who.partner).reversed().page(paging.from, paging.limit, view)
    GrantPage { grants: page.items, next: page.next }
  })
}

fn show(who: ForPartner, request: Request, id: Str) -> GrantView {
  claim before saved_state.Database.read { waits.until_partner_is_current(who.partner) returned _ }

  waits.until_partner_is_current(who.partner)
  key: (Text, Text) = (who.partner, id)
  database.read(request, state => view(key, error.found(state.grants.get(key))))
}

fn end(who: ForPartner, request: Request, id: Str) -> Response {
  // A move that has just started can't be called off.
  waits.write(request, who.caller, goes_by: _ => :partner(who.partner), (state, tx) => {
    tx.allow_when_full()
    key: (Text, Text) = (who.partner, id)
    booked = match state.grants.get(key) {
      some(found) if found.status is :scheduled => found
      else => state.live_grant(key, tx.now)
    }

    grant = Grant { ..booked, status: :ended, ends_at: tx.now }
    state.save_grant(key, grant, tx.now)
    http.json_of(200, view(key, grant))
  })
}
