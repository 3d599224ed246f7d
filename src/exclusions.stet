// The routes by which operators cut a range out from a partner, and give it back.
import error
import json { Json }
import server/http { Created, Reply, Request, Response }
import server/saved_state
import server/verbs { Verbs }
import ./access { ForPartner, Operator }
import ./blocks { Block }
import ./exclusion { Exclusion }
import ./ids
import ./paging { Paging }
import ./state { State, database }
import ./waits

// For each partner. One exclusion can break an IPv6 block into about a hundred, and this keeps the
// time to compile a partner short, since other writes wait for that.
const max_exclusions = 250

pub fn add_routes(edit router: http.Router<Text>) {
  waits.add_write_route(edit router, "POST /partners/:partner/exclusions", add)
  router.read("GET /partners/:partner/exclusions", list)
  waits.add_write_route(edit router, "DELETE /partners/:partner/exclusions/:id", lift)
}

type Reason = Text where it.char_count() <= 500

data NewExclusion is Json { block: Block, reason: Reason = "", starts_at: Moment? }

data ExclusionView is Json {
  id: Text,
  block: Block,
  reason: Text,
  added_by: Text,
  added_at: Moment,
  starts_at: Moment?,
}

data ExclusionPage is Json { exclusions: List<ExclusionView>, next: Text? }

fn view(key: (Text, Text), exclusion: Exclusion) -> ExclusionView {
  Exclusion { block, reason, added_by, added_at, starts_at, is_scheduled: _ } = exclusion
  ExclusionView { id: key.1, block, reason, added_by, added_at, starts_at }
}

fn add(operator: Operator, request: Request, partner: Str, new: NewExclusion) -> Response {
  waits.write(
    request,
    operator,
    // A move that has just started doesn't go by this exclusion.
    goes_by: _ => :partner(partner),
    check_first: (state, _) => require_room(state, partner),
    (state, tx) => {
      key = ids.new_key(state.exclusions, partner, tx.now)
      exclusion = Exclusion {
        block: new.block,
        reason: new.reason,
        added_by: tx.user_id,
        added_at: tx.now,
        starts_at: new.starts_at,
        is_scheduled: new.starts_at is some(start) and tx.now < start,
      }

      state.cut_out(key, exclusion, tx.now)
      Created(view(key, exclusion)).respond()
    },
  )
}

fn require_room(state: State, partner: Str) {
  state.require_partner(partner)
  if state.exclusions.count_under(partner) >= max_exclusions {
    fail error.conflict(
      "A partner can have at most {max_exclusions} exclusions.",
      code: "too_many_exclusions",
    )
  }
}

fn list(who: ForPartner, request: Request, paging: Paging) -> ExclusionPage {
  database.read(request, state => {
    page = state.exclusions.all().under(who.partner).page(paging.from, paging.limit, view)
    ExclusionPage { exclusions: page.items, next: page.next }
  })
}

fn lift(operator: Operator, request: Request, partner: Str, id: Str) -> Response {
  claim before saved_state.Database.write { waits.for_everyone() returned _ }

  waits.write_after_waiting(request, operator, (state, tx) => {
    if not state.exclusions.has((partner, id)) { fail error.not_found() }
    state.lift((partner, id), tx.now)
    http.empty(204)
  })
}
