// The routes by which operators see the pending requests, and decide on them.
import error
import server/http { Request, Response }
import server/saved_state
import server/verbs { Verbs }
import ./access { Operator }
import ./grant { Decision, Grant }
import ./grants { GrantPage, view }
import ./paging { Paging }
import ./state { State, database }
import ./waits

pub fn add_routes(edit router: http.Router<Text>) {
  router.read("GET /requests", list_pending)
  waits.add_write_route(edit router, "POST /partners/:partner/grants/:id/reject", reject)
  waits.add_write_route(edit router, "POST /partners/:partner/grants/:id/approve", approve)
}

fn list_pending(_: Operator, request: Request, paging: Paging) -> GrantPage {
  database.read(request, state => {
    page = state.grants.all_by(it => it.queue).page(paging.from, paging.limit, view)
    GrantPage { grants: page.items, next: page.next }
  })
}

fn reject(operator: Operator, request: Request, partner: Str, id: Str) -> Response {
  key: (Text, Text) = (partner, id)
  database.write(request, operator, (state, tx) => {
    decision = Decision { operator: tx.user_id, at: tx.now }
    grant = Grant { ..state.pending_grant(key), status: :rejected, decision }
    state.grants.put(key, grant)
    http.json_of(200, view(key, grant))
  })
}

fn approve(operator: Operator, request: Request, partner: Str, id: Str) -> Response {
  claim before saved_state.Database.write { waits.for_everyone() returned _ }

  key: (Text, Text) = (partner, id)
  waits.write_after_waiting(request, operator, (state, tx) => {
    grant = save_approval(edit state, key, Decision { operator: tx.user_id, at: tx.now })
    http.json_of(200, view(key, grant))
  })
}

fn save_approval(edit state: State, key: (Text, Text), decision: Decision) -> Grant {
  claim every partner: Text, id: Text {
    if succeeds and state.has_shortened(old state, partner, id) {
      state.has_open_successor(partner, id)
    }
  }

  claim if succeeds
      and (old state).is_valid()
      and (old state).has_no_clash()
      and (old state).is_settled(decision.at) {
    state.has_no_clash()
  }

  (asked, now) = (state.pending_grant(key), decision.at)
  if asked.ends_at <= now {
    fail error.conflict("The end date has passed.", code: "already_ended")
  }

  start = max(now, asked.starts_at else now)
  if asked.replaces is some(move) {
    state.refuse_excluded_move(key.0, move, asked.blocks, start, now)
  }

  grant = Grant { ..asked, status: if now < start { :scheduled } else { :live }, decision }
  state.save_grant(key, grant, now)
  if grant.status is :live { state.start_overlap(key.0, grant, now) }
  grant
}
