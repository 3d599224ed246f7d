// The route that withdraws a request, and the limit on how much a partner may withdraw.
import error
import server/http { Request, Response }
import server/rate
import server/slots
import ./access { ForPartner }
import ./quota
import ./state { database }
import ./waits

// How many blocks a partner may withdraw. The store keeps a write's idempotency key and reply for a
// day, so without this a partner could fill its memory by asking and withdrawing again and again.
const withdrawals = rate.Rate { name: "withdrawals", n: 2 * quota.max_blocks, per: 24h }

pub fn add_routes(edit router: http.Router<Text>) {
  waits.add_write_route(edit router, "DELETE /partners/:partner/grants/:id", withdraw)
}

fn withdraw(who: ForPartner, request: Request, id: Str) -> Response {
  if access.is_operator(who.caller.role) { return delete_request(who, request, id) }
  one_at_a_time(who.partner, () => withdraw_within_limit(who, request, id))
}

// A partner's withdrawals take turns, so that none comes between another's check and its count.
fn one_at_a_time(partner: Str, withdrawal: fn() -> Response fails error.Error) -> Response {
  // The partner has a single slot. The wait for it needs no timeout of its own, since it gives up
  // if the request is canceled or reaches its route's time limit.
  slots.run_when_free(partner, max_slots: () => 1, timeout: forever, withdrawal)
    else fail error.unavailable("the partner's other withdrawals took too long")
}

// The count comes after the deletion, since this kind of limit can't give any back.
fn withdraw_within_limit(who: ForPartner, request: Request, id: Str) -> Response {
  claim rate.spend.calls.size <= 1
  claim before rate.spend {
    last delete_request returned response and not response.is_repeat
  }

  blocks = match database.state().grants.get((who.partner, id)) {
    some(grant) if grant.status is :pending => grant.blocks.size
    else => 0
  }

  if rate.remaining(withdrawals, who.partner).n < blocks {
    fail rate.over_limit_error(withdrawals, who.partner, blocks)
  }

  response = delete_request(who, request, id)
  if not response.is_repeat { _ = rate.spend(withdrawals, who.partner, blocks) }
  response
}

// A withdrawn request is deleted, so that they can't pile up.
fn delete_request(who: ForPartner, request: Request, id: Str) -> Response {
  key: (Text, Text) = (who.partner, id)
  database.write(request, who.caller, (state, _) => {
    _ = state.pending_grant(key)
    state.grants.remove(key)
    http.empty(204)
  })
}
