// The route by which a partner asks for a grant.
import error
import json { Json }
import server/http { Created, Reply, Request, Response }
import ./access { ForPartner }
import ./grant { Blocks, Grant, Move }
import ./grants { view }
import ./ids
import ./quota
import ./waits

pub fn add_routes(edit router: http.Router<Text>) {
  waits.add_write_route(edit router, "POST /partners/:partner/grants", ask)
}

data NewGrant is Json { blocks: Blocks, starts_at: Moment?, ends_at: Moment, replaces: Move? }

fn ask(who: ForPartner, request: Request, new: NewGrant) -> Response {
  if new.starts_at is some(start) {
    error.check(start < new.ends_at, "The start has to be before the end.", code: "bad_dates")
  }

  waits.for_partner_if_over_quota(who.partner)
  waits.write(
    request,
    who.caller,
    // The grant that a move names may just have started.
    goes_by: _ => if new.replaces is none { :nobody } else { :partner(who.partner) },
    check_first: (_, now) => {
      error.check(now < new.ends_at, "The end date has passed.", code: "already_ended")
    },
    (state, tx) => {
      replaced = if new.replaces is some(move) {
        state.live_grant((who.partner, move.grant), tx.now).blocks.size
      } else {
        0
      }

      quota.require_room(state, who.partner, new.blocks.size, replaced)
      key = ids.new_key(state.grants, who.partner, tx.now)
      grant = Grant {
        blocks: new.blocks,
        requested_at: tx.now,
        starts_at: new.starts_at,
        ends_at: new.ends_at,
        replaces: new.replaces,
        queue_place: tx.new_id(),
      }

      state.add_request(key, grant)
      Created(view(key, grant)).respond()
    },
  )
}
