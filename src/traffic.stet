// The routes for the traffic that gateways report, and the suggestions that come from it.
import addr
import json { Json }
import server/http { Request, Response }
import server/jobs
import server/verbs { Verbs }
import ./access { ForPartner, Gateway }
import ./block_set { BlockSet }
import ./blocks { Address, Block, covers }
import ./grant { Blocks }
import ./state { State, database }
import ./suggestion
import ./waits

// How long a grant has to be live before it gets a suggestion, so that a weekly job is seen.
const min_observation = 168h

pub fn add_routes(edit router: http.Router<Text>) {
  waits.add_write_route(edit router, "POST /traffic", report)
  router.read("GET /partners/:partner/grants/:id/suggestion", suggest)
  router.background(() => forget_old_traffic())
}

fn forget_old_traffic() {
  jobs.when_due(
    database,
    state => state.sightings.times_to_forget(),
    (state, tx, key) => state.sightings.forget(key, tx.now),
  )
}

type Addresses = List<addr.Addr> where it.size <= 1_000, "must have at most 1,000 addresses"

data Report is Json { addresses: Addresses }
data Receipt is Json { recorded: Int, ignored: Int }

fn report(gateway: Gateway, request: Request, sent: Report) -> Response {
  addresses = sent.addresses.map(ip => Address.of(ip))

  // An address may just have changed hands.
  waits.write(request, gateway.caller, goes_by: _ => :everyone, (state, tx) => {
    recorded = state.sightings.record_all(state.allowlist, addresses, tx.now)
    http.json_of(200, Receipt { recorded, ignored: addresses.size - recorded })
  })
}

type Verdict = too_early | no_traffic | already_tight | too_much_traffic | tighter | too_many_blocks
data Suggestion is Json { verdict: Verdict, blocks: List<Block>? = none }

fn suggest(who: ForPartner, request: Request, id: Str) -> Suggestion {
  waits.for_partner_if_starting(who.partner)
  now = Clock.now()
  database.read(request, state => suggestion_for(state, who.partner, id, now))
}

fn suggestion_for(state: State, partner: Str, id: Str, now: Moment) -> Suggestion {
  claim succeeds
    == (state.grants.row((partner, id)) is some(grant)
      and grant.status is :live
      and now < grant.ends_at)
  claim if succeeds
      and state.grants.row((partner, id)) is some(grant)
      and grant.watched_since() is some(start) {
    (result.verdict is :too_early) == (now - start < 24h * 7)
  }

  // It keeps each of the grant's addresses that the partner was seen using, so `no_traffic` means
  // that there are none.
  claim every address: Address {
    if succeeds
        and result.verdict is not :too_early
        and state.opens(partner, id, address)
        and state.sightings.has(partner, address) {
      result.verdict is not :no_traffic
        and result.blocks is some(blocks)
        and covers(blocks, address)
    }
  }

  // It adds nothing to the grant, and reopens nothing that was cut out.
  claim every address: Address {
    if succeeds and result.blocks is some(blocks) and covers(blocks, address) {
      state.opens(partner, id, address)
    }
  }

  // A grant is never called tight on the strength of traffic that's only presumed.
  spec is_presumed = any address: Address {
    state.opens(partner, id, address) and state.sightings.presumes(partner, address)
  }

  claim if succeeds and result.verdict is :already_tight { not is_presumed }
  claim if succeeds and result.verdict is :too_much_traffic { is_presumed }

  // What a partner is told to change to fits in a request.
  claim if succeeds and result.verdict is :tighter {
    result.blocks is some(blocks) and Blocks.of(blocks) is not none
  }

  grant = state.live_grant((partner, id), now)
  start = grant.watched_since() else panic("a live grant was approved")
  if now - start < min_observation { return Suggestion { verdict: :too_early } }

  open = BlockSet.of(grant.blocks, state.excluded_from(partner))
  held = open.blocks()
  blocks = suggestion.tighten(held, state.sightings.used_by(partner))
  if blocks.is_empty() { return Suggestion { verdict: :no_traffic } }
  if blocks == held {
    presumed = open.find_any_overlap(state.sightings.presumed_for(partner))
    verdict: Verdict = if presumed is none { :already_tight } else { :too_much_traffic }
    return Suggestion { verdict, blocks }
  }

  if not suggestion.fits_a_request(blocks) {
    return Suggestion { verdict: :too_many_blocks, blocks }
  }

  Suggestion { verdict: :tighter, blocks }
}
