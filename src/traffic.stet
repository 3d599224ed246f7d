// The routes for the traffic that gateways report, and the suggestions that come from it.
import addr
import json { Json }
import server/http { Request, Response }
import server/jobs
import server/verbs { Verbs }
import ./access { ForPartner, Gateway }
import ./block_set { BlockSet }
import ./blocks { Address, Block }
import ./state { database }
import ./suggestion

// How long a grant has to be live before it gets a suggestion, so that a weekly job is seen.
const min_observation = 168h

pub fn add_routes(edit router: http.Router<Text>) {
  router.write("POST /traffic", report)
  router.read("GET /partners/:partner/grants/:id/suggestion", suggest)
  router.background(() => forget_old_traffic())
}

fn forget_old_traffic() {
  jobs.when_due(
    database,
    state => state.sightings.times_to_forget(),
    (state, tx, key) => state.sightings.forget(key, tx.now),
  )
}

type Addresses = List<addr.Addr> where it.size <= 1_000, "must have at most 1,000 addresses"

data Report is Json { addresses: Addresses }
data Receipt is Json { recorded: Int, ignored: Int }

fn report(gateway: Gateway, request: Request, sent: Report) -> Response {
  addresses = sent.addresses.map(ip => Address.of(ip))
  database.write(request, gateway.caller, (state, tx) => {
    recorded = state.sightings.record_all(state.allowlist, addresses, tx.now)
    http.json_of(200, Receipt { recorded, ignored: addresses.size - recorded })
  })
}

type Verdict = too_early | no_traffic | already_tight | tighter
data Suggestion is Json { verdict: Verdict, blocks: List<Block>? = none }

fn suggest(who: ForPartner, request: Request, id: Str) -> Suggestion {
  now = Clock.now()
  database.read(request, state => {
    grant = state.live_grant((who.partner, id), now)
    approval = grant.decision else panic("a live grant was approved")
    if now - approval.at < min_observation { return Suggestion { verdict: :too_early } }

    held = BlockSet.of(grant.blocks, state.excluded_from(who.partner)).blocks()
    blocks = suggestion.tighten(held, state.sightings.used_by(who.partner))
    if blocks.is_empty() { return Suggestion { verdict: :no_traffic } }
    Suggestion { verdict: if blocks == held { :already_tight } else { :tighter }, blocks }
  })
}
