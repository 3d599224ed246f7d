// The routes for the traffic that gateways report.
import addr
import json { Json }
import server/http { Request, Response }
import server/jobs
import server/verbs { Verbs }
import ./access { Gateway }
import ./blocks { Address }
import ./state { database }

pub fn add_routes(edit router: http.Router<Text>) {
  router.write("POST /traffic", report)
  router.background(() => forget_old_traffic())
}

fn forget_old_traffic() {
  jobs.when_due(
    database,
    state => state.sightings.times_to_forget(),
    (state, tx, key) => state.sightings.forget(key, tx.now),
  )
}

type Addresses = List<addr.Addr> where it.size <= 1_000, "must have at most 1,000 addresses"

data Report is Json { addresses: Addresses }
data Receipt is Json { recorded: Int, ignored: Int }

// An address that nobody holds is ignored, since a gateway's list can be a little behind.
fn report(gateway: Gateway, request: Request, sent: Report) -> Response {
  database.write(request, gateway.caller, (state, tx) => {
    var recorded = 0
    for ip in sent.addresses {
      address = Address.of(ip)
      (partner, held) = state.allowlist.find_holder(address) else continue
      state.sightings.record(partner, address, held, tx.now)
      recorded += 1
    }

    http.json_of(200, Receipt { recorded, ignored: sent.addresses.size - recorded })
  })
}
