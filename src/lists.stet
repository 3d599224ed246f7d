// The routes that read the compiled allowlist.
import addr
import error
import json { Json }
import server/http { Request }
import server/verbs { Verbs }
import ./access { ForPartner, Gateway, Operator }
import ./blocks { Address, Block }
import ./expiry
import ./state { database }

pub fn add_routes(edit router: http.Router<Text>) {
  router.read("GET /allowlist", whole_list)
  router.read("GET /partners/:partner/addresses", held_by_partner)
  router.read("GET /addresses/:address", holder)
}

data BlockList is Json { blocks: List<Block> }

fn whole_list(_: Gateway, request: Request) -> BlockList {
  expiry.catch_up()
  database.read(request, state => BlockList { blocks: state.allowlist.open.blocks() })
}

fn held_by_partner(who: ForPartner, request: Request) -> BlockList {
  expiry.catch_up()
  database.read(request, state => BlockList { blocks: state.allowlist.held_by(who.partner) })
}

data Holder is Json { partner: Text, block: Block }

fn holder(_: Operator, request: Request, address: addr.Addr) -> Holder {
  expiry.catch_up()
  database.read(request, state => {
    (partner, block) = error.found(state.allowlist.find_holder(Address.of(address)))
    Holder { partner, block }
  })
}
