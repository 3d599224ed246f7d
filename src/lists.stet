// The routes that read the compiled allowlist.
import addr
import error
import json { Json }
import server/http { Request }
import server/verbs { Verbs }
import ./access { ForPartner, Gateway, Operator }
import ./block_set { Changes }
import ./blocks { Address, Block }
import ./expiry
import ./state { database }

pub fn add_routes(edit router: http.Router<Text>) {
  router.read("GET /allowlist", whole_list)
  router.read("GET /allowlist/changes", changes)
  router.read("GET /partners/:partner/addresses", held_by_partner)
  router.read("GET /addresses/:address", holder)
}

data WholeList is Json { version: Text, blocks: List<Block> }

fn whole_list(_: Gateway, request: Request) -> WholeList {
  expiry.catch_up()
  database.read(request, state => {
    WholeList { version: state.history.latest(), blocks: state.allowlist.open.blocks() }
  })
}

data Since is http.Query { since: Text }
data ListChanges is Json { version: Text, added: List<Block>, removed: List<Block> }

fn changes(_: Gateway, request: Request, query: Since) -> ListChanges {
  expiry.catch_up()
  database.read(request, state => {
    Changes { added, removed } = state.history.changes_since(query.since) else fail error.conflict(
      "There's no such version. Fetch the whole list.",
      code: "unknown_version",
    )
    ListChanges { version: state.history.latest(), added, removed }
  })
}

data BlockList is Json { blocks: List<Block> }

fn held_by_partner(who: ForPartner, request: Request) -> BlockList {
  expiry.catch_up()
  database.read(request, state => BlockList { blocks: state.allowlist.held_by(who.partner) })
}

data Holder is Json { partner: Text, block: Block }

fn holder(_: Operator, request: Request, address: addr.Addr) -> Holder {
  expiry.catch_up()
  database.read(request, state => {
    (partner, block) = error.found(state.allowlist.find_holder(Address.of(address)))
    Holder { partner, block }
  })
}
