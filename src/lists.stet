// The routes that read the compiled allowlist.
import addr
import error
import json { Json }
import server/http { Request }
import server/verbs { Verbs }
import ./access { ForPartner, Gateway, Operator }
import ./block_set { Changes }
import ./blocks { Address, Block }
import ./state { State, database }
import ./waits

pub fn add_routes(edit router: http.Router<Text>) {
  router.read("GET /allowlist", whole_list)
  router.read("GET /allowlist/changes", changes)
  router.read("GET /partners/:partner/addresses", held_by_partner)
  router.read("GET /addresses/:address", holder)
}

data WholeList is Json { version: Text, blocks: List<Block> }

fn whole_list(_: Gateway, request: Request) -> WholeList {
  waits.for_everyone()
  database.read(request, state => whole_list_in(state))
}

fn whole_list_in(state: State) -> WholeList {
  WholeList { version: state.history.latest(), blocks: state.allowlist.open.blocks() }
}

data Since is http.Query { since: Text }
data ListChanges is Json { version: Text, added: List<Block>, removed: List<Block> }

fn changes(_: Gateway, request: Request, query: Since) -> ListChanges {
  waits.for_everyone()
  database.read(request, state => {
    changes_in(state, query.since) else fail error.conflict(
      "There's no such version. Fetch the whole list.",
      code: "unknown_version",
    )
  })
}

fn changes_in(state: State, since: Str) -> ListChanges? {
  Changes { added, removed } = try state.history.changes_since(since)
  ListChanges { version: state.history.latest(), added, removed }
}

// A gateway has the list from `then`, and asks for the changes `now`. It isn't refused, and once it
// applies them it has just what it would get by fetching the whole list. `State.rules` proves what
// this requires. Nothing calls it.
pub fn gateway_catches_up(then: State, now: State) -> ProofOnly<Bool> {
  proved require then.is_valid() and then.is_versioned() and now.is_valid() and now.is_versioned()
  proved require now.history.keeps(then.history)
  claim result

  (had, current) = (whole_list_in(then), whole_list_in(now))
  sent = changes_in(now, had.version) else return proof_only(false)
  proof_only(
    sent.version == current.version and every block: Block {
      sent.added.has(block) == (current.blocks.has(block) and not had.blocks.has(block))
        and sent.removed.has(block) == (had.blocks.has(block) and not current.blocks.has(block))
    }
  )
}

data BlockList is Json { blocks: List<Block> }

fn held_by_partner(who: ForPartner, request: Request) -> BlockList {
  waits.for_partner(who.partner)
  database.read(request, state => BlockList { blocks: state.allowlist.held_by(who.partner) })
}

data Holder is Json { partner: Text, block: Block }

fn holder(_: Operator, request: Request, address: addr.Addr) -> Holder {
  waits.for_everyone()
  database.read(request, state => {
    (partner, block) = error.found(state.allowlist.find_holder(Address.of(address)))
    Holder { partner, block }
  })
}
