// Which partner holds which addresses, and the list of them all that gateways fetch. The list
// doesn't say whose an address is, so neighboring blocks of two partners merge in it.
import server/store
import ./block_set { BlockSet }
import ./blocks { Address, Block, covers }

pub type Allowlist {
  held: store.Table<Text, List<Block>, store.InMemory, HeldIndexes> = store.Table(),  // by partner
  pub readonly open: BlockSet = BlockSet.new(),
}

pub Allowlist is store.Tables

data HeldIndexes { start: store.Index<Address> }

HeldIndexes is store.Indexes<Text, List<Block>> {
  fn add_keys(edit self, _partner: Text, blocks: List<Block>) {
    for block in blocks { @start.add(block.first) }
  }
}

// Another partner holds the addresses of this block.
pub data Taken { block: Block }

pub spec fn Allowlist.holds(self, partner: Str, address: Address) -> Bool {
  opaque
  @held.row(partner) is some(blocks) and covers(blocks, address)
}

// The list is compact, it opens just the addresses that are held, and each has only one holder.
pub spec fn Allowlist.is_valid(self) -> Bool {
  @open.is_compact()
    and every address: Address {
      @open.has(address) == any partner: Text { @holds(partner, address) }
    }
    and every address: Address, one: Text, other: Text {
      if @holds(one, address) and @holds(other, address) { one == other }
    }
}

pub fn Allowlist.new() -> Allowlist {
  claim result.is_valid()
  claim every partner: Text, address: Address { not result.holds(partner, address) }

  Allowlist {}
}

pub fn Allowlist.held_by(self, partner: Str) -> List<Block> {
  claim every address: Address { covers(result, address) == @holds(partner, address) }

  @held.get(partner) else []
}

// Makes `wanted` all that the partner holds, or fails if another partner holds any of it.
pub fn Allowlist.assign(edit self, partner: Str, wanted: [Block]) {
  claim if (old self).is_valid() { @is_valid() }
  claim if succeeds {
    every other: Text, address: Address {
      @holds(other, address)
        == if other == partner { covers(wanted, address) } else { (old self).holds(other, address) }
    }
  }

  claim if fails { identical(self, old self) }
  claim if (old self).is_valid() and fails {
    any other: Text, address: Address {
      other != partner and @holds(other, address) and covers(wanted, address)
    }
  }

  was = @held_by(partner)
  (gained, lost) = (difference(wanted, was), difference(was, wanted))
  if @open.find_any_overlap(gained) is some(block) { fail Taken { block } }

  @open.remove_all(lost)
  @open.add_all(gained)
  @held.put(partner, wanted)
  prove every other: Text, address: Address {
    @holds(other, address)
      == if other == partner { covers(wanted, address) } else { (old self).holds(other, address) }
  }
}

// Returns the addresses of `blocks` that aren't in `others`.
fn difference(blocks: [Block], others: [Block]) -> List<Block> {
  claim every address: Address {
    covers(result, address) == (covers(blocks, address) and not covers(others, address))
  }

  // A change leaves most of a partner's blocks as they were, and it's quicker to drop those first.
  unchanged = Set.of(others)
  changed = blocks.filter(block => not unchanged.has(block))
  if changed.is_empty() { return [] }
  BlockSet.of(changed, excluded: others).blocks()
}

// Returns the partner that holds an address, and the block of theirs that it's in.
pub fn Allowlist.find_holder(self, address: Address) -> (Text, Block)? {
  nearest = @held.all_by(it => it.start).through(address).reversed().limit(1).keys()
  partner = try nearest.first()
  block = try @held.read(partner, blocks => {
    blocks[blocks.partition_point(block => block.first <= address) - 1]
  })

  if block.has(address) { (partner, block) } else { none }
}
