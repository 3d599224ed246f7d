// Which partner holds which addresses, and the list of them all that gateways fetch. The list
// doesn't say whose an address is, so neighboring blocks of two partners merge in it.
import server/store
import ./block_set { BlockSet }
import ./blocks { Address, Block, covers }

pub type Allowlist {
  held: store.Table<Text, List<Block>, store.InMemory, HeldIndexes> = store.Table(),  // by partner
  pub readonly open: BlockSet = BlockSet.new(),
}

pub Allowlist is store.Tables

data HeldIndexes { start: store.Index<Address> }

HeldIndexes is store.Indexes<Text, List<Block>> {
  fn add_keys(edit self, _partner: Text, blocks: List<Block>) {
    for block in blocks { @start.add(block.first) }
  }
}

// Another partner holds the addresses of this block.
pub data Taken { block: Block }

pub spec fn Allowlist.holds(self, partner: Str, address: Address) -> Bool {
  opaque
  @held.row(partner) is some(blocks) and covers(blocks, address)
}

spec fn are_disjoint(blocks: [Block]) -> Bool {
  every a in blocks, b in blocks {
    if a.overlaps(b) { a == b }
  }
}

// The list is compact, it opens just the addresses that are held, and each has only one holder.
pub spec fn Allowlist.is_valid(self) -> Bool {
  @open.is_compact()
    and every partner: Text {
      if @held.row(partner) is some(blocks) { are_disjoint(blocks) }
    }
    and every address: Address {
      @open.has(address) == any partner: Text { @holds(partner, address) }
    }
    and every address: Address, one: Text, other: Text {
      if @holds(one, address) and @holds(other, address) { one == other }
    }
}

pub fn Allowlist.new() -> Allowlist {
  claim result.is_valid()
  claim every partner: Text, address: Address { not result.holds(partner, address) }

  Allowlist {}
}

pub fn Allowlist.held_by(self, partner: Str) -> List<Block> {
  claim every address: Address { covers(result, address) == @holds(partner, address) }

  @held.get(partner) else []
}

// Makes `wanted` all that the partner holds, or fails if another partner holds any of it.
pub fn Allowlist.assign(edit self, partner: Str, wanted: BlockSet) {
  proved require wanted.is_compact()
  claim if (old self).is_valid() { @is_valid() }
  claim every other: Text, address: Address {
    @holds(other, address)
      == if succeeds and other == partner {
        wanted.has(address)
      } else {
        (old self).holds(other, address)
      }
  }

  claim if (old self).is_valid() and fails {
    any other: Text, address: Address {
      other != partner and @holds(other, address) and wanted.has(address)
    }
  }

  // This swaps whole blocks. Working out just the addresses that differ would be far slower, since
  // a wide block less a few thousand single addresses is hundreds of thousands of blocks.
  (was, now) = (@held_by(partner), wanted.blocks())
  (added, removed) = (without(now, was), without(was, now))
  spec is_valid = (old self).is_valid()
  prove if is_valid { are_disjoint(was) }
  prove are_disjoint(now)
  prove every address: Address {
    if is_valid {
      (covers(was, address) and not covers(removed, address))
        == (covers(now, address) and not covers(added, address))
    }
  }

  prove every address: Address {
    if covers(removed, address) { covers(was, address) }
  }

  prove every address: Address {
    if covers(added, address) { covers(now, address) }
  }

  @open.remove_all(removed)
  if @open.find_any_overlap(added) is some(block) {
    @open.add_all(removed)
    prove every other: Text, address: Address {
      @holds(other, address) == (old self).holds(other, address)
    }

    fail Taken { block }
  }

  @open.add_all(added)
  @held.put(partner, now)
  prove every other: Text, address: Address {
    @holds(other, address)
      == if other == partner { wanted.has(address) } else { (old self).holds(other, address) }
  }
}

fn without(blocks: [Block], others: [Block]) -> List<Block> {
  claim every block: Block {
    result.has(block) == (blocks.has(block) and not others.has(block))
  }

  unwanted = Set.of(others)
  blocks.filter(block => not unwanted.has(block))
}

// Returns the partner that holds an address, and the block of theirs that it's in.
pub fn Allowlist.find_holder(self, address: Address) -> (Text, Block)? {
  nearest = @held.all_by(it => it.start).through(address).reversed().limit(1).keys()
  partner = try nearest.first()
  block = try @held.read(partner, blocks => {
    blocks[blocks.partition_point(block => block.first <= address) - 1]
  })

  if block.has(address) { (partner, block) } else { none }
}
