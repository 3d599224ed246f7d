// Which partner holds which addresses, and the list of them all that gateways fetch. The list
// doesn't say whose an address is, so neighboring blocks of two partners merge in it.
import server/store
import ./block_set { BlockSet }
import ./blocks { Address, Block, covers, overlapping_blocks_nest }

pub type Allowlist {
  held: store.Table<Text, List<Block>, store.InMemory, HeldIndexes> = store.Table(),  // by partner
  pub readonly open: BlockSet = BlockSet.new(),
}

pub Allowlist is store.Tables

data HeldIndexes { ends: store.Index<(Address, Address)> }  // each block's first and last address

HeldIndexes is store.Indexes<Text, List<Block>> {
  fn add_keys(edit self, _partner: Text, blocks: List<Block>) {
    claim every key: (Address, Address) {
      @ends.has(key)
        == ((old @ends).has(key) or blocks.any(block => (block.first, block.last) == key))
    }

    for block in blocks { @ends.add((block.first, block.last)) }
  }
}

// Another partner holds the addresses of this block.
pub data Taken { block: Block }

pub spec fn Allowlist.holds(self, partner: Str, address: Address) -> Bool {
  opaque
  @held.row(partner) is some(blocks) and covers(blocks, address)
}

spec fn are_disjoint(blocks: [Block]) -> Bool {
  every a in blocks, b in blocks {
    if a.overlaps(b) { a == b }
  }
}

// The list is compact, it opens just the addresses that are held, and each has only one holder.
pub spec fn Allowlist.is_valid(self) -> Bool {
  @open.is_compact()
    and every partner: Text {
      if @held.row(partner) is some(blocks) { are_disjoint(blocks) }
    }
    and every address: Address {
      @open.has(address) == any partner: Text { @holds(partner, address) }
    }
    and every address: Address, one: Text, other: Text {
      if @holds(one, address) and @holds(other, address) { one == other }
    }
}

pub fn Allowlist.new() -> Allowlist {
  claim result.is_valid()
  claim every partner: Text, address: Address { not result.holds(partner, address) }

  Allowlist {}
}

pub fn Allowlist.held_by(self, partner: Str) -> List<Block> {
  claim every address: Address { covers(result, address) == @holds(partner, address) }

  @held.get(partner) else []
}

// Makes `wanted` all that the partner holds, or fails if another partner holds any of it.
pub fn Allowlist.assign(edit self, partner: Str, wanted: BlockSet) {
  proved require wanted.is_compact()
  claim @open.is_edit_of(old @open)
  claim if (old self).is_valid() { @is_valid() }
  claim every other: Text, address: Address {
    @holds(other, address)
      == if succeeds and other == partner {
        wanted.has(address)
      } else {
        (old self).holds(other, address)
      }
  }

  claim if (old self).is_valid() and fails Taken { block } {
    wanted.has(block.first) and any other: Text { other != partner and @holds(other, block.first) }
  }

  // This swaps whole blocks. Working out just the addresses that differ would be far slower, since
  // a wide block less a few thousand single addresses is hundreds of thousands of blocks.
  (was, now) = (@held_by(partner), wanted.blocks())
  (added, removed) = (without(now, was), without(was, now))
  spec is_valid = (old self).is_valid()
  prove if is_valid { are_disjoint(was) }
  prove are_disjoint(now)
  prove every address: Address {
    if is_valid {
      (covers(was, address) and not covers(removed, address))
        == (covers(now, address) and not covers(added, address))
    }
  }

  prove every address: Address {
    if covers(removed, address) { covers(was, address) }
  }

  prove every address: Address {
    if covers(added, address) { covers(now, address) }
  }

  @open.remove_all(removed)
  if @open.find_any_overlap(added) is some(block) {
    @open.add_all(removed)
    prove every other: Text, address: Address {
      @holds(other, address) == (old self).holds(other, address)
    }

    fail Taken { block }
  }

  @open.add_all(added)
  @held.put(partner, now)
  prove every other: Text, address: Address {
    @holds(other, address)
      == if other == partner { wanted.has(address) } else { (old self).holds(other, address) }
  }
}

fn without(blocks: [Block], others: [Block]) -> List<Block> {
  claim every block: Block {
    result.has(block) == (blocks.has(block) and not others.has(block))
  }

  unwanted = Set.of(others)
  blocks.filter(block => not unwanted.has(block))
}

// Returns the partner that holds an address, and the block of theirs that it's in.
pub fn Allowlist.find_holder(self, address: Address) -> (Text, Block)? {
  claim if result is some((partner, block)) {
    block.has(address) and every other: Address {
      if block.has(other) { @holds(partner, other) }
    }
  }

  claim if @is_valid() and result is none {
    every partner: Text { not @holds(partner, address) }
  }

  // The holder's block is usually the listed one. It's smaller if it was merged with a neighbor's.
  var around = try @open.block_around(address)
  prove if @is_valid() {
    any partner: Text, block: Block { @lists_under(partner, block) and block.has(address) }
  }

  loop {
    invariant every partner: Text, block: Block {
      if @is_valid() and @lists_under(partner, block) and block.has(address) {
        around.contains(block)
      }
    }

    if @partner_with(around) is some(partner) { return (partner, around) }

    // So `halves` doesn't panic.
    prove if @is_valid() { around.first < around.last }
    (lower, upper) = around.halves()
    prove every block: Block {
      if around.contains(block) and block != around {
        lower.contains(block) or upper.contains(block)
      }
    } by {
      overlapping_blocks_nest(block, lower)
      overlapping_blocks_nest(block, upper)
    }

    around = if lower.has(address) { lower } else { upper }
  }
}

// Whether this very block is one of the partner's.
spec fn Allowlist.lists_under(self, partner: Str, block: Block) -> Bool {
  @held.row(partner) is some(blocks) and blocks.has(block)
}

fn Allowlist.partner_with(self, block: Block) -> Text? {
  claim match result {
    some(partner) => @lists_under(partner, block)
    none => every partner: Text { not @lists_under(partner, block) }
  }

  @held.all_with_key(it => it.ends, (block.first, block.last)).keys().first()
}
