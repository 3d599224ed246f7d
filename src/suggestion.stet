// Works out tighter blocks for a grant from the addresses that are in use.
import ./block_set { BlockSet }
import ./blocks { Address, Block, covers }

// Returns the part of `held` that's in use, with the gaps between nearby addresses filled in.
pub fn tighten(held: [Block], used: [Block]) -> List<Block> {
  // It shuts out no address that's in use, and adds none.
  claim every address: Address {
    if covers(held, address) and covers(used, address) { covers(result, address) }
  }

  claim every address: Address {
    if covers(result, address) { covers(held, address) }
  }

  // Traffic from outside `held`, such as another grant's, mustn't widen a block inside it.
  all_held = BlockSet.of(held)
  relevant = used.filter(block => all_held.find_overlap(block) is not none)
  var kept = List<Block>()
  joined = join_neighbors(relevant)
  for done, block in joined {
    invariant every address: Address {
      covers(kept, address) == (covers(joined[..done], address) and all_held.has(address))
    }

    kept.append(all_held.within(block))
  }

  BlockSet.of(kept).blocks()
}

// Replaces the blocks in each subnet with the smallest one that has them all. Servers that are
// added later tend to get addresses among the others. `used` should be in order, or fewer are
// joined.
fn join_neighbors(used: [Block]) -> List<Block> {
  claim every address: Address {
    if covers(used, address) { covers(result, address) }
  }

  var joined = List<Block>()
  for block in used {
    if joined.last() is some(previous) and is_within_a_subnet(span(previous, block)) {
      joined[joined.size - 1] = span(previous, block)
    } else {
      joined.push(block)
    }
  }

  joined
}

fn is_within_a_subnet(block: Block) -> Bool {
  block.prefix_length() >= if block.is_ipv4() { 24 } else { 64 }
}

// Returns the smallest block that contains both.
fn span(a: Block, b: Block) -> Block {
  claim result.contains(a) and result.contains(b)

  var outer = a
  while not outer.contains(b) {
    (parent, _) = outer.parent_and_sibling() else panic("the block of all addresses contains both")
    outer = parent
  }

  outer
}
