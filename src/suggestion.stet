// Works out tighter blocks for a grant from the addresses that are in use.
import ./block_set { BlockSet }
import ./blocks { Address, Block, covers }
import ./grant { Blocks }

// How many bits wider than a /24 or a /64 to make the subnets, at each try. The last joins all the
// traffic in one block, which leaves no more blocks than are held.
const widenings = [1, 2, 4, 8, 16, 32, 64]

// Returns the part of `held` that's in use, with the gaps between nearby addresses filled in. If
// that's too many blocks for a request, it fills wider gaps, provided that this makes them fit.
pub fn tighten(held: [Block], used: [Block]) -> List<Block> {
  // It shuts out no address that's in use, and adds none.
  claim every address: Address {
    if covers(held, address) and covers(used, address) { covers(result, address) }
  }

  claim every address: Address {
    if covers(result, address) { covers(held, address) }
  }

  // Traffic from outside `held`, such as another grant's, mustn't widen a block inside it.
  all_held = BlockSet.of(held)
  relevant = used.filter(block => all_held.find_overlap(block) is not none)
  tightest = held_part(all_held, join_neighbors(relevant, 0))
  if tightest.is_empty() or fits_a_request(tightest) { return tightest }
  for extra_bits in widenings {
    wider = held_part(all_held, join_neighbors(relevant, extra_bits))
    if fits_a_request(wider) { return wider }
  }

  tightest
}

pub fn fits_a_request(blocks: [Block]) -> Bool { Blocks.of(copy blocks) is not none }

fn held_part(held: BlockSet, blocks: [Block]) -> List<Block> {
  proved require held.is_compact()
  claim every address: Address {
    covers(result, address) == (covers(blocks, address) and held.has(address))
  }

  var kept = List<Block>()
  for block in blocks { kept.append(held.within(block)) }

  BlockSet.of(kept).blocks()
}

// Replaces the blocks in each subnet with the smallest one that has them all. Servers that are
// added later tend to get addresses among the others. `used` should be in order, or fewer are
// joined.
fn join_neighbors(used: [Block], extra_bits: Int) -> List<Block> {
  claim every address: Address {
    if covers(used, address) { covers(result, address) }
  }

  var joined = List<Block>()
  for block in used {
    if joined.last() is some(previous) and is_within_a_subnet(span(previous, block), extra_bits) {
      joined[joined.size - 1] = span(previous, block)
    } else {
      joined.push(block)
    }
  }

  joined
}

fn is_within_a_subnet(block: Block, extra_bits: Int) -> Bool {
  block.prefix_length() + extra_bits >= if block.is_ipv4() { 24 } else { 64 }
}

// Returns the smallest block that contains both.
fn span(a: Block, b: Block) -> Block {
  claim result.contains(a) and result.contains(b)

  var outer = a
  while not outer.contains(b) {
    (parent, _) = outer.parent_and_sibling() else panic("the block of all addresses contains both")
    outer = parent
  }

  outer
}
