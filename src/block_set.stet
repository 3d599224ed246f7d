// A set of addresses that's always kept as the fewest blocks that cover it: no two blocks overlap,
// and no two are the halves of a larger one. An edit touches only the blocks near it, so its cost
// doesn't grow with the set.
import server/store
import ./blocks { Address, Block }

pub type BlockSet { by_first: store.Table<Address, Block> = store.Table() }
pub BlockSet is store.Tables

pub fn BlockSet.new() -> BlockSet { BlockSet {} }

// Returns the addresses that are in any of `allowed` and in none of `excluded`.
pub fn BlockSet.of(allowed: [Block], excluded: [Block] = []) -> BlockSet {
  var set = BlockSet.new()
  for block in allowed { set.add(block) }
  for block in excluded { set.remove(block) }
  set
}

// Returns the set's blocks, in order.
pub fn BlockSet.blocks(self) -> List<Block> { @by_first.all().values() }

pub fn BlockSet.add(edit self, block: Block) {
  if @enclosing(block) is not none { return }
  @remove_inside(block)

  var merged = block
  while merged.parent_and_sibling() is some((parent, sibling)) and @lists(sibling) {
    @by_first.remove(sibling.first)
    merged = parent
  }

  @by_first.put(merged.first, merged)
}

pub fn BlockSet.remove(edit self, block: Block) {
  outer = @enclosing(block) else return @remove_inside(block)

  // What's left of the outer block is the other half at each step up to it.
  @by_first.remove(outer.first)
  var gap = block
  while gap != outer {
    (parent, sibling) = gap.parent_and_sibling() else panic("the outer block is larger")
    @by_first.put(sibling.first, sibling)
    gap = parent
  }
}

// Whether this very block is one of the set's.
fn BlockSet.lists(self, block: Block) -> Bool { @by_first.get(block.first) == some(block) }

// Returns the set's block that contains all of this one.
fn BlockSet.enclosing(self, block: Block) -> Block? {
  var candidate = block
  while not @lists(candidate) {
    (parent, _) = try candidate.parent_and_sibling()
    candidate = parent
  }

  candidate
}

// Removes the set's blocks that begin inside this one.
fn BlockSet.remove_inside(edit self, block: Block) {
  _ = @by_first.remove_range(:between(block.first, block.last))
  @by_first.remove(block.last)
}
