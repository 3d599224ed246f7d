// A set of addresses that's always kept as the fewest blocks that cover it: no two blocks overlap,
// and no two are the halves of a larger one. An edit touches only the blocks near it, so its cost
// doesn't grow with the set.
import server/store
import ./blocks {
  Address, Block, are_siblings, covers, has_one_sibling, overlapping_blocks_nest,
  parent_is_smallest,
}

pub type BlockSet { by_first: store.Table<Address, Block> = store.Table() }
pub BlockSet is store.Tables

// Whether this very block is one of the set's.
pub spec fn BlockSet.is_listed(self, block: Block) -> Bool {
  opaque
  @by_first.row(block.first) == some(block)
}

pub spec fn BlockSet.has(self, address: Address) -> Bool {
  any block: Block { @is_listed(block) and block.has(address) }
}

pub spec fn BlockSet.has_all(self, block: Block) -> Bool {
  every address: Address {
    if block.has(address) { @has(address) }
  }
}

// A new set is compact, and each edit keeps it so.
pub spec fn BlockSet.is_compact(self) -> Bool { @is_keyed() and @is_disjoint() and @is_merged() }

spec fn BlockSet.is_keyed(self) -> Bool {
  every key: Address {
    if @by_first.row(key) is some(block) { block.first == key }
  }
}

spec fn BlockSet.is_disjoint(self) -> Bool {
  every a: Block, b: Block {
    if @is_listed(a) and @is_listed(b) and a.overlaps(b) { a == b }
  }
}

spec fn BlockSet.is_merged(self) -> Bool {
  every a: Block, b: Block {
    if @is_listed(a) and @is_listed(b) { not are_siblings(a, b) }
  }
}

spec fn BlockSet.is_apart_from(self, block: Block) -> Bool {
  every other: Block {
    if @is_listed(other) { not other.overlaps(block) }
  }
}

pub fn BlockSet.new() -> BlockSet {
  claim result.is_compact()
  claim every address: Address { not result.has(address) }

  BlockSet {}
}

// Returns the addresses that are in any of `allowed` and in none of `excluded`.
pub fn BlockSet.of(allowed: [Block], excluded: [Block] = []) -> BlockSet {
  claim result.is_compact()
  claim every address: Address {
    result.has(address) == (covers(allowed, address) and not covers(excluded, address))
  }

  var set = BlockSet.new()
  set.add_all(allowed)
  set.remove_all(excluded)
  set
}

// Returns the set's blocks, in order.
pub fn BlockSet.blocks(self) -> List<Block> {
  claim if @is_compact() {
    every address: Address { covers(result, address) == @has(address) }
  }

  claim if @is_compact() {
    every block: Block { result.has(block) == @is_listed(block) }
  }

  claim if @is_compact() {
    every i in 0..result.size, j in 0..i { result[j].last < result[i].first }
  }

  blocks = @by_first.all().values()
  spec rows = @by_first.entries()
  prove if @is_compact() {
    every i in 0..blocks.size { blocks[i].first == rows[i].0 and @is_listed(blocks[i]) }
  }

  blocks
}

// The blocks that joined and left a set. A block that was split or merged counts as having left.
pub data Changes { added: List<Block> = [], removed: List<Block> = [] }

pub spec fn has_no_repeats(blocks: [Block]) -> Bool {
  every i in 0..blocks.size, j in 0..i { blocks[i] != blocks[j] }
}

// Whether this set is `before`, after any edits in the same change to the store.
pub spec fn BlockSet.is_edit_of(self, before: BlockSet) -> Bool {
  @by_first.has_same_origin(before.by_first)
}

pub fn BlockSet.changes_from(self, before: BlockSet) -> Changes {
  spec fits = @is_edit_of(before) and @is_compact() and before.is_compact()
  claim if fits {
    has_no_repeats(result.added) and has_no_repeats(result.removed)
  }

  claim every block: Block {
    if fits {
      result.added.has(block) == (@is_listed(block) and not before.is_listed(block))
    }
  }

  claim every block: Block {
    if fits {
      result.removed.has(block) == (before.is_listed(block) and not @is_listed(block))
    }
  }

  var edited = Set<Address>()
  _ = @by_first.all_changes(before.by_first, (start, _, _) => {
    edited.add(start)
    true
  })

  // A proof can't follow a closure that collects the keys, but it can follow one that tests them.
  if not @by_first.all_changes(before.by_first, (start, _, _) => edited.has(start)) {
    panic("the store reports the same edits each time")
  }

  starts = edited.keys()
  Changes { added: @not_in(before, starts), removed: before.not_in(self, starts) }
}

// Returns the set's blocks that begin at one of `starts`, and that `other` doesn't list.
fn BlockSet.not_in(self, other: BlockSet, starts: [Address]) -> List<Block> {
  proved require every i in 0..starts.size, j in 0..i { starts[i] != starts[j] }
  claim if @is_keyed() { has_no_repeats(result) }
  claim every block: Block {
    if @is_keyed() {
      result.has(block)
        == (starts.has(block.first) and @is_listed(block) and not other.is_listed(block))
    }
  }

  var found = List<Block>()
  for done, start in starts {
    invariant every block: Block {
      if @is_keyed() {
        found.has(block)
          == (starts[..done].has(block.first) and @is_listed(block) and not other.is_listed(block))
      }
    }

    if @by_first.get(start) is some(block) and not other.lists(block) { found.push(block) }
  }

  found
}

// Returns a block of addresses that are both in this block and in the set, if there are any.
pub fn BlockSet.find_overlap(self, block: Block) -> Block? {
  claim if @is_compact() and result is some(common) {
    block.has(common.first) and @has(common.first)
  }

  claim if @is_compact() and result is none {
    every address: Address { not (block.has(address) and @has(address)) }
  }

  nearest = try @last_to_start_by(block.last)
  if nearest.overlaps(block) { nearest.common_part(block) } else { none }
}

pub fn BlockSet.find_any_overlap(self, blocks: [Block]) -> Block? {
  claim if @is_compact() and result is some(common) {
    covers(blocks, common.first) and @has(common.first)
  }

  claim if @is_compact() and result is none {
    every address: Address { not (covers(blocks, address) and @has(address)) }
  }

  for block in blocks {
    if @find_overlap(block) is some(common) { return common }
  }

  none
}

// Returns a part of this block that has none of the set's addresses, unless the set has all of it.
pub fn BlockSet.find_gap(self, block: Block) -> Block? {
  claim if @is_compact() and result is none { @has_all(block) }
  claim if @is_compact() and result is some(gap) {
    block.contains(gap) and every address: Address { not (gap.has(address) and @has(address)) }
  }

  if @enclosing(block) is not none { return none }

  // The set can't have all of both halves, or they'd have been merged.
  var gap = block
  while @find_overlap(gap) is not none {
    (lower, upper) = gap.halves()
    gap = if @enclosing(lower) is none { lower } else { upper }
  }

  gap
}

// Returns the largest block that has this address, and only addresses that are in the set.
pub fn BlockSet.block_around(self, address: Address) -> Block? {
  claim if @is_compact() { (result is not none) == @has(address) }
  claim if result is some(outer) { outer.has(address) }
  claim every inner: Block {
    if @is_compact() and inner.has(address) and @has_all(inner) {
      result is some(outer) and outer.contains(inner)
    }
  }

  prove every inner: Block {
    if @is_compact() and @has_all(inner) {
      any outer: Block { @is_listed(outer) and outer.contains(inner) }
    }
  } by {
    lies_in_one_block(self, inner)
  }

  @enclosing(Block.single(address))
}

// Returns the addresses that are both in this block and in the set.
pub fn BlockSet.within(self, block: Block) -> List<Block> {
  claim if @is_compact() {
    every address: Address {
      covers(result, address) == (block.has(address) and @has(address))
    }
  }

  if @enclosing(block) is not none { return [block] }
  starts = @by_first.keys_in(:between(block.first, block.last)) + [block.last]
  prove every start in starts { block.has(start) }
  prove every other: Block {
    if @is_listed(other) and block.has(other.first) { starts.has(other.first) }
  }

  inside = starts.filter_map(start => @by_first.get(start))
  prove if @is_compact() {
    every other: Block {
      inside.has(other) == (@is_listed(other) and block.has(other.first))
    }
  }

  prove every other: Block {
    if @is_compact() and @is_listed(other) and other.overlaps(block) { block.contains(other) }
  } by {
    overlapping_blocks_nest(other, block)
  }

  inside
}

pub fn BlockSet.add_all(edit self, blocks: [Block]) {
  claim @is_edit_of(old self)
  claim if (old self).is_compact() {
    @is_compact() and every address: Address {
      @has(address) == ((old self).has(address) or covers(blocks, address))
    }
  }

  for block in blocks { @add(block) }
}

pub fn BlockSet.remove_all(edit self, blocks: [Block]) {
  claim @is_edit_of(old self)
  claim if (old self).is_compact() {
    @is_compact() and every address: Address {
      @has(address) == ((old self).has(address) and not covers(blocks, address))
    }
  }

  for block in blocks { @remove(block) }
}

pub fn BlockSet.add(edit self, block: Block) {
  claim @is_edit_of(old self)
  claim if (old self).is_compact() { @is_compact() }
  claim if (old self).is_compact() {
    every address: Address {
      @has(address) == ((old self).has(address) or block.has(address))
    }
  }

  if @enclosing(block) is not none { return }
  @remove_inside(block)

  var merged = block
  loop {
    invariant if (old self).is_compact() { @is_compact() and @is_apart_from(merged) }
    invariant if (old self).is_compact() {
      every address: Address {
        (@has(address) or merged.has(address)) == ((old self).has(address) or block.has(address))
      }
    }

    (parent, sibling) = merged.parent_and_sibling() else break
    if not @lists(sibling) {
      proof has_one_sibling(parent, merged, sibling)
      break
    }

    @unlist(sibling)
    merged = parent
  }

  @list(merged)
}

pub fn BlockSet.remove(edit self, block: Block) {
  claim @is_edit_of(old self)
  claim if (old self).is_compact() { @is_compact() }
  claim if (old self).is_compact() {
    every address: Address {
      @has(address) == ((old self).has(address) and not block.has(address))
    }
  }

  outer = @enclosing(block) else return @remove_inside(block)

  // What's left of the outer block is the other half at each step up to it.
  @unlist(outer)
  var gap = block
  while gap != outer {
    invariant outer.contains(gap) and gap.contains(block)
    invariant if (old self).is_compact() { @is_compact() }
    invariant if (old self).is_compact() {
      every address: Address {
        @has(address)
          == if gap.has(address) {
            not block.has(address)
          } else {
            (old self).has(address) and not outer.has(address)
          }
      }
    }

    (parent, sibling) = gap.parent_and_sibling() else panic("the outer block is larger")
    proof parent_is_smallest(parent, gap, sibling)
    proof has_one_sibling(parent, sibling, gap)
    prove if (old self).is_compact() { not @has(block.first) and not @is_listed(gap) }
    prove if (old self).is_compact() { @is_apart_from(sibling) }
    @list(sibling)
    gap = parent
  }
}

fn BlockSet.lists(self, block: Block) -> Bool {
  claim result == @is_listed(block)

  @by_first.get(block.first) == some(block)
}

fn BlockSet.list(edit self, block: Block) {
  claim @is_edit_of(old self)
  spec fits = (old self).is_compact() and (old self).is_apart_from(block) and every other: Block {
    if (old self).is_listed(other) { not are_siblings(block, other) }
  }

  claim if fits { @is_compact() }
  claim if fits {
    every address: Address {
      @has(address) == ((old self).has(address) or block.has(address))
    }
  }

  @by_first.put(block.first, block)
  prove if fits {
    every other: Block {
      @is_listed(other) == (other == block or (old self).is_listed(other))
    }
  }
}

fn BlockSet.unlist(edit self, block: Block) {
  claim @is_edit_of(old self)
  spec fits = (old self).is_compact() and (old self).is_listed(block)
  claim if fits { @is_compact() and @is_apart_from(block) }
  claim if fits {
    every address: Address {
      @has(address) == ((old self).has(address) and not block.has(address))
    }
  }

  @by_first.remove(block.first)
  prove if fits {
    every other: Block {
      @is_listed(other) == (other != block and (old self).is_listed(other))
    }
  }
}

// Returns the set's block that contains all of this one.
fn BlockSet.enclosing(self, block: Block) -> Block? {
  claim if result is some(outer) { outer.contains(block) }
  claim if @is_compact() {
    match result {
      some(outer) => @is_listed(outer)
      none => every outer: Block {
        if outer.contains(block) { not @is_listed(outer) }
      }
    }
  }

  // This saves a walk, which gets slow in a change that has already made many edits.
  if @lists(block) { return block }
  nearest = try @last_to_start_by(block.first)
  if nearest.contains(block) { nearest } else { none }
}

// Returns the last of the set's blocks that starts at or before this address.
fn BlockSet.last_to_start_by(self, address: Address) -> Block? {
  claim if @is_compact() and result is some(found) { @is_listed(found) and found.first <= address }
  claim every other: Block {
    if @is_compact() and @is_listed(other) and other.first <= address {
      result is some(found) and other.first <= found.first
    }
  }

  keys = @by_first.all().through(address).reversed().limit(1).keys()
  prove keys.size <= 1
  prove every key: Address {
    if key <= address and @by_first.row(key) is not none { keys.size == 1 }
  }

  prove every key: Address {
    if key <= address and @by_first.row(key) is not none { key <= keys[0] }
  }

  @by_first.get(try keys.first())
}

// Removes the set's blocks that begin inside this one.
fn BlockSet.remove_inside(edit self, block: Block) {
  claim @is_edit_of(old self)
  spec fits = (old self).is_compact() and every outer: Block {
    if outer.contains(block) { not (old self).is_listed(outer) }
  }

  claim if fits { @is_compact() and @is_apart_from(block) }
  claim if fits {
    every address: Address {
      @has(address) == ((old self).has(address) and not block.has(address))
    }
  }

  // After `remove_range`, a proof wouldn't know that this is an edit of the same table.
  starts = @by_first.keys_in(:between(block.first, block.last))
  prove every start in starts { block.has(start) }
  prove every start: Address {
    if block.first <= start and start < block.last and @by_first.row(start) is not none {
      starts.has(start)
    }
  }

  for done, start in starts {
    invariant @is_edit_of(old self)
    invariant every key: Address {
      @by_first.row(key) == if starts[..done].has(key) { none } else { (old @by_first).row(key) }
    }

    @by_first.remove(start)
  }

  prove every start: Address {
    if block.first <= start and start < block.last { @by_first.row(start) is none }
  }

  @by_first.remove(block.last)
  prove every start: Address {
    @by_first.row(start) == if block.has(start) { none } else { (old @by_first).row(start) }
  }

  prove if fits { @is_keyed() }
  prove every other: Block {
    @is_listed(other) == ((old self).is_listed(other) and not block.has(other.first))
  }

  prove every other: Block {
    if fits and (old self).is_listed(other) and other.overlaps(block) { block.contains(other) }
  } by {
    overlapping_blocks_nest(other, block)
  }
}

// No list of blocks has the same addresses as a compact set with fewer blocks, even if they
// overlap.
pub proof fn no_list_is_shorter(set: BlockSet, others: [Block]) {
  require set.is_compact()
  require every address: Address { set.has(address) == covers(others, address) }
  claim set.blocks().size <= others.size

  prove every block: Block {
    if set.is_listed(block) { others.any(other => other.first == block.first) }
  } by {
    some_block_starts_there(set, others, block)
  }

  pigeonhole(set.blocks(), block => block.first, others.map(other => other.first))
}

proof fn some_block_starts_there(set: BlockSet, others: [Block], block: Block) {
  require set.is_compact()
  require every address: Address { set.has(address) == covers(others, address) }
  claim if set.is_listed(block) { others.any(other => other.first == block.first) }

  if set.is_listed(block) {
    prove every other in others {
      any outer: Block { set.is_listed(outer) and outer.contains(other) }
    } by {
      lies_in_one_block(set, other)
    }
  }
}

// A block whose addresses are all in a compact set isn't spread over several of the set's blocks.
proof fn lies_in_one_block(set: BlockSet, block: Block) {
  require set.is_compact()
  require set.has_all(block)
  decreases block.last.number() - block.first.number()
  claim any outer: Block { set.is_listed(outer) and outer.contains(block) }

  if block.first < block.last {
    (lower, upper) = block.halves()
    lies_in_one_block(set, lower)
    lies_in_one_block(set, upper)
    parent_is_smallest(block, lower, upper)
    parent_is_smallest(block, upper, lower)

    // So the halves can't both be listed, and one of them lies in something that has both.
    prove are_siblings(lower, upper)
  }
}
