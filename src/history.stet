// Every version of the gateways' list, each as its changes from the one before.
//
// A version's name is an id and not a number. After a restore from a backup, a counter would give a
// name that a gateway already has to a different list, and that gateway would never be put right.
import server/saved_state { Tx }
import server/store
import ./block_set { BlockSet, Changes, has_no_repeats }
import ./blocks { Block }

// The empty list that the service starts with. It sorts before every id.
const first_version = "0"

pub type History { versions: store.Table<Text, Changes> = store.Table() }
pub History is store.Tables

pub spec fn History.has(self, version: Str) -> Bool {
  version == first_version or @versions.row(version) is not none
}

// Whether the block was in the list at this version: one up to it added the block, and none since
// has removed it.
pub spec fn History.lists(self, version: Str, block: Block) -> Bool {
  opaque
  any added_in: Text {
    added_in <= version and @adds(added_in, block) and every later: Text {
      if added_in < later and later <= version { not @removes(later, block) }
    }
  }
}

spec fn History.adds(self, version: Str, block: Block) -> Bool {
  @versions.row(version) is some(step) and step.added.has(block)
}

spec fn History.removes(self, version: Str, block: Block) -> Bool {
  @versions.row(version) is some(step) and step.removed.has(block)
}

pub spec fn History.is_latest(self, version: Str) -> Bool {
  @has(version) and every other: Text {
    if @versions.row(other) is not none { other <= version }
  }
}

spec fn History.is_next(self, previous: Str, version: Str) -> Bool {
  @has(previous) and previous < version and every other: Text {
    if @versions.row(other) is not none { other <= previous or version <= other }
  }
}

// Each version removes only what was in the one before, and adds only what wasn't.
pub spec fn History.is_valid(self) -> Bool {
  every version: Text {
    if @versions.row(version) is some(step) {
      first_version < version and has_no_repeats(step.added) and has_no_repeats(step.removed)
    }
  }
    and every previous: Text, version: Text, block: Block {
      if @is_next(previous, version) {
        if @lists(previous, block) {
          not @adds(version, block)
        } else {
          not @removes(version, block)
        }
      }
    }
}

// Whether this is a valid history whose latest version is this list.
pub spec fn History.leads_to(self, list: BlockSet) -> Bool {
  @is_valid() and every version: Text, block: Block {
    if @is_latest(version) { @lists(version, block) == list.is_listed(block) }
  }
}

// Whether each of `earlier`'s versions is still here, and is still the same list.
pub spec fn History.keeps(self, earlier: History) -> Bool {
  every version: Text {
    if earlier.has(version) {
      @has(version)
        and every block: Block { @lists(version, block) == earlier.lists(version, block) }
    }
  }
}

// So what holds across each change holds across any number of them.
pub proof fn keeping_is_transitive(first: History, second: History, third: History) {
  require second.keeps(first) and third.keeps(second)
  claim third.keeps(first)
}

// A version's list is the one before, with its additions and without its removals.
proof fn one_step(history: History, previous: Str, version: Str) {
  require history.is_next(previous, version)
  claim every block: Block {
    history.lists(version, block)
      == (history.adds(version, block)
        or (history.lists(previous, block) and not history.removes(version, block)))
  }
}

pub fn History.new() -> History {
  claim result.is_valid()
  claim every version: Text, block: Block { not result.lists(version, block) }

  History {}
}

pub fn History.latest(self) -> Text {
  claim @is_latest(result)

  @versions.all().reversed().limit(1).keys().first() else first_version
}

// Adds a version for the edits that made `after` from `before`, unless the list is the same.
pub fn History.record(edit self, edit tx: Tx, before: BlockSet, after: BlockSet) {
  spec fits = (old self).leads_to(before)
    and after.is_edit_of(before)
    and before.is_compact()
    and after.is_compact()
  claim if fits { @leads_to(after) and @keeps(old self) }

  changes = after.changes_from(before)
  if changes.added.is_empty() and changes.removed.is_empty() { return }
  (previous, version) = (@latest(), tx.new_id())
  if version <= previous {
    panic("a new id sorts after the earlier ones, even if the clock goes back")
  }

  @versions.insert(version, changes)

  // The new version sorts last, so the earlier ones' lists don't change.
  prove every earlier: Text {
    if earlier <= previous {
      every block: Block { @lists(earlier, block) == (old self).lists(earlier, block) }
    }
  }

  prove if fits { @keeps(old self) }
  proof one_step(self, previous, version)

  prove if fits { @is_valid() }
}

// Returns how the latest version differs from an earlier one, or none if there's no such version.
// A block that came and went in between, or went and came back, isn't mentioned.
pub fn History.changes_since(self, version: Str) -> Changes? {
  claim (result is not none) == @has(version)
  claim every latest: Text, block: Block {
    if @is_valid() and @is_latest(latest) and result is some(changes) {
      changes.added.has(block) == (@lists(latest, block) and not @lists(version, block))
        and changes.removed.has(block) == (@lists(version, block) and not @lists(latest, block))
    }
  }

  if version != first_version and not @versions.has(version) { return none }

  var added = Set<Block>(), removed = Set<Block>()
  spec var reached: Text = version
  for row in @versions.all().after(version) {
    invariant @has(reached)
    invariant every other: Text {
      (_rest.rows_left().get(other) is not none)
        == (reached < other and @versions.row(other) is not none)
    }

    invariant every block: Block {
      if @is_valid() {
        added.has(block) == (@lists(reached, block) and not @lists(version, block))
          and removed.has(block) == (@lists(version, block) and not @lists(reached, block))
      }
    }

    step = row.value()
    prove @versions.row(row.key()) == some(step)
    prove @is_next(reached, row.key())
    proof one_step(self, reached, row.key())
    cancel_or_add(step.removed, edit added, edit removed)
    cancel_or_add(step.added, edit removed, edit added)
    spec reached = row.key()
  }

  Changes { added: in_order(added), removed: in_order(removed) }
}

// Takes each block out of `opposite` if it's there, and otherwise adds it to `same`.
fn cancel_or_add(blocks: [Block], edit opposite: Set<Block>, edit same: Set<Block>) {
  claim every block: Block {
    opposite.has(block) == ((old opposite).has(block) and not blocks.has(block))
  }

  claim every block: Block {
    if has_no_repeats(blocks) {
      same.has(block)
        == ((old same).has(block) or (blocks.has(block) and not (old opposite).has(block)))
    }
  }

  for done, block in blocks {
    invariant every other: Block {
      opposite.has(other) == ((old opposite).has(other) and not blocks[..done].has(other))
    }

    invariant every other: Block {
      if has_no_repeats(blocks) {
        same.has(other)
          == ((old same).has(other)
            or (blocks[..done].has(other) and not (old opposite).has(other)))
      }
    }

    if not opposite.swap_remove(block) { same.add(block) }
  }
}

fn in_order(blocks: Set<Block>) -> List<Block> {
  claim every block: Block { result.has(block) == blocks.has(block) }

  blocks.keys().sorted_by(block => block.first)
}
