// Every version of the gateways' list, each as its changes from the one before.
//
// A version's name is an id and not a number. After a restore from a backup, a counter would give a
// name that a gateway already has to a different list, and that gateway would never be put right.
import server/saved_state { Tx }
import server/store
import ./block_set { Changes }
import ./blocks { Block }

// The empty list that the service starts with. It sorts before every id.
const first_version = "0"

pub type History { versions: store.Table<Text, Changes> = store.Table() }
pub History is store.Tables

pub fn History.new() -> History { History {} }

pub fn History.latest(self) -> Text {
  @versions.all().reversed().limit(1).keys().first() else first_version
}

// Adds a version, unless nothing has changed.
pub fn History.record(edit self, edit tx: Tx, take changes: Changes) {
  if changes.added.is_empty() and changes.removed.is_empty() { return }
  @versions.insert(tx.new_id(), changes)
}

// Returns how the latest version differs from an earlier one, or none if there's no such version.
// A block that came and went in between, or went and came back, isn't mentioned.
pub fn History.changes_since(self, version: Str) -> Changes? {
  if version != first_version and not @versions.has(version) { return none }

  var added = Set<Block>(), removed = Set<Block>()
  for row in @versions.all().after(version) {
    step = row.value()
    for block in step.removed {
      if not added.swap_remove(block) { removed.add(block) }
    }

    for block in step.added {
      if not removed.swap_remove(block) { added.add(block) }
    }
  }

  Changes { added: in_order(added), removed: in_order(removed) }
}

fn in_order(blocks: Set<Block>) -> List<Block> { blocks.keys().sorted_by(block => block.first) }
