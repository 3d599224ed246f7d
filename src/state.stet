// The stored data, and the ways to look things up in it.
part clashes, edits, rules, schedule, specification

import error
import time
import server/saved_state { Tx }
import server/store
import ./access
import ./allowlist { Allowlist }
import ./block_set { BlockSet }
import ./blocks { Address, Block, covers }
import ./calendar { Booking, Calendar, Onset, books, reaches }
import ./exclusion { Exclusion, ExclusionIndexes }
import ./grant { Grant, GrantIndexes, Move }
import ./history { History }
import ./partner { Key, KeyIndexes, Partner }
import ./sightings { Sightings }

// A row that belongs to a partner has the partner's id as the first part of its key.
pub type State {
  pub partners: store.Table<Text, Partner> = store.Table(),
  pub keys: store.Table<(Text, Text), Key, store.InMemory, KeyIndexes> = store.Table(),
  pub grants: store.Table<(Text, Text), Grant, store.InMemory, GrantIndexes> = store.Table(),
  pub readonly exclusions: store.Table<(Text, Text), Exclusion, store.InMemory, ExclusionIndexes> =
    store.Table(),
  pub readonly allowlist: Allowlist = Allowlist.new(),
  pub readonly history: History = History.new(),
  pub sightings: Sightings = Sightings.new(),
}

pub State is store.Tables

pub const database = saved_state.Database<State>.new()

pub fn State.require_partner(self, id: Str) {
  if not @partners.has(id) { fail error.not_found() }
}

pub fn State.pending_grant(self, key: (Text, Text)) -> Grant {
  found = error.found(@grants.get(key))
  if found.status is not :pending {
    fail error.conflict("The grant is {found.status}.", code: "not_pending")
  }

  found
}

pub fn State.live_grant(self, key: (Text, Text), now: Moment) -> Grant {
  claim succeeds == (@grants.row(key) is some(row) and row.status is :live and now < row.ends_at)
  claim if succeeds { @grants.row(key) == some(result) }

  found = error.found(@grants.get(key))
  if not found.is_live(now) {
    fail error.conflict("The grant isn't live.", code: "not_live")
  }

  found
}

fn State.exclusions_of(self, partner: Str) -> List<((Text, Text), Exclusion)> {
  claim every (key, row) in result {
    key.0 == partner and @exclusions.row((partner, key.1)) == some(row)
  }

  claim every id: Text {
    if @exclusions.row((partner, id)) is some(row) { result.has(((partner, id), row)) }
  }

  @exclusions.all().under(partner).to_list()
}

pub fn State.excluded_from(self, partner: Str) -> List<Block> {
  claim every address: Address { covers(result, address) == @is_excluded(partner, address) }

  @exclusions_of(partner).filter(((_, row)) => not row.is_scheduled).map(((_, row)) => row.block)
}

fn State.excluded_at(self, partner: Str, at: Moment) -> List<Block> {
  claim every address: Address {
    covers(result, address) == @is_excluded_at(partner, address, at)
  }

  @exclusions_of(partner).filter(((_, row)) => row.cuts_at(at)).map(((_, row)) => row.block)
}

// Whether the partner's exclusions together cover every address of these blocks at this time.
fn State.excludes_all(self, partner: Str, blocks: [Block], at: Moment) -> Bool {
  claim result == @is_all_excluded(partner, blocks, at)

  cut = BlockSet.of(@excluded_at(partner, at))
  for block in blocks {
    if cut.find_gap(block) is some(gap) {
      prove covers(blocks, gap.first) and not cut.has(gap.first)
      return false
    }
  }

  true
}

// Fails if all of a move's `blocks` will be cut out at its start. If the old grant has closed since
// the move was requested, the new one is an ordinary grant.
pub fn State.refuse_excluded_move(
  self,
  partner: Str,
  move: Move,
  blocks: [Block],
  start: Moment,
  now: Moment,
) {
  claim fails
    == (@grants.row((partner, move.grant)) is some(row)
      and row.status is :live
      and now < row.ends_at
      and every address: Address {
        if covers(blocks, address) { @is_excluded_at(partner, address, start) }
      })

  if @replaced_by(partner, move).is_live(now) and @excludes_all(partner, blocks, start) {
    fail error.conflict(
      "All of the move's addresses are cut out from the partner.",
      code: "all_excluded",
    )
  }
}

fn State.granted_to(self, partner: Str) -> List<Block> {
  claim every address: Address { covers(result, address) == @is_granted(partner, address) }

  rows = @grants.all_with_key(it => it.live, partner).to_list()
  prove every (key, row) in rows {
    key.0 == partner and row.status is :live and @grants.row((partner, key.1)) == some(row)
  }

  // Without this step, the proof needs the longer search.
  prove every id: Text {
    if @grants.row((partner, id)) is some(row) and row.status is :live {
      rows.has(((partner, id), row))
    }
  }

  rows.flat_map(((_, row)) => row.blocks)
}
