// The addresses that each partner's traffic has lately come from.
import server/store
import ./blocks { Address, Block }

// How long an address counts as in use after it was last reported.
const retention = 720h

// A partner's rows, past which no more single addresses are added.
const max_rows = 20_000

data Sighting { block: Block, reported_at: Moment }

// A partner, and the first and last address of the block.
pub type SightingKey = (Text, Address, Address)

data SightingIndexes { forgotten: store.Due }

SightingIndexes is store.Indexes<SightingKey, Sighting> {
  fn add_keys(edit self, _key: SightingKey, sighting: Sighting) {
    @forgotten.add(sighting.reported_at + retention)
  }
}

pub type Sightings {
  rows: store.Table<SightingKey, Sighting, store.InMemory, SightingIndexes> = store.Table(),
}

pub Sightings is store.Tables

pub fn Sightings.new() -> Sightings { Sightings {} }

// Records traffic from an address in `held`, one of the partner's blocks. If the partner has too
// many addresses to keep, all of `held` counts as in use. Dropping the address instead could lead
// to a suggestion that shuts it out.
pub fn Sightings.record(edit self, partner: Str, address: Address, held: Block, now: Moment) {
  has_room = @rows.has((partner, address, address)) or @rows.count_under(partner) < max_rows
  block = if has_room { Block.single(address) } else { held }
  key: SightingKey = (partner, block.first, block.last)

  // If the clock is behind, this mustn't cut short the time that an earlier report is kept for.
  if @rows.get(key) is some(earlier) and now <= earlier.reported_at { return }
  @rows.put(key, Sighting { block, reported_at: now })
}

// Returns the blocks that a partner is using, in order.
pub fn Sightings.used_by(self, partner: Str) -> List<Block> {
  @rows.all().under(partner).map(row => row.value().block)
}

pub fn Sightings.times_to_forget(self) -> store.Times<SightingKey> {
  @rows.times(it => it.forgotten)
}

// Removes a sighting that's due, and a batch of any others, since a report's all fall due together.
pub fn Sightings.forget(edit self, due: SightingKey, now: Moment) {
  for key in [due] + @rows.all_by(it => it.forgotten.index).through(now).limit(1_000).keys() {
    if @rows.get(key) is some(row) and row.reported_at + retention <= now { @rows.remove(key) }
  }
}
