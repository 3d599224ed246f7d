// The addresses that each partner's traffic has lately come from.
import server/store
import ./allowlist { Allowlist }
import ./blocks { Address, Block, covers }

// How long an address counts as in use after it was last reported.
const retention = 720h

// A partner's rows, past which no more single addresses are added.
const max_rows = 20_000

data Sighting { block: Block, reported_at: Moment }

// A partner, and the first and last address of the block.
pub type SightingKey = (Text, Address, Address)

data SightingIndexes { forgotten: store.Due }

SightingIndexes is store.Indexes<SightingKey, Sighting> {
  fn add_keys(edit self, _key: SightingKey, sighting: Sighting) {
    @forgotten.add(sighting.reported_at + retention)
  }
}

pub type Sightings {
  rows: store.Table<SightingKey, Sighting, store.InMemory, SightingIndexes> = store.Table(),
}

pub Sightings is store.Tables

// Each row is under its own block's key. `State.rules` proves that every change keeps it so.
pub spec fn Sightings.is_valid(self) -> Bool {
  every key: SightingKey {
    if @rows.row(key) is some(row) { key.1 == row.block.first and key.2 == row.block.last }
  }
}

// Whether the partner is on record as using this address, at this time or later.
pub spec fn Sightings.has_since(self, partner: Str, address: Address, since: Moment) -> Bool {
  any key: SightingKey {
    key.0 == partner
      and @rows.row(key) is some(row)
      and row.block.has(address)
      and since <= row.reported_at
  }
}

pub spec fn Sightings.has(self, partner: Str, address: Address) -> Bool {
  any key: SightingKey {
    key.0 == partner and @rows.row(key) is some(row) and row.block.has(address)
  }
}

// Whether the address is in a block of several that counts as in use, which only the limit causes.
pub spec fn Sightings.presumes(self, partner: Str, address: Address) -> Bool {
  any key: SightingKey {
    key.0 == partner
      and @rows.row(key) is some(row)
      and row.block.has(address)
      and row.block.first < row.block.last
  }
}

// Whether all that `earlier` had from the last 30 days is still on record.
pub spec fn Sightings.keeps_recent(self, earlier: Sightings, now: Moment) -> Bool {
  every partner: Text, address: Address, since: Moment {
    if now - since < 24h * 30 and earlier.has_since(partner, address, since) {
      @has_since(partner, address, since)
    }
  }
}

pub fn Sightings.new() -> Sightings {
  claim result.is_valid()

  Sightings {}
}

// Records traffic for the partners that hold these addresses, and returns how many had a holder.
// The others are ignored, since a gateway's list can be a little behind.
pub fn Sightings.record_all(edit self, list: Allowlist, addresses: [Address], now: Moment) -> Int {
  spec is_valid = (old self).is_valid()
  claim if is_valid { @is_valid() and @keeps_recent(old self, now) }

  // Each address counts for the partner that holds it, and no partner is given another's traffic.
  claim if is_valid and list.is_valid() { @has_all(list, addresses, now) }
  claim @adds_only_held(old self, list)

  var recorded = 0
  for done, address in addresses {
    invariant if is_valid { @is_valid() and @keeps_recent(old self, now) }
    invariant if is_valid and list.is_valid() { @has_all(list, addresses[..done], now) }

    (partner, held) = list.find_holder(address) else continue
    @record(partner, address, held, now)
    recorded += 1
  }

  recorded
}

spec fn Sightings.has_all(self, list: Allowlist, addresses: [Address], since: Moment) -> Bool {
  every address in addresses {
    every partner: Text {
      if list.holds(partner, address) { @has_since(partner, address, since) }
    }
  }
}

spec fn Sightings.adds_only_held(self, earlier: Sightings, list: Allowlist) -> Bool {
  every partner: Text, address: Address {
    if @has(partner, address) {
      earlier.has(partner, address) or list.holds(partner, address)
    }
  }
}

// Records traffic from an address in `held`, one of the partner's blocks. If the partner has too
// many addresses to keep, all of `held` counts as in use. Dropping the address instead could lead
// to a suggestion that shuts it out.
fn Sightings.record(edit self, partner: Str, address: Address, held: Block, now: Moment) {
  proved require held.has(address)
  claim if (old self).is_valid() { @is_valid() and @has_since(partner, address, now) }

  // Nothing is lost, and nothing is added outside this partner's `held`.
  claim every anyone: Text, other: Address, since: Moment {
    if (old self).is_valid() and (old self).has_since(anyone, other, since) {
      @has_since(anyone, other, since)
    }
  }

  claim every anyone: Text, other: Address {
    if @has(anyone, other) {
      (old self).has(anyone, other) or (anyone == partner and held.has(other))
    }
  }

  has_room = @rows.has((partner, address, address)) or @rows.count_under(partner) < max_rows
  block = if has_room { Block.single(address) } else { held }
  key: SightingKey = (partner, block.first, block.last)

  // If the clock is behind, this mustn't cut short the time that an earlier report is kept for.
  if @rows.get(key) is some(earlier) and now <= earlier.reported_at { return }
  @rows.put(key, Sighting { block, reported_at: now })
}

// Returns the blocks that a partner is using, in order.
pub fn Sightings.used_by(self, partner: Str) -> List<Block> {
  claim every address: Address { covers(result, address) == @has(partner, address) }
  claim every block: Block {
    result.has(block) == any key: SightingKey {
      key.0 == partner and @rows.row(key) is some(row) and row.block == block
    }
  }

  rows = @rows.all().under(partner).to_list()
  prove every (key, row) in rows { key.0 == partner and @rows.row(key) == some(row) }
  rows.map(((_, row)) => row.block)
}

// Returns the blocks of several addresses that the limit has marked as in use for a partner.
pub fn Sightings.presumed_for(self, partner: Str) -> List<Block> {
  claim every address: Address { covers(result, address) == @presumes(partner, address) }

  @used_by(partner).filter(block => block.first < block.last)
}

pub fn Sightings.times_to_forget(self) -> store.Times<SightingKey> {
  @rows.times(it => it.forgotten)
}

// Removes a sighting that's due, and a batch of any others, since a report's all fall due together.
pub fn Sightings.forget(edit self, due: SightingKey, now: Moment) {
  claim if (old self).is_valid() { @is_valid() }
  claim @keeps_recent(old self, now)
  claim if @rows.row(due) is some(row) { now - row.reported_at < 24h * 30 }

  for key in [due] + @rows.all_by(it => it.forgotten.index).through(now).limit(1_000).keys() {
    if @rows.get(key) is some(row) and now - row.reported_at >= retention { @rows.remove(key) }
  }
}
