// Keeps an address from being booked to two partners for the same moment.
part of state

// No address is booked to two partners for the same moment. `rules` proves that every change keeps
// it so.
pub spec fn State.has_no_clash(self) -> Bool {
  every one: Text, other: Text, address: Address, at: Moment {
    if @is_entitled_at(one, address, at) and @is_entitled_at(other, address, at) { one == other }
  }
}

// That's also true of data from before anything could be booked ahead.
pub proof fn earlier_data_has_no_clash(state: State) {
  require state.is_valid()
  require every key: (Text, Text) {
    state.grants.row(key)?.status != some(:scheduled)
      and state.exclusions.row(key)?.is_scheduled != some(true)
  }

  claim state.has_no_clash()
}

// Whether two partners are both due to hold the address at this time.
spec fn State.is_clash(self, one: Str, other: Str, address: Address, at: Moment) -> Bool {
  one != other and @is_entitled_at(one, address, at) and @is_entitled_at(other, address, at)
}

pub spec fn State.has_rival_from(self, partner: Str, now: Moment) -> Bool {
  any other: Text, address: Address, at: Moment {
    now <= at and @is_clash(partner, other, address, at)
  }
}

// Whether nobody is due to hold anything that they weren't before.
pub spec fn State.books_no_more_than(self, before: State) -> Bool {
  every partner: Text, address: Address, at: Moment {
    if @is_entitled_at(partner, address, at) { before.is_entitled_at(partner, address, at) }
  }
}

// After one partner's rows are edited, only its own clashes from now on need to be looked for.
proof fn edit_adds_no_clash(before: State, after: State, edited: Str, now: Moment) {
  require every key: (Text, Text) {
    key.0 == edited
      or (identical(after.grants.row(key), before.grants.row(key))
        and identical(after.exclusions.row(key), before.exclusions.row(key)))
  }

  claim if before.has_no_clash()
      and after.is_settled(now)
      and not after.has_rival_from(edited, now) {
    after.has_no_clash()
  }

  prove every partner: Text, address: Address, at: Moment {
    partner == edited
      or after.is_granted_at(partner, address, at) == before.is_granted_at(partner, address, at)
  }

  prove every partner: Text, address: Address, at: Moment {
    partner == edited
      or after.is_excluded_at(partner, address, at) == before.is_excluded_at(partner, address, at)
  }

  dates_agree(after, now)
}

// Returns a partner's live and scheduled grants.
fn State.booked_grants(self, partner: Str) -> List<((Text, Text), Grant)> {
  claim every (key, row) in result {
    key.0 == partner and row.is_booked() and @grants.row((partner, key.1)) == some(row)
  }

  claim every id: Text {
    if @grants.row((partner, id)) is some(row) and row.is_booked() {
      result.has(((partner, id), row))
    }
  }

  @grants.all_with_key(it => it.live, partner).to_list()
    + @grants.all_with_key(it => it.scheduled, partner).to_list()
}

// Returns what a partner is due to hold from now on.
fn State.calendar_of(self, partner: Str, now: Moment) -> Calendar {
  claim every address: Address, at: Moment {
    result.has(address, at) == (now <= at and @is_entitled_at(partner, address, at))
  }

  bookings = @booked_grants(partner).flat_map(((_, row)) => bookings_of(row, now))
  prove every address: Address, at: Moment {
    books(bookings, address, at) == (now <= at and @is_granted_at(partner, address, at))
  }

  cuts = @exclusions_of(partner).map(((_, row)) => {
    Onset { block: row.block, from: if row.is_scheduled { row.start() } else { now } }
  })

  prove every address: Address, at: Moment {
    if now <= at {
      reaches(cuts, address, at) == @is_excluded_at(partner, address, at)
    }
  }

  Calendar.new(bookings, cuts)
}

fn bookings_of(row: Grant, now: Moment) -> List<Booking> {
  claim every address: Address, at: Moment {
    if row.is_booked() {
      books(result, address, at) == (now <= at and runs_at(row, at) and covers(row.blocks, address))
    }
  }

  from = if row.status is :scheduled { max(row.start(), now) } else { now }
  row.blocks.map(block => Booking { block, from, until: row.ends_at })
}

// Fails with 409 if the partner and another are due to hold one address later on.
fn State.refuse_later_clash(self, partner: Str, now: Moment) {
  claim if fails { @has_rival_from(partner, now) }
  claim if succeeds and not @has_rival(partner) { not @has_rival_from(partner, now) }

  if @find_later_clash(partner, now) is some((rival, clash)) { fail address_taken(clash, rival) }
}

// Returns the partner's earliest clash from now on, and whom it's with. Two live grants that ever
// clash do so now, which `compile` finds, so this may overlook those.
fn State.find_later_clash(self, partner: Str, now: Moment) -> (Text, Onset)? {
  claim every address: Address {
    if result is some((rival, clash)) and clash.block.has(address) {
      now <= clash.from and @is_clash(partner, rival, address, clash.from)
    }
  }

  claim every other: Text, address: Address, at: Moment {
    if not @has_rival(partner) and now <= at and @is_clash(partner, other, address, at) {
      result is some((_, clash)) and clash.from <= at
    }
  }

  candidates = @grants_in_the_way(partner)
  if candidates.is_empty() { return none }
  ours = @calendar_of(partner, now)
  wanted = ours.addresses()
  rivals = partners_near(candidates, wanted)

  var first: (Text, Onset)? = none
  for done, rival in rivals {
    invariant every other: Text, address: Address, at: Moment {
      if rivals[..done].has(other) and now <= at and @is_clash(partner, other, address, at) {
        first is some((_, clash)) and clash.from <= at
      }
    }

    if rival == partner { continue }
    clash = ours.first_clash(@calendar_of(rival, now).near(wanted)) else continue
    if first is some((_, earlier)) and earlier.from <= clash.from { continue }
    first = (copy rival, clash)
  }

  first
}

// Returns the grants that may clash with a partner's later on, but not now. Unless the partner has
// a scheduled grant, those are just the scheduled ones, so an ordinary approval stays quick.
fn State.grants_in_the_way(self, partner: Str) -> List<((Text, Text), Grant)> {
  claim every other: Text, address: Address, at: Moment {
    if not @has_rival(partner) and @is_clash(partner, other, address, at) {
      any (key, row) in result { key.0 == other and covers(row.blocks, address) }
    }
  }

  if @grants.all_with_key(it => it.scheduled, partner).keys().is_empty() {
    prove every id: Text { @grants.row((partner, id))?.status != some(:scheduled) }
    @all_scheduled()
  } else {
    @all_booked()
  }
}

fn State.all_scheduled(self) -> List<((Text, Text), Grant)> {
  claim every key: (Text, Text) {
    if @grants.row(key) is some(row) and row.status is :scheduled { result.has((key, row)) }
  }

  @grants.all_by(it => it.scheduled).to_list()
}

fn State.all_booked(self) -> List<((Text, Text), Grant)> {
  claim every key: (Text, Text) {
    if @grants.row(key) is some(row) and row.is_booked() { result.has((key, row)) }
  }

  @grants.all_by(it => it.due.index).to_list()
}

// Returns the partner of each of these grants that has any of the addresses, once.
fn partners_near(rows: [((Text, Text), Grant)], addresses: BlockSet) -> List<Text> {
  claim every (key, row) in rows {
    every address: Address {
      if addresses.is_compact() and addresses.has(address) and covers(row.blocks, address) {
        result.has(key.0)
      }
    }
  }

  var found = Set<Text>()
  for done, (key, row) in rows {
    invariant every i in 0..done {
      every address: Address {
        if addresses.is_compact() and addresses.has(address) and covers(rows[i].1.blocks, address) {
          found.has(rows[i].0.0)
        }
      }
    }

    if addresses.find_any_overlap(row.blocks) is not none { found.add(key.0) }
  }

  found.keys()
}

fn address_taken(clash: Onset, holder: Str) -> error.Error {
  error.with_sentence(
    error.conflict(code: "address_taken"),
    "Another partner holds some of these addresses.",
    [("block", "{clash.block}"), ("held_by", holder), ("from", time.format(clash.from))],
  )
}
