// What the State means, in the terms that its claims use. None of this runs.
part of state

// Whether the address is in one of the partner's live grants, and in none of its started
// exclusions.
spec fn State.is_entitled(self, partner: Str, address: Address) -> Bool {
  @is_granted(partner, address) and not @is_excluded(partner, address)
}

// The same at a given time, going by the dates. What has started counts as started at any time.
spec fn State.is_entitled_at(self, partner: Str, address: Address, at: Moment) -> Bool {
  @is_granted_at(partner, address, at) and not @is_excluded_at(partner, address, at)
}

spec fn State.is_granted_at(self, partner: Str, address: Address, at: Moment) -> Bool {
  any id: Text {
    @grants.row((partner, id)) is some(row) and runs_at(row, at) and covers(row.blocks, address)
  }
}

spec fn runs_at(row: Grant, at: Moment) -> Bool {
  (row.status is :live or (row.status is :scheduled and row.start() <= at)) and at < row.ends_at
}

spec fn State.is_granted(self, partner: Str, address: Address) -> Bool {
  any id: Text {
    @grants.row((partner, id)) is some(row) and row.status is :live and covers(row.blocks, address)
  }
}

pub spec fn State.is_excluded(self, partner: Str, address: Address) -> Bool {
  any id: Text {
    @exclusions.row((partner, id)) is some(row) and not row.is_scheduled and row.block.has(address)
  }
}

// The same, but counting the exclusions that start by this time.
pub spec fn State.is_excluded_at(self, partner: Str, address: Address, at: Moment) -> Bool {
  any id: Text {
    @exclusions.row((partner, id)) is some(row) and row.cuts_at(at) and row.block.has(address)
  }
}

// Whether the address is in this grant, and hasn't been cut out from its partner.
pub spec fn State.opens(self, partner: Str, id: Str, address: Address) -> Bool {
  @grants.row((partner, id)) is some(row)
    and covers(row.blocks, address)
    and not @is_excluded(partner, address)
}

// The same, but counting the exclusions that start by this time.
spec fn State.opens_at(self, partner: Str, id: Str, address: Address, at: Moment) -> Bool {
  @grants.row((partner, id)) is some(row)
    and covers(row.blocks, address)
    and not @is_excluded_at(partner, address, at)
}

// Whether each grant that has been shortened, but not ended, is replaced by one with an open
// address, or by one whose start has come and that had an open address then.
pub spec fn State.moves_keep_access(self, before: State, now: Moment) -> Bool {
  every partner: Text, id: Text {
    if @has_shortened(before, partner, id) {
      @has_open_successor(partner, id)
        or any next: Text { before.is_due_move(partner, next, id, now) }
    }
  }
}

pub spec fn State.has_shortened(self, before: State, partner: Str, id: Str) -> Bool {
  before.grants.row((partner, id)) is some(earlier)
    and @grants.row((partner, id)) is some(later)
    and later.ends_at < earlier.ends_at
    and later.status is not :ended
}

pub spec fn State.has_open_successor(self, partner: Str, id: Str) -> Bool {
  any next: Text, address: Address {
    @grants.row((partner, next)) is some(successor)
      and successor.status is :live
      and successor.replaces?.grant == id
      and @opens(partner, next, address)
  }
}

// Whether `next` is a scheduled move from `id`, whose start has come, and that wasn't all cut out
// then.
spec fn State.is_due_move(self, partner: Str, next: Str, id: Str, now: Moment) -> Bool {
  @grants.row((partner, next)) is some(successor)
    and successor.status is :scheduled
    and successor.start() <= now
    and successor.replaces?.grant == id
    and not @is_all_excluded(partner, successor.blocks, successor.start())
}

pub spec fn State.is_all_excluded(self, partner: Str, blocks: [Block], at: Moment) -> Bool {
  every address: Address {
    if covers(blocks, address) { @is_excluded_at(partner, address, at) }
  }
}

// Whether the wait for a suggestion has begun again for just the live grants that got an address
// back. A scheduled grant's wait hasn't begun, and moves with its start.
pub spec fn State.watches_what_reopened(self, before: State, now: Moment) -> Bool {
  every partner: Text, id: Text {
    if before.grants.row((partner, id)) is some(earlier)
        and earlier.is_booked()
        and earlier.watched_since() is some(start)
        and @grants.row((partner, id)) is some(later)
        and (later.status is not :scheduled or later.starts_at == earlier.starts_at) {
      has_regained = later.status is :live and any address: Address {
        @opens_at(partner, id, address, now) and not before.opens_at(partner, id, address, now)
      }

      later.watched_since() == some(if has_regained { max(start, now) } else { start })
    }
  }
}

// Whether the partner is entitled to an address that another partner is entitled to as well.
spec fn State.has_rival(self, partner: Str) -> Bool {
  any other: Text, address: Address {
    other != partner and @is_entitled(partner, address) and @is_entitled(other, address)
  }
}

// Each partner holds just what it's entitled to. A new store is valid, and `rules` proves that
// every change keeps it so.
pub spec fn State.is_valid(self) -> Bool {
  @allowlist.is_valid() and every partner: Text, address: Address {
    @allowlist.holds(partner, address) == @is_entitled(partner, address)
  }
}

// The saved versions, taken in order, make the list.
pub spec fn State.is_versioned(self) -> Bool { @history.leads_to(@allowlist.open) }

spec fn State.is_valid_except_for(self, edited: Str) -> Bool {
  opaque
  @allowlist.is_valid() and every partner: Text, address: Address {
    partner == edited or @allowlist.holds(partner, address) == @is_entitled(partner, address)
  }
}

// After one partner's rows are edited, only that partner needs to be compiled.
proof fn others_stay_valid(before: State, after: State, edited: Str) {
  require identical(after.allowlist, before.allowlist)
  require every key: (Text, Text) {
    key.0 == edited
      or (identical(after.grants.row(key), before.grants.row(key))
        and identical(after.exclusions.row(key), before.exclusions.row(key)))
  }

  claim if before.is_valid() { after.is_valid_except_for(edited) }

  prove every partner: Text, address: Address {
    partner == edited or after.is_granted(partner, address) == before.is_granted(partner, address)
  }

  prove every partner: Text, address: Address {
    partner == edited or after.is_excluded(partner, address) == before.is_excluded(partner, address)
  }
}

pub proof fn new_state_is_valid() {
  claim State {}.is_valid() and State {}.is_versioned() and State {}.sightings.is_valid()
  claim State {}.has_no_clash()
}

// What that means for gateways and partners.
pub proof fn valid_state_is_safe(state: State, address: Address) {
  require state.is_valid()

  // The list that's served opens an address exactly when some partner is entitled to it.
  claim covers(state.allowlist.open.blocks(), address)
    == any partner: Text { state.is_entitled(partner, address) }

  // No address belongs to two partners.
  claim every one: Text, other: Text {
    if state.is_entitled(one, address) and state.is_entitled(other, address) { one == other }
  }
}

// Once nothing is overdue, which reads of the list wait for, that holds by the clock too.
pub proof fn list_is_up_to_date(state: State, address: Address, now: Moment) {
  require state.is_valid() and not state.has_overdue(now)
  claim covers(state.allowlist.open.blocks(), address)
    == any partner: Text { state.is_entitled_at(partner, address, now) }

  valid_state_is_safe(state, address)
}
