// The edits that routes make to grants and exclusions, which keep the allowlist in step.
part of state

// Saves a new request, which opens and reserves nothing.
pub fn State.add_request(edit self, key: (Text, Text), take row: Grant) {
  proved require row.status is :pending
  claim (old @grants).row(key) is none and @grants.row(key) == some(old row)
  claim @grants.differs_only_at(old @grants, key)
  claim identical(self, State { ..old self, grants: @grants })
  claim if (old self).is_valid() { @is_valid() }
  claim if (old self).has_no_clash() { @has_no_clash() }

  @grants.insert(key, row)
}

// Saves a grant, and opens or closes its addresses. It fails with 409 if two partners would then
// hold one address, now or later. To book a grant, use a write that goes by everyone's dates, or
// one that's over may be in the way.
pub fn State.save_grant(edit self, key: (Text, Text), take row: Grant, now: Moment) {
  claim @grants.row(key) == some(old row) and @grants.differs_only_at(old @grants, key)
  claim identical(self, State { ..old self, grants: @grants, allowlist: @allowlist })
  claim @allowlist.open.is_edit_of(old @allowlist.open)
  claim if succeeds and (old self).is_valid() { @is_valid() }
  claim if (old self).is_valid() and (old row).is_booked() and @is_settled(now) {
    fails == @has_rival_from(key.0, now)
  }

  claim if succeeds
      and (old self).is_valid()
      and (old self).has_no_clash()
      and (@is_settled(now) or not (old row).is_booked()) {
    @has_no_clash()
  }

  // Nothing can stop a grant from being closed.
  claim if (old self).is_valid() and not (old row).is_booked() { succeeds }

  is_booked = row.is_booked()
  @grants.put(key, row)
  proof others_stay_valid(old self, self, key.0)
  proof dates_agree(self, now)
  @compile(key.0, now)
  if is_booked { @refuse_later_clash(key.0, now) }
  proof edit_adds_no_clash(old self, self, key.0, now)
}

// Saves a new exclusion, and closes its addresses if it has started.
pub fn State.cut_out(edit self, key: (Text, Text), take row: Exclusion, now: Moment) {
  proved require @exclusions.row(key) is none
  claim @exclusions.row(key) == some(old row) and @exclusions.differs_only_at(old @exclusions, key)
  claim identical(self, State { ..old self, exclusions: @exclusions, allowlist: @allowlist })
  claim @watches_what_reopened(old self, now)
  claim @allowlist.open.is_edit_of(old @allowlist.open)

  // Nothing can stop a range from being cut out.
  claim if (old self).is_valid() { succeeds and @is_valid() }
  claim if (old self).has_no_clash() { @has_no_clash() }

  @exclusions.put(key, row)
  proof others_stay_valid(old self, self, key.0)
  @compile(key.0, now)
}

// Removes an exclusion. A grant that gets an address back begins its wait for a suggestion again.
// Like booking a grant, this fails with 409 for a clash, so its write has to go by everyone's
// dates.
pub fn State.lift(edit self, key: (Text, Text), now: Moment) {
  proved require @exclusions.row(key) is not none
  claim @exclusions.row(key) is none and @exclusions.differs_only_at(old @exclusions, key)
  claim identical(self, State {
    ..old self,
    exclusions: @exclusions,
    grants: @grants,
    allowlist: @allowlist,
  })

  claim @only_restarts_waits(old self, key.0) and @watches_what_reopened(old self, now)
  claim @allowlist.open.is_edit_of(old @allowlist.open)
  claim if succeeds and (old self).is_valid() { @is_valid() }
  claim if (old self).is_valid() and @is_settled(now) { fails == @has_rival_from(key.0, now) }
  claim if succeeds and (old self).is_valid() and (old self).has_no_clash() and @is_settled(now) {
    @has_no_clash()
  }

  lifted = @exclusions.get(key) else panic("only an exclusion that exists is lifted")
  @exclusions.remove(key)
  if lifted.cuts_at(now) { @restart_waits(key.0, lifted.block, now) }

  proof others_stay_valid(old self, self, key.0)
  proof dates_agree(self, now)
  @compile(key.0, now)
  @refuse_later_clash(key.0, now)
  proof edit_adds_no_clash(old self, self, key.0, now)
}

// Whether the grants are as before, apart from when this partner's live ones were reopened.
spec fn State.only_restarts_waits(self, before: State, partner: Str) -> Bool {
  @grants.has_same_origin(before.grants) and every key: (Text, Text) {
    if key.0 == partner and before.grants.row(key) is some(earlier) and earlier.status is :live {
      @grants.row(key) is some(later)
        and later == Grant { ..earlier, reopened_at: later.reopened_at }
    } else {
      @grants.row(key) == before.grants.row(key)
    }
  }
}

// Restarts the wait for a suggestion of each of a partner's live grants that now opens any of
// `lifted`.
fn State.restart_waits(edit self, partner: Str, lifted: Block, now: Moment) {
  claim identical(self, State { ..old self, grants: @grants })
  claim @only_restarts_waits(old self, partner)
  claim every id: Text {
    if (old @grants).row((partner, id)) is some(earlier) and earlier.status is :live {
      has_regained = any address: Address {
        lifted.has(address) and (old self).opens_at(partner, id, address, now)
      }

      @grants.row((partner, id)) == some(if has_regained { earlier.reopened(now) } else { earlier })
    }
  }

  given_back = BlockSet.of([lifted], @excluded_at(partner, now))
  keys = @grants.all_with_key(it => it.live, partner).keys()
  prove every key: (Text, Text) {
    keys.has(key) == (key.0 == partner and @grants.row(key) is some(row) and row.status is :live)
  }

  for done, key in keys {
    invariant every other: (Text, Text) {
      if keys[..done].has(other)
          and (old @grants).row(other) is some(row)
          and any address: Address { covers(row.blocks, address) and given_back.has(address) } {
        @grants.row(other) == some(row.reopened(now))
      } else {
        @grants.row(other) == (old @grants).row(other)
      }
    }

    if @grants.get(key) is some(row) and given_back.find_any_overlap(row.blocks) is not none {
      @grants.put(key, row.reopened(now))
    }
  }
}

// Brings the allowlist up to date with a partner's grants and exclusions. It fails with 409 if the
// partner would get an address that another holds.
fn State.compile(edit self, partner: Str, now: Moment) {
  claim identical(self, State { ..old self, allowlist: @allowlist })
  claim @allowlist.open.is_edit_of(old @allowlist.open)
  claim if succeeds and (old self).is_valid_except_for(partner) { @is_valid() }
  claim if (old self).is_valid_except_for(partner) { fails == (old self).has_rival(partner) }

  wanted = BlockSet.of(@granted_to(partner), @excluded_from(partner))
  @allowlist.assign(partner, wanted) catch taken {
    found = @allowlist.find_holder(taken.block.first)

    // So the refusal names another partner, and is never a panic.
    prove if (old self).is_valid_except_for(partner) {
      found is some((other, _)) and other != partner
    }

    (holder, held) = found else panic("what's taken has a holder")
    fail address_taken(Onset { block: taken.block.common_part(held), from: now }, holder)
  }
}
