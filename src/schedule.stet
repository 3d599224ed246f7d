// What the passing of time does to the State.
part of state

// Whether the grant is still saved as live, though its end date has come.
spec fn State.is_overdue(self, key: (Text, Text), now: Moment) -> Bool {
  @grants.row(key) is some(row) and row.status is :live and row.ends_at <= now
}

pub fn State.has_overdue_grant(self, now: Moment) -> Bool {
  claim result == any key: (Text, Text) { @is_overdue(key, now) }

  due = @grants.all_by(it => it.expires.index).through(now).limit(1).keys()
  prove every key in due { @grants.row(key) is not none }
  prove every key in due { @is_overdue(key, now) }
  prove every key: (Text, Text) {
    if @is_overdue(key, now) { due.size > 0 }
  }

  not due.is_empty()
}

pub fn State.has_own_overdue_grant(self, partner: Str, now: Moment) -> Bool {
  claim result == any id: Text { @is_overdue((partner, id), now) }

  rows = @grants.all_with_key(it => it.live, partner).to_list()
  prove every (key, row) in rows {
    key.0 == partner and row.status is :live and @grants.row((partner, key.1)) == some(row)
  }

  rows.any(((_, row)) => row.ends_at <= now)
}

// Closes each of a partner's grants whose end date has come.
fn State.expire_grants(edit self, partner: Str, now: Moment) {
  claim if (old self).is_valid() { succeeds and @is_valid() }
  claim identical(self, State { ..old self, grants: @grants, allowlist: @allowlist })
  claim @allowlist.open.is_edit_of(old @allowlist.open)
  claim every key: (Text, Text) {
    if key.0 == partner and (old self).is_overdue(key, now) {
      (old @grants).row(key) is some(row)
        and @grants.row(key) == some(Grant { ..row, status: :expired })
    } else {
      @grants.row(key) == (old @grants).row(key)
    }
  }

  // Afterward the partner holds the addresses of its grants that haven't ended, and no others.
  claim if (old self).is_valid() {
    every address: Address {
      @allowlist.holds(partner, address) == (old self).is_entitled_at(partner, address, now)
    }
  }

  keys = @grants.all_with_key(it => it.live, partner).keys()
  prove every key: (Text, Text) {
    keys.has(key) == (key.0 == partner and @grants.row(key) is some(row) and row.status is :live)
  }

  for done, key in keys {
    invariant every other: (Text, Text) {
      if keys[..done].has(other) and (old self).is_overdue(other, now) {
        (old @grants).row(other) is some(row)
          and @grants.row(other) == some(Grant { ..row, status: :expired })
      } else {
        @grants.row(other) == (old @grants).row(other)
      }
    }

    _ = @grants.update(key, row => if row.ends_at <= now { row.status = :expired })
  }

  proof others_stay_valid(old self, self, partner)
  @compile(partner)
}

// Returns each partner that has something overdue, once.
fn State.overdue_partners(self, now: Moment) -> List<Text> {
  keys = @grants.all_by(it => it.expires.index).through(now).keys()
  Set.of(keys.map(key => key.0)).keys()
}

// Carries out all that's due, for every partner.
pub fn State.advance(edit self, now: Moment) {
  for partner in @overdue_partners(now) { @expire_grants(partner, now) }
}
