// What the passing of time does to the State.
part of state

// Whether the grant's start or end date has come, and that isn't saved yet.
spec fn State.is_overdue(self, key: (Text, Text), now: Moment) -> Bool {
  @grants.row(key) is some(row)
    and ((row.is_booked() and row.ends_at <= now)
      or (row.status is :scheduled and row.start() <= now))
}

// Whether the exclusion's start has come, and that isn't saved yet.
spec fn State.is_cut_overdue(self, key: (Text, Text), now: Moment) -> Bool {
  @exclusions.row(key) is some(row) and row.is_scheduled and row.start() <= now
}

pub fn State.has_overdue(self, now: Moment) -> Bool {
  claim result == any key: (Text, Text) { @is_overdue(key, now) or @is_cut_overdue(key, now) }

  due = @grants.all_by(it => it.due.index).through(now).limit(1).keys()
  prove every key in due { @grants.row(key) is not none }
  prove every key in due { @is_overdue(key, now) }
  prove every key: (Text, Text) {
    if @is_overdue(key, now) { due.size > 0 }
  }

  cuts = @exclusions.all_by(it => it.due.index).through(now).limit(1).keys()
  prove every key in cuts { @exclusions.row(key) is not none }
  prove every key in cuts { @is_cut_overdue(key, now) }
  prove every key: (Text, Text) {
    if @is_cut_overdue(key, now) { cuts.size > 0 }
  }

  not due.is_empty() or not cuts.is_empty()
}

pub fn State.has_own_overdue(self, partner: Str, now: Moment) -> Bool {
  claim result == any id: Text {
    @is_overdue((partner, id), now) or @is_cut_overdue((partner, id), now)
  }

  @has_own_overdue_start(partner, now)
    or @booked_grants(partner).any(((_, row)) => row.ends_at <= now)
}

pub fn State.has_own_overdue_start(self, partner: Str, now: Moment) -> Bool {
  claim result == any id: Text {
    @is_cut_overdue((partner, id), now)
      or (@grants.row((partner, id)) is some(row)
        and row.status is :scheduled
        and row.start() <= now)
  }

  @booked_grants(partner).any(((_, row)) => row.status is :scheduled and row.start() <= now)
    or @exclusions_of(partner).any(((_, row)) => row.is_scheduled and row.start() <= now)
}

// Returns each partner that has something overdue, once.
fn State.overdue_partners(self, now: Moment) -> List<Text> {
  keys = @grants.all_by(it => it.due.index).through(now).keys()
    + @exclusions.all_by(it => it.due.index).through(now).keys()
  Set.of(keys.map(key => key.0)).keys()
}

// Carries out all that's due, for every partner. Closings go first, so that an address is free by
// the time that its next holder's grant opens.
pub fn State.advance(edit self, now: Moment) {
  @start_overlaps(now)
  for partner in @overdue_partners(now) { @close_due(partner, now) }
  for partner in @overdue_partners(now) { @open_due(partner, now) }
}

// The same, but only if any of it is this partner's, so that others' bookings can't get in the way
// of a change that's just about this one.
pub fn State.advance_for(edit self, partner: Str, now: Moment) {
  if @has_own_overdue(partner, now) { @advance(now) }
}

// Begins the overlap of each move that's due, as of its own start. That needs the old grants and
// the exclusions as they were then, so it comes before any are closed or started. The order of the
// moves doesn't matter, since an old grant gets the earliest of their end dates.
fn State.start_overlaps(edit self, now: Moment) {
  for (key, row) in @grants.all_by(it => it.due.index).through(now).to_list() {
    if row.status is :scheduled and row.start() <= now { @start_overlap(key.0, row, row.start()) }
  }
}

// Shortens the old grant of a move that starts at this time, unless all of the move is cut out.
pub fn State.start_overlap(edit self, partner: Str, successor: Grant, start: Moment) {
  move = successor.replaces else return
  replaced = @replaced_by(partner, move)
  if replaced.is_live(start) and not @excludes_all(partner, successor.blocks, start) {
    ends_at = move.old_grant_ends_at(start, replaced.ends_at)
    @grants.put((partner, move.grant), Grant { ..replaced, ends_at })
  }
}

pub fn State.replaced_by(self, partner: Str, move: Move) -> Grant {
  @grants.get((partner, move.grant)) else panic("a grant that was once live is never removed")
}

// Closes each of a partner's grants whose end date has come, and starts its exclusions that are
// due.
fn State.close_due(edit self, partner: Str, now: Moment) {
  for (key, row) in @booked_grants(partner) {
    if row.ends_at <= now { @grants.put(key, Grant { ..row, status: :expired }) }
  }

  for (key, row) in @exclusions_of(partner) {
    if row.is_scheduled and row.start() <= now { @exclusions.put(key, row.as_of(now)) }
  }

  proof others_stay_valid(old self, self, partner)
  @compile(partner, now)
}

// Opens each of a partner's grants whose start has come.
fn State.open_due(edit self, partner: Str, now: Moment) {
  for (key, row) in @booked_grants(partner) {
    if row.status is :scheduled and row.start() <= now {
      @grants.put(key, Grant { ..row, status: :live })
    }
  }

  proof others_stay_valid(old self, self, partner)
  @compile(partner, now)
}

// Whether the passing of time accounts for this edit to a grant, whoever's change it's in.
fn State.is_due_step(self, key: (Text, Text), edited: Grant?, now: Moment) -> Bool {
  (some(earlier), some(later)) = (@grants.get(key), edited) else return false
  match (earlier.status, later.status) {
    (:scheduled, :live) => earlier.start() <= now
    (:scheduled | :live, :expired) => later.ends_at <= now
    (:live, :live) => later == Grant { ..earlier, ends_at: later.ends_at }
      and @grants.all_with_key(it => it.moves, key).values().any(move => move.start() <= now)
    else => false
  }
}
