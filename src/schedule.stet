// What the passing of time does to the State.
part of state

// Whether the grant's start or end date has come, and that isn't saved yet.
pub spec fn State.is_overdue(self, key: (Text, Text), now: Moment) -> Bool {
  @grants.row(key) is some(row)
    and ((row.is_booked() and row.ends_at <= now)
      or (row.status is :scheduled and row.start() <= now))
}

// Whether the exclusion's start has come, and that isn't saved yet.
spec fn State.is_cut_overdue(self, key: (Text, Text), now: Moment) -> Bool {
  @exclusions.row(key) is some(row) and row.is_scheduled and row.start() <= now
}

pub spec fn State.is_settled(self, now: Moment) -> Bool {
  every key: (Text, Text) { not @is_overdue(key, now) and not @is_cut_overdue(key, now) }
}

// Once nothing is overdue, the saved statuses say just what the dates do, and an earlier time has
// nothing that this one doesn't.
proof fn dates_agree(state: State, now: Moment) {
  claim every partner: Text, address: Address {
    if state.is_settled(now) {
      state.is_entitled(partner, address) == state.is_entitled_at(partner, address, now)
    }
  }

  claim every partner: Text, address: Address, at: Moment {
    if state.is_settled(now) and at <= now and state.is_entitled_at(partner, address, at) {
      state.is_entitled_at(partner, address, now)
    }
  }
}

pub fn State.has_overdue(self, now: Moment) -> Bool {
  claim result == not @is_settled(now)

  @has_overdue_grant(now) or @has_overdue_cut(now)
}

fn State.has_overdue_grant(self, now: Moment) -> Bool {
  claim result == any key: (Text, Text) { @is_overdue(key, now) }

  due = @grants.all_by(it => it.due.index).through(now).limit(1).keys()
  prove every key in due { @grants.row(key) is not none }
  prove every key in due { @is_overdue(key, now) }
  prove every key: (Text, Text) {
    if @is_overdue(key, now) { due.size > 0 }
  }

  not due.is_empty()
}

fn State.has_overdue_cut(self, now: Moment) -> Bool {
  claim result == any key: (Text, Text) { @is_cut_overdue(key, now) }

  cuts = @exclusions.all_by(it => it.due.index).through(now).limit(1).keys()
  prove every key in cuts { @exclusions.row(key) is not none }
  prove every key in cuts { @is_cut_overdue(key, now) }
  prove every key: (Text, Text) {
    if @is_cut_overdue(key, now) { cuts.size > 0 }
  }

  not cuts.is_empty()
}

pub fn State.has_own_overdue(self, partner: Str, now: Moment) -> Bool {
  claim result == any id: Text {
    @is_overdue((partner, id), now) or @is_cut_overdue((partner, id), now)
  }

  @has_own_overdue_grant(partner, now) or @has_own_overdue_cut(partner, now)
}

fn State.has_own_overdue_grant(self, partner: Str, now: Moment) -> Bool {
  claim result == any id: Text { @is_overdue((partner, id), now) }

  due = @grants.all_by(it => it.due_for).under(partner).through((partner, now)).limit(1).keys()
  prove every key in due { @grants.row(key) is not none }
  prove every key in due { key.0 == partner and @is_overdue((partner, key.1), now) }
  prove every id: Text {
    if @is_overdue((partner, id), now) { due.size > 0 }
  }

  not due.is_empty()
}

fn State.has_own_overdue_cut(self, partner: Str, now: Moment) -> Bool {
  claim result == any id: Text { @is_cut_overdue((partner, id), now) }

  cuts = @exclusions.all_by(it => it.due_for).under(partner).through((partner, now)).limit(1).keys()
  prove every key in cuts { @exclusions.row(key) is not none }
  prove every key in cuts { key.0 == partner }
  prove every key in cuts {
    @exclusions.row(key) is some(row) and (key.0, row.start()) <= (partner, now)
  }

  prove every key in cuts { @is_cut_overdue((partner, key.1), now) }
  prove every id: Text {
    if @is_cut_overdue((partner, id), now) { cuts.size > 0 }
  }

  not cuts.is_empty()
}

pub fn State.has_own_overdue_start(self, partner: Str, now: Moment) -> Bool {
  claim result == any id: Text {
    @is_cut_overdue((partner, id), now)
      or (@grants.row((partner, id)) is some(row)
        and row.status is :scheduled
        and row.start() <= now)
  }

  @booked_grants(partner).any(((_, row)) => row.status is :scheduled and row.start() <= now)
    or @exclusions_of(partner).any(((_, row)) => row.is_scheduled and row.start() <= now)
}

fn State.overdue_grants(self, now: Moment) -> List<(Text, Text)> {
  claim every key: (Text, Text) {
    if @is_overdue(key, now) { result.has(key) }
  }

  @grants.all_by(it => it.due.index).through(now).keys()
}

fn State.overdue_cuts(self, now: Moment) -> List<(Text, Text)> {
  claim every key: (Text, Text) {
    if @is_cut_overdue(key, now) { result.has(key) }
  }

  @exclusions.all_by(it => it.due.index).through(now).keys()
}

// Returns each partner that has something overdue, once.
fn State.overdue_partners(self, now: Moment) -> List<Text> {
  claim every key: (Text, Text) {
    if @is_overdue(key, now) or @is_cut_overdue(key, now) { result.has(key.0) }
  }

  keys = @overdue_grants(now) + @overdue_cuts(now)
  Set.of(keys.map(key => key.0)).keys()
}

// Whether only the grants, the exclusions and the allowlist have been edited.
spec fn State.is_edit_of(self, before: State) -> Bool {
  identical(self, State {
    ..before,
    grants: @grants,
    exclusions: @exclusions,
    allowlist: @allowlist,
  })
    and @grants.has_same_origin(before.grants)
    and @exclusions.has_same_origin(before.exclusions)
    and @allowlist.open.is_edit_of(before.allowlist.open)
}

// Whether each grant and exclusion is as it was, but for having the status that its dates give it,
// and for the end dates that moves set.
pub spec fn State.has_advanced(self, before: State, now: Moment) -> Bool {
  @is_edit_of(before) and @has_overlaps_from(before, now) and every key: (Text, Text) {
    @exclusions.row(key) == started(before.exclusions.row(key), now)
      and match (before.grants.row(key), @grants.row(key)) {
        (some(earlier), some(later)) =>
          some(later) == opened(closed(Grant { ..earlier, ends_at: later.ends_at }, now), now)
        (earlier, later) => earlier == later
      }
  }
}

// Whether each live grant ends when it was going to, or at the end of a due move's overlap,
// whichever comes first, and the others' dates are as they were.
spec fn State.has_overlaps_from(self, before: State, now: Moment) -> Bool {
  every partner: Text, id: Text {
    if before.grants.row((partner, id)) is some(earlier)
        and @grants.row((partner, id)) is some(later) {
      later.ends_at <= earlier.ends_at
        and (later.ends_at == earlier.ends_at
          or (earlier.status is :live and any next: Text {
            before.is_due_move(partner, next, id, now)
              and before.time_past_overlap(partner, next, later.ends_at) == 0s
          }))
        and every next: Text {
          if earlier.status is :live and before.is_due_move(partner, next, id, now) {
            before.time_past_overlap(partner, next, later.ends_at) <= 0s
          }
        }
    }
  }
}

spec fn closed(grant: Grant?, now: Moment) -> Grant? {
  if grant is some(row) and row.is_booked() and row.ends_at <= now {
    Grant { ..row, status: :expired }
  } else {
    grant
  }
}

spec fn opened(grant: Grant?, now: Moment) -> Grant? {
  if grant is some(row) and row.status is :scheduled and row.start() <= now {
    Grant { ..row, status: :live }
  } else {
    grant
  }
}

spec fn started(exclusion: Exclusion?, now: Moment) -> Exclusion? {
  if exclusion is some(row) and row.start() <= now {
    Exclusion { ..row, is_scheduled: false }
  } else {
    exclusion
  }
}

// Carries out all that's due, for every partner. Closings go first, so that an address is free by
// the time that its next holder's grant opens.
pub fn State.advance(edit self, now: Moment) {
  claim if succeeds { @has_advanced(old self, now) and @is_settled(now) }
  claim if succeeds and (old self).is_valid() { @is_valid() }
  claim if succeeds and (old self).has_no_clash() { @has_no_clash() }
  claim if succeeds { @watches_what_reopened(old self, now) }

  // No partner's access keeps another's grant from opening.
  claim if (old self).is_valid() and (old self).has_no_clash() { succeeds }

  @start_overlaps(now)
  proof shortening_is_safe(old self, self)
  spec shortened = self
  @close_all_due(now)
  prove @books_no_more_than(shortened)
  @open_all_due(now)
}

// What that means for gateways. An address that anyone was due to hold by now is in the new list,
// whoever had it before, unless a move of theirs has just begun. No other address is.
pub proof fn handover_leaves_no_gap(before: State, after: State, address: Address, now: Moment) {
  require after.has_advanced(before, now) and after.is_settled(now) and after.is_valid()

  spec is_listed = covers(after.allowlist.open.blocks(), address)
  claim every partner: Text {
    if before.is_entitled_at(partner, address, now) {
      is_listed or any next: Text, id: Text { before.is_due_move(partner, next, id, now) }
    }
  }

  claim if is_listed {
    any partner: Text { before.is_entitled_at(partner, address, now) }
  }

  prove every partner: Text {
    after.is_excluded(partner, address) == before.is_excluded_at(partner, address, now)
  }

  valid_state_is_safe(after, address)
}

// Begins the overlap of each move that's due, as of its own start. That needs the old grants and
// the exclusions as they were then, so it comes before any are closed or started. The order of the
// moves doesn't matter, since an old grant gets the earliest of their end dates.
fn State.start_overlaps(edit self, now: Moment) {
  claim @only_shortens(old self) and @has_overlaps_from(old self, now)

  keys = @overdue_grants(now)
  for done, key in keys {
    invariant @only_shortens(old self)
    invariant every partner: Text, id: Text {
      if (old @grants).row((partner, id)) is some(earlier)
          and @grants.row((partner, id)) is some(later)
          and later.ends_at != earlier.ends_at {
        any next: Text {
          (old self).is_due_move(partner, next, id, now)
            and (old self).time_past_overlap(partner, next, later.ends_at) == 0s
        }
      }
    }

    invariant every i in 0..done {
      every id: Text {
        (partner, next) = keys[i]
        if (old self).is_due_move(partner, next, id, now)
            and @grants.row((partner, id)) is some(later)
            and later.status is :live {
          (old self).time_past_overlap(partner, next, later.ends_at) <= 0s
        }
      }
    }

    if @grants.get(key) is some(row) and row.status is :scheduled and row.start() <= now {
      @start_overlap(key.0, row, row.start())
    }
  }
}

// How long after the end of a scheduled move's overlap this time is.
spec fn State.time_past_overlap(self, partner: Str, id: Str, at: Moment) -> Duration {
  row = @grants.row((partner, id)) else return 0s
  at - row.start() - Duration.from_seconds(row.replaces?.overlap_seconds else 0)
}

// Whether all is as before, except that live grants may end sooner.
pub spec fn State.only_shortens(self, before: State) -> Bool {
  identical(self, State { ..before, grants: @grants })
    and @grants.has_same_origin(before.grants)
    and every key: (Text, Text) {
      if before.grants.row(key) is some(earlier) and earlier.status is :live {
        @grants.row(key) is some(later)
          and later == Grant { ..earlier, ends_at: later.ends_at }
          and later.ends_at <= earlier.ends_at
      } else {
        @grants.row(key) == before.grants.row(key)
      }
    }
}

pub proof fn shortening_is_safe(before: State, after: State) {
  require after.only_shortens(before)
  claim if before.is_valid() { after.is_valid() }
  claim if before.has_no_clash() { after.has_no_clash() }

  prove every partner: Text, address: Address {
    after.is_granted(partner, address) == before.is_granted(partner, address)
  }

  prove after.books_no_more_than(before)
}

// Shortens the old grant of a move that starts at this time, unless all of the move is cut out.
pub fn State.start_overlap(edit self, partner: Str, successor: Grant, start: Moment) {
  claim @only_shortens(old self)
  claim every key: (Text, Text) {
    if successor.replaces is some(move)
        and key == (partner, move.grant)
        and (old @grants).row(key) is some(row)
        and row.is_live(start)
        and not (old self).is_all_excluded(partner, successor.blocks, start) {
      @grants.row(key)?.ends_at == some(move.old_grant_ends_at(start, row.ends_at))
    } else {
      @grants.row(key) == (old @grants).row(key)
    }
  }

  move = successor.replaces else return
  replaced = @replaced_by(partner, move)
  if replaced.is_live(start) and not @excludes_all(partner, successor.blocks, start) {
    ends_at = move.old_grant_ends_at(start, replaced.ends_at)
    @grants.put((partner, move.grant), Grant { ..replaced, ends_at })
  }
}

fn State.replaced_by(self, partner: Str, move: Move) -> Grant {
  @grants.get((partner, move.grant)) else panic("a grant that was once live is never removed")
}

// Closes each grant whose end date has come, and starts each exclusion that's due.
fn State.close_all_due(edit self, now: Moment) {
  claim if (old self).is_valid() { succeeds and @is_valid() }
  claim if succeeds {
    @is_edit_of(old self) and every key: (Text, Text) {
      @grants.row(key) == closed((old @grants).row(key), now)
        and @exclusions.row(key) == started((old @exclusions).row(key), now)
    }
  }

  partners = @overdue_partners(now)
  for done, partner in partners {
    invariant if (old self).is_valid() { @is_valid() }
    invariant every key: (Text, Text) {
      (row, cut) = ((old @grants).row(key), (old @exclusions).row(key))
      is_done = partners[..done].has(key.0)
      @grants.row(key) == (if is_done { closed(row, now) } else { row })
        and @exclusions.row(key) == (if is_done { started(cut, now) } else { cut })
    }

    @close_due(partner, now)
  }
}

fn State.close_due(edit self, partner: Str, now: Moment) {
  claim @is_edit_of(old self)
  claim if (old self).is_valid() { succeeds and @is_valid() }
  claim every key: (Text, Text) {
    (row, cut) = ((old @grants).row(key), (old @exclusions).row(key))
    @grants.row(key) == (if key.0 == partner { closed(row, now) } else { row })
      and @exclusions.row(key) == (if key.0 == partner { started(cut, now) } else { cut })
  }

  rows = @booked_grants(partner)
  for done, (key, row) in rows {
    invariant every other: (Text, Text) {
      was = (old @grants).row(other)
      @grants.row(other)
        == if rows[..done].any(it => it.0 == other) { closed(was, now) } else { was }
    }

    if row.ends_at <= now { @grants.put(key, Grant { ..row, status: :expired }) }
  }

  cuts = @exclusions_of(partner)
  for done, (key, row) in cuts {
    invariant every other: (Text, Text) {
      was = (old @exclusions).row(other)
      @exclusions.row(other)
        == if cuts[..done].any(it => it.0 == other) { started(was, now) } else { was }
    }

    if row.is_scheduled and row.start() <= now { @exclusions.put(key, row.as_of(now)) }
  }

  prove every anyone: Text, address: Address {
    if @is_entitled(anyone, address) { (old self).is_entitled(anyone, address) }
  }

  proof others_stay_valid(old self, self, partner)
  @compile(partner, now)
}

// Whether a grant's start is all that may be overdue.
spec fn State.has_closed(self, now: Moment) -> Bool {
  every key: (Text, Text) {
    not @is_cut_overdue(key, now) and @grants.row(key) == closed(@grants.row(key), now)
  }
}

// Opens each grant whose start has come.
fn State.open_all_due(edit self, now: Moment) {
  proved require @has_closed(now)
  claim if (old self).is_valid() and (old self).has_no_clash() { succeeds }
  claim if succeeds and (old self).is_valid() { @is_valid() }
  claim if succeeds and (old self).has_no_clash() { @has_no_clash() }
  claim if succeeds {
    @is_edit_of(old self)
      and identical(@exclusions, old @exclusions)
      and every key: (Text, Text) { @grants.row(key) == opened((old @grants).row(key), now) }
  }

  partners = @overdue_partners(now)
  for done, partner in partners {
    invariant if (old self).is_valid() { @is_valid() }
    invariant every key: (Text, Text) {
      row = (old @grants).row(key)
      @grants.row(key) == if partners[..done].has(key.0) { opened(row, now) } else { row }
    }

    @open_due(partner, now)
  }
}

fn State.open_due(edit self, partner: Str, now: Moment) {
  proved require @has_closed(now)
  claim @is_edit_of(old self) and identical(@exclusions, old @exclusions)
  claim if (old self).is_valid() and (old self).has_no_clash() { succeeds }
  claim if succeeds and (old self).is_valid() { @is_valid() }
  claim if (old self).has_no_clash() { @has_no_clash() }
  claim every key: (Text, Text) {
    row = (old @grants).row(key)
    @grants.row(key) == if key.0 == partner { opened(row, now) } else { row }
  }

  rows = @booked_grants(partner)
  for done, (key, row) in rows {
    invariant every other: (Text, Text) {
      was = (old @grants).row(other)
      @grants.row(other)
        == if rows[..done].any(it => it.0 == other) { opened(was, now) } else { was }
    }

    if row.status is :scheduled and row.start() <= now {
      @grants.put(key, Grant { ..row, status: :live })
    }
  }

  // Whatever anyone holds now, or is due to, they were already due to.
  prove every anyone: Text, address: Address, at: Moment {
    if @is_entitled_at(anyone, address, at) {
      (old self).is_entitled_at(anyone, address, max(at, now))
    }
  }

  prove every anyone: Text, address: Address {
    if @is_entitled(anyone, address) { (old self).is_entitled_at(anyone, address, now) }
  }

  proof others_stay_valid(old self, self, partner)
  @compile(partner, now)
}

// Whether a scheduled grant has this start, and the grants and exclusions are otherwise as before.
pub spec fn State.has_rescheduled(self, before: State, key: (Text, Text), start: Moment) -> Bool {
  identical(self, State { ..before, grants: @grants, allowlist: @allowlist })
    and @allowlist.open.is_edit_of(before.allowlist.open)
    and @grants.differs_only_at(before.grants, key)
    and before.grants.row(key) is some(row)
    and row.status is :scheduled
    and @grants.row(key) == some(Grant { ..row, starts_at: start })
}

pub proof fn rescheduling_keeps_the_list(
  before: State,
  after: State,
  key: (Text, Text),
  start: Moment,
  address: Address,
) {
  require after.has_rescheduled(before, key, start) and before.is_valid() and after.is_valid()
  claim covers(after.allowlist.open.blocks(), address)
    == covers(before.allowlist.open.blocks(), address)

  prove every partner: Text {
    after.is_entitled(partner, address) == before.is_entitled(partner, address)
  }

  valid_state_is_safe(before, address)
  valid_state_is_safe(after, address)
}

// Until its new start, time doesn't open a grant that was put off, and only another move shortens
// any grant.
pub proof fn former_start_does_nothing(
  before: State,
  put_off: State,
  later: State,
  key: (Text, Text),
  start: Moment,
  now: Moment,
) {
  require put_off.has_rescheduled(before, key, start)
    and later.has_advanced(put_off, now)
    and now < start
  claim later.grants.row(key)?.status != some(:live)
  claim every id: Text {
    if later.has_shortened(put_off, key.0, id) {
      any next: Text { next != key.1 and put_off.is_due_move(key.0, next, id, now) }
    }
  }
}

// Whether the passing of time accounts for this edit to a grant, whoever's change it's in.
fn State.is_due_step(self, key: (Text, Text), edited: Grant?, now: Moment) -> Bool {
  (some(earlier), some(later)) = (@grants.get(key), edited) else return false
  match (earlier.status, later.status) {
    (:scheduled, :live) => earlier.start() <= now
    (:scheduled | :live, :expired) => later.ends_at <= now
    (:live, :live) => later == Grant { ..earlier, ends_at: later.ends_at }
      and @grants.all_with_key(it => it.moves, key).values().any(move => move.start() <= now)
    else => false
  }
}
