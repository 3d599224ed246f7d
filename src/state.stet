// The stored data, and the rules that every change to it has to pass.
part clashes, schedule

import error
import time
import server/saved_state { Tx }
import server/store
import ./access
import ./allowlist { Allowlist }
import ./block_set { BlockSet }
import ./blocks { Address, Block, covers }
import ./calendar { Booking, Calendar, Onset, books, reaches }
import ./exclusion { Exclusion, ExclusionIndexes }
import ./grant { Grant, GrantIndexes, Move }
import ./history { History }
import ./partner { Key, KeyIndexes, Partner }
import ./sightings { Sightings }

// A row that belongs to a partner has the partner's id as the first part of its key.
pub type State {
  pub partners: store.Table<Text, Partner> = store.Table(),
  pub keys: store.Table<(Text, Text), Key, store.InMemory, KeyIndexes> = store.Table(),
  pub grants: store.Table<(Text, Text), Grant, store.InMemory, GrantIndexes> = store.Table(),
  pub readonly exclusions: store.Table<(Text, Text), Exclusion, store.InMemory, ExclusionIndexes> =
    store.Table(),
  pub readonly allowlist: Allowlist = Allowlist.new(),
  pub readonly history: History = History.new(),
  pub sightings: Sightings = Sightings.new(),
}

pub State is store.Tables

pub const database = saved_state.Database<State>.new()

// Whether the address is in one of the partner's live grants, and in none of its started
// exclusions.
spec fn State.is_entitled(self, partner: Str, address: Address) -> Bool {
  @is_granted(partner, address) and not @is_excluded(partner, address)
}

// The same at a given time, going by the dates. What has started counts as started at any time.
spec fn State.is_entitled_at(self, partner: Str, address: Address, at: Moment) -> Bool {
  @is_granted_at(partner, address, at) and not @is_excluded_at(partner, address, at)
}

spec fn State.is_granted_at(self, partner: Str, address: Address, at: Moment) -> Bool {
  any id: Text {
    @grants.row((partner, id)) is some(row) and runs_at(row, at) and covers(row.blocks, address)
  }
}

spec fn runs_at(row: Grant, at: Moment) -> Bool {
  (row.status is :live or (row.status is :scheduled and row.start() <= at)) and at < row.ends_at
}

spec fn State.is_granted(self, partner: Str, address: Address) -> Bool {
  any id: Text {
    @grants.row((partner, id)) is some(row) and row.status is :live and covers(row.blocks, address)
  }
}

pub spec fn State.is_excluded(self, partner: Str, address: Address) -> Bool {
  any id: Text {
    @exclusions.row((partner, id)) is some(row) and not row.is_scheduled and row.block.has(address)
  }
}

// The same, but counting the exclusions that start by this time.
pub spec fn State.is_excluded_at(self, partner: Str, address: Address, at: Moment) -> Bool {
  any id: Text {
    @exclusions.row((partner, id)) is some(row) and row.cuts_at(at) and row.block.has(address)
  }
}

// Whether the address is in this grant, and hasn't been cut out from its partner.
pub spec fn State.opens(self, partner: Str, id: Str, address: Address) -> Bool {
  @grants.row((partner, id)) is some(row)
    and covers(row.blocks, address)
    and not @is_excluded(partner, address)
}

// The same, but counting the exclusions that start by this time.
spec fn State.opens_at(self, partner: Str, id: Str, address: Address, at: Moment) -> Bool {
  @grants.row((partner, id)) is some(row)
    and covers(row.blocks, address)
    and not @is_excluded_at(partner, address, at)
}

// Whether each grant that has been shortened, but not ended, is replaced by one with an open
// address, or by one whose start has come and that had an open address then.
pub spec fn State.moves_keep_access(self, before: State, now: Moment) -> Bool {
  every partner: Text, id: Text {
    if @has_shortened(before, partner, id) {
      @has_open_successor(partner, id)
        or any next: Text { before.is_due_move(partner, next, id, now) }
    }
  }
}

pub spec fn State.has_shortened(self, before: State, partner: Str, id: Str) -> Bool {
  before.grants.row((partner, id)) is some(earlier)
    and @grants.row((partner, id)) is some(later)
    and later.ends_at < earlier.ends_at
    and later.status is not :ended
}

pub spec fn State.has_open_successor(self, partner: Str, id: Str) -> Bool {
  any next: Text, address: Address {
    @grants.row((partner, next)) is some(successor)
      and successor.status is :live
      and successor.replaces?.grant == id
      and @opens(partner, next, address)
  }
}

// Whether `next` is a scheduled move from `id`, whose start has come, and that wasn't all cut out
// then.
spec fn State.is_due_move(self, partner: Str, next: Str, id: Str, now: Moment) -> Bool {
  @grants.row((partner, next)) is some(successor)
    and successor.status is :scheduled
    and successor.start() <= now
    and successor.replaces?.grant == id
    and not @is_all_excluded(partner, successor.blocks, successor.start())
}

pub spec fn State.is_all_excluded(self, partner: Str, blocks: [Block], at: Moment) -> Bool {
  every address: Address {
    if covers(blocks, address) { @is_excluded_at(partner, address, at) }
  }
}

// Whether the wait for a suggestion has begun again for just the live grants that got an address
// back. A scheduled grant's wait hasn't begun, and moves with its start.
pub spec fn State.watches_what_reopened(self, before: State, now: Moment) -> Bool {
  every partner: Text, id: Text {
    if before.grants.row((partner, id)) is some(earlier)
        and earlier.is_booked()
        and earlier.watched_since() is some(start)
        and @grants.row((partner, id)) is some(later)
        and (later.status is not :scheduled or later.starts_at == earlier.starts_at) {
      has_regained = later.status is :live and any address: Address {
        @opens_at(partner, id, address, now) and not before.opens_at(partner, id, address, now)
      }

      later.watched_since() == some(if has_regained { max(start, now) } else { start })
    }
  }
}

// Whether the partner is entitled to an address that another partner is entitled to as well.
spec fn State.has_rival(self, partner: Str) -> Bool {
  any other: Text, address: Address {
    other != partner and @is_entitled(partner, address) and @is_entitled(other, address)
  }
}

// Each partner holds just what it's entitled to. A new store is valid, and `rules` proves that
// every change keeps it so.
pub spec fn State.is_valid(self) -> Bool {
  @allowlist.is_valid() and every partner: Text, address: Address {
    @allowlist.holds(partner, address) == @is_entitled(partner, address)
  }
}

// The saved versions, taken in order, make the list.
pub spec fn State.is_versioned(self) -> Bool { @history.leads_to(@allowlist.open) }

spec fn State.is_valid_except_for(self, edited: Str) -> Bool {
  opaque
  @allowlist.is_valid() and every partner: Text, address: Address {
    partner == edited or @allowlist.holds(partner, address) == @is_entitled(partner, address)
  }
}

// After one partner's rows are edited, only that partner needs to be compiled.
proof fn others_stay_valid(before: State, after: State, edited: Str) {
  require identical(after.allowlist, before.allowlist)
  require every key: (Text, Text) {
    key.0 == edited
      or (identical(after.grants.row(key), before.grants.row(key))
        and identical(after.exclusions.row(key), before.exclusions.row(key)))
  }

  claim if before.is_valid() { after.is_valid_except_for(edited) }

  prove every partner: Text, address: Address {
    partner == edited or after.is_granted(partner, address) == before.is_granted(partner, address)
  }

  prove every partner: Text, address: Address {
    partner == edited or after.is_excluded(partner, address) == before.is_excluded(partner, address)
  }
}

pub proof fn new_state_is_valid() {
  claim State {}.is_valid() and State {}.is_versioned() and State {}.sightings.is_valid()
  claim State {}.has_no_clash()
}

// What that means for gateways and partners.
pub proof fn valid_state_is_safe(state: State, address: Address) {
  require state.is_valid()

  // The list that's served opens an address exactly when some partner is entitled to it.
  claim covers(state.allowlist.open.blocks(), address)
    == any partner: Text { state.is_entitled(partner, address) }

  // No address belongs to two partners.
  claim every one: Text, other: Text {
    if state.is_entitled(one, address) and state.is_entitled(other, address) { one == other }
  }
}

// Once nothing is overdue, which reads of the list wait for, that holds by the clock too.
pub proof fn list_is_up_to_date(state: State, address: Address, now: Moment) {
  require state.is_valid() and not state.has_overdue(now)
  claim covers(state.allowlist.open.blocks(), address)
    == any partner: Text { state.is_entitled_at(partner, address, now) }

  valid_state_is_safe(state, address)
}

pub fn State.require_partner(self, id: Str) {
  if not @partners.has(id) { fail error.not_found() }
}

pub fn State.live_grant(self, key: (Text, Text), now: Moment) -> Grant {
  claim succeeds == (@grants.row(key) is some(row) and row.status is :live and now < row.ends_at)
  claim if succeeds { @grants.row(key) == some(result) }

  found = error.found(@grants.get(key))
  if not found.is_live(now) {
    fail error.conflict("The grant isn't live.", code: "not_live")
  }

  found
}

fn State.exclusions_of(self, partner: Str) -> List<((Text, Text), Exclusion)> {
  claim every (key, row) in result {
    key.0 == partner and @exclusions.row((partner, key.1)) == some(row)
  }

  claim every id: Text {
    if @exclusions.row((partner, id)) is some(row) { result.has(((partner, id), row)) }
  }

  @exclusions.all().under(partner).to_list()
}

pub fn State.excluded_from(self, partner: Str) -> List<Block> {
  claim every address: Address { covers(result, address) == @is_excluded(partner, address) }

  @exclusions_of(partner).filter(((_, row)) => not row.is_scheduled).map(((_, row)) => row.block)
}

fn State.excluded_at(self, partner: Str, at: Moment) -> List<Block> {
  claim every address: Address {
    covers(result, address) == @is_excluded_at(partner, address, at)
  }

  @exclusions_of(partner).filter(((_, row)) => row.cuts_at(at)).map(((_, row)) => row.block)
}

// Whether the partner's exclusions together cover every address of these blocks at this time.
pub fn State.excludes_all(self, partner: Str, blocks: [Block], at: Moment) -> Bool {
  claim result == @is_all_excluded(partner, blocks, at)

  cut = BlockSet.of(@excluded_at(partner, at))
  for block in blocks {
    if cut.find_gap(block) is some(gap) {
      prove covers(blocks, gap.first) and not cut.has(gap.first)
      return false
    }
  }

  true
}

fn State.granted_to(self, partner: Str) -> List<Block> {
  claim every address: Address { covers(result, address) == @is_granted(partner, address) }

  rows = @grants.all_with_key(it => it.live, partner).to_list()
  prove every (key, row) in rows {
    key.0 == partner and row.status is :live and @grants.row((partner, key.1)) == some(row)
  }

  // Without this step, the proof needs the longer search.
  prove every id: Text {
    if @grants.row((partner, id)) is some(row) and row.status is :live {
      rows.has(((partner, id), row))
    }
  }

  rows.flat_map(((_, row)) => row.blocks)
}

// Saves a new request, which opens and reserves nothing.
pub fn State.add_request(edit self, key: (Text, Text), take row: Grant) {
  proved require row.status is :pending
  claim (old @grants).row(key) is none and @grants.row(key) == some(old row)
  claim @grants.differs_only_at(old @grants, key)
  claim identical(self, State { ..old self, grants: @grants })
  claim if (old self).is_valid() { @is_valid() }
  claim if (old self).has_no_clash() { @has_no_clash() }

  @grants.insert(key, row)
}

// Saves a grant, and opens or closes its addresses. It fails with 409 if two partners would then
// hold one address, now or later. To book a grant, `advance` first.
pub fn State.save_grant(edit self, key: (Text, Text), take row: Grant, now: Moment) {
  claim @grants.row(key) == some(old row) and @grants.differs_only_at(old @grants, key)
  claim identical(self, State { ..old self, grants: @grants, allowlist: @allowlist })
  claim @allowlist.open.is_edit_of(old @allowlist.open)
  claim if succeeds and (old self).is_valid() { @is_valid() }
  claim if (old self).is_valid() and (old row).is_booked() and @is_settled(now) {
    fails == @has_rival_from(key.0, now)
  }

  claim if succeeds
      and (old self).is_valid()
      and (old self).has_no_clash()
      and (@is_settled(now) or not (old row).is_booked()) {
    @has_no_clash()
  }

  // Nothing can stop a grant from being closed.
  claim if (old self).is_valid() and not (old row).is_booked() { succeeds }

  is_booked = row.is_booked()
  @grants.put(key, row)
  proof others_stay_valid(old self, self, key.0)
  proof dates_agree(self, now)
  @compile(key.0, now)
  if is_booked { @refuse_later_clash(key.0, now) }
  proof edit_adds_no_clash(old self, self, key.0, now)
}

// Saves an exclusion, or removes it if `row` is none. A grant that gets an address back begins its
// wait for a suggestion again. It fails as `save_grant` does. To lift one, `advance` first.
pub fn State.save_exclusion(edit self, key: (Text, Text), take row: Exclusion?, now: Moment) {
  claim @exclusions.row(key) == old row and @exclusions.differs_only_at(old @exclusions, key)
  claim identical(self, State {
    ..old self,
    exclusions: @exclusions,
    grants: @grants,
    allowlist: @allowlist,
  })

  claim @only_restarts_waits(old self, key.0) and @watches_what_reopened(old self, now)
  claim @allowlist.open.is_edit_of(old @allowlist.open)
  claim if succeeds and (old self).is_valid() { @is_valid() }
  spec is_new = (old @exclusions).row(key) is none
  claim if (old self).is_valid() and not is_new and @is_settled(now) {
    fails == @has_rival_from(key.0, now)
  }

  claim if succeeds
      and (old self).is_valid()
      and (old self).has_no_clash()
      and (@is_settled(now) or is_new) {
    @has_no_clash()
  }

  // Nothing can stop a range from being cut out.
  claim if (old self).is_valid() and is_new { succeeds }

  previous = @exclusions.get(key)
  if take row is some(exclusion) {
    @exclusions.put(key, exclusion)
  } else {
    @exclusions.remove(key)
  }

  if previous is some(lifted) and lifted.cuts_at(now) { @restart_waits(key.0, lifted.block, now) }

  proof others_stay_valid(old self, self, key.0)
  proof dates_agree(self, now)
  @compile(key.0, now)
  if previous is not none { @refuse_later_clash(key.0, now) }
  proof edit_adds_no_clash(old self, self, key.0, now)
}

// Whether the grants are as before, apart from when this partner's live ones were reopened.
spec fn State.only_restarts_waits(self, before: State, partner: Str) -> Bool {
  @grants.has_same_origin(before.grants) and every key: (Text, Text) {
    if key.0 == partner and before.grants.row(key) is some(earlier) and earlier.status is :live {
      @grants.row(key) is some(later)
        and later == Grant { ..earlier, reopened_at: later.reopened_at }
    } else {
      @grants.row(key) == before.grants.row(key)
    }
  }
}

// Restarts the wait for a suggestion of each of a partner's live grants that now opens any of
// `lifted`.
fn State.restart_waits(edit self, partner: Str, lifted: Block, now: Moment) {
  claim identical(self, State { ..old self, grants: @grants })
  claim @only_restarts_waits(old self, partner)
  claim every id: Text {
    if (old @grants).row((partner, id)) is some(earlier) and earlier.status is :live {
      has_regained = any address: Address {
        lifted.has(address) and (old self).opens_at(partner, id, address, now)
      }

      @grants.row((partner, id)) == some(if has_regained { earlier.reopened(now) } else { earlier })
    }
  }

  given_back = BlockSet.of([lifted], @excluded_at(partner, now))
  keys = @grants.all_with_key(it => it.live, partner).keys()
  prove every key: (Text, Text) {
    keys.has(key) == (key.0 == partner and @grants.row(key) is some(row) and row.status is :live)
  }

  for done, key in keys {
    invariant every other: (Text, Text) {
      if keys[..done].has(other)
          and (old @grants).row(other) is some(row)
          and any address: Address { covers(row.blocks, address) and given_back.has(address) } {
        @grants.row(other) == some(row.reopened(now))
      } else {
        @grants.row(other) == (old @grants).row(other)
      }
    }

    if @grants.get(key) is some(row) and given_back.find_any_overlap(row.blocks) is not none {
      @grants.put(key, row.reopened(now))
    }
  }
}

// Brings the allowlist up to date with a partner's grants and exclusions. It fails with 409 if the
// partner would get an address that another holds.
fn State.compile(edit self, partner: Str, now: Moment) {
  claim identical(self, State { ..old self, allowlist: @allowlist })
  claim @allowlist.open.is_edit_of(old @allowlist.open)
  claim if succeeds and (old self).is_valid_except_for(partner) { @is_valid() }
  claim if (old self).is_valid_except_for(partner) { fails == (old self).has_rival(partner) }

  wanted = BlockSet.of(@granted_to(partner), @excluded_from(partner))
  @allowlist.assign(partner, wanted) catch taken {
    found = @allowlist.find_holder(taken.block.first)

    // So the refusal names another partner, and is never a panic.
    prove if (old self).is_valid_except_for(partner) {
      found is some((other, _)) and other != partner
    }

    (holder, held) = found else panic("what's taken has a holder")
    fail address_taken(Onset { block: taken.block.common_part(held), from: now }, holder)
  }
}

pub State is saved_state.Stored {
  // A key may have been revoked since its request began.
  fn check_caller(self, user: saved_state.AppUser, _now: Moment) {
    hash = user.key_hash else return
    if @keys.find(it => it.hash, hash) is none { fail error.new(401, code: "key_revoked") }
  }

  // Whichever route or job changes the list, its new version is saved in the same change.
  fn add_to_change(before: State, edit after: State, edit tx: Tx) {
    after.history.record(edit tx, before.allowlist.open, after.allowlist.open)
  }

  fn rules(before: State, after: State, edit tx: Tx) {
    // A new table won't compile until it's listed here.
    State { partners, keys, grants, exclusions, allowlist: _, history: _, sightings: _ } = after

    // Otherwise a new partner could take the id, along with the old one's records.
    none_removed = partners.all_old_rows(before.partners, _ => false)
    kept_none_removed = tx.keeps_rule("a partner is never removed", none_removed)
    proved require kept_none_removed

    // A proof doesn't know a caller's role, so the rules about who may do what are only guarded.
    by_operator = access.is_operator(tx.role)
    kept_partners = partners.all_changes(before.partners, (_, _, _) => by_operator)
    kept_keys = keys.all_changes(before.keys, (_, _, _) => by_operator)
    tx.guard_rule("only an operator changes partners and keys", kept_partners and kept_keys)

    kept_exclusions = exclusions.all_changes(before.exclusions, (_, was, now) => {
      by_operator or (was is some(earlier) and now == some(earlier.as_of(tx.now)))
    })

    tx.guard_rule("only an operator changes exclusions", kept_exclusions)

    cut_in_time = exclusions.all_changes(before.exclusions, (_, was, now) => {
      later = now else return true
      if was?.is_scheduled == some(false) { return not later.is_scheduled }
      later.is_scheduled or (later.starts_at else tx.now) <= tx.now
    })

    kept_cut_in_time =
      tx.keeps_rule("an exclusion never starts early, and stays started", cut_in_time)
    proved require kept_cut_in_time

    own_grants = grants.all_changes(before.grants, (key, _, now) => {
      before.is_due_step(key, now, tx.now) or access.acts_for(tx.user_id, tx.role, key.0)
    })

    tx.guard_rule("a partner changes only its own grants", own_grants)

    in_order = grants.all_changes(before.grants, (key, was, now) => {
      before.is_due_step(key, now, tx.now)
        or grant.may_become(was?.status, now?.status, by_operator)
    })

    tx.guard_rule("a grant moves forward, and only an operator decides on one", in_order)

    no_sooner = grants.all_changes(before.grants, (_, was, now) => {
      (some(earlier), some(later)) = (was, now) else return true
      by_operator or earlier.start() <= later.start()
    })

    tx.guard_rule("only an operator makes a grant's start earlier", no_sooner)

    never_grows = grants.all_changes(before.grants, (_, was, now) => {
      (some(earlier), some(later)) = (was, now) else return true
      later.blocks == earlier.blocks and later.ends_at <= earlier.ends_at
    })

    kept_never_grows = tx.keeps_rule("a grant never gets other blocks or a later end", never_grows)
    proved require kept_never_grows

    stays_closed =
      grants.all_old_rows(before.grants, row => row.status is :pending | :scheduled | :live)
    kept_stays_closed = tx.keeps_rule("a grant that's closed never changes", stays_closed)
    proved require kept_stays_closed

    in_time = grants.all_changes(before.grants, (_, was, now) => {
      opens = now?.status == some(:live) and was?.status != some(:live)
      not opens or (now?.starts_at else tx.now) <= tx.now
    })

    kept_in_time = tx.keeps_rule("a grant never opens before its start", in_time)
    proved require kept_in_time

    only_start = grants.all_changes(before.grants, (_, was, now) => {
      (some(earlier), some(later)) = (was, now) else return true
      if earlier.status is :pending or later.status is not :pending | :scheduled { return true }
      later == Grant { ..earlier, starts_at: later.starts_at }
        and (later == earlier or (earlier.is_scheduled(tx.now) and later.is_scheduled(tx.now)))
    })

    kept_only_start =
      tx.keeps_rule("rescheduling changes just the start, and only before it has come", only_start)
    proved require kept_only_start

    if not tx.skips_proof {
      // No route or job can leave the allowlist out of step with the grants and exclusions.
      proved require if before.is_valid() { after.is_valid() }

      // Nor can one book an address to two partners for the same moment.
      proved require if before.is_valid() and before.has_no_clash() { after.has_no_clash() }

      // Nor can one change the list without saving a version, or change what an old version means.
      proved require if before.is_valid() and before.is_versioned() {
        after.is_versioned() and after.history.keeps(before.history)
      }

      // Nor can one shorten a grant for a move to addresses that were all cut out.
      proved require after.moves_keep_access(before, tx.now)

      // Nor can one reopen a grant's address and leave it to be suggested away at once.
      proved require after.watches_what_reopened(before, tx.now)

      // Nor can one lose traffic that was reported in the last 30 days.
      proved require if before.sightings.is_valid() {
        after.sightings.is_valid() and after.sightings.keeps_recent(before.sightings, tx.now)
      }
    }
  }
}
