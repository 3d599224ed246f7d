// The stored data, and the rules that every change to it has to pass.
part clashes, edits, schedule, specification

import error
import time
import server/saved_state { Tx }
import server/store
import ./access
import ./allowlist { Allowlist }
import ./block_set { BlockSet }
import ./blocks { Address, Block, covers }
import ./calendar { Booking, Calendar, Onset, books, reaches }
import ./exclusion { Exclusion, ExclusionIndexes }
import ./grant { Grant, GrantIndexes, Move }
import ./history { History }
import ./partner { Key, KeyIndexes, Partner }
import ./sightings { Sightings }

// A row that belongs to a partner has the partner's id as the first part of its key.
pub type State {
  pub partners: store.Table<Text, Partner> = store.Table(),
  pub keys: store.Table<(Text, Text), Key, store.InMemory, KeyIndexes> = store.Table(),
  pub grants: store.Table<(Text, Text), Grant, store.InMemory, GrantIndexes> = store.Table(),
  pub readonly exclusions: store.Table<(Text, Text), Exclusion, store.InMemory, ExclusionIndexes> =
    store.Table(),
  pub readonly allowlist: Allowlist = Allowlist.new(),
  pub readonly history: History = History.new(),
  pub sightings: Sightings = Sightings.new(),
}

pub State is store.Tables

pub const database = saved_state.Database<State>.new()

pub fn State.require_partner(self, id: Str) {
  if not @partners.has(id) { fail error.not_found() }
}

pub fn State.live_grant(self, key: (Text, Text), now: Moment) -> Grant {
  claim succeeds == (@grants.row(key) is some(row) and row.status is :live and now < row.ends_at)
  claim if succeeds { @grants.row(key) == some(result) }

  found = error.found(@grants.get(key))
  if not found.is_live(now) {
    fail error.conflict("The grant isn't live.", code: "not_live")
  }

  found
}

fn State.exclusions_of(self, partner: Str) -> List<((Text, Text), Exclusion)> {
  claim every (key, row) in result {
    key.0 == partner and @exclusions.row((partner, key.1)) == some(row)
  }

  claim every id: Text {
    if @exclusions.row((partner, id)) is some(row) { result.has(((partner, id), row)) }
  }

  @exclusions.all().under(partner).to_list()
}

pub fn State.excluded_from(self, partner: Str) -> List<Block> {
  claim every address: Address { covers(result, address) == @is_excluded(partner, address) }

  @exclusions_of(partner).filter(((_, row)) => not row.is_scheduled).map(((_, row)) => row.block)
}

fn State.excluded_at(self, partner: Str, at: Moment) -> List<Block> {
  claim every address: Address {
    covers(result, address) == @is_excluded_at(partner, address, at)
  }

  @exclusions_of(partner).filter(((_, row)) => row.cuts_at(at)).map(((_, row)) => row.block)
}

// Whether the partner's exclusions together cover every address of these blocks at this time.
pub fn State.excludes_all(self, partner: Str, blocks: [Block], at: Moment) -> Bool {
  claim result == @is_all_excluded(partner, blocks, at)

  cut = BlockSet.of(@excluded_at(partner, at))
  for block in blocks {
    if cut.find_gap(block) is some(gap) {
      prove covers(blocks, gap.first) and not cut.has(gap.first)
      return false
    }
  }

  true
}

fn State.granted_to(self, partner: Str) -> List<Block> {
  claim every address: Address { covers(result, address) == @is_granted(partner, address) }

  rows = @grants.all_with_key(it => it.live, partner).to_list()
  prove every (key, row) in rows {
    key.0 == partner and row.status is :live and @grants.row((partner, key.1)) == some(row)
  }

  // Without this step, the proof needs the longer search.
  prove every id: Text {
    if @grants.row((partner, id)) is some(row) and row.status is :live {
      rows.has(((partner, id), row))
    }
  }

  rows.flat_map(((_, row)) => row.blocks)
}

pub State is saved_state.Stored {
  // A key may have been revoked since its request began.
  fn check_caller(self, user: saved_state.AppUser, _now: Moment) {
    hash = user.key_hash else return
    if @keys.find(it => it.hash, hash) is none { fail error.new(401, code: "key_revoked") }
  }

  // Whichever route or job changes the list, its new version is saved in the same change.
  fn add_to_change(before: State, edit after: State, edit tx: Tx) {
    after.history.record(edit tx, before.allowlist.open, after.allowlist.open)
  }

  fn rules(before: State, after: State, edit tx: Tx) {
    // A new table won't compile until it's listed here.
    State { partners, keys, grants, exclusions, allowlist: _, history: _, sightings: _ } = after

    // Otherwise a new partner could take the id, along with the old one's records.
    none_removed = partners.all_old_rows(before.partners, _ => false)
    kept_none_removed = tx.keeps_rule("a partner is never removed", none_removed)
    proved require kept_none_removed

    // A proof doesn't know a caller's role, so the rules about who may do what are only guarded.
    by_operator = access.is_operator(tx.role)
    kept_partners = partners.all_changes(before.partners, (_, _, _) => by_operator)
    kept_keys = keys.all_changes(before.keys, (_, _, _) => by_operator)
    tx.guard_rule("only an operator changes partners and keys", kept_partners and kept_keys)

    kept_exclusions = exclusions.all_changes(before.exclusions, (_, was, now) => {
      by_operator or (was is some(earlier) and now == some(earlier.as_of(tx.now)))
    })

    tx.guard_rule("only an operator changes exclusions", kept_exclusions)

    cut_in_time = exclusions.all_changes(before.exclusions, (_, was, now) => {
      later = now else return true
      if was?.is_scheduled == some(false) { return not later.is_scheduled }
      later.is_scheduled or (later.starts_at else tx.now) <= tx.now
    })

    kept_cut_in_time =
      tx.keeps_rule("an exclusion never starts early, and stays started", cut_in_time)
    proved require kept_cut_in_time

    own_grants = grants.all_changes(before.grants, (key, _, now) => {
      before.is_due_step(key, now, tx.now) or access.acts_for(tx.user_id, tx.role, key.0)
    })

    tx.guard_rule("a partner changes only its own grants", own_grants)

    in_order = grants.all_changes(before.grants, (key, was, now) => {
      before.is_due_step(key, now, tx.now)
        or grant.may_become(was?.status, now?.status, by_operator)
    })

    tx.guard_rule("a grant moves forward, and only an operator decides on one", in_order)

    no_sooner = grants.all_changes(before.grants, (_, was, now) => {
      (some(earlier), some(later)) = (was, now) else return true
      by_operator or earlier.start() <= later.start()
    })

    tx.guard_rule("only an operator makes a grant's start earlier", no_sooner)

    never_grows = grants.all_changes(before.grants, (_, was, now) => {
      (some(earlier), some(later)) = (was, now) else return true
      later.blocks == earlier.blocks and later.ends_at <= earlier.ends_at
    })

    kept_never_grows = tx.keeps_rule("a grant never gets other blocks or a later end", never_grows)
    proved require kept_never_grows

    stays_closed =
      grants.all_old_rows(before.grants, row => row.status is :pending | :scheduled | :live)
    kept_stays_closed = tx.keeps_rule("a grant that's closed never changes", stays_closed)
    proved require kept_stays_closed

    in_time = grants.all_changes(before.grants, (_, was, now) => {
      opens = now?.status == some(:live) and was?.status != some(:live)
      not opens or (now?.starts_at else tx.now) <= tx.now
    })

    kept_in_time = tx.keeps_rule("a grant never opens before its start", in_time)
    proved require kept_in_time

    only_start = grants.all_changes(before.grants, (_, was, now) => {
      (some(earlier), some(later)) = (was, now) else return true
      if earlier.status is :pending or later.status is not :pending | :scheduled { return true }
      later == Grant { ..earlier, starts_at: later.starts_at }
        and (later == earlier or (earlier.is_scheduled(tx.now) and later.is_scheduled(tx.now)))
    })

    kept_only_start =
      tx.keeps_rule("rescheduling changes just the start, and only before it has come", only_start)
    proved require kept_only_start

    if not tx.skips_proof {
      // No route or job can leave the allowlist out of step with the grants and exclusions.
      proved require if before.is_valid() { after.is_valid() }

      // Nor can one book an address to two partners for the same moment.
      proved require if before.is_valid() and before.has_no_clash() { after.has_no_clash() }

      // Nor can one change the list without saving a version, or change what an old version means.
      proved require if before.is_valid() and before.is_versioned() {
        after.is_versioned() and after.history.keeps(before.history)
      }

      // Nor can one shorten a grant for a move to addresses that were all cut out.
      proved require after.moves_keep_access(before, tx.now)

      // Nor can one reopen a grant's address and leave it to be suggested away at once.
      proved require after.watches_what_reopened(before, tx.now)

      // Nor can one lose traffic that was reported in the last 30 days.
      proved require if before.sightings.is_valid() {
        after.sightings.is_valid() and after.sightings.keeps_recent(before.sightings, tx.now)
      }
    }
  }
}
