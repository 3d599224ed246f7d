// The rules that every change to the State has to pass, whichever route or job makes it. In them,
// `was` and `becomes` are a row before and after the change, or none if there's no such row.
part of state

pub State is saved_state.Stored {
  // A key may have been revoked since its request began.
  fn check_caller(self, user: saved_state.AppUser, _now: Moment) {
    hash = user.key_hash else return
    if @keys.find(it => it.hash, hash) is none { fail error.new(401, code: "key_revoked") }
  }

  // Whichever route or job changes the list, its new version is saved in the same change.
  fn add_to_change(before: State, edit after: State, edit tx: Tx) {
    after.history.record(edit tx, before.allowlist.open, after.allowlist.open)
  }

  fn rules(before: State, after: State, edit tx: Tx) {
    // A new table won't compile until it's listed here, so that its rules aren't forgotten.
    State {
      partners: _,
      keys: _,
      grants: _,
      exclusions: _,
      allowlist: _,
      history: _,
      sightings: _,
    } = after

    who_may_change(before, after, edit tx)
    how_records_change(before, after, edit tx)

    if not tx.skips_proof {
      // No route or job can leave the allowlist out of step with the grants and exclusions.
      proved require if before.is_valid() { after.is_valid() }

      // Nor can one book an address to two partners for the same moment.
      proved require if before.is_valid() and before.has_no_clash() { after.has_no_clash() }

      // Nor can one change the list without saving a version, or change what an old version means.
      proved require if before.is_valid() and before.is_versioned() {
        after.is_versioned() and after.history.keeps(before.history)
      }

      // Nor can one shorten a grant for a move to addresses that were all cut out.
      proved require after.moves_keep_access(before, tx.now)

      // Nor can one reopen a grant's address and leave it to be suggested away at once.
      proved require after.watches_what_reopened(before, tx.now)

      // Nor can one lose traffic that was reported in the last 30 days.
      proved require if before.sightings.is_valid() {
        after.sightings.is_valid() and after.sightings.keeps_recent(before.sightings, tx.now)
      }
    }
  }
}

// A proof doesn't know a caller's role, so these are only guarded.
inline fn who_may_change(before: State, after: State, edit tx: Tx) {
  by_operator = access.is_operator(tx.role)
  kept_partners = after.partners.all_changes(before.partners, (_, _, _) => by_operator)
  kept_keys = after.keys.all_changes(before.keys, (_, _, _) => by_operator)
  tx.guard_rule("only an operator changes partners and keys", kept_partners and kept_keys)

  kept_exclusions = after.exclusions.all_changes(before.exclusions, (_, was, becomes) => {
    by_operator or (was is some(earlier) and becomes == some(earlier.as_of(tx.now)))
  })

  tx.guard_rule("only an operator changes exclusions", kept_exclusions)

  own_grants = after.grants.all_changes(before.grants, (key, _, becomes) => {
    before.is_due_step(key, becomes, tx.now) or access.acts_for(tx.user_id, tx.role, key.0)
  })

  tx.guard_rule("a partner changes only its own grants", own_grants)

  in_order = after.grants.all_changes(before.grants, (key, was, becomes) => {
    before.is_due_step(key, becomes, tx.now)
      or grant.may_become(was?.status, becomes?.status, by_operator)
  })

  tx.guard_rule("a grant moves forward, and only an operator decides on one", in_order)

  no_sooner = after.grants.all_changes(before.grants, (_, was, becomes) => {
    (some(earlier), some(later)) = (was, becomes) else return true
    by_operator or earlier.start() <= later.start()
  })

  tx.guard_rule("only an operator makes a grant's start earlier", no_sooner)
}

// These hold whoever the caller is, and are both guarded and proved.
inline fn how_records_change(before: State, after: State, edit tx: Tx) {
  // Otherwise a new partner could take the id, along with the old one's records.
  none_removed = after.partners.all_old_rows(before.partners, _ => false)
  kept_none_removed = tx.keeps_rule("a partner is never removed", none_removed)
  proved require kept_none_removed

  cut_in_time = after.exclusions.all_changes(before.exclusions, (_, was, becomes) => {
    later = becomes else return true
    if was?.is_scheduled == some(false) { return not later.is_scheduled }
    later.is_scheduled or (later.starts_at else tx.now) <= tx.now
  })

  kept_cut_in_time =
    tx.keeps_rule("an exclusion never starts early, and stays started", cut_in_time)
  proved require kept_cut_in_time

  never_grows = after.grants.all_changes(before.grants, (_, was, becomes) => {
    (some(earlier), some(later)) = (was, becomes) else return true
    later.blocks == earlier.blocks and later.ends_at <= earlier.ends_at
  })

  kept_never_grows = tx.keeps_rule("a grant never gets other blocks or a later end", never_grows)
  proved require kept_never_grows

  stays_closed =
    after.grants.all_old_rows(before.grants, row => row.status is :pending | :scheduled | :live)
  kept_stays_closed = tx.keeps_rule("a grant that's closed never changes", stays_closed)
  proved require kept_stays_closed

  in_time = after.grants.all_changes(before.grants, (_, was, becomes) => {
    opens = becomes?.status == some(:live) and was?.status != some(:live)
    not opens or (becomes?.starts_at else tx.now) <= tx.now
  })

  kept_in_time = tx.keeps_rule("a grant never opens before its start", in_time)
  proved require kept_in_time

  only_start = after.grants.all_changes(before.grants, (_, was, becomes) => {
    (some(earlier), some(later)) = (was, becomes) else return true
    if earlier.status is :pending or later.status is not :pending | :scheduled { return true }
    later == Grant { ..earlier, starts_at: later.starts_at }
      and (later == earlier or (earlier.is_scheduled(tx.now) and later.is_scheduled(tx.now)))
  })

  kept_only_start =
    tx.keeps_rule("rescheduling changes just the start, and only before it has come", only_start)
  proved require kept_only_start
}
