// The limit on how many blocks a partner has in its pending, scheduled and live grants.
import error
import ./state { State }

// A move's request leaves out the grant that it replaces, so the total can be over this by one
// grant.
pub const max_blocks = 2_000

pub fn used_by(state: State, partner: Str) -> Size {
  state.grants.sum_by(it => it.quota_used, partner)
}

// Fails with 409 unless the partner has room for `asked` blocks in place of `replaced`.
pub fn require_room(state: State, partner: Str, asked: Size, replaced: Size) {
  if used_by(state, partner) - replaced + asked > max_blocks {
    fail error.conflict(
      "A partner can have at most {max_blocks} blocks that are pending, scheduled or live.",
      code: "too_many_blocks",
    )
  }
}
