// A grant, from the partner's request to its end.
import json { Json }
import server/store
import ./blocks { Block }

pub type Blocks = List<Block> where 1 <= it.size <= 500, "must have 1 to 500 blocks"

// A grant is `scheduled` if it was approved and hasn't started. It has `expired` if it reached its
// end date, and `ended` if someone ended it before that.
pub type Status = pending | rejected | scheduled | live | expired | ended

pub data Decision { operator: Text, at: Moment }

// A server move: the id of the partner's grant that this one replaces, and how long both are open.
pub data Move is Json { grant: Text, overlap_seconds: Size }

pub data Grant {
  blocks: Blocks,
  requested_at: Moment,
  ends_at: Moment,
  status: Status = :pending,
  decision: Decision? = none,
  replaces: Move? = none,

  // Orders all partners' requests, so no partner may see it. If it's none, the grant's id does
  // that.
  queue_place: Text? = none,

  // The latest time that lifting an exclusion gave it an address back.
  reopened_at: Moment? = none,

  // The start that was asked for. If it's approved later than this, it starts then.
  starts_at: Moment? = none,
}

pub fn Grant.is_booked(self) -> Bool { @status is :scheduled | :live }

// When a scheduled grant becomes live. One that's live stays so, even if the clock goes back.
pub fn Grant.start(self) -> Moment { @starts_at else @requested_at }

// When a booked grant next changes by itself.
pub fn Grant.due_at(self) -> Moment {
  if @status is :scheduled { min(@start(), @ends_at) } else { @ends_at }
}

// A grant counts as started from its start, even if that isn't saved yet.
pub fn Grant.is_scheduled(self, now: Moment) -> Bool { @status is :scheduled and now < @start() }

// A grant counts as over from its end date, even if that isn't saved yet.
pub fn Grant.is_live(self, now: Moment) -> Bool { @status is :live and now < @ends_at }

// When the wait for a suggestion began, or none if no operator has decided on the grant.
pub fn Grant.watched_since(self) -> Moment? {
  // It's the latest of the approval, any start date and any lift.
  claim if @decision is some(approval) {
    result is some(start)
      and approval.at <= start
      and (start == approval.at or result == @starts_at or result == @reopened_at)
  }

  claim if result is some(start) and @reopened_at is some(lift) { lift <= start }
  claim if result is some(start) and @starts_at is some(date) { date <= start }

  approval = try @decision
  started = max(approval.at, @starts_at else approval.at)
  max(started, @reopened_at else started)
}

// If the clock is behind, this mustn't cut short the wait that an earlier lift began.
pub fn Grant.reopened(self, now: Moment) -> Grant {
  Grant { ..self, reopened_at: max(now, @reopened_at else now) }
}

// Returns when the old grant of a move ends, given when it was going to.
pub fn Move.old_grant_ends_at(self, moved_at: Moment, planned_end: Moment) -> Moment {
  // It's never open for longer than an operator approved, and never closes during the overlap
  // unless it would have anyway.
  claim result <= planned_end
  claim result == planned_end or result - moved_at == Duration.from_seconds(@overlap_seconds)
  claim result - moved_at <= Duration.from_seconds(@overlap_seconds)

  overlap = Duration.from_seconds(@overlap_seconds)
  if overlap < planned_end - moved_at { moved_at + overlap } else { planned_end }
}

// The steps that a caller may have a grant take. None stands for a grant that isn't stored.
pub table may_become(was: Status?, becomes: Status?, by_operator: Bool) -> Bool {
  none             | some(:pending)                   | _    => true
  some(:pending)   | none                             | _    => true
  some(:pending)   | some(:rejected)                  | true => true
  some(:pending)   | some(:scheduled) or some(:live)  | true => true
  some(:scheduled) | some(:scheduled) or some(:ended) | _    => true
  some(:live)      | some(:expired) or some(:ended)   | _    => true
  some(:live)      | some(:live)                      | true => true
  _                | _                                | _    => false
}

pub data GrantIndexes {
  queue: store.Index<Text>,      // the pending grants, oldest first
  live: store.Index<Text>,       // by partner
  scheduled: store.Index<Text>,  // by partner
  // the scheduled moves, by the key of the grant that they replace
  moves: store.Index<(Text, Text)>,
  due: store.Due,
  due_for: store.Index<(Text, Moment)>,  // the same, by partner
  quota_used: store.Index<Text>,  // how many blocks each partner has that are pending or booked
}

pub GrantIndexes is store.Indexes<(Text, Text), Grant> {
  fn add_keys(edit self, key: (Text, Text), grant: Grant) {
    (partner, id) = key
    if grant.status is :pending { @queue.add(grant.queue_place else id) }
    if grant.status is :live { @live.add(partner) }
    if grant.status is :scheduled { @scheduled.add(partner) }
    if grant.status is :scheduled and grant.replaces is some(move) {
      @moves.add((partner, move.grant))
    }

    if grant.is_booked() {
      @due.add(grant.due_at())
      @due_for.add((partner, grant.due_at()))
    }

    if grant.status is :pending or grant.is_booked() {
      @quota_used.add_amount(partner, grant.blocks.size)
    }
  }
}
