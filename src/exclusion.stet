// An exclusion, from when an operator makes it until it's lifted.
import server/store
import ./blocks { Block }

// A range that one partner doesn't hold, whatever its grants say.
pub data Exclusion {
  block: Block,
  reason: Text,
  added_by: Text,
  added_at: Moment,
  starts_at: Moment? = none,

  // Whether it has yet to start. Once it has, it stays started, even if the clock goes back.
  is_scheduled: Bool = false,
}

pub fn Exclusion.start(self) -> Moment { @starts_at else @added_at }

pub fn Exclusion.cuts_at(self, at: Moment) -> Bool { not @is_scheduled or @start() <= at }

pub fn Exclusion.as_of(self, now: Moment) -> Exclusion {
  Exclusion { ..self, is_scheduled: not @cuts_at(now) }
}

pub data ExclusionIndexes {
  due: store.Due,
  due_for: store.Index<(Text, Moment)>,  // the same, by partner
}

pub ExclusionIndexes is store.Indexes<(Text, Text), Exclusion> {
  fn add_keys(edit self, key: (Text, Text), exclusion: Exclusion) {
    if exclusion.is_scheduled {
      @due.add(exclusion.start())
      @due_for.add((key.0, exclusion.start()))
    }
  }
}
