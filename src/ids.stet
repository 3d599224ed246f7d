// The ids of a partner's records. One from `tx.new_id()` would count other partners' records, since
// within a millisecond, or while the clock is behind, it goes up by one from the last that was
// made.
import codec
import server/store

// An id is 14 hex digits of microseconds and then 18 random ones, as the store's own are.
const time_digits = 14

// Returns the key for a partner's new row, which sorts after its others even if the clock goes
// back.
pub fn new_key<V: Copy + Owned, By: store.Indexes<(Text, Text), V>>(
  rows: store.Table<(Text, Text), V, store.InMemory, By>,
  partner: Str,
  now: Moment,
) -> (Text, Text) {
  claim rows.row(result) is none

  var micros = now.micros()
  if rows.all().under(partner).reversed().limit(1).keys().first() is some((_, newest)) {
    made = newest.first_bytes(time_digits).parse_digits(16) else panic("an id begins with its time")
    micros = max(micros, made + 1)
  }

  key: (Text, Text) = (partner, micros.hex(time_digits) + codec.hex(Random.bytes(9)))
  if rows.has(key) { panic("a new id sorts after the partner's others") }
  key
}
