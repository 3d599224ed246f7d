// A partner, and the keys that it signs in with.
import server/store

const id_letters = ascii_set("abcdefghijklmnopqrstuvwxyz0123456789-")

pub type PartnerId = Text
  where 1 <= it.size <= 64 and it.bytes.all(byte => id_letters.has(byte)),
    "must be 1 to 64 lower-case letters, digits and hyphens"

pub data Partner { added_at: Moment }

// Only a key's hash is stored.
pub data Key { hash: Text, issued_at: Moment }
pub data KeyIndexes { hash: store.Index<Text> }

pub KeyIndexes is store.Indexes<(Text, Text), Key> {
  fn add_keys(edit self, _id: (Text, Text), key: Key) { @hash.add_unique(key.hash) }
}
