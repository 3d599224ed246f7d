// The stored data, and the rules that every change to it has to pass.
import server/saved_state { Tx }
import server/store

const id_letters = ascii_set("abcdefghijklmnopqrstuvwxyz0123456789-")

pub type PartnerId = Text
  where 1 <= it.size <= 64 and it.bytes.all(byte => id_letters.has(byte)),
    "must be 1 to 64 lower-case letters, digits and hyphens"

pub data Partner { added_at: Moment }

pub type State { pub partners: store.Table<Text, Partner> = store.Table() }
pub State is store.Tables

pub const database = saved_state.Database<State>.new()

pub State is saved_state.Stored {
  fn rules(before: State, after: State, edit tx: Tx) {
    // A new table won't compile until it's listed here.
    State { partners } = after

    // Otherwise a new partner could take the id, along with the old one's records.
    tx.guard_rule("a partner is never removed", partners.all_old_rows(before.partners, _ => false))
  }
}
