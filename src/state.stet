// The stored data, and the rules that every change to it has to pass.
import server/private_rows { Private }
import server/saved_state { Tx }
import server/store

pub type FontName = Text where 1 <= it.char_count() <= 100

pub data Font { name: FontName }

// A private row's owner is the id of the font that it's part of.
pub type State { pub fonts: store.Table<Text, Private<Font>> = store.Table() }
pub State is store.Tables

pub const database = saved_state.Database<State>.new()

pub State is saved_state.Stored {
  keeps_members = true

  fn rules(before: State, after: State, edit tx: Tx) {
    State { fonts } = after  // A new table won't compile until it's listed here.

    true_owner = fonts.all_changes(before.fonts, (id, _, row) => row is none or row?.owner == id)
    tx.guard_rule("a row belongs to the font in its key", true_owner)
  }
}
