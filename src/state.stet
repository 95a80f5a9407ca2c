// The stored data. Each change is synced to disk before its response is sent.
part rules

import error
import server/saved_state { Tx }
import server/store
import ./access { adviser_role }
import ./binding { Binding }

pub type Name = Text
  where not it.is_blank() and it.char_count() <= 200, "must be 1 to 200 characters"

pub data Student { name: Name }

pub data Editor { name: Name, token_hash: Text }
pub data EditorIndexes { token_hash: store.Index<Text> }

pub EditorIndexes is store.Indexes<Text, Editor> {
  fn add_keys(edit self, _id: Text, editor: Editor) { @token_hash.add_unique(editor.token_hash) }
}

pub data Spread { title: Name }

pub type State {
  pub binding: Binding = Binding {},
  pub editors: store.Table<Text, Editor, store.InMemory, EditorIndexes> = store.Table(),
  pub students: store.Table<Text, Student> = store.Table(),
  pub spreads: store.Table<Int, Spread> = store.Table(),
}

pub State is store.Tables

pub const database = saved_state.Database<State>.new()

// Whether all that has been started is within the budget of `binding`.
pub fn State.fits(self, binding: Binding) -> Bool {
  @spreads.keys_in(:all).all(number => binding.has_spread(number))
}
