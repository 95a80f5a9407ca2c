// The stored data. Each change is synced to disk before its response is sent.
part rules

import server/saved_state { Tx }
import server/store
import ./access { adviser_role }

pub type Name = Text
  where not it.is_blank() and it.char_count() <= 200, "must be 1 to 200 characters"

pub data Student { name: Name }

pub type State { pub students: store.Table<Text, Student> = store.Table() }
pub State is store.Tables

pub const database = saved_state.Database<State>.new()
