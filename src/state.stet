// The stored data. Rows are kept in memory, and each change is synced to disk before its response
// is sent.
import server/saved_state { Tx }
import server/store

// The kinds of caller, with the number that the server library knows each by.
pub table Role | number: Int {
  family       | 0
  school       | 1
  officer      | 2
}

pub type Name = Text where not it.is_blank() and it.size <= 400, "must have 1 to 400 bytes"

pub data School { name: Name }

pub type State { pub schools: store.Table<Text, School> = store.Table() }

pub State is store.Tables

pub const database = saved_state.Database<State>.new()

pub State is saved_state.Stored {
  fn rules(_before: State, _after: State, edit _tx: Tx) {}
}
