// The stored data, and the rules that every change to it has to follow.
import server/saved_state
import server/store
import ./record { Key, Record }

// How far a record has got on its way to the collector.
type Stage = waiting

pub type State { records: store.Table<Key, Stage> = store.Table() }

pub State is store.Tables

pub const database = saved_state.Database<State>.new()

pub State is saved_state.Stored {
  fn rules(_before: State, _after: State, edit _tx: saved_state.Tx) {}
}

pub fn State.has(self, record: Record) -> Bool { @records.has(record.key()) }

// Stores a record, unless it's a duplicate.
pub fn State.add(edit self, record: Record) {
  if not @has(record) { @records.insert(record.key(), :waiting) }
}
