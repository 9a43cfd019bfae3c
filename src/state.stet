// The saved data, and the rules that every change to it has to follow.
import server/saved_state
import server/store

pub const max_divers = 100_000

pub data Diver { password_hash: Text }

pub data State { divers: store.Table<Text, Diver> = store.Table(max_rows: max_divers) }

pub State is store.Tables

pub const database = saved_state.Database<State>.new()

pub State is saved_state.Stored {
  fn rules(_before: State, _after: State, edit _tx: saved_state.Tx) {}
}
