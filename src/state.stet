// The saved data, and the rules that every change to it has to follow.
import server/saved_state
import server/store
import ./cave { Chamber }
import ./dive { Dive }
import ./survey { Survey }
import ./world { World }

pub const max_divers = 100_000

pub data Diver {
  password_hash: Text,
  dives: Size = 0,
  returns: Size = 0,
  came_back: Bool = true,  // from the latest dive
}

pub data DiveIndexes { chamber: store.Index<Text> }

pub DiveIndexes is store.Indexes<Text, Dive> {
  fn add_keys(edit self, _name: Text, dive: Dive) { @chamber.add(dive.at.name) }
}

// Both tables go by the diver's name. A dive has a row only while the diver is in the water.
pub data State {
  world: World = World {},
  survey: Survey = Survey(),
  divers: store.Table<Text, Diver> = store.Table(max_rows: max_divers),
  dives: store.Table<Text, Dive, store.InMemory, DiveIndexes> = store.Table(),
}

pub State is store.Tables

pub const database = saved_state.Database<State>.new()

pub fn State.diver(self, name: Str) -> Diver {
  @divers.get(name) else panic("a diver who has signed in is never removed")
}

pub fn State.divers_at(self, chamber: Chamber) -> Int {
  @dives.count_by(it => it.chamber, chamber.name)
}

pub State is saved_state.Stored {
  fn rules(before: State, after: State, edit tx: saved_state.Tx) {
    tx.guard_rule("a tied line stays", keeps_lines(before, after))
    tx.guard_rule("only a diver who returns adds to the survey", surveys_on_return(before, after))
  }
}

pub fn keeps_lines(before: State, after: State) -> Bool {
  after.world.lines.first_items(before.world.lines.size) == before.world.lines
}

pub fn surveys_on_return(before: State, after: State) -> Bool {
  after.survey == before.survey or before.dives.all().to_list().any(((name, dive)) => {
    dive.at.is_exit() and not after.dives.has(name) and after.diver(name).came_back
  })
}
