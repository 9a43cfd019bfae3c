// The saved data, and the rules that every change to it has to follow.
import server/saved_state
import server/store
import ./addresses { Address }
import ./cave { Chamber }
import ./cord { DiveId }
import ./dive { Dive }
import ./invariants
import ./survey { Survey }
import ./survey_rules
import ./world { World }

pub const max_divers = 100_000

pub data Diver {
  password_hash: Text,
  dives: Size = 0,
  returns: Size = 0,
  came_back: Bool = true,  // from the latest dive
}

const anywhere = -1

pub data DiveIndexes {
  chamber: store.Index<Int>,
  address: store.Index<(u8, u64)>,
  signal: store.Index<Int>,  // for a signaller, both their chamber and `anywhere`
}

pub DiveIndexes is store.Indexes<Text, Dive> {
  fn add_keys(edit self, _name: Text, dive: Dive) {
    @chamber.add(Int(dive.at))
    if dive.address is some(address) { @address.add(address.key()) }
    if dive.is_signalling {
      @signal.add(Int(dive.at))
      @signal.add(anywhere)
    }
  }
}

// Divers and dives go by the diver's name. A dive has a row only while the diver is in the water.
pub data State {
  world: World = World {},
  survey: Survey = Survey(),
  divers: store.Table<Text, Diver> = store.Table(max_rows: max_divers),
  dives: store.Table<Text, Dive, store.InMemory, DiveIndexes> = store.Table(),
  doubled_cord: store.Table<DiveId, Size> = store.Table(),  // metres tied beside an earlier line
}

pub State is store.Tables

pub const database = saved_state.Database<State>.new()

pub fn State.diver(self, name: Str) -> Diver {
  @divers.get(name) else panic("a diver who has signed in is never removed")
}

pub fn State.divers_at(self, chamber: Chamber) -> Int {
  @dives.count_by(it => it.chamber, Int(chamber))
}

pub spec fn State.is_signalling_at(self, name: Str, chamber: Chamber) -> Bool {
  @dives.row(name) is some(dive) and dive.is_signalling and dive.at == chamber
}

pub spec fn State.has_signaller_at(self, chamber: Chamber) -> Bool {
  any name: Text { @is_signalling_at(name, chamber) }
}

pub spec fn State.has_signaller_beside(self, name: Str, chamber: Chamber) -> Bool {
  any other: Text { other != name and @is_signalling_at(other, chamber) }
}

pub fn State.signals_at(self, chamber: Chamber) -> Int {
  claim (result > 0) == @has_signaller_at(chamber)

  @dives.count_by(it => it.signal, Int(chamber))
}

pub fn State.has_signals(self) -> Bool {
  claim every chamber: Chamber { result or not @has_signaller_at(chamber) }

  @dives.count_by(it => it.signal, anywhere) > 0
}

pub fn State.dives_from(self, address: Address) -> Int {
  @dives.count_by(it => it.address, address.key())
}

pub spec fn State.places_held_by(self, address: Address) -> SpecMap<Text, Dive> {
  @dives.rows_with(it => it.address, address.key())
}

// A place is held by each dive that's under way and was begun from the address, and by no other.
pub proof fn places_are_dives_under_way(state: State, address: Address, name: Text) {
  claim state.places_held_by(address).has(name) == (state.dives.row(name)?.address == address)
}

// Divers who trail cord through a passage at the same time may all tie it. Only the first line
// matters to anyone, so the others are counted apart from the World, which every change saves
// whole. The first `old_count` lines have been through this already.
pub fn State.set_aside_doubles(edit self, old_count: Size) {
  require old_count <= @world.lines.size

  claim invariants.has_same_cord(old self, self)
  claim if invariants.is_sound(old self) { invariants.is_sound(self) }
  claim @world.lines[..old_count] == (old @world.lines)[..old_count]
  claim if invariants.has_single_lines((old @world.lines)[..old_count]) {
    invariants.has_single_lines(@world.lines)
  }

  new_lines = @world.lines.split_off(old_count)
  for at, line in new_lines {
    invariant every id: DiveId {
      invariants.cord_in_cave(id, self) + cord.tied_on(id, new_lines[at..])
        == invariants.cord_in_cave(id, old self)
    }

    if @world.has_line_in(line.passage) {
      metres = @doubled_cord.get(line.laid_on) else 0
      @doubled_cord.put(line.laid_on, metres + line.passage.metres)
    } else {
      @world.lines.push(line)
    }
  }
}

pub State is saved_state.Stored {
  fn rules(before: State, after: State, edit tx: saved_state.Tx) {
    lines_stay = tx.keeps_rule("a tied line stays", keeps_lines(before, after))
    proved require lines_stay

    only_on_return = tx.keeps_rule(
      "the survey changes only by what a returning diver brings",
      survey_rules.surveys_only_on_return(before, after),
    )
    proved require only_on_return

    on_every_return = tx.keeps_rule(
      "the survey gets all that a returning diver brings",
      survey_rules.surveys_every_return(before, after),
    )
    proved require on_every_return

    proved require if invariants.is_sound(before) { invariants.is_sound(after) }
    proved require if invariants.is_sound(before) { invariants.is_fair_change(before, after) }
    proved require if invariants.has_single_lines(before.world.lines) {
      invariants.has_single_lines(after.world.lines)
    }

    proved require if invariants.no_address_is_over_its_limit(before) {
      invariants.no_address_is_over_its_limit(after)
    }
  }
}

pub fn keeps_lines(before: State, after: State) -> Bool {
  after.world.lines.first_items(before.world.lines.size) == before.world.lines
}
