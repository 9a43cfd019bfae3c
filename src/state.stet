// The saved data, and the rules that every change to it has to follow.
part indexes

import server/saved_state
import server/store
import ./cord { DiveId }
import ./dive { Dive }
import ./invariants
import ./survey { Survey }
import ./survey_rules
import ./world { World }

pub const max_divers = 100_000

pub data Diver {
  password_hash: Text,
  dives: Size = 0,
  returns: Size = 0,
  came_back: Bool = true,  // from the latest dive
}

// Divers and dives go by the diver's name. A dive has a row only while the diver is in the water.
pub data State {
  world: World = World {},
  survey: Survey = Survey(),
  divers: store.Table<Text, Diver> = store.Table(max_rows: max_divers),
  dives: store.Table<Text, Dive, store.InMemory, DiveIndexes> = store.Table(),
  doubled_cord: store.Table<DiveId, Size> = store.Table(),  // metres tied beside an earlier line
}

pub State is store.Tables

pub const database = saved_state.Database<State>.new()

pub fn State.diver(self, name: Str) -> Diver {
  @divers.get(name) else panic("a diver who has signed in is never removed")
}

pub State is saved_state.Stored {
  fn rules(before: State, after: State, edit tx: saved_state.Tx) {
    lines_stay = tx.keeps_rule("a tied line stays", keeps_lines(before, after))
    proved require lines_stay

    only_on_return = tx.keeps_rule(
      "the survey changes only by what a returning diver brings",
      survey_rules.surveys_only_on_return(before, after),
    )
    proved require only_on_return

    on_every_return = tx.keeps_rule(
      "the survey gets all that a returning diver brings",
      survey_rules.surveys_every_return(before, after),
    )
    proved require on_every_return

    proved require if invariants.is_sound(before) { invariants.is_sound(after) }
    proved require if invariants.is_sound(before) { invariants.is_fair_change(before, after) }
    proved require if invariants.has_single_lines(before.world.lines) {
      invariants.has_single_lines(after.world.lines)
    }

    proved require if invariants.no_address_is_over_its_limit(before) {
      invariants.no_address_is_over_its_limit(after)
    }
  }
}

pub fn keeps_lines(before: State, after: State) -> Bool {
  after.world.lines.first_items(before.world.lines.size) == before.world.lines
}
