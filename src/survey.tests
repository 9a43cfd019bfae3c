import ./drawing
import ./helpers { after, dive_of, run }
import ./outcomes { Refusal }

test "discoveries are shared only once their diver has surfaced" {
  var state = after("dive, e, s, w, e, bridge e, w, n, w")
  expect state.survey == Survey()

  _ = run(edit state, "Ann", "surface")
  expect drawing.draw(state.survey.chart, none).lines().first_items(3)
    == ["  Basin*======Porch", "                |", "  Larder......Fork=======Organ"]
}

test "a lost diver's line is in the cave, but on no survey until someone follows it and returns" {
  var state = after("dive, leave, e, s, tie, w, cut" + ", e, w".repeat(11))
  expect not state.dives.has("Ann") and state.survey == Survey()

  _ = run(edit state, "Bo", "dive, e, s, w, e, n, w, surface")
  expect total_metres(state.survey.chart.lines) == 60
  expect state.survey.finders.get(:larder) == "Bo"
}

test "the credit goes to the first diver back, and not to the first there" {
  var state = after("dive, e, w")
  _ = run(edit state, "Bo", "dive, e, w, surface")
  events = run(edit state, "Ann", "surface")
  expect events == [:surfaced(Discoveries { chambers: [], passage_metres: 0, line_metres: 0 })]
  expect state.survey.finders.get(:porch) == "Bo"
}

test "a dive can start at any exit that's on the survey" {
  expect after("dive well") fails Refusal.unknown_entrance
  expect after("dive, e, w, surface, dive porch") fails Refusal.unknown_entrance
  expect dive_of(after("dive, e, s, e, e, e, e, n, e, surface, dive well")).at == :well
}

// NOTES.md has a question about this.
test "an exit that's only felt isn't discovered, even by a diver who climbs out of it" {
  var state = after("dive, e, s, e, e, e, e, n")
  state.world.silt.levels[:well] = 300
  _ = run(edit state, "Ann", "e, surface")
  expect run(edit state, "Ann", "dive well") fails Refusal.unknown_entrance
}
