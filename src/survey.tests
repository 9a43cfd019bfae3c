import ./drawing
import ./game
import ./helpers { after, dive_of, run }
import ./outcomes { Refusal }
import ./prose
import ./session { Session }
import ./silt { Silt }
import ./state { State }

test "discoveries are shared only once their diver has surfaced" {
  var state = after("dive, e, s, w, e, bridge e, w, n, w")
  expect state.survey == Survey()

  _ = run(edit state, "Ann", "surface")
  expect drawing.draw(state.survey.chart, none).lines().first_items(3)
    == ["  Basin*======Porch", "                |", "  Larder......Fork=======Organ"]
}

test "a lost diver's line is in the cave, but on no survey until someone follows it and returns" {
  var state = after("dive, leave, e, s, tie, w, cut" + ", e, w".repeat(11))
  expect not state.dives.has("Ann") and state.survey == Survey()

  _ = run(edit state, "Bo", "dive, e, s, w, e, n, w, surface")
  expect total_metres(state.survey.chart.lines) == 60
  expect state.survey.finders.get(:larder) == "Bo"
}

test "the credit goes to the first diver back, and not to the first there" {
  var state = after("dive, e, w")
  _ = run(edit state, "Bo", "dive, e, w, surface")
  events = run(edit state, "Ann", "surface")
  expect events == [:surfaced(Discoveries { chambers: [], passage_metres: 0, line_metres: 0 })]
  expect state.survey.finders.get(:porch) == "Bo"
}

test "a dive can start at any exit that's on the survey" {
  expect after("dive well") fails Refusal.unknown_entrance
  expect after("dive, e, w, surface, dive porch") fails Refusal.unknown_entrance
  expect dive_of(after("dive, e, s, e, e, e, e, n, e, surface, dive well")).at == :well
}

// Ann has groped her way to the Well, and has seen neither it nor the Roots.
fn blind_at_the_well() -> State {
  var state = after("dive, e, s, e, e, e, e, fast n")
  expect state.world.silt.visibility(:roots) is :thick

  for _ in 0..9 { game.tick(edit state) }  // Some of it drifts on ahead of her.

  _ = run(edit state, "Ann", "fast e", is_lucky: true)
  expect dive_of(state).at == :well and state.world.silt.visibility(:well) is :thick
  state
}

test "an exit is discovered by climbing out of it, however thick the silt" {
  var state = blind_at_the_well()
  expect run(edit state, "Ann", "surface").map(prose.of_event) == [
    "You break the surface. The air smells of grass. You add to the survey: the Porch, the Fork, the Organ, the Nave, the Dunes, the Chimney, the Well, 215 m of passage, 65 m of line.",
  ]

  var player = Session(state, "Bo")
  map = player.answer(state, :map)
  expect map.lines()[0].ends_with("?........Well*")
  expect map.contains("The survey has 8 of Hollowmere's 36 chambers")
  expect map.contains("- Ann found the Porch, Fork, Organ, Nave, Dunes, Chimney, Well.")

  _ = run(edit state, "Bo", "dive well")
  expect dive_of(state, "Bo").at == :well
}

test "an exit that's only felt isn't discovered by a diver who surfaces elsewhere" {
  var state = blind_at_the_well()
  _ = run(edit state, "Ann", "w, s, w, w, w, w, n, w, surface", is_lucky: true)
  expect state.survey.chart.chambers.size == 7
  expect run(edit state, "Ann", "dive well") fails Refusal.unknown_entrance
}

test "a diver who climbs out blind gets no credit for an exit that's on the survey" {
  var state = blind_at_the_well()
  silt = replace(edit state.world.silt, Silt {})
  _ = run(edit state, "Bo", "dive, e, s, e, e, e, e, n, e, surface")
  state.world.silt = silt

  // Her slate lacks the Well, unless she copied it after Bo's return.
  events = run(edit state, "Ann", each("surface", "surface, dive well, surface"))
  expect events == [:surfaced(Discoveries { chambers: [], passage_metres: 0, line_metres: 0 })]
  expect state.survey.finders.get(:well) == "Bo"
}
