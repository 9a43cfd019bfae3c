import random
import ./game
import ./helpers { after, cloister_by_bridge, dive_of, look, run }

fn way_out_after(script: Str) -> WayOut? { dive_of(after(script)).reading().way_out }

// The Cloister is 115 m from the Basin by the main line, and 75 m by the Slot.
const line_the_slot = "dive, e, s, tie, s, e, e, cut"

test "the slate shows the distance, the direction and when to turn" {
  expect look(after(cloister_by_bridge))
    .contains("[slate: 115 m of line to an exit, going north | turn back at 1190 L]")
}

test "a shortcut with no line is ignored, even by a diver who has swum it" {
  way = way_out_after(cloister_by_bridge + each("", ", w, w, n, s, e, e"))
  expect way == WayOut { metres: 115, first_step: :north }
}

test "a line counts once the diver has followed it, or copied it from the survey" {
  var state = after(cloister_by_bridge)
  _ = run(edit state, "Bo", "{line_the_slot}, w, w, n, n, w, surface", is_lucky: true)
  expect dive_of(state).reading().way_out?.metres == 115

  _ = run(
    edit state,
    "Ann",
    each("w, w, n, e, e, s", "n, w, w, n, w, surface, dive, e, s, e, e, s"),
  )
  expect dive_of(state).reading().way_out == WayOut { metres: 75, first_step: :west }
}

test "a line that's tied during a dive doesn't count just because the diver is beside it" {
  var state = after(cloister_by_bridge)
  _ = run(edit state, "Bo", line_the_slot, is_lucky: true)
  _ = run(edit state, "Ann", "leave")
  game.tick(edit state)
  expect dive_of(state).reading().way_out == WayOut { metres: 115, first_step: :north }
}

test "a diver's own loose cord counts, but a line beyond a gap doesn't" {
  expect way_out_after("dive, e, s, tie, w, s")?.metres == 90
  expect way_out_after("dive, e, s, e, e") is none
  expect look(after("dive, e, s, e, e")).contains("NO LINE OUT")
}

test "the nearer of two exits is chosen" {
  way = way_out_after(
    "dive, e, s, bridge e, e, tie, e, e, cut, w, w, w, w, n, w, surface, dive, e, s, e, e, e, e, tie, n, e, cut, w, s"
  )
  expect way == WayOut { metres: 50, first_step: :north }
}

test "a diver who wanders on a line, turns at the warning and obeys the slate gets out" (
  seed: u32,
) {
  var state = after("dive"), rng = random.new(seed)
  while dive_of(state).reading().advice is :go_on {
    if not dive_of(state).reel.is_running { _ = run(edit state, "Ann", "tie") }
    _ = run(edit state, "Ann", Direction.all[rng.below(4)].name) catch :no_passage
        | :too_little_cord {
      continue
    }
  }

  while dive_of(state).reading().way_out?.first_step is some(direction) {
    _ = run(edit state, "Ann", direction.name)
  }

  expect dive_of(state).at.is_exit()
}

expect advise(100, 1101) is :go_on
expect advise(100, each(401, 1100)) is :turn_back
expect advise(100, 400) is :short_of_air
