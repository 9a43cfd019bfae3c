import ./game
import ./helpers { after, dive_of, heard, look, run }
import ./outcomes { Refusal }
import ./session { Session }

const own = "You're signalling for help."
const beside = "A diver beside you is signalling for help."

test "a diver can signal anywhere under water, once, and the warning still comes last" {
  state = after("dive, e, s, {each("w", "fast w")}, tug")
  expect look(state).contains(own) and not look(state).contains(beside)
  expect look(state).ends_with("It can't say when to turn.")

  expect after("dive, tug, tug") fails Refusal.already_signalling
  expect after("tug") fails Refusal.not_diving
}

test "a signal lasts while its diver stays at the rock, even if they grope for a way on" {
  var state = after("dive, e, s, fast w, tug")
  _ = run(edit state, "Ann", "leave, tie, cut, e")
  game.tick(edit state)
  expect look(state).contains(own)
}

test "a signal ends when its diver reaches another rock or surfaces" {
  script = each("e, tug, s, n", "e, tug, fast s", "e, s, tug, bridge e", "tug, surface, dive")
  expect not look(after("dive, {script}")).contains(own)
}

test "a diver hears once of signals beside them, with no line, and not how many or that they end" {
  var state = after("dive, e, s, w")
  for name in ["Bo", "Cy"] { _ = run(edit state, name, "dive, e, s, w") }
  state.world.silt.levels[:larder] = each(0, 100, 300)
  var bo = Session(state, "Bo")

  _ = run(edit state, "Ann", "tug")
  expect heard(edit bo, state) == beside
  with_one = look(state, "Bo")
  expect with_one.contains(beside)

  _ = run(edit state, "Cy", "tug")
  expect heard(edit bo, state) == "" and look(state, "Bo") == with_one
  expect look(state).contains("{own}\n{beside}")

  for name in ["Ann", "Cy"] { _ = run(edit state, name, "e", is_lucky: true) }
  expect heard(edit bo, state) == "A diver who was beside you is gone."
}
