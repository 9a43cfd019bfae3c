import ./helpers { after, dive_of, lines_in, look, run }
import ./outcomes { Refusal }
import ./scenery

test "thick silt leaves only what a hand can feel" {
  expect look(after("dive, fast e")) == """
    == Thick silt ==
    Your lamp is a brown smear, and you can't read your gauge. Your hand finds a knob of rock beside a sheet of tin.
    - A line runs south.
    - A line runs west.
    An arrow on the line points west, notched for 15 m.
    """
}

// The proofs compare caves that are cut from the same rock, so they'd miss this leak.
test "in thick silt, nothing shows which ways lead out of a chamber" {
  rock = each(Chamber.all.filter(chamber => not chamber.is_exit()))
  var state = after("dive"), dive = dive_of(state)
  dive.at = rock
  state.dives.put("Ann", dive)
  state.world = World { lines: [], arrows: Map(), lamps: Map() }
  state.world.silt.levels[rock] = 300

  expect look(state) == """
    == Thick silt ==
    Your lamp is a brown smear, and you can't read your gauge. Your hand finds {scenery.touch(rock)}.
    You sweep your arm in a circle. There's no line.
    Your slate ticks: NO LINE OUT that it knows of. It can't say when to turn.
    """
}

test "haze hides the far end of each passage" {
  seen = look(after("dive, e, s, s"))
  expect seen.contains("- north: a squeeze to the Fork, with no line")
    and not seen.contains("of 10 m")
}

test "a diver sees a line beside their loose cord, and still has to swim it to know it" {
  var state = after("dive, e, s, tie, w")
  expect look(state).contains("- east: a passage of 25 m to the Fork, with your loose cord\n")

  _ = run(edit state, "Bo", "dive, e, s, tie, w, cut")
  (silt_level, passage) = each((0, "a passage of 25 m"), (100, "a passage"))
  state.world.silt.levels[:larder] = silt_level
  expect look(state)
    .contains("- east: {passage} to the Fork, with your loose cord beside Bo's line\n")
  expect run(edit state, "Ann", "arrow") fails Refusal.no_line_out

  (move, cord_left) = each(("e", 120), ("tie", 95))
  _ = run(edit state, "Ann", move)
  expect dive_of(state).reel.left == cord_left and dive_of(state).reel.loose.is_empty()
}

test "in any water, a diver is shown each cord and line that leaves their rock, and no other" {
  passage = each(cave.passages)
  rock = each(passage.from, passage.to)
  has_cord = each(false, true)
  has_line = each(false, true)

  var state = after("dive, tie"), dive = dive_of(state)
  dive.at = rock
  if has_cord { _ = dive.reel.pay_out(passage) }
  state.dives.put("Ann", dive)
  state.world.lines = if has_line { lines_in([passage], laid_by: "Bo") } else { [] }

  way = passage.direction_from(rock).name
  for silt_level in [0, 100, 300] {
    state.world.silt.levels[rock] = silt_level
    shown = look(state).lines().filter(row => row.starts_with("- ") and row.contains(way)).join("")
    expect shown.contains("loose cord") == has_cord
    expect shown.contains(if silt_level < 300 { "Bo's line" } else { "A line runs" }) == has_line
  }
}

test "a line can be followed blind, but a chamber that wasn't seen isn't discovered" {
  dive = dive_of(after("dive, fast e, s"))
  expect dive.at == :fork and not dive.slate.chambers.has(:porch)
  expect dive_of(after("dive, e, s, tie, fast w, e")).at == :fork
}

test "without a line, a blind diver who misses an opening can't tell it from a wall" {
  var state = after("dive, e, s, fast w")
  tank = dive_of(state).air.tank
  expect run(edit state, "Ann", each("n", "e", "s", "w")) == [:groped]
  expect dive_of(state).air.tank == tank - 40

  expect run(edit state, "Ann", "n", is_lucky: true) == [:groped]
  expect run(edit state, "Ann", "e", is_lucky: true) == [:swam(:east, 25, :gentle)]
}

test "bridging can't be used to probe for passages or lines in silt" {
  expect after("dive, e, fast s, bridge {each("n", "e", "s", "w")}") fails Refusal.too_murky
  expect after("dive, fast e, bridge n") fails Refusal.too_murky
}

test "an arrow can't be used to read the slate in thick silt" {
  var state = after("dive, e, s, bridge e, e, w, w, n, w, surface")

  // Bo comes to the Nave the back way, so only his slate knows where its west line goes.
  _ = run(edit state, "Bo", "dive, e, s, s, e, e, fast n", is_lucky: true)
  expect look(state, "Bo").starts_with("== Thick silt ==")
  expect run(edit state, "Bo", "arrow") fails Refusal.slate_is_hidden
}

test "in a haze, the slate can still be read for an arrow" {
  seen = look(after("dive, e, s, bridge e, fast n, s, arrow"))
  expect seen.starts_with("== The Organ, through a haze ==")
  expect seen.contains("An arrow on the line points west, notched for 60 m.")
}
