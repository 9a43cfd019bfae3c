import random
import ./game
import ./helpers { after, dive_of, heard, lines_in, look, new_state, place, run }
import ./outcomes { Refusal }
import ./session { Session }

const own = "You're signalling for help."
const beside = "A diver beside you is signalling for help."

test "a diver can signal anywhere under water, once, and the warning still comes last" {
  state = after("dive, e, s, {each("w", "fast w")}, tug")
  expect look(state).contains(own) and not look(state).contains(beside)
  expect look(state).ends_with("It can't say when to turn.")

  expect after("dive, tug, tug") fails Refusal.already_signalling
  expect after("tug") fails Refusal.not_diving
}

test "a signal lasts while its diver stays at the rock, even if they grope for a way on" {
  var state = after("dive, e, s, fast w, tug")
  _ = run(edit state, "Ann", "leave, tie, cut, e")
  game.tick(edit state)
  expect look(state).contains(own)
}

test "a signal ends when its diver reaches another rock or surfaces" {
  script = each("e, tug, s, n", "e, tug, fast s", "e, s, tug, bridge e", "tug, surface, dive")
  expect not look(after("dive, {script}")).contains(own)
}

test "a diver hears once of signals beside them, with no line, and not how many or that they end" {
  var state = after("dive, e, s, w")
  for name in ["Bo", "Cy"] { _ = run(edit state, name, "dive, e, s, w") }
  state.world.silt.levels[:larder] = each(0, 100, 300)
  var bo = Session(state, "Bo")

  _ = run(edit state, "Ann", "tug")
  expect heard(edit bo, state) == beside
  with_one = look(state, "Bo")
  expect with_one.contains(beside)

  _ = run(edit state, "Cy", "tug")
  expect heard(edit bo, state) == "" and look(state, "Bo") == with_one
  expect look(state).contains("{own}\n{beside}")

  for name in ["Ann", "Cy"] { _ = run(edit state, name, "e", is_lucky: true) }
  expect heard(edit bo, state) == "A diver who was beside you is gone."
}

fn jerk(way: Str) -> Text {
  "The line to the {way} jerks in your hand. Someone needs help."
}

fn below(exit: Str) -> Text { "Someone below the {exit} is signalling for help." }

// The sentences about signals in a player's `look`.
fn signs(state: State, name: Str) -> List<Text> {
  look(state, name).lines().filter(line => line.ends_with(" help.")).map(line => "{line}")
}

fn lined(passages: [Passage]) -> State {
  var state = new_state()
  state.world.lines = lines_in(passages)
  state
}

test "cord carries a signal from the moment that it's tied, and goes still when its diver leaves" {
  var state = after("dive, e, s, tie, e")
  _ = run(edit state, "Bo", "dive, e, s")
  var bo = Session(state, "Bo")

  _ = run(edit state, "Ann", "tug")
  expect heard(edit bo, state) == "" and signs(state, "Bo").is_empty()
  _ = run(edit state, "Ann", "cut")
  expect heard(edit bo, state) == jerk("east")

  expect run(edit state, "Ann", "s") fails Refusal.no_passage
  expect run(edit state, "Ann", "tug") fails Refusal.already_signalling
  expect heard(edit bo, state) == ""

  _ = run(edit state, "Ann", "e")
  expect heard(edit bo, state) == "The line to the east goes still."
}

test "a signal carries 150 m and no further, and only a line that's newly jerking is announced" {
  var state = after("dive, e, s, bridge e, e, tie, e, e, cut, tug")
  _ = run(edit state, "Bo", "dive")
  expect dive_of(state).at == :chimney
  expect signs(state, "Bo").is_empty() and signs(state, "Cy").is_empty()

  var bo = Session(state, "Bo"), cy = Session(state, "Cy")
  _ = run(edit state, "Bo", "e")
  expect heard(edit bo, state).contains(jerk("south"))

  _ = run(edit state, "Di", "dive, tug")
  expect heard(edit bo, state) == jerk("west")
  expect signs(state, "Bo") == [jerk("south"), jerk("west")]
  expect heard(edit cy, state) == below("Basin")
}

test "each of two equally short ways jerks, whatever the silt, though the slate knows neither" {
  var state = lined(cave.passages)
  place(edit state, "Ann", :ribs)
  place(edit state, "Bo", :dunes)
  place(edit state, "Di", :nave)
  silt_level = each(0, 100, 300)
  for rock in [Chamber.dunes, :nave] { state.world.silt.levels[rock] = silt_level }

  _ = run(edit state, "Ann", "tug")
  expect signs(state, "Bo") == [jerk("east"), jerk("west")]
  expect signs(state, "Di") == [jerk("south")]
  expect look(state, "Bo").ends_with("NO LINE OUT that it knows of. It can't say when to turn.")
}

test "a line jerks once for two signals, and goes still only when the last signaller is lost" {
  var state = after("dive, e, tug")
  place(edit state, "Cy", :fork, tank: 3)
  _ = run(edit state, "Bo", "dive")
  var bo = Session(state, "Bo")

  _ = run(edit state, "Cy", "leave, tug")
  expect heard(edit bo, state) == "" and signs(state, "Bo") == [jerk("east")]
  _ = run(edit state, "Ann", "s")
  expect heard(edit bo, state) == ""
  game.tick(edit state)
  expect heard(edit bo, state) == "The line to the east goes still."
}

test "a line goes still for a diver who is blinded or looks just then, but not for one who leaves" {
  var state = after("dive, e, s, tug")
  _ = run(edit state, "Bo", "dive, e")
  var waits = Session(state, "Bo"), looks = Session(state, "Bo"), leaves = Session(state, "Bo")

  _ = run(edit state, "Ann", "fast n")
  expect heard(edit waits, state).starts_with("The line to the south goes still. Silt rolls over")
  expect looks.answer(state, :look).starts_with("The line to the south goes still.\n== Thick silt")
  expect heard(edit looks, state) == ""

  _ = run(edit state, "Bo", "w")
  expect not heard(edit leaves, state).contains("goes still")
}

test "the bank hears of a signal below the Well only once the Well is on the survey" {
  var state = lined(cave.passages)
  var cy = Session(state, "Cy")
  place(edit state, "Ann", :ribs)
  _ = run(edit state, "Ann", "tug")
  expect heard(edit cy, state) == below("Basin")

  place(edit state, "Bo", :well)
  var bo = Session(state, "Bo")
  expect heard(edit cy, state) == ""
  _ = run(edit state, "Bo", "surface")
  expect heard(edit bo, state).ends_with("{below("Basin")} {below("Well")}")
  expect heard(edit cy, state) == below("Well")
  expect signs(state, "Cy") == [below("Basin"), below("Well")]

  _ = run(edit state, "Ann", "n")
  expect heard(edit cy, state) == "" and signs(state, "Cy").is_empty()
  _ = run(edit state, "Ann", "tug")
  expect heard(edit cy, state) == below("Well")
}

test "a diver who has been lost hears of a signal at an exit, even with no line there" {
  var state = lined([])
  place(edit state, "Bo", :fork, tank: 3)
  _ = run(edit state, "Bo", "leave")
  var bo = Session(state, "Bo")
  _ = run(edit state, "Ann", "dive, tug")
  game.tick(edit state)
  news = heard(edit bo, state)
  expect news.starts_with("Your air ran out") and news.ends_with(below("Basin"))
}

// Tries every way along the lines that doesn't cross itself, and returns the length of each.
fn plain_lengths(
  lines: [Passage],
  at: Chamber,
  goal: Chamber,
  visited: List<Chamber>,
) -> List<Int> {
  if visited.has(at) { return [] }
  if at == goal { return [0] }
  lines.filter(line => line.touches(at)).flat_map(line => {
    plain_lengths(lines, line.far_end(at), goal, visited + [at]).map(rest => line.metres + rest)
  })
}

fn plain_jerks(lines: [Passage], at: Chamber, goals: [Chamber]) -> List<Direction> {
  Direction.all.filter(way => goals.any(goal => {
    line = at.passage(way) else return false
    shortest = plain_lengths(lines, at, goal, []).min() else return false
    lines.has(line)
      and shortest <= 150
      and plain_lengths(lines, line.far_end(at), goal, [at]).has(shortest - line.metres)
  }))
}

test "in any cave, signals reach just those that a search of every way says they should" (
  seed: u32,
) {
  var rng = random.new(seed)
  var lines = cave.passages.filter(_ => rng.chance(0.85)), goals = List<Chamber>()
  rng.shuffle(edit lines)
  var state = lined(lines)
  for name in ["Ann", "Bo", "Di"] {
    goal = Chamber.all[rng.below(Chamber.all.size)]
    goals.push(goal)
    place(edit state, name, goal)
    _ = run(edit state, name, "tug")
  }

  for rock in Chamber.all {
    expect jerks_at(state, rock) == plain_jerks(lines, rock, goals)
  }

  is_near_basin =
    goals.any(goal => plain_lengths(lines, :basin, goal, []).any(metres => metres <= 150))
  expect signs(state, "Cy") == if is_near_basin { [below("Basin")] } else { [] }
}
