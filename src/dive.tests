import random
import ./helpers {
  after, cloister_by_bridge, cloister_by_gap, dive_of, last_reply, lines_in, look, on_one_line, run,
}

// Returns Ann's cord that's tied, loose and left.
fn cord_after(script: Str) -> (Int, Int, Int) {
  reel = dive_of(after(script)).reel
  (reel.tied, reel.loose_metres(), reel.left)
}

test "cord runs out behind a diver, and winds in as far as the last knot" {
  expect cord_after("dive, e, s, w") == (0, 0, 120)
  expect cord_after("dive, e, s, tie, w, s") == (0, 55, 65)
  expect cord_after("dive, e, s, tie, w, s, n") == (0, 25, 95)
  expect cord_after("dive, e, s, tie, w, tie, s, n, e") == (25, 0, 95)
}

test "no cord is laid beside a line" {
  expect cord_after("dive, tie, e, s, w") == (0, 0, 120)
  expect cord_after("dive, e, s, tie, e, e") == (25, 0, 95)
}

test "a reel can be run to its very end, and then holds the diver back until it's cut" {
  to_the_end = "{cloister_by_gap}, s, e, tie, n, e, n, w"
  expect cord_after(to_the_end) == (0, 120, 0)
  expect after("{to_the_end}, w") fails Refusal.too_little_cord
  expect cord_after("{to_the_end}, cut, w") == (120, 0, 0)
}

test "cord is there for other divers once it's tied" {
  var state = after("dive, e, s, tie, w")
  _ = run(edit state, "Bo", "dive, e, s")
  expect not look(state, "Bo").contains("Ann's line")
  _ = run(edit state, "Ann", "tie")
  expect look(state, "Bo").contains("Ann's line")
}

test "only a gap between two lines can be bridged" {
  expect look(after("dive, e, s")).count("a gap") == 1
  expect cord_after("dive, e, s, bridge e") == (25, 0, 95)
  expect cord_after("dive, e, s, tie, e, bridge w") == (25, 0, 95)
  expect after("dive, e, s, bridge {each("w", "n")}") fails Refusal.no_gap
}

test "a diver with too little cord for a gap isn't told to cut a cord that's stowed" {
  var state = after("{cloister_by_gap}, tie, s, e, n, e, cut, w, s, w, n, n, w")
  expect dive_of(state).reel.left == 10

  expect run(edit state, "Ann", "bridge w") fails Refusal.gap_too_wide
  words = last_reply(edit state, "Ann", "bridge w")
  expect words.contains("cord") and not words.contains("`cut`")
}

test "a gap can be bridged with the very last of the cord" {
  with_25_m_left = "dive, e, s, e, e, tie, e, e, cut, w, w, w, tie, n, cut, s"
  expect cord_after("{with_25_m_left}, bridge w") == (120, 0, 0)
}

test "a knot needs cord to tie" {
  expect after("dive, tie, tie") fails Refusal.already_tied
  expect after("dive, cut") fails Refusal.reel_is_stowed
}

test "an arrow can be felt by a later diver in thick silt" {
  var state = after("dive, e, s, arrow")
  _ = run(edit state, "Bo", "dive, e, fast s")
  expect look(state, "Bo").starts_with("== Thick silt ==")
  expect look(state, "Bo").contains("An arrow on the line points north, notched for 35 m.")
}

test "an arrow needs tied line all the way out" {
  expect after("dive, e, s, {each("w", "tie, w", "e, e")}, arrow") fails Refusal.no_line_out
  expect after("dive, arrow") fails Refusal.already_at_exit
}

test "an arrow is replaced only by one for a shorter way" {
  marked = "{cloister_by_bridge}, arrow"
  expect after("{marked}, arrow") fails Refusal.already_marked

  state = after("{marked}, tie, w, w, n, cut, s, e, e, arrow")
  expect state.world.arrows.get(:cloister) == Arrow { direction: :west, metres: 75 }
}

test "two divers who know different ways out can't leave arrows that face each other" {
  var state = after("{cloister_by_bridge}, arrow")
  _ = run(edit state, "Bo", "dive, e, s, tie, s, e, e, cut, n", is_lucky: true)
  expect state.world.arrows.get(:cloister) == Arrow { direction: :north, metres: 115 }

  // Bo's way out of the Nave is south, by the Cloister.
  var draft = copy state
  expect run(edit draft, "Bo", "arrow") fails Refusal.arrows_would_circle

  // He can mark it once he has turned Ann's arrow to his shorter way.
  _ = run(edit state, "Bo", "s, arrow, n, arrow")
  expect state.world.arrows.get(:cloister) == Arrow { direction: :west, metres: 75 }
  expect state.world.arrows.get(:nave) == Arrow { direction: :south, metres: 100 }
}

test "an arrow that would make a circle is refused without advice, since there may be none to give" {
  var state = after("dive, e, s, bridge e, e, arrow")
  expect state.world.arrows.get(:nave) == Arrow { direction: :west, metres: 90 }
  _ = run(edit state, "Bo", "dive, e, s, tie, s, e, e, n, w", is_lucky: true)

  expect on_one_line(last_reply(edit state, "Bo", "arrow"))
    == "The arrows further along your way out lead back here, so yours would make a circle."
  expect run(edit state, "Bo", "arrow") fails Refusal.arrows_would_circle
  expect not state.world.arrows.has(:organ)
}

// Where a diver stops who goes wherever the arrows point, or none if they come round again.
fn end_of_arrows(world: World, at: Chamber, visited: List<Chamber> = []) -> Chamber? {
  arrow = world.arrows.get(at) else return at
  if visited.has(at) { return none }
  passage = at.passage(arrow.direction) else panic("an arrow points at rock")
  end_of_arrows(world, passage.far_end(at), visited + [at])
}

fn try_arrow(edit world: World, at: Chamber, known: [Passage]) {
  var dive = Dive {
    id: DiveId { diver: "Ann", number: 1 },
    at,
    slate: Chart { lines: Set.of(known) },
  }

  _ = dive.act(edit world, :attach_arrow, is_lucky: false) catch _ { return }
}

test "whatever lines divers know, arrows never lead in a circle, and all can still be put right" (
  seed: u32,
) {
  var world = World { lines: lines_in(cave.passages) }
  var rng = random.new(seed)
  for _ in 0..60 {
    at = Chamber.all[rng.below(Chamber.all.size)]
    try_arrow(edit world, at, cave.passages.filter(_ => rng.chance(0.85)))
    expect Chamber.all.all(start => end_of_arrows(world, start) is not none)
  }

  // A diver who knows every line marks the whole cave, from the exits inward.
  distances =
    Map.of(Chamber.all, at => (at, routes.length(routes.way_out(cave.passages, at) else [])))
  for at in Chamber.all.sorted_by(at => distances[at]) {
    try_arrow(edit world, at, cave.passages)
    expect at.is_exit() or world.arrows[at].metres == distances[at]
    expect end_of_arrows(world, at)?.is_exit() == true
  }
}

test "air that one diver leaves, a later one can breathe" {
  var state = after("dive, e, leave, w, surface")
  _ = run(edit state, "Bo", "dive, e, take" + ", s, n".repeat(5) + ", refill")
  expect dive_of(state, "Bo").air == Air { tank: 2340, spares: 1, spares_used: 1 }
  expect run(edit state, "Bo", "take") fails Refusal.no_bottle_here
}

test "a tank that runs dry is refilled from a spare" {
  expect dive_of(after("dive" + ", e, w".repeat(20))).air
    == Air { tank: 800, spares: 0, spares_used: 1 }
}

test "no bottle is wasted, or comes from nowhere" {
  expect after("dive, e, refill") fails Refusal.tank_too_full
  expect after("dive, leave, {each("leave", "refill")}") fails Refusal.no_spare
  expect after(
    "dive, leave, surface, ".repeat(2) + "dive, take, take"
  ) fails Refusal.harness_is_full
}

test "a gentle swim to the Source and back takes more air than one diver brings" {
  there_and_back =
    "e, s, e, e, s, s, w, s, e, e, e, s, w, w, e, e, n, w, w, w, n, e, n, n, w, w, n, w, surface"
  expect after("dive, {there_and_back}") fails Refusal.not_diving
  expect after("dive, leave, surface, dive, take, {there_and_back}").survey.finders.get(:source)
    == "Ann"
}
