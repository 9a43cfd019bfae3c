import ./game
import ./helpers { after, look, new_state, run }

test "only a fast swim or a squeeze raises silt" {
  expect after("dive, e, s, w").world.silt.has_settled()

  kicked = after("dive, fast e").world.silt
  expect kicked.visibility(:basin) is :hazy and kicked.visibility(:porch) is :thick
  expect after("dive, e, s, s").world.silt.visibility(:slot) is :hazy
}

test "a squeeze raises silt at both ends even if it has a line" {
  var state = new_state()
  _ = run(edit state, "Bo", "dive, e, s, tie, s, cut")
  while not state.world.silt.has_settled() { game.tick(edit state) }

  _ = run(edit state, "Bo", "n")
  expect look(state, "Bo").starts_with("== The Fork, through a haze ==")
  expect state.world.silt.visibility(:slot) is :hazy
}

test "silt drifts through passages, and not through rock" {
  var silt = Silt {}
  silt.stir(:larder, :kick)
  silt.drift()
  expect silt.levels.keys() == [:larder, :fork, :den]  // The Basin is just as near on the grid.

  for _ in 0..4 { silt.drift() }

  expect silt.visibility(:den) is :hazy
}

test "drifting makes no silt, and all of it settles" (kicks: List<Chamber>) {
  var silt = Silt {}
  for chamber in kicks { silt.stir(chamber, :kick) }

  while not silt.has_settled() {
    before = silt.levels.values().sum(level => Int(level))
    silt.drift()
    expect silt.levels.values().sum(level => Int(level)) < before
  }
}
