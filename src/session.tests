import random
import ./helpers {
  after, cloister_by_bridge, cloister_by_gap, cracked, dive_of, heard, last_reply, look,
  on_one_line, reply_to, run,
}
import ./slate { Advice }
import ./air

test "a diver who has been told to turn back, and keeps still, hears once that their tank won't last" {
  var state = after(cloister_by_bridge + ", n, s".repeat(7))
  expect dive_of(state).at == :cloister and dive_of(state).air.tank == 540
  expect look(state).contains("115 m of line to an exit") and look(state).ends_with("TURN BACK.")

  var player = Session(state, "Ann")
  for tick in 1..=40 {
    game.tick(edit state)
    expect heard(edit player, state) == if tick == 27 { words_for(:short_of_air) } else { "" }
    expect (dive_of(state).air.tank == 459) == (tick == 27)
  }
}

table words_for(advice: Advice) -> Str {
  :go_on        => ""
  :turn_back    => "Your slate buzzes against your wrist: TURN BACK."
  :short_of_air => "Your slate buzzes on and on: TURN BACK. Your tank won't last a gentle swim out."
  :off_the_line => "Your slate ticks: NO LINE OUT that it knows of. It can't say when to turn."
}

// Ann is in the Porch, 15 m from an exit.
fn advised(advice: Advice, silt_level: Int) -> State {
  var state = after("dive, e"), dive = dive_of(state)
  match advice {
    :go_on => {}
    :turn_back => dive.air.tank = 590
    :short_of_air => dive.air.tank = 60
    :off_the_line => dive.slate.lines = Set()
  }

  state.dives.put("Ann", dive)
  state.world.silt.levels[:porch] = silt_level
  state
}

test "a diver who stays at a rock is told of each new warning and no old one, whatever the silt does" {
  was = each(Advice.all)
  now = each(Advice.all)
  var player = Session(advised(was, each(0, 100, 300)), "Ann")
  silt_level = each(0, 100, 300)
  state = advised(now, silt_level)

  // Losing or regaining sight brings a whole description, warning and all.
  is_described_afresh = (player.told is :under(_, none, _)) != (silt_level == 300)
  expect was == now or player.is_behind(state)
  news = heard(edit player, state)
  for advice in Advice.all.filter(advice => advice is not :go_on) {
    is_due = advice == now and (was != now or is_described_afresh)
    expect news.count(words_for(advice)) == if is_due { 1 } else { 0 }
  }

  expect heard(edit player, state) == ""
}

// ## Replies

test "a lost diver's lamp has a name on it, but not for a diver who can only feel it" {
  var state = after("{cloister_by_gap}, s, w")
  expect last_reply(edit state, "Ann", "s")
    .contains("A dead lamp lies by the rock. It was old Marrow's.")

  reply = last_reply(edit state, "Ann", "n, fast s")
  expect reply.contains("== Thick silt ==") and not reply.contains("Marrow")
  expect reply.contains("Your fingers close on a lamp. It isn't yours, and it's cold.")
}

test "a blind diver feels their loose cord, and then the line that it's tied into" {
  var state = after("dive, e, s, tie")
  reply = last_reply(edit state, "Ann", "fast w")
  expect reply.contains("== Thick silt ==") and reply.contains("- Your loose cord trails east.")
  expect not reply.contains("There's no line.")

  expect last_reply(edit state, "Ann", "tie")
    == "You tie off 25 m of new line, for everyone who comes later.\n"
  felt = last_reply(edit state, "Ann", "look")
  expect felt.contains("- A line runs east.") and not felt.contains("loose cord")
}

test "the map on a slate shows cord as a line only once it's tied" {
  var state = after("dive, e, s, tie, w")
  expect last_reply(edit state, "Ann", "map").lines()[2] == "  @Larder.....Fork"
  expect last_reply(edit state, "Ann", "tie, s, n")
    .starts_with("You turn back along your loose cord, winding it in.")
  expect last_reply(edit state, "Ann", "map").lines()[2..5]
    == ["  @Larder=====Fork", "     :", "    Den"]
}

test "a diver sees which passage is silty, and returns with a line of their own for the survey" {
  var state = after("dive, e, s, arrow, bridge e, tie, n, cut, leave, s, fast w")
  porch = last_reply(edit state, "Ann", "n")
  expect porch.contains("- south: a passage of 20 m to the Fork, with old Marrow's line (silty)\n")
  expect porch.contains("- west: a passage of 15 m to the Basin, with old Marrow's line\n")

  expect on_one_line(last_reply(edit state, "Ann", "w, surface")).contains(
    "You add to the survey: the Porch, the Fork, the Organ, the Mirror, 80 m of passage, 80 m of line."
  )
  expect last_reply(edit state, "Ann", "map").lines()[..3] == [
    "  Basin*======Porch     Mirror",
    "                |          |",
    "              Fork=======Organ",
  ]
}

// ## Spares

const moves: List<Text> = ["e", "w", "fast e", "take", "refill", "tug", "surface", "dive"]

fn spares_used(state: State) -> Int { state.dives.get("Ann")?.air.spares_used else 0 }

// Ann is signalling in the Basin, and one more tick will empty her tank.
fn on_her_last_breath() -> State {
  var state = after("dive, tug"), dive = dive_of(state)
  dive.air = air.Air { tank: 3, spares: 2 }
  state.dives.put("Ann", dive)
  state
}

test "a look tells of a rescue, then of a spare, and then describes the place" {
  var state = on_her_last_breath()
  state.world.silt.levels[:basin] = each(0, 200, 1000)
  var player = Session(state, "Ann")
  game.tick(edit state)
  _ = run(edit state, "Bo", "dive, share")

  expect player.answer(state, :look)
    .starts_with("Another diver shares their air with you.\n{cracked}\n== ")
  expect heard(edit player, state) == ""
}

test "a spare that opens just before a refill, a surface or a quit is told in its reply" {
  var state = on_her_last_breath()
  var player = Session(state, "Ann")
  game.tick(edit state)

  (line, next_words) = each(
    ("refill", "{cracked}\n[air 1600 L + 0 spare"),
    ("surface", "You break the surface."),
    ("quit", "Goodbye. You are still under water"),
  )
  expect reply_to(edit player, edit state, line).starts_with("{cracked}\n{next_words}")
}

// While a command waits its turn, time passes, and another connection may steer the same diver.
test "a diver is told once of each spare that opens, whatever they type and whenever it opens" (
  seed: u32,
) {
  var rng = random.new(seed), state = after("dive")
  for rock in [Chamber.basin, :porch] { state.world.bottles[rock] = 100 }
  var player = Session(state, "Ann"), elsewhere = Session(state, "Ann")
  lines = moves + Question.all.map(question => "{question.name}")

  for _ in 0..40 {
    var told = spares_used(state)
    for _ in 0..rng.below(8) {
      if rng.chance(0.3) and state.dives.get("Ann") is some(dive) {
        state.dives.put("Ann", Dive { ..dive, air: air.Air { ..dive.air, tank: 1 } })
        game.tick(edit state)
      } else {
        _ = reply_to(edit elsewhere, edit state, moves[rng.below(moves.size)])
      }

      if not state.dives.has("Ann") { told = 0 }  // That dive's spares no longer matter.
    }

    line = lines[rng.below(lines.size)]
    used_before = spares_used(state)
    var sent = reply_to(edit player, edit state, line)
    if line != "quit" { sent += player.news(state) }

    used = if state.dives.has("Ann") { spares_used(state) } else { used_before }
    expect sent.count(cracked) == used - told
    if line == "quit" { player = Session(state, "Ann") }
  }
}
