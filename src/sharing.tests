import ./air { Air }
import ./helpers { after, dive_of, heard, new_state, place, run }
import ./session { Session }

const given = "Another diver shares their air with you."

// What Bo is told, on one line.
fn reply_to_share(edit state: State) -> Text {
  var bo = Session(state, "Bo")
  outcome = session.play(edit state, "Bo", :share, false) catch refusal { :refused(refusal) }
  bo.report(outcome).replace("\n", " ").trim()
}

fn signal(edit state: State, name: Str, rock: Chamber, tank: Litres) {
  place(edit state, name, rock, tank)
  _ = run(edit state, name, "tug")
}

test "sharing needs another diver who is signalling at the same rock" {
  var state = after("dive, e, tug")
  expect reply_to_share(edit state) == "You're on dry land. Type `dive` to go in."

  place(edit state, "Cy", :basin, tank: 100)
  _ = run(edit state, "Bo", each("dive", "dive, tug"))
  expect reply_to_share(edit state) == "Nobody beside you is signalling for help."
}

test "air goes to the emptiest signaller, and of equals to the name that sorts first" {
  var state = new_state()
  place(edit state, "Bo", :larder, tank: 2001)
  place(edit state, "Ed", :larder, tank: 100)
  signal(edit state, "Di", :larder, 400)
  signal(edit state, "Cy", :larder, 400)
  signal(edit state, "Ann", :larder, 1000)

  expect run(edit state, "Bo", "share") == [:shared(800)] and tank_of(state, "Cy") == 1200
  expect run(edit state, "Bo", "share") == [:shared(400)] and tank_of(state, "Di") == 800
  expect reply_to_share(edit state) == "You have no air to spare for them."
  expect tank_of(state, "Bo") == 801 and tank_of(state, "Ed") == 100
  expect dive_of(state).is_signalling and tank_of(state, "Ann") == 1000
}

// Bo shares with Ann at the Basin, where his slate shows a way out of 0 m.
fn litres_given(bos: Litres, anns: Litres, silt_level: Int) -> Int {
  var state = new_state()
  signal(edit state, "Ann", :basin, anns)
  signal(edit state, "Bo", :basin, bos)
  state.world.silt.levels[:basin] = silt_level
  is_refused = reply_to_share(edit state) == "You have no air to spare for them."

  litres = bos - tank_of(state, "Bo")
  expect dive_of(state).air == Air { tank: anns + litres }
  expect dive_of(state, "Bo").air == Air { tank: bos - litres }
  expect is_refused == (litres == 0) and dive_of(state).is_signalling == is_refused
  expect dive_of(state, "Bo").is_signalling
  litres
}

test "a gift is rounded down, and is at least a litre" {
  silt_level = each(0, 300)
  expect litres_given(each(399, 400, 401), 400, silt_level) == 0
  expect litres_given(each(402, 403), 400, silt_level) == 1
  expect litres_given(2400, 1, silt_level) == 1199
}

test "a giver who can read their slate keeps 100 L even at an exit, and a blind one doesn't" {
  silt_level = each(0, 299)
  expect litres_given(150, 10, silt_level) == 50
  expect litres_given(101, 10, silt_level) == 1
  expect litres_given(each(99, 100), 10, silt_level) == 0
  expect litres_given(100, 10, 300) == 45
}

test "a giver keeps air for the way on their own slate, with loose cord and no unknown shortcut" {
  var state = after("dive, e, s, tie, s, e, e, cut")
  state.world.silt.levels.clear()
  signal(edit state, "Cy", :cloister, 40)
  _ = run(edit state, "Bo", "dive, e, s, bridge e, e, s" + ", n, s".repeat(5))
  expect run(edit state, "Bo", "share") == [:shared(940 - (4 * 115 + 100))]

  signal(edit state, "Ed", :larder, 10)
  _ = run(edit state, "Di", "dive, e, s" + ", n, s".repeat(10) + ", tie, w")
  expect run(edit state, "Di", "share") == [:shared(560 - (4 * 60 + 100))]
}

test "in thick silt, air is shared by touch, nothing is held back, and nobody is shown a figure" {
  var state = after("dive, e, s, bridge e, e, s" + ", n, s".repeat(8) + ", tug")
  _ = run(edit state, "Bo", "dive, e, s, e, e, s" + ", n, s".repeat(6))
  state.world.silt.levels[:cloister] = 300
  var ann = Session(state, "Ann")

  expect reply_to_share(edit state) == "You share your air by touch."
  expect heard(edit ann, state) == "{given} Your slate buzzes against your wrist: TURN BACK."
  expect tank_of(state, "Ann") == 540 and tank_of(state, "Bo") == 540
}

test "each diver sees their own gauges, and then any new warning" {
  var state = new_state()
  signal(edit state, "Ann", :basin, 100)
  place(edit state, "Bo", :basin, tank: 801)
  var ann = Session(state, "Ann")

  expect reply_to_share(edit state)
    == "You share 350 L of your air. "
      + "[air 451 L + 1 spare | cord 120 m left, 0 tied] "
      + "Your slate buzzes against your wrist: TURN BACK."
  expect heard(edit ann, state) == "{given} [air 450 L + 1 spare | cord 120 m left, 0 tied]"
}

test "a diver is told once of a gift that comes just before a command of their own" {
  var state = after("dive, e, w, tug")
  var ann = Session(state, "Ann")
  _ = run(edit state, "Bo", "dive, share")

  reply = match each("look", "tug", "e") {
    "look" => ann.answer(state, :look)
    "tug" => ann.report(session.play(edit state, "Ann", :act(:tug), false))
    else => ann.report(session.play(edit state, "Ann", :act(:swim(:east, :gentle)), false))
  }

  expect reply.count(given) == 1 and reply.count("[air ") == 1
  expect heard(edit ann, state) == ""
}
