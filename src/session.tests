import ./helpers { after, dive_of, heard, look }
import ./slate { Advice }

test "a diver who has been told to turn back, and keeps still, hears once that their tank won't last" {
  var state = after("dive, e, s, bridge e, e, s" + ", n, s".repeat(7))
  expect dive_of(state).at == :cloister and dive_of(state).air.tank == 540
  expect look(state).contains("115 m of line to an exit") and look(state).ends_with("TURN BACK.")

  var player = Session(state, "Ann")
  for tick in 1..=40 {
    game.tick(edit state)
    expect heard(edit player, state) == if tick == 27 { words_for(:short_of_air) } else { "" }
    expect (dive_of(state).air.tank == 459) == (tick == 27)
  }
}

table words_for(advice: Advice) -> Str {
  :go_on        => ""
  :turn_back    => "Your slate buzzes against your wrist: TURN BACK."
  :short_of_air => "Your slate buzzes on and on: TURN BACK. Your tank won't last a gentle swim out."
  :off_the_line => "Your slate ticks: NO LINE OUT that it knows of. It can't say when to turn."
}

// Ann is in the Porch, 15 m from an exit.
fn advised(advice: Advice, silt_level: Int) -> State {
  var state = after("dive, e"), dive = dive_of(state)
  match advice {
    :go_on => {}
    :turn_back => dive.air.tank = 590
    :short_of_air => dive.air.tank = 60
    :off_the_line => dive.slate.lines = Set()
  }

  state.dives.put("Ann", dive)
  state.world.silt.levels[:porch] = silt_level
  state
}

test "a diver who stays at a rock is told of each new warning and no old one, whatever the silt does" {
  was = each(Advice.all)
  now = each(Advice.all)
  var player = Session(advised(was, each(0, 100, 300)), "Ann")
  silt_level = each(0, 100, 300)
  state = advised(now, silt_level)

  // Losing or regaining sight brings a whole description, warning and all.
  is_described_afresh = (player.told is :under(_, none)) != (silt_level == 300)
  expect was == now or player.is_behind(state)
  news = heard(edit player, state)
  for advice in Advice.all.filter(advice => advice is not :go_on) {
    is_due = advice == now and (was != now or is_described_afresh)
    expect news.count(words_for(advice)) == if is_due { 1 } else { 0 }
  }

  expect heard(edit player, state) == ""
}
