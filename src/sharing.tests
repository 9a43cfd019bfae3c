import ./air { Air }
import ./helpers {
  after, cloister_by_bridge, cloister_by_gap, dive_of, gave_and_copied, heard, last_reply, lines_in,
  look, new_state, on_one_line, place, reply_to, run,
}
import ./session { Session }
import ./survey

const given = "Another diver shares their air with you."

// What Bo is told, on one line.
fn reply_to_share(edit state: State) -> Text { on_one_line(last_reply(edit state, "Bo", "share")) }

fn signal(edit state: State, name: Str, rock: Chamber, tank: Litres) {
  place(edit state, name, rock, tank)
  _ = run(edit state, name, "tug")
}

test "sharing needs another diver who is signalling at the same rock" {
  var state = after("dive, e, tug")
  expect reply_to_share(edit state) == "You're on dry land. Type `dive` to go in."

  place(edit state, "Cy", :basin, tank: 100)
  _ = run(edit state, "Bo", each("dive", "dive, tug"))
  expect reply_to_share(edit state) == "Nobody beside you is signalling for help."
}

test "air goes to the emptiest signaller, and of equals to the name that sorts first" {
  var state = new_state()
  place(edit state, "Bo", :larder, tank: 2001)
  place(edit state, "Ed", :larder, tank: 100)
  signal(edit state, "Di", :larder, 400)
  signal(edit state, "Cy", :larder, 400)
  signal(edit state, "Ann", :larder, 1000)

  expect run(edit state, "Bo", "share") == [:shared(800)] and tank_of(state, "Cy") == 1200
  expect run(edit state, "Bo", "share") == [:shared(400)] and tank_of(state, "Di") == 800
  expect reply_to_share(edit state) == "You have no air to spare for them."
  expect run(edit state, "Bo", "share") fails Refusal.no_air_to_spare
  expect tank_of(state, "Bo") == 801 and tank_of(state, "Ed") == 100
  expect dive_of(state).is_signalling and tank_of(state, "Ann") == 1000
}

// Bo shares with Ann at the Basin, where his slate shows a way out of 0 m.
fn litres_given(bos: Litres, anns: Litres, silt_level: Int) -> Int {
  var state = new_state()
  signal(edit state, "Ann", :basin, anns)
  signal(edit state, "Bo", :basin, bos)
  state.world.silt.levels[:basin] = silt_level
  is_refused = reply_to_share(edit state) == "You have no air to spare for them."
  if is_refused {
    expect run(edit state, "Bo", "share") fails Refusal.no_air_to_spare
  }

  litres = bos - tank_of(state, "Bo")
  expect dive_of(state).air == Air { tank: anns + litres }
  expect dive_of(state, "Bo").air == Air { tank: bos - litres }
  expect is_refused == (litres == 0) and dive_of(state).is_signalling == is_refused
  expect dive_of(state, "Bo").is_signalling
  litres
}

test "a gift is rounded down, and is at least a litre" {
  silt_level = each(0, 300)
  expect litres_given(each(399, 400, 401), 400, silt_level) == 0
  expect litres_given(each(402, 403), 400, silt_level) == 1
  expect litres_given(2400, 1, silt_level) == 1199
}

test "a giver who can read their slate keeps 100 L even at an exit, and a blind one doesn't" {
  silt_level = each(0, 299)
  expect litres_given(150, 10, silt_level) == 50
  expect litres_given(101, 10, silt_level) == 1
  expect litres_given(each(99, 100), 10, silt_level) == 0
  expect litres_given(100, 10, 300) == 45
}

test "a giver keeps air for the way on their own slate, with loose cord and no unknown shortcut" {
  var state = after("dive, e, s, tie, s, e, e, cut")
  state.world.silt.levels.clear()
  signal(edit state, "Cy", :cloister, 40)
  _ = run(edit state, "Bo", cloister_by_bridge + ", n, s".repeat(5))
  expect run(edit state, "Bo", "share") == [:shared(940 - (4 * 115 + 100)), :copied_way_out]

  signal(edit state, "Ed", :larder, 10)
  _ = run(edit state, "Di", "dive, e, s" + ", n, s".repeat(10) + ", tie, w")
  expect run(edit state, "Di", "share") == [:shared(560 - (4 * 60 + 100))]
}

test "in thick silt, air is shared by touch, nothing is held back, and nobody is shown a figure" {
  var state = after(cloister_by_bridge + ", n, s".repeat(8) + ", tug")
  _ = run(edit state, "Bo", cloister_by_gap + ", n, s".repeat(6))
  state.world.silt.levels[:cloister] = 300
  var ann = Session(state, "Ann")

  expect reply_to_share(edit state) == "You share your air by touch."
  expect heard(edit ann, state) == "{given} Your slate buzzes against your wrist: TURN BACK."
  expect tank_of(state, "Ann") == 540 and tank_of(state, "Bo") == 540
}

test "each diver sees their own gauges, and then any new warning" {
  var state = new_state()
  signal(edit state, "Ann", :basin, 100)
  place(edit state, "Bo", :basin, tank: 801)
  var ann = Session(state, "Ann")

  expect reply_to_share(edit state)
    == "You share 350 L of your air. "
      + "[air 451 L + 1 spare | cord 120 m left, 0 tied] "
      + "Your slate buzzes against your wrist: TURN BACK."
  expect heard(edit ann, state) == "{given} [air 450 L + 1 spare | cord 120 m left, 0 tied]"
}

test "a diver is told once of a gift that comes just before a command of their own" {
  var state = after("dive, e, w, tug")
  var ann = Session(state, "Ann")
  _ = run(edit state, "Bo", "dive, share")

  reply = reply_to(edit ann, edit state, each("look", "tug", "e"))
  expect reply.count(given) == 1 and reply.count("[air ") == 1
  expect heard(edit ann, state) == ""
}

// ## The way out

const copied = "They copy their way out onto your slate."
const turn_back = "Your slate buzzes against your wrist: TURN BACK."

// Ann signals in the Cloister with 540 L.
fn stranded(way_in: Str = cloister_by_gap) -> State { after(way_in + ", n, s".repeat(7) + ", tug") }

fn map_of(state: State) -> Text {
  var ann = Session(state, "Ann")
  ann.answer(state, :map)
}

fn way_of(state: State, name: Str) -> WayOut? { dive_of(state, name).reading().way_out }

// Ties line through these chambers, and puts it on the diver's slate as if they had swum it.
fn teach(edit state: State, name: Str, chambers: [Chamber]) {
  var dive = dive_of(state, name)
  dive.slate.chambers.extend(chambers)
  for i in 1..chambers.size {
    passage = cave.passages.first_where(
      it => it.touches(chambers[i - 1]) and it.touches(chambers[i])
    ) else panic("those chambers aren't joined")
    dive.slate.passages.add(passage)
    dive.slate.lines.add(passage)
    if not state.world.has_line_in(passage) { state.world.lines += lines_in([passage]) }
  }

  state.dives.put(name, dive)
}

// Ann signals with 400 L beside Bo. Each knows one stretch of line, which begins at their rock.
fn meeting(anns: [Chamber], bos: [Chamber], bos_tank: Litres = 1800) -> State {
  var state = new_state()
  signal(edit state, "Ann", anns[0], 400)
  place(edit state, "Bo", bos[0], bos_tank)
  teach(edit state, "Ann", anns)
  teach(edit state, "Bo", bos)
  state
}

const by_the_nave: List<Chamber> = [:cloister, :nave, :organ, :fork, :porch, :basin]
const by_the_slot: List<Chamber> = [:cloister, :pudding, :slot, :fork, :porch, :basin]

test "both divers hear of a copy right after the gift, and then see their gauges" {
  var state = stranded()
  _ = run(edit state, "Bo", cloister_by_bridge)
  state.world.silt.levels[:cloister] = each(0, 299)
  var ann = Session(state, "Ann")

  way = "[slate: 115 m of line to an exit, going north | turn back at 1190 L]"
  expect reply_to_share(edit state)
    == "You share 700 L of your air. You copy your way out onto their slate. "
      + "[air 1240 L + 1 spare | cord 95 m left, 25 tied] {way}"
  expect heard(edit ann, state)
    == "{given} {copied} [air 1240 L + 1 spare | cord 120 m left, 0 tied] {way}"
}

test "a copy that comes just before a look is told once, and not again with the next gift" {
  var state = stranded()
  var ann = Session(state, "Ann")
  _ = run(edit state, "Bo", "{cloister_by_bridge}, share")
  expect ann.answer(state, :look).starts_with("{given}\n{copied}\n== The Cloister ==")
  expect heard(edit ann, state) == ""

  _ = run(edit state, "Ann", "tug")
  expect run(edit state, "Cy", "{cloister_by_gap}, share") == [:shared(350)]
  news = heard(edit ann, state)
  expect news.starts_with(given) and not news.contains(copied)
}

test "in thick silt the way out is copied, and only the receiver's buzz shows it" {
  var state = stranded()
  _ = run(edit state, "Bo", "{cloister_by_bridge}, n, s")
  state.world.silt.levels[:cloister] = 300
  var ann = Session(state, "Ann")
  expect reply_to_share(edit state) == "You share your air by touch. {turn_back}"
  expect heard(edit ann, state) == "{given} {turn_back}"

  state.world.silt.levels.clear()
  news = heard(edit ann, state)
  expect news.contains("115 m of line to an exit") and not news.contains(copied)
}

test "a copied way out counts for the slate, the map and an arrow" {
  var state = stranded()
  expect way_of(state, "Ann") is none and map_of(state).contains("Fork.......Organ")

  _ = run(edit state, "Bo", "{cloister_by_bridge}, share")
  expect look(state)
    .ends_with("[slate: 115 m of line to an exit, going north | turn back at 1190 L]")
  expect map_of(state).contains("Fork=======Organ")
  expect run(edit state, "Ann", "arrow") is [:attached(arrow)] and arrow.metres == 115
}

test "only the way out is copied, and it reaches the survey when the receiver returns" {
  var state = stranded()
  _ = run(edit state, "Bo", "dive, e, s, bridge e, tie, n, cut, s, e, s")
  var ann = Session(state, "Ann")
  expect run(edit state, "Bo", "share") == [:shared(620), :copied_way_out]
  expect heard(edit ann, state).ends_with(turn_back)
  expect map_of(state).lines().first_items(2) == ["  Basin*======Porch", "                |"]

  _ = run(edit state, "Ann", "n, w, w, n, w")
  expect state.survey == new_state().survey
  _ = run(edit state, "Ann", "surface")
  expect map_of(state).contains("The survey has 6 of Hollowmere's 36 chambers, and 115 m of line.")
}

test "a signaller who gets no air gets no copy" {
  var state = stranded()
  _ = run(edit state, "Cy", "{cloister_by_gap}, tug")
  _ = run(edit state, "Bo", "{cloister_by_bridge}, share")
  expect tank_of(state, "Ann") == 1240 and way_of(state, "Ann")?.metres == 115

  expect reply_to_share(edit state) == "You have no air to spare for them."
  expect run(edit state, "Bo", "share") fails Refusal.no_air_to_spare
  expect tank_of(state, "Cy") == 1940
  expect look(state, "Cy").ends_with("NO LINE OUT that it knows of. It can't say when to turn.")
}

test "nothing is copied if neither diver has a way out, or both have the same" {
  var state = stranded(each(cloister_by_gap, cloister_by_bridge))
  before = dive_of(state).slate
  expect run(edit state, "Bo", "{cloister_by_gap}, share") == [:shared(700)]
  expect dive_of(state).slate == before
}

test "a shorter way is copied without its chambers" {
  var state = meeting(by_the_nave, by_the_slot)
  expect run(edit state, "Bo", "share") == [:shared(700), :copied_way_out]
  expect way_of(state, "Ann") == WayOut { metres: 75, first_step: :west }
  expect look(state).contains("- west: a passage of 15 m into the unknown")

  _ = run(edit state, "Ann", "n, w, w, n, w, surface")
  chart = state.survey.chart
  expect survey.total_metres(chart.lines) == 155 and chart.passages == chart.lines
  expect chart.chambers == Set.of(by_the_nave)
}

test "a longer way isn't copied, and the giver learns nothing of the shorter one" {
  var state = meeting(by_the_slot, by_the_nave)
  name = each("Ann", "Bo")
  before = dive_of(state, name).slate
  expect run(edit state, "Bo", "share") == [:shared(700)]
  expect dive_of(state, name).slate == before
}

test "copied lines join the receiver's own, which can make a shorter way than the giver's" {
  var state = meeting(
    [:mill, :chimney, :dunes, :nave, :organ],
    [Chamber.mill, :scallops, :ribs, :stair] + by_the_nave,
    bos_tank: 1400,
  )
  expect way_of(state, "Ann") is none
  expect run(edit state, "Bo", "share") == [:shared(400), :copied_way_out]
  expect way_of(state, "Ann") == WayOut { metres: 195, first_step: :north }
  expect way_of(state, "Bo") == WayOut { metres: 225, first_step: :west }
}

test "a giver's loose cord isn't copied, so no arrow or survey can show it" {
  var state = stranded()
  before = dive_of(state).slate
  _ = run(edit state, "Bo", "dive, e, s, tie, s, e, e", is_lucky: true)
  expect way_of(state, "Bo")?.metres == 75

  expect run(edit state, "Bo", "share") == [:shared(780)]
  expect dive_of(state).slate == before
  expect run(edit state, "Ann", "arrow") fails Refusal.no_line_out
}

test "the tied lines beyond a giver's loose cord aren't copied, even if an unknown line joins them" {
  var state = after("dive, e, s, e, n, s, n, tug")
  _ = run(edit state, "Bo", "dive, e, s, bridge e, tie, n")
  if each(false, true) { _ = run(edit state, "Cy", "dive, e, s, e, tie, n, cut") }

  before = dive_of(state).slate
  expect run(edit state, "Bo", "share") == [:shared(80)]
  expect dive_of(state).slate == before and way_of(state, "Ann") is none
}

// After the Cloister and the Fork, Bo comes back to the Cloister by the Slot, trailing cord.
fn come_round_by_the_slot(edit state: State, way_in: Str) {
  _ = run(edit state, "Bo", "{way_in}, n, w, w, tie, s, e, e", is_lucky: true)
  expect tank_of(state, "Bo") == 1460
  expect way_of(state, "Bo") == WayOut { metres: 75, first_step: :west }
}

test "a giver who has come by a shorter way on loose cord copies the tied way that they know" {
  var state = stranded()
  come_round_by_the_slot(edit state, cloister_by_bridge)
  var ann = Session(state, "Ann")

  expect reply_to_share(edit state).starts_with(gave_and_copied(460))
  expect heard(edit ann, state)
    == "{given} {copied} [air 1000 L + 1 spare | cord 120 m left, 0 tied] "
      + "[slate: 115 m of line to an exit, going north | turn back at 1190 L] {turn_back}"

  chart = dive_of(state).slate
  expect not chart.chambers.has(:slot)
  for passage in dive_of(state, "Bo").reel.loose {
    expect not chart.passages.has(passage) and not chart.lines.has(passage)
  }

  expect way_of(state, "Bo")?.metres == 75
}

test "a tied way that's no shorter than the receiver's isn't copied, whatever the giver's slate shows" {
  var state = stranded(cloister_by_bridge)
  come_round_by_the_slot(edit state, cloister_by_gap)
  before = dive_of(state).slate
  var ann = Session(state, "Ann")

  expect run(edit state, "Bo", "share") == [:shared(460)]
  expect dive_of(state).slate == before and not heard(edit ann, state).contains(copied)
}

// Ann signals at the Stair with no way out. Bo's last 30 m to her is loose cord.
fn meeting_at_the_stair() -> State {
  var state = after("{cloister_by_gap}, s" + ", n, s".repeat(4) + ", tug")
  _ = run(edit state, "Bo", "{cloister_by_bridge}, tie, s")
  state
}

test "a giver whose only way out needs their loose cord copies nothing, and nobody hears of a copy" {
  var state = meeting_at_the_stair()
  map = map_of(state)
  var ann = Session(state, "Ann")

  expect run(edit state, "Bo", "share") == [:shared(480)]
  expect not heard(edit ann, state).contains(copied) and map_of(state) == map
  expect look(state).ends_with("NO LINE OUT that it knows of. It can't say when to turn.")
}

test "a giver who ties their cord first copies the whole way" {
  var state = meeting_at_the_stair()
  _ = run(edit state, "Bo", "tie")
  var ann = Session(state, "Ann")

  expect run(edit state, "Bo", "share") == [:shared(480), :copied_way_out]
  expect heard(edit ann, state)
    == "{given} {copied} [air 1340 L + 1 spare | cord 120 m left, 0 tied] "
      + "[slate: 145 m of line to an exit, going north | turn back at 1370 L] {turn_back}"
}

test "a receiver's own loose cord counts as their way out" {
  var state = new_state()
  _ = run(edit state, "Bo", cloister_by_bridge)
  _ = run(edit state, "Ann", "dive, e, s, n, s, n, s, tie, s, e, e, tug", is_lucky: true)
  before = dive_of(state).slate
  expect run(edit state, "Bo", "share") == [:shared(80)]
  expect dive_of(state).slate == before
}

// Each is 205 m.
const equal_ways: List<List<Chamber>> = [
  [:pudding, :slot, :fork, :organ, :nave, :dunes, :chimney, :roots, :well],
  [:pudding, :cloister, :stair, :ribs, :scallops, :mill, :chimney, :roots, :well],
]

test "of two equally short ways, the one that the giver's arrow shows is copied" {
  first = each(0, 1)
  var state = meeting([:pudding], equal_ways[first])
  teach(edit state, "Bo", equal_ways[1 - first])
  _ = run(edit state, "Bo", "share")
  expect way_of(state, "Ann") == way_of(state, "Bo")
  expect survey.total_metres(dive_of(state).slate.lines) == 205
  expect run(edit state, "Bo", "arrow") is [:attached(arrow)]
    and way_of(state, "Ann") == WayOut { metres: arrow.metres, first_step: arrow.direction }
}

test "another way that's just as long as the receiver's isn't copied" {
  var state = meeting(equal_ways[0], equal_ways[1])
  before = dive_of(state).slate
  expect run(edit state, "Bo", "share") == [:shared(700)]
  expect dive_of(state).slate == before
}
