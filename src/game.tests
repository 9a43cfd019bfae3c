import ./helpers { address, after, cloister_by_gap, dive_of, look, new_state, refusal_of, run }
import ./prose

test "a swim costs air by the metre, and less if it's fast" {
  expect dive_of(after("dive, e, s")).air.tank == 2400 - 35 * 4
  expect dive_of(after("dive, fast e")).air.tank == 2400 - 15 * 3
}

test "what can't be done is refused" {
  expect after("e") fails Refusal.not_diving
  expect after("dive, dive") fails Refusal.already_diving
  expect after("dive, n") fails Refusal.no_passage
  expect after("dive, e, surface") fails Refusal.no_sky
}

test "a diver who runs out of air is lost, and may dive again" {
  var state = after("dive, leave")
  for _ in 0..20 { _ = run(edit state, "Ann", "e, w") }
  expect not state.dives.has("Ann") and not state.diver("Ann").came_back

  _ = run(edit state, "Ann", "dive")
  expect look(state).contains("A dead lamp lies by the rock. It was Ann's.")
  _ = run(edit state, "Ann", "surface")
  expect state.diver("Ann").dives == 2 and state.diver("Ann").returns == 1
}

test "loose cord stays in the cave, however a dive ends" {
  ending = each(
    "n, e, surface",
    "n, e, cut",
    "n, e, w, e, w, e, w, e, w, e, w, e, w, e, w, e, w, e, w, e, w, e",
  )
  state = after("dive, leave, e, s, e, e, e, e, tie, {ending}")
  expect state.dives.has("Ann") == ending.ends_with("cut")
  expect state.world.lines
      .filter(line => line.laid_on.diver == "Ann")
      .sum(line => line.passage.metres)
    == 50
}

test "a diver who waits out the silt breathes faster meanwhile, and then sees the chamber" {
  var state = after("dive, fast e")
  _ = run(edit state, "Bo", "dive")
  tick(edit state)
  expect dive_of(state).air.tank == 2400 - 45 - 15 and dive_of(state, "Bo").air.tank == 2400 - 3
  expect not dive_of(state).slate.chambers.has(:porch)

  for _ in 0..10 { tick(edit state) }

  expect dive_of(state).slate.chambers.has(:porch)
}

test "a crowd that ties cord in one passage adds one line to what every change has to save" {
  var state = new_state()
  names = List.filled_by(50, i => "Diver{i}")
  for name in names {
    state.divers.insert(name, state.diver("Ann"))
    _ = run(edit state, name, "dive, e, s, tie, w")
  }

  for name in names { _ = run(edit state, name, "cut") }

  expect state.world.lines.size == new_state().world.lines.size + 1
  expect state.doubled_cord.all().values() == List.filled(49, Size(25))
  for name in names {
    expect look(state, name).contains("cord 95 m left, 25 tied]")
  }
}

// The first 50 dives are from address 0, the next 50 from address 1, and so on.
fn with_dives(count: u32) -> State {
  var state = new_state()
  for i in 0..count {
    state.divers.insert("Diver{i}", state.diver("Ann"))
    _ = run(edit state, "Diver{i}", "dive", from: i / 50)
  }

  state
}

test "the cave has room for 500 divers" {
  var state = with_dives(500)
  expect run(edit state, "Ann", "dive", from: 10) fails Refusal.cave_is_full
}

test "every other refusal of a dive comes before that of a full address" {
  var state = with_dives(50), full = with_dives(500)
  expect run(edit state, "Ann", "dive") fails Refusal.address_is_full
  expect run(edit state, "Ann", each("dive well", "dive porch")) fails Refusal.unknown_entrance
  expect run(edit state, "Diver0", "dive") fails Refusal.already_diving
  expect run(edit full, "Ann", "dive") fails Refusal.cave_is_full
}

test "a dive that was saved with no address counts against none" {
  var state = after("dive")
  saved = dive_of(state)
  state.dives.put("Ann", Dive { id: saved.id, at: saved.at, slate: saved.slate })
  _ = run(edit state, "Ann", "e")
  tick(edit state)
  expect state.dives_from(each(address(0), Address(none))) == 0
}

test "a dive counts against the address that began it, wherever it's steered from" {
  var state = new_state()
  _ = run(edit state, "Ann", "dive", from: 1)
  _ = run(edit state, "Ann", "leave, e, w", from: 2)
  expect state.dives_from(address(1)) == 1 and state.dives_from(address(2)) == 0

  _ = run(edit state, "Ann", each("surface", "e, w" + ", e, w".repeat(18)) + ", dive", from: 2)
  expect state.dives_from(address(1)) == 0 and state.dives_from(address(2)) == 1
}

// These end on the bank, and by the gap at the Organ with a full reel and with 10 m on it.
const places: List<Text> = [
  "dive, surface",
  "dive, e, s, e",
  "{cloister_by_gap}, tie, s, e, n, e, cut, w, s, w, n, n, w",
]

const every_move: List<Text> = [
  "dive", "surface", "tie", "cut", "arrow", "leave", "take", "refill", "tug", "share",
] + ["n", "e", "s", "w"].flat_map(way => [way, "bridge {way}"])

test "whatever a refusal tells a diver to type is accepted, unless it's done already" {
  var state = after(each(places))
  if state.dives.has("Ann") {
    _ = run(edit state, "Ann", each("leave", "tie", "fast e, fast w", "fast e, fast w, tie"))
  }

  refusal = refusal_of(state, each(every_move)) else return
  for at, part in prose.of_refusal(refusal).split('`').list() {
    if at % 2 == 1 { expect refusal_of(state, part) is none | some(:already_tied) }
  }
}

// None of these asks a diver to spend any air.
const harmless_remarks: List<Text> = [
  "Wait for one to come out",
  "The way out is straight up",
  "There's no bottle",
  "You can only surface at an exit",
]

test "after its reason, a refusal only advises a command by name, which the test above can try" {
  sentences = prose.of_refusal(each(Refusal.all)).trim_suffix(".").split_text(". ").list()
  for sentence in sentences[1..] { expect sentence.has('`') or harmless_remarks.has(sentence) }
}
