// One diver gives air, and their way out, to another who is signalling beside them.
part sharing_rules

import ./air { Air, Litres }
import ./cave { Chamber, Passage }
import ./dive { Dive }
import ./invariants { is_sound, all_learning_is_from }
import ./outcomes { Event, Refusal }
import ./routes { exact_length }
import ./slate { WayOut }
import ./state { State }
import ./survey { Chart }

// A giver keeps this much more than a gentle swim out takes.
const margin_litres = 100

pub fn share(edit state: State, name: Str) -> List<Event> {
  claim if fails { identical(state, old state) }
  claim identical(state, State { ..old state, dives: state.dives })
  claim does_no_harm(old state, state, name)
  claim spoils_no_slate(old state, state)
  claim if succeeds { all_learning_is_from(name, old state, state) }
  claim if is_sound(old state) { is_sound(state) }

  claim (fails Refusal.not_diving) == ((old state.dives).row(name) is none)
  claim if (old state.dives).row(name) is some(giver) {
    (fails Refusal.nobody_signalling) == not (old state).has_signaller_beside(name, giver.at)
  }

  claim every other: Text {
    if (old state.dives).row(name) is some(giver)
        and (old state.dives).row(other) is some(receiver)
        and is_neediest(old state, giver.at, name, other) {
      succeeds == (litres_due(old state, giver, receiver) >= 1)
        and (if succeeds { has_given(old state, state, name, other, result) })
    }
  }

  var giver = state.dives.get(name) else fail Refusal.not_diving
  other = neediest(state, giver.at, name) else fail Refusal.nobody_signalling
  var receiver = state.dives.get(other) else panic("a signaller is in the water")

  is_blind = state.world.silt.visibility(giver.at) is :thick
  way_out = if is_blind { none } else { giver.reading().way_out }
  litres = gift(giver.air.tank, receiver.air.tank, way_out)
  if litres < 1 { fail Refusal.no_air_to_spare }

  has_copied = copy_way_out(giver, edit receiver)

  // Word of a copy would tell a blind diver how two slates that they can't read compare.
  is_copy_seen = has_copied and not is_blind
  if is_copy_seen { receiver.copies_seen += 1 }

  giver.air.tank -= litres
  receiver.air.tank += litres
  receiver.is_signalling = false
  receiver.gifts_received += 1
  state.dives.put(name, giver)
  state.dives.put(other, receiver)
  if is_blind { return [:shared_by_touch] }
  if is_copy_seen { [:shared(litres), :copied_way_out] } else { [:shared(litres)] }
}

// Returns the name of the other signaller at this rock who has the emptiest tank.
fn neediest(state: State, rock: Chamber, giver: Str) -> Text? {
  claim (result is not none) == state.has_signaller_beside(giver, rock)
  claim if result is some(name) { is_neediest(state, rock, giver, name) }

  signallers = state.dives.all_with_key(it => it.signal, Int(rock)).keys()
  var best: Text? = none
  for at, name in signallers {
    invariant if best is some(found) { found != giver and signallers.has(found) }
    invariant every other in signallers[..at] {
      other == giver or (best is some(found) and comes_first(state, found, other))
    }

    if name == giver { continue }
    if best is some(found) and (tank_of(state, found), found) < (tank_of(state, name), name) {
      continue
    }

    best = name
  }

  best
}

fn tank_of(state: State, name: Str) -> Litres {
  claim result == litres_in(state, name)

  state.dives.read(name, dive => dive.air.tank) else panic("a signaller is in the water")
}

// `way_out` is what the giver can read off their slate. The result may be negative.
fn gift(tank: Litres, their_tank: Litres, way_out: WayOut?) -> Int {
  half = (tank - their_tank) / 2
  way = way_out else return half
  min(half, tank - slate.litres_to_swim(way.metres) - margin_litres)
}

// Returns whether anything was copied.
fn copy_way_out(giver: Dive, edit receiver: Dive) -> Bool {
  claim identical(receiver, Dive { ..old receiver, slate: receiver.slate })
  claim has_copy(giver, old receiver, receiver.slate)
  claim result == is_copy_due(giver, old receiver)

  route = giver.tied_route_out() else return false
  if receiver.reading().way_out is some(own) and own.metres <= routes.length(route) { return false }

  receiver.slate.lines.extend(route)
  receiver.slate.passages.extend(route)
  true
}
