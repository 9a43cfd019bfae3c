// One diver gives air to another who is signalling beside them.
import ./air { Litres }
import ./cave { Chamber }
import ./outcomes { Event, Refusal }
import ./slate { WayOut }
import ./state { State }

// A giver keeps this much more than a gentle swim out takes.
const margin_litres = 100

pub fn share(edit state: State, name: Str) -> List<Event> {
  var giver = state.dives.get(name) else fail Refusal.not_diving
  other = neediest(state, giver.at, name) else fail Refusal.nobody_signalling
  var receiver = state.dives.get(other) else panic("a signaller is in the water")

  is_blind = state.world.silt.visibility(giver.at) is :thick
  way_out = if is_blind { none } else { giver.reading().way_out }
  litres = gift(giver.air.tank, receiver.air.tank, way_out)
  if litres < 1 { fail Refusal.no_air_to_spare }

  giver.air.tank -= litres
  receiver.air.tank += litres
  receiver.is_signalling = false
  receiver.gifts_received += 1
  state.dives.put(name, giver)
  state.dives.put(other, receiver)
  if is_blind { [:shared_by_touch] } else { [:shared(litres)] }
}

// Returns the name of the other signaller at this rock who has the emptiest tank.
fn neediest(state: State, rock: Chamber, giver: Str) -> Text? {
  signallers = state.dives.all_with_key(it => it.signal, Int(rock)).keys()
  signallers.filter(name => name != giver).min_by(name => (tank_of(state, name), name[..]))
}

fn tank_of(state: State, name: Str) -> Litres {
  state.dives.read(name, dive => dive.air.tank) else panic("a signaller is in the water")
}

// `way_out` is what the giver can read off their slate. The result may be negative.
fn gift(tank: Litres, their_tank: Litres, way_out: WayOut?) -> Int {
  half = (tank - their_tank) / 2
  way = way_out else return half
  min(half, tank - slate.litres_to_swim(way.metres) - margin_litres)
}
