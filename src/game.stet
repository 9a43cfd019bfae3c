// How dives begin, go on and end. Nothing here waits or reads a port.
import ./cave { Chamber }
import ./cord { DiveId }
import ./dive { Action, Dive }
import ./outcomes { Event, Refusal }
import ./state { State }

pub type Move = dive(Chamber) | act(Action) | surface

// If this fails, discard the state, as a change to the store does.
pub fn play(edit state: State, name: Str, move: Move, is_lucky: Bool) -> List<Event> {
  match move {
    :dive(entrance) => begin_dive(edit state, name, entrance)
    :act(action) => act(edit state, name, action, is_lucky)
    :surface => surface(edit state, name)
  }
}

fn begin_dive(edit state: State, name: Str, entrance: Chamber) -> List<Event> {
  if state.dives.has(name) { fail Refusal.already_diving }
  slate = copy state.survey.chart
  if not (entrance.is_exit() and slate.chambers.has(entrance)) { fail Refusal.unknown_entrance }

  var diver = state.diver(name)
  diver.dives += 1
  diver.came_back = false
  state.dives.insert(name, Dive {
    id: DiveId { diver: name, number: diver.dives },
    at: entrance,
    slate,
  })

  state.divers.put(name, diver)
  [:submerged]
}

fn act(edit state: State, name: Str, action: Action, is_lucky: Bool) -> List<Event> {
  var dive = state.dives.get(name) else fail Refusal.not_diving
  events = dive.act(edit state.world, action, is_lucky)
  carry_on_or_lose(edit state, name, dive)
  events
}

fn carry_on_or_lose(edit state: State, name: Str, take dive: Dive) {
  if not dive.air.is_gone() { return state.dives.put(name, dive) }
  _ = dive.tie_off(edit state.world)  // The dropped reel snags on the rock.
  state.dives.remove(name)
}

fn surface(edit state: State, name: Str) -> List<Event> {
  var dive = state.dives.get(name) else fail Refusal.not_diving
  if not dive.at.is_exit() { fail Refusal.no_sky }
  last_knot = dive.tie_off(edit state.world)
  discoveries = state.survey.lacks(dive.slate)
  state.survey.add(dive.slate, name)

  var diver = state.diver(name)
  diver.returns += 1
  diver.came_back = true
  state.divers.put(name, diver)
  state.dives.remove(name)
  last_knot + [:surfaced(discoveries)]
}
