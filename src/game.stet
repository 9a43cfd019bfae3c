// How dives begin, go on and end. Nothing here waits or reads a port.
part move_rules

import ./addresses { Address }
import ./cave { Chamber }
import ./cord { DiveId }
import ./dive { Action, Dive }
import ./doubles
import ./invariants {
  all_learning_is_by_touch, all_learning_is_from, everyone_has_only_waited, has_left_its_cord,
  is_fair_change, is_sound, is_sound_with, lost_divers_leave_their_cord,
  no_address_is_over_its_limit, only_divers_lay_cord,
}
import ./outcomes { Event, Refusal }
import ./sharing
import ./state { State }
import ./survey_rules { gains_just, is_credited, is_surveyed_return }

pub const tick_length = 5s

// Every tick saves every dive, so there has to be a limit.
const max_dives = 500

// This is plenty for a club, and leaves room for everyone else.
const max_dives_per_address = 50

pub type Move = dive(entrance: Chamber, sender: Address) | act(Action) | share | surface

// If this fails, discard the state, as a change to the store does.
pub fn play(edit state: State, name: Str, move: Move, is_lucky: Bool) -> List<Event> {
  // Any move keeps the invariants, and loses no cord.
  claim if succeeds and no_address_is_over_its_limit(old state) {
    no_address_is_over_its_limit(state)
  }

  claim if succeeds and is_sound(old state) { is_sound(state) }
  claim if succeeds and is_sound(old state) { is_fair_change(old state, state) }
  claim if succeeds and is_sound(old state) { teaches_fairly(old state, state, name, move) }
  claim if succeeds and is_sound(old state) {
    loses_no_cord(old state, state, name, move, is_lucky)
  }

  // A dive that's refused changes nothing, and no other move is refused for its address.
  claim if move is :dive(entrance, sender) {
    succeeds == may_dive(old state, name, entrance, sender)
  }

  claim if move is :dive(_, sender) {
    if succeeds { has_dived(old state, state, name, sender) } else { identical(state, old state) }
  }

  claim if fails Refusal.address_is_full { move is :dive(_, _) }

  // Only surfacing changes the survey. That takes an exit, and adds just what the diver brings. The
  // store's proof needs the first of these claims to name the diver's row itself.
  claim if move is :surface {
    succeeds == ((old state.dives).row(name) is some(dive) and dive.at.is_exit())
  }

  claim if move is :surface and succeeds { is_surveyed_return(old state, state, name) }
  claim if move is not :surface or fails { identical(state.survey, old state.survey) }

  // Only sharing touches anyone else's dive.
  claim if move is :share { is_harmless_share(old state, state, name) }
  claim if move is not :share { state.dives.differs_only_at(old state.dives, name) }

  old_line_count = state.world.lines.size  // Only a line that this move ties can be a double.
  events = match move {
    :dive(entrance, sender) => begin_dive(edit state, name, entrance, sender)
    :act(action) => act(edit state, name, action, is_lucky)
    :share => sharing.share(edit state, name)
    :surface => surface(edit state, name)
  }

  doubles.set_aside(edit state, old_line_count)
  events
}

pub fn tick(edit state: State) {
  // Time keeps the cave sound, and only makes divers wait. One who is lost leaves their cord.
  claim identical(state.survey, old state.survey)
  claim if is_sound(old state) { is_sound(state) }
  claim if no_address_is_over_its_limit(old state) { no_address_is_over_its_limit(state) }
  claim everyone_has_only_waited(old state, state)
  claim if is_sound(old state) {
    lost_divers_leave_their_cord(old state, state) and only_divers_lay_cord(old state, state)
  }

  old_line_count = state.world.lines.size  // A diver who is lost ties off, and may leave a double.
  state.world.silt.drift()
  for name in state.dives.all().keys() {
    invariant if is_sound(old state) { is_sound(state) }
    invariant everyone_has_only_waited(old state, state)
    invariant if is_sound(old state) {
      lost_divers_leave_their_cord(old state, state) and only_divers_lay_cord(old state, state)
    }

    var dive = state.dives.get(name) else panic("a diver's tick ends no other dive")
    dive.hover(state.world)
    carry_on_or_lose(edit state, name, dive)
  }

  doubles.set_aside(edit state, old_line_count)
}

// A tick would change nothing.
pub fn is_at_rest(state: State) -> Bool {
  state.dives.size() == 0 and state.world.silt.has_settled()
}

fn begin_dive(edit state: State, name: Str, entrance: Chamber, sender: Address) -> List<Event> {
  claim if succeeds and no_address_is_over_its_limit(old state) {
    no_address_is_over_its_limit(state)
  }

  claim if succeeds and is_sound(old state) { is_sound(state) }

  if state.dives.has(name) { fail Refusal.already_diving }
  if state.dives.size() >= max_dives { fail Refusal.cave_is_full }
  slate = copy state.survey.chart
  if not (entrance.is_exit() and slate.chambers.has(entrance)) { fail Refusal.unknown_entrance }
  if state.dives_from(sender) >= max_dives_per_address { fail Refusal.address_is_full }

  var diver = state.diver(name)
  diver.dives += 1
  diver.came_back = false
  state.dives.insert(name, Dive {
    id: DiveId { diver: name, number: diver.dives },
    at: entrance,
    slate,
    address: sender,
  })

  state.divers.put(name, diver)
  prove every names: [Text] {
    if invariants.are_diving_from(sender, names, state) { names.size <= 50 }
  } by {
    pigeonhole(names, each_name => each_name, state.places_held_by(sender).keys())
  }

  [:submerged]
}

fn act(edit state: State, name: Str, action: Action, is_lucky: Bool) -> List<Event> {
  claim if succeeds
      and is_sound(old state)
      and (old state.dives).row(name) is some(dive)
      and state.dives.row(name) is none {
    has_left_its_cord(dive.try_action(old state.world, action, is_lucky).dive, state)
  }

  claim if succeeds and is_sound(old state) { is_fair_change(old state, state) }
  claim if succeeds and is_sound(old state) { all_learning_is_by_touch(old state, state) }
  claim if succeeds and is_sound(old state) { is_sound(state) }

  var dive = state.dives.get(name) else fail Refusal.not_diving
  events = dive.act(edit state.world, action, is_lucky)
  prove if is_sound(old state) { is_sound_with(state, name, dive) }
  carry_on_or_lose(edit state, name, dive)
  events
}

fn carry_on_or_lose(edit state: State, name: Str, take dive: Dive) {
  claim if is_sound_with(old state, name, old dive) { is_sound(state) }
  claim if is_sound_with(old state, name, old dive) and state.dives.row(name) is none {
    has_left_its_cord(old dive, state)
  }

  if not dive.air.is_gone() { return state.dives.put(name, dive) }
  _ = dive.tie_off(edit state.world)  // The dropped reel snags on the rock.
  state.world.lamps[dive.at] = name
  state.dives.remove(name)
}

fn surface(edit state: State, name: Str) -> List<Event> {
  claim if succeeds { is_surveyed_return(old state, state, name) }
  claim if succeeds and is_sound(old state) { is_sound(state) }

  var dive = state.dives.get(name) else fail Refusal.not_diving
  if not dive.at.is_exit() { fail Refusal.no_sky }
  spec under_water = dive
  last_knot = dive.tie_off(edit state.world)
  dive.slate.chambers.add(dive.at)  // No silt hides an exit from above.
  discoveries = state.survey.lacks(dive.slate)
  state.survey.add(dive.slate, name)
  prove every chamber: Chamber {
    is_credited(old state.survey, state.survey, name, under_water, chamber)
  }

  prove gains_just(old state.survey, state.survey, name, under_water)

  var diver = state.diver(name)
  diver.returns += 1
  diver.came_back = true
  state.divers.put(name, diver)
  state.dives.remove(name)
  last_knot + [:surfaced(discoveries)]
}
