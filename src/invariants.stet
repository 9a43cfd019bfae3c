// What's true of the cave between any two changes, and what one change may do to a dive.
//
// None of this runs. `State.rules` has every change prove it.
import ./addresses { Address }
import ./cave { Chamber, Passage }
import ./cord { DiveId, Line, tied_on }
import ./dive { Dive }
import ./routes { exact_length, leads_out, never_returns, sets_off }
import ./state { State }
import ./survey { Chart }
import ./world { Arrow, is_first_explorer, World }

pub spec fn is_sound(state: State) -> Bool {
  lines_and_cord_are_real(state) and arrows_lead_out(state.world) and cord_adds_up(state)
}

// It would be sound if this diver's row held `dive`.
pub spec fn is_sound_with(state: State, name: Str, dive: Dive) -> Bool {
  lines_and_cord_are_real(state)
    and slate_and_reel_are_sound(dive, state.world)
    and arrows_lead_out(state.world)
    and dives_start_afresh(state)
    and is_latest(dive.id, name, state)
    and has_all_its_cord(dive, state)
    and every other: Text {
      if other != name and state.dives.row(other) is some(theirs) {
        is_latest(theirs.id, other, state) and has_all_its_cord(theirs, state)
      }
    }
}

pub spec fn is_fair_change(before: State, after: State) -> Bool {
  (all_learning_is_by_touch(before, after)
      or any giver: Text { all_learning_is_from(giver, before, after) })
    and only_divers_lay_cord(before, after)
    and keep_their_addresses(before, after)
}

pub proof fn new_cave_is_sound() {
  claim is_sound(State {})
    and has_single_lines(World {}.lines)
    and no_address_is_over_its_limit(State {})

  first_line = Passage { from: :basin, to: :porch, metres: 15 }
  prove is_shown_by([first_line], :porch, Arrow { direction: :west, metres: 15 }, World {})
}

// ## Real lines and cord

// No slate, and no survey, shows a line that isn't there. All cord, tied or loose, lies in real
// passages.
pub spec fn lines_and_cord_are_real(state: State) -> Bool {
  lies_in_passages(state.world)
    and shows_tied_lines(state.survey.chart, state.world)
    and every name: Text {
      if state.dives.row(name) is some(dive) { slate_and_reel_are_sound(dive, state.world) }
    }
}

pub spec fn lies_in_passages(world: World) -> Bool {
  every line in world.lines { line.passage.is_real() }
}

pub spec fn shows_tied_lines(chart: Chart, world: World) -> Bool {
  every passage in chart.lines { world.has_line_in(passage) }
}

// The slate shows only lines that are tied. Only a running reel has loose cord, and that trails
// behind the diver.
pub spec fn slate_and_reel_are_sound(dive: Dive, world: World) -> Bool {
  shows_tied_lines(dive.slate, world)
    and (dive.reel.is_running or dive.reel.loose.is_empty())
    and (every passage in dive.reel.loose { passage.is_real() })
    and trails_behind(dive.reel.loose, dive.at)
}

// The loose cord runs without a break to where its diver is.
pub spec fn trails_behind(loose: [Passage], at: Chamber) -> Bool {
  last = loose.last() else return true
  last.touches(at) and trails_behind(loose[..loose.size - 1], last.far_end(at))
}

// The cave has every line that it had.
pub spec fn has_kept_lines(was: World, now: World) -> Bool {
  every passage: Passage {
    if was.has_line_in(passage) { now.has_line_in(passage) }
  }
}

// Every change copies and saves the whole World, so it has to stay small however many play.
pub spec fn has_single_lines(lines: [Line]) -> Bool {
  every passage: Passage { lines.count(line => line.passage == passage) <= 1 }
}

// ## Known lines

// A dive begins with the survey's lines. After that, the only line that a diver can find out for
// themselves is the one in the passage that they have just swum.
pub spec fn all_learning_is_by_touch(before: State, after: State) -> Bool {
  every name: Text {
    if after.dives.row(name) is some(now) {
      if before.dives.row(name) is some(was) {
        learns_by_touch(was, now)
      } else {
        every passage: Passage {
          now.knows_line_in(passage) == before.survey.chart.lines.has(passage)
        }
      }
    }
  }
}

pub spec fn learns_by_touch(was: Dive, now: Dive) -> Bool {
  every passage: Passage {
    (if was.slate.lines.has(passage) { now.slate.lines.has(passage) })
      and (if now.knows_line_in(passage) and not was.knows_line_in(passage) {
        passage.touches(was.at) and now.at == passage.far_end(was.at)
      })
  }
}

// Nobody forgets a line. Any that a diver learns comes with a gift of air, off the slate of this
// giver, who is at the same rock.
pub spec fn all_learning_is_from(giver: Str, before: State, after: State) -> Bool {
  teacher = before.dives.row(giver) else return false
  every name: Text {
    if after.dives.row(name) is some(now) {
      before.dives.row(name) is some(was) and learns_from(teacher, was, now)
    }
  }
}

pub spec fn learns_from(giver: Dive, was: Dive, now: Dive) -> Bool {
  every passage: Passage {
    (if was.slate.lines.has(passage) { now.slate.lines.has(passage) })
      and (if now.knows_line_in(passage) and not was.knows_line_in(passage) {
        giver.slate.lines.has(passage) and giver.at == was.at and now.air.tank > was.air.tank
      })
  }
}

pub spec fn everyone_has_only_waited(before: State, after: State) -> Bool {
  every name: Text {
    if after.dives.row(name) is some(now) {
      before.dives.row(name) is some(was) and has_only_waited(was, now)
    }
  }
}

// Nothing has changed but the diver's air, and the chambers on their slate.
pub spec fn has_only_waited(was: Dive, now: Dive) -> Bool {
  identical(now, Dive {
    ..was,
    air: now.air,
    slate: Chart { ..was.slate, chambers: now.slate.chambers },
  })
}

// ## Arrows

pub spec fn arrows_lead_out(world: World) -> Bool {
  every chamber: Chamber {
    if world.arrows.get(chamber) is some(arrow) { points_out(arrow, chamber, world) }
  }
}

pub spec fn points_out(arrow: Arrow, at: Chamber, world: World) -> Bool {
  any route: [Passage] { is_shown_by(route, at, arrow, world) }
}

// The route goes the way that the arrow points, and reaches an exit without passing the arrow
// again. It has tied line all along it, and is as long as the notch says.
pub spec fn is_shown_by(route: [Passage], at: Chamber, arrow: Arrow, world: World) -> Bool {
  sets_off(route, at, arrow.direction)
    and leads_out(route, at)
    and never_returns(route, at)
    and (every step in route { world.has_line_in(step) })
    and exact_length(route) == arrow.metres
}

// ## Cord

// All that one dive has tied, whether as lines of its own or beside earlier ones.
pub spec fn cord_in_cave(id: DiveId, state: State) -> Int {
  tied_on(id, state.world.lines) + (state.doubled_cord.row(id) else 0)
}

// The same passages have lines, and each dive has tied as much.
pub spec fn has_same_cord(was: State, now: State) -> Bool {
  (every passage: Passage {
    now.world.has_line_in(passage) == was.world.has_line_in(passage)
  }) and every id: DiveId { cord_in_cave(id, now) == cord_in_cave(id, was) }
}

// For each dive, the cord that's tied in the cave, trailing loose and left on the reel comes to the
// 120 m brought in.
pub spec fn cord_adds_up(state: State) -> Bool {
  dives_start_afresh(state) and every name: Text {
    if state.dives.row(name) is some(dive) {
      is_latest(dive.id, name, state) and has_all_its_cord(dive, state)
    }
  }
}

pub spec fn has_all_its_cord(dive: Dive, state: State) -> Bool {
  cord_in_cave(dive.id, state) + dive.reel.loose.sum(passage => passage.metres) + dive.reel.left
    == 120
}

pub spec fn is_latest(id: DiveId, name: Str, state: State) -> Bool {
  id.diver == name and state.divers.row(name) is some(diver) and id.number == diver.dives
}

// No cord is marked as coming from a dive that hasn't begun, and nobody can be given the first
// explorer's.
pub spec fn dives_start_afresh(state: State) -> Bool {
  (every name: Text {
    if is_first_explorer(name) { state.divers.row(name) is none }
  })
    and every id: DiveId {
      if not (is_first_explorer(id.diver) or has_begun(id, state)) { cord_in_cave(id, state) == 0 }
    }
}

pub spec fn has_begun(id: DiveId, state: State) -> Bool {
  state.divers.row(id.diver) is some(diver) and id.number <= diver.dives
}

// The dive has ended as `last`, and all the cord that isn't on its reel is tied in the cave.
pub spec fn has_left_its_cord(last: Dive, state: State) -> Bool {
  cord_in_cave(last.id, state) + last.reel.left == 120
}

pub spec fn lost_divers_leave_their_cord(before: State, after: State) -> Bool {
  every name: Text {
    if before.dives.row(name) is some(dive) and after.dives.row(name) is none {
      has_left_its_cord(dive, after)
    }
  }
}

// Once a dive is over, its cord in the cave never changes.
pub spec fn only_divers_lay_cord(before: State, after: State) -> Bool {
  every id: DiveId {
    if before.dives.row(id.diver)?.id != id { cord_in_cave(id, after) == cord_in_cave(id, before) }
  }
}

// ## Addresses

// No address has more than 50 dives under way.
pub spec fn no_address_is_over_its_limit(state: State) -> Bool {
  every address: Address {
    every names: [Text] {
      if are_diving_from(address, names, state) { names.size <= 50 }
    }
  }
}

pub spec fn are_diving_from(address: Address, names: [Text], state: State) -> Bool {
  names.all_distinct(name => name)
    and every name in names { state.dives.row(name)?.address == address }
}

pub spec fn keep_their_addresses(before: State, after: State) -> Bool {
  every name: Text {
    if before.dives.row(name) is some(was) and after.dives.row(name) is some(now) {
      now.address == was.address
    }
  }
}
