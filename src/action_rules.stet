// Rules that are proved of every action, for any diver in any cave.
part of dive

// A claim can't call a function that edits. So it calls a `try_` function, which does the same to a
// copy, and returns all that came of it as a trial. `try_share` and `try_move` work the same way.
pub data ActionTrial { dive: Dive, world: World, events: List<Event>, refusal: Refusal? }

pub fn Dive.try_action(
  take self,
  take world: World,
  action: Action,
  is_lucky: Bool,
) -> ActionTrial {
  events = @act(edit world, action, is_lucky) catch refusal {
    return ActionTrial { dive: self, world, events: [], refusal }
  }

  ActionTrial { dive: self, world, events, refusal: none }
}

// However thick the silt, a diver can always follow a tied line, or their own cord back. It
// takes no more air than the slate allows for.
pub proof fn a_line_can_be_followed(dive: Dive, world: World, action: Action, is_lucky: Bool) {
  require action is :swim(direction, _) and has_guide(dive, world, direction)

  claim if dive.try_action(world, action, is_lucky) returns trial
      and action is :swim(direction, pace) {
    trial.refusal is none
      and dive.at.passage(direction) is some(passage)
      and trial.dive.at == passage.far_end(dive.at)
      and trial.dive.air.total()
        == max(dive.air.total() - passage.metres * (if pace is :fast { 3 } else { 4 }), 0)
  }
}

spec fn has_guide(dive: Dive, world: World, direction: Direction) -> Bool {
  dive.at.passage(direction) is some(passage)
    and (world.has_line_in(passage) or dive.reel.loose.last() == passage)
}

// A blind diver who misses an opening can't tell it from a wall, nor find it by trying to bridge
// it.
pub proof fn a_miss_is_like_a_wall(dive: Dive, world: World, action: Action, is_lucky: Bool) {
  require world.silt.level(dive.at) >= 300

  claim if dive.try_action(world, action, is_lucky) returns trial
      and action is :swim(direction, _)
      and (dive.at.passage(direction) is none
        or not (is_lucky or has_guide(dive, world, direction))) {
    trial.refusal is none
      and trial.events == [:groped]
      and trial.dive.at == dive.at
      and trial.dive.air.total() == max(dive.air.total() - 40, 0)
  }

  claim if dive.try_action(world, action, is_lucky) returns trial and action is :bridge(_) {
    trial.refusal == Refusal.too_murky
  }
}

// Bottles come and go only at the diver's own rock. Handling them makes and loses no air, and no
// other action makes any or moves a bottle.
pub proof fn air_is_conserved(dive: Dive, world: World, action: Action, is_lucky: Bool) {
  claim if dive.try_action(world, action, is_lucky) returns trial {
    every rock: Chamber {
      if rock != dive.at or action is not :leave_spare | :take_spare {
        trial.world.bottles_at(rock) == world.bottles_at(rock)
      }
    }
  }

  claim if dive.try_action(world, action, is_lucky) returns trial {
    if action is :leave_spare | :take_spare | :refill {
      air_in_reach(trial.dive, trial.world) == air_in_reach(dive, world)
    } else {
      trial.dive.air.total() <= dive.air.total()
    }
  }
}

spec fn air_in_reach(dive: Dive, world: World) -> Int {
  dive.air.total() + 800 * world.bottles_at(dive.at)
}

// The slate gains the chamber if it can be seen, the passage if one was swum, and no others.
pub proof fn discoveries_are_first_hand(dive: Dive, world: World, action: Action, is_lucky: Bool) {
  claim if dive.try_action(world, action, is_lucky) returns trial and trial.refusal is none {
    every chamber: Chamber {
      trial.dive.slate.chambers.has(chamber)
        == (dive.slate.chambers.has(chamber)
          or (chamber == trial.dive.at and trial.world.silt.level(chamber) < 300))
    }
  }

  claim if dive.try_action(world, action, is_lucky) returns trial and trial.refusal is none {
    (trial.dive.at == dive.at and identical(trial.dive.slate.passages, dive.slate.passages))
      or (action is :swim(direction, _) | :bridge(direction)
        and dive.at.passage(direction) is some(swum)
        and trial.dive.at == swum.far_end(dive.at)
        and every passage: Passage {
          trial.dive.slate.passages.has(passage)
            == (dive.slate.passages.has(passage) or passage == swum)
        })
  }
}

// A diver who goes through a squeeze, or through any passage fast, raises silt at both ends, with
// or without a line in it. No other action changes the silt.
pub proof fn only_haste_and_squeezes_raise_silt(
  dive: Dive,
  world: World,
  action: Action,
  is_lucky: Bool,
) {
  claim if dive.try_action(world, action, is_lucky) returns trial and trial.refusal is none {
    every chamber: Chamber {
      trial.world.silt.level(chamber) == min(
        world.silt.level(chamber) + silt_raised(action, dive.at, trial.dive.at, chamber),
        1000,
      )
    }
  }

  if action is :swim(way, _) | :bridge(way) and dive.at.passage(way) is some(passage) {
    cave.has_two_ends(passage)
  }
}

spec fn silt_raised(action: Action, start: Chamber, end: Chamber, chamber: Chamber) -> Int {
  if start == end or (chamber != start and chamber != end) { return 0 }

  (by_squeeze, by_haste) = match chamber.floor {
    :rock => (50, 150)
    :sand => (150, 450)
    :mud => (450, 900)
  }

  match action {
    :swim(_, :fast) => by_haste
    :swim(way, _) | :bridge(way) if start.passage(way)?.is_tight == true => by_squeeze
    else => 0
  }
}

// Only `tug` starts a signal, and the only action that ends one is reaching another rock.
pub proof fn a_signal_stays_at_its_rock(dive: Dive, world: World, action: Action, is_lucky: Bool) {
  claim if dive.try_action(world, action, is_lucky) returns trial and trial.refusal is none {
    trial.dive.is_signalling
      == (action is :tug or (dive.is_signalling and trial.dive.at == dive.at))
  }

  claim if dive.try_action(world, action, is_lucky) returns trial and action is :tug {
    (trial.refusal is none) != dive.is_signalling
      and trial.dive.air == dive.air
      and identical(trial.world, world)
  }

  if action is :swim(way, _) | :bridge(way) and dive.at.passage(way) is some(passage) {
    cave.has_two_ends(passage)
  }
}
