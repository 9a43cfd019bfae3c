// What's true of the cave between any two changes, and what one change may do to a dive.
//
// None of this runs. `State.rules` has every change prove it.
import ./cave { Chamber, Passage }
import ./dive { Dive }
import ./state { State }
import ./survey { Chart }
import ./world { World }

pub spec fn is_sound(state: State) -> Bool { lines_are_real(state) }

pub spec fn is_fair_change(before: State, after: State) -> Bool { learn_by_touch(before, after) }

pub proof fn new_cave_is_sound() { claim is_sound(State {}) }

// ## Real lines

// No slate, and no survey, shows a line that isn't there.
pub spec fn lines_are_real(state: State) -> Bool {
  lies_in_passages(state.world)
    and shows_tied_lines(state.survey.chart, state.world)
    and every name: Text {
      if state.dives.row(name) is some(dive) { knows_real_lines(dive, state.world) }
    }
}

pub spec fn lies_in_passages(world: World) -> Bool {
  every line in world.lines { line.passage.is_real() }
}

pub spec fn shows_tied_lines(chart: Chart, world: World) -> Bool {
  every passage in chart.lines { world.has_line_in(passage) }
}

pub spec fn knows_real_lines(dive: Dive, world: World) -> Bool {
  shows_tied_lines(dive.slate, world)
    and (dive.reel.is_running or dive.reel.loose.is_empty())
    and (every passage in dive.reel.loose { passage.is_real() })
    and trails_behind(dive.reel.loose, dive.at)
}

// The loose cord runs without a break to where its diver is.
pub spec fn trails_behind(loose: [Passage], at: Chamber) -> Bool {
  last = loose.last() else return true
  last.touches(at) and trails_behind(loose[..loose.size - 1], last.far_end(at))
}

// The cave has every line that it had.
pub spec fn has_kept_lines(was: World, now: World) -> Bool {
  every passage: Passage {
    if was.has_line_in(passage) { now.has_line_in(passage) }
  }
}

// ## Known lines

// A dive begins with the survey's lines. After that, the only line that a diver can come to know
// is the one in the passage that they have just swum.
pub spec fn learn_by_touch(before: State, after: State) -> Bool {
  every name: Text {
    if after.dives.row(name) is some(now) {
      if before.dives.row(name) is some(was) {
        learns_by_touch(was, now)
      } else {
        every passage: Passage {
          now.knows_line_in(passage) == before.survey.chart.lines.has(passage)
        }
      }
    }
  }
}

pub spec fn learns_by_touch(was: Dive, now: Dive) -> Bool {
  every passage: Passage {
    (if was.slate.lines.has(passage) { now.slate.lines.has(passage) })
      and (if now.knows_line_in(passage) and not was.knows_line_in(passage) {
        passage.touches(was.at) and now.at == passage.far_end(was.at)
      })
  }
}

pub spec fn have_only_waited(before: State, after: State) -> Bool {
  every name: Text {
    if after.dives.row(name) is some(now) {
      before.dives.row(name) is some(was) and has_only_waited(was, now)
    }
  }
}

// Nothing has changed but the diver's air, and the chambers on their slate.
pub spec fn has_only_waited(was: Dive, now: Dive) -> Bool {
  identical(now, Dive {
    ..was,
    air: now.air,
    slate: Chart { ..was.slate, chambers: now.slate.chambers },
  })
}
