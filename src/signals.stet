// Who learns of a signal for help. It travels along every tied line, whoever knows of that line.
part signal_rules

import ./cave { Chamber, Direction, Passage }
import ./cord { Line }
import ./dive { Dive }
import ./routes { exact_length }
import ./state { State }
import ./world { World }

const range_metres = 150

// What a diver feels of signals, whatever the silt. It has no name, distance or number in it.
pub data Signals { is_own: Bool, is_beside: Bool, jerks: List<Direction> }

pub fn felt_by(state: State, dive: Dive) -> Signals {
  own_count = if dive.is_signalling { 1 } else { 0 }
  Signals {
    is_own: dive.is_signalling,
    is_beside: state.signals_at(dive.at) > own_count,
    jerks: jerks_at(state, dive.at),
  }
}

// The lines at this rock that begin a shortest tied way to a signal that's in range.
pub fn jerks_at(state: State, rock: Chamber) -> List<Direction> {
  claim every direction: Direction {
    result.has(direction)
      == (rock.passage(direction) is some(line) and leads_to_a_signal(state, rock, line))
  }

  if not state.has_signals() { return [] }

  shortest = distances_from(state.world, rock)
  Direction.all.filter(
    direction => rock.passage(direction) is some(line) and is_jerking(state, rock, line, shortest)
  )
}

fn is_jerking(state: State, rock: Chamber, line: Passage, shortest: Distances) -> Bool {
  proved require are_exact(state.world, rock, shortest)
  claim result == leads_to_a_signal(state, rock, line)

  if not state.world.has_line_in(line) { return false }
  onward = distances_from(state.world, line.far_end(rock))
  Chamber.all.any(source => {
    line.metres + onward.to(source) <= min(shortest.to(source), range_metres)
      and state.signals_at(source) > 0
  })
}

// The exits on the survey that have a signal in range, the Basin first.
pub fn heard_ashore(state: State) -> List<Chamber> {
  claim every exit: Chamber {
    result.has(exit)
      == (exit.is_exit()
        and state.survey.chart.chambers.has(exit)
        and is_near_a_signal(state, exit))
  }

  if not state.has_signals() { return [] }

  Chamber.all.filter(
    exit => exit.is_exit() and state.survey.chart.chambers.has(exit) and is_heard_at(state, exit)
  )
}

fn is_heard_at(state: State, exit: Chamber) -> Bool {
  claim result == is_near_a_signal(state, exit)

  shortest = distances_from(state.world, exit)
  Chamber.all.any(source => shortest.to(source) <= range_metres and state.signals_at(source) > 0)
}

// The length of the shortest tied way from one rock to each chamber. It's 151 for all that are
// out of range, or that no line leads to.
type Distances { metres: [Size; Chamber.all.size] = [range_metres + 1; Chamber.all.size] }

fn Distances.to(self, chamber: Chamber) -> Size { @metres[Int(chamber)] }

// This is the method of `routes`, but keeps no routes, since it runs several times for every
// player after every change.
fn distances_from(world: World, start: Chamber) -> Distances {
  claim are_exact(world, start, result)

  var best = Distances {}
  best.metres[Int(start)] = 0
  proof is_a_way(world, [], start, start)
  loop {
    // Each distance that's in range is the length of some tied way.
    invariant are_sound(world, start, best)

    var has_improved = false
    for at, line in world.lines {
      invariant has_improved or are_settled(world.lines[..at], best)

      proof way_goes_on(world, start, best, line.passage, line.passage.from)
      if best.improve(line.passage, line.passage.from) { has_improved = true }
      proof way_goes_on(world, start, best, line.passage, line.passage.to)
      if best.improve(line.passage, line.passage.to) { has_improved = true }
    }

    if not has_improved { break }
  }

  proof settled_is_exact(world, start, best)
  best
}

fn Distances.improve(edit self, line: Passage, end: Chamber) -> Bool {
  by_line = @to(line.far_end(end)) + line.metres
  if @to(end) <= by_line { return false }
  @metres[Int(end)] = by_line
  true
}
