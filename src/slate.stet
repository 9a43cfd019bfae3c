// The dive slate's sums: how far it is to an exit, and when to turn back.
import ./air { Litres, Pace }
import ./cave { Chamber, Direction, Passage, PassageLength }
import ./routes { exact_length, is_route, sets_off }

// This covers a swim through the longest passage and back.
const reserve_litres = 500

pub type Advice = go_on | turn_back | short_of_air | off_the_line

// `first_step` is none at an exit.
pub data WayOut { metres: Size, first_step: Direction? }

pub data Reading { way_out: WayOut?, advice: Advice }

// It's given only the lines that the diver knows, so it can't count on any other way.
pub fn reading(known_lines: [Passage], at: Chamber, tank: Litres) -> Reading {
  // The distance is that of a route along those lines, and no such route is shorter. The
  // direction is where that same route begins.
  claim if result.way_out is some(way) {
    any route: [Passage] {
      is_route(known_lines, route, at)
        and exact_length(route) == way.metres
        and (if every line in known_lines { line.is_real() } {
          sets_off(route, at, way.first_step)
        })
    }
  }

  claim every route: [Passage] {
    if is_route(known_lines, route, at) {
      result.way_out is some(way) and way.metres <= exact_length(route)
    }
  }

  claim result.advice
    == if result.way_out is some(way) { advise(way.metres, tank) } else { :off_the_line }

  shortest = routes.way_out(known_lines, at)
    else return Reading { way_out: none, advice: :off_the_line }
  metres = routes.length(shortest)
  first_step = shortest.last().map(passage => passage.direction_from(at))
  prove every step in shortest {
    if step.is_real() and step.touches(at) { at.passage(step.direction_from(at)) == step }
  } by {
    cave.direction_finds(step, at)
  }

  Reading { way_out: WayOut { metres, first_step }, advice: advise(metres, tank) }
}

pub fn litres_to_swim(metres: Size) -> Int { metres * Pace.gentle.litres_per_metre }

// A diver should turn with enough for the way out, half as much again, and the reserve.
pub fn turnaround_litres(metres: Size) -> Int { litres_to_swim(metres) * 3 / 2 + reserve_litres }

fn advise(metres: Size, tank: Litres) -> Advice {
  claim (result is :go_on) == (tank > 6 * metres + 500)
  claim (result is :short_of_air) == (tank <= 4 * metres)
  claim result is not :off_the_line

  if tank <= litres_to_swim(metres) { return :short_of_air }
  if tank <= turnaround_litres(metres) { :turn_back } else { :go_on }
}

// The warning never comes too late. A diver who hasn't had it can swim through any one passage,
// come back, and still reach the exit.
pub proof fn warning_comes_in_time(metres: Size, tank: Litres, next: PassageLength, pace: Pace) {
  claim if advise(metres, tank) is :go_on { tank > (2 * next + metres) * pace.litres_per_metre }
}
