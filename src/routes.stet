// Finds the shortest way to an exit that never leaves a given set of lines.
//
// A route lists its passages from the exit inward, so a diver who is leaving swims the last first.
import ./cave { Chamber, Direction, Passage }

// Each passage begins where the one before it ended, and the last one ends at an exit.
pub spec fn leads_out(route: [Passage], start: Chamber) -> Bool {
  step = route.last() else return start.is_exit()
  step.touches(start) and leads_out(route[..route.size - 1], step.far_end(start))
}

pub spec fn is_route(lines: [Passage], route: [Passage], start: Chamber) -> Bool {
  leads_out(route, start) and every step in route { lines.has(step) }
}

// A diver who swims in this direction takes the route's first passage.
pub spec fn sets_off(route: [Passage], start: Chamber, direction: Direction?) -> Bool {
  way = direction else return route.is_empty()
  route.last() is some(step) and start.passage(way) == step
}

// Once it has left `start`, it doesn't come back. Any line would do for an arrow without this,
// since a route could go along it and then turn round.
pub spec fn never_returns(route: [Passage], start: Chamber) -> Bool {
  every i in 0..route.size - 1 { not route[i].touches(start) }
}

pub spec fn exact_length(route: [Passage]) -> Int { route.sum(passage => passage.metres) }

pub fn length(route: [Passage]) -> Size {
  claim result == exact_length(route)

  route.sum(passage => passage.metres)
}

// Returns none if the lines don't connect `start` to an exit.
pub fn way_out(lines: [Passage], start: Chamber) -> List<Passage>? {
  claim if result is some(route) { is_route(lines, route, start) }
  claim if result is some(route) { never_returns(route, start) }
  claim every other: [Passage] {
    if is_route(lines, other, start) {
      result is some(route) and exact_length(route) <= exact_length(other)
    }
  }

  best = best_routes(lines)
  prove every other: [Passage] {
    if is_route(lines, other, start) { is_within(best, start, exact_length(other)) }
  } by {
    none_is_shorter(lines, best, other, start)
  }

  spec found = best.get(start) else []
  prove every i in 0..found.size - 1 { not found[i].touches(start) } by {
    if found[i].touches(start) { return_is_longer(lines, best, found, start, i) }
  }

  best.get(start)
}

type Routes = Map<Chamber, List<Passage>>

// Bellman and Ford's method: try every line in both directions, until no route gets shorter.
fn best_routes(lines: [Passage]) -> Routes {
  claim are_sound(lines, result) and are_settled(lines, result)

  var best = Routes()
  for chamber in Chamber.all {
    if chamber.is_exit() { best[chamber] = [] }
  }

  loop {
    invariant are_sound(lines, best)

    var has_improved = false
    for at, line in lines {
      invariant are_sound(lines, best)
      invariant has_improved or are_settled(lines[..at], best)

      if improve(edit best, line, line.from) { has_improved = true }
      if improve(edit best, line, line.to) { has_improved = true }
    }

    if not has_improved { return best }
  }
}

// Routes `start` along `line`, if that's shorter than the route it has.
fn improve(edit best: Routes, line: Passage, start: Chamber) -> Bool {
  onward = best.get(line.far_end(start)) else return false
  if best.get(start) is some(known) and length(known) <= length(onward) + line.metres {
    return false
  }

  best[start] = onward + [line]
  true
}

spec fn is_within(best: Routes, start: Chamber, metres: Int) -> Bool {
  best.get(start) is some(route) and exact_length(route) <= metres
}

spec fn are_sound(lines: [Passage], best: Routes) -> Bool {
  every start: Chamber {
    (if start.is_exit() { is_within(best, start, 0) })
      and (if best.get(start) is some(route) { is_route(lines, route, start) })
  }
}

spec fn is_no_shortcut(best: Routes, line: Passage, start: Chamber) -> Bool {
  onward = best.get(line.far_end(start)) else return true
  is_within(best, start, exact_length(onward) + line.metres)
}

spec fn are_settled(lines: [Passage], best: Routes) -> Bool {
  every line in lines {
    is_no_shortcut(best, line, line.from) and is_no_shortcut(best, line, line.to)
  }
}

proof fn none_is_shorter(lines: [Passage], best: Routes, other: [Passage], start: Chamber) {
  require are_sound(lines, best), are_settled(lines, best), is_route(lines, other, start)
  claim is_within(best, start, exact_length(other))

  if other.last() is some(step) {
    none_is_shorter(lines, best, other[..other.size - 1], step.far_end(start))
  }
}

// A route that passes `start` again is longer than the best one from there.
proof fn return_is_longer(
  lines: [Passage],
  best: Routes,
  route: [Passage],
  start: Chamber,
  i: Int,
) {
  require are_sound(lines, best), are_settled(lines, best), is_route(lines, route, start)
  require 0 <= i < route.size - 1, route[i].touches(start)
  claim is_within(best, start, exact_length(route) - 1)

  rest_leads_out(route, start, i)
  rest = if leads_out(route[..i + 1], start) { route[..i + 1] } else { route[..i] }
  prove leads_out(rest, start)
  prove exact_length(rest) < exact_length(route)
  none_is_shorter(lines, best, rest, start)
}

proof fn rest_leads_out(route: [Passage], start: Chamber, i: Int) {
  require leads_out(route, start), 0 <= i < route.size
  claim leads_out(route[..i + 1], route[i].from) or leads_out(route[..i + 1], route[i].to)

  if i < route.size - 1 {
    rest_leads_out(route[..route.size - 1], route[route.size - 1].far_end(start), i)
  }
}
