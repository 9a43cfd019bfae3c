// Says whom a signal should reach, in terms of ways along tied line, and proves the search right.
part of signals

// The line is tied, and begins a way of at most 150 m to a signaller. No tied way to them is
// shorter.
spec fn leads_to_a_signal(state: State, rock: Chamber, line: Passage) -> Bool {
  state.world.has_line_in(line) and any source: Chamber {
    state.has_signaller_at(source) and begins_shortest_way(state.world, rock, line, source)
  }
}

spec fn begins_shortest_way(world: World, rock: Chamber, line: Passage, source: Chamber) -> Bool {
  any onward: [Passage] {
    is_tied_way(world, onward, line.far_end(rock), source)
      and line.metres + exact_length(onward) <= 150
      and none_is_under(world, rock, source, line.metres + exact_length(onward))
  }
}

spec fn is_near_a_signal(state: State, rock: Chamber) -> Bool {
  any source: Chamber {
    state.has_signaller_at(source) and any way: [Passage] {
      is_tied_way(state.world, way, rock, source) and exact_length(way) <= 150
    }
  }
}

spec fn is_tied_way(world: World, way: [Passage], start: Chamber, end: Chamber) -> Bool {
  step = way.last() else return start == end
  world.has_line_in(step)
    and step.touches(end)
    and is_tied_way(world, way[..way.size - 1], start, step.far_end(end))
}

spec fn has_way_of(world: World, start: Chamber, end: Chamber, metres: Int) -> Bool {
  any way: [Passage] {
    is_tied_way(world, way, start, end) and exact_length(way) == metres
  }
}

spec fn none_is_under(world: World, start: Chamber, end: Chamber, metres: Int) -> Bool {
  every way: [Passage] {
    if is_tied_way(world, way, start, end) { metres <= exact_length(way) }
  }
}

// ## The search

spec fn are_exact(world: World, start: Chamber, best: Distances) -> Bool {
  are_sound(world, start, best)
    and every end: Chamber { none_is_under(world, start, end, best.to(end)) }
}

spec fn are_sound(world: World, start: Chamber, best: Distances) -> Bool {
  best.to(start) == 0 and every end: Chamber {
    if best.to(end) <= 150 { has_way_of(world, start, end, best.to(end)) }
  }
}

spec fn are_settled(lines: [Line], best: Distances) -> Bool {
  every line in lines {
    (best.to(line.passage.from) - best.to(line.passage.to)).abs() <= line.passage.metres
  }
}

proof fn is_a_way(world: World, way: [Passage], start: Chamber, end: Chamber) {
  require is_tied_way(world, way, start, end)
  claim has_way_of(world, start, end, exact_length(way))
}

// A way to one end of a line gives a way to the other.
proof fn way_goes_on(world: World, start: Chamber, best: Distances, line: Passage, end: Chamber) {
  require are_sound(world, start, best), world.has_line_in(line), line.touches(end)
  claim if best.to(line.far_end(end)) <= 150 {
    has_way_of(world, start, end, best.to(line.far_end(end)) + line.metres)
  }

  prove every way: [Passage] {
    if is_tied_way(world, way, start, line.far_end(end)) and exact_length(way) <= 150 {
      has_way_of(world, start, end, exact_length(way) + line.metres)
    }
  } by {
    prove is_tied_way(world, way + [line], start, end)
  }
}

proof fn settled_is_exact(world: World, start: Chamber, best: Distances) {
  require are_sound(world, start, best), are_settled(world.lines, best)
  claim are_exact(world, start, best)

  prove every end: Chamber { none_is_under(world, start, end, best.to(end)) } by {
    prove every way: [Passage] {
      if is_tied_way(world, way, start, end) { best.to(end) <= exact_length(way) }
    } by {
      none_is_shorter(world, best, way, start, end)
    }
  }
}

proof fn none_is_shorter(
  world: World,
  best: Distances,
  way: [Passage],
  start: Chamber,
  end: Chamber,
) {
  require best.to(start) == 0, are_settled(world.lines, best), is_tied_way(world, way, start, end)
  claim best.to(end) <= exact_length(way)

  if way.last() is some(step) {
    none_is_shorter(world, best, way[..way.size - 1], start, step.far_end(end))
  }
}
