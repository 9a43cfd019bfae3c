// What divers have done to the cave. Everyone shares it, and it outlasts each dive.
import ./cave { Chamber, Direction, Passage }
import ./cord { DiveId, Line }
import ./silt { Silt }

// It points along a line, and is notched with the distance to an exit that way.
pub data Arrow { direction: Direction, metres: Size }

pub data World {
  lines: List<Line> = old_lines,
  arrows: Map<Chamber, Arrow> =
    Map.of_pairs([(Chamber.porch, Arrow { direction: :west, metres: 15 })]),
  // who was last lost there
  lamps: Map<Chamber, Text> = Map.of_pairs([(Chamber.veil, "{first_explorer}")]),
  bottles: Map<Chamber, Size> = Map(),  // of spare air
  silt: Silt = Silt {},
}

// A new cave has what one earlier diver left: an arrow, a lamp, and a line that's broken twice.
const first_explorer = "old Marrow"

pub fn is_first_explorer(name: Str) -> Bool { name == first_explorer }

const old_lines: List<Line> = [
  old_line(:basin, :east),
  old_line(:porch, :south),
  old_line(:organ, :east),
  old_line(:nave, :south),
  old_line(:nursery, :south),
]

fn old_line(from: Chamber, direction: Direction) -> Line {
  passage = from.passage(direction) else panic("the old line runs through passages")
  Line { passage, laid_on: DiveId { diver: first_explorer, number: 1 } }
}

pub fn World.line_in(self, passage: Passage) -> Line? {
  @lines.first_where(line => line.passage == passage)
}

pub fn World.has_line_in(self, passage: Passage) -> Bool {
  @lines.any(line => line.passage == passage)
}

pub fn World.has_line_at(self, chamber: Chamber) -> Bool {
  @lines.any(line => line.passage.touches(chamber))
}

pub spec fn World.bottles_at(self, chamber: Chamber) -> Int { @bottles.get(chamber) else 0 }

// A gap is a bare passage with a line at each end.
pub fn World.is_gap(self, passage: Passage) -> Bool {
  not @has_line_in(passage) and @has_line_at(passage.from) and @has_line_at(passage.to)
}

// A diver who sets off from `start`, and goes wherever the arrows point, comes to `goal`.
pub fn World.arrows_lead(self, start: Chamber, goal: Chamber) -> Bool {
  var at = start
  for _ in Chamber.all {  // Any longer, and they'd be going round again.
    if at == goal { return true }
    arrow = @arrows.get(at) else return false
    passage = at.passage(arrow.direction) else panic("an arrow points along a passage")
    at = passage.far_end(at)
  }

  false
}
