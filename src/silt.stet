// Silt hanging in the water: how it's raised, how it drifts, and what it does to a lamp.
import ./cave { Chamber, Floor }

// A chamber's level goes from 0 for clear water to this, which is all that it can hold.
const saturated = 1000

// At each tick, one part in this many leaves by each passage, and one in the next settles.
const drift_divisor = 24
const settle_divisor = 40

pub type Level = Int where 0 <= it <= saturated
pub type Visibility = clear | hazy | thick
pub type Disturbance = brush | kick

pub data Silt { levels: Map<Chamber, Level> = Map() }

pub fn Silt.level(self, chamber: Chamber) -> Level { @levels.get(chamber) else 0 }

pub fn Silt.has_settled(self) -> Bool { @levels.is_empty() }

pub fn Silt.visibility(self, chamber: Chamber) -> Visibility {
  match @level(chamber) {
    0..=99 => :clear
    100..=299 => :hazy
    else => :thick
  }
}

table raised(floor: Floor, disturbance: Disturbance) -> Level {
  :rock | :brush => 50
  :rock | :kick  => 150
  :sand | :brush => 150
  :sand | :kick  => 450
  :mud  | :brush => 450
  :mud  | :kick  => 900
}

pub fn Silt.stir(edit self, chamber: Chamber, disturbance: Disturbance) {
  claim every other: Chamber { @level(other) >= (old self).level(other) }

  @levels[chamber] = min(@level(chamber) + raised(chamber.floor, disturbance), saturated)
}

// Moves the silt on by one tick.
pub fn Silt.drift(edit self) {
  var next = Map<Chamber, Level>()
  for chamber in Chamber.all {
    var level: Int = @level(chamber)
    for passage in cave.passages {
      if not passage.touches(chamber) { continue }
      level += (@level(passage.far_end(chamber)) - @level(chamber)) / drift_divisor
    }

    level -= level.ceil_div(settle_divisor)
    if level > 0 { next[chamber] = level }
  }

  @levels = next
}
