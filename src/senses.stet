// What a diver can tell about where they are. Descriptions are written from a View alone.
import ./cave { Chamber, Direction, Passage }
import ./cord { Reel }
import ./dive { Dive }
import ./slate { Reading }
import ./state { State }
import ./survey { Chart }
import ./world { World }

pub type View = ashore(came_back: Bool) | seen(Sight)

pub data Sight {
  chamber: Chamber,
  openings: List<Opening>,
  tank: Size,
  reel: Reel,
  slate: Chart,
  reading: Reading,
}

// `leads_to` is none unless the slate says.
pub data Opening {
  direction: Direction,
  is_tight: Bool,
  metres: Size,
  rigging: Rigging,
  leads_to: Chamber?,
}

pub type Rigging = bare | gap | own_cord | line(laid_by: Text)

pub fn perceive(state: State, name: Str) -> View {
  dive = state.dives.get(name) else return :ashore(state.diver(name).came_back)
  openings = Direction.all.filter_map(direction => {
    passage = try dive.at.passage(direction)
    far_end = passage.far_end(dive.at)
    is_charted = dive.slate.passages.has(passage) and dive.slate.chambers.has(far_end)
    Opening {
      direction,
      is_tight: passage.is_tight,
      metres: passage.metres,
      rigging: rigging_of(state.world, dive, passage),
      leads_to: if is_charted { far_end } else { none },
    }
  })

  :seen(Sight {
    chamber: dive.at,
    openings,
    tank: dive.air.tank,
    reel: dive.reel,
    slate: dive.slate,
    reading: dive.reading(),
  })
}

fn rigging_of(world: World, dive: Dive, passage: Passage) -> Rigging {
  if dive.reel.loose.last() == passage { return :own_cord }
  if world.line_in(passage) is some(line) { return :line(line.laid_on.diver) }
  if world.is_gap(passage) { :gap } else { :bare }
}
