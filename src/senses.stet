// What a diver can tell about where they are. Descriptions are written from a View alone.
import ./cave { Chamber, Direction, Passage }
import ./cord { Reel }
import ./dive { Dive }
import ./state { State }
import ./world { World }

pub type View = ashore(came_back: Bool) | seen(Sight)

pub data Sight { chamber: Chamber, openings: List<Opening>, tank: Size, reel: Reel }

pub data Opening { direction: Direction, is_tight: Bool, metres: Size, rigging: Rigging }

pub type Rigging = bare | gap | own_cord | line(laid_by: Text)

pub fn perceive(state: State, name: Str) -> View {
  dive = state.dives.get(name) else return :ashore(state.diver(name).came_back)
  openings = Direction.all.filter_map(direction => {
    passage = try dive.at.passage(direction)
    Opening {
      direction,
      is_tight: passage.is_tight,
      metres: passage.metres,
      rigging: rigging_of(state.world, dive, passage),
    }
  })

  :seen(Sight { chamber: dive.at, openings, tank: dive.air.tank, reel: dive.reel })
}

fn rigging_of(world: World, dive: Dive, passage: Passage) -> Rigging {
  if dive.reel.loose.last() == passage { return :own_cord }
  if world.line_in(passage) is some(line) { return :line(line.laid_on.diver) }
  if world.is_gap(passage) { :gap } else { :bare }
}
