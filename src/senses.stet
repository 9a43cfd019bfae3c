// What a diver can tell about where they are. Descriptions are written from a View alone.
import ./cave { Chamber, Direction }
import ./state { State }

pub type View = ashore(came_back: Bool) | seen(Sight)

pub data Sight { chamber: Chamber, openings: List<Opening>, tank: Size }

pub data Opening { direction: Direction, is_tight: Bool, metres: Size }

pub fn perceive(state: State, name: Str) -> View {
  dive = state.dives.get(name) else return :ashore(state.diver(name).came_back)
  openings = Direction.all.filter_map(direction => {
    passage = try dive.at.passage(direction)
    Opening { direction, is_tight: passage.is_tight, metres: passage.metres }
  })

  :seen(Sight { chamber: dive.at, openings, tank: dive.air.tank })
}
