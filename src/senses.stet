// What a diver can tell about where they are. Descriptions are written from a View alone, and
// blindness.stet proves how little is in one when the silt is thick.
import ./cave { Chamber, Direction, Passage }
import ./cord { Reel }
import ./dive { Dive }
import ./invariants
import ./routes { exact_length, sets_off }
import ./signals { Signals }
import ./silt { Visibility }
import ./slate { Advice, WayOut }
import ./state { State }
import ./survey { Chart }
import ./world { Arrow, World }

pub type View =
  | ashore(came_back: Bool, signals_below: List<Chamber>)
  | under(Touch, Sight?, Tally)  // In thick silt there's no Sight.

// What's within reach of a diver who holds a chamber's tie-off rock.
pub data Touch {
  rock: Chamber,
  lines: List<Direction>,
  own_cord: Direction?,
  arrow: Arrow?,
  has_lamp: Bool,
  bottles: Size,
  spares: Size,
  companions: Size,
  signals: Signals,
  advice: Advice,  // The slate buzzes, so this needs no eyes.
}

pub data Sight {
  visibility: Visibility,
  openings: List<Opening>,
  name_on_lamp: Text?,
  tank: Size,
  reel: Reel,
  slate: Chart,
  way_out: WayOut?,
}

pub data Opening {
  direction: Direction,
  is_tight: Bool,
  has_own_cord: Bool,
  line_laid_by: Text?,
  leads_to: Chamber?,  // if the slate says
  far_end: FarEnd?,    // if the water is clear
}

pub data FarEnd { metres: Size, is_across_gap: Bool, is_silty: Bool }

// How often each thing has happened on one dive. It's never shown, but a count that has gone up
// since the last View is news.
pub data Tally { dive_number: Size, spares_used: Size, gifts_received: Size, copies_seen: Size }

pub fn View.tally(self) -> Tally? {
  if self is :under(_, _, tally) { tally } else { none }
}

pub fn perceive(state: State, name: Str) -> View {
  // What a diver feels and sees of a slate is their own slate's reading.
  claim if state.dives.row(name) is some(dive) {
    result is :under(touch, sight, _)
      and touch.advice == dive.reading().advice
      and (if sight is some(seen) { seen.way_out == dive.reading().way_out })
  }

  // Signals reach a player whatever the silt.
  claim if state.dives.row(name) is some(dive) {
    result is :under(touch, _, _)
      and identical(touch.signals.jerks, signals.jerks_at(state, dive.at))
  } else {
    result is :ashore(_, exits) and exits == signals.heard_ashore(state)
  }

  dive = state.dives.get(name)
    else return :ashore(state.diver(name).came_back, signals.heard_ashore(state))
  under_water(state.world, dive, state.divers_at(dive.at) - 1, signals.felt_by(state, dive))
}

// The way out that a diver is shown is one that they know, with cord really lying all along it,
// and it begins in the direction that's shown.
pub proof fn slate_shows_a_real_way(state: State, name: Str) {
  require invariants.is_sound(state)

  claim if state.dives.row(name) is some(dive)
      and perceive(state, name) is :under(_, some(sight), _)
      and sight.way_out is some(way) {
    any route: [Passage] {
      dive.knows_way(route)
        and exact_length(route) == way.metres
        and sets_off(route, dive.at, way.first_step)
        and every step in route { state.world.has_line_in(step) or dive.reel.loose.has(step) }
    }
  }

  if state.dives.row(name) is some(dive) {
    prove every line: Passage {
      if dive.knows_line_in(line) {
        line.is_real() and (state.world.has_line_in(line) or dive.reel.loose.has(line))
      }
    }
  }
}

fn under_water(world: World, dive: Dive, companions: Size, felt: Signals) -> View {
  claim (result is :under(_, none, _)) == (world.silt.level(dive.at) >= 300)

  reading = dive.reading()
  touch = feel(world, dive, companions, felt, reading.advice)
  :under(touch, see(world, dive, reading.way_out), tally_of(dive))
}

fn feel(world: World, dive: Dive, companions: Size, felt: Signals, advice: Advice) -> Touch {
  Touch {
    rock: dive.at,
    lines: Direction.all.filter(
      direction => dive.at.passage(direction) is some(passage) and world.has_line_in(passage)
    ),
    own_cord: dive.reel.loose.last().map(passage => passage.direction_from(dive.at)),
    arrow: world.arrows.get(dive.at),
    has_lamp: world.lamps.has(dive.at),
    bottles: world.bottles.get(dive.at) else 0,
    spares: dive.air.spares,
    companions,
    signals: felt,
    advice,
  }
}

fn see(world: World, dive: Dive, way_out: WayOut?) -> Sight? {
  visibility = world.silt.visibility(dive.at)
  if visibility is :thick { return none }

  openings = Direction.all.filter_map(direction => {
    passage = try dive.at.passage(direction)
    beyond = passage.far_end(dive.at)
    is_charted = dive.slate.passages.has(passage) and dive.slate.chambers.has(beyond)
    Opening {
      direction,
      is_tight: passage.is_tight,
      has_own_cord: dive.reel.loose.last() == passage,
      line_laid_by: world.line_in(passage)?.laid_on.diver,
      leads_to: if is_charted { beyond } else { none },
      far_end: if visibility is :hazy { none } else { look_along(world, passage, beyond) },
    }
  })

  Sight {
    visibility,
    openings,
    name_on_lamp: world.lamps.get(dive.at),
    tank: dive.air.tank,
    reel: dive.reel,
    slate: dive.slate,
    way_out,
  }
}

fn look_along(world: World, passage: Passage, beyond: Chamber) -> FarEnd {
  FarEnd {
    metres: passage.metres,
    is_across_gap: world.is_gap(passage),
    is_silty: world.silt.visibility(beyond) is not :clear,
  }
}

pub fn tally_of(dive: Dive) -> Tally {
  Tally {
    dive_number: dive.id.number,
    spares_used: dive.air.spares_used,
    gifts_received: dive.gifts_received,
    copies_seen: dive.copies_seen,
  }
}
