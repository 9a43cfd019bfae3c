// What a diver can tell about where they are. Descriptions are written from a View alone.
import ./cave { Chamber, Direction, Passage }
import ./cord { Reel }
import ./dive { Dive }
import ./invariants
import ./routes { exact_length, sets_off }
import ./signals { Signals }
import ./silt { Visibility }
import ./slate { Advice, WayOut }
import ./state { State }
import ./survey { Chart }
import ./world { Arrow, World }

pub type View =
  | ashore(came_back: Bool, signals_below: List<Chamber>)
  | under(Touch, Sight?, Tally)  // In thick silt there's no Sight.

// What's within reach of a diver who holds a chamber's tie-off rock.
pub data Touch {
  rock: Chamber,
  lines: List<Direction>,
  own_cord: Direction?,
  arrow: Arrow?,
  has_lamp: Bool,
  bottles: Size,
  spares: Size,
  companions: Size,
  signals: Signals,
  advice: Advice,  // The slate buzzes, so this needs no eyes.
}

pub data Sight {
  visibility: Visibility,
  openings: List<Opening>,
  name_on_lamp: Text?,
  tank: Size,
  reel: Reel,
  slate: Chart,
  way_out: WayOut?,
}

pub data Opening {
  direction: Direction,
  is_tight: Bool,
  has_own_cord: Bool,
  line_laid_by: Text?,
  leads_to: Chamber?,  // if the slate says
  far_end: FarEnd?,    // if the water is clear
}

pub data FarEnd { metres: Size, is_across_gap: Bool, is_silty: Bool }

// How often each thing has happened on one dive. It's never shown, but a count that has gone up
// since the last View is news.
pub data Tally { dive_number: Size, spares_used: Size, gifts_received: Size, copies_seen: Size }

pub fn View.tally(self) -> Tally? {
  if self is :under(_, _, tally) { tally } else { none }
}

pub fn perceive(state: State, name: Str) -> View {
  // What a diver feels and sees of a slate is their own slate's reading.
  claim if state.dives.row(name) is some(dive) {
    result is :under(touch, sight, _)
      and touch.advice == dive.reading().advice
      and (if sight is some(seen) { seen.way_out == dive.reading().way_out })
  }

  // Signals reach a player whatever the silt.
  claim if state.dives.row(name) is some(dive) {
    result is :under(touch, _, _)
      and identical(touch.signals.jerks, signals.jerks_at(state, dive.at))
  } else {
    result is :ashore(_, exits) and exits == signals.heard_ashore(state)
  }

  dive = state.dives.get(name)
    else return :ashore(state.diver(name).came_back, signals.heard_ashore(state))
  under_water(state.world, dive, state.divers_at(dive.at) - 1, signals.felt_by(state, dive))
}

// The way out that a diver is shown is one that they know, with cord really lying all along it,
// and it begins in the direction that's shown.
pub proof fn slate_shows_a_real_way(state: State, name: Str) {
  require invariants.is_sound(state)

  claim if state.dives.row(name) is some(dive)
      and perceive(state, name) is :under(_, some(sight), _)
      and sight.way_out is some(way) {
    any route: [Passage] {
      dive.knows_way(route)
        and exact_length(route) == way.metres
        and sets_off(route, dive.at, way.first_step)
        and every step in route { state.world.has_line_in(step) or dive.reel.loose.has(step) }
    }
  }

  if state.dives.row(name) is some(dive) {
    prove every line: Passage {
      if dive.knows_line_in(line) {
        line.is_real() and (state.world.has_line_in(line) or dive.reel.loose.has(line))
      }
    }
  }
}

fn under_water(world: World, dive: Dive, companions: Size, felt: Signals) -> View {
  claim (result is :under(_, none, _)) == (world.silt.level(dive.at) >= 300)

  reading = dive.reading()
  touch = feel(world, dive, companions, felt, reading.advice)
  :under(touch, see(world, dive, reading.way_out), tally_of(dive))
}

// Two caves have the same things within reach of one rock. That leaves out who laid a line, where
// it goes next, and whose lamp it is.
pub spec fn have_same_things(a: World, b: World, rock: Chamber) -> Bool {
  (every passage: Passage {
    if passage.touches(rock) { a.has_line_in(passage) == b.has_line_in(passage) }
  })
    and a.arrows.get(rock) == b.arrows.get(rock)
    and (a.bottles.get(rock) else 0) == (b.bottles.get(rock) else 0)
    and a.lamps.has(rock) == b.lamps.has(rock)
}

// The same divers are at this rock, and the same ones are signalling, with the same tanks.
pub spec fn have_same_divers(a: State, b: State, rock: Chamber) -> Bool {
  every name: Text {
    (a.dives.row(name)?.at == rock) == (b.dives.row(name)?.at == rock)
      and a.is_signalling_at(name, rock) == b.is_signalling_at(name, rock)
      and if a.is_signalling_at(name, rock) {
        a.dives.row(name)?.air.tank == b.dives.row(name)?.air.tank
      }
  }
}

pub spec fn jerk_alike(a: State, b: State, rock: Chamber) -> Bool {
  identical(signals.jerks_at(a, rock), signals.jerks_at(b, rock))
}

pub spec fn are_thick(a: World, b: World, rock: Chamber) -> Bool {
  a.silt.level(rock) >= 300 and b.silt.level(rock) >= 300
}

pub spec fn differ_only_in_slate(dive: Dive, twin: Dive) -> Bool {
  identical(twin, Dive { ..dive, slate: twin.slate })
}

pub spec fn buzz_alike(dive: Dive, twin: Dive) -> Bool {
  identical(dive, twin) or dive.reading().advice == twin.reading().advice
}

// This diver is in thick silt in both caves, has the same things and divers within reach, and feels
// the same buzz and jerks. Anything else may differ: the rest of the cave, the survey, what's
// written on the diver's own slate, and all else about the other divers.
pub spec fn feel_alike(a: State, b: State, name: Str) -> Bool {
  dive = a.dives.row(name) else return false
  twin = b.dives.row(name) else return false
  differ_only_in_slate(dive, twin)
    and buzz_alike(dive, twin)
    and are_thick(a.world, b.world, dive.at)
    and have_same_things(a.world, b.world, dive.at)
    and have_same_divers(a, b, dive.at)
    and jerk_alike(a, b, dive.at)
}

pub proof fn thick_silt_hides_the_rest(a: State, b: State, name: Str) {
  require feel_alike(a, b, name)

  claim if perceive(a, name) returns in_a and perceive(b, name) returns in_b {
    in_a is :under(_, none, _) and identical(in_a, in_b)
  }

  if a.dives.row(name) is some(dive)
      and perceive(a, name) returns in_a
      and perceive(b, name) returns in_b
      and in_a is :under(touch, _, _)
      and in_b is :under(twin_touch, _, _) {
    counts_agree(a, b, dive.at)
    signal_counts_agree(a, b, dive.at)
    prove identical(touch.signals.jerks, twin_touch.signals.jerks)
    prove identical(touch.signals, twin_touch.signals)
    prove identical(touch.lines, twin_touch.lines)
    prove touch.advice == twin_touch.advice
    prove touch.own_cord == twin_touch.own_cord
    prove touch.companions == twin_touch.companions
    prove identical(touch, twin_touch)
    prove in_a is :under(_, none, _) and in_b is :under(_, none, _)
  }
}

proof fn counts_agree(a: State, b: State, rock: Chamber) {
  require have_same_divers(a, b, rock)
  claim a.divers_at(rock) == b.divers_at(rock)

  in_a = a.dives.rows_with(it => it.chamber, Int(rock))
  in_b = b.dives.rows_with(it => it.chamber, Int(rock))
  prove every name: Text { in_a.has(name) == (a.dives.row(name)?.at == rock) }
  pigeonhole(in_a.keys(), name => name, in_b.keys())
  pigeonhole(in_b.keys(), name => name, in_a.keys())
}

proof fn signal_counts_agree(a: State, b: State, rock: Chamber) {
  require have_same_divers(a, b, rock)
  claim a.signals_at(rock) == b.signals_at(rock)

  in_a = a.dives.rows_with(it => it.signal, Int(rock))
  in_b = b.dives.rows_with(it => it.signal, Int(rock))
  prove every name: Text { in_a.has(name) == a.is_signalling_at(name, rock) }
  prove every name: Text { in_b.has(name) == b.is_signalling_at(name, rock) }
  pigeonhole(in_a.keys(), name => name, in_b.keys())
  pigeonhole(in_b.keys(), name => name, in_a.keys())
}

fn feel(world: World, dive: Dive, companions: Size, felt: Signals, advice: Advice) -> Touch {
  Touch {
    rock: dive.at,
    lines: Direction.all.filter(
      direction => dive.at.passage(direction) is some(passage) and world.has_line_in(passage)
    ),
    own_cord: dive.reel.loose.last().map(passage => passage.direction_from(dive.at)),
    arrow: world.arrows.get(dive.at),
    has_lamp: world.lamps.has(dive.at),
    bottles: world.bottles.get(dive.at) else 0,
    spares: dive.air.spares,
    companions,
    signals: felt,
    advice,
  }
}

fn see(world: World, dive: Dive, way_out: WayOut?) -> Sight? {
  visibility = world.silt.visibility(dive.at)
  if visibility is :thick { return none }

  openings = Direction.all.filter_map(direction => {
    passage = try dive.at.passage(direction)
    beyond = passage.far_end(dive.at)
    is_charted = dive.slate.passages.has(passage) and dive.slate.chambers.has(beyond)
    Opening {
      direction,
      is_tight: passage.is_tight,
      has_own_cord: dive.reel.loose.last() == passage,
      line_laid_by: world.line_in(passage)?.laid_on.diver,
      leads_to: if is_charted { beyond } else { none },
      far_end: if visibility is :hazy { none } else { look_along(world, passage, beyond) },
    }
  })

  Sight {
    visibility,
    openings,
    name_on_lamp: world.lamps.get(dive.at),
    tank: dive.air.tank,
    reel: dive.reel,
    slate: dive.slate,
    way_out,
  }
}

fn look_along(world: World, passage: Passage, beyond: Chamber) -> FarEnd {
  FarEnd {
    metres: passage.metres,
    is_across_gap: world.is_gap(passage),
    is_silty: world.silt.visibility(beyond) is not :clear,
  }
}

fn tally_of(dive: Dive) -> Tally {
  Tally {
    dive_number: dive.id.number,
    spares_used: dive.air.spares_used,
    gifts_received: dive.gifts_received,
    copies_seen: dive.copies_seen,
  }
}
