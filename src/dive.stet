// One diver in the water, and what they can do there.
part action_rules

import ./addresses { Address }
import ./air { Air, Pace }
import ./cave { Chamber, Direction, Passage }
import ./cord { DiveId, has_gained, Reel }
import ./invariants {
  arrows_lead_out, has_kept_lines, is_shown_by, slate_and_reel_are_sound, learns_by_touch,
  lies_in_passages,
}
import ./outcomes { Event, Refusal }
import ./routes { exact_length, leads_out, sets_off }
import ./silt { Disturbance }
import ./slate { Reading }
import ./survey { Chart }
import ./world { Arrow, World }

const litres_to_grope = 40
const litres_per_calm_tick = 3
const litres_per_blind_tick = 15

pub data Dive {
  id: DiveId,
  at: Chamber,
  slate: Chart,  // the survey as it was when the dive began, and all that the diver has found since
  air: Air = Air {},
  reel: Reel = Reel(),
  address: Address? = none,  // where its `dive` came from, unless an older build began it
  is_signalling: Bool = false,
  gifts_received: Size = 0,  // A connection tells its player whenever this goes up.
  // The same goes for ways out that are copied onto the slate in plain sight.
  copies_seen: Size = 0,
}

pub type Action =
  | swim(Direction, Pace)
  | tie
  | cut
  | bridge(Direction)
  | attach_arrow
  | leave_spare
  | take_spare
  | refill
  | tug

// `is_lucky` says whether a diver who gropes for an opening finds it. If this fails, discard what
// it has edited.
pub fn Dive.act(edit self, edit world: World, action: Action, is_lucky: Bool) -> List<Event> {
  // What `invariants` needs of one action. action_rules.stet has the rest.
  claim if succeeds { learns_by_touch(old self, self) }
  claim has_kept_lines(old world, world)
  claim @id == old @id
    and has_gained(old world.lines, world.lines, @id, @reel.tied - old @reel.tied)
  claim if succeeds
      and lies_in_passages(old world)
      and slate_and_reel_are_sound(old self, old world) {
    lies_in_passages(world)
      and slate_and_reel_are_sound(self, world)
      and (if arrows_lead_out(old world) { arrows_lead_out(world) })
  }

  events = match action {
    :swim(direction, _) if not @finds_way(world, direction, is_lucky) => @grope()
    :swim(direction, pace) => @swim(edit world, direction, pace)
    :tie => @tie(edit world)
    :cut => @cut(edit world)
    :bridge(direction) => @bridge(edit world, direction)
    :attach_arrow => @attach_arrow(edit world)
    :leave_spare => {
      @air.leave_spare(edit world.bottles.get_or_insert(@at, 0))
      [:left_spare]
    }
    :take_spare => {
      @air.take_spare(edit world.bottles.get_or_insert(@at, 0))
      [:took_spare]
    }
    :refill => {
      @air.refill()
      []  // The diver feels this, just as when a spare opens by itself.
    }
    :tug => @tug()
  }

  events + @sketch(world)
}

// One tick passes. A diver who can't see breathes faster.
pub fn Dive.hover(edit self, world: World) {
  // Waiting in thick silt adds nothing to the slate.
  claim if world.silt.level(old @at) >= 300 {
    identical(self, Dive { ..old self, air: @air })
      and @air.total() == max((old @air).total() - 15, 0)
  }

  is_blind = world.silt.visibility(@at) is :thick
  @air.breathe(if is_blind { litres_per_blind_tick } else { litres_per_calm_tick })
  _ = @sketch(world)
}

// The diver has this line on their slate, or it's their own loose cord.
pub spec fn Dive.knows_line_in(self, passage: Passage) -> Bool {
  @slate.lines.has(passage) or @reel.loose.has(passage)
}

// It goes from the diver to an exit, and they know of a line in each of its passages.
pub spec fn Dive.knows_way(self, route: [Passage]) -> Bool {
  leads_out(route, @at) and every step in route { @knows_line_in(step) }
}

// The same, without their loose cord, so anyone could follow it.
pub spec fn Dive.knows_tied_way(self, route: [Passage]) -> Bool {
  leads_out(route, @at) and every step in route { @slate.lines.has(step) }
}

pub fn Dive.reading(self) -> Reading {
  claim every route: [Passage] {
    if @knows_way(route) {
      result.way_out is some(way) and way.metres <= exact_length(route)
    }
  }

  claim if result.way_out is some(way) {
    any route: [Passage] { @knows_way(route) and exact_length(route) == way.metres }
  }

  claim if result.way_out is some(way)
      and (every line: Passage {
        if @knows_line_in(line) { line.is_real() }
      }) {
    any route: [Passage] {
      @knows_way(route)
        and exact_length(route) == way.metres
        and sets_off(route, @at, way.first_step)
    }
  }

  claim (result.advice is :go_on)
    == (result.way_out is some(way) and @air.tank > 6 * way.metres + 500)

  slate.reading(@known_lines(), @at, @air.tank)
}

// The shortest way out that the diver can show to others, by an arrow or a copy. Loose cord doesn't
// count, since nobody else could follow it.
pub fn Dive.tied_route_out(self) -> List<Passage>? {
  claim if result is some(route) { @knows_tied_way(route) }
  claim every other: [Passage] {
    if @knows_tied_way(other) {
      result is some(route) and exact_length(route) <= exact_length(other)
    }
  }

  routes.way_out(@slate.lines.keys(), @at)
}

fn Dive.known_lines(self) -> List<Passage> { @slate.lines.keys() + @reel.loose }

// Adds this chamber to the slate, if it's new and can be seen.
pub fn Dive.sketch(edit self, world: World) -> List<Event> {
  if world.silt.visibility(@at) is :thick { return [] }
  if @slate.chambers.add(@at) { [:sketched(@at)] } else { [] }
}

// ## Swimming

// In thick silt, a wall and a missed opening have to give the same answer.
fn Dive.finds_way(self, world: World, direction: Direction, is_lucky: Bool) -> Bool {
  if world.silt.visibility(@at) is not :thick { return true }
  passage = @at.passage(direction) else return false
  is_lucky or world.has_line_in(passage) or @reel.loose.last() == passage
}

fn Dive.grope(edit self) -> List<Event> {
  @air.breathe(litres_to_grope)
  [:groped]
}

fn Dive.swim(edit self, edit world: World, direction: Direction, pace: Pace) -> List<Event> {
  claim if succeeds { learns_by_touch(old self, self) }

  // A running reel gives up the length of a bare passage, and takes it back if the diver turns
  // round.
  claim if succeeds and (old @at).passage(direction) is some(passage) {
    if not old @reel.is_running {
      @reel.left == old @reel.left
    } else if (old @reel.loose).last() == passage {
      @reel.left == old @reel.left + passage.metres
    } else if (old world).has_line_in(passage) {
      @reel.left == old @reel.left and not @reel.is_running
    } else {
      @reel.left == old @reel.left - passage.metres and @reel.loose == old @reel.loose + [passage]
    }
  }

  // A diver who follows a line knows of it from then on.
  claim if succeeds {
    (old @at).passage(direction) is some(passage)
      and @at == passage.far_end(old @at)
      and (if world.has_line_in(passage) { @slate.lines.has(passage) })
  }

  claim has_kept_lines(old world, world)
  claim @id == old @id
    and has_gained(old world.lines, world.lines, @id, @reel.tied - old @reel.tied)
  claim if succeeds
      and lies_in_passages(old world)
      and slate_and_reel_are_sound(old self, old world) {
    lies_in_passages(world) and slate_and_reel_are_sound(self, world)
  }

  passage = @at.passage(direction) else fail Refusal.no_passage
  cord_events = @run_cord(edit world, passage)
  @air.breathe(passage.metres * pace.litres_per_metre)
  if pace is :fast or passage.is_tight {
    disturbance: Disturbance = if pace is :fast { :kick } else { :brush }
    world.silt.stir(passage.from, disturbance)
    world.silt.stir(passage.to, disturbance)
  }

  @at = passage.far_end(@at)
  @is_signalling = false
  @slate.passages.add(passage)
  if world.has_line_in(passage) { @slate.lines.add(passage) }
  cord_events + [:swam(direction, passage.metres, pace)]
}

// ## Cord

// Works the reel for a diver who is about to swim through `passage`.
fn Dive.run_cord(edit self, edit world: World, passage: Passage) -> List<Event> {
  if not @reel.is_running { return [] }
  if @reel.loose.last() == passage {
    @reel.wind_in()
    return [:wound_in]
  }

  if world.has_line_in(passage) { return @cut(edit world) }
  if not @reel.pay_out(passage) { fail Refusal.too_little_cord }
  [:paid_out]
}

fn Dive.tie(edit self, edit world: World) -> List<Event> {
  if not @reel.is_running {
    @reel.tie_on()
    return [:tied_on]
  }

  if @reel.loose.is_empty() { fail Refusal.already_tied }
  @tie_off(edit world)
}

// Ties any loose cord to the rock here, which makes it everyone's.
pub fn Dive.tie_off(edit self, edit world: World) -> List<Event> {
  claim if arrows_lead_out(old world) { arrows_lead_out(world) }
  claim every passage: Passage {
    world.has_line_in(passage)
      == ((old world).has_line_in(passage) or (old @reel.loose).has(passage))
  }

  claim @id == old @id
    and has_gained(old world.lines, world.lines, @id, @reel.tied - old @reel.tied)
  claim if lies_in_passages(old world) and slate_and_reel_are_sound(old self, old world) {
    lies_in_passages(world) and slate_and_reel_are_sound(self, world)
  }

  claim every passage: Passage {
    @slate.lines.has(passage) == ((old @slate.lines).has(passage) or (old @reel.loose).has(passage))
  }

  if @reel.loose.is_empty() { return [] }
  event = Event.tied_off(@reel.loose_metres(), world.has_line_at(@at))
  @slate.lines.extend(@reel.loose)
  @reel.tie_off(edit world.lines, @id)
  [event]
}

fn Dive.cut(edit self, edit world: World) -> List<Event> {
  if not @reel.is_running { fail Refusal.reel_is_stowed }
  events = @tie_off(edit world)
  @reel.stow()
  events + [:stowed]
}

fn Dive.bridge(edit self, edit world: World, direction: Direction) -> List<Event> {
  if world.silt.visibility(@at) is not :clear { fail Refusal.too_murky }
  passage = @at.passage(direction) else fail Refusal.no_passage
  if not world.is_gap(passage) { fail Refusal.no_gap }

  // If the diver's own cord has just come through the gap, it only needs a knot.
  if @reel.loose.last() == passage { return @cut(edit world) }
  if passage.metres > @reel.left { fail Refusal.gap_too_wide }
  @reel.tie_on()
  crossing = @swim(edit world, direction, :gentle)
  crossing + @cut(edit world)
}

// ## Arrows

fn Dive.attach_arrow(self, edit world: World) -> List<Event> {
  claim if lies_in_passages(old world)
      and slate_and_reel_are_sound(self, old world)
      and arrows_lead_out(old world) {
    arrows_lead_out(world)
  }

  // The notch and the direction are read off the slate.
  if world.silt.visibility(@at) is :thick { fail Refusal.slate_is_hidden }

  route = @tied_route_out() else fail Refusal.no_line_out
  first_step = route.last() else fail Refusal.already_at_exit
  arrow = Arrow { direction: first_step.direction_from(@at), metres: routes.length(route) }
  if world.arrows.get(@at) is some(earlier) and earlier.metres <= arrow.metres {
    fail Refusal.already_marked
  }

  if world.arrows_lead(first_step.far_end(@at), @at) { fail Refusal.arrows_would_circle }
  world.arrows[@at] = arrow
  prove if lies_in_passages(old world) and slate_and_reel_are_sound(self, old world) {
    is_shown_by(route, @at, arrow, world)
  } by {
    cave.direction_finds(first_step, @at)
  }

  [:attached(arrow)]
}

// ## Rescue

fn Dive.tug(edit self) -> List<Event> {
  if @is_signalling { fail Refusal.already_signalling }
  @is_signalling = true
  [:tugged]
}
