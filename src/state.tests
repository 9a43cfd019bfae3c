// Checks random play and random rescues against plain models and the store's rules.
import random
import ./air { Litres }
import ./cave { Direction, Passage }
import ./game
import ./helpers { after, attempt, dive_of, lines_in, look, new_state, place, run }
import ./prose
import ./signals
import ./survey_rules { surveys_every_return, surveys_only_on_return }

const other_moves: List<Text> = [
  "dive", "dive well", "surface", "tie", "tie", "tie", "cut", "arrow", "leave", "take", "refill",
  "tug", "tug", "share",
]

fn random_move(edit rng: random.Rng) -> Text {
  direction = Direction.all[rng.below(4)].name
  match rng.below(13) {
    0..=5 => direction
    6 => "fast {direction}"
    7 => "bridge {direction}"
    else => other_moves[rng.below(other_moves.size)]
  }
}

// Tries every way along the lines that doesn't cross itself.
fn plain_distance(lines: Set<Passage>, at: Chamber, visited: List<Chamber> = []) -> Int? {
  if at is :basin | :well { return 0 }
  if visited.has(at) { return none }

  var lengths = List<Int>()
  for line in lines {
    for (near, far) in [(line.from, line.to), (line.to, line.from)] {
      if near == at and plain_distance(lines, far, visited + [at]) is some(rest) {
        lengths.push(line.metres + rest)
      }
    }
  }

  lengths.min()
}

fn known_to(dive: Dive) -> Set<Passage> { dive.slate.lines.union(Set.of(dive.reel.loose)) }

fn plain_way_out(dive: Dive) -> Int? { plain_distance(known_to(dive), dive.at) }

fn all_air(state: State) -> Int {
  state.dives.all().values().sum(dive => dive.air.tank + 800 * dive.air.spares)
    + 800 * state.world.bottles.values().sum()
}

// A blind and unlucky diver who goes the way that the slate says gets a whole passage nearer.
fn check_first_step(take dive: Dive, take world: World) {
  way = dive.reading().way_out else return
  direction = way.first_step else return
  passage = dive.at.passage(direction) else panic("a slate points at rock")
  world.silt.levels[dive.at] = 1000
  _ = dive.act(edit world, :swim(direction, :gentle), is_lucky: false)
  expect dive.reading().way_out?.metres == way.metres - passage.metres
}

fn check_cord_slates_and_arrows(state: State) {
  real_lines = Set.of(state.world.lines.map(line => line.passage))
  expect real_lines.size == state.world.lines.size
  for dive in state.dives.all().values() {
    in_cave = state.world.lines.filter(line => line.laid_on == dive.id).map(line => line.passage)
      + dive.reel.loose
    doubled = state.doubled_cord.get(dive.id) else 0
    expect in_cave.sum(passage => passage.metres) + doubled + dive.reel.left == 120

    expect real_lines.has_all(dive.slate.lines)
    expect dive.reading().way_out?.metres == plain_way_out(dive)
    check_first_step(dive, state.world)
  }

  for chamber, arrow in state.world.arrows {
    passage = chamber.passage(arrow.direction) else panic("an arrow points at rock")
    expect real_lines.has(passage)
    expect plain_distance(real_lines, passage.far_end(chamber), [chamber]) is some(rest)
      and passage.metres + rest <= arrow.metres
  }
}

// Returns the same cave with nothing in it but what's at one rock.
fn emptied_except(state: State, rock: Chamber) -> State {
  var emptied = copy state
  emptied.world.lines.retain(line => line.passage.from == rock or line.passage.to == rock)
  emptied.world.arrows.retain((chamber, _) => chamber == rock)
  emptied.world.lamps.retain((chamber, _) => chamber == rock)
  emptied.world.bottles.retain((chamber, _) => chamber == rock)
  emptied.world.silt.levels.retain((chamber, _) => chamber == rock)
  emptied.survey = Survey()
  for (name, dive) in state.dives.all().to_list() {
    if dive.at != rock { emptied.dives.remove(name) }
  }

  emptied
}

// The lines at this rock jerk just as they do in `real`, but for signals one passage away.
fn imitate_jerks(edit state: State, real: State, rock: Chamber) {
  for direction in signals.jerks_at(real, rock) {
    passage = rock.passage(direction) else panic("a line jerks in solid rock")
    state.divers.insert(direction.name, Diver { password_hash: "" })
    place(edit state, direction.name, passage.far_end(rock))
    _ = run(edit state, direction.name, "tug")
  }
}

// Plays a move, and returns all that the player can then read.
fn play_and_look(edit state: State, name: Str, move: Str, is_lucky: Bool) -> Text {
  match attempt(edit state, name, move, is_lucky) {
    :refused(refusal) => prose.of_refusal(refusal)
    :played(recap, _) => recap.events.map(prose.of_event).join("\n") + look(state, name)
  }
}

// Two divers play. After every move, this checks the cord, the slates' ways out, the arrows, the
// air, the store's rules and what a blind diver has learned.
test "the rules hold through random play" (seed: u32) {
  set_time_limit(120s)
  var state = new_state(), rng = random.new(seed)
  for _ in 0..300 {
    before = copy state
    name = if rng.chance(0.5) { "Ann" } else { "Bo" }
    move = random_move(edit rng)
    is_lucky = rng.chance(0.5)
    reply = play_and_look(edit state, name, move, is_lucky)

    // A blind diver who hasn't left their rock has learned nothing of the rest of the cave.
    if before.dives.get(name)?.at is some(rock)
        and state.dives.get(name)?.at == rock
        and before.world.silt.visibility(rock) is :thick {
      var emptied = emptied_except(before, rock)
      imitate_jerks(edit emptied, state, rock)
      expect play_and_look(edit emptied, name, move, is_lucky) == reply
    }

    expect move is not "tug" | "share" or all_air(state) == all_air(before)
    if rng.chance(0.3) { game.tick(edit state) }
    check_cord_slates_and_arrows(state)
    expect keeps_lines(before, state)
    expect surveys_only_on_return(before, state) and surveys_every_return(before, state)
    expect move.starts_with("dive") or all_air(state) <= all_air(before)
  }
}

// The receiver's slate after a gift. The giver's way is found by following their slate to an exit,
// as it would read if they had no loose cord.
fn plain_copy(take giver: Dive, receiver: Dive) -> survey.Chart {
  var chart = copy receiver.slate
  giver.reel = cord.Reel()
  metres = plain_way_out(giver) else return chart
  if plain_way_out(receiver) is some(own) and own <= metres { return chart }

  while giver.reading().way_out?.first_step is some(direction) {
    passage = giver.at.passage(direction) else panic("a slate points at rock")
    chart.lines.add(passage)
    chart.passages.add(passage)
    giver.at = passage.far_end(giver.at)
  }

  chart
}

// The diver knows most of the cave's lines, and may have trailed cord through a bare passage.
fn arrive_at_random(
  edit state: State,
  edit rng: random.Rng,
  name: Str,
  rock: Chamber,
  tank: Litres,
) {
  place(edit state, name, rock, tank)
  var dive = dive_of(state, name)
  for line in state.world.lines {
    if rng.chance(0.85) { dive.slate.lines.add(line.passage) }
  }

  if rock.passage(Direction.all[rng.below(4)]) is some(behind)
      and not state.world.has_line_in(behind) {
    dive.reel.tie_on()
    _ = dive.reel.pay_out(behind)
  }

  dive.slate.passages = known_to(dive)
  state.dives.put(name, dive)
}

test "a rescue between any two slates copies just what a plain model does" (seed: u32) {
  var state = new_state(), rng = random.new(seed)
  state.world.lines = lines_in(cave.passages.filter(_ => rng.chance(0.85)))
  rock = Chamber.all[rng.below(Chamber.all.size)]
  arrive_at_random(edit state, edit rng, "Ann", rock, 400)
  for name in ["Bo", "Cy"] { arrive_at_random(edit state, edit rng, name, rock, 2400) }
  for name in ["Ann", "Cy"] { _ = run(edit state, name, "tug") }
  is_blind = each(false, true)
  if is_blind { state.world.silt.levels[rock] = 300 }

  before = copy state
  reply = play_and_look(edit state, "Bo", "share", is_lucky: false)
  expected = if reply.starts_with("You share") {
    plain_copy(dive_of(before, "Bo"), dive_of(before))
  } else {
    dive_of(before).slate
  }

  expect dive_of(state).slate == expected
  expect reply.contains("You copy") == (not is_blind and expected != dive_of(before).slate)
  for name in ["Bo", "Cy"] {
    expect dive_of(state, name).slate == dive_of(before, name).slate
  }
}

test "the store's rules refuse a missing line" {
  before = after("dive, e, w")
  var vandalized = copy before
  _ = vandalized.world.lines.pop()
  expect not keeps_lines(before, vandalized)
}
