// Plays the game on a plain State, with no server.
import ./addresses { Address }
import ./air { Litres }
import ./cave { Chamber }
import ./commands
import ./describe
import ./dive { Dive }
import ./game
import ./outcomes { Event }
import ./senses
import ./session { Session }
import ./state { Diver, State }

pub fn new_state() -> State {
  var state = State {}
  for name in ["Ann", "Bo", "Cy", "Di", "Ed"] {
    state.divers.insert(name, Diver { password_hash: "" })
  }

  state
}

pub fn address(number: u32) -> Address { Address(:v4(number)) }

// Plays moves that are separated by commas, and returns the events of the last.
pub fn run(
  edit state: State,
  name: Str,
  script: Str,
  is_lucky: Bool = false,
  from: u32 = 0,
) -> List<Event> {
  var events = List<Event>()
  for line in script.split(',') {
    some(:play(move)) = commands.parse(line, address(from)) else panic("a script has only moves")
    events = game.play(edit state, name, move, is_lucky)
  }

  events
}

// Returns a new cave, as it is after Ann's moves. She finds each opening that she gropes for.
pub fn after(script: Str) -> State {
  var state = new_state()
  _ = run(edit state, "Ann", script, is_lucky: true)
  state
}

// Begins a dive, and puts its diver straight at a rock that's on their slate.
pub fn place(edit state: State, name: Str, rock: Chamber, tank: Litres = 2400) {
  _ = run(edit state, name, "dive")
  var dive = dive_of(state, name)
  dive.at = rock
  dive.slate.chambers.add(rock)
  dive.air.tank = tank
  state.dives.put(name, dive)
}

pub fn dive_of(state: State, name: Str = "Ann") -> Dive {
  state.dives.get(name) else panic("that diver isn't in the water")
}

pub fn look(state: State, name: Str = "Ann") -> Text {
  describe.in_full(senses.perceive(state, name)).join("\n")
}

// What a player is sent unasked, on one line.
pub fn heard(edit player: Session, state: State) -> Text {
  player.news(state).replace("\n", " ").trim()
}
