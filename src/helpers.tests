// What the tests share. The functions play the game on a plain State, with no server.
import ./addresses { Address }
import ./air { Litres }
import ./cave { Chamber, Passage }
import ./commands
import ./cord { DiveId, Line }
import ./describe
import ./dive { Dive }
import ./game { Move }
import ./outcomes { Event, Refusal }
import ./senses
import ./session { Outcome, Session }
import ./state { Diver, State }

// Both swims follow old Marrow's line to the Cloister. A diver who bridges its gap has 115 m of
// line out, and one who only swims across has none.
pub const cloister_by_bridge = "dive, e, s, bridge e, e, s"
pub const cloister_by_gap = "dive, e, s, e, e, s"

pub const cracked = "You crack a spare bottle, and it hisses into your tank."

pub fn gave_and_copied(litres: Int) -> Text {
  "You share {litres} L of your air. You copy your way out onto their slate."
}

pub fn new_state() -> State {
  var state = State {}
  for name in ["Ann", "Bo", "Cy", "Di", "Ed"] {
    state.divers.insert(name, Diver { password_hash: "" })
  }

  state
}

pub fn address(number: u32) -> Address { Address(:v4(number)) }

// A tied line in each passage.
pub fn lines_in(passages: [Passage], laid_by: Str = "old Marrow") -> List<Line> {
  passages.map(passage => Line { passage, laid_on: DiveId { diver: laid_by, number: 1 } })
}

fn move_of(line: Str, from: u32 = 0) -> Move {
  some(:play(move)) = commands.parse(line, address(from)) else panic("that isn't a move")
  move
}

// Plays moves that are separated by commas, and returns the events of the last. If one is refused,
// this fails, and doesn't undo what that move has edited.
pub fn run(
  edit state: State,
  name: Str,
  script: Str,
  is_lucky: Bool = false,
  from: u32 = 0,
) -> List<Event> {
  var events = List<Event>()
  for line in script.split(',') {
    events = game.play(edit state, name, move_of(line, from), is_lucky)
  }

  events
}

// Plays one move as the store would, so one that's refused leaves the cave as it was.
pub fn attempt(edit state: State, name: Str, line: Str, is_lucky: Bool = false) -> Outcome {
  var draft = copy state
  outcome = session.play(edit draft, name, move_of(line), is_lucky) catch refusal {
    return :refused(refusal)
  }

  state = draft
  outcome
}

// Why Ann's move would be refused, if it would.
pub fn refusal_of(state: State, line: Str) -> Refusal? {
  var draft = copy state
  if attempt(edit draft, "Ann", line, is_lucky: true) is :refused(refusal) { refusal } else { none }
}

// What a player is sent for any command.
pub fn reply_to(edit player: Session, edit state: State, line: Str) -> Text {
  if commands.parse(line, address(0)) is some(:ask(question)) {
    return player.answer(state, question)
  }

  outcome = attempt(edit state, player.name, line)
  player.report(outcome)
}

// What a player who is up to date is sent for the last of some commands, which are separated by
// commas.
pub fn last_reply(edit state: State, name: Str, script: Str) -> Text {
  var player = Session(state, name), reply = ""
  for line in script.split(',') { reply = reply_to(edit player, edit state, line) }

  reply
}

// Returns a new cave, as it is after Ann's moves. She finds each opening that she gropes for.
pub fn after(script: Str) -> State {
  var state = new_state()
  _ = run(edit state, "Ann", script, is_lucky: true)
  state
}

// Begins a dive, and puts its diver straight at a rock that's on their slate.
pub fn place(edit state: State, name: Str, rock: Chamber, tank: Litres = 2400) {
  _ = run(edit state, name, "dive")
  var dive = dive_of(state, name)
  dive.at = rock
  dive.slate.chambers.add(rock)
  dive.air.tank = tank
  state.dives.put(name, dive)
}

pub fn dive_of(state: State, name: Str = "Ann") -> Dive {
  state.dives.get(name) else panic("that diver isn't in the water")
}

pub fn look(state: State, name: Str = "Ann") -> Text {
  describe.in_full(senses.perceive(state, name)).join("\n")
}

pub fn on_one_line(text: Str) -> Text { text.replace("\n", " ").trim() }

// What a player is sent unasked, on one line.
pub fn heard(edit player: Session, state: State) -> Text { on_one_line(player.news(state)) }
