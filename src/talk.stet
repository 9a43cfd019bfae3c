// Handles one connection.
import error
import net
import tasks
import server/account
import server/listener
import server/rate
import server/rules
import unicode/wrapping
import ./commands { Command }
import ./describe
import ./drawing
import ./game { Move }
import ./outcomes { Refusal }
import ./prose
import ./senses { View }
import ./sign_in
import ./state { database }

pub const options: listener.Options = listener.Options {
  idle_timeout: 2m,  // until the player has signed in
  shutdown_timeout: 4s,
  request_read_timeout: 2m,
  files_per_connection: 0,
  memory_per_connection: 128 << 10,
  limits: tasks.Limits { cpu: :per_slice(10s), memory: (4 << 20) + account.hash_memory_bytes },
}

const page_width = 78.0
const command_pace = rate.Rate { name: "commands", n: 4, per: 1s, burst: 20 }

const banner = """
  FOLLOW THE GUIDELINE
  Under the hill lies Hollowmere, flooded to the roof. When the silt rises,
  the cord that other divers left is all there is.
  """

pub fn handle_connection(edit connection: listener.Connection) {
  connection.send("{banner}\n\n")
  name = sign_in.identify(edit connection) else return
  connection.idle_timeout = 30m

  var session = Session { name, told: senses.perceive(database.state(), name) }
  connection.send("Welcome, {name}.\n{session.look()}\n")
  loop {
    line = read_line_with_news(edit connection, edit session)
    wait_for_turn(edit connection, name)
    command = commands.parse(line) else {
      connection.send("That isn't a command. Type `help` for the list.\n\n")
      continue
    }

    connection.send("{session.respond(command)}\n")
    if command is :quit { return }
  }
}

// Waits for the player's next line, and meanwhile tells them what changes around them. One who
// reads slowly skips ahead, so nothing queues up for them.
fn read_line_with_news(edit connection: listener.Connection, edit session: Session) -> List<u8> {
  loop {
    news = session.catch_up(senses.perceive(database.state(), session.name))
    if not news.is_empty() { connection.send("{page(news)}\n") }

    watch = database.watch(state => senses.perceive(state, session.name) != session.told) catch _ {
      fail listener.EndReason.aborted
    }

    connection.mark_idle()
    return connection.read_line_or(sign_in.max_line_size, watch.key, () => watch.is_due())
      else continue
  }
}

// A player who sends commands too quickly is slowed down, and loses none of them.
fn wait_for_turn(edit connection: listener.Connection, name: Str) {
  while not rate.spend(command_pace, name, 1) {
    connection.flush()
    if tasks.sleep(250ms) is not :woke { fail listener.EndReason.aborted }
  }
}

// `told` is the view that the player last heard about.
type Session { name: Text, told: View }

fn Session.respond(edit self, command: Command) -> Text {
  match command {
    :play(move) => @play(move)
    :look => @look()
    :map => @map()
    :help => "{commands.help}\n"
    :quit if @told is :under(_, _) =>
      "Goodbye. You are still under water, and still using air. Come back soon.\n"
    :quit => "Goodbye.\n"
  }
}

fn Session.look(edit self) -> Text {
  @told = senses.perceive(database.state(), @name)
  page(describe.in_full(@told))
}

fn Session.map(self) -> Text {
  saved = database.state()
  match senses.perceive(saved, @name) {
    :ashore(_) => drawing.draw(saved.survey.chart, none)
      + "\n"
      + page(describe.credits(saved.survey, saved.diver(@name)))
    :under(touch, some(sight)) => drawing.draw(sight.slate, touch.rock)
    :under(_, none) => "You press the slate to your mask, and still can't see it.\n"
  }
}

// Replies once the move is on disk.
fn Session.play(edit self, move: Move) -> Text {
  name = @name
  is_lucky = Random.below(3) == 0
  (events, view) = database.change(rules.no_caller(), (state, _) => {
    happened = game.play(edit state, name, move, is_lucky)
    (happened, senses.perceive(state, name))
  }) catch e {
    match e {
      Refusal(refusal) => return page([prose.of_refusal(refusal)])
      error.Error(failure) => {
        Log.line("can't save a move: {failure}")
        return "The server had trouble saving that. Type `look` to see how things stand.\n"
      }
    }
  }

  page(events.map(prose.of_event) + @catch_up(view))
}

fn Session.catch_up(edit self, take view: View) -> List<Text> {
  news = describe.changes(@told, view)
  @told = view
  news
}

fn page(paragraphs: [Text]) -> Text {
  var text = ""
  for paragraph in paragraphs {
    for row in wrapping.at_spaces(paragraph, page_width, word => F64(word.size)) {
      text.add("{row}\n")
    }
  }

  text
}

pub fn send_goodbye(socket: net.Conn, reason: listener.EndReason) {
  match reason {
    :full => _ = Net.write(socket, "The server is full. Try again later.\n")
    :idle => _ = Net.write(socket, "You've been silent too long. Connect again to go on.\n")
    :draining => _ = Net.write(socket, "The server is stopping. Everything is saved.\n")
    :too_long => _ = Net.write(socket, "That line is too long.\n")
    :stopped(_) | :closed | :aborted => {}
  }
}
