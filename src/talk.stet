// Handles one connection.
import error
import net
import tasks
import server/account
import server/listener
import server/rate
import server/rules
import ./addresses { Address }
import ./commands { Command }
import ./game { Move }
import ./outcomes { Refusal }
import ./seats { Seat }
import ./session { Outcome, Session }
import ./sign_in
import ./state { database }

pub const options: listener.Options = listener.Options {
  idle_timeout: 2m,  // until the player has signed in
  shutdown_timeout: 4s,
  request_read_timeout: 2m,
  files_per_connection: 0,
  memory_per_connection: 128 << 10,
  limits: tasks.Limits { cpu: :per_slice(10s), memory: (4 << 20) + account.hash_memory_bytes },
}

const command_pace = rate.Rate { name: "commands", n: 4, per: 1s, burst: 20 }

const unsaved = "The server had trouble saving that. Type `look` to see how things stand.\n"

const banner = """
  FOLLOW THE GUIDELINE
  Under the hill lies Hollowmere, flooded to the roof. When the silt rises,
  the cord that other divers left is all there is.
  """

pub fn handle_connection(edit connection: listener.Connection) {
  address = Address(connection.address())
  connection.send("{banner}\n\n")
  name = sign_in.identify(edit connection) else return
  connection.idle_timeout = 30m

  seat = Seat(name)
  tasks.cancel_when(
    () => converse(edit connection, name, address),
    () => seat.wait_until_lost(),
  ) catch e {
    if not seat.is_lost() { fail e }
    connection.send("You've signed in somewhere else, so this connection is closing.\n")
  }
}

fn converse(edit connection: listener.Connection, name: Str, address: Address) {
  var player = Session(database.state(), name)
  connection.send("Welcome, {name}.\n{player.answer(database.state(), :look)}\n")
  loop {
    line = read_line_with_news(edit connection, edit player)
    wait_for_turn(edit connection, name)
    command = commands.parse(line, address) else {
      connection.send("That isn't a command. Type `help` for the list.\n\n")
      continue
    }

    connection.send("{respond(edit player, command)}\n")
    if command is :ask(:quit) { return }
  }
}

// Waits for the player's next line, and meanwhile tells them what changes around them. One who
// reads slowly skips ahead, so nothing queues up for them.
fn read_line_with_news(edit connection: listener.Connection, edit player: Session) -> List<u8> {
  // Nothing is sent unasked but the session's news.
  claim before listener.Connection.send(_, sent) {
    last Session.news returned news and sent == news.bytes + "\n".bytes
  }

  loop {
    news = player.news(database.state())
    if not news.is_empty() { connection.send("{news}\n") }

    watch = database.watch(state => player.is_behind(state)) catch _ {
      fail listener.EndReason.aborted
    }

    connection.mark_idle()
    return connection.read_line_or(sign_in.max_line_size, watch.key, () => watch.is_due())
      else continue
  }
}

// A player who sends commands too quickly is slowed down, and loses none of them.
fn wait_for_turn(edit connection: listener.Connection, name: Str) {
  while not rate.spend(command_pace, name, 1) {
    connection.flush()
    if tasks.sleep(250ms) is not :woke { fail listener.EndReason.aborted }
  }
}

fn respond(edit player: Session, command: Command) -> Text {
  // A reply is the session's, word for word, unless a move can't be saved.
  claim if command is :ask(_) { last Session.answer returned text and result == text }
  claim if command is :play(_) {
    result == unsaved or (last Session.report returned text and result == text)
  }

  match command {
    :play(move) => play(edit player, move)
    :ask(question) => player.answer(database.state(), question)
  }
}

// Replies once the move is on disk.
fn play(edit player: Session, move: Move) -> Text {
  name = player.name
  is_lucky = Random.below(3) == 0
  outcome = database.change(rules.no_caller(), (state, _) => {
    session.play(edit state, name, move, is_lucky)
  }) catch e {
    match e {
      Refusal(refusal) => Outcome.refused(refusal)
      error.Error(failure) => {
        Log.line("can't save a move: {failure}")
        return unsaved
      }
    }
  }

  player.report(outcome)
}

pub fn send_goodbye(socket: net.Conn, reason: listener.EndReason) {
  match reason {
    :full => _ = Net.write(socket, "The server is full. Try again later.\n")
    :idle => _ = Net.write(socket, "You've been silent too long. Connect again to go on.\n")
    :draining => _ = Net.write(socket, "The server is stopping. Everything is saved.\n")
    :too_long => _ = Net.write(socket, "That line is too long.\n")
    :stopped(_) | :closed | :aborted => {}
  }
}
