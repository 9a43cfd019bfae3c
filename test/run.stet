// Runs the built server on real sockets: as many divers as one address may sign up all make the
// same dive at once, from four addresses, and what they leave is still there after a restart. An
// address's dives still count in a new process, which a simulated restart can't show. Last, the
// cave is filled with divers who signal, and share air and ways out.
import exec
import net
import settings
import sockets
import tasks
import unix

const diver_count = 200

const addresses: List<net.Host> = [
  "127.0.0.1", "127.0.0.2", "127.0.0.3", "127.0.0.4", "127.0.0.5", "127.0.0.6", "127.0.0.7",
  "127.0.0.8", "127.0.0.9", "127.0.0.10",
]

fn with_server<E>(port: net.Port, stop_by: unix.SignalKind, work: fn() fails E) {
  program = Env.get("PROGRAM") else panic("PROGRAM isn't set")
  command = exec.any_program(program, ["--listen", "127.0.0.1:{port}"])
  :started(server) = exec.start(command, exec.Start { output: :pipe, error: :inherit })
    else panic("the server didn't start")
  if Exec.stream(server, :output)?.next() is none { panic("the server didn't start") }

  work()
  if (stop_by, exec.stop(server, stop_by, 10s)) is not (:term, :exited(0)) | (:kill, :killed(9)) {
    panic("the server didn't stop as it was told to")
  }
}

fn read_until(client: net.Conn, words: Str) -> Text {
  var text = ""
  while not text.contains(words) {
    text.add((client.next() else panic("the server hung up")).utf8_lossy())
  }

  text
}

fn sign_in(port: net.Port, number: Int, from: Int = 0) -> net.Conn {
  :ok(client) = Sockets.open(:ipv4) else panic("can't open a socket")
  if Sockets.bind(client, addresses[from], 0) is not :done { panic("can't use a loopback address") }
  if Sockets.connect(client, "127.0.0.1", port) is not :connected { panic("can't connect") }
  client.add("diver{number}\nlimestone-9\n".bytes)
  _ = read_until(client, "Welcome")
  client
}

fn reply_to_dive(port: net.Port, number: Int, from: Int) -> Text {
  client = sign_in(port, number, from)
  client.add("dive\nquit\n".bytes)
  read_until(client, "Goodbye.")
}

// Sends each client its commands, all at once, and returns all that the server said meanwhile.
fn play_together(clients: [net.Conn], commands: fn(Int) -> Text) -> Text {
  for number, client in clients { client.add("{commands(number)}\nxyzzy\n".bytes) }

  clients.map(client => read_until(client, "That isn't a command.")).join("")
}

fn is_guide(number: Int) -> Bool { number % 10 == 7 }

fn rescue_in_a_full_cave(port: net.Port) {
  clients = tasks.map_index(500, max_tasks: 4, number => sign_in(port, number, from: number / 50))
  way_in = ["dive", "e", "s", "e", "e", "s", "s", "w", "s", "e"]
  _ = play_together(clients, number => {
    if is_guide(number) { "look" } else { way_in[..1 + number % way_in.size].join("\n") }
  })

  // Guides wait until the gap is bridged, and lay line on to the Nursery, so they have a way out.
  _ = play_together(clients[3..4], _ => "bridge w\ne")
  _ = play_together(clients, number => {
    if is_guide(number) { "dive\ne\ns\ne\ne\ns\ntie\ns\nw\ncut" } else { "look" }
  })

  // Those who can swim back north meet divers who have come less far, and so have more air.
  signals = play_together(clients, _ => "n\ntug")
  if signals.count("You're signalling for help.") != 500 { panic("a diver couldn't signal") }
  if not play_together(clients, _ => "look").contains("jerks in your hand") {
    panic("no line jerks")
  }

  story = play_together(clients, number => if is_guide(number) { "share" } else { "look" })
    + play_together(clients, _ => "share")
    + play_together(clients, _ => "look")
  gifts = story.count("L of your air.")
  if gifts < 100 { panic("too few divers were helped") }
  if story.count("shares their air with you.") != gifts { panic("a gift wasn't announced once") }

  copies = story.count("You copy your way out")
  if copies != 50 { panic("a diver from the Veil wasn't given the way out") }
  if story.count("They copy their way out") != copies { panic("a copy wasn't announced once") }
}

fn main() {
  port = settings.port("PORT") else panic("PORT isn't set")
  with_server(port, :term, () => {
    _ = tasks.map_index(diver_count, max_tasks: 4, number => sign_in(port, number))
    clients =
      tasks.map_index(diver_count, max_tasks: 4, number => sign_in(port, number, from: number / 50))

    for client in clients {
      client.add("dive\ne\ns\ntie\nw\ncut\nleave\ne\nn\nw\nsurface\nquit\n".bytes)
    }

    var finders = 0
    for client in clients {
      story = read_until(client, "Goodbye.")
      if not story.contains("You break the surface.") { panic("a diver didn't return") }
      if story.contains("You add to the survey") { finders += 1 }
    }

    if finders != 1 { panic("only the first diver back has anything to add") }
  })

  with_server(port, :kill, () => {
    client = sign_in(port, 0)
    client.add("map\ndive\ne\ns\nw\nquit\n".bytes)
    story = read_until(client, "Goodbye.")
    if not story.contains("Larder======Fork") { panic("the survey has lost a line") }
    if not story.contains("{diver_count} bottles") { panic("the cave has lost a bottle") }

    for number in 1..50 {
      if not reply_to_dive(port, number, from: 0).contains("You copy the survey") {
        panic("a dive that has ended still holds a place")
      }
    }
  })

  with_server(port, :term, () => {
    if not reply_to_dive(port, 50, from: 0).contains("Too many divers from your address") {
      panic("a restart has freed an address's places")
    }

    if not reply_to_dive(port, 50, from: 1).contains("You copy the survey") {
      panic("one address has shut another out")
    }

    rescue_in_a_full_cave(port)
  })
}
