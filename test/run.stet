// Runs the built server on real sockets: as many divers as one address may sign up all make the
// same dive at once, and what they leave is still there after a restart.
import exec
import net
import settings

const diver_count = 200

fn with_server<E>(port: net.Port, work: fn() fails E) {
  program = Env.get("PROGRAM") else panic("PROGRAM isn't set")
  command = exec.any_program(program, ["--listen", "127.0.0.1:{port}"])
  :started(server) = exec.start(command, exec.Start { output: :pipe, error: :inherit })
    else panic("the server didn't start")
  if Exec.stream(server, :output)?.next() is none { panic("the server didn't start") }

  work()
  if exec.stop(server, :term, 10s) is not :exited(0) { panic("the server didn't stop cleanly") }
}

fn read_until(client: net.Conn, words: Str) -> Text {
  var text = ""
  while not text.contains(words) {
    text.add((client.next() else panic("the server hung up")).utf8_lossy())
  }

  text
}

fn sign_in(port: net.Port, number: Int) -> net.Conn {
  client = net.connect("127.0.0.1", port)
  client.add("diver{number}\nlimestone-9\n".bytes)
  _ = read_until(client, "Welcome")
  client
}

fn main() {
  port = settings.port("PORT") else panic("PORT isn't set")
  with_server(port, () => {
    var clients = List<net.Conn>()
    for number in 0..diver_count { clients.push(sign_in(port, number)) }

    for client in clients {
      client.add("dive\ne\ns\ntie\nw\ncut\nleave\ne\nn\nw\nsurface\nquit\n".bytes)
    }

    var finders = 0
    for client in clients {
      story = read_until(client, "Goodbye.")
      if not story.contains("You break the surface.") { panic("a diver didn't return") }
      if story.contains("You add to the survey") { finders += 1 }
    }

    if finders != 1 { panic("only the first diver back has anything to add") }
  })

  with_server(port, () => {
    client = sign_in(port, 0)
    client.add("map\ndive\ne\ns\nw\nquit\n".bytes)
    story = read_until(client, "Goodbye.")
    if not story.contains("Larder======Fork") { panic("the survey has lost a line") }
    if not story.contains("{diver_count} bottles") { panic("the cave has lost a bottle") }
  })
}
