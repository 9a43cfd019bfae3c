// Handles one connection.
import net
import tasks
import server/account
import server/listener
import ./sign_in

pub const options: listener.Options = listener.Options {
  shutdown_timeout: 4s,
  request_read_timeout: 2m,
  files_per_connection: 0,
  memory_per_connection: 128 << 10,
  limits: tasks.Limits { cpu: :per_slice(10s), memory: (4 << 20) + account.hash_memory_bytes },
}

const banner = """
  FOLLOW THE GUIDELINE
  Under the hill lies Hollowmere, flooded to the roof. When the silt rises,
  the cord that other divers left is all there is.
  """

pub fn handle_connection(edit connection: listener.Connection) {
  connection.send("{banner}\n\n")
  name = sign_in.identify(edit connection) else return
  connection.send("Welcome, {name}.\n")
}

pub fn send_goodbye(socket: net.Conn, reason: listener.EndReason) {
  match reason {
    :full => _ = Net.write(socket, "The server is full. Try again later.\n")
    :idle => _ = Net.write(socket, "You've been silent too long. Connect again to go on.\n")
    :draining => _ = Net.write(socket, "The server is stopping. Everything is saved.\n")
    :too_long => _ = Net.write(socket, "That line is too long.\n")
    :stopped(_) | :closed | :aborted => {}
  }
}
