// guideline --listen HOST:PORT [--data DIR]
//
// Follow the Guideline: a shared cave dive, played a line at a time over TCP.
import cli
import net
import system
import tasks
import server/account
import server/listener
import server/saved_state
import ./state { database }
import ./talk
import ./ticker

data Options is cli.Cli {
  listen: net.Address,  // where players connect
  data: cli.File?,      // the folder that the cave is saved in (data by default)
}

fn run_listener(address: net.Address) {
  has_listened = listener.serve(
    address.host,
    address.port,
    talk.options,
    port => Console.line("listening on {address.line_with_port(port)}"),
    connection => talk.handle_connection(edit connection),
    talk.send_goodbye,
    background: ticker.run,
  )
  if not has_listened { tasks.quit(1) }
}

fn main() {
  system.private_file_modes()  // The saved data includes password hashes.
  options = cli.read<Options>("guideline")
  account.reserve_hash_memory()
  folder: Path = options.data?.path() else "data"
  with saved_state.Store = database.open_in(folder),
      account.LoginCache = account.MemoryLoginCache.new() {
    database.upkeep().run(() => run_listener(options.listen))
  }
}
