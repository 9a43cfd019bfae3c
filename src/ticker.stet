// Moves the cave's time on, whether or not anyone types.
import tasks
import server/rules
import ./game
import ./state { database }

pub fn run() {
  while tasks.sleep(game.tick_length) is :woke {
    if game.is_at_rest(database.state()) { continue }

    // A tick that can't be saved isn't made up later, so nobody drowns because of the disk.
    database.change(rules.no_caller(), (state, _) => game.tick(edit state)) catch e {
      Log.line("can't save a tick: {e}")
    }
  }
}
