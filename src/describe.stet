// The words for a View, as paragraphs.
import ./scenery
import ./senses { Opening, View }

const lost = "Your air ran out, and what was on your slate never reached the survey. The cave keeps what you tied in it. Type `dive` to begin again."

pub fn in_full(view: View) -> List<Text> {
  match view {
    :ashore(true) => ["You're on the bank, with a full tank beside you. Type `dive`, or `help`."]
    :ashore(false) => [lost]
    :seen(sight) => {
      var lines: List<Text> = ["== The {sight.chamber.title} ==", scenery.sight(sight.chamber)]
      lines += sight.openings.map(of_opening)
      if sight.chamber.is_exit() { lines.push("There's sky above you, so you can `surface`.") }
      lines.push("[air {sight.tank} L]")
      lines
    }
  }
}

// What's worth telling a diver who was last told about `before`.
pub fn changes(before: View, now: View) -> List<Text> {
  if before == now { [] } else { in_full(now) }
}

fn of_opening(opening: Opening) -> Text {
  kind = if opening.is_tight { "a squeeze" } else { "a passage" }
  "- {opening.direction.name}: {kind} of {opening.metres} m"
}
