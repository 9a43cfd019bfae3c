// The words for a View, as paragraphs.
import ./cave { Chamber }
import ./cord { Reel }
import ./scenery
import ./senses { Opening, View }
import ./slate { Advice, Reading }
import ./state { Diver }
import ./survey { Survey }

const lost = "Your air ran out, and what was on your slate never reached the survey. The cave keeps what you tied in it. Type `dive` to begin again."

pub fn in_full(view: View) -> List<Text> {
  match view {
    :ashore(true) => ["You're on the bank, with a full tank beside you. Type `dive`, or `help`."]
    :ashore(false) => [lost]
    :seen(sight) => {
      var lines: List<Text> = ["== The {sight.chamber.title} ==", scenery.sight(sight.chamber)]
      lines += sight.openings.map(of_opening)
      if sight.chamber.is_exit() { lines.push("There's sky above you, so you can `surface`.") }
      lines.push("[air {sight.tank} L | {of_reel(sight.reel)}]")
      lines + of_reading(sight.reading)
    }
  }
}

// What's worth telling a diver who was last told about `before`.
pub fn changes(before: View, now: View) -> List<Text> {
  if before == now { [] } else { in_full(now) }
}

fn of_opening(opening: Opening) -> Text {
  kind = if opening.is_tight { "a squeeze" } else { "a passage" }
  rigging: Text = match opening.rigging {
    :bare => "no line"
    :gap => "a gap between lines"
    :own_cord => "your loose cord"
    :line(laid_by) => "{laid_by}'s line"
  }

  destination: Text =
    opening.leads_to.map(chamber => "to the {chamber.title}") else "into the unknown"
  "- {opening.direction.name}: {kind} of {opening.metres} m {destination}, with {rigging}"
}

fn of_reel(reel: Reel) -> Text {
  loose = if reel.is_running { ", {reel.loose_metres()} running" } else { "" }
  "cord {reel.left} m left, {reel.tied} tied{loose}"
}

fn of_reading(reading: Reading) -> List<Text> {
  var lines = List<Text>()
  if reading.way_out is some(way) and way.first_step is some(direction) {
    turn_at = slate.turnaround_litres(way.metres)
    lines.push(
      "[slate: {way.metres} m of line to an exit, going {direction.name} | turn back at {turn_at} L]"
    )
  }

  if warning(reading.advice) is some(words) { lines.push(words) }
  lines
}

table warning(advice: Advice) -> Str? {
  :go_on        => none
  :turn_back    => "Your slate buzzes against your wrist: TURN BACK."
  :short_of_air => "Your slate buzzes without a pause: TURN BACK. Your tank won't last a gentle swim out."
  :off_the_line => "Your slate ticks: NO LINE OUT that it knows of, so it can't tell you when to turn back."
}

pub fn credits(shared: Survey, reader: Diver) -> List<Text> {
  var lines: List<Text> = [
    "The survey has {shared.chart.chambers.size} of Hollowmere's {Chamber.all.size} chambers, and {survey.total_metres(shared.chart.lines)} m of line.",
  ]
  for finder, finds in shared.finders.entry_list().group_by(find => find.value) {
    lines.push("- {finder} found the {finds.map(find => find.key.title).join(", ")}.")
  }

  lines.push("You've come back from {reader.returns} of {reader.dives.with_noun("dive", "dives")}.")
  lines
}
