// The words for a View, as paragraphs. news.stet has those for what has changed between two.
import ./cave { Chamber }
import ./cord { Reel }
import ./prose
import ./scenery
import ./senses { Opening, Sight, Touch, View }
import ./signals { Signals }
import ./slate { Advice }
import ./state { Diver }
import ./survey { Survey }

const on_the_bank = "You're on the bank, with a full tank beside you. Type `dive`, or `help`."
const lost = "Your air ran out, and what was on your slate never reached the survey. The cave keeps what you tied in it. Type `dive` to begin again."

pub fn in_full(view: View) -> List<Text> {
  match view {
    :ashore(true, exits) => [on_the_bank] + calls_from_below(exits)
    :ashore(false, exits) => [lost] + calls_from_below(exits)
    :under(touch, none, _) => by_touch(touch) + warning(touch.advice)
    :under(touch, some(sight), _) =>
      by_sight(touch, sight) + gauges(touch, sight) + warning(touch.advice)
  }
}

fn by_touch(touch: Touch) -> List<Text> {
  var paragraphs: List<Text> = [
    "== Thick silt ==",
    "Your lamp is a brown smear, and you can't read your gauge. Your hand finds {scenery.touch(touch.rock)}.",
  ]
  paragraphs += touch.lines.map(direction => "- A line runs {direction.name}.")
  if touch.own_cord is some(direction) {
    paragraphs.push("- Your loose cord trails {direction.name}.")
  } else if touch.lines.is_empty() {
    paragraphs.push("You sweep your arm in a circle. There's no line.")
  }

  if touch.has_lamp {
    paragraphs.push("Your fingers close on a lamp. It isn't yours, and it's cold.")
  }

  paragraphs + at_hand(touch)
}

fn by_sight(touch: Touch, sight: Sight) -> List<Text> {
  haze = if sight.visibility is :hazy { ", through a haze" } else { "" }
  var paragraphs: List<Text> = ["== The {touch.rock.title}{haze} ==", scenery.sight(touch.rock)]
  if sight.name_on_lamp is some(name) {
    paragraphs.push("A dead lamp lies by the rock. It was {name}'s.")
  }

  paragraphs + sight.openings.map(of_opening) + at_hand(touch)
}

// These are worded to suit both eyes and hands.
fn at_hand(touch: Touch) -> List<Text> {
  var paragraphs = List<Text>()
  if touch.arrow is some(arrow) {
    paragraphs.push(
      "An arrow on the line points {arrow.direction.name}, notched for {arrow.metres} m."
    )
  }

  if touch.bottles > 0 {
    paragraphs.push(
      "Spare air is clipped to the rock: {touch.bottles.with_noun("bottle", "bottles")}."
    )
  }

  if touch.companions > 0 {
    paragraphs.push(
      "You share the rock with {touch.companions.with_noun("other diver", "other divers")}."
    )
  }

  if touch.rock.is_exit() {
    paragraphs.push("There's no roof here, so you can `surface`.")
  }

  if touch.signals.is_own { paragraphs.push(prose.signalling) }
  paragraphs + calls_for_help(touch.signals)
}

pub fn calls_for_help(felt: Signals) -> List<Text> {
  var paragraphs = List<Text>()
  if felt.is_beside {
    paragraphs.push("A diver beside you is signalling for help.")
  }

  paragraphs
    + felt.jerks.map(way => "The line to the {way.name} jerks in your hand. Someone needs help.")
}

pub fn calls_from_below(exits: [Chamber]) -> List<Text> {
  exits.map(exit => "Someone below the {exit.title} is signalling for help.")
}

fn of_opening(opening: Opening) -> Text {
  var text =
    "- {opening.direction.name}: {if opening.is_tight { "a squeeze" } else { "a passage" }}"
  if opening.far_end is some(far_end) { text.add(" of {far_end.metres} m") }
  text.add(opening.leads_to.map(chamber => " to the {chamber.title}") else " into the unknown")
  text.add(match (opening.has_own_cord, opening.line_laid_by) {
    (false, none) if opening.far_end?.is_across_gap == true => ", with a gap to `bridge`"
    (false, none) => ", with no line"
    (false, some(name)) => ", with {name}'s line"
    (true, none) => ", with your loose cord"
    (true, some(name)) => ", with your loose cord beside {name}'s line"
  })

  if opening.far_end?.is_silty == true { text.add(" (silty)") }
  text
}

fn of_reel(reel: Reel) -> Text {
  loose = if reel.is_running { ", {reel.loose_metres()} running" } else { "" }
  "cord {reel.left} m left, {reel.tied} tied{loose}"
}

pub fn gauges(touch: Touch, sight: Sight) -> List<Text> {
  var paragraphs: List<Text> = [
    "[air {sight.tank} L + {touch.spares} spare | {of_reel(sight.reel)}]",
  ]
  if sight.way_out is some(way) and way.first_step is some(direction) {
    turn_at = slate.turnaround_litres(way.metres)
    paragraphs.push(
      "[slate: {way.metres} m of line to an exit, going {direction.name} | turn back at {turn_at} L]"
    )
  }

  paragraphs
}

pub fn warning(advice: Advice) -> List<Text> {
  claim result.size == if advice is :go_on { 0 } else { 1 }

  match advice {
    :go_on => []
    :turn_back => ["Your slate buzzes against your wrist: TURN BACK."]
    :short_of_air => [
      "Your slate buzzes on and on: TURN BACK. Your tank won't last a gentle swim out.",
    ]
    :off_the_line => ["Your slate ticks: NO LINE OUT that it knows of. It can't say when to turn."]
  }
}

pub fn credits(shared: Survey, reader: Diver) -> List<Text> {
  var paragraphs: List<Text> = [
    "The survey has {shared.chart.chambers.size} of Hollowmere's {Chamber.all.size} chambers, and {survey.total_metres(shared.chart.lines)} m of line.",
  ]
  for finder, finds in shared.finders.entry_list().group_by(find => find.value) {
    paragraphs.push("- {finder} found the {finds.map(find => find.key.title).join(", ")}.")
  }

  paragraphs.push(
    "You've come back from {reader.returns} of {reader.dives.with_noun("dive", "dives")}."
  )
  paragraphs
}
