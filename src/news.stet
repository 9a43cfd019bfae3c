// What a player is still owed: whatever has happened between the View that they were last told of
// and the one that they have now. `owed` alone decides which of that goes into each message.
import ./describe { calls_for_help, calls_from_below, gauges, in_full, warning }
import ./outcomes { Event }
import ./prose
import ./senses { Sight, Tally, View }
import ./silt { Visibility }

// The messages that carry news. The map, the help and a refusal leave it for the next one.
pub type Occasion = unasked | look | quit | move(Recap)

// What a move did.
pub data Recap {
  events: List<Event>,
  // A View from the bank has no Tally, so a diver who surfaces brings their last one up with them.
  // Otherwise they would never hear of a spare that opened while the command waited its turn.
  final_tally: Tally?,
}

// Returns paragraphs.
pub fn owed(told: View, now: View, occasion: Occasion) -> List<Text> {
  // Except in a goodbye, it ends with the slate's warning whenever that's new, whatever else has
  // changed.
  claim if occasion is not :quit
      and now is :under(felt, _, _)
      and not (told is :under(old_touch, _, _) and old_touch.advice == felt.advice)
      and warning(felt.advice).last() is some(words) {
    result.last() == words
  }

  match occasion {
    :unasked => happenings(told, now) + changes(told, now, own_events: [])
    :look => happenings(told, now) + in_full(now)
    :quit => opened_spares(told, now.tally())
    :move(recap) => opened_spares(told, recap.final_tally)
      + recap.events.map(prose.of_event)
      + happenings(told, now)
      + changes(told, now, recap.events)
  }
}

// ## What no description would show

fn happenings(told: View, now: View) -> List<Text> {
  rescue(told, now) + opened_spares(told, now.tally())
}

fn rescue(told: View, now: View) -> List<Text> {
  :under(old_touch, _, old_tally) = told else return []
  :under(touch, _, tally) = now else return []

  var paragraphs = List<Text>()
  if tally.gifts_received > old_tally.gifts_received {
    paragraphs.push("Another diver shares their air with you.")
  }

  if tally.copies_seen > old_tally.copies_seen {
    paragraphs.push("They copy their way out onto your slate.")
  }

  if touch.rock != old_touch.rock { return paragraphs }
  stilled = old_touch.signals.jerks.filter(way => not touch.signals.jerks.has(way))
  paragraphs + stilled.map(way => "The line to the {way.name} goes still.")
}

// A sentence for each. Another connection may have begun a new dive since `told`.
fn opened_spares(told: View, now: Tally?) -> List<Text> {
  tally = now else return []
  already_told = match told.tally() {
    some(old_tally) if old_tally.dive_number == tally.dive_number => old_tally.spares_used
    else => 0
  }

  var paragraphs = List<Text>()
  for _ in already_told..tally.spares_used {
    paragraphs.push("You crack a spare bottle, and it hisses into your tank.")
  }

  paragraphs
}

// ## What has changed in the description

// A player who is somewhere new, or has lost or regained their sight, gets the whole description.
// Anyone else gets just the parts that have changed.
fn changes(told: View, now: View, own_events: [Event]) -> List<Text> {
  if told == now { return [] }
  if told is :ashore(had_come_back, old_exits)
      and now is :ashore(came_back, exits)
      and came_back == had_come_back {
    return not_yet_told(calls_from_below(old_exits), calls_from_below(exits))
  }

  :under(old_touch, old_sight, old_tally) = told else return in_full(now)
  :under(touch, sight, tally) = now else return in_full(now)
  if touch.rock != old_touch.rock { return in_full(now) }

  var paragraphs = List<Text>()
  if change_in_water(water(old_sight), water(sight)) is some(words) { paragraphs.push(words) }
  if (sight is none) != (old_sight is none) { return paragraphs + in_full(now) }

  if change_in_company(old_touch.companions, touch.companions) is some(words) {
    paragraphs.push(words)
  }

  paragraphs += not_yet_told(calls_for_help(old_touch.signals), calls_for_help(touch.signals))

  // Breathing moves the gauge at every tick, so that alone isn't news. A gift is, for both divers,
  // but a View can't tell air that was given from air that was breathed. So the giver's own events
  // have to say.
  has_shared =
    tally.gifts_received > old_tally.gifts_received or own_events.any(event => event is :shared(_))
  if sight is some(seen)
      and (has_shared or old_sight?.reel != seen.reel or old_touch.spares != touch.spares) {
    paragraphs += gauges(touch, seen)
  }

  if touch.advice != old_touch.advice { paragraphs += warning(touch.advice) }
  paragraphs
}

fn water(sight: Sight?) -> Visibility { sight?.visibility else :thick }

table change_in_water(was: Visibility, now: Visibility) -> Str? {
  :clear or :hazy | :thick          => "Silt rolls over you, and the cave goes out."
  :thick          | :clear or :hazy => "The silt thins, and your lamp finds the walls."
  :clear          | :hazy           => "A haze of silt drifts in."
  :hazy           | :clear          => "The water clears."
  _               | _               => none
}

fn change_in_company(was: Size, now: Size) -> Str? {
  if now > was { return "Another diver bumps in beside you." }
  if now < was { "A diver who was beside you is gone." } else { none }
}

fn not_yet_told(told: [Text], now: [Text]) -> List<Text> {
  now.filter(words => not told.has(words))
}
