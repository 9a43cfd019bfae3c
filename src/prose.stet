// The words for what a command did, or why it didn't.
import ./outcomes { Event, Refusal }
import ./survey { Discoveries }

pub const signalling = "You're signalling for help."

pub fn of_event(event: Event) -> Text {
  match event {
    :submerged => "You copy the survey onto your slate, and the water closes over your head."
    :swam(direction, metres, :gentle) => "You glide {metres} m {direction.name}."
    :swam(direction, metres, :fast) =>
      "You kick hard for {metres} m {direction.name}, and silt boils up around you."
    :groped => "With no line to follow, you grope along the wall and find no opening. You may have missed it. You're breathing hard."
    :tied_on => "You tie the end of your cord to the rock. It will run out as you swim."
    :paid_out => "The reel turns in your hand."
    :wound_in => "You turn back along your loose cord, winding it in."
    :tied_off(metres, false) => "You tie off {metres} m of new line, for everyone who comes later."
    :tied_off(metres, true) =>
      "You tie off {metres} m of new line, joining it to the line that's here."
    :stowed => "You cut the cord at the knot, and stow the reel."
    :attached(arrow) => "You notch an arrow for {arrow.metres} m, and clip it to the line, pointing {arrow.direction.name}."
    :left_spare => "You clip a spare bottle to the rock, for whoever needs it."
    :took_spare => "You unclip a bottle, and sling it under your arm."
    :tugged => signalling
    :shared(litres) => "You share {litres} L of your air."
    :shared_by_touch => "You share your air by touch."
    :copied_way_out => "You copy your way out onto their slate."
    :sketched(chamber) => "This place isn't on your slate. You sketch it in as the {chamber.title}."
    :surfaced(found) => "You break the surface. The air smells of grass. {of_discoveries(found)}"
  }
}

fn of_discoveries(found: Discoveries) -> Text {
  var parts: List<Text> = found.chambers.map(chamber => "the {chamber.title}")
  if found.passage_metres > 0 { parts.push("{found.passage_metres} m of passage") }
  if found.line_metres > 0 { parts.push("{found.line_metres} m of line") }
  if parts.is_empty() { return "The survey already has all that's on your slate." }
  "You add to the survey: {parts.join(", ")}."
}

pub table of_refusal(refusal: Refusal) -> Str {
  :not_diving          => "You're on dry land. Type `dive` to go in."
  :already_diving      => "You're already under water."
  :cave_is_full        => "The cave is full of divers. Wait for one to come out."
  :unknown_entrance    => "The survey shows no such way in."
  :address_is_full     => "Too many divers from your address are in the cave. Wait for one to come out."
  :no_passage          => "There's only rock that way."
  :slate_is_hidden     => "An arrow has to be true, and you can't read your slate in this silt."
  :no_line_out         => "An arrow has to be true, and you know of no tied line from here to an exit."
  :already_at_exit     => "Nobody needs an arrow here. The way out is straight up."
  :already_marked      => "The arrow that's here shows as short a way out as you know."
  :arrows_would_circle => "The arrows further along your way out lead back here, so yours would make a circle."
  :no_spare            => "You have no spare bottle."
  :tank_too_full       => "Your tank hasn't room for a whole bottle yet."
  :no_bottle_here      => "You feel all round the rock. There's no bottle."
  :harness_is_full     => "You already have a bottle under each arm."
  :already_signalling  => "You're already signalling."
  :nobody_signalling   => "Nobody beside you is signalling for help."
  :no_air_to_spare     => "You have no air to spare for them."
  :too_murky           => "You need clear water to see across a gap. You can still `tie` on and swim."
  :no_sky              => "There's rock overhead. You can only surface at an exit."
  :too_little_cord     => "Your cord comes taut short of the next rock, and you pull yourself back. To go on without a line, `cut` it."
  :already_tied        => "Your cord is already tied to this rock."
  :reel_is_stowed      => "Your reel is stowed. Use `tie` to start a line."
  :gap_too_wide        => "There isn't enough cord on your reel to cross that gap."
  :no_gap              => "A bridge needs a line at each end and none between. Use `tie` to start a new line."
}
