// The words for what a command did, or why it didn't.
import ./outcomes { Event, Refusal }

pub fn of_event(event: Event) -> Text {
  match event {
    :submerged => "You bite the mouthpiece, and the water closes over your head."
    :swam(direction, metres, :gentle) => "You glide {metres} m {direction.name}."
    :swam(direction, metres, :fast) => "You kick hard for {metres} m, {direction.name}."
    :surfaced => "You break the surface. The air smells of grass."
  }
}

pub table of_refusal(refusal: Refusal) -> Str {
  :not_diving     => "You're on dry land. Type `dive` to go in."
  :already_diving => "You're already under water."
  :no_passage     => "There's only rock that way."
  :no_sky         => "There's rock overhead. You can only surface at an exit."
}
