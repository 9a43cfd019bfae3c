// How a command can turn out. prose.stet has the words for each.
import ./air { Pace }
import ./cave { Chamber, Direction }
import ./survey { Discoveries }
import ./world { Arrow }

pub type Event =
  | submerged
  | swam(direction: Direction, metres: Size, pace: Pace)
  | groped
  | tied_on
  | paid_out
  | wound_in
  | tied_off(metres: Size, meets_line: Bool)
  | stowed
  | attached(Arrow)
  | left_spare
  | took_spare
  | tugged
  | shared(litres: Size)
  | shared_by_touch
  | copied_way_out
  | sketched(Chamber)
  | surfaced(Discoveries)

// A command that's refused changes nothing.
pub type Refusal =
  | not_diving
  | already_diving
  | cave_is_full
  | unknown_entrance
  | address_is_full
  | no_passage
  | no_sky
  | too_little_cord
  | already_tied
  | reel_is_stowed
  | no_gap
  | gap_too_wide
  | too_murky
  | slate_is_hidden
  | no_line_out
  | already_at_exit
  | already_marked
  | arrows_would_circle
  | no_spare
  | tank_too_full
  | no_bottle_here
  | harness_is_full
  | already_signalling
  | nobody_signalling
  | no_air_to_spare
