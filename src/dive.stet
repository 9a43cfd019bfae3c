// One diver in the water, and what they can do there.
import ./air { Air, Pace }
import ./cave { Chamber, Direction }
import ./outcomes { Event, Refusal }

pub data Dive { at: Chamber, air: Air = Air {} }

pub type Action = swim(Direction, Pace)

// If this fails, discard what it has edited.
pub fn Dive.act(edit self, action: Action) -> List<Event> {
  match action {
    :swim(direction, pace) => @swim(direction, pace)
  }
}

fn Dive.swim(edit self, direction: Direction, pace: Pace) -> List<Event> {
  passage = @at.passage(direction) else fail Refusal.no_passage
  @air.breathe(passage.metres * pace.litres_per_metre)
  @at = passage.far_end(@at)
  [:swam(direction, passage.metres, pace)]
}
