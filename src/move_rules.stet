// The terms that the claims on `play` are written in.
part of game

// ## Any move

// Sharing teaches only lines that are on the giver's slate, and any other move only by touch.
spec fn teaches_fairly(before: State, after: State, name: Str, move: Move) -> Bool {
  if move is :share {
    all_learning_is_from(name, before, after)
  } else {
    all_learning_is_by_touch(before, after)
  }
}

// If the move has ended the dive, the cave keeps all that the reel gave up. That includes any that
// ran out during the action that took the diver's last breath.
spec fn loses_no_cord(before: State, after: State, name: Str, move: Move, is_lucky: Bool) -> Bool {
  if before.dives.row(name) is some(dive) and after.dives.row(name) is none {
    if move is :act(action) {
      has_left_its_cord(dive.try_action(before.world, action, is_lucky).dive, after)
    } else {
      has_left_its_cord(dive, after)
    }
  }
}

// ## Diving

// A dive can begin at any exit on the survey, if both the cave and its address have room.
spec fn may_dive(state: State, name: Str, entrance: Chamber, sender: Address) -> Bool {
  state.dives.row(name) is none
    and state.dives.size() < 500
    and state.places_held_by(sender).size() < 50
    and entrance.is_exit()
    and state.survey.chart.chambers.has(entrance)
}

// The dive counts against its sender. Its slate is the survey, so nothing is left over from a dive
// that was lost.
spec fn has_dived(before: State, after: State, name: Str, sender: Address) -> Bool {
  after.dives.row(name) is some(dive)
    and dive.address == sender
    and identical(dive.slate, before.survey.chart)
}

// ## Sharing

// It loses no air, takes nothing off a slate, and raises no silt.
spec fn is_harmless_share(before: State, after: State, giver: Str) -> Bool {
  sharing.does_no_harm(before, after, giver)
    and sharing.spoils_no_slate(before, after)
    and identical(after.world.silt, before.world.silt)
}
