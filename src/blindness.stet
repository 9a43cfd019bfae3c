// Proves that a diver in thick silt learns only what is within reach. Each function here does the
// same thing in two caves that feel alike, and compares what the player is sent. Nothing calls
// them.
part of session

import ./sharing

// Each also leaves the session the same, so that nothing can come out later.
pub fn news_tells_nothing(take player: Session, a: State, b: State) -> ProofOnly<Bool>
    fails nothing {
  proved require feel_alike(a, b, player.name)
  claim result

  proof senses.thick_silt_hides_the_rest(a, b, player.name)
  var twin = copy player
  is_woken_alike = player.is_behind(a) == twin.is_behind(b)
  is_told_alike = player.news(a) == twin.news(b)
  proof_only(is_woken_alike and is_told_alike and identical(player, twin))
}

pub fn answers_tell_nothing(
  take player: Session,
  a: State,
  b: State,
  question: Question,
) -> ProofOnly<Bool> fails nothing {
  proved require feel_alike(a, b, player.name)
  claim result

  proof senses.thick_silt_hides_the_rest(a, b, player.name)
  var twin = copy player
  is_told_alike = player.answer(a, question) == twin.answer(b, question)
  proof_only(is_told_alike and identical(player, twin))
}

// ## Moves

// A move has the same Outcome in both caves, and so the same reply, even if it's refused or takes
// the diver's last breath. They then still feel alike, so the same goes for the next move.
pub proof fn moves_tell_nothing(a: State, b: State, name: Str, move: Move, is_lucky: Bool) {
  require feel_alike(a, b, name), identical(a.divers.row(name), b.divers.row(name))

  claim if try_move(a, name, move, is_lucky) returns in_a
      and try_move(b, name, move, is_lucky) returns in_b
      and stays_blind(a, b, name, move, is_lucky, in_a, in_b) {
    read_alike(in_a.outcome, in_b.outcome) and stay_alike(a, b, name, in_a.state, in_b.state)
  }

  if move is :act(action) { acts_tell_nothing(a, b, name, action, is_lucky) }
  if move is :share { sharing_tells_nothing(a, b, name, is_lucky) }
}

// A diver who is lost is ashore, and hears of signals as everyone there does.
spec fn read_alike(in_a: Outcome, in_b: Outcome) -> Bool {
  if in_a is :played(recap, :ashore(came_back, _)) {
    return in_b is :played(twin_recap, :ashore(twin_came_back, _))
      and identical(recap, twin_recap)
      and came_back == twin_came_back
  }

  identical(in_a, in_b)
}

proof fn sharing_tells_nothing(a: State, b: State, name: Str, is_lucky: Bool) {
  require feel_alike(a, b, name)

  claim if try_move(a, name, :share, is_lucky) returns in_a
      and try_move(b, name, :share, is_lucky) returns in_b
      and stays_blind(a, b, name, :share, is_lucky, in_a, in_b) {
    identical(in_a.outcome, in_b.outcome) and stay_alike(a, b, name, in_a.state, in_b.state)
  }

  if a.dives.row(name) is some(dive)
      and b.dives.row(name) is some(twin)
      and try_move(a, name, :share, is_lucky) returns in_a
      and try_move(b, name, :share, is_lucky) returns in_b
      and stays_blind(a, b, name, :share, is_lucky, in_a, in_b) {
    move_follows_share(a, name, is_lucky)
    move_follows_share(b, name, is_lucky)
    sharing.shares_go_alike(a, b, name, dive, twin)
    if in_a.outcome is :played(_, _) {
      prove feel_alike(in_a.state, in_b.state, name)
      senses.thick_silt_hides_the_rest(in_a.state, in_b.state, name)
    }
  }
}

proof fn move_follows_share(state: State, name: Str, is_lucky: Bool) {
  claim if try_move(state, name, :share, is_lucky) returns played {
    sharing.try_share(state, name) returns _
      and follows_share(state, sharing.try_share(state, name), played)
  }
}

spec fn follows_share(state: State, trial: sharing.ShareTrial, played: MoveTrial) -> Bool {
  after = played.state
  match played.outcome {
    :refused(refusal) => trial.refusal == refusal and identical(after, state)
    :played(recap, _) => trial.refusal is none
      and identical(recap, Recap { events: trial.events, final_tally: none })
      and identical(after.dives, trial.state.dives)
      and identical(after.world.silt, state.world.silt)
      and every rock: Chamber { have_same_things(after.world, state.world, rock) }
  }
}

proof fn acts_tell_nothing(a: State, b: State, name: Str, action: Action, is_lucky: Bool) {
  require feel_alike(a, b, name), identical(a.divers.row(name), b.divers.row(name))

  claim if try_move(a, name, :act(action), is_lucky) returns in_a
      and try_move(b, name, :act(action), is_lucky) returns in_b
      and stays_blind(a, b, name, :act(action), is_lucky, in_a, in_b) {
    read_alike(in_a.outcome, in_b.outcome) and stay_alike(a, b, name, in_a.state, in_b.state)
  }

  if a.dives.row(name) is some(dive)
      and b.dives.row(name) is some(twin)
      and try_move(a, name, :act(action), is_lucky) returns in_a
      and try_move(b, name, :act(action), is_lucky) returns in_b
      and stays_blind(a, b, name, :act(action), is_lucky, in_a, in_b) {
    actions_go_alike(dive, twin, a.world, b.world, action, is_lucky)
    move_follows_action(a, name, dive, action, is_lucky)
    move_follows_action(b, name, twin, action, is_lucky)
    if in_a.state.dives.row(name) is some(now) and in_a.outcome is :played(_, _) {
      prove in_b.state.dives.row(name) is some(twin_now) and differ_only_in_slate(now, twin_now)

      prove are_thick(in_a.state.world, in_b.state.world, now.at)
      prove have_same_things(in_a.state.world, in_b.state.world, now.at)
      prove have_same_divers(in_a.state, in_b.state, now.at)
      prove jerk_alike(in_a.state, in_b.state, now.at)
      prove in_b.state.dives.row(name) is some(twin_now) and buzz_alike(now, twin_now)
      prove if identical(dive, twin) {
        identical(in_a.state.dives.row(name), in_b.state.dives.row(name))
      }

      // The caves still feel alike, so the view that ends the reply is the same.
      prove feel_alike(in_a.state, in_b.state, name)
      senses.thick_silt_hides_the_rest(in_a.state, in_b.state, name)
    }
  }
}

// Unless the dive is over, the caves still feel alike, and slates that were the same still are.
spec fn stay_alike(a: State, b: State, name: Str, next_a: State, next_b: State) -> Bool {
  if next_a.dives.row(name) is none { return true }
  feel_alike(next_a, next_b, name)
    and if identical(a.dives.row(name), b.dives.row(name)) {
      identical(next_a.dives.row(name), next_b.dives.row(name))
    }
}

proof fn move_follows_action(state: State, name: Str, dive: Dive, action: Action, is_lucky: Bool) {
  require identical(state.dives.row(name), some(dive))

  claim if try_move(state, name, :act(action), is_lucky) returns played {
    dive.try_action(state.world, action, is_lucky) returns _
      and follows_action(state, name, dive.try_action(state.world, action, is_lucky), played)
  }
}

spec fn follows_action(state: State, name: Str, trial: ActionTrial, played: MoveTrial) -> Bool {
  after = played.state
  match played.outcome {
    :refused(refusal) => trial.refusal == refusal and identical(after, state)
    :played(recap, view) => trial.refusal is none
      and identical(recap, Recap { events: trial.events, final_tally: none })
      and identical(after.world.silt, trial.world.silt)
      and after.dives.differs_only_at(state.dives, name)
      and if trial.dive.air.is_gone() {
        after.dives.row(name) is none
          and view is :ashore(came_back, _)
          and state.divers.row(name)?.came_back == came_back
      } else {
        identical(after.dives.row(name), some(trial.dive))
          and every rock: Chamber { have_same_things(after.world, trial.world, rock) }
      }
  }
}

// How a move turns out, for claims, as an ActionTrial is for an action.
data MoveTrial { outcome: Outcome, state: State }

// Plays a move as the store would, keeping nothing if it's refused.
fn try_move(state: State, name: Str, move: Move, is_lucky: Bool) -> MoveTrial {
  var draft = copy state
  outcome = play(edit draft, name, move, is_lucky) catch refusal {
    return MoveTrial { outcome: :refused(refusal), state: copy state }
  }

  MoveTrial { outcome, state: draft }
}

// A diver can only learn more by surfacing, by getting to another rock where the water isn't thick
// or there's something different to feel, or from the buzz of slates that differed to begin with,
// or from a line in their hand that now jerks in only one cave.
spec fn stays_blind(
  a: State,
  b: State,
  name: Str,
  move: Move,
  is_lucky: Bool,
  in_a: MoveTrial,
  in_b: MoveTrial,
) -> Bool {
  if in_a.outcome is :refused(_) { return true }
  if in_a.state.dives.row(name) is some(now) and not jerk_alike(in_a.state, in_b.state, now.at) {
    return false
  }

  if move is :share
      and in_a.state.dives.row(name) is some(giver)
      and in_b.state.dives.row(name) is some(twin_giver) {
    return identical(a.dives.row(name), b.dives.row(name)) or buzz_alike(giver, twin_giver)
  }

  :act(action) = move else return move is not :surface
  dive = a.dives.row(name) else return false
  twin = b.dives.row(name) else return false
  moved = dive.try_action(a.world, action, is_lucky).dive
  twin_moved = twin.try_action(b.world, action, is_lucky).dive
  if not (identical(dive, twin) or buzz_alike(moved, twin_moved)) { return false }

  rock = moved.at
  rock == dive.at
    or (are_thick(in_a.state.world, in_b.state.world, rock)
      and have_same_things(a.world, b.world, rock)
      and have_same_divers(a, b, rock))
}

spec fn start_alike(dive: Dive, twin: Dive, a: World, b: World) -> Bool {
  differ_only_in_slate(dive, twin) and are_thick(a, b, dive.at) and have_same_things(a, b, dive.at)
}

spec fn went_alike(
  dive: Dive,
  twin: Dive,
  a: World,
  b: World,
  in_a: ActionTrial,
  in_b: ActionTrial,
) -> Bool {
  rock = in_a.dive.at
  in_a.refusal == in_b.refusal
    and if in_a.refusal is none {
      in_b.dive.at == rock
        and are_thick(in_a.world, in_b.world, dive.at)
        and (if have_same_things(a, b, rock) { have_same_things(in_a.world, in_b.world, rock) })
        and if are_thick(in_a.world, in_b.world, rock) {
          identical(in_a.events, in_b.events)
            and differ_only_in_slate(in_a.dive, in_b.dive)
            and (if identical(dive, twin) { identical(in_a.dive, in_b.dive) })
        }
    }
}

proof fn actions_go_alike(
  dive: Dive,
  twin: Dive,
  a: World,
  b: World,
  action: Action,
  is_lucky: Bool,
) {
  require start_alike(dive, twin, a, b)
  claim if dive.try_action(a, action, is_lucky) returns in_a
      and twin.try_action(b, action, is_lucky) returns in_b {
    went_alike(dive, twin, a, b, in_a, in_b)
  }

  match action {
    :swim(_, _) => swims_go_alike(dive, twin, a, b, action, is_lucky)
    :tie | :cut | :bridge(_) => knots_go_alike(dive, twin, a, b, action, is_lucky)
    :attach_arrow | :leave_spare | :take_spare | :refill | :tug =>
      the_rest_go_alike(dive, twin, a, b, action, is_lucky)
  }
}

proof fn swims_go_alike(
  dive: Dive,
  twin: Dive,
  a: World,
  b: World,
  action: Action,
  is_lucky: Bool,
) {
  require start_alike(dive, twin, a, b), action is :swim(_, _)
  claim if dive.try_action(a, action, is_lucky) returns in_a
      and twin.try_action(b, action, is_lucky) returns in_b {
    went_alike(dive, twin, a, b, in_a, in_b)
  }

  prove a.has_line_at(dive.at) == b.has_line_at(dive.at)
}

proof fn knots_go_alike(
  dive: Dive,
  twin: Dive,
  a: World,
  b: World,
  action: Action,
  is_lucky: Bool,
) {
  require start_alike(dive, twin, a, b), action is :tie | :cut | :bridge(_)
  claim if dive.try_action(a, action, is_lucky) returns in_a
      and twin.try_action(b, action, is_lucky) returns in_b {
    went_alike(dive, twin, a, b, in_a, in_b)
  }

  prove a.has_line_at(dive.at) == b.has_line_at(dive.at)
}

proof fn the_rest_go_alike(
  dive: Dive,
  twin: Dive,
  a: World,
  b: World,
  action: Action,
  is_lucky: Bool,
) {
  require start_alike(dive, twin, a, b),
    action is :attach_arrow | :leave_spare | :take_spare | :refill | :tug
  claim if dive.try_action(a, action, is_lucky) returns in_a
      and twin.try_action(b, action, is_lucky) returns in_b {
    went_alike(dive, twin, a, b, in_a, in_b)
  }
}
