// Proves that a diver in thick silt learns only what is within reach: in any two caves that feel
// alike to them, they're told the same. It first says what "alike" means, then what's proved, and
// last come the lemmas that the proof about moves needs. The server runs none of it.
part of session

import ./cave { Passage }
import ./dive { Action, ActionTrial, Dive }
import ./sharing { ShareTrial }
import ./signals
import ./world { World }

// ## Caves that feel alike

// This diver is in thick silt in both caves, has the same things and divers within reach, and feels
// the same buzz and jerks. Anything else may differ: the rest of the cave, the survey, what's
// written on the diver's own slate, and all else about the other divers.
spec fn feel_alike(a: State, b: State, name: Str) -> Bool {
  dive = a.dives.row(name) else return false
  twin = b.dives.row(name) else return false
  differ_only_in_slate(dive, twin)
    and buzz_alike(dive, twin)
    and are_thick(a.world, b.world, dive.at)
    and have_same_things(a.world, b.world, dive.at)
    and have_same_divers(a, b, dive.at)
    and jerk_alike(a, b, dive.at)
}

// Two caves have the same things within reach of one rock. That leaves out who laid a line, where
// it goes next, and whose lamp it is.
spec fn have_same_things(a: World, b: World, rock: Chamber) -> Bool {
  (every passage: Passage {
    if passage.touches(rock) { a.has_line_in(passage) == b.has_line_in(passage) }
  })
    and a.arrows.get(rock) == b.arrows.get(rock)
    and (a.bottles.get(rock) else 0) == (b.bottles.get(rock) else 0)
    and a.lamps.has(rock) == b.lamps.has(rock)
}

// The same divers are at this rock, and the same ones are signalling, with the same tanks.
spec fn have_same_divers(a: State, b: State, rock: Chamber) -> Bool {
  every name: Text {
    (a.dives.row(name)?.at == rock) == (b.dives.row(name)?.at == rock)
      and a.is_signalling_at(name, rock) == b.is_signalling_at(name, rock)
      and if a.is_signalling_at(name, rock) {
        a.dives.row(name)?.air.tank == b.dives.row(name)?.air.tank
      }
  }
}

spec fn jerk_alike(a: State, b: State, rock: Chamber) -> Bool {
  identical(signals.jerks_at(a, rock), signals.jerks_at(b, rock))
}

spec fn are_thick(a: World, b: World, rock: Chamber) -> Bool {
  a.silt.level(rock) >= 300 and b.silt.level(rock) >= 300
}

spec fn differ_only_in_slate(dive: Dive, twin: Dive) -> Bool {
  identical(twin, Dive { ..dive, slate: twin.slate })
}

spec fn buzz_alike(dive: Dive, twin: Dive) -> Bool {
  identical(dive, twin) or dive.reading().advice == twin.reading().advice
}

// ## Views, news and answers

// All that a blind diver is told is written from this View.
pub proof fn thick_silt_hides_the_rest(a: State, b: State, name: Str) {
  require feel_alike(a, b, name)

  claim if senses.perceive(a, name) returns in_a and senses.perceive(b, name) returns in_b {
    in_a is :under(_, none, _) and identical(in_a, in_b)
  }

  if a.dives.row(name) is some(dive)
      and senses.perceive(a, name) returns in_a
      and senses.perceive(b, name) returns in_b
      and in_a is :under(touch, _, _)
      and in_b is :under(twin_touch, _, _) {
    counts_agree(a, b, dive.at)
    signal_counts_agree(a, b, dive.at)
    prove identical(touch.signals.jerks, twin_touch.signals.jerks)
    prove identical(touch.signals, twin_touch.signals)
    prove identical(touch.lines, twin_touch.lines)
    prove touch.advice == twin_touch.advice
    prove touch.own_cord == twin_touch.own_cord
    prove touch.companions == twin_touch.companions
    prove identical(touch, twin_touch)
    prove in_a is :under(_, none, _) and in_b is :under(_, none, _)
  }
}

proof fn counts_agree(a: State, b: State, rock: Chamber) {
  require have_same_divers(a, b, rock)
  claim a.divers_at(rock) == b.divers_at(rock)

  in_a = a.dives.rows_with(it => it.chamber, Int(rock))
  in_b = b.dives.rows_with(it => it.chamber, Int(rock))
  prove every name: Text { in_a.has(name) == (a.dives.row(name)?.at == rock) }
  pigeonhole(in_a.keys(), name => name, in_b.keys())
  pigeonhole(in_b.keys(), name => name, in_a.keys())
}

proof fn signal_counts_agree(a: State, b: State, rock: Chamber) {
  require have_same_divers(a, b, rock)
  claim a.signals_at(rock) == b.signals_at(rock)

  in_a = a.dives.rows_with(it => it.signal, Int(rock))
  in_b = b.dives.rows_with(it => it.signal, Int(rock))
  prove every name: Text { in_a.has(name) == a.is_signalling_at(name, rock) }
  prove every name: Text { in_b.has(name) == b.is_signalling_at(name, rock) }
  pigeonhole(in_a.keys(), name => name, in_b.keys())
  pigeonhole(in_b.keys(), name => name, in_a.keys())
}

// These two functions do the same thing in both caves, and compare what the player is sent. Each
// also leaves the session the same, so that nothing can come out later. They aren't `proof fn`s,
// since they edit a Session, but nothing calls them.
pub fn news_tells_nothing(take player: Session, a: State, b: State) -> ProofOnly<Bool>
    fails nothing {
  proved require feel_alike(a, b, player.name)
  claim result

  proof thick_silt_hides_the_rest(a, b, player.name)
  var twin = copy player
  is_woken_alike = player.is_behind(a) == twin.is_behind(b)
  is_told_alike = player.news(a) == twin.news(b)
  proof_only(is_woken_alike and is_told_alike and identical(player, twin))
}

pub fn answers_tell_nothing(
  take player: Session,
  a: State,
  b: State,
  question: Question,
) -> ProofOnly<Bool> fails nothing {
  proved require feel_alike(a, b, player.name)
  claim result

  proof thick_silt_hides_the_rest(a, b, player.name)
  var twin = copy player
  is_told_alike = player.answer(a, question) == twin.answer(b, question)
  proof_only(is_told_alike and identical(player, twin))
}

// ## Moves

// A move has the same Outcome in both caves, and so the same reply, even if it's refused or takes
// the diver's last breath. They then still feel alike, so the same goes for the next move.
pub proof fn moves_tell_nothing(a: State, b: State, name: Str, move: Move, is_lucky: Bool) {
  require feel_alike(a, b, name), identical(a.divers.row(name), b.divers.row(name))

  claim if try_move(a, name, move, is_lucky) returns in_a
      and try_move(b, name, move, is_lucky) returns in_b
      and stays_blind(a, b, name, move, is_lucky, in_a, in_b) {
    read_alike(in_a.outcome, in_b.outcome) and stay_alike(a, b, name, in_a.state, in_b.state)
  }

  if move is :act(action) { acts_tell_nothing(a, b, name, action, is_lucky) }
  if move is :share { sharing_tells_nothing(a, b, name, is_lucky) }
}

// How a move turns out, for claims, as an ActionTrial is for an action.
data MoveTrial { outcome: Outcome, state: State }

// Plays a move as the store would, keeping nothing if it's refused.
fn try_move(state: State, name: Str, move: Move, is_lucky: Bool) -> MoveTrial {
  var draft = copy state
  outcome = play(edit draft, name, move, is_lucky) catch refusal {
    return MoveTrial { outcome: :refused(refusal), state: copy state }
  }

  MoveTrial { outcome, state: draft }
}

// A diver can only learn more by surfacing, by getting to another rock where the water isn't thick
// or there's something different to feel, or from the buzz of slates that differed to begin with,
// or from a line in their hand that now jerks in only one cave.
spec fn stays_blind(
  a: State,
  b: State,
  name: Str,
  move: Move,
  is_lucky: Bool,
  in_a: MoveTrial,
  in_b: MoveTrial,
) -> Bool {
  if in_a.outcome is :refused(_) { return true }
  if in_a.state.dives.row(name) is some(now) and not jerk_alike(in_a.state, in_b.state, now.at) {
    return false
  }

  if move is :share
      and in_a.state.dives.row(name) is some(giver)
      and in_b.state.dives.row(name) is some(twin_giver) {
    return identical(a.dives.row(name), b.dives.row(name)) or buzz_alike(giver, twin_giver)
  }

  :act(action) = move else return move is not :surface
  dive = a.dives.row(name) else return false
  twin = b.dives.row(name) else return false
  moved = dive.try_action(a.world, action, is_lucky).dive
  twin_moved = twin.try_action(b.world, action, is_lucky).dive
  if not (identical(dive, twin) or buzz_alike(moved, twin_moved)) { return false }

  rock = moved.at
  rock == dive.at
    or (are_thick(in_a.state.world, in_b.state.world, rock)
      and have_same_things(a.world, b.world, rock)
      and have_same_divers(a, b, rock))
}

// A diver who is lost is ashore, and hears of signals as everyone there does.
spec fn read_alike(in_a: Outcome, in_b: Outcome) -> Bool {
  if in_a is :played(recap, :ashore(came_back, _)) {
    return in_b is :played(twin_recap, :ashore(twin_came_back, _))
      and identical(recap, twin_recap)
      and came_back == twin_came_back
  }

  identical(in_a, in_b)
}

// Unless the dive is over, the caves still feel alike, and slates that were the same still are.
spec fn stay_alike(a: State, b: State, name: Str, next_a: State, next_b: State) -> Bool {
  if next_a.dives.row(name) is none { return true }
  feel_alike(next_a, next_b, name)
    and if identical(a.dives.row(name), b.dives.row(name)) {
      identical(next_a.dives.row(name), next_b.dives.row(name))
    }
}

// ## Lemmas about sharing

proof fn sharing_tells_nothing(a: State, b: State, name: Str, is_lucky: Bool) {
  require feel_alike(a, b, name)

  claim if try_move(a, name, :share, is_lucky) returns in_a
      and try_move(b, name, :share, is_lucky) returns in_b
      and stays_blind(a, b, name, :share, is_lucky, in_a, in_b) {
    identical(in_a.outcome, in_b.outcome) and stay_alike(a, b, name, in_a.state, in_b.state)
  }

  if a.dives.row(name) is some(dive)
      and b.dives.row(name) is some(twin)
      and try_move(a, name, :share, is_lucky) returns in_a
      and try_move(b, name, :share, is_lucky) returns in_b
      and stays_blind(a, b, name, :share, is_lucky, in_a, in_b) {
    move_follows_share(a, name, is_lucky)
    move_follows_share(b, name, is_lucky)
    shares_go_alike(a, b, name, dive, twin)
    if in_a.outcome is :played(_, _) {
      prove feel_alike(in_a.state, in_b.state, name)
      thick_silt_hides_the_rest(in_a.state, in_b.state, name)
    }
  }
}

proof fn move_follows_share(state: State, name: Str, is_lucky: Bool) {
  claim if try_move(state, name, :share, is_lucky) returns played {
    sharing.try_share(state, name) returns _
      and follows_share(state, sharing.try_share(state, name), played)
  }
}

spec fn follows_share(state: State, trial: ShareTrial, played: MoveTrial) -> Bool {
  after = played.state
  match played.outcome {
    :refused(refusal) => trial.refusal == refusal and identical(after, state)
    :played(recap, _) => trial.refusal is none
      and identical(recap, Recap { events: trial.events, final_tally: none })
      and identical(after.dives, trial.state.dives)
      and identical(after.world.silt, state.world.silt)
      and every rock: Chamber { have_same_things(after.world, state.world, rock) }
  }
}

// A gift by touch goes by nothing but the signals and tanks at the giver's rock.
proof fn shares_go_alike(a: State, b: State, name: Str, dive: Dive, twin: Dive) {
  require identical(a.dives.row(name), some(dive)), identical(b.dives.row(name), some(twin))
  require differ_only_in_slate(dive, twin), are_thick(a.world, b.world, dive.at)
  require have_same_divers(a, b, dive.at)

  claim if sharing.try_share(a, name) returns in_a and sharing.try_share(b, name) returns in_b {
    in_a.refusal == in_b.refusal
      and identical(in_a.events, in_b.events)
      and have_same_divers(in_a.state, in_b.state, dive.at)
      and in_a.state.dives.row(name) is some(now)
      and identical(now, Dive { ..dive, air: now.air })
      and identical(in_b.state.dives.row(name), some(Dive { ..twin, air: now.air }))
  }

  prove a.has_signaller_beside(name, dive.at) == b.has_signaller_beside(name, dive.at)
  prove every other: Text {
    sharing.is_neediest(a, dive.at, name, other) == sharing.is_neediest(b, dive.at, name, other)
  }
}

// ## Lemmas about actions

proof fn acts_tell_nothing(a: State, b: State, name: Str, action: Action, is_lucky: Bool) {
  require feel_alike(a, b, name), identical(a.divers.row(name), b.divers.row(name))

  claim if try_move(a, name, :act(action), is_lucky) returns in_a
      and try_move(b, name, :act(action), is_lucky) returns in_b
      and stays_blind(a, b, name, :act(action), is_lucky, in_a, in_b) {
    read_alike(in_a.outcome, in_b.outcome) and stay_alike(a, b, name, in_a.state, in_b.state)
  }

  if a.dives.row(name) is some(dive)
      and b.dives.row(name) is some(twin)
      and try_move(a, name, :act(action), is_lucky) returns in_a
      and try_move(b, name, :act(action), is_lucky) returns in_b
      and stays_blind(a, b, name, :act(action), is_lucky, in_a, in_b) {
    actions_go_alike(dive, twin, a.world, b.world, action, is_lucky)
    move_follows_action(a, name, dive, action, is_lucky)
    move_follows_action(b, name, twin, action, is_lucky)
    if in_a.state.dives.row(name) is some(now) and in_a.outcome is :played(_, _) {
      prove in_b.state.dives.row(name) is some(twin_now) and differ_only_in_slate(now, twin_now)

      prove are_thick(in_a.state.world, in_b.state.world, now.at)
      prove have_same_things(in_a.state.world, in_b.state.world, now.at)
      prove have_same_divers(in_a.state, in_b.state, now.at)
      prove jerk_alike(in_a.state, in_b.state, now.at)
      prove in_b.state.dives.row(name) is some(twin_now) and buzz_alike(now, twin_now)
      prove if identical(dive, twin) {
        identical(in_a.state.dives.row(name), in_b.state.dives.row(name))
      }

      // The caves still feel alike, so the view that ends the reply is the same.
      prove feel_alike(in_a.state, in_b.state, name)
      thick_silt_hides_the_rest(in_a.state, in_b.state, name)
    }
  }
}

proof fn move_follows_action(state: State, name: Str, dive: Dive, action: Action, is_lucky: Bool) {
  require identical(state.dives.row(name), some(dive))

  claim if try_move(state, name, :act(action), is_lucky) returns played {
    dive.try_action(state.world, action, is_lucky) returns _
      and follows_action(state, name, dive.try_action(state.world, action, is_lucky), played)
  }
}

spec fn follows_action(state: State, name: Str, trial: ActionTrial, played: MoveTrial) -> Bool {
  after = played.state
  match played.outcome {
    :refused(refusal) => trial.refusal == refusal and identical(after, state)
    :played(recap, view) => trial.refusal is none
      and identical(recap, Recap { events: trial.events, final_tally: none })
      and identical(after.world.silt, trial.world.silt)
      and after.dives.differs_only_at(state.dives, name)
      and if trial.dive.air.is_gone() {
        after.dives.row(name) is none
          and view is :ashore(came_back, _)
          and state.divers.row(name)?.came_back == came_back
      } else {
        identical(after.dives.row(name), some(trial.dive))
          and every rock: Chamber { have_same_things(after.world, trial.world, rock) }
      }
  }
}

spec fn start_alike(dive: Dive, twin: Dive, a: World, b: World) -> Bool {
  differ_only_in_slate(dive, twin) and are_thick(a, b, dive.at) and have_same_things(a, b, dive.at)
}

// The action is refused in both caves or in neither. It takes both divers to the same rock, and if
// they're still blind there, it has done the same to each.
spec fn end_alike(
  dive: Dive,
  twin: Dive,
  a: World,
  b: World,
  action: Action,
  is_lucky: Bool,
) -> Bool {
  if dive.try_action(a, action, is_lucky) returns in_a
      and twin.try_action(b, action, is_lucky) returns in_b {
    rock = in_a.dive.at
    in_a.refusal == in_b.refusal
      and if in_a.refusal is none {
        in_b.dive.at == rock
          and are_thick(in_a.world, in_b.world, dive.at)
          and (if have_same_things(a, b, rock) { have_same_things(in_a.world, in_b.world, rock) })
          and if are_thick(in_a.world, in_b.world, rock) {
            identical(in_a.events, in_b.events)
              and differ_only_in_slate(in_a.dive, in_b.dive)
              and (if identical(dive, twin) { identical(in_a.dive, in_b.dive) })
          }
      }
  }
}

proof fn actions_go_alike(
  dive: Dive,
  twin: Dive,
  a: World,
  b: World,
  action: Action,
  is_lucky: Bool,
) {
  require start_alike(dive, twin, a, b)
  claim end_alike(dive, twin, a, b, action, is_lucky)

  prove a.has_line_at(dive.at) == b.has_line_at(dive.at)

  // The prover's search runs out if it takes every action at once, so it's given a few at a time.
  match action {
    :swim(_, _) => prove end_alike(dive, twin, a, b, action, is_lucky)
    :tie | :cut | :bridge(_) => prove end_alike(dive, twin, a, b, action, is_lucky)
    :attach_arrow | :leave_spare | :take_spare | :refill | :tug =>
      prove end_alike(dive, twin, a, b, action, is_lucky)
  }
}
