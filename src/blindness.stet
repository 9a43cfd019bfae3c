// Proves that a diver in thick silt learns only what is within reach. Each function here does the
// same thing in two caves that feel alike, and compares what the player is sent. Nothing calls
// them.
part of session

// Each also leaves the session the same, so that nothing can come out later.
pub fn news_tells_nothing(take player: Session, a: State, b: State) -> ProofOnly<Bool>
    fails nothing {
  proved require feel_alike(a, b, player.name)
  claim result

  proof senses.thick_silt_hides_the_rest(a, b, player.name)
  var twin = copy player
  is_woken_alike = player.is_behind(a) == twin.is_behind(b)
  is_told_alike = player.news(a) == twin.news(b)
  proof_only(is_woken_alike and is_told_alike and identical(player, twin))
}

pub fn answers_tell_nothing(
  take player: Session,
  a: State,
  b: State,
  question: Question,
) -> ProofOnly<Bool> fails nothing {
  proved require feel_alike(a, b, player.name)
  claim result

  proof senses.thick_silt_hides_the_rest(a, b, player.name)
  var twin = copy player
  is_told_alike = player.answer(a, question) == twin.answer(b, question)
  proof_only(is_told_alike and identical(player, twin))
}

// ## Moves

spec fn went_alike(dive: Dive, a: World, b: World, in_a: Trial, in_b: Trial) -> Bool {
  rock = in_a.dive.at
  in_a.refusal == in_b.refusal
    and if in_a.refusal is none {
      in_b.dive.at == rock
        and are_thick(in_a.world, in_b.world, dive.at)
        and (if have_same_things(a, b, rock) { have_same_things(in_a.world, in_b.world, rock) })
        and if are_thick(in_a.world, in_b.world, rock) {
          identical(in_a.events, in_b.events) and identical(in_a.dive, in_b.dive)
        }
    }
}

pub proof fn actions_go_alike(dive: Dive, a: World, b: World, action: Action, is_lucky: Bool) {
  require are_thick(a, b, dive.at), have_same_things(a, b, dive.at)
  claim if dive.try_out(a, action, is_lucky) returns in_a
      and dive.try_out(b, action, is_lucky) returns in_b {
    went_alike(dive, a, b, in_a, in_b)
  }

  match action {
    :swim(_, _) => swims_go_alike(dive, a, b, action, is_lucky)
    :tie | :cut | :bridge(_) => knots_go_alike(dive, a, b, action, is_lucky)
    :attach_arrow | :leave_spare | :take_spare | :refill =>
      the_rest_go_alike(dive, a, b, action, is_lucky)
  }
}

proof fn swims_go_alike(dive: Dive, a: World, b: World, action: Action, is_lucky: Bool) {
  require are_thick(a, b, dive.at), have_same_things(a, b, dive.at), action is :swim(_, _)
  claim if dive.try_out(a, action, is_lucky) returns in_a
      and dive.try_out(b, action, is_lucky) returns in_b {
    went_alike(dive, a, b, in_a, in_b)
  }

  prove a.has_line_at(dive.at) == b.has_line_at(dive.at)
}

proof fn knots_go_alike(dive: Dive, a: World, b: World, action: Action, is_lucky: Bool) {
  require are_thick(a, b, dive.at),
    have_same_things(a, b, dive.at),
    action is :tie | :cut | :bridge(_)
  claim if dive.try_out(a, action, is_lucky) returns in_a
      and dive.try_out(b, action, is_lucky) returns in_b {
    went_alike(dive, a, b, in_a, in_b)
  }

  prove a.has_line_at(dive.at) == b.has_line_at(dive.at)
}

proof fn the_rest_go_alike(dive: Dive, a: World, b: World, action: Action, is_lucky: Bool) {
  require are_thick(a, b, dive.at),
    have_same_things(a, b, dive.at),
    action is :attach_arrow | :leave_spare | :take_spare | :refill
  claim if dive.try_out(a, action, is_lucky) returns in_a
      and dive.try_out(b, action, is_lucky) returns in_b {
    went_alike(dive, a, b, in_a, in_b)
  }
}
