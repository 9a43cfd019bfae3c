// Proves that a diver in thick silt learns only what is within reach. Each function here does the
// same thing in two caves that feel alike, and compares what the player is sent. Nothing calls
// them.
part of session

// Each also leaves the session the same, so that nothing can come out later.
pub fn news_tells_nothing(take player: Session, a: State, b: State) -> ProofOnly<Bool>
    fails nothing {
  proved require feel_alike(a, b, player.name)
  claim result

  proof senses.thick_silt_hides_the_rest(a, b, player.name)
  var twin = copy player
  is_woken_alike = player.is_behind(a) == twin.is_behind(b)
  is_told_alike = player.news(a) == twin.news(b)
  proof_only(is_woken_alike and is_told_alike and identical(player, twin))
}

pub fn answers_tell_nothing(
  take player: Session,
  a: State,
  b: State,
  question: Question,
) -> ProofOnly<Bool> fails nothing {
  proved require feel_alike(a, b, player.name)
  claim result

  proof senses.thick_silt_hides_the_rest(a, b, player.name)
  var twin = copy player
  is_told_alike = player.answer(a, question) == twin.answer(b, question)
  proof_only(is_told_alike and identical(player, twin))
}
