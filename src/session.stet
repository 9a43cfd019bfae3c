// All that a signed-in player is told about the cave. Nothing here waits or reads a port.
part blindness

import unicode/wrapping
import ./cave { Chamber }
import ./commands { Question }
import ./describe
import ./drawing
import ./game { Move }
import ./news { Occasion, Recap }
import ./outcomes { Refusal }
import ./prose
import ./senses { View }
import ./state { State }

const page_width = 78.0

// `told` is the view that the player last heard about.
pub type Session { pub readonly name: Text, told: View }

pub fn Session.new(state: State, name: Str) -> Session {
  Session { name, told: senses.perceive(state, name) }
}

pub fn Session.is_behind(self, state: State) -> Bool { senses.perceive(state, @name) != @told }

// What has changed around the player since they last heard. It's empty if none of that is worth
// telling.
pub fn Session.news(edit self, state: State) -> Text {
  @catch_up(senses.perceive(state, @name), :unasked)
}

// The cave may have changed while this command waited its turn.
pub fn Session.answer(edit self, state: State, question: Question) -> Text {
  match question {
    :look => @catch_up(senses.perceive(state, @name), :look)
    :map => @map(state)
    :help => "{commands.help}\n"
    :quit => @quit(state)
  }
}

// No news can follow this reply, so `told` is left as it is.
fn Session.quit(self, state: State) -> Text {
  last_news = page(news.owed(@told, senses.perceive(state, @name), :quit))
  if @told is :ashore(_, _) { return "{last_news}Goodbye.\n" }
  "{last_news}Goodbye. You are still under water, and still using air. Come back soon.\n"
}

fn Session.map(self, state: State) -> Text {
  match senses.perceive(state, @name) {
    :ashore(_, _) => drawing.draw(state.survey.chart, none)
      + "\n"
      + page(describe.credits(state.survey, state.diver(@name)))
    :under(touch, some(sight), _) => drawing.draw(sight.slate, touch.rock)
    :under(_, none, _) => "You press the slate to your mask, and still can't see it.\n"
  }
}

// The reply to a move is written from this alone.
pub type Outcome = played(Recap, View) | refused(Refusal)

// Fails with a Refusal, so that the store discards the change.
pub fn play(edit state: State, name: Str, move: Move, is_lucky: Bool) -> Outcome {
  final_tally = if move is :surface { state.dives.read(name, senses.tally_of) } else { none }
  events = game.play(edit state, name, move, is_lucky)
  :played(Recap { events, final_tally }, senses.perceive(state, name))
}

pub fn Session.report(edit self, take outcome: Outcome) -> Text uses nothing {
  match take outcome {
    :played(recap, view) => @catch_up(view, :move(recap))
    :refused(refusal) => page([prose.of_refusal(refusal)])
  }
}

fn Session.catch_up(edit self, take now: View, occasion: Occasion) -> Text {
  paragraphs = news.owed(@told, now, occasion)
  @told = now
  page(paragraphs)
}

fn page(paragraphs: [Text]) -> Text {
  var text = ""
  for paragraph in paragraphs {
    for row in wrapping.at_spaces(paragraph, page_width, word => F64(word.size)) {
      text.add("{row}\n")
    }
  }

  text
}
