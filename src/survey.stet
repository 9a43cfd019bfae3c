// What's known of the cave: by one diver on a slate, or by everyone in the shared survey.
// survey_rules.stet says what a diver who returns adds to it.
import server/store
import ./cave { Chamber, Passage }

pub data Chart {
  chambers: Set<Chamber> = Set.of([Chamber.basin]),  // those that have been seen
  passages: Set<Passage> = Set(),  // those that have been swum
  lines: Set<Passage> = Set(),  // those that are known to have a tied line from end to end
}

pub type Survey {
  pub readonly chart: Chart = Chart {},
  pub readonly finders: Map<Chamber, Text> = Map(),  // who first brought back word of each
}

pub Survey is store.Row
pub Survey is Equal

pub fn Survey.new() -> Survey { Survey {} }

// What a slate had that the survey didn't.
pub data Discoveries { chambers: List<Chamber>, passage_metres: Int, line_metres: Int }

pub fn Survey.lacks(self, slate: Chart) -> Discoveries {
  Discoveries {
    chambers: slate.chambers.difference(@chart.chambers).keys(),
    passage_metres: total_metres(slate.passages.difference(@chart.passages)),
    line_metres: total_metres(slate.lines.difference(@chart.lines)),
  }
}

pub fn Survey.add(edit self, slate: Chart, diver: Str) {
  // The survey gains all that's on the slate and nothing else, and loses nothing.
  claim @chart.chambers == (old @chart.chambers).union(slate.chambers)
  claim @chart.passages == (old @chart.passages).union(slate.passages)
  claim @chart.lines == (old @chart.lines).union(slate.lines)

  // The diver is credited with the new chambers, and nobody loses a credit for an old one.
  claim every chamber: Chamber {
    if slate.chambers.has(chamber) and not (old @chart.chambers).has(chamber) {
      @finders.get(chamber) == diver
    } else {
      @finders.get(chamber) == (old @finders).get(chamber)
    }
  }

  for chamber in slate.chambers.difference(@chart.chambers) { @finders[chamber] = diver }

  @chart.chambers.add_all(slate.chambers)
  @chart.passages.add_all(slate.passages)
  @chart.lines.add_all(slate.lines)
}

pub fn total_metres(passages: Set<Passage>) -> Int {
  passages.keys().sum(passage => passage.metres)
}
