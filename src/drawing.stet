// Draws a chart in plain text, at most 78 columns wide.
import ./cave { Chamber, Direction }
import ./survey { Chart }

const cell_width = 11
const key = "Key: == and | line   .. and : no line   * exit   ? not seen   @ you"

// How a passage is drawn when it runs across the page, and down it.
table Stroke | across: Str | down: Str {
  uncharted  | " "         | " "
  bare       | "."         | ":"
  lined      | "="         | "|"
}

pub fn draw(chart: Chart, diver_at: Chamber?) -> Text {
  var text = ""
  for _, row in Chamber.all
      .sorted_by(chamber => (chamber.row, chamber.column))
      .group_by(chamber => chamber.row) {
    var names = "", below = ""
    for chamber in row {
      indent = chamber.column * cell_width
      names = names.pad_end(indent) + cell(chart, chamber, diver_at == chamber)
      below = below.pad_end(indent + cell_width / 2) + stroke(chart, chamber, :south).down
    }

    text.add("{names.trim_end()}\n{below.trim_end()}\n")
  }

  "{text.trim_end()}\n\n{key}\n"
}

fn cell(chart: Chart, chamber: Chamber, has_diver: Bool) -> Text {
  name = (if has_diver { "@" } else { "" }) + label(chart, chamber)
  margin = cell_width - name.size
  stroke(chart, chamber, :west).across.repeat(margin / 2)
    + name
    + stroke(chart, chamber, :east).across.repeat(margin - margin / 2)
}

fn label(chart: Chart, chamber: Chamber) -> Text {
  if chart.chambers.has(chamber) {
    return chamber.title + if chamber.is_exit() { "*" } else { "" }
  }

  if chart.passages.any(passage => passage.touches(chamber)) { "?" } else { "" }
}

fn stroke(chart: Chart, from: Chamber, direction: Direction) -> Stroke {
  passage = from.passage(direction) else return :uncharted
  if chart.lines.has(passage) { return :lined }
  if chart.passages.has(passage) { :bare } else { :uncharted }
}

test "the whole cave fits on a page" {
  chart = Chart { chambers: Set.of(Chamber.all), passages: Set.of(cave.passages) }
  page = draw(chart, :cloister)
  expect page.lines().all(line => line.size <= 78)
  expect Chamber.all.all(chamber => page.contains(chamber.title))
}
