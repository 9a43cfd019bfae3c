// Divers who trail cord through a passage at the same time may all tie it. Only the first line
// matters to anyone, so the others are counted apart from the World, which every change saves
// whole.
import ./cord { DiveId }
import ./invariants { cord_in_cave, has_same_cord, has_single_lines, is_sound }
import ./state { State }

// Call this at the end of any change that can tie cord. `old_count` is the number of lines that the
// cave had when the change began. Tying only adds to the end of the list, so those lines are saved
// already, and have to stay as they are.
pub fn set_aside(edit state: State, old_count: Size) {
  require old_count <= state.world.lines.size

  claim has_same_cord(old state, state)
  claim if is_sound(old state) { is_sound(state) }
  claim state.world.lines[..old_count] == (old state.world.lines)[..old_count]
  claim if has_single_lines((old state.world.lines)[..old_count]) {
    has_single_lines(state.world.lines)
  }

  new_lines = state.world.lines.split_off(old_count)
  for at, line in new_lines {
    invariant every id: DiveId {
      cord_in_cave(id, state) + cord.tied_on(id, new_lines[at..]) == cord_in_cave(id, old state)
    }

    if state.world.has_line_in(line.passage) {
      metres = state.doubled_cord.get(line.laid_on) else 0
      state.doubled_cord.put(line.laid_on, metres + line.passage.metres)
    } else {
      state.world.lines.push(line)
    }
  }
}
