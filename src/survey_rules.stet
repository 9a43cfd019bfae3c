// The rule for what a return adds to the survey. The store checks it before each save, and
// `game.play` is proved to keep it, so it mustn't share any code with `Survey.add`.
import ./cave { Chamber }
import ./dive { Dive }
import ./state { State }
import ./survey { Survey }

pub fn surveys_only_on_return(before: State, after: State) -> Bool {
  after.survey == before.survey
    or before.dives.all().keys().any(name => is_surveyed_return(before, after, name))
}

pub fn surveys_every_return(before: State, after: State) -> Bool {
  after.divers.all_changes(before.divers, (name, was, now) => {
    was?.came_back != false or now?.came_back != true or is_surveyed_return(before, after, name)
  })
}

// This diver has climbed out at an exit, and the survey has gained just what they brought.
pub fn is_surveyed_return(before: State, after: State, name: Str) -> Bool {
  dive = before.dives.get(name) else return false
  dive.at.is_exit()
    and not after.dives.has(name)
    and after.divers.get(name)?.came_back == true
    and gains_just(before.survey, after.survey, name, dive)
}

// They bring their slate, the exit that they climb out of, and the loose cord that they tie off
// there.
pub fn gains_just(was: Survey, now: Survey, name: Str, dive: Dive) -> Bool {
  has_just(now.chart.chambers, was.chart.chambers, dive.slate.chambers, [dive.at])
    and has_just(now.chart.passages, was.chart.passages, dive.slate.passages, [])
    and has_just(now.chart.lines, was.chart.lines, dive.slate.lines, dive.reel.loose)
    and Chamber.all.all(chamber => is_credited(was, now, name, dive, chamber))
}

pub fn is_credited(was: Survey, now: Survey, name: Str, dive: Dive, chamber: Chamber) -> Bool {
  is_brought = dive.slate.chambers.has(chamber) or chamber == dive.at
  is_new = is_brought and not was.chart.chambers.has(chamber)
  if is_new { return now.finders.get(chamber) == name }
  now.finders.get(chamber) == was.finders.get(chamber)
}

// `whole` has everything in the other three, and nothing else.
fn has_just<T: Key>(whole: Set<T>, a: Set<T>, b: Set<T>, more: [T]) -> Bool {
  claim result == every item: T {
    whole.has(item) == (a.has(item) or b.has(item) or more.has(item))
  }

  whole.has_all(a)
    and whole.has_all(b)
    and more.all(item => whole.has(item))
    and whole.all(item => a.has(item) or b.has(item) or more.has(item))
}
