// Cord, on a reel and in the cave. Only this module can move it from one to the other.
import server/store
import ./cave { Passage }

pub const full_reel = 120

pub type Metres = Int where 0 <= it <= full_reel

// A diver's first dive is number 1.
pub data DiveId { diver: Text, number: Size }

pub DiveId is Ordered

// Cord that runs the length of one passage, and is tied to the rock at both ends.
pub data Line { passage: Passage, laid_on: DiveId }

pub type Reel {
  pub readonly left: Metres = full_reel,
  pub readonly is_running: Bool = false,   // Its end is tied to a rock, so swimming pulls cord off.
  pub readonly loose: List<Passage> = [],  // where it has run since the last knot, oldest first
  pub readonly tied: Metres = 0,
}
  // Cord laid plus cord left is the cord brought in.
  claim @tied + @loose.sum(passage => passage.metres) + @left == full_reel

pub Reel is store.Row
pub Reel is Equal

pub fn Reel.new() -> Reel { Reel {} }

pub fn Reel.loose_metres(self) -> Int { @loose.sum(passage => passage.metres) }

pub fn Reel.tie_on(edit self) { @is_running = true }

// Returns false if there's too little cord.
pub fn Reel.pay_out(edit self, passage: Passage) -> Bool {
  claim result == (passage.metres <= old @left)
  claim @loose == if result { old @loose + [passage] } else { old @loose }

  if passage.metres > @left { return false }
  @left -= passage.metres
  @loose.push(passage)
  true
}

// Takes back the cord in the passage that was last swum.
pub fn Reel.wind_in(edit self) {
  passage = @loose.pop() else panic("only loose cord is wound in")
  @left += passage.metres
}

// Turns the loose cord into lines of the cave's.
pub fn Reel.tie_off(edit self, edit lines: List<Line>, dive: DiveId) {
  // The cave gains exactly the cord that the reel counts as tied, and loses no line.
  claim has_gained(old lines, lines, dive, @tied - old @tied)
  claim lines.sum(line => line.passage.metres) - @tied
    == (old lines).sum(line => line.passage.metres) - old @tied
  claim lines == old lines + (old @loose).map(passage => Line { passage, laid_on: dive })
  claim @loose.is_empty() and @left == old @left

  @tied += @loose_metres()
  lines.append(@loose.map(passage => Line { passage, laid_on: dive }))
  @loose.clear()
}

pub fn Reel.stow(edit self) {
  require @loose.is_empty()

  @is_running = false
}

// The metres that one dive has tied in the cave.
pub spec fn tied_on(dive: DiveId, lines: [Line]) -> Int {
  lines.sum(line => if line.laid_on == dive { Int(line.passage.metres) } else { 0 })
}

// The lines have gained this many metres from one dive, and no other dive's cord has changed.
pub spec fn has_gained(was: [Line], now: [Line], dive: DiveId, metres: Int) -> Bool {
  every id: DiveId {
    tied_on(id, now) == tied_on(id, was) + if id == dive { metres } else { 0 }
  }
}
