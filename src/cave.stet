// Hollowmere: the rock itself, which no diver can change.
//
// Chambers lie on a grid, and a passage joins two that are side by side on it. That gives each
// passage its direction, and lets the survey be drawn.

pub table Direction | east_by: Int | south_by: Int {
  north             | 0            | -1
  east              | 1            | 0
  south             | 0            | 1
  west              | -1           | 0
}

pub type Floor = rock | sand | mud

pub table Chamber | title: Str | column: Int | row: Int | floor: Floor {
  basin           | "Basin"    | 0           | 0        | :rock
  porch           | "Porch"    | 1           | 0        | :sand
  mirror          | "Mirror"   | 2           | 0        | :rock
  belfry          | "Belfry"   | 3           | 0        | :rock
  lace            | "Lace"     | 4           | 0        | :sand
  roots           | "Roots"    | 5           | 0        | :mud
  well            | "Well"     | 6           | 0        | :rock
  larder          | "Larder"   | 0           | 1        | :mud
  fork            | "Fork"     | 1           | 1        | :sand
  organ           | "Organ"    | 2           | 1        | :rock
  nave            | "Nave"     | 3           | 1        | :sand
  dunes           | "Dunes"    | 4           | 1        | :sand
  chimney         | "Chimney"  | 5           | 1        | :rock
  midden          | "Midden"   | 6           | 1        | :mud
  den             | "Den"      | 0           | 2        | :mud
  slot            | "Slot"     | 1           | 2        | :sand
  pudding         | "Pudding"  | 2           | 2        | :mud
  cloister        | "Cloister" | 3           | 2        | :sand
  scallops        | "Scallops" | 4           | 2        | :rock
  mill            | "Mill"     | 5           | 2        | :sand
  purse           | "Purse"    | 6           | 2        | :mud
  hearth          | "Hearth"   | 0           | 3        | :mud
  hands           | "Hands"    | 1           | 3        | :sand
  nursery         | "Nursery"  | 2           | 3        | :mud
  stair           | "Stair"    | 3           | 3        | :rock
  ribs            | "Ribs"     | 4           | 3        | :sand
  ghosts          | "Ghosts"   | 5           | 3        | :mud
  orchard         | "Orchard"  | 1           | 4        | :sand
  veil            | "Veil"     | 2           | 4        | :mud
  throat          | "Throat"   | 3           | 4        | :rock
  velvet          | "Velvet"   | 4           | 4        | :mud
  anvil           | "Anvil"    | 5           | 4        | :rock
  pearls          | "Pearls"   | 6           | 4        | :sand
  source          | "Source"   | 3           | 5        | :sand
  choir           | "Choir"    | 4           | 5        | :rock
  needle          | "Needle"   | 5           | 5        | :mud
}

// An exit is open to the sky, so a dive can end there.
pub fn Chamber.is_exit(self) -> Bool { self is :basin | :well }

// The slate's reserve of air depends on this limit.
pub type PassageLength = Int where 1 <= it <= 60

// Nobody gets through a tight passage without touching the floor.
pub data Passage { from: Chamber, to: Chamber, metres: PassageLength, is_tight: Bool = false }

fn open(from: Chamber, to: Chamber, metres: PassageLength) -> Passage {
  Passage { from, to, metres }
}

fn tight(from: Chamber, to: Chamber, metres: PassageLength) -> Passage {
  Passage { from, to, metres, is_tight: true }
}

// Saved lines and charts hold copies of these, so changing one needs a migration.
pub const passages: List<Passage> = [
  open(:basin, :porch, 15),
  open(:porch, :fork, 20),
  open(:fork, :organ, 25),
  open(:organ, :mirror, 20),
  open(:organ, :nave, 30),
  open(:nave, :belfry, 25),
  tight(:belfry, :lace, 15),
  open(:nave, :cloister, 25),

  // The western dead end.
  open(:fork, :larder, 25),
  open(:larder, :den, 30),
  tight(:den, :hearth, 20),
  open(:hearth, :hands, 35),

  // A shortcut to the Cloister, through mud.
  tight(:fork, :slot, 10),
  tight(:slot, :pudding, 15),
  open(:pudding, :cloister, 15),

  // Two ways to the second exit.
  open(:nave, :dunes, 40),
  open(:dunes, :chimney, 35),
  open(:chimney, :roots, 30),
  tight(:roots, :well, 20),
  open(:cloister, :stair, 30),
  open(:stair, :ribs, 25),
  open(:ribs, :scallops, 30),
  open(:scallops, :mill, 25),
  open(:mill, :chimney, 30),
  open(:mill, :purse, 35),
  tight(:purse, :midden, 20),

  // The deep cave.
  open(:stair, :nursery, 35),
  open(:nursery, :veil, 35),
  open(:veil, :orchard, 40),
  open(:veil, :throat, 45),
  open(:throat, :velvet, 40),
  open(:velvet, :anvil, 45),
  open(:anvil, :ghosts, 30),
  open(:anvil, :pearls, 25),
  tight(:anvil, :needle, 30),
  open(:needle, :choir, 50),
  open(:choir, :source, 55),
]

pub fn Passage.touches(self, chamber: Chamber) -> Bool { @from == chamber or @to == chamber }

// Returns the end that `near` isn't.
pub fn Passage.far_end(self, near: Chamber) -> Chamber {
  if @from == near { @to } else { @from }
}

pub fn Passage.direction_from(self, near: Chamber) -> Direction {
  far = @far_end(near)
  if far.row < near.row { return :north }
  if far.row > near.row { return :south }
  if far.column > near.column { :east } else { :west }
}

// It's one of Hollowmere's, and not just any value of the type.
pub spec fn Passage.is_real(self) -> Bool {
  opaque
  passages.has(self)
}

pub fn Chamber.passage(self, direction: Direction) -> Passage? {
  claim if result is some(passage) { passage.is_real() and passage.touches(self) }

  passages.first_where(
    passage => passage.touches(self) and passage.direction_from(self) == direction
  )
}

pub proof fn has_two_ends(passage: Passage) {
  require passage.is_real()
  claim passage.from != passage.to
}

const directions_are_distinct: Bool = passages.all(passage => is_found_by_direction(passage))

fn is_found_by_direction(passage: Passage) -> Bool {
  passage.from.passage(passage.direction_from(passage.from)) == passage
    and passage.to.passage(passage.direction_from(passage.to)) == passage
}

// No two passages leave a chamber in the same direction, so a direction stands for one passage.
pub proof fn direction_finds(passage: Passage, near: Chamber) {
  require passage.is_real(), passage.touches(near)
  claim near.passage(passage.direction_from(near)) == passage

  prove directions_are_distinct

  each_is_found(passages, passage)
}

// This is about any list, so that the proof needn't go through the passages one at a time.
proof fn each_is_found(some_passages: [Passage], passage: Passage) {
  require some_passages.all(each => is_found_by_direction(each)), some_passages.has(passage)
  claim is_found_by_direction(passage)
}
