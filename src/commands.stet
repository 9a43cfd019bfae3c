// Reads what a player types.
import ./addresses { Address }
import ./air { Pace }
import ./cave { Chamber, Direction }
import ./game { Move }

pub type Command = play(Move) | ask(Question)

// These change nothing in the cave.
pub type Question = look | map | help | quit

pub const help = """
  dive          go in at the Basin, or name another exit that's on the survey
  n e s w       swim gently (or `north`, or `swim north`): 4 L of air a metre
  fast n        swim hard: 3 L a metre, but it stirs up the silt
  tie           tie your cord to the rock, and it runs out as you swim. Tie
                again to leave it for everyone, or swim back to wind it in
  cut           tie off, and stow the reel
  bridge n      cross a gap between two lines, and join them
  arrow         clip an arrow to the line, pointing toward an exit
  leave, take   leave a spare bottle of air at the rock, or take one
  refill        empty a spare (800 L) into your tank. Your slate counts only
                what's in the tank
  tug           signal for help, up to 150 m along tied line. It lasts until
                you reach another rock or are given air
  share         even out your tank with a signalling diver's at your rock. You
                keep enough to get out, if you can read the way on your slate.
                You also copy your shortest tied way out onto their slate, if
                they have none as short. Loose cord doesn't count until you tie
  surface       climb out at an exit, and add your discoveries to the survey
  map           the shared survey, or under water, the copy on your slate
  look, help, quit
  """

pub fn parse(line: [u8], sender: Address) -> Command? {
  text = (try line.utf8()).lower_ascii()
  match text.words().list() {
    [] | ["look" | "l" | "feel"] => :ask(:look)
    ["help" | "?"] => :ask(:help)
    ["quit"] => :ask(:quit)
    ["map" | "survey"] => :ask(:map)
    ["dive"] => :play(:dive(:basin, sender))
    ["dive", word] => :play(:dive(try Chamber.from_name(word), sender))
    ["surface" | "up"] => :play(:surface)
    ["tie"] => :play(:act(:tie))
    ["cut"] => :play(:act(:cut))
    ["bridge", word] => :play(:act(:bridge(try parse_direction(word))))
    ["arrow"] => :play(:act(:attach_arrow))
    ["leave"] | ["leave" | "drop", "air" | "bottle" | "spare"] => :play(:act(:leave_spare))
    ["take"] | ["take" | "get", "air" | "bottle" | "spare"] => :play(:act(:take_spare))
    ["refill"] => :play(:act(:refill))
    ["tug"] => :play(:act(:tug))
    ["share"] => :play(:share)
    ["fast", word] | [word, "fast"] | ["swim", word, "fast"] => parse_swim(word, :fast)
    [word] | ["swim" | "go" | "follow", word] => parse_swim(word, :gentle)
    else => none
  }
}

fn parse_swim(word: Str, pace: Pace) -> Command? {
  :play(:act(:swim(try parse_direction(word), pace)))
}

fn parse_direction(word: Str) -> Direction? {
  Direction.all.first_where(direction => word == direction.name or word == direction.name[..1])
}

expect parse(each("n", " North ", "swim n", "follow north"), Address(none))
  == :play(:act(:swim(:north, :gentle)))

expect parse(each("fast w", "west fast", "SWIM W FAST"), Address(none))
  == :play(:act(:swim(:west, :fast)))

expect parse(each("fast", "swim", "swim sideways", "n n"), Address(none)) is none
