// Limits how many connections are signed in under one name. Each has to look at the cave again
// whenever it changes, so without a limit one player could stall the game for everyone.
import tasks

const max_per_name = 4
const seat_lost = tasks.Notify.new()

pub shared port Seats = Bench { claim_seat, release, is_held }
default Seats = Bench {}

// However a connection ends, its Seat is dropped, and that frees it.
pub unique type Seat { name: Text, number: Int } cleanup Seats.release(name, number)

// Each name's seats, oldest first.
pub type Bench { held: Map<Text, List<Int>> = Map(), last_number: Int = 0 }

// The oldest gives way, since it may be dead, and its diver may be running out of air.
fn Bench.claim_seat(edit self, name: Str) -> Seat {
  @last_number += 1
  edit numbers = @held.get_or_insert(name, [])
  numbers.push(@last_number)
  if numbers.size > max_per_name {
    _ = numbers.remove(0)
    seat_lost.derive_from_text(name).wake_all()
  }

  Seat { name, number: @last_number }
}

fn Bench.release(edit self, name: Str, number: Int) {
  edit numbers = @held.get(name) else return
  numbers.retain(other => other != number)
  if numbers.is_empty() { @held.swap_remove(name) }
}

fn Bench.is_held(self, name: Str, number: Int) -> Bool {
  @held.get(name) is some(numbers) and numbers.has(number)
}

pub fn Seat.new(name: Str) -> Seat { Seats.claim_seat(name) }

pub fn Seat.is_lost(self) -> Bool { not Seats.is_held(@name, @number) }

pub fn Seat.wait_until_lost(self) {
  _ = seat_lost.derive_from_text(@name).wait_until(forever, () => @is_lost())
}
