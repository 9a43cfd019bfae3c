// A diver's air, in litres.
import ./outcomes { Refusal }

pub const full_tank = 2400
const spare_litres = 800
const max_spares = 2

pub type Litres = Int where 0 <= it <= full_tank
pub type Spares = Int where 0 <= it <= max_spares

// A fast swim is over sooner, so it takes less air.
pub table Pace | litres_per_metre: Size {
  gentle       | 4
  fast         | 3
}

// A spare bottle is always full. It's emptied into the tank all at once.
pub data Air { tank: Litres = full_tank, spares: Spares = 1, spares_used: Size = 0 }

pub spec fn Air.total(self) -> Int { @tank + @spares * spare_litres }

// A diver whose tank runs dry opens a spare without being asked.
pub fn Air.breathe(edit self, litres: Size) {
  claim @total() == max((old self).total() - litres, 0)
  claim @is_gone() == (@total() == 0)

  var left: Int = @tank - litres
  while left <= 0 and @spares > 0 { left += @open_spare() }

  @tank = max(left, 0)
}

pub fn Air.is_gone(self) -> Bool { @tank == 0 }

pub fn Air.refill(edit self) {
  claim @total() == (old self).total()
  claim succeeds == (old @spares > 0 and old @tank <= 1600)

  if @spares == 0 { fail Refusal.no_spare }
  if @tank + spare_litres > full_tank { fail Refusal.tank_too_full }
  litres = @open_spare()
  @tank += litres
}

fn Air.open_spare(edit self) -> Litres {
  @spares -= 1
  @spares_used += 1
  spare_litres
}

// `cache` is the number of bottles at the rock where the diver is.
pub fn Air.leave_spare(edit self, edit cache: Size) {
  claim @spares + cache == old @spares + old cache and @tank == old @tank
  claim succeeds == (old @spares > 0) and succeeds == (cache == old cache + 1)

  if @spares == 0 { fail Refusal.no_spare }
  @spares -= 1
  cache += 1
}

pub fn Air.take_spare(edit self, edit cache: Size) {
  claim @spares + cache == old @spares + old cache and @tank == old @tank
  claim succeeds == (old cache > 0 and old @spares < 2) and succeeds == (cache == old cache - 1)

  if cache == 0 { fail Refusal.no_bottle_here }
  if @spares == max_spares { fail Refusal.harness_is_full }
  cache -= 1
  @spares += 1
}
