// A diver's air, in litres.

pub const full_tank = 2400

pub type Litres = Int where 0 <= it <= full_tank

// A fast swim is over sooner, so it takes less air.
pub table Pace | litres_per_metre: Size {
  gentle       | 4
  fast         | 3
}

pub data Air { tank: Litres = full_tank }

pub fn Air.breathe(edit self, litres: Size) { @tank = max(@tank - litres, 0) }

pub fn Air.is_gone(self) -> Bool { @tank == 0 }
