// Finds the dives at a chamber, from an address or with a signal, without going through them all.
part of state

import ./addresses { Address }
import ./cave { Chamber }

// Every view begins by asking whether anyone is signalling, and usually nobody is. So each
// signaller is also filed under this key, which is no chamber's, and that takes one lookup and
// not 36.
const anywhere = -1

pub data DiveIndexes {
  chamber: store.Index<Int>,
  address: store.Index<(u8, u64)>,
  signal: store.Index<Int>,  // for a signaller, both their chamber and `anywhere`
}

pub DiveIndexes is store.Indexes<Text, Dive> {
  fn add_keys(edit self, _name: Text, dive: Dive) {
    @chamber.add(Int(dive.at))
    if dive.address is some(address) { @address.add(address.key()) }
    if dive.is_signalling {
      @signal.add(Int(dive.at))
      @signal.add(anywhere)
    }
  }
}

pub fn State.divers_at(self, chamber: Chamber) -> Int {
  @dives.count_by(it => it.chamber, Int(chamber))
}

pub spec fn State.is_signalling_at(self, name: Str, chamber: Chamber) -> Bool {
  @dives.row(name) is some(dive) and dive.is_signalling and dive.at == chamber
}

pub spec fn State.has_signaller_at(self, chamber: Chamber) -> Bool {
  any name: Text { @is_signalling_at(name, chamber) }
}

pub spec fn State.has_signaller_beside(self, name: Str, chamber: Chamber) -> Bool {
  any other: Text { other != name and @is_signalling_at(other, chamber) }
}

pub fn State.signals_at(self, chamber: Chamber) -> Int {
  claim (result > 0) == @has_signaller_at(chamber)

  @dives.count_by(it => it.signal, Int(chamber))
}

pub fn State.has_signals(self) -> Bool {
  claim every chamber: Chamber { result or not @has_signaller_at(chamber) }

  @dives.count_by(it => it.signal, anywhere) > 0
}

pub fn State.dives_from(self, address: Address) -> Int {
  @dives.count_by(it => it.address, address.key())
}

pub spec fn State.places_held_by(self, address: Address) -> SpecMap<Text, Dive> {
  @dives.rows_with(it => it.address, address.key())
}

// A place is held by each dive that's under way and was begun from the address, and by no other.
pub proof fn places_are_dives_under_way(state: State, address: Address, name: Text) {
  claim state.places_held_by(address).has(name) == (state.dives.row(name)?.address == address)
}
