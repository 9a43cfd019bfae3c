// Who learns of a signal for help.
import ./dive { Dive }
import ./state { State }

// What a diver feels of signals, whatever the silt. It has no name, distance or number in it.
pub data Signals { is_own: Bool, is_beside: Bool }

pub fn felt_by(state: State, dive: Dive) -> Signals {
  own_count = if dive.is_signalling { 1 } else { 0 }
  Signals { is_own: dive.is_signalling, is_beside: state.signals_at(dive.at) > own_count }
}
