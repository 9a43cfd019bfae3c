// What's claimed of `share`.
part of sharing

// How `share` turns out, for claims, as an ActionTrial is for an action.
pub data ShareTrial { state: State, events: List<Event>, refusal: Refusal? }

pub fn try_share(take state: State, name: Str) -> ShareTrial {
  events = share(edit state, name) catch refusal {
    return ShareTrial { state, events: [], refusal }
  }

  ShareTrial { state, events, refusal: none }
}

// No air is made or lost, only the giver's tank goes down, and it ends no emptier than one that
// went up. No dive begins or ends, and no spare is touched.
pub spec fn does_no_harm(before: State, after: State, giver: Str) -> Bool {
  after.dives.sum_change(before.dives, dive => dive.air.tank) == 0 and every name: Text {
    after.dives.row(name)?.air.spares == before.dives.row(name)?.air.spares
      and (name == giver or litres_in(after, name) >= litres_in(before, name))
      and (if litres_in(after, name) > litres_in(before, name) {
        litres_in(after, name) <= litres_in(after, giver)
      })
  }
}

// Every diver is where they were, with their cord, and with all that was on their slate.
pub spec fn spoils_no_slate(before: State, after: State) -> Bool {
  every name: Text {
    if before.dives.row(name) is some(was) {
      after.dives.row(name) is some(now) and has_lost_nothing(was, now)
    }
  }
}

spec fn has_lost_nothing(was: Dive, now: Dive) -> Bool {
  now.at == was.at
    and identical(now.reel, was.reel)
    and identical(now.slate.chambers, was.slate.chambers)
    and (every passage in was.slate.passages { now.slate.passages.has(passage) })
    and every line in was.slate.lines { now.slate.lines.has(line) }
}

pub proof fn no_way_out_gets_longer(state: State, giver: Str, name: Str) {
  claim if try_share(state, giver) returns trial
      and state.dives.row(name) is some(was)
      and was.reading().way_out is some(old_way) {
    trial.state.dives.row(name) is some(now)
      and now.reading().way_out is some(way)
      and way.metres <= old_way.metres
  }

  if try_share(state, giver) returns trial
      and state.dives.row(name) is some(was)
      and trial.state.dives.row(name) is some(now) {
    prove every route: [Passage] {
      if was.knows_way(route) { now.knows_way(route) }
    }
  }
}

// A diver who is given air ends up with a way out that's as short as any tied one that the giver
// knows.
pub proof fn a_tied_way_is_passed_on(state: State, giver: Str, name: Str, route: [Passage]) {
  claim if try_share(state, giver) returns trial
      and state.dives.row(giver) is some(teacher)
      and teacher.knows_tied_way(route)
      and state.dives.row(name) is some(was)
      and trial.state.dives.row(name) is some(now)
      and now.air.tank > was.air.tank {
    now.reading().way_out is some(way) and way.metres <= exact_length(route)
  }
}

// A diver whose slate gains anything, or who is told that it has, then has a way out, and a shorter
// one than any they had.
pub proof fn a_copy_is_a_better_way_out(state: State, giver: Str, name: Str) {
  claim if try_share(state, giver) returns trial
      and state.dives.row(name) is some(was)
      and trial.state.dives.row(name) is some(now)
      and (now.slate != was.slate or now.copies_seen != was.copies_seen) {
    now.reading().way_out is some(way)
      and (if was.reading().way_out is some(own) { way.metres < own.metres })
  }
}

pub spec fn litres_in(state: State, name: Str) -> Int { state.dives.row(name)?.air.tank else 0 }

pub spec fn is_neediest(state: State, rock: Chamber, giver: Str, name: Str) -> Bool {
  name != giver and state.is_signalling_at(name, rock) and every other: Text {
    if other != giver and state.is_signalling_at(other, rock) { comes_first(state, name, other) }
  }
}

spec fn comes_first(state: State, name: Str, other: Str) -> Bool {
  litres_in(state, name) < litres_in(state, other)
    or (litres_in(state, name) == litres_in(state, other) and name <= other)
}

spec fn litres_due(state: State, giver: Dive, receiver: Dive) -> Int {
  half = (giver.air.tank - receiver.air.tank).floor_div(2)
  if state.world.silt.level(giver.at) < 300 and giver.reading().way_out is some(way) {
    return min(half, giver.air.tank - (4 * way.metres + 100))
  }

  half
}

// The giver knows a tied way out, and the receiver's slate measures none that's as short.
spec fn is_copy_due(giver: Dive, receiver: Dive) -> Bool {
  giver.tied_route_out() is some(route)
    and not (receiver.reading().way_out is some(own) and own.metres <= exact_length(route))
}

spec fn is_to_be_copied(giver: Dive, receiver: Dive, passage: Passage) -> Bool {
  is_copy_due(giver, receiver) and giver.tied_route_out() is some(route) and route.has(passage)
}

// `now` is the receiver's slate with just those lines and their passages added.
spec fn has_copy(giver: Dive, receiver: Dive, now: Chart) -> Bool {
  opaque
  was = receiver.slate
  identical(now.chambers, was.chambers) and every passage: Passage {
    now.lines.has(passage) == (was.lines.has(passage) or is_to_be_copied(giver, receiver, passage))
      and now.passages.has(passage)
        == (was.passages.has(passage) or is_to_be_copied(giver, receiver, passage))
  }
}

// What's due has gone from one tank to the other, along with any copy, and ended the receiver's
// signal. No other dive has changed. Unless the silt is thick, the giver learns the amount, and
// both learn of a copy.
spec fn has_given(before: State, after: State, name: Str, other: Str, events: [Event]) -> Bool {
  giver = before.dives.row(name) else return false
  receiver = before.dives.row(other) else return false
  gave = after.dives.row(name) else return false
  got = after.dives.row(other) else return false
  litres = litres_due(before, giver, receiver)
  is_blind = before.world.silt.level(giver.at) >= 300
  is_copy_told = not is_blind and is_copy_due(giver, receiver)

  gave.air.tank == giver.air.tank - litres
    and got.air.tank == receiver.air.tank + litres
    and got.gifts_received == receiver.gifts_received + 1
    and has_copy(giver, receiver, got.slate)
    and got.copies_seen == receiver.copies_seen + (if is_copy_told { 1 } else { 0 })
    and identical(gave, Dive { ..giver, air: Air { ..giver.air, tank: gave.air.tank } })
    and identical(got, Dive {
      ..receiver,
      air: Air { ..receiver.air, tank: got.air.tank },
      is_signalling: false,
      gifts_received: got.gifts_received,
      slate: got.slate,
      copies_seen: got.copies_seen,
    })
    and (every third: Text {
      third == name or third == other or identical(after.dives.row(third), before.dives.row(third))
    })
    and if is_blind {
      events == [:shared_by_touch]
    } else if is_copy_told {
      events is [:shared(told), :copied_way_out] and told == litres
    } else {
      events is [:shared(told)] and told == litres
    }
}
