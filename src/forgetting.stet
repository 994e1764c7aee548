// Forgetting the devices that hold no position and have gone silent.
import ./names { Name }
import ./seating { place_of }
import ./state { Place, State }

// Forgets each of these devices that's silent and holds no position, and returns how many those
// were.
pub fn forget_silent(edit state: State, serials: [Name], now: Moment) -> Int {
  claim identical(state, State { ..old state, devices: state.devices })
  claim result == (old state).devices.size() - state.devices.size()
  claim every it: Name {
    state.devices.row(it)
      == if serials.has(it) and has_gone(old state, it, now) {
        none
      } else {
        (old state).devices.row(it)
      }
  }

  var forgotten = 0
  for done, serial in serials {
    invariant every it: Name {
      state.devices.row(it)
        == if serials[..done].has(it) and has_gone(old state, it, now) {
          none
        } else {
          (old state).devices.row(it)
        }
    }

    if state.devices.read(serial, known => known.is_silent(now)) == true
        and place_of(state, serial) is none {
      state.devices.remove(serial)
      forgotten += 1
    }
  }

  forgotten
}

// Whether it's no occupant, and hasn't been heard within two minutes.
spec fn has_gone(state: State, serial: Name, now: Moment) -> Bool {
  state.devices.row(serial) is some(known)
    and now - known.last_seen >= 2m
    and every place: Place { state.seats.row(place)?.serial != serial }
}
