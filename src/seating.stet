// Which device holds which position, and the steps that the ways of changing that have in common.
import ./acceptance
import ./device { Device }
import ./names { Name }
import ./state { Place, Seat, State }

pub fn place_of(state: State, serial: Name) -> Place? {
  claim if result is some(place) { state.seats.row(place)?.serial == serial }

  // It finds any position that the device holds.
  claim every place: Place {
    if state.seats.row(place)?.serial == serial { result == place }
  }

  (place, _) = try state.seats.find(it => it.serial, serial)
  place
}

pub fn occupant_of(state: State, seat: Seat) -> Device {
  state.devices.get(seat.serial) else panic("a seat's device is known")
}

// Returns none if the position is empty.
pub fn occupant_at(state: State, place: Place) -> Device? {
  occupant_of(state, try state.seats.get(place))
}

// The seat of a device that takes this position now.
pub fn next_seat(state: State, place: Place, serial: Name, now: Moment) -> Seat {
  was = state.seats.get(place) else return Seat { serial, replaced: none, placed_at: now }
  accepted = acceptance.inherited(state, was, serial)
  Seat { serial, replaced: was.serial, placed_at: now, accepted }
}

// Empties the position that this device holds, if there is one.
pub fn release(edit state: State, serial: Name) {
  if place_of(state, serial) is some(held) { state.seats.remove(held) }
}
