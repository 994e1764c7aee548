// Occupants whose wall port is planned for another position of their kind. Such an occupant is
// crossed, and it's misplaced unless a technician has confirmed it.
import ./device { Device }
import ./names { Name }
import ./seating { place_of }
import ./state { Place, State }

// The positions that this device's wall port is planned for, if it holds another of their kind and
// no technician has confirmed it there.
pub fn misplaced(state: State, serial: Name, known: Device) -> List<Name>? {
  claim if place_of(state, serial) is some((room, position))
      and state.seats.row((room, position))?.is_confirmed == false {
    wall_port = known.report.wall_port
    state.rooms.row(room) is some(plan)
      and (result is not none) == plan.is_crossed(position, wall_port)
      and if result is some(names) { names == plan.crossed_with(position, wall_port) }
  } else {
    result is none
  }

  (place, seat) = try state.seats.find(it => it.serial, serial)
  if seat.is_confirmed { return none }
  others = crossed_with(state, place, known)
  if others.is_empty() { none } else { some(others) }
}

fn crossed_with(state: State, place: Place, occupant: Device) -> List<Name> {
  (room, position) = place
  state.rooms.read(room, plan => plan.crossed_with(position, occupant.report.wall_port))
    else panic("a seat's room exists")
}

pub fn is_crossed(state: State, place: Place, occupant: Device) -> Bool {
  not crossed_with(state, place, occupant).is_empty()
}

pub fn set_confirmed(edit state: State, place: Place, is_confirmed: Bool) {
  _ = state.seats.update(place, seat => { seat.is_confirmed = is_confirmed })
}
