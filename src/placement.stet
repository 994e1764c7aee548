// A technician's placement of a device in a position.
import error
import json { Json }
import ./acceptance { inherits_rightly }
import ./catalog { Kind }
import ./misplacement
import ./names { Name }
import ./seating
import ./state { Place, Seat, State }

// `replaces` has to name the occupant if that's healthy, so that a technician who's looking at an
// old review can't displace a device that has arrived since.
pub data Assignment is Json { serial: Name, replaces: Name? }

// Puts a device in a position that takes this `kind`, on a technician's word. It leaves any
// position that it held, and is confirmed if its wall port is planned for another of that kind.
pub fn assign(
  edit state: State,
  place: Place,
  kind: Kind,
  assignment: Assignment,
  technician: Str,
  now: Moment,
) {
  // The device gets the position, and is confirmed exactly if it's on another's wall port.
  claim if succeeds {
    state.seats.row(place) is some(seat)
      and seat.serial == assignment.serial
      and place is (room, position)
      and state.rooms.row(room) is some(plan)
      and state.devices.row(seat.serial) is some(known)
      and seat.is_confirmed == plan.is_crossed(position, known.report.wall_port)
  }

  // An occupant that was heard within two minutes, with no fault, is only displaced by name.
  claim if succeeds
      and (old state).seats.row(place) is some(was)
      and was.serial != assignment.serial
      and (old state).devices.row(was.serial) is some(known) {
    assignment.replaces == was.serial or known.report.faulty or now - known.last_seen >= 2m
  }

  // A new occupant inherits its position's acceptance, if that was for the same model.
  claim if succeeds and (old state).seats.row(place)?.serial != assignment.serial {
    state.seats.row(place) is some(seat)
      and state.devices.row(seat.serial) is some(known)
      and inherits_rightly(old state, place, known.report.model, seat)
  }

  // No other position changes, except one that this device leaves.
  claim every other: Place {
    if other != place and state.seats.row(other) != (old state).seats.row(other) {
      state.seats.row(other) is none and (old state).seats.row(other)?.serial == assignment.serial
    }
  }

  // Placing a device where it already is changes nothing but its confirmation.
  claim if (old state).seats.row(place) is some(was)
      and was.serial == assignment.serial
      and (old state).devices.row(was.serial) is not none {
    succeeds
      and identical(state, State { ..old state, seats: state.seats })
      and state.seats.differs_only_at(old state.seats, place)
      and state.seats.row(place) is some(seat)
      and seat == Seat { ..was, is_confirmed: seat.is_confirmed }
  }

  (room, _) = place
  serial = assignment.serial
  replaced = state.seats.get(place)?.serial
  newcomer = state.devices.get(serial)
    else fail error.conflict("no such device has checked in", "unknown_device")
  is_confirmed = misplacement.is_crossed(state, place, newcomer)
  if replaced == serial {
    return misplacement.set_confirmed(edit state, place, is_confirmed)
  }

  if state.room_at(newcomer.report.wall_port) != room {
    fail error.conflict("the device isn't plugged in in this room", "wrong_room")
  }

  if state.kind_of(newcomer.report.model) != kind {
    fail error.conflict("the device's model isn't in the catalog as a {kind}", "wrong_kind")
  }

  if not newcomer.health(now).is_healthy {
    fail error.conflict("the device is faulty or silent", "unhealthy_device")
  }

  if seating.occupant_at(state, place)?.health(now).is_healthy == true
      and assignment.replaces != replaced {
    fail error.conflict("to displace a healthy occupant, give its serial as `replaces`", "occupied")
  }

  seat = Seat {
    ..seating.next_seat(state, place, serial, now),
    placed_by: technician,
    is_confirmed,
  }

  seating.release(edit state, serial)
  state.seats.put(place, seat)
}
