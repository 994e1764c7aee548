// Which device holds which position, and how that changes.
import error
import json { Json }
import ./acceptance { inherits_rightly }
import ./arrival { Arrival }
import ./catalog { Kind }
import ./device { Device, Report }
import ./matching { Waiting }
import ./names { Label, Name }
import ./plan { Plan }
import ./state { Place, Seat, State, is_elsewhere }

const max_devices = 100_000

pub fn place_of(state: State, serial: Name) -> Place? {
  claim if result is some(place) { state.seats.row(place)?.serial == serial }

  // It finds any position that the device holds.
  claim every place: Place {
    if state.seats.row(place)?.serial == serial { result == place }
  }

  (place, _) = try state.seats.find(it => it.serial, serial)
  place
}

pub fn occupant_of(state: State, seat: Seat) -> Device {
  state.devices.get(seat.serial) else panic("a seat's device is known")
}

// Records a device's check-in, and gives it a position if it has none and plainly fills one.
// Returns why it waits, or none if it holds a position.
pub fn check_in(edit state: State, serial: Name, report: Report, now: Moment) -> Waiting? {
  // It's only refused as one device too many, or for using an occupant's serial as another model.
  claim if fails {
    match (old state).devices.row(serial) {
      none => (old state).devices.size() >= 100_000
      some(was) => was.report.model != report.model and place_of(old state, serial) is not none
    }
  }

  // An occupant never becomes another model.
  claim if succeeds and place_of(old state, serial) is not none {
    (old state).devices.row(serial)?.report.model == report.model
  }

  // It records this device's report, and leaves every other device's record alone.
  claim if succeeds {
    state.devices.differs_only_at(old state.devices, serial)
      and state.devices.row(serial) is some(known)
      and known.report == report
      and known.last_seen == now
      and known == device.after_check_in((old state).devices.row(serial), report, now)
  }

  // A position only gets a new occupant if that's this device, and the rules allow it.
  claim if succeeds {
    every room: Name, position: Name {
      if state.seats.row((room, position)) is some(seat)
          and (old state).seats.row((room, position))?.serial != seat.serial {
        seat.serial == serial
          and (old state).room_at(report.wall_port) == room
          and arrival_of(old state, state, room, serial, now) is some(arrival)
          and arrival.may_take(position)
          and not arrival.is_tied(position)
      }
    }
  }

  // A new occupant inherits its position's acceptance, if that was for the same model.
  claim if succeeds {
    every place: Place {
      if state.seats.row(place) is some(seat)
          and (old state).seats.row(place)?.serial != seat.serial {
        inherits_rightly(old state, place, report.model, seat)
      }
    }
  }

  // An occupant that stays keeps its seat as it was, with any review that was accepted. Only its
  // confirmation ends, if it has changed its wall port.
  claim if succeeds {
    every place: Place {
      if state.seats.row(place) is some(seat) and (old state).seats.row(place) is some(was) {
        has_moved = was.serial == serial
          and (old state).devices.row(serial)?.report.wall_port != report.wall_port
        seat.serial != was.serial
          or seat == Seat { ..was, is_confirmed: was.is_confirmed and not has_moved }
      }
    }
  }

  // A position is emptied exactly when its own occupant has moved away from it.
  claim if succeeds {
    every room: Name, position: Name {
      if (old state).seats.row((room, position)) is some(seat)
          and (old state).rooms.row(room) is some(plan)
          and plan.positions.has(position) {
        (state.seats.row((room, position)) is none)
          == (seat.serial == serial
            and (old state).devices.row(serial)?.report.wall_port != report.wall_port
            and is_elsewhere(plan, position, report.wall_port))
      }
    }
  }

  // It's told to wait exactly when it holds no position.
  claim if succeeds {
    (result is none) == any place: Place { state.seats.row(place)?.serial == serial }
  }

  // It only waits if the rules allow it no position in its wall port's room.
  claim if succeeds and result is not none and (old state).room_at(report.wall_port) is some(room) {
    if arrival_of(old state, state, room, serial, now) is some(arrival) {
      every position in arrival.plan.positions.keys() { not arrival.may_take(position) }
    }
  }

  previous = state.devices.get(serial)
  if previous is none and state.devices.size() >= max_devices {
    fail error.conflict("a technician has to remove some devices first", "too_many_devices")
  }

  device = device.after_check_in(previous, report, now)
  state.devices.put(serial, device)

  if place_of(state, serial) is some(held) {
    was = previous else panic("a seat's device is known")
    if was.report.model != report.model {
      fail error.conflict(
        "a device of another model holds a position under this serial",
        "serial_taken",
      )
    }

    if was.report.wall_port == report.wall_port { return none }
    if not has_left(state, held, report.wall_port) {
      set_confirmed(edit state, held, false)
      return none
    }

    state.seats.remove(held)
  }

  room = state.room_at(report.wall_port) else return Waiting { reason: :unknown_port }
  proof if arrival_of(old state, state, room, serial, now) is some(arrival) {
    same_rules(arrival, Arrival { ..arrival, state, leaving: none })
  }

  match matching.judge(state, room, device, now) {
    :wait(waiting) => waiting
    :place(position) => {
      place = (room, position)

      // A device that has just left a position fits another better, so it doesn't take it back.
      prove (old state).seats.row(place)?.serial != serial
      state.seats.put(place, next_seat(state, place, serial, now))
      none
    }
  }
}

// The seat of a device that takes this position now.
fn next_seat(state: State, place: Place, serial: Name, now: Moment) -> Seat {
  was = state.seats.get(place) else return Seat { serial, replaced: none, placed_at: now }
  accepted = acceptance.inherited(state, was, serial)
  Seat { serial, replaced: was.serial, placed_at: now, accepted }
}

// The device as it has just checked in, among the others as they were `before`.
spec fn arrival_of(before: State, after: State, room: Name, serial: Name, now: Moment) -> Arrival? {
  (plan, newcomer) = (try before.rooms.row(room), try after.devices.row(serial))
  Arrival { state: before, room, plan, newcomer, now, leaving: serial }
}

proof fn same_rules(one: Arrival, other: Arrival) {
  require identical(one.plan, other.plan),
    identical(one.newcomer, other.newcomer),
    one.now == other.now
  require identical(one.state.models, other.state.models)
  require every position: Name {
    one.holder(position) == other.holder(position)
      and identical(one.occupant(position), other.occupant(position))
      and one.is_confirmed_on_port(position) == other.is_confirmed_on_port(position)
  }

  claim every position: Name {
    one.may_take(position) == other.may_take(position)
      and one.is_tied(position) == other.is_tied(position)
  }

  prove every position: Name { one.neighbors(position) == other.neighbors(position) }
}

// Whether an occupant that's now on this wall port has left its position. One that only avoids a
// dead port hasn't.
fn has_left(state: State, held: Place, wall_port: Label) -> Bool {
  claim if held is (room, position)
      and state.rooms.row(room) is some(plan)
      and plan.positions.has(position) {
    result == is_elsewhere(plan, position, wall_port)
  }

  // If it's still in the room, some other position of its kind fits it better than its own.
  claim if result and held is (room, position) and state.room_at(wall_port) == room {
    state.rooms.row(room) is some(plan)
      and plan.positions.get(position) is some(own)
      and own.wall_port != wall_port
      and any name in plan.positions.keys() {
        plan.positions[name].kind == own.kind and plan.positions[name].wall_port == wall_port
      }
  }

  (room, position) = held
  (new_room, plan) = state.rooms.find(it => it.wall_port, wall_port) else return true
  new_room != room or not plan.crossed_with(position, wall_port).is_empty()
}

// The positions that this device's wall port is planned for, if it holds another of their kind and
// no technician has confirmed it there.
pub fn misplaced(state: State, serial: Name, known: Device) -> List<Name>? {
  claim if place_of(state, serial) is some((room, position))
      and state.seats.row((room, position))?.is_confirmed == false {
    wall_port = known.report.wall_port
    state.rooms.row(room) is some(plan)
      and (result is not none) == plan.is_crossed(position, wall_port)
      and if result is some(names) { names == plan.crossed_with(position, wall_port) }
  } else {
    result is none
  }

  (place, seat) = try state.seats.find(it => it.serial, serial)
  if seat.is_confirmed { return none }
  others = crossed_with(state, place, known)
  if others.is_empty() { none } else { some(others) }
}

fn crossed_with(state: State, place: Place, occupant: Device) -> List<Name> {
  (room, position) = place
  state.rooms.read(room, plan => plan.crossed_with(position, occupant.report.wall_port))
    else panic("a seat's room exists")
}

fn is_crossed(state: State, place: Place, occupant: Device) -> Bool {
  not crossed_with(state, place, occupant).is_empty()
}

fn set_confirmed(edit state: State, place: Place, is_confirmed: Bool) {
  _ = state.seats.update(place, seat => { seat.is_confirmed = is_confirmed })
}

// `replaces` has to name the occupant if that's healthy, so that a technician who's looking at an
// old review can't displace a device that has arrived since.
pub data Assignment is Json { serial: Name, replaces: Name? }

// Puts a device in a position that takes this `kind`, on a technician's word. It leaves any
// position that it held, and is confirmed if its wall port is planned for another of that kind.
pub fn assign(
  edit state: State,
  place: Place,
  kind: Kind,
  assignment: Assignment,
  technician: Str,
  now: Moment,
) {
  // The device gets the position, and is confirmed exactly if it's on another's wall port.
  claim if succeeds {
    state.seats.row(place) is some(seat)
      and seat.serial == assignment.serial
      and place is (room, position)
      and state.rooms.row(room) is some(plan)
      and state.devices.row(seat.serial) is some(known)
      and seat.is_confirmed == plan.is_crossed(position, known.report.wall_port)
  }

  // An occupant that was heard within two minutes, with no fault, is only displaced by name.
  claim if succeeds
      and (old state).seats.row(place) is some(was)
      and was.serial != assignment.serial
      and (old state).devices.row(was.serial) is some(known) {
    assignment.replaces == was.serial or known.report.faulty or now - known.last_seen >= 2m
  }

  // A new occupant inherits its position's acceptance, if that was for the same model.
  claim if succeeds and (old state).seats.row(place)?.serial != assignment.serial {
    state.seats.row(place) is some(seat)
      and state.devices.row(seat.serial) is some(known)
      and inherits_rightly(old state, place, known.report.model, seat)
  }

  // No other position changes, except one that this device leaves.
  claim every other: Place {
    if other != place and state.seats.row(other) != (old state).seats.row(other) {
      state.seats.row(other) is none and (old state).seats.row(other)?.serial == assignment.serial
    }
  }

  // Placing a device where it already is changes nothing but its confirmation.
  claim if (old state).seats.row(place) is some(was)
      and was.serial == assignment.serial
      and (old state).devices.row(was.serial) is not none {
    succeeds
      and identical(state, State { ..old state, seats: state.seats })
      and state.seats.differs_only_at(old state.seats, place)
      and state.seats.row(place) is some(seat)
      and seat == Seat { ..was, is_confirmed: seat.is_confirmed }
  }

  (room, _) = place
  serial = assignment.serial
  replaced = state.seats.get(place)?.serial
  newcomer = state.devices.get(serial)
    else fail error.conflict("no such device has checked in", "unknown_device")
  is_confirmed = is_crossed(state, place, newcomer)
  if replaced == serial { return set_confirmed(edit state, place, is_confirmed) }

  if state.room_at(newcomer.report.wall_port) != room {
    fail error.conflict("the device isn't plugged in in this room", "wrong_room")
  }

  if state.kind_of(newcomer.report.model) != kind {
    fail error.conflict("the device's model isn't in the catalog as a {kind}", "wrong_kind")
  }

  if not newcomer.health(now).is_healthy {
    fail error.conflict("the device is faulty or silent", "unhealthy_device")
  }

  if occupant_at(state, place)?.health(now).is_healthy == true and assignment.replaces != replaced {
    fail error.conflict("to displace a healthy occupant, give its serial as `replaces`", "occupied")
  }

  seat = Seat { ..next_seat(state, place, serial, now), placed_by: technician, is_confirmed }
  release(edit state, serial)
  state.seats.put(place, seat)
}

// Empties the position that this device holds, if there is one.
pub fn release(edit state: State, serial: Name) {
  if place_of(state, serial) is some(held) { state.seats.remove(held) }
}

// Forgets each of these devices that's silent and holds no position, and returns how many those
// were.
pub fn forget_silent(edit state: State, serials: [Name], now: Moment) -> Int {
  claim identical(state, State { ..old state, devices: state.devices })
  claim result == (old state).devices.size() - state.devices.size()
  claim every it: Name {
    state.devices.row(it)
      == if serials.has(it) and has_gone(old state, it, now) {
        none
      } else {
        (old state).devices.row(it)
      }
  }

  var forgotten = 0
  for done, serial in serials {
    invariant every it: Name {
      state.devices.row(it)
        == if serials[..done].has(it) and has_gone(old state, it, now) {
          none
        } else {
          (old state).devices.row(it)
        }
    }

    if state.devices.read(serial, known => known.is_silent(now)) == true
        and place_of(state, serial) is none {
      state.devices.remove(serial)
      forgotten += 1
    }
  }

  forgotten
}

// Whether it's no occupant, and hasn't been heard within two minutes.
spec fn has_gone(state: State, serial: Name, now: Moment) -> Bool {
  state.devices.row(serial) is some(known)
    and now - known.last_seen >= 2m
    and every place: Place { state.seats.row(place)?.serial != serial }
}

// Now that the room's plan has changed, empties the positions whose occupants no longer suit them,
// and ends the confirmations of those that are no longer on another position's wall port.
pub fn follow_plan(edit state: State, room: Name) {
  // An occupant that suits its position keeps its seat, misplaced or not, and isn't newly
  // confirmed.
  claim every at: Place { is_kept_if_suited(old state, at, state.seats.row(at)) }

  for (place, seat) in state.seats.all().under(room).to_list() {
    invariant every at: Place { is_kept_if_suited(old state, at, state.seats.row(at)) }

    if not state.is_suited(seat.serial) {
      state.seats.remove(place)
    } else if seat.is_confirmed and not is_crossed(state, place, occupant_of(state, seat)) {
      set_confirmed(edit state, place, false)
    }
  }
}

spec fn is_kept_if_suited(before: State, at: Place, after: Seat?) -> Bool {
  was = before.seats.row(at) else return after is none
  kept = after else return not before.is_suited(was.serial)
  kept == was or kept == Seat { ..was, is_confirmed: false }
}

// Returns none if the position is empty.
fn occupant_at(state: State, place: Place) -> Device? {
  occupant_of(state, try state.seats.get(place))
}
