// Which device holds which position, and how that changes.
import error
import json { Json }
import ./catalog { Kind }
import ./device { Device, Health, Report }
import ./matching { Candidate, Fit, Verdict, Waiting }
import ./names { Name }
import ./state { Seat, State }

const max_devices = 100_000

pub data Place { room: Name, position: Name }

pub fn place_of(state: State, serial: Name) -> Place? {
  claim if result is some(place) {
    state.seats.row((place.room, place.position))?.serial == serial
  }

  ((room, position), _) = try state.seats.find(it => it.serial, serial)
  Place { room, position }
}

pub fn occupant_of(state: State, seat: Seat) -> Device {
  state.devices.get(seat.serial) else panic("a seat's device is known")
}

// Records a device's check-in, and gives it a position if it has none and plainly fills one.
// Returns why it waits, or none if it holds a position.
pub fn check_in(edit state: State, serial: Name, report: Report, now: Moment) -> Waiting? {
  previous = state.devices.get(serial)
  if previous is none and state.devices.size() >= max_devices {
    fail error.conflict("a technician has to remove some devices first", "too_many_devices")
  }

  device = device.after_check_in(previous, report, now)
  state.devices.put(serial, device)

  if place_of(state, serial) is some(held) {
    was = previous else panic("a seat's device is known")
    if was.report.model != report.model {
      fail error.conflict(
        "a device of another model holds a position under this serial",
        "serial_taken",
      )
    }

    if was.report.wall_port == report.wall_port or not has_left(state, held, report.wall_port) {
      return none
    }

    state.seats.remove((held.room, held.position))
  }

  room = state.room_at(report.wall_port) else return Waiting { reason: :unknown_port }
  match judge(state, room, device, now) {
    :wait(waiting) => waiting
    :place(position) => {
      replaced = state.seats.get((room, position))?.serial
      state.seats.put((room, position), Seat { serial, replaced, placed_at: now })
      none
    }
  }
}

// Whether an occupant that's now on this wall port has left its position. One that only avoids a
// dead port hasn't.
fn has_left(state: State, held: Place, wall_port: Str) -> Bool {
  (room, plan) = state.rooms.find(it => it.wall_port, wall_port) else return true
  if room != held.room { return true }

  own = plan.positions[held.position]
  own.wall_port != wall_port
    and plan.positions.any((_, other) => other.kind == own.kind and other.wall_port == wall_port)
}

// `replaces` has to name the occupant if that's healthy, so that a technician who's looking at an
// old review can't displace a device that has arrived since.
pub data Assignment is Json { serial: Name, replaces: Name? }

// Puts a device in a position that takes this `kind`, on a technician's word. It leaves any
// position that it held.
pub fn assign(
  edit state: State,
  place: Place,
  kind: Kind,
  assignment: Assignment,
  technician: Str,
  now: Moment,
) {
  serial = assignment.serial
  replaced = state.seats.get((place.room, place.position))?.serial
  if replaced == serial { return }

  newcomer = state.devices.get(serial)
    else fail error.conflict("no such device has checked in", "unknown_device")
  if state.room_at(newcomer.report.wall_port) != place.room {
    fail error.conflict("the device isn't plugged in in this room", "wrong_room")
  }

  if state.kind_of(newcomer.report.model) != kind {
    fail error.conflict("the device's model isn't in the catalog as a {kind}", "wrong_kind")
  }

  if not newcomer.health(now).is_healthy {
    fail error.conflict("the device is faulty or silent", "unhealthy_device")
  }

  if health_at(state, place.room, place.position, now)?.is_healthy == true
      and assignment.replaces != replaced {
    fail error.conflict("to displace a healthy occupant, give its serial as `replaces`", "occupied")
  }

  release(edit state, serial)
  seat = Seat { serial, replaced, placed_at: now, placed_by: technician }
  state.seats.put((place.room, place.position), seat)
}

// Empties the position that this device holds, if there is one.
pub fn release(edit state: State, serial: Name) {
  if place_of(state, serial) is some(held) { state.seats.remove((held.room, held.position)) }
}

// Empties the positions whose occupants no longer suit them, now that the room's plan has changed.
pub fn release_unsuited(edit state: State, room: Name) {
  for (place, seat) in state.seats.all().under(room).to_list() {
    if not state.is_suited(seat.serial) { state.seats.remove(place) }
  }
}

// Why a device that holds no position is still waiting, as things stand now.
pub fn why_waiting(state: State, newcomer: Device, now: Moment) -> Waiting {
  room = state.room_at(newcomer.report.wall_port) else return Waiting { reason: :unknown_port }
  match judge(state, room, newcomer, now) {
    :wait(waiting) => waiting
    :place(position) => Waiting { reason: :ready, positions: [position] }
  }
}

// What should happen to a device that's plugged in at `room` and holds no position.
fn judge(state: State, room: Name, newcomer: Device, now: Moment) -> Verdict {
  claim if result is :place(position) { is_vacant(state, room, position, now) }

  report = newcomer.report
  if report.faulty { return :wait(Waiting { reason: :faulty }) }
  kind = state.kind_of(report.model) else return :wait(Waiting { reason: :unknown_model })

  plan = state.rooms.get(room) else panic("the room exists")
  attached = state.seats.all()
    .under(room)
    .to_list()
    .filter(((_, seat)) => report.neighbors.has(seat.serial))
    .map((((_, position), _)) => copy position)

  var candidates = List<Candidate>()
  for name, position in plan.positions {
    invariant every it in candidates {
      if matching.is_vacancy(it) { is_vacant(state, room, it.position, now) }
    }

    if position.kind != kind { continue }
    fit = Fit {
      on_wall_port: position.wall_port == report.wall_port,
      neighbors: attached.count(other => plan.are_neighbors(name, other)),
    }

    candidates.push(Candidate { position: name, fit, occupant: health_at(state, room, name, now) })
  }

  matching.choose(candidates, newcomer.is_steady())
}

// The health of a position's occupant, or none if it's empty.
fn health_at(state: State, room: Name, position: Name, now: Moment) -> Health? {
  occupant_of(state, try state.seats.get((room, position))).health(now)
}

spec fn is_vacant(state: State, room: Name, position: Name, now: Moment) -> Bool {
  seat = state.seats.row((room, position)) else return true
  state.devices.row(seat.serial) is some(occupant) and not occupant.health(now).is_healthy
}
