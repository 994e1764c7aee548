// What a device's check-in changes: its own record, and which position it holds.
import error
import ./acceptance { inherits_rightly }
import ./arrival { Arrival }
import ./device
import ./matching { Waiting }
import ./misplacement
import ./names { Label, Name }
import ./report { Report }
import ./seating { place_of }
import ./state { Place, Seat, State }
import ./state_rules { is_elsewhere }

const max_devices = 100_000

// Records a device's check-in, and gives it a position if it has none and plainly fills one.
// Returns why it waits, or none if it holds a position.
pub fn check_in(edit state: State, serial: Name, report: Report, now: Moment) -> Waiting? {
  // It's only refused as one device too many, or for using an occupant's serial as another model.
  claim if fails {
    match (old state).devices.row(serial) {
      none => (old state).devices.size() >= 100_000
      some(was) => was.report.model != report.model and place_of(old state, serial) is not none
    }
  }

  // An occupant never becomes another model.
  claim if succeeds and place_of(old state, serial) is not none {
    (old state).devices.row(serial)?.report.model == report.model
  }

  // It records this device's report, and leaves every other device's record alone.
  claim if succeeds {
    state.devices.differs_only_at(old state.devices, serial)
      and state.devices.row(serial) is some(known)
      and known.report == report
      and known.last_seen == now
      and known == device.after_check_in((old state).devices.row(serial), report, now)
  }

  // A position only gets a new occupant if that's this device, and the rules allow it.
  claim if succeeds {
    every room: Name, position: Name {
      if state.seats.row((room, position)) is some(seat)
          and (old state).seats.row((room, position))?.serial != seat.serial {
        seat.serial == serial
          and (old state).room_at(report.wall_port) == room
          and arrival_of(old state, state, room, serial, now) is some(arrival)
          and arrival.may_take(position)
          and not arrival.is_tied(position)
      }
    }
  }

  // A new occupant inherits its position's acceptance, if that was for the same model.
  claim if succeeds {
    every place: Place {
      if state.seats.row(place) is some(seat)
          and (old state).seats.row(place)?.serial != seat.serial {
        inherits_rightly(old state, place, report.model, seat)
      }
    }
  }

  // An occupant that stays keeps its seat as it was, with any review that was accepted. Only its
  // confirmation ends, if it has changed its wall port.
  claim if succeeds {
    every place: Place {
      if state.seats.row(place) is some(seat) and (old state).seats.row(place) is some(was) {
        has_moved = was.serial == serial
          and (old state).devices.row(serial)?.report.wall_port != report.wall_port
        seat.serial != was.serial
          or seat == Seat { ..was, is_confirmed: was.is_confirmed and not has_moved }
      }
    }
  }

  // A position is emptied exactly when its own occupant has moved away from it.
  claim if succeeds {
    every room: Name, position: Name {
      if (old state).seats.row((room, position)) is some(seat)
          and (old state).rooms.row(room) is some(plan)
          and plan.positions.has(position) {
        (state.seats.row((room, position)) is none)
          == (seat.serial == serial
            and (old state).devices.row(serial)?.report.wall_port != report.wall_port
            and is_elsewhere(plan, position, report.wall_port))
      }
    }
  }

  // It's told to wait exactly when it holds no position.
  claim if succeeds {
    (result is none) == any place: Place { state.seats.row(place)?.serial == serial }
  }

  // It only waits if the rules allow it no position in its wall port's room.
  claim if succeeds and result is not none and (old state).room_at(report.wall_port) is some(room) {
    if arrival_of(old state, state, room, serial, now) is some(arrival) {
      every position in arrival.plan.positions.keys() { not arrival.may_take(position) }
    }
  }

  previous = state.devices.get(serial)
  if previous is none and state.devices.size() >= max_devices {
    fail error.conflict("a technician has to remove some devices first", "too_many_devices")
  }

  device = device.after_check_in(previous, report, now)
  state.devices.put(serial, device)

  if place_of(state, serial) is some(held) {
    was = previous else panic("a seat's device is known")
    if was.report.model != report.model {
      fail error.conflict(
        "a device of another model holds a position under this serial",
        "serial_taken",
      )
    }

    if was.report.wall_port == report.wall_port { return none }
    if not has_left(state, held, report.wall_port) {
      misplacement.set_confirmed(edit state, held, false)
      return none
    }

    state.seats.remove(held)
  }

  room = state.room_at(report.wall_port) else return Waiting { reason: :unknown_port }
  proof if arrival_of(old state, state, room, serial, now) is some(arrival) {
    same_rules(arrival, Arrival { ..arrival, state, leaving: none })
  }

  match matching.judge(state, room, device, now) {
    :wait(waiting) => waiting
    :place(position) => {
      place = (room, position)

      // A device that has just left a position fits another better, so it doesn't take it back.
      prove (old state).seats.row(place)?.serial != serial
      state.seats.put(place, seating.next_seat(state, place, serial, now))
      none
    }
  }
}

// Whether an occupant that's now on this wall port has left its position. One that only avoids a
// dead port hasn't.
fn has_left(state: State, held: Place, wall_port: Label) -> Bool {
  claim if held is (room, position)
      and state.rooms.row(room) is some(plan)
      and plan.positions.has(position) {
    result == is_elsewhere(plan, position, wall_port)
  }

  // If it's still in the room, some other position of its kind fits it better than its own.
  claim if result and held is (room, position) and state.room_at(wall_port) == room {
    state.rooms.row(room) is some(plan)
      and plan.positions.get(position) is some(own)
      and own.wall_port != wall_port
      and any name in plan.positions.keys() {
        plan.positions[name].kind == own.kind and plan.positions[name].wall_port == wall_port
      }
  }

  (room, position) = held
  (new_room, plan) = state.rooms.find(it => it.wall_port, wall_port) else return true
  new_room != room or not plan.crossed_with(position, wall_port).is_empty()
}

// The rest is only for the claims above.

// The device as it has just checked in, among the others as they were `before`.
spec fn arrival_of(before: State, after: State, room: Name, serial: Name, now: Moment) -> Arrival? {
  (plan, newcomer) = (try before.rooms.row(room), try after.devices.row(serial))
  Arrival { state: before, room, plan, newcomer, now, leaving: serial }
}

proof fn same_rules(one: Arrival, other: Arrival) {
  require identical(one.plan, other.plan),
    identical(one.newcomer, other.newcomer),
    one.now == other.now
  require identical(one.state.models, other.state.models)
  require every position: Name {
    one.holder(position) == other.holder(position)
      and identical(one.occupant(position), other.occupant(position))
      and one.is_confirmed_on_port(position) == other.is_confirmed_on_port(position)
  }

  claim every position: Name {
    one.may_take(position) == other.may_take(position)
      and one.is_tied(position) == other.is_tied(position)
  }

  prove every position: Name { one.neighbors(position) == other.neighbors(position) }
}
