// The checks behind `State.rules`, in the same order. Each compares the stored data before and
// after one change.
import ./names { Label, Name }
import ./plan { Plan }
import ./stand_in
import ./state { Seat, State }

pub fn keeps_plans_and_models(before: State, after: State) -> Bool {
  after.rooms.all_changes(before.rooms, (_, _, _) => false)
    and after.models.all_changes(before.models, (_, _, _) => false)
    and after.stand_ins.all_changes(before.stand_ins, (_, _, _) => false)
}

pub fn keeps_stand_ins_offered(before: State, after: State) -> Bool {
  after.models.all_changes(before.models, (model, _, _) => offers_stand_ins(after, model))
    and after.stand_ins.all_changes(
      before.stand_ins,
      (model, _, _) => offers_stand_ins(after, model),
    )
}

// False if this model has stand-ins, and isn't in the catalog or doesn't offer what one uses.
fn offers_stand_ins(state: State, model: Name) -> Bool {
  items = state.stand_ins.get(model) else return true
  state.models.read(model, found => stand_in.find_unoffered(items.value, found) is none) == true
}

pub fn keeps_healthy_occupants(before: State, after: State, now: Moment) -> Bool {
  after.seats.all_changes(before.seats, ((room, position), old_seat, new_seat) => {
    held = old_seat else return true
    occupant = before.devices.get(held.serial) else return true
    if new_seat?.serial == held.serial { return true }

    // One that's faulty or silent stays until it's replaced.
    if new_seat is not none { return not occupant.health(now).is_healthy }
    moved = after.devices.get(held.serial) else return false
    wall_port = moved.report.wall_port
    wall_port != occupant.report.wall_port
      and before.rooms.read(room, plan => is_elsewhere(plan, position, wall_port)) != false
  })
}

// Whether this wall port is outside the room, or is planned for another position of this one's kind
// and not for this one. It shares no code with `check_ins.has_left`, which it checks.
pub fn is_elsewhere(plan: Plan, position: Name, wall_port: Label) -> Bool {
  own = plan.positions.get(position) else return true
  if own.wall_port == wall_port { return false }
  if plan.positions.any((_, other) => other.wall_port == wall_port) {
    return plan.positions.any((_, other) => other.wall_port == wall_port and other.kind == own.kind)
  }

  not plan.spare_ports.has(wall_port)
}

// A fleet may share a token, so the rules can't tell which device is calling. They take it to be
// the one that's heard from in this change, and allow only one. If it stays in its seat, the only
// change there is that its confirmation may end.
pub fn affects_only_one_device(before: State, after: State, now: Moment) -> Bool {
  after.devices.all_changes(before.devices, (serial, _, _) => {
    is_only_one_heard(before, after, serial, now)
  })
    and after.seats.all_changes(before.seats, (_, old_seat, new_seat) => {
      seat = new_seat else return true
      if old_seat is some(was) and was.serial == seat.serial {
        if seat != (Seat { ..was, is_confirmed: false }) { return false }
      }

      is_only_one_heard(before, after, seat.serial, now)
    })
}

// Whether this device checked in just now, and no other's record has changed.
fn is_only_one_heard(before: State, after: State, serial: Name, now: Moment) -> Bool {
  after.devices.read(serial, known => known.last_seen) == now
    and after.devices.all_changes(before.devices, (changed, _, _) => changed == serial)
}

// Each occupant that stays has no acceptance but the one that it had.
pub fn accepts_nothing(before: State, after: State) -> Bool {
  after.seats.all_changes(before.seats, (_, old_seat, new_seat) => {
    was = old_seat else return true
    seat = new_seat else return true
    was.serial != seat.serial or seat.accepted is none or seat.accepted == was.accepted
  })
}

// Each new occupant has no acceptance but that of its predecessor, which has to be the same model.
// It's kept apart from `acceptance.inherited`, which it checks.
pub fn newcomers_only_inherit(before: State, after: State) -> Bool {
  after.seats.all_changes(before.seats, (_, old_seat, new_seat) => {
    seat = new_seat else return true
    accepted = seat.accepted else return true
    was = old_seat else return false
    if was.serial == seat.serial { return true }
    accepted is :in_full(_)
      and was.accepted == accepted
      and before.model_of(was.serial) == after.model_of(seat.serial)
  })
}

pub fn confirms_nobody(before: State, after: State) -> Bool {
  after.seats.all_changes(before.seats, (_, _, seat) => seat?.is_confirmed != true)
}

pub fn keeps_occupants_suited(before: State, after: State) -> Bool {
  after.seats.all_changes(before.seats, (_, _, new_seat) => {
    seat = new_seat else return true
    after.is_suited(seat.serial)
  })
    and after.devices.all_changes(before.devices, (serial, _, _) => after.is_suited(serial))
    and after.rooms.all_changes(before.rooms, (room, _, _) => {
      after.seats.all().under(room).values().all(seat => after.is_suited(seat.serial))
    })
    and after.models.all_changes(before.models, (model, was, now) => {
      was?.kind == now?.kind or not after.is_in_use(model)
    })
}
