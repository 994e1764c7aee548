// The stored data, and the rules that every change to it has to follow.
import server/saved_state { Tx }
import server/store
import ./acceptance { Accepted }
import ./access
import ./catalog { Kind, Model }
import ./device { Device }
import ./names { Label, Name }
import ./older_data { SeatV1 }
import ./plan { Plan }
import ./stand_in { StandIns }

// A room, and a position in it. It's a tuple so that a table can find all of one room's.
pub type Place = (Name, Name)

// A device's hold on a position. `replaced` is the serial of the device that it took over from,
// and `placed_by` is the technician who put it there, if one did. `accepted` is the position's last
// acceptance. `is_confirmed` is whether a technician has said that the device belongs here, though
// its wall port is planned for another position.
pub data Seat {
  serial: Name,
  replaced: Name?,
  placed_at: Moment,
  placed_by: Text? = none,
  accepted: Accepted? = none,
  is_confirmed: Bool = false,
}

pub Seat is store.Row {
  version = 2
  fn upgrade(take old: SeatV1) -> Seat { old.upgraded() }
}

pub type State {
  pub models: store.Table<Name, Model> = store.Table(),
  // by model
  pub stand_ins: store.Table<Name, Frozen<StandIns>> = store.Table(),
  pub rooms: store.Table<Name, Plan, store.InMemory, RoomIndexes> = store.Table(),
  // by serial
  pub devices: store.Table<Name, Device, store.InMemory, DeviceIndexes> = store.Table(),

  // The key is a room and a position, so a position holds at most one device.
  pub seats: store.Table<Place, Seat, store.InMemory, SeatIndexes> = store.Table(),
}

pub State is store.Tables

pub const database = saved_state.Database<State>.new()

pub data RoomIndexes { pub wall_port: store.Index<Text> }

RoomIndexes is store.Indexes<Name, Plan> {
  fn add_keys(edit self, _room: Name, plan: Plan) {
    claim every port: Text {
      @wall_port.has(port) == ((old @wall_port).has(port) or plan.has_port(port))
    }

    for wall_port in plan.wall_ports() { @wall_port.add_unique(wall_port) }
  }
}

pub data DeviceIndexes { pub model: store.Index<Name> }

DeviceIndexes is store.Indexes<Name, Device> {
  fn add_keys(edit self, _serial: Name, device: Device) { @model.add(device.report.model) }
}

pub data SeatIndexes { pub serial: store.Index<Name> }

SeatIndexes is store.Indexes<Place, Seat> {
  // A device holds at most one position.
  fn add_keys(edit self, _place: Place, seat: Seat) { @serial.add_unique(seat.serial) }
}

pub State is saved_state.Stored {
  fn rules(before: State, after: State, edit tx: Tx) {
    // A new table won't compile until it's listed here.
    State { models, stand_ins, rooms, devices, seats } = after
    by_technician = tx.role >= access.technician_role

    same_intent = rooms.all_changes(before.rooms, (_, _, _) => by_technician)
      and models.all_changes(before.models, (_, _, _) => by_technician)
      and stand_ins.all_changes(before.stand_ins, (_, _, _) => by_technician)
    kept_intent = tx.keeps_rule("only a technician changes a plan or a model", same_intent)
    proved require kept_intent

    all_offered = models.all_changes(before.models, (model, _, _) => after.offers_stand_ins(model))
      and stand_ins.all_changes(before.stand_ins, (model, _, _) => after.offers_stand_ins(model))
    kept_offers = tx.keeps_rule("a model offers what its stand-ins use", all_offered)
    proved require kept_offers

    none_displaced = seats.all_changes(before.seats, ((room, position), old_seat, new_seat) => {
      held = old_seat else return true
      occupant = before.devices.get(held.serial) else return true
      if by_technician or new_seat?.serial == held.serial { return true }

      // One that's faulty or silent stays until it's replaced.
      if new_seat is not none { return not occupant.health(tx.now).is_healthy }
      moved = devices.get(held.serial) else return false
      wall_port = moved.report.wall_port
      wall_port != occupant.report.wall_port
        and before.rooms.read(room, plan => is_elsewhere(plan, position, wall_port)) != false
    })

    kept_occupants =
      tx.keeps_rule("a healthy occupant is never displaced automatically", none_displaced)
    proved require kept_occupants

    // A fleet may share a token, so the rules can't tell which device is calling. They take it to
    // be the one that's heard from in this change, and allow only one. If it stays in its seat, the
    // only change there is that its confirmation may end.
    only_itself = by_technician
      or devices.all_changes(before.devices, (serial, _, _) => {
        after.is_only_one_heard(before, serial, tx.now)
      })
        and seats.all_changes(before.seats, (_, old_seat, new_seat) => {
          seat = new_seat else return true
          if old_seat is some(was) and was.serial == seat.serial {
            if seat != (Seat { ..was, is_confirmed: false }) { return false }
          }

          after.is_only_one_heard(before, seat.serial, tx.now)
        })

    kept_others =
      tx.keeps_rule("a device's request only records and places that device", only_itself)
    proved require kept_others

    by_hand = seats.all_changes(before.seats, (_, old_seat, new_seat) => {
      seat = new_seat else return true
      accepted = seat.accepted else return true
      was = old_seat else return false
      if was.serial == seat.serial { return by_technician or was.accepted == accepted }
      accepted is :in_full(_)
        and was.accepted == accepted
        and before.model_of(was.serial) == after.model_of(seat.serial)
    })

    kept_reviews = tx.keeps_rule(
      "only a technician accepts a review, and it only passes to the same model in that position",
      by_hand,
    )
    proved require kept_reviews

    none_confirmed = seats.all_changes(before.seats, (_, _, seat) => seat?.is_confirmed != true)
    kept_confirmations =
      tx.keeps_rule("only a technician confirms an occupant", by_technician or none_confirmed)
    proved require kept_confirmations

    all_suited = seats.all_changes(before.seats, (_, _, new_seat) => {
      seat = new_seat else return true
      after.is_suited(seat.serial)
    })
      and devices.all_changes(before.devices, (serial, _, _) => after.is_suited(serial))
      and rooms.all_changes(before.rooms, (room, _, _) => {
        seats.all().under(room).values().all(seat => after.is_suited(seat.serial))
      })
      and models.all_changes(before.models, (model, was, now) => {
        was?.kind == now?.kind or not after.is_in_use(model)
      })

    tx.guard_rule("an occupant is of its position's kind, and plugged in in its room", all_suited)
  }
}

// Whether this device checked in just now, and no other's record has changed since `before`.
fn State.is_only_one_heard(self, before: State, serial: Name, now: Moment) -> Bool {
  @devices.read(serial, known => known.last_seen) == now
    and @devices.all_changes(before.devices, (changed, _, _) => changed == serial)
}

// Whether this wall port is outside the room, or is planned for another position of this one's kind
// and not for this one. It shares no code with `seating.has_left`, which it checks.
pub fn is_elsewhere(plan: Plan, position: Name, wall_port: Label) -> Bool {
  own = plan.positions.get(position) else return true
  if own.wall_port == wall_port { return false }
  if plan.positions.any((_, other) => other.wall_port == wall_port) {
    return plan.positions.any((_, other) => other.wall_port == wall_port and other.kind == own.kind)
  }

  not plan.spare_ports.has(wall_port)
}

// False if this device holds a position that isn't in the plan, takes another kind or is in
// another room.
pub fn State.is_suited(self, serial: Name) -> Bool {
  ((room, position), _) = @seats.find(it => it.serial, serial) else return true
  occupant = @devices.get(serial) else return false
  kind = @kind_of(occupant.report.model) else return false
  @room_at(occupant.report.wall_port) == room
    and @rooms.read(room, plan => plan.positions.get(position)?.kind == kind) == true
}

pub fn State.stand_ins_of(self, model: Name) -> Frozen<StandIns> {
  claim if @stand_ins.row(model) is some(saved) { result == saved } else { result.value.is_empty() }

  @stand_ins.get(model) else Frozen.of(StandIns([]))
}

// False if this model has stand-ins, and isn't in the catalog or doesn't offer what one uses.
fn State.offers_stand_ins(self, model: Name) -> Bool {
  items = @stand_ins.get(model) else return true
  @models.read(model, found => stand_in.find_unoffered(items.value, found) is none) == true
}

pub fn State.model_of(self, serial: Name) -> Name? {
  @devices.read(serial, known => copy known.report.model)
}

pub fn State.kind_of(self, model: Name) -> Kind? { @models.read(model, found => found.kind) }

pub fn State.room_at(self, wall_port: Str) -> Name? {
  // It's a room whose plan has this wall port, if there is one.
  claim if result is some(room) {
    @rooms.row(room) is some(plan) and plan.has_port(wall_port)
  } else {
    every room: Name { @rooms.row(room)?.has_port(wall_port) != true }
  }

  @rooms.all_with_key(it => it.wall_port, wall_port).keys().first()
}

// Whether a device of this model holds a position.
pub fn State.is_in_use(self, model: Name) -> Bool {
  serials = @devices.all_with_key(it => it.model, model).keys()
  serials.any(serial => @seats.count_by(it => it.serial, serial) > 0)
}
