// The stored data, and the rules that every change to it has to follow.
import server/saved_state { Tx }
import server/store
import ./acceptance { Accepted }
import ./access
import ./catalog { Kind, Model }
import ./device { Device }
import ./names { Label, Name }
import ./older_data { SeatV1 }
import ./plan { Plan }
import ./stand_in { StandIns }
import ./state_rules

// A room, and a position in it. It's a tuple so that a table can find all of one room's.
pub type Place = (Name, Name)

// A device's hold on a position. `replaced` is the serial of the device that it took over from,
// and `placed_by` is the technician who put it there, if one did. `accepted` is the position's last
// acceptance. `is_confirmed` is whether a technician has said that the device belongs here, though
// its wall port is planned for another position.
pub data Seat {
  serial: Name,
  replaced: Name?,
  placed_at: Moment,
  placed_by: Text? = none,
  accepted: Accepted? = none,
  is_confirmed: Bool = false,
}

pub Seat is store.Row {
  version = 2
  fn upgrade(take old: SeatV1) -> Seat { old.upgraded() }
}

pub type State {
  pub models: store.Table<Name, Model> = store.Table(),
  // by model
  pub stand_ins: store.Table<Name, Frozen<StandIns>> = store.Table(),
  pub rooms: store.Table<Name, Plan, store.InMemory, RoomIndexes> = store.Table(),
  // by serial
  pub devices: store.Table<Name, Device, store.InMemory, DeviceIndexes> = store.Table(),

  // The key is a room and a position, so a position holds at most one device.
  pub seats: store.Table<Place, Seat, store.InMemory, SeatIndexes> = store.Table(),
}

pub State is store.Tables

pub const database = saved_state.Database<State>.new()

pub data RoomIndexes { pub wall_port: store.Index<Text> }

RoomIndexes is store.Indexes<Name, Plan> {
  fn add_keys(edit self, _room: Name, plan: Plan) {
    claim every port: Text {
      @wall_port.has(port) == ((old @wall_port).has(port) or plan.has_port(port))
    }

    for wall_port in plan.wall_ports() { @wall_port.add_unique(wall_port) }
  }
}

pub data DeviceIndexes { pub model: store.Index<Name> }

DeviceIndexes is store.Indexes<Name, Device> {
  fn add_keys(edit self, _serial: Name, device: Device) { @model.add(device.report.model) }
}

pub data SeatIndexes { pub serial: store.Index<Name> }

SeatIndexes is store.Indexes<Place, Seat> {
  // A device holds at most one position.
  fn add_keys(edit self, _place: Place, seat: Seat) { @serial.add_unique(seat.serial) }
}

pub State is saved_state.Stored {
  fn rules(before: State, after: State, edit tx: Tx) {
    // A new table won't compile until it's listed here.
    State { models: _, stand_ins: _, rooms: _, devices: _, seats: _ } = after
    by_technician = tx.role >= access.technician_role

    kept_intent = tx.keeps_rule(
      "only a technician changes a plan or a model",
      by_technician or state_rules.keeps_plans_and_models(before, after),
    )
    proved require kept_intent

    kept_offers = tx.keeps_rule(
      "a model offers what its stand-ins use",
      state_rules.keeps_stand_ins_offered(before, after),
    )
    proved require kept_offers

    kept_occupants = tx.keeps_rule(
      "a healthy occupant is never displaced automatically",
      by_technician or state_rules.keeps_healthy_occupants(before, after, tx.now),
    )
    proved require kept_occupants

    kept_others = tx.keeps_rule(
      "a device's request only records and places that device",
      by_technician or state_rules.affects_only_one_device(before, after, tx.now),
    )
    proved require kept_others

    kept_reviews = tx.keeps_rule(
      "only a technician accepts a review",
      by_technician or state_rules.accepts_nothing(before, after),
    )
    proved require kept_reviews

    kept_inheritance = tx.keeps_rule(
      "an acceptance only passes to the same model in its position",
      state_rules.newcomers_only_inherit(before, after),
    )
    proved require kept_inheritance

    kept_confirmations = tx.keeps_rule(
      "only a technician confirms an occupant",
      by_technician or state_rules.confirms_nobody(before, after),
    )
    proved require kept_confirmations

    tx.guard_rule(
      "an occupant is of its position's kind, and plugged in in its room",
      state_rules.keeps_occupants_suited(before, after),
    )
  }
}

// False if this device holds a position that isn't in the plan, takes another kind or is in
// another room.
pub fn State.is_suited(self, serial: Name) -> Bool {
  ((room, position), _) = @seats.find(it => it.serial, serial) else return true
  occupant = @devices.get(serial) else return false
  kind = @kind_of(occupant.report.model) else return false
  @room_at(occupant.report.wall_port) == room
    and @rooms.read(room, plan => plan.positions.get(position)?.kind == kind) == true
}

pub fn State.stand_ins_of(self, model: Name) -> Frozen<StandIns> {
  claim if @stand_ins.row(model) is some(saved) { result == saved } else { result.value.is_empty() }

  @stand_ins.get(model) else Frozen.of(StandIns([]))
}

pub fn State.model_of(self, serial: Name) -> Name? {
  @devices.read(serial, known => copy known.report.model)
}

pub fn State.kind_of(self, model: Name) -> Kind? { @models.read(model, found => found.kind) }

pub fn State.room_at(self, wall_port: Str) -> Name? {
  // It's a room whose plan has this wall port, if there is one.
  claim if result is some(room) {
    @rooms.row(room) is some(plan) and plan.has_port(wall_port)
  } else {
    every room: Name { @rooms.row(room)?.has_port(wall_port) != true }
  }

  @rooms.all_with_key(it => it.wall_port, wall_port).keys().first()
}

// Whether a device of this model holds a position.
pub fn State.is_in_use(self, model: Name) -> Bool {
  serials = @devices.all_with_key(it => it.model, model).keys()
  serials.any(serial => @seats.count_by(it => it.serial, serial) > 0)
}
