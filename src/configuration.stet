// What an occupant is told to do. It's worked out afresh from the plan each time and never stored,
// so a swap, a new plan or a corrected model reaches every device at its next check-in.
import codec
import json { Json }
import sha256
import ./catalog { Model }
import ./names { Name }
import ./plan { Plan }
import ./seating
import ./stand_in { StandIns }
import ./state { Seat, State }
import ./translation { Translation, Value }

pub data Companion { position: Name, serial: Name }

pub data Configuration {
  room: Name,
  position: Name,
  settings: Map<Name, Value>,
  pair_with: List<Companion>,
}

pub Configuration is Json

// Returns none if the device holds no position.
pub fn for_device(state: State, serial: Name) -> Configuration? {
  claim if result is some(found) { is_meant_for(state, serial, found) }

  ((room, position), seat) = try state.seats.find(it => it.serial, serial)
  state.rooms.read(room, plan => of(state, room, plan, position, seat))
    else panic("a seat's room exists")
}

// Whether this names the position that the device holds, and has that position's intended settings
// as the device's own model takes them with its stand-ins, and just the present occupants of its
// companions' positions.
pub spec fn is_meant_for(state: State, serial: Name, sent: Configuration) -> Bool {
  state.seats.row((sent.room, sent.position))?.serial == serial
    and state.rooms.row(sent.room) is some(plan)
    and plan.positions.get(sent.position) is some(position)
    and state.devices.row(serial) is some(known)
    and state.models.row(known.report.model) is some(model)
    and translation.is_translated(
      sent.settings,
      position,
      model,
      state.stand_ins_of(known.report.model).value,
    )
    and (every it in sent.pair_with {
      is_paired(plan, sent.position, it.position)
        and state.seats.row((sent.room, it.position))?.serial == it.serial
    })
    and every other in plan.positions.keys() {
      if is_paired(plan, sent.position, other)
          and state.seats.row((sent.room, other)) is some(seat) {
        sent.pair_with.has(Companion { position: other, serial: seat.serial })
      }
    }
}

// The configuration for the device that holds `seat`, which is at `position` of `room`.
pub fn of(state: State, room: Name, plan: Plan, position: Name, seat: Seat) -> Configuration {
  (model, stand_ins) = model_in(state, seat)
  Configuration {
    room,
    position,
    settings: translation.values_to_send(plan.positions[position], model, stand_ins.value),
    pair_with: companions(state, room, plan, position),
  }
}

// What became of each of the position's intended settings on the model that holds `seat`.
pub fn translations(state: State, plan: Plan, position: Name, seat: Seat) -> List<Translation> {
  (model, stand_ins) = model_in(state, seat)
  translation.translate_all(plan.positions[position], model, stand_ins.value)
}

// The model of the device that holds `seat`, and that model's stand-ins.
pub fn model_in(state: State, seat: Seat) -> (Model, Frozen<StandIns>) {
  name = seating.occupant_of(state, seat).report.model
  model = state.models.get(name) else panic("an occupant's model is known")
  (model, state.stand_ins_of(name))
}

fn companions(state: State, room: Name, plan: Plan, position: Name) -> List<Companion> {
  // Each companion is the device that now holds a position that's paired with this one.
  claim every it in result {
    is_paired(plan, position, it.position)
      and state.seats.row((room, it.position))?.serial == it.serial
  }

  // None is left out.
  claim every other in plan.positions.keys() {
    if is_paired(plan, position, other) and state.seats.row((room, other)) is some(seat) {
      result.has(Companion { position: other, serial: seat.serial })
    }
  }

  plan.positions.keys().filter_map(other => {
    if not plan.are_paired(position, other) { return none }
    seat = try state.seats.get((room, other))
    Companion { position: other, serial: seat.serial }
  })
}

spec fn is_paired(plan: Plan, one: Name, other: Name) -> Bool {
  plan.positions.get(one)?.pairs_with.has(other) == true
    or plan.positions.get(other)?.pairs_with.has(one) == true
}

// A device applies its configuration when this changes, and then reports it as `applied`. The
// order in which the plan lists its settings and positions makes no difference.
pub fn Configuration.revision(self) -> Text {
  in_order = Configuration {
    ..self,
    settings: Map.of(@settings.keys().sorted(), setting => (copy setting, @settings[setting])),
    pair_with: @pair_with.sorted_by(it => it.position[..]),
  }

  fingerprint(json.encode(in_order))
}

pub fn fingerprint(text: Str) -> Text { codec.hex(sha256.sha256(text)[..12]) }
