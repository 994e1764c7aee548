// A review lists the settings that couldn't carry over to a position's occupant. It's open until a
// technician accepts it.
import error
import json { Json }
import ./acceptance { Acceptance }
import ./configuration
import ./names { Name }
import ./older_data
import ./state { Place, Seat, State }
import ./translation { Translation }

// `id` stands for this device and exactly these losses, so accepting it accepts nothing else.
pub data Review is Json {
  id: Text,
  room: Name,
  position: Name,
  serial: Name,
  lost: List<Translation>,
}

// Returns none if there are no losses.
pub fn review_of(state: State, place: Place, seat: Seat) -> Review? {
  // It has exactly the position's own settings that are lost on its occupant's own model.
  claim place is (room, position)
    and state.rooms.row(room) is some(plan)
    and plan.positions.get(position) is some(planned)
    and state.devices.row(seat.serial) is some(known)
    and state.models.row(known.report.model) is some(its_model)
    and match result {
      none =>
        translation.are_losses([], planned, its_model, state.stand_ins_of(known.report.model).value)
      some(review) => translation.are_losses(
        review.lost,
        planned,
        its_model,
        state.stand_ins_of(known.report.model).value,
      )
    }

  claim if result is some(review) {
    (review.room, review.position) == place and review.serial == seat.serial
  }

  (room, position) = place
  (model, stand_ins) = configuration.model_in(state, seat)
  lost = state.rooms.read(
    room,
    plan => translation.losses(plan.positions[position], model, stand_ins.value),
  ) else panic("a seat's room exists")

  if lost.is_empty() { return none }
  Review { id: id_of(seat.serial, lost), room, position, serial: seat.serial, lost }
}

// The order in which the plan lists its settings makes no difference.
pub fn id_of(serial: Name, lost: [Translation]) -> Text {
  fingerprint(serial, lost.sorted_by(it => it.setting[..]))
}

pub fn fingerprint(serial: Name, lost: [Translation]) -> Text {
  configuration.fingerprint("{serial}\n{json.encode(lost)}")
}

// Returns none if there are no losses, or a technician has accepted them.
pub fn open_review(state: State, place: Place, seat: Seat) -> Review? {
  claim if seat.accepted is none { result == review_of(state, place, seat) }

  // Any loss that wasn't accepted opens the whole review. So does one that's sent though it has a
  // tolerance, if it was accepted for another device. Nothing else does.
  claim if seat.accepted is some(:in_full(accepted))
      and review_of(state, place, seat) is some(whole) {
    is_own = accepted.serial == seat.serial
    place is (room, position)
      and state.rooms.row(room) is some(plan)
      and plan.positions.get(position) is some(planned)
      and if (every it in whole.lost {
        accepted.losses.value.has(it)
          and (is_own or it.value is none or planned.tolerance(it.setting) is none)
      }) {
        result is none
      } else {
        result == whole
      }
  }

  // Another device's acceptance never hides a number that's sent beyond its tolerance.
  claim if seat.accepted is some(:in_full(accepted))
      and accepted.serial != seat.serial
      and place is (room, position)
      and state.rooms.row(room) is some(plan)
      and plan.positions.get(position) is some(planned)
      and state.devices.row(seat.serial) is some(known)
      and state.models.row(known.report.model) is some(its_model) {
    every setting: Name {
      if translation.is_stray(
        planned,
        its_model,
        state.stand_ins_of(known.report.model).value,
        setting,
      ) {
        result is some(open) and any it in open.lost { it.setting == setting }
      }
    }
  }

  proof if place is (room, position)
      and state.rooms.row(room) is some(plan)
      and plan.positions.get(position) is some(planned)
      and state.devices.row(seat.serial) is some(known)
      and state.models.row(known.report.model) is some(its_model) {
    items = state.stand_ins_of(known.report.model).value
    prove every setting: Name {
      if translation.is_stray(planned, its_model, items, setting) {
        any it in translation.losses(planned, its_model, items) {
          it.setting == setting and it.value is not none
        }
      }
    } by {
      translation.no_stray_number_is_hidden(planned, its_model, items, setting)
    }
  }

  review = try review_of(state, place, seat)
  if review.is_accepted(state, seat) { none } else { some(review) }
}

pub fn Review.is_accepted(self, state: State, seat: Seat) -> Bool {
  match seat.accepted else return false {
    :in_full(accepted) => accepted.covers(self, state)
    :by_id(id) => older_data.acceptance_behind(id, state, seat, self)?.covers(self, state) == true
  }
}

// Accepts the position's review, if it still has this id. The plan keeps its intended settings, so
// the next device gets another chance at them.
pub fn accept(edit state: State, place: Place, id: Str) {
  var seat = error.found(state.seats.get(place))
  stale = error.conflict("the position's device or its losses have changed", "stale_review")
  review = review_of(state, place, seat) else fail stale
  if review.id != id { fail stale }

  seat.accepted = :in_full(Acceptance { serial: seat.serial, losses: Frozen.of(review.lost) })
  state.seats.put(place, seat)
}
