// A position's last acceptance: which losses it covers, and which device inherits it.
import ./names { Name }
import ./review { Review }
import ./state { Place, Seat, State }
import ./translation { Translation }

// A technician accepted these losses in a review of the device `serial`. That's the position's
// occupant, or an earlier one if the acceptance has been inherited.
pub data Acceptance {
  serial: Name,
  losses: Frozen<List<Translation>>,  // Frozen, since check-ins copy many seats.
}

// How a seat keeps an acceptance. Only older builds saved one by its review's id (older_data.stet).
pub type Accepted = in_full(Acceptance) | by_id(Text)

// Whether this review of its position counts as accepted.
pub fn Acceptance.covers(self, review: Review, state: State) -> Bool {
  review.lost.all(it => @losses.value.has(it))
    and (@serial == review.serial or not exceeds_a_tolerance(review, state))
}

// Whether a number is sent further off than its tolerance, which has to be accepted for each
// device.
fn exceeds_a_tolerance(review: Review, state: State) -> Bool {
  state.rooms.read(review.room, plan => {
    planned = plan.positions[review.position]
    review.lost.any(it => it.value is not none and planned.tolerance(it.setting) is not none)
  }) else panic("a seat's room exists")
}

// What the device `heir` inherits when it takes over this seat.
pub fn inherited(state: State, seat: Seat, heir: Name) -> Accepted? {
  passes_on =
    seat.accepted is some(:in_full(_)) and state.model_of(seat.serial) == state.model_of(heir)
  if passes_on { seat.accepted } else { none }
}

// Whether this seat of a newcomer of `model` has the last acceptance at its place if it took over
// from the same model, and otherwise has none.
pub spec fn inherits_rightly(before: State, place: Place, model: Name, seat: Seat) -> Bool {
  if before.seats.row(place) is some(was)
      and before.devices.row(was.serial)?.report.model == model
      and was.accepted is some(:in_full(_)) {
    seat.accepted == was.accepted
  } else {
    seat.accepted is none
  }
}
