// What becomes of a room's occupants when its plan is changed or deleted.
import ./misplacement
import ./names { Name }
import ./seating
import ./state { Place, Seat, State }

// Now that the room's plan has changed, empties the positions whose occupants no longer suit them,
// and ends the confirmations of those that are no longer on another position's wall port.
pub fn follow_plan(edit state: State, room: Name) {
  // An occupant that suits its position keeps its seat, misplaced or not, and isn't newly
  // confirmed.
  claim every at: Place { is_kept_if_suited(old state, at, state.seats.row(at)) }

  for (place, seat) in state.seats.all().under(room).to_list() {
    invariant every at: Place { is_kept_if_suited(old state, at, state.seats.row(at)) }

    if not state.is_suited(seat.serial) {
      state.seats.remove(place)
    } else if seat.is_confirmed
        and not misplacement.is_crossed(state, place, seating.occupant_of(state, seat)) {
      misplacement.set_confirmed(edit state, place, false)
    }
  }
}

spec fn is_kept_if_suited(before: State, at: Place, after: Seat?) -> Bool {
  was = before.seats.row(at) else return after is none
  kept = after else return not before.is_suited(was.serial)
  kept == was or kept == Seat { ..was, is_confirmed: false }
}
