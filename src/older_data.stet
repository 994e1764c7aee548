// Acceptances that older builds saved. Before there were stand-ins, one had only its review's id.
import server/http { Request }
import ./access { Technician }
import ./configuration
import ./names { Name }
import ./plan { Position }
import ./review { Review, fingerprint, id_of, review_of }
import ./state { database, Seat, State }
import ./translation { Translation }

// The losses that this id stands for, if they can be told. They may be those of today's review, or
// those that there would be with no tolerances or stand-ins, as there were none then. The oldest
// ids followed the plan's order.
pub fn losses_behind(
  id: Str,
  state: State,
  seat: Seat,
  today: Review,
) -> Frozen<List<Translation>>? {
  if id == today.id or id == fingerprint(today.serial, today.lost) { return Frozen.of(today.lost) }

  (model, _) = configuration.model_in(state, seat)
  plain = state.rooms.read(today.room, plan => {
    translation.losses(Position { ..plan.positions[today.position], tolerances: none }, model, [])
  }) else panic("a seat's room exists")

  if id != id_of(today.serial, plain) and id != fingerprint(today.serial, plain) { return none }
  Frozen.of(plain)
}

const batch_size = 100

// Saves the losses of the older acceptances of this model's occupants, since an id alone may not
// tell them once its stand-ins have changed. It goes in batches, so as not to hold up check-ins.
pub fn complete_acceptances(technician: Technician, request: Request, model: Name) {
  places = database.read(request, state => {
    state.devices.all_with_key(it => it.model, model).keys().filter_map(serial => {
      (place, seat) = try state.seats.find(it => it.serial, serial)
      if seat.accepted is not none and seat.accepted_losses is none { some(place) } else { none }
    })
  })

  for batch in places.chunks(batch_size) {
    database.change(technician, (state, _) => complete_batch(edit state, batch))
  }
}

fn complete_batch(edit state: State, places: [(Name, Name)]) {
  claim every at: (Name, Name) {
    state.seats.row(at)?.serial == (old state).seats.row(at)?.serial
  }

  for (room, position) in places {
    var seat = state.seats.get((room, position)) else continue
    review = review_of(state, room, position, seat) else continue
    seat.accepted_losses = review.last_accepted(state, seat) else continue
    state.seats.put((room, position), seat)
  }
}
