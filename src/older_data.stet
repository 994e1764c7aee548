// Seats and acceptances as older builds saved them, and how they become today's.
import server/http { Request }
import server/store
import ./acceptance { Acceptance, Accepted }
import ./access { Technician }
import ./configuration
import ./names { Name }
import ./plan { Position }
import ./review { Review, fingerprint, id_of, review_of }
import ./state { database, Place, Seat, State }
import ./translation { Translation }

// `accepted` is the id of the review that was last accepted, and `accepted_losses` is what that
// listed. Before there were stand-ins, only the id was saved. An inherited acceptance has only the
// losses, and `accepted_for` is the occupant whose review that was.
pub data SeatV1 {
  serial: Name,
  replaced: Name?,
  placed_at: Moment,
  placed_by: Text? = none,
  accepted: Text? = none,
  accepted_losses: Frozen<List<Translation>>? = none,
  accepted_for: Name? = none,
  is_confirmed: Bool = false,
}

pub SeatV1 is store.Row

pub fn SeatV1.upgraded(self) -> Seat {
  Seat {
    serial: @serial,
    replaced: @replaced,
    placed_at: @placed_at,
    placed_by: @placed_by,
    accepted: @last_acceptance(),
    is_confirmed: @is_confirmed,
  }
}

fn SeatV1.last_acceptance(self) -> Accepted? {
  losses = @accepted_losses else return :by_id(try @accepted)
  :in_full(Acceptance { serial: @accepted_for else @serial, losses })
}

// The acceptance that this id stands for, if its losses can be told. They may be those of today's
// review, or those that there would be with no tolerances or stand-ins, as there were none then.
// The oldest ids followed the plan's order.
pub fn acceptance_behind(id: Str, state: State, seat: Seat, today: Review) -> Acceptance? {
  serial = seat.serial
  if id == today.id or id == fingerprint(serial, today.lost) {
    return Acceptance { serial, losses: Frozen.of(today.lost) }
  }

  (model, _) = configuration.model_in(state, seat)
  plain = state.rooms.read(today.room, plan => {
    translation.losses(Position { ..plan.positions[today.position], tolerances: none }, model, [])
  }) else panic("a seat's room exists")

  if id != id_of(serial, plain) and id != fingerprint(serial, plain) { return none }
  Acceptance { serial, losses: Frozen.of(plain) }
}

const batch_size = 100

// Saves the losses of the older acceptances of this model's occupants, since an id alone may not
// tell them once its stand-ins have changed. It goes in batches, so as not to hold up check-ins.
pub fn complete_acceptances(technician: Technician, request: Request, model: Name) {
  places = database.read(request, state => {
    state.devices.all_with_key(it => it.model, model).keys().filter_map(serial => {
      (place, seat) = try state.seats.find(it => it.serial, serial)
      if seat.accepted is some(:by_id(_)) { some(place) } else { none }
    })
  })

  for batch in places.chunks(batch_size) {
    database.change(technician, (state, _) => complete_batch(edit state, batch))
  }
}

fn complete_batch(edit state: State, places: [Place]) {
  claim every at: Place {
    state.seats.row(at)?.serial == (old state).seats.row(at)?.serial
  }

  for place in places {
    var seat = state.seats.get(place) else continue
    some(:by_id(id)) = seat.accepted else continue
    review = review_of(state, place, seat) else continue
    seat.accepted = :in_full(acceptance_behind(id, state, seat, review) else continue)
    state.seats.put(place, seat)
  }
}
