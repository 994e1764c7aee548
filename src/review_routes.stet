// The routes for reviewing settings that couldn't carry over to a position's occupant.
import json { Json }
import server/http { Request, Response }
import server/verbs { Verbs }
import ./access { Technician }
import ./names { Label, Name }
import ./paging { Listing, Wanted }
import ./review { Review }
import ./state { database }

pub fn add_routes(edit router: http.Router<Text>) {
  router.read("GET /reviews/settings", list)
  router.write("POST /rooms/:room/positions/:position/accept", accept)
}

fn list(_: Technician, request: Request, wanted: Wanted) -> Listing<Review> {
  database.read(request, state => {
    page = state.seats.all()
      .page(wanted.from, wanted.limit, (place, seat) => review.open_review(state, place, seat))

    paging.listing(page)
  })
}

data ChosenReview is Json { id: Label }

fn accept(
  technician: Technician,
  request: Request,
  room: Name,
  position: Name,
  chosen: ChosenReview,
) -> Response {
  database.write(request, technician, (state, _) => {
    review.accept(edit state, (room, position), chosen.id)
    http.empty(204)
  })
}
