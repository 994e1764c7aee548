// The routes for rooms and their plans.
import error
import server/http { Request, Response }
import server/verbs { Verbs }
import ./access { Technician }
import ./names { Name }
import ./paging { Listing, Wanted }
import ./plan { Plan }
import ./replanning
import ./state { database }

pub fn add_routes(edit router: http.Router<Text>) {
  router.read("GET /rooms", list)
  router.read("GET /rooms/:room", show)
  router.write("DELETE /rooms/:room", remove)

  // allow(mass-assignment): a technician writes the whole of a plan.
  router.write("PUT /rooms/:room", save)
}

fn list(_: Technician, request: Request, wanted: Wanted) -> Listing<Name> {
  database.read(request, state => {
    paging.listing(state.rooms.all().page(wanted.from, wanted.limit, (room, _) => some(copy room)))
  })
}

fn show(_: Technician, request: Request, room: Name) -> Plan {
  error.found(database.read(request, state => state.rooms.get(room)))
}

fn save(technician: Technician, request: Request, room: Name, plan: Plan) -> Response {
  for position, _ in plan.positions {
    if names.fits_in_path(position) { continue }
    bad_name = error.bad_request(
      "can't be used in a path, since it's just U+FFFD, or a semicolon or a backslash sets off a . or .. in it",
      "bad_name",
    )

    fail error.with_field(bad_name, "positions.{position}")
  }

  if plan.find_bad_link() is some(position) {
    bad_link = error.bad_request("can only be linked to this plan's other positions", "bad_link")
    fail error.with_field(bad_link, "positions.{position}")
  }

  for position, planned in plan.positions {
    setting = planned.find_bad_tolerance() else continue
    bad_tolerance = error.bad_request(
      "must be for a setting that the position intends as a number",
      "bad_tolerance",
    )
    fail error.with_field(bad_tolerance, "positions.{position}.tolerances.{setting}")
  }

  database.write(request, technician, (state, _) => {
    if state.rooms.has_conflict(room, plan) {
      fail error.conflict("another room has one of these wall ports", "port_taken")
    }

    status: u16 = if state.rooms.has(room) { 200 } else { 201 }
    state.rooms.put(room, plan)
    replanning.follow_plan(edit state, room)
    http.json_of(status, plan)
  })
}

fn remove(technician: Technician, request: Request, room: Name) -> Response {
  database.write(request, technician, (state, _) => {
    if not state.rooms.has(room) { fail error.not_found() }
    state.rooms.remove(room)
    replanning.follow_plan(edit state, room)
    http.empty(204)
  })
}
