// The routes for what's in a room's positions.
import error
import json { Json }
import server/http { Request, Response }
import server/verbs { Verbs }
import ./access { Technician }
import ./configuration { Companion }
import ./device { Health }
import ./names { Name }
import ./placement { Assignment }
import ./plan { Plan }
import ./seating
import ./state { database, State }
import ./translation { Translation }

pub fn add_routes(edit router: http.Router<Text>) {
  router.read("GET /rooms/:room/positions", list)
  router.write("PUT /rooms/:room/positions/:position/device", put_device)
}

data PositionView is Json { position: Name, occupant: Occupant? }

// `in_sync` is whether it has reported applying its current settings and pairings.
data Occupant {
  serial: Name,
  model: Name,
  health: Health,
  replaced: Name?,
  placed_at: Moment,
  placed_by: Text?,
  in_sync: Bool,
  settings: List<Translation>,
  pair_with: List<Companion>,
}

fn view(state: State, room: Name, plan: Plan, position: Name, now: Moment) -> PositionView {
  seat = state.seats.get((room, position)) else return PositionView { position, occupant: none }
  holder = seating.occupant_of(state, seat)
  current = configuration.of(state, room, plan, position, seat)
  occupant = Occupant {
    serial: seat.serial,
    model: holder.report.model,
    health: holder.health(now),
    replaced: seat.replaced,
    placed_at: seat.placed_at,
    placed_by: seat.placed_by,
    in_sync: holder.report.applied is some(applied) and applied == current.revision(),
    settings: configuration.translations(state, plan, position, seat),
    pair_with: current.pair_with,
  }

  PositionView { position, occupant }
}

data PositionViews is Json { items: List<PositionView> }

fn list(_: Technician, request: Request, room: Name) -> PositionViews {
  now = Clock.now()
  database.read(request, state => {
    plan = error.found(state.rooms.get(room))
    PositionViews {
      items: plan.positions.map((position, _) => view(state, room, plan, position, now)),
    }
  })
}

fn put_device(
  technician: Technician,
  request: Request,
  room: Name,
  position: Name,
  assignment: Assignment,
) -> Response {
  database.write(request, technician, (state, tx) => {
    plan = error.found(state.rooms.get(room))
    kind = error.found(plan.positions.get(position)?.kind)
    placement.assign(edit state, (room, position), kind, assignment, tx.user_id, tx.now)
    http.json_of(200, view(state, room, plan, position, tx.now))
  })
}
