// The routes for the catalog of models.
import error
import server/http { Request, Response }
import server/verbs { Verbs }
import ./access { Technician }
import ./catalog { Model }
import ./names { Name }
import ./paging { Listing, Wanted }
import ./stand_in
import ./state { database, State }

pub fn add_routes(edit router: http.Router<Text>) {
  router.read("GET /models", list)
  router.read("GET /models/:name", show)
  router.write("DELETE /models/:name", remove)

  // allow(mass-assignment): a technician writes the whole of a model.
  router.write("PUT /models/:name", save)
}

fn list(_: Technician, request: Request, wanted: Wanted) -> Listing<Name> {
  database.read(request, state => {
    paging.listing(state.models.all().page(wanted.from, wanted.limit, (name, _) => some(copy name)))
  })
}

fn show(_: Technician, request: Request, name: Name) -> Model {
  error.found(database.read(request, state => state.models.get(name)))
}

fn save(technician: Technician, request: Request, name: Name, model: Model) -> Response {
  database.write(request, technician, (state, _) => {
    if state.kind_of(name) != model.kind { refuse_if_in_use(state, name) }
    if stand_in.find_unoffered(state.stand_ins_of(name).value, model) is some(at) {
      fail error.conflict(
        "the model has to offer what items[{at}] of its stand-ins uses",
        "stand_in_conflict",
      )
    }

    status: u16 = if state.models.has(name) { 200 } else { 201 }
    state.models.put(name, model)
    http.json_of(status, model)
  })
}

fn remove(technician: Technician, request: Request, name: Name) -> Response {
  database.write(request, technician, (state, _) => {
    if not state.models.has(name) { fail error.not_found() }
    refuse_if_in_use(state, name)
    state.models.remove(name)
    state.stand_ins.remove(name)
    http.empty(204)
  })
}

fn refuse_if_in_use(state: State, name: Name) {
  if state.is_in_use(name) {
    fail error.conflict("a device of this model holds a position", "model_in_use")
  }
}
