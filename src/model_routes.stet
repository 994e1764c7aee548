// The routes for the catalog of models.
import error
import server/http { Request, Response }
import server/verbs { Verbs }
import ./access { Technician }
import ./catalog { Model }
import ./names { Name }
import ./paging { Listing, Wanted }
import ./state { database }

pub fn add_routes(edit router: http.Router<Text>) {
  router.read("GET /models", list)
  router.read("GET /models/:name", show)

  // allow(mass-assignment): a technician writes the whole of a model.
  router.write("PUT /models/:name", save)
}

fn list(_: Technician, request: Request, wanted: Wanted) -> Listing<Name> {
  database.read(request, state => {
    paging.listing(state.models.all().page(wanted.from, wanted.limit, (name, _) => some(copy name)))
  })
}

fn show(_: Technician, request: Request, name: Name) -> Model {
  error.found(database.read(request, state => state.models.get(name)))
}

fn save(technician: Technician, request: Request, name: Name, model: Model) -> Response {
  database.write(request, technician, (state, _) => {
    status: u16 = if state.models.has(name) { 200 } else { 201 }
    state.models.put(name, model)
    http.json_of(status, model)
  })
}
