// The routes for the catalog of models.
import server/http { Request, Response }
import server/verbs { Verbs }
import ./access { Technician }
import ./catalog { Model }
import ./names { Name }
import ./state { database }

pub fn add_routes(edit router: http.Router<Text>) {
  // allow(mass-assignment): a technician writes the whole of a model.
  router.write("PUT /models/:name", save)
}

fn save(technician: Technician, request: Request, name: Name, model: Model) -> Response {
  database.write(request, technician, (state, _) => {
    status: u16 = if state.models.has(name) { 200 } else { 201 }
    state.models.put(name, model)
    http.json_of(status, model)
  })
}
