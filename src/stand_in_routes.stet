// The routes for a model's stand-ins.
import error
import json { Json }
import server/http { Request, Response }
import server/verbs { Verbs }
import ./access { Technician }
import ./names { Name }
import ./older_data
import ./stand_in { StandIns }
import ./state { database }

pub fn add_routes(edit router: http.Router<Text>) {
  router.read("GET /models/:name/stand-ins", show)

  // Saving a list may first have to complete an older acceptance for every device on the campus.
  router.with(http.Options { cpu: 60s, time_limit: 2m }, group => {
    // allow(mass-assignment): a technician writes the whole of a list.
    group.write("PUT /models/:name/stand-ins", save)
  })
}

data StandInList is Json { items: StandIns }

fn show(_: Technician, request: Request, name: Name) -> StandInList {
  database.read(request, state => {
    if not state.models.has(name) { fail error.not_found() }
    StandInList { items: state.stand_ins_of(name).value }
  })
}

fn save(technician: Technician, request: Request, name: Name, list: StandInList) -> Response {
  older_data.complete_acceptances(technician, request, name)
  database.write(request, technician, (state, _) => {
    model = error.found(state.models.get(name))
    if stand_in.find_repeat(list.items) is some(at) {
      repeat = error.bad_request(
        "has the same `setting` and `intended` as an earlier item",
        "bad_stand_in",
      )
      fail error.with_field(repeat, "items[{at}]")
    }

    if stand_in.find_unoffered(list.items, model) is some(at) {
      unoffered = error.bad_request(
        "must be one of the model's options for that setting, or within its range",
        "bad_stand_in",
      )
      fail error.with_field(unoffered, "items[{at}].use")
    }

    state.stand_ins.put(name, Frozen.of(list.items))
    http.json_of(200, list)
  })
}
