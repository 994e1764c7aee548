import server/scenarios { anonymous, kill, start }
import ./calls { technician, unit, with_server }
import ./campus { fine_camera, oak, with_campus }

with scenarios

test "a technician saves a model, and it outlasts a crash" {
  with_server(() => {
    expect anonymous().put("/models/fine", fine_camera).status() == 401
    expect technician().put("/models/fine", fine_camera).status() == 201
    kill()
    start([])
    expect technician().get("/models").body == `{"items":["fine"]}`
    saved = technician().get("/models/fine")
    expect saved.text_at("controls.white_balance.options.auto") == "AWB"
    expect technician().put("/models/fine", saved.body).status() == 200
    expect technician().get("/models/other").status() == 404
  })
}

test "a model whose controls make no sense is refused" {
  with_server(() => {
    for (good, bad) in [
      (`"max": 12`, `"max": 1`),
      (`"max": 12`, `"max": 12.0001`),
      (`"max": 12`, `"max": 1000001`),
      (`"device_max": 1100`, `"device_max": 0`),
      (`{"auto": "AWB", "daylight": "5600K"}`, `{}`),
      (`"daylight"`, `"auto"`),
      (`"camera"`, `"toaster"`),
    ] {
      expect technician().put("/models/fine", fine_camera.replace(good, bad)).status() == 400
    }
  })
}

test "a model can't be removed or change its kind while one of its devices holds a position" {
  with_campus(() => {
    expect unit("c1", "fine", "oak/1").outcome() == "front"
    expect unit("c2", "coarse", "oak/1").outcome() == "occupied: front"
    as_panel = fine_camera.replace("camera", "panel")
    expect technician().put("/models/fine", as_panel).text_at("error") == "model_in_use"
    expect technician().delete("/models/fine").text_at("error") == "model_in_use"

    expect technician().put("/models/coarse", as_panel).status() == 200
    expect technician().delete("/models/coarse").status() == 204
    expect technician().delete("/models/coarse").status() == 404
    expect unit("c2", "coarse", "oak/1").outcome() == "unknown_model"
  })
}
