import server/scenarios { anonymous, kill, start }
import ./campus { fine_camera, technician, with_server }

with scenarios

test "a technician saves a model, and it outlasts a crash" {
  with_server(() => {
    expect anonymous().put("/models/fine", fine_camera).status() == 401
    expect technician().put("/models/fine", fine_camera).status() == 201
    kill()
    start([])
    expect technician().get("/models").body == `{"items":["fine"]}`
    saved = technician().get("/models/fine")
    expect saved.text_at("controls.white_balance.options.auto") == "AWB"
    expect technician().put("/models/fine", saved.body).status() == 200
    expect technician().get("/models/other").status() == 404
  })
}

test "a model whose controls make no sense is refused" {
  with_server(() => {
    for (good, bad) in [
      (`"max": 12`, `"max": 1`),
      (`"max": 12`, `"max": 12.0001`),
      (`"max": 12`, `"max": 1000001`),
      (`"device_max": 1100`, `"device_max": 0`),
      (`{"auto": "AWB", "daylight": "5600K"}`, `{}`),
      (`"daylight"`, `"auto"`),
      (`"camera"`, `"toaster"`),
    ] {
      expect technician().put("/models/fine", fine_camera.replace(good, bad)).status() == 400
    }
  })
}
