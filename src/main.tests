// Tests of the whole server: who may call it, what survives a failure, and generated requests.
import server/access_test { Customer }
import server/request_search
import server/scenarios { anonymous }
import ./calls { accept_review, assign, fleet, open_reviews, review_id, technician, unit }
import ./campus { coarse_camera, oak, with_campus }

with scenarios

test "only a technician may use a route other than the check-in" {
  with_campus(() => {
    for (method, path) in [
      ("GET", "/models"),
      ("GET", "/models/fine"),
      ("PUT", "/models/fine"),
      ("DELETE", "/models/fine"),
      ("GET", "/models/fine/stand-ins"),
      ("PUT", "/models/fine/stand-ins"),
      ("GET", "/rooms"),
      ("GET", "/rooms/oak"),
      ("PUT", "/rooms/oak"),
      ("DELETE", "/rooms/oak"),
      ("GET", "/rooms/oak/positions"),
      ("PUT", "/rooms/oak/positions/front/device"),
      ("POST", "/rooms/oak/positions/front/accept"),
      ("GET", "/devices"),
      ("GET", "/devices/c1"),
      ("DELETE", "/devices/c1"),
      ("DELETE", "/silent-devices"),
      ("GET", "/reviews/swaps"),
      ("GET", "/reviews/settings"),
    ] {
      expect anonymous().call(method, path, "").status() == 401
      expect fleet().call(method, path, "").status() == 403
    }

    expect anonymous().post("/devices/c1/check-in", "").status() == 401
  })
}

test "an unknown token is refused, and one that's in both lists is a device's" {
  tokens = [
    "TECHNICIAN_TOKENS=tess:[REDACTED]", "DEVICE_TOKENS=fleet:[REDACTED]",
  ]
  scenarios.run(main, settings: tokens, () => {
    report = `{"model": "fine", "wall_port": "oak/1"}`
    holder = anonymous().with_header("authorization", "Bearer [REDACTED]")
    expect holder.get("/rooms").status() == 403
    expect holder.post("/devices/c1/check-in", report).status() == 200
    expect technician().get("/rooms").status() == 401
    expect fleet().post("/devices/c1/check-in", report).status() == 401
  })
}

// This runs many times, each with a different crash, power loss or disk fault inside `simulate`.
test "whatever fails, a swap is made whole or not at all, and one that was answered is kept" {
  with_campus(() => {
    (broken, spare, panel) =
      (unit("c1", "fine", "oak/1"), unit("c2", "coarse", "oak/1"), unit("p1", "panel", "oak/2"))
    _ = broken.check_in()
    broken.fail_now()
    _ = panel.check_in()

    reply = simulate(() => spare.check_in())
    holder = technician().get("/rooms/oak/positions").text_at("items.0.occupant.serial")
    if reply.end is :status(200) { expect holder == "c2" }
    expect panel.check_in().text_at("configuration.pair_with.0.serial") == holder
    expect open_reviews().int_at("items.size") == if holder == "c2" { 1 } else { 0 }
    expect spare.outcome() == "front"
  })
}

// Sends each write once, in a room called `name`, for the search to copy and vary.
fn set_up_room(name: Str) -> Customer {
  room = "/rooms/{name}"
  _ = technician().put("/models/{name}", coarse_camera)
  stand_ins = `{"items": [{"setting": "white_balance", "intended": "shade", "use": "auto"}]}`
  _ = technician().put("/models/{name}/stand-ins", stand_ins)
  plan = oak.replace(`"settings"`, `"tolerances": {"zoom": 0.5}, "settings"`)
  _ = technician().put(room, plan.replace("oak", name))
  camera = unit("{name}-c1", name, "{name}/1")
  _ = camera.check_in()
  camera.fail_now()
  _ = unit("{name}-c2", name, "{name}/4").check_in()
  _ = unit("{name}-m1", "mic", "{name}/3").check_in()
  _ = assign("near", "{name}-m1", room: name)
  _ = accept_review("front", review_id(), room: name)
  _ = technician().delete("/silent-devices")
  Customer { people: [technician(), fleet()] }
}

test "no sequence of requests breaks a rule or gets a 500" (seed: request_search.Seed) {
  set_time_limit(5m)
  request_search.run(with_campus, seed, set_up_room)
}
