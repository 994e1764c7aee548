// What the scenes share: the real server on a simulated machine, its callers and a small campus.
import json
import server/scenarios { Reply, TestClient, as_user, wait }
import ./main

pub const tokens = [
  "TECHNICIAN_TOKENS=tess:[REDACTED]",
  "DEVICE_TOKENS=fleet:[REDACTED]",
]

pub fn with_server(scene: fn()) { scenarios.run(main.main, settings: tokens, scene) }

pub fn fleet() -> TestClient {
  as_user("fleet").with_header("authorization", "Bearer [REDACTED]")
}

pub fn technician() -> TestClient {
  as_user("tess").with_header("authorization", "Bearer [REDACTED]")
}

pub const fine_camera: Str = `
  {"kind": "camera", "controls": {
    "zoom": {"range": {"min": 1, "max": 12, "device_min": 0, "device_max": 1100}},
    "white_balance": {"options": {"auto": "AWB", "daylight": "5600K"}}}}
  `

pub const coarse_camera: Str = `
  {"kind": "camera", "controls": {
    "zoom": {"range": {"min": 1, "max": 4, "device_min": 0, "device_max": 3}},
    "white_balance": {"options": {"auto": "A"}}}}
  `

// A camera and a panel have wall ports of their own. Two microphones hang off the panel in a chain.
pub const oak: Str = `
  {"spare_ports": ["oak/4"], "positions": {
    "front": {"kind": "camera", "wall_port": "oak/1",
      "settings": {"zoom": 2.37, "white_balance": "daylight"}},
    "door": {"kind": "panel", "wall_port": "oak/2", "pairs_with": ["front"]},
    "near": {"kind": "microphone", "wall_port": "oak/3", "neighbors": ["door", "far"]},
    "far": {"kind": "microphone", "wall_port": "oak/3"}}}
  `

// Adds the models and two rooms, oak and elm, with no devices.
pub fn with_campus(scene: fn()) {
  with_server(() => {
    for (path, body) in [
      ("/models/fine", fine_camera),
      ("/models/coarse", coarse_camera),
      ("/models/panel", `{"kind": "panel", "controls": {}}`),
      ("/models/mic", `{"kind": "microphone", "controls": {}}`),
      ("/rooms/oak", oak),
      ("/rooms/elm", oak.replace("oak", "elm")),
    ] {
      expect technician().put(path, body).status() == 201
    }

    scene()
  })
}

// A plan for oak with two cameras on these wall ports.
pub fn two_cameras(front: Str = "o/1", rear: Str = "o/2", spare: Str = "o/9") -> Text {
  plan = `
    {"spare_ports": ["SPARE"], "positions": {
      "front": {"kind": "camera", "wall_port": "FRONT", "settings": {"zoom": 2}},
      "rear": {"kind": "camera", "wall_port": "REAR", "settings": {"zoom": 8}}}}
    `

  plan.replace("FRONT", front).replace("REAR", rear).replace("SPARE", spare)
}

pub fn save_oak(plan: Str) { expect technician().put("/rooms/oak", plan).status() == 200 }

// A is on o/1 and holds oak's front, and B is on o/2 and holds its rear.
pub fn with_two_cameras(scene: fn()) {
  with_campus(() => {
    save_oak(two_cameras())
    expect unit("A", "fine", "o/1").outcome() == "front"
    expect unit("B", "fine", "o/2").outcome() == "rear"
    scene()
  })
}

pub data Unit {
  serial: Text,
  model: Text,
  wall_port: Text,
  neighbors: List<Text> = [],
  faulty: Bool = false,
  applied: Text? = none,
}

pub fn unit(serial: Str, model: Str, wall_port: Str) -> Unit { Unit { serial, model, wall_port } }

pub fn Unit.check_in(self) -> Reply {
  report = json.object()
    .put("model", @model)
    .put("wall_port", @wall_port)
    .put("neighbors", @neighbors)
    .put("faulty", @faulty)
    .put("applied", @applied)
  fleet().post("/devices/{@serial}/check-in", report.finish())
}

// Checks in, and returns its position or why it waits.
pub fn Unit.outcome(self) -> Text {
  reply = @check_in()
  reply.text_at(
    if reply.contains(`"waiting"`) { "waiting.reason" } else { "configuration.position" }
  )
}

// Whether a device can check in under this name. That needs the server's own router to take it in a
// path, and to hand it on as a name.
pub fn is_reachable(name: Str) -> Bool {
  unit(name.percent_encode(), "fine", "bench").check_in().status() == 200
}

pub fn Unit.fail_now(self) {
  expect Unit { ..self, faulty: true }.check_in().status() == 200
}

// Lets time pass while these devices keep checking in.
pub fn run_for(seconds: Int, units: [Unit]) {
  for _ in 0..seconds / 20 {
    wait(20s)
    for each_unit in units { expect each_unit.check_in().status() == 200 }
  }
}

pub fn assign(position: Str, serial: Str, replaces: Text? = none) -> Reply {
  assignment = json.object().put("serial", serial).put("replaces", replaces)
  technician().put("/rooms/oak/positions/{position}/device", assignment.finish())
}
