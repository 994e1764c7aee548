// What the scenes share: the real server on a simulated machine, its callers and a small campus.
import json
import server/scenarios { Reply, TestClient, as_user, wait }
import ./main

pub fn with_server(scene: fn()) {
  tokens = [
    "TECHNICIAN_TOKENS=tess:[REDACTED]",
    "DEVICE_TOKENS=fleet:[REDACTED]",
  ]

  scenarios.run(main.main, settings: tokens, scene)
}

pub fn fleet() -> TestClient {
  as_user("fleet").with_header("authorization", "Bearer [REDACTED]")
}

pub fn technician() -> TestClient {
  as_user("tess").with_header("authorization", "Bearer [REDACTED]")
}

pub const fine_camera: Str = `
  {"kind": "camera", "controls": {
    "zoom": {"range": {"min": 1, "max": 12, "device_min": 0, "device_max": 1100}},
    "white_balance": {"options": {"auto": "AWB", "daylight": "5600K"}}}}
  `

pub const coarse_camera: Str = `
  {"kind": "camera", "controls": {
    "zoom": {"range": {"min": 1, "max": 4, "device_min": 0, "device_max": 3}},
    "white_balance": {"options": {"auto": "A"}}}}
  `

// A camera and a panel have wall ports of their own. Two microphones hang off the panel in a chain.
pub const oak: Str = `
  {"spare_ports": ["oak/4"], "positions": {
    "front": {"kind": "camera", "wall_port": "oak/1",
      "settings": {"zoom": 2.37, "white_balance": "daylight"}},
    "door": {"kind": "panel", "wall_port": "oak/2", "pairs_with": ["front"]},
    "near": {"kind": "microphone", "wall_port": "oak/3", "neighbors": ["door", "far"]},
    "far": {"kind": "microphone", "wall_port": "oak/3"}}}
  `

// Adds the models and two rooms, oak and elm, with no devices.
pub fn with_campus(scene: fn()) {
  with_server(() => {
    for (path, body) in [
      ("/models/fine", fine_camera),
      ("/models/coarse", coarse_camera),
      ("/models/panel", `{"kind": "panel", "controls": {}}`),
      ("/models/mic", `{"kind": "microphone", "controls": {}}`),
      ("/rooms/oak", oak),
      ("/rooms/elm", oak.replace("oak", "elm")),
    ] {
      expect technician().put(path, body).status() == 201
    }

    scene()
  })
}

pub data Unit {
  serial: Text,
  model: Text,
  wall_port: Text,
  neighbors: List<Text> = [],
  faulty: Bool = false,
  applied: Text? = none,
}

pub fn unit(serial: Str, model: Str, wall_port: Str) -> Unit { Unit { serial, model, wall_port } }

pub fn Unit.check_in(self) -> Reply {
  report = json.object()
    .put("model", @model)
    .put("wall_port", @wall_port)
    .put("neighbors", @neighbors)
    .put("faulty", @faulty)
    .put("applied", @applied)
  fleet().post("/devices/{@serial}/check-in", report.finish())
}

// Checks in, and returns its position or why it waits.
pub fn Unit.outcome(self) -> Text {
  reply = @check_in()
  reply.text_at(
    if reply.contains(`"waiting"`) { "waiting.reason" } else { "configuration.position" }
  )
}

pub fn Unit.fail_now(self) {
  expect Unit { ..self, faulty: true }.check_in().status() == 200
}

// Lets time pass while these devices keep checking in.
pub fn run_for(seconds: Int, units: [Unit]) {
  for _ in 0..seconds / 20 {
    wait(20s)
    for each_unit in units { expect each_unit.check_in().status() == 200 }
  }
}

pub fn assign(position: Str, serial: Str, replaces: Text? = none) -> Reply {
  assignment = json.object().put("serial", serial).put("replaces", replaces)
  technician().put("/rooms/oak/positions/{position}/device", assignment.finish())
}
