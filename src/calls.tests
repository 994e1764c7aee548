// Helpers for every scene: the real server on a simulated machine, and the calls that devices and
// technicians make to it. campus.tests has the models and rooms that scenes start from.
import json
import server/scenarios { Reply, TestClient, as_user, wait }
import ./main

pub const token_settings = [
  "TECHNICIAN_TOKENS=tess:[REDACTED]",
  "DEVICE_TOKENS=fleet:[REDACTED]",
]

pub fn with_server(scene: fn()) { scenarios.run(main.main, settings: token_settings, scene) }

pub fn fleet() -> TestClient {
  as_user("fleet").with_header("authorization", "Bearer [REDACTED]")
}

pub fn technician() -> TestClient {
  as_user("tess").with_header("authorization", "Bearer [REDACTED]")
}

// A refusal's status and code, as in "409 occupied".
pub fn error_of(reply: Reply) -> Text { "{reply.status()} {reply.text_at("error")}" }

pub data Unit {
  serial: Text,
  model: Text,
  wall_port: Text,
  neighbors: List<Text> = [],
  faulty: Bool = false,
  applied: Text? = none,
}

pub fn unit(serial: Str, model: Str, wall_port: Str) -> Unit { Unit { serial, model, wall_port } }

pub fn Unit.check_in(self) -> Reply {
  report = json.object()
    .put("model", @model)
    .put("wall_port", @wall_port)
    .put("neighbors", @neighbors)
    .put("faulty", @faulty)
    .put("applied", @applied)
  fleet().post("/devices/{@serial}/check-in", report.finish())
}

// Checks in, and returns its position, or why it waits, as in "faulty" or "settling: near far".
pub fn Unit.outcome(self) -> Text {
  reply = @check_in()
  if not reply.contains(`"waiting"`) { return reply.text_at("configuration.position") }
  reason = reply.text_at("waiting.reason")
  positions = json.decode<List<Text>>(reply.json_at("waiting.positions"))
  if positions.is_empty() { reason } else { "{reason}: {positions.join(" ")}" }
}

pub fn sent_to(device: Unit) -> Text { device.check_in().json_at("configuration.settings") }

pub fn Unit.fail_now(self) {
  expect Unit { ..self, faulty: true }.check_in().status() == 200
}

// Whether a device can check in under this name. That needs the server's own router to take it in a
// path, and to hand it on as a name.
pub fn is_reachable(name: Str) -> Bool {
  unit(name.percent_encode(), "fine", "bench").check_in().status() == 200
}

// Lets time pass while these devices keep checking in.
pub fn run_for(seconds: Int, units: [Unit]) {
  for _ in 0..seconds / 20 {
    wait(20s)
    for each_unit in units { expect each_unit.check_in().status() == 200 }
  }
}

// What each device is told as they check in in turn. Then 20 s pass.
pub fn round(devices: [Unit]) -> List<Text> {
  answers = devices.map(it => it.outcome())
  wait(20s)
  answers
}

pub fn put_oak(plan: Str) -> Reply { technician().put("/rooms/oak", plan) }

pub fn save_oak(plan: Str) { expect put_oak(plan).status() == 200 }

pub fn put_stand_ins(items: [Str], model: Str = "basic") -> Reply {
  technician()
    .put("/models/{model}/stand-ins", `{"items": [ITEMS]}`.replace("ITEMS", items.join(",")))
}

pub fn save_stand_ins(items: [Str]) { expect put_stand_ins(items).status() == 200 }

pub fn assign(position: Str, serial: Str, replaces: Text? = none, room: Str = "oak") -> Reply {
  assignment = json.object().put("serial", serial).put("replaces", replaces)
  technician().put("/rooms/{room}/positions/{position}/device", assignment.finish())
}

// What oak's first position shows for the setting at this place in its plan.
pub fn shown_setting(at: Int) -> Text {
  technician().get("/rooms/oak/positions").json_at("items.0.occupant.settings.{at}")
}

pub fn open_reviews() -> Reply { technician().get("/reviews/settings") }

// The setting and outcome of each loss in the open reviews.
pub fn in_review() -> List<Text> {
  reviews = json.parse(open_reviews().body)
  var found = List<Text>()
  for review in reviews.at("items").items() {
    for loss in review.at("lost").items() {
      found.push("{loss.at("setting").text()} {loss.at("outcome").text()}")
    }
  }

  found
}

// The id of the open review at this place in the list.
pub fn review_id(at: Int = 0) -> Text { open_reviews().text_at("items.{at}.id") }

pub fn accept_review(position: Str, id: Str, room: Str = "oak") -> Reply {
  body = json.object().put("id", id).finish()
  technician().post("/rooms/{room}/positions/{position}/accept", body)
}
