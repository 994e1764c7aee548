// What the scenes about microphones' cables share: two plans, and their devices' check-ins.
import server/scenarios { wait }
import ./campus { Unit, technician, unit, with_server }
import ./microphones

pub const chain_plan: Str = `
  {"spare_ports": ["s"], "positions": {
    "near": {"kind": "microphone", "wall_port": "b", "settings": {"gain": -20}},
    "mid": {"kind": "microphone", "wall_port": "b", "neighbors": ["near", "far"]},
    "far": {"kind": "microphone", "wall_port": "b", "settings": {"gain": 20}}}}
  `

pub const pair_plan: Str = `
  {"positions": {
    "left": {"kind": "microphone", "wall_port": "l", "settings": {"gain": -20}},
    "right": {"kind": "microphone", "wall_port": "r", "settings": {"gain": 20}}}}
  `

pub fn add_oak(plan: Str) {
  expect technician().put("/models/basic", microphones.basic).status() == 201
  expect technician().put("/rooms/oak", plan).status() == 201
}

pub fn on_b(serial: Str, neighbors: List<Text>) -> Unit {
  Unit { ..unit(serial, "basic", "b"), neighbors }
}

// The devices of a chain such as "NMF", each with its true neighbors.
pub fn chain(serials: Str, faulty: Str = "") -> List<Unit> {
  order = serials.char_list().map(it => "{it}")
  List.filled_by(order.size, at => {
    neighbors = [at - 1, at + 1].filter_map(beside => order.get(beside).map(it => copy it))
    Unit { ..on_b(order[at], neighbors), faulty: faulty.contains(order[at]) }
  })
}

// N, M and F hold near, mid and far, and have just checked in.
pub fn install_chain() {
  add_oak(chain_plan)
  for at, device in chain("NMF") {
    expect device.check_in().status() == 200
    expect campus.assign(["near", "mid", "far"][at], device.serial).status() == 200
  }
}

pub fn with_chain(scene: fn()) {
  with_server(() => {
    install_chain()
    scene()
  })
}

// Checks in, and returns its position, or why it waits as in "settling: near far".
pub fn told(device: Unit) -> Text {
  reply = device.check_in()
  if not reply.contains(`"waiting"`) { return reply.text_at("configuration.position") }
  positions = List.filled_by(reply.int_at("waiting.positions.size"), at => {
    reply.text_at("waiting.positions.{at}")
  })

  "{reply.text_at("waiting.reason")}: {positions.join(" ")}"
}

// What each device is told as they check in in turn. Then 20 s pass.
pub fn round(devices: [Unit]) -> List<Text> {
  answers = devices.map(it => told(it))
  wait(20s)
  answers
}

// The serial and `waiting` of each device in the review list.
pub fn waiting_list() -> List<Text> {
  reviews = technician().get("/reviews/swaps")
  List.filled_by(reviews.int_at("items.size"), at => {
    "{reviews.text_at("items.{at}.serial")} {reviews.json_at("items.{at}.waiting")}"
  })
}
