// What the scenes about microphones' cables share: two plans, and their devices' check-ins.
import server/scenarios { wait }
import ./calls { Unit, assign, technician, unit, with_server }
import ./microphones { basic }

pub const chain_plan: Str = `
  {"spare_ports": ["s"], "positions": {
    "near": {"kind": "microphone", "wall_port": "b", "settings": {"gain": -20}},
    "mid": {"kind": "microphone", "wall_port": "b", "neighbors": ["near", "far"]},
    "far": {"kind": "microphone", "wall_port": "b", "settings": {"gain": 20}}}}
  `

pub const pair_plan: Str = `
  {"positions": {
    "left": {"kind": "microphone", "wall_port": "l", "settings": {"gain": -20}},
    "right": {"kind": "microphone", "wall_port": "r", "settings": {"gain": 20}}}}
  `

pub fn add_oak(plan: Str) {
  expect technician().put("/models/basic", basic).status() == 201
  expect technician().put("/rooms/oak", plan).status() == 201
}

pub fn on_b(serial: Str, neighbors: List<Text>) -> Unit {
  Unit { ..unit(serial, "basic", "b"), neighbors }
}

// The devices of a chain such as "NMF", each with its true neighbors.
pub fn chain(serials: Str, faulty: Str = "") -> List<Unit> {
  order = serials.char_list().map(it => "{it}")
  List.filled_by(order.size, at => {
    neighbors = [at - 1, at + 1].filter_map(beside => order.get(beside).map(it => copy it))
    Unit { ..on_b(order[at], neighbors), faulty: faulty.contains(order[at]) }
  })
}

// N, M and F hold near, mid and far, and have just checked in.
pub fn install_chain() {
  add_oak(chain_plan)
  for at, device in chain("NMF") {
    expect device.check_in().status() == 200
    expect assign(["near", "mid", "far"][at], device.serial).status() == 200
  }
}

pub fn with_chain(scene: fn()) {
  with_server(() => {
    install_chain()
    scene()
  })
}
