// The models and rooms that scenes start from. calls.tests has the calls that they make.
import server/scenarios { Reply, TestClient, as_user, wait }
import ./calls { Unit, assign, save_oak, technician, unit, with_server }

pub const fine_camera: Str = `
  {"kind": "camera", "controls": {
    "zoom": {"range": {"min": 1, "max": 12, "device_min": 0, "device_max": 1100}},
    "white_balance": {"options": {"auto": "AWB", "daylight": "5600K"}}}}
  `

pub const coarse_camera: Str = `
  {"kind": "camera", "controls": {
    "zoom": {"range": {"min": 1, "max": 4, "device_min": 0, "device_max": 3}},
    "white_balance": {"options": {"auto": "A"}}}}
  `

const studio: Str = `
  {"kind": "microphone", "controls": {
    "gain": {"range": {"min": -30, "max": 30, "device_min": 0, "device_max": 60}},
    "pattern": {"options": {"cardioid": "C"}},
    "low_cut": {"range": {"min": 20, "max": 200, "device_min": 20, "device_max": 200}}}}
  `

pub const basic: Str = `
  {"kind": "microphone", "controls": {
    "gain": {"range": {"min": -20, "max": 20, "device_min": 0, "device_max": 4}},
    "pattern": {"options": {"omni": "O", "supercardioid": "SC"}},
    "low_cut": {"options": {"off": "OFF", "on": "ON"}}}}
  `

// A camera and a panel have wall ports of their own. Two microphones hang off the panel in a chain.
pub const oak: Str = `
  {"spare_ports": ["oak/4"], "positions": {
    "front": {"kind": "camera", "wall_port": "oak/1",
      "settings": {"zoom": 2.37, "white_balance": "daylight"}},
    "door": {"kind": "panel", "wall_port": "oak/2", "pairs_with": ["front"]},
    "near": {"kind": "microphone", "wall_port": "oak/3", "neighbors": ["door", "far"]},
    "far": {"kind": "microphone", "wall_port": "oak/3"}}}
  `

// Adds the models and two rooms, oak and elm, with no devices.
pub fn with_campus(scene: fn()) {
  with_server(() => {
    for (path, body) in [
      ("/models/fine", fine_camera),
      ("/models/coarse", coarse_camera),
      ("/models/panel", `{"kind": "panel", "controls": {}}`),
      ("/models/mic", `{"kind": "microphone", "controls": {}}`),
      ("/rooms/oak", oak),
      ("/rooms/elm", oak.replace("oak", "elm")),
    ] {
      expect technician().put(path, body).status() == 201
    }

    scene()
  })
}

// A plan for oak with two cameras on these wall ports.
pub fn two_cameras(front: Str = "o/1", rear: Str = "o/2", spare: Str = "o/9") -> Text {
  plan = `
    {"spare_ports": ["SPARE"], "positions": {
      "front": {"kind": "camera", "wall_port": "FRONT", "settings": {"zoom": 2}},
      "rear": {"kind": "camera", "wall_port": "REAR", "settings": {"zoom": 8}}}}
    `

  plan.replace("FRONT", front).replace("REAR", rear).replace("SPARE", spare)
}

// A is on o/1 and holds oak's front, and B is on o/2 and holds its rear.
pub fn with_two_cameras(scene: fn()) {
  with_campus(() => {
    save_oak(two_cameras())
    expect unit("A", "fine", "o/1").outcome() == "front"
    expect unit("B", "fine", "o/2").outcome() == "rear"
    scene()
  })
}

pub fn mic(
  serial: Str,
  wall_port: Str = "oak/1",
  neighbors: List<Text> = [],
  model: Str = "basic",
) -> Unit {
  Unit { serial, model, wall_port, neighbors }
}

// Adds the models basic and studio, and oak with this plan.
pub fn add_microphone_room(plan: Str) {
  for (path, body) in [("/models/basic", basic), ("/models/studio", studio), ("/rooms/oak", plan)] {
    expect technician().put(path, body).status() == 201
  }
}

// A studio takes all of these settings. A basic loses two, unless it has these stand-ins for them.
pub const usual: Str = `{"gain": 3, "pattern": "cardioid", "low_cut": 80}`
pub const usual_losses: List<Text> = ["pattern missing_option", "low_cut wrong_type"]
pub const for_pattern: Str = `{"setting":"pattern","intended":"cardioid","use":"supercardioid"}`
pub const for_low_cut: Str = `{"setting":"low_cut","intended":80.000,"use":"on"}`

// A plan for oak with one position, which is called mic.
pub fn one_microphone(settings: Str, tolerances: Str = "\{}") -> Text {
  plan = `
    {"positions": {"mic": {"kind": "microphone", "wall_port": "oak/1",
      "settings": SETTINGS, "tolerances": TOLERANCES}}}
    `

  plan.replace("SETTINGS", settings).replace("TOLERANCES", tolerances)
}

pub fn intend(settings: Str, tolerances: Str = "\{}") {
  save_oak(one_microphone(settings, tolerances))
}

// A, which is a basic, holds oak's mic, which intends the usual settings.
pub fn install_microphone() {
  add_microphone_room(one_microphone(usual))
  expect mic("A").outcome() == "mic"
}

pub fn with_microphone(scene: fn()) {
  with_server(() => {
    install_microphone()
    scene()
  })
}

pub const pair_plan: Str = `
  {"positions": {
    "left": {"kind": "microphone", "wall_port": "l", "settings": {"gain": -20}},
    "right": {"kind": "microphone", "wall_port": "r", "settings": {"gain": 20}}}}
  `

// Oak is the pair, with the spare port s. A holds left, whose pattern is lost on it, and right is
// empty.
pub fn with_loss_on_the_left(scene: fn()) {
  with_server(() => {
    add_microphone_room(
      pair_plan
        .replace(`"positions"`, `"spare_ports": ["s"], "positions"`)
        .replace(`"gain": -20`, `"gain": -20, "pattern": "cardioid"`)
    )

    expect mic("A", "l").outcome() == "left"
    scene()
  })
}

pub const chain_plan: Str = `
  {"spare_ports": ["s"], "positions": {
    "near": {"kind": "microphone", "wall_port": "b", "settings": {"gain": -20}},
    "mid": {"kind": "microphone", "wall_port": "b", "neighbors": ["near", "far"]},
    "far": {"kind": "microphone", "wall_port": "b", "settings": {"gain": 20}}}}
  `

// The devices of a chain such as "NMF", each with its true neighbors.
pub fn chain(serials: Str, faulty: Str = "") -> List<Unit> {
  order = serials.char_list().map(it => "{it}")
  List.filled_by(order.size, at => {
    neighbors = [at - 1, at + 1].filter_map(beside => order.get(beside).map(it => copy it))
    Unit { ..mic(order[at], "b", neighbors), faulty: faulty.contains(order[at]) }
  })
}

// N, M and F hold near, mid and far, and have just checked in.
pub fn with_chain(scene: fn()) {
  with_server(() => {
    add_microphone_room(chain_plan)
    for at, device in chain("NMF") {
      expect device.check_in().status() == 200
      expect assign(["near", "mid", "far"][at], device.serial).status() == 200
    }

    scene()
  })
}
