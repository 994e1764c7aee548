// What the scenes about tolerances, stand-ins and acceptances share: two models of microphone, and
// a room with one position.
import server/scenarios { Reply }
import ./calls { Unit, technician, unit, with_server }

const fine: Str = `
  {"kind": "microphone", "controls": {
    "gain": {"range": {"min": -30, "max": 30, "device_min": 0, "device_max": 60}},
    "pattern": {"options": {"cardioid": "C"}},
    "low_cut": {"range": {"min": 20, "max": 200, "device_min": 20, "device_max": 200}}}}
  `

pub const basic: Str = `
  {"kind": "microphone", "controls": {
    "gain": {"range": {"min": -20, "max": 20, "device_min": 0, "device_max": 4}},
    "pattern": {"options": {"omni": "O", "supercardioid": "SC"}},
    "low_cut": {"options": {"off": "OFF", "on": "ON"}}}}
  `

pub const usual: Str = `{"gain": 3, "pattern": "cardioid", "low_cut": 80}`

pub fn put_plan(settings: Str, tolerances: Str = "\{}") -> Reply {
  plan = `
    {"positions": {"mic": {"kind": "microphone", "wall_port": "oak/1",
      "settings": SETTINGS, "tolerances": TOLERANCES}}}
    `

  technician()
    .put("/rooms/oak", plan.replace("SETTINGS", settings).replace("TOLERANCES", tolerances))
}

pub fn intend(settings: Str, tolerances: Str = "\{}") {
  expect put_plan(settings, tolerances).status() == 200
}

pub fn mic(serial: Str, model: Str = "basic") -> Unit { unit(serial, model, "oak/1") }

// A, which is a basic, holds oak's mic, which intends the usual settings.
pub fn set_up() {
  expect technician().put("/models/fine", fine).status() == 201
  expect technician().put("/models/basic", basic).status() == 201
  expect put_plan(usual).status() == 201
  expect mic("A").outcome() == "mic"
}

pub fn with_microphone(scene: fn()) {
  with_server(() => {
    set_up()
    scene()
  })
}

pub const usual_losses: List<Text> = ["pattern missing_option", "low_cut wrong_type"]

pub const for_pattern: Str = `{"setting":"pattern","intended":"cardioid","use":"supercardioid"}`
pub const for_low_cut: Str = `{"setting":"low_cut","intended":80.000,"use":"on"}`
