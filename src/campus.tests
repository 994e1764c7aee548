// What the scenes share: the real server on a simulated machine, its callers and a small campus.
import server/scenarios { TestClient, as_user }
import ./main

pub fn with_server(scene: fn()) {
  scenarios.run(main.main, settings: ["TECHNICIAN_TOKENS=tess:[REDACTED]"], scene)
}

pub fn technician() -> TestClient {
  as_user("tess").with_header("authorization", "Bearer [REDACTED]")
}

pub const fine_camera: Str = `
  {"kind": "camera", "controls": {
    "zoom": {"range": {"min": 1, "max": 12, "device_min": 0, "device_max": 1100}},
    "white_balance": {"options": {"auto": "AWB", "daylight": "5600K"}}}}
  `

// A camera and a panel have wall ports of their own. Two microphones hang off the panel in a chain.
pub const oak: Str = `
  {"spare_ports": ["oak/4"], "positions": {
    "front": {"kind": "camera", "wall_port": "oak/1",
      "settings": {"zoom": 2.37, "white_balance": "daylight"}},
    "door": {"kind": "panel", "wall_port": "oak/2", "pairs_with": ["front"]},
    "near": {"kind": "microphone", "wall_port": "oak/3", "neighbors": ["door", "far"]},
    "far": {"kind": "microphone", "wall_port": "oak/3"}}}
  `
