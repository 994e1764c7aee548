// Compares check-ins with a plain model of one room, which shares no code with them.
import ./catalog { Model }
import ./plan { Plan }

// a, b and c are a chain on port 1, and d is alone on port 2. Port 3 is spare, and 4 is elsewhere.
const plan_json: Str = `
  {"spare_ports": ["3"], "positions": {
    "a": {"kind": "microphone", "wall_port": "1", "neighbors": ["b"]},
    "b": {"kind": "microphone", "wall_port": "1"},
    "c": {"kind": "microphone", "wall_port": "1", "neighbors": ["b"]},
    "d": {"kind": "microphone", "wall_port": "2"}}}
  `

const position_names: List<Name> = ["a", "b", "c", "d"]
const planned_ports = [1, 1, 1, 2]

type Serial = Int where 0 <= it <= 4
type Port = Int where 1 <= it <= 4
type Few = Int where 0 <= it <= 3

// After a pause of some half minutes, a device checks in, and then again every 30 s for some
// minutes.
data Step { pause: Few, serial: Serial, port: Port, neighbor: Serial?, faulty: Bool, minutes: Few }

data Heard { port: Int, faulty: Bool, last: Int, since: Int }

type PlainRoom { holders: List<Int?> = [none, none, none, none], heard: Map<Int, Heard> = Map() }

fn PlainRoom.check_in(edit self, step: Step, now: Int) {
  was = @heard.get(step.serial)?.port
  var since = now
  if @heard.get(step.serial) is some(earlier) and was == step.port and now - earlier.last < 60 {
    since = earlier.since
  }

  @heard[step.serial] = Heard { port: step.port, faulty: step.faulty, last: now, since }
  if @holders.find(step.serial) is some(held) {
    if was == step.port or step.port == 3 or step.port == planned_ports[held] { return }
    @holders[held] = none
  }

  if step.faulty or step.port == 4 { return }
  var scores = [0; 4]
  for at in 0..4 {
    if planned_ports[at] == step.port { scores[at] += 10 }
    for (one, other) in [(0, 1), (1, 0), (1, 2), (2, 1)] {
      if one == at and step.neighbor is some(serial) and @holders[other] == serial {
        scores[at] += 1
      }
    }
  }

  var vacancies = List<Int>(), is_too_soon = false
  for at in 0..4 {
    if scores.max() != scores[at] { continue }
    if @holders[at] is some(serial) and not @heard[serial].faulty {
      quiet = now - @heard[serial].last
      if quiet >= 60 and (quiet < 120 or now - since < 120) { is_too_soon = true }
      if quiet < 120 { continue }
    }

    vacancies.push(at)
  }

  if vacancies.size == 1 and not is_too_soon { @holders[vacancies[0]] = step.serial }
}

test "check-ins fill the same positions as in a plain model" (steps: List<Step>) {
  var state = State {}, model = PlainRoom {}, now = 0
  state.models.put("mic", Model { kind: :microphone, controls: Map() })
  state.rooms.put("oak", json.decode<Plan>(plan_json))

  for step in steps {
    now += 30 * step.pause
    var report = Report { model: "mic", wall_port: "{step.port}", faulty: step.faulty }
    if step.neighbor is some(serial) { report.neighbors = ["{serial}"] }

    for _ in 0..=2 * step.minutes {
      waiting = check_in(edit state, "{step.serial}", report, Moment.from_seconds(now))
      model.check_in(step, now)
      expect (waiting is none) == model.holders.has(step.serial)
      for at, position in position_names {
        expect state.seats.get(("oak", position))?.serial.to_int() == model.holders[at]
      }

      now += 30
    }
  }
}

test "a new device is refused once 100,000 are known, and those can still check in" {
  (report, now) = (Report { model: "mic", wall_port: "1" }, Moment.epoch())
  var state = State {}
  for serial in 0..100_000 { _ = check_in(edit state, "{serial}", report, now) }
  expect check_in(edit state, "new", report, now) fails error.Error { status: 409, .. }
  expect check_in(edit state, "7", report, now)?.reason == :unknown_port
}
