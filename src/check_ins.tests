// Compares check-ins with a plain model of two rooms, which shares no code with them.
import json
import ./catalog { Model }
import ./forgetting
import ./plan { Plan }

// In oak, a, b and c are a chain on port 1, with the panel p cabled to two of them. d and the panel
// q share port 2, and port 3 is spare. Elm has positions of the same names. Port 4 is in no room.
const oak_json: Str = `
  {"spare_ports": ["3"], "positions": {
    "a": {"kind": "microphone", "wall_port": "1", "neighbors": ["b"]},
    "b": {"kind": "microphone", "wall_port": "1"},
    "c": {"kind": "microphone", "wall_port": "1", "neighbors": ["b"]},
    "d": {"kind": "microphone", "wall_port": "2"},
    "p": {"kind": "panel", "wall_port": "5", "neighbors": ["a", "b"]},
    "q": {"kind": "panel", "wall_port": "2", "neighbors": ["d"]}}}
  `

const elm_json: Str = `
  {"positions": {
    "a": {"kind": "microphone", "wall_port": "6"},
    "p": {"kind": "panel", "wall_port": "7", "neighbors": ["a"]}}}
  `

data Slot { room: Name, name: Name, is_panel: Bool, port: Int }

const slots: List<Slot> = [
  Slot { room: "oak", name: "a", is_panel: false, port: 1 },
  Slot { room: "oak", name: "b", is_panel: false, port: 1 },
  Slot { room: "oak", name: "c", is_panel: false, port: 1 },
  Slot { room: "oak", name: "d", is_panel: false, port: 2 },
  Slot { room: "oak", name: "p", is_panel: true, port: 5 },
  Slot { room: "oak", name: "q", is_panel: true, port: 2 },
  Slot { room: "elm", name: "a", is_panel: false, port: 6 },
  Slot { room: "elm", name: "p", is_panel: true, port: 7 },
]

// Each is a pair of places in `slots`.
const cables = [(0, 1), (1, 2), (0, 4), (1, 4), (3, 5), (6, 7)]

table room_of(port: Int) -> Str {
  1 or 2 or 3 or 5 => "oak"
  6 or 7           => "elm"
  else             => "none"
}

// Devices 0 to 7 are of the kinds that the slots take. The other three are spares.
type Serial = Int where 0 <= it <= 10
type Port = Int where 1 <= it <= 7
type Few = Int where 0 <= it <= 3

fn is_panel(serial: Int) -> Bool { slots.get(serial)?.is_panel else (serial == 10) }

// After a pause of some half minutes, a device checks in, and then again every 30 s for some
// minutes. `sees` says which serials it reports as its neighbors.
data Step { pause: Few, serial: Serial, port: Port, sees: [Bool; 11], faulty: Bool, minutes: Few }

// It arrived at `since`, and the neighbors that it `sees` last changed at `changed`.
data Heard { port: Int, faulty: Bool, last: Int, since: Int, sees: [Bool; 11], changed: Int }

type PlainCampus {
  holders: List<Int?> = List.filled(8, none),
  is_confirmed: List<Bool> = List.filled(8, false),
  heard: Map<Int, Heard> = Map(),
}

fn PlainCampus.check_in(edit self, step: Step, now: Int) {
  was = @heard.get(step.serial)?.port
  var since = now
  if @heard.get(step.serial) is some(earlier) and was == step.port and now - earlier.last < 60 {
    since = earlier.since
  }

  var changed = now
  if @heard.get(step.serial) is some(earlier) and earlier.sees == step.sees {
    changed = earlier.changed
  }

  @heard[step.serial] = Heard {
    port: step.port,
    faulty: step.faulty,
    last: now,
    since,
    sees: step.sees,
    changed,
  }

  if @holders.find(step.serial) is some(held) {
    own = slots[held]
    if was != step.port { @is_confirmed[held] = false }
    if was == step.port or step.port == own.port { return }
    is_anothers_port = slots.any(slot => slot.port == step.port and slot.is_panel == own.is_panel)
    if room_of(step.port) == own.room and not is_anothers_port { return }
    @holders[held] = none
  }

  if step.faulty { return }
  scores = List.filled_by(slots.size, at => @score(step, at))
  var vacancies = List<Int>(), is_too_soon = false, is_in_doubt = false
  for at, score in scores {
    if score >= 0
        and @is_confirmed[at]
        and @holders[at] is some(serial)
        and @heard[serial].port == step.port {
      is_in_doubt = true
    }

    if score < 0 or scores.max() != score { continue }
    if @holders[at] is some(serial) and not @heard[serial].faulty {
      quiet = now - @heard[serial].last
      if quiet >= 60 and (quiet < 120 or now - since < 120) { is_too_soon = true }
      if quiet < 120 and @heard[serial].last < max(since, changed) { is_too_soon = true }
      if quiet < 120 and slots[at].port == step.port and @heard[serial].port != step.port {
        is_in_doubt = true
      }

      if quiet < 120 { continue }
    }

    vacancies.push(at)
  }

  if vacancies.size == 1 and not is_too_soon and not is_in_doubt {
    @holders[vacancies[0]] = step.serial
    @is_confirmed[vacancies[0]] = false
  }
}

// It's negative for a slot in another room, or for another kind of device.
fn PlainCampus.score(self, step: Step, at: Int) -> Int {
  slot = slots[at]
  if slot.room != room_of(step.port) or slot.is_panel != is_panel(step.serial) { return -1 }

  var score = if slot.port == step.port { 10 } else { 0 }
  for (one, other) in cables {
    if one == at and @holders[other] is some(serial) and step.sees[serial] { score += 1 }
    if other == at and @holders[one] is some(serial) and step.sees[serial] { score += 1 }
  }

  score
}

fn report_from(serial: Int, port: Int) -> Report {
  Report { model: if is_panel(serial) { "panel" } else { "mic" }, wall_port: "{port}" }
}

// The campus at time 0, when each slot that `is_filled` holds the device with its own number. If
// `is_crossed`, those in a and d are on each other's wall ports, and are confirmed there.
fn campus_with(is_filled: [Bool; 8], is_crossed: Bool = false) -> (State, PlainCampus) {
  var state = State {}, model = PlainCampus {}
  state.models.put("mic", Model { kind: :microphone, controls: Map() })
  state.models.put("panel", Model { kind: :panel, controls: Map() })
  state.rooms.put("oak", json.decode<Plan>(oak_json))
  state.rooms.put("elm", json.decode<Plan>(elm_json))

  now = Moment.epoch()
  for at, slot in slots {
    if not is_filled[at] { continue }
    is_confirmed = is_crossed and at is 0 | 3
    port = if is_confirmed { slots[3 - at].port } else { slot.port }
    state.devices.put("{at}", device.after_check_in(none, report_from(at, port), now))
    state.seats.put((slot.room, slot.name), Seat {
      serial: "{at}",
      replaced: none,
      placed_at: now,
      is_confirmed,
    })

    model.heard[at] = Heard {
      port,
      faulty: false,
      last: 0,
      since: 0,
      sees: [false; 11],
      changed: 0,
    }

    model.holders[at] = at
    model.is_confirmed[at] = is_confirmed
  }

  (state, model)
}

fn compare_with_model(is_filled: [Bool; 8], steps: [Step], is_crossed: Bool = false) {
  var (state, model) = campus_with(is_filled, is_crossed)
  var now = 0
  for step in steps {
    now += 30 * step.pause
    var report = Report { ..report_from(step.serial, step.port), faulty: step.faulty }
    for serial, is_seen in step.sees {
      if is_seen { report.neighbors.push("{serial}") }
    }

    for _ in 0..=2 * step.minutes {
      waiting = check_in(edit state, "{step.serial}", report, Moment.from_seconds(now))
      model.check_in(step, now)
      expect (waiting is none) == model.holders.has(step.serial)
      for at, slot in slots {
        expect state.seats.get((slot.room, slot.name))?.serial.to_int() == model.holders[at]
      }

      now += 30
    }
  }
}

test "check-ins fill the same positions as in a plain model" (
  is_filled: [Bool; 8],
  steps: List<Step>,
) {
  compare_with_model(is_filled, steps, is_crossed: each(false, true))
}

// Generated steps seldom bring a spare to a chain while its occupants are still healthy.
test "a spare in the chain is placed as in the plain model, whoever is there and whoever it sees" {
  (pause, is_crossed) = (each(0, 1), each(false, true))
  for filled in 0..32 {
    for seen in 0..32 {
      var is_filled = [false; 8], sees = [false; 11]
      for at in 0..5 {
        is_filled[at] = ((filled >> at) & 1) == 1
        sees[at] = ((seen >> at) & 1) == 1
      }

      step = Step { pause, serial: 8, port: 1, sees, faulty: false, minutes: 0 }
      compare_with_model(is_filled, [step], is_crossed)
    }
  }
}

test "a waiting spare is placed as in the plain model when its neighbors change or an occupant moves" {
  var first = Step { pause: 0, serial: 8, port: 1, sees: [false; 11], faulty: false, minutes: 0 }
  var second = first
  occupant = Step { ..first, serial: 2, port: each(1, 3) }
  first.sees[each(0..4)] = true
  second.sees[each(0..4)] = true
  compare_with_model(
    [false, true, true, true, false, false, false, false],
    [first, occupant, second, occupant, second],
  )
}

// What happens at one of oak's slots. Whatever is plugged in there afterwards checks in.
type Work = swap | unplug | fault | nothing
type InOak = Int where 0 <= it <= 5
type Pause = Int where 1 <= it <= 70

data Visit { pause: Pause, at: InOak, work: Work, reports_neighbors: Bool }

// This keeps track of where each device is really plugged in, and knows nothing of the rules.
test "a device is only ever placed where it was really plugged in" (
  is_filled: [Bool; 8],
  visits: List<Visit>,
) {
  var (state, _) = campus_with(is_filled)
  var plugged = List.filled_by(8, at => if is_filled[at] { some(at) } else { none })
  var next_serial = 8, now = 0
  for visit in visits {
    now += visit.pause
    if visit.work is :unplug { plugged[visit.at] = none }
    if visit.work is :swap {
      plugged[visit.at] = next_serial
      next_serial += 1
    }

    serial = plugged[visit.at] else continue
    var report = report_from(visit.at, slots[visit.at].port)
    report.faulty = visit.work is :fault
    if visit.reports_neighbors {
      for (one, other) in cables {
        if one == visit.at and plugged[other] is some(seen) { report.neighbors.push("{seen}") }
        if other == visit.at and plugged[one] is some(seen) { report.neighbors.push("{seen}") }
      }
    }

    _ = check_in(edit state, "{serial}", report, Moment.from_seconds(now))
    if place_of(state, "{serial}") is some((_, position)) {
      expect position == slots[visit.at].name
    }
  }
}

test "a new device is refused once 100,000 are known, and those can still check in" {
  (report, now) = (Report { model: "mic", wall_port: "1" }, Moment.epoch())
  var state = State {}
  for serial in 0..100_000 { _ = check_in(edit state, "{serial}", report, now) }
  expect check_in(edit state, "new", report, now) fails error.Error { status: 409, .. }
  expect check_in(edit state, "7", report, now)?.reason == :unknown_port

  // Forgetting them makes way for it.
  serials = state.devices.all().keys()
  expect forgetting.forget_silent(edit state, serials, now + 2m - 1ms) == 0
  expect forgetting.forget_silent(edit state, serials, now + 2m) == 100_000
  expect check_in(edit state, "new", report, now + 2m)?.reason == :unknown_port
}
