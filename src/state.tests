// These break each rule in `State.rules` on purpose. The routes never do, so nothing else would
// notice if a rule were weakened.
import ./plan { Position }

fn is_allowed(role: Int, now: Moment, before: State, make_edit: fn(edit State)) -> Bool {
  var after = copy before, tx = saved_state.fake_tx("someone", now, role)
  make_edit(edit after)
  saved_state.run_rules(before, after, edit tx)
  tx.broken_rule is none
}

test "only a technician changes a plan or a model" {
  (role, now) = (each(0, 1), Moment.epoch())
  (plan, model) = (Plan { positions: Map() }, Model { kind: :panel, controls: Map() })
  expect is_allowed(role, now, State {}, state => state.rooms.put("oak", plan)) == (role == 1)
  expect is_allowed(role, now, State {}, state => state.models.put("tap", model)) == (role == 1)
}

const camera = device.Report { model: "fine", wall_port: "oak/1" }
const front: (Name, Name) = ("oak", "front")

fn seat_for(serial: Name) -> Seat { Seat { serial, replaced: none, placed_at: Moment.epoch() } }

fn State.hear(edit self, serial: Name, report: device.Report) {
  @devices.put(serial, device.after_check_in(none, report, Moment.epoch()))
}

fn plan_for(kind: Kind) -> Plan {
  var positions = Map<Name, Position>()
  positions["front"] = Position { kind, wall_port: "oak/1" }
  Plan { positions }
}

// The camera "old" holds the room's one position, and "new" is a spare.
fn one_room() -> State {
  var state = State {}
  state.models.put("fine", Model { kind: :camera, controls: Map() })
  state.rooms.put("oak", plan_for(:camera))
  state.hear("old", camera)
  state.hear("new", camera)
  state.seats.put(front, seat_for("old"))
  state
}

test "a healthy occupant is never displaced automatically" {
  (role, elapsed, is_replaced) = (each(0, 1), each(119s, 120s), each(true, false))
  allowed = is_allowed(role, Moment.epoch() + elapsed, one_room(), state => {
    if is_replaced { state.seats.put(front, seat_for("new")) } else { state.seats.remove(front) }
  })

  expect allowed == (role == 1 or elapsed == 120s)
}

fn technician_may(make_edit: fn(edit State)) -> Bool {
  is_allowed(1, Moment.epoch(), one_room(), make_edit)
}

test "an occupant is of its position's kind, and plugged in in its room" {
  expect technician_may(state => state.seats.put(front, seat_for("new")))
  expect not technician_may(state => state.seats.put(front, seat_for("unknown")))
  expect not technician_may(state => state.seats.put(("oak", "back"), seat_for("new")))
  expect not technician_may(state => state.rooms.put("oak", plan_for(:panel)))
  expect not technician_may(state => state.rooms.remove("oak"))
  expect not technician_may(state => state.models.remove("fine"))
  expect not technician_may(state => state.devices.remove("old"))
  expect not technician_may(state => state.hear("old", device.Report {
    ..camera,
    wall_port: "bench",
  }))
}
