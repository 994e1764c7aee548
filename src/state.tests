// These break each rule in `State.rules` on purpose. The routes never do, so nothing else would
// notice if a rule were weakened.
import ./acceptance { Acceptance }
import ./plan { Position }
import ./report { Report }
import ./translation { Translation }

fn is_allowed(role: Int, now: Moment, before: State, make_edit: fn(edit State)) -> Bool {
  var after = copy before, tx = saved_state.fake_tx("someone", now, role)
  make_edit(edit after)
  saved_state.run_rules(before, after, edit tx)
  tx.broken_rule is none
}

test "only a technician changes a plan or a model" {
  (role, now) = (each(0, 1), Moment.epoch())
  (plan, model) = (Plan { positions: Map() }, Model { kind: :panel, controls: Map() })
  expect is_allowed(role, now, State {}, state => state.rooms.put("oak", plan)) == (role == 1)
  expect is_allowed(role, now, State {}, state => state.models.put("tap", model)) == (role == 1)
}

fn State.stand_in_for_zoom(edit self, model: Name, use: translation.Intent?) {
  items: StandIns = [stand_in.StandIn { setting: "zoom", intended: none, use }]
  @stand_ins.put(model, Frozen.of(items))
}

test "only a technician changes a model's stand-ins" {
  expect technician_may(state => state.stand_in_for_zoom("fine", none))
  expect not device_may(one_room(), state => state.stand_in_for_zoom("fine", none))
}

test "a model offers what its stand-ins use" {
  expect not technician_may(state => state.stand_in_for_zoom("fine", :amount(2)))
  expect not technician_may(state => state.stand_in_for_zoom("unknown", none))

  var before = State {}
  before.models.put("tap", Model { kind: :panel, controls: Map() })
  before.stand_in_for_zoom("tap", none)
  expect not is_allowed(1, Moment.epoch(), before, state => state.models.remove("tap"))
}

const camera = Report { model: "fine", wall_port: "oak/1" }
const front: Place = ("oak", "front")

fn seat_for(serial: Name) -> Seat { Seat { serial, replaced: none, placed_at: Moment.epoch() } }

fn State.hear(edit self, serial: Name, report: Report) {
  @devices.put(serial, device.after_check_in(none, report, Moment.epoch()))
}

fn plan_for(kind: Kind) -> Plan {
  var positions = Map<Name, Position>()
  positions["front"] = Position { kind, wall_port: "oak/1" }
  Plan { positions }
}

// The camera "old" holds the room's one position, and "new" is a spare.
fn one_room() -> State {
  var state = State {}
  state.models.put("fine", Model { kind: :camera, controls: Map() })
  state.rooms.put("oak", plan_for(:camera))
  state.hear("old", camera)
  state.hear("new", camera)
  state.seats.put(front, seat_for("old"))
  state
}

test "a healthy occupant is never displaced automatically" {
  (role, elapsed, is_replaced) = (each(0, 1), each(119s, 120s), each(true, false))
  now = Moment.epoch() + elapsed
  allowed = is_allowed(role, now, one_room(), state => {
    state.devices.put("new", device.after_check_in(none, camera, now))
    if is_replaced { state.seats.put(front, seat_for("new")) } else { state.seats.remove(front) }
  })

  expect allowed == (role == 1 or elapsed == 120s and is_replaced)
}

fn device_may(before: State, make_edit: fn(edit State)) -> Bool {
  is_allowed(0, Moment.epoch(), before, make_edit)
}

// Adds a second camera's position, a panel's and a spare port to the room, and another room.
fn two_rooms() -> State {
  var state = one_room(), oak = plan_for(:camera), elm = Plan { positions: Map() }
  oak.positions["back"] = Position { kind: :camera, wall_port: "oak/2" }
  oak.positions["door"] = Position { kind: :panel, wall_port: "oak/3" }
  oak.spare_ports = ["oak/4"]
  elm.spare_ports = ["elm/1"]
  state.rooms.put("oak", oak)
  state.rooms.put("elm", elm)
  state
}

test "a move only costs an occupant its position if it's out of the room, or to its own kind's port" {
  (wall_port, has_left) = each(
    ("oak/1", false),
    ("oak/2", true),
    ("oak/3", false),
    ("oak/4", false),
    ("elm/1", true),
    ("bench", true),
  )

  expect has_left == device_may(two_rooms(), state => {
    state.hear("old", Report { ..camera, wall_port })
    state.seats.remove(front)
  })
}

test "a move to the position's own wall port never costs it, though another position shares that" {
  var before = two_rooms()
  _ = before.rooms.update("oak", plan => { plan.positions["back"].wall_port = "oak/1" })
  before.hear("old", Report { ..camera, wall_port: "oak/4" })
  expect not device_may(before, state => {
    state.hear("old", camera)
    state.seats.remove(front)
  })
}

test "an occupant on another position's wall port keeps its own while it stays there" {
  var before = two_rooms()
  before.hear("old", Report { ..camera, wall_port: "oak/2" })
  expect not device_may(before, state => state.seats.remove(front))
}

fn technician_may(make_edit: fn(edit State)) -> Bool {
  is_allowed(1, Moment.epoch(), one_room(), make_edit)
}

test "an occupant is of its position's kind, and plugged in in its room" {
  expect technician_may(state => state.seats.put(front, seat_for("new")))
  expect not technician_may(state => state.seats.put(front, seat_for("unknown")))
  expect not technician_may(state => state.seats.put(("oak", "back"), seat_for("new")))
  expect not technician_may(state => state.rooms.put("oak", plan_for(:panel)))
  expect not technician_may(state => state.rooms.remove("oak"))
  expect not technician_may(state => state.models.remove("fine"))
  expect not technician_may(state => state.devices.remove("old"))
  expect not technician_may(state => state.hear("old", Report { ..camera, wall_port: "bench" }))
}

test "a device's request only records that device" {
  faulty = Report { ..camera, faulty: true }
  expect device_may(one_room(), state => state.hear("new", faulty))
  expect device_may(one_room(), state => state.hear("third", camera))
  expect not device_may(one_room(), state => state.devices.remove("new"))
  expect not device_may(one_room(), state => {
    state.hear("third", camera)
    state.hear("old", faulty)
  })

  // This one isn't checking in, since its record says that it was last heard a second ago.
  expect not is_allowed(0, Moment.epoch() + 1s, one_room(), state => state.hear("old", faulty))
}

test "a device's request only places that device, and doesn't edit a seat that stays" {
  back: Place = ("oak", "back")
  placed = each("third", "new")
  expect (placed == "third") == device_may(two_rooms(), state => {
    state.hear("third", camera)
    state.seats.put(back, seat_for(Name(placed)))
  })

  expect not is_allowed(0, Moment.epoch() + 1s, two_rooms(), state => {
    state.seats.put(back, seat_for("new"))
  })

  expect not device_may(accepted_room(), state => state.seats.put(front, seat_for("old")))
}

fn accepted_seat(serial: Name) -> Seat { Seat { ..seat_for(serial), accepted: :by_id("an id") } }

fn accepted_room() -> State {
  var state = one_room()
  state.seats.put(front, accepted_seat("old"))
  state
}

test "only a technician accepts a review, and its id doesn't pass to the next occupant" {
  expect technician_may(state => state.seats.put(front, accepted_seat("old")))
  expect not device_may(one_room(), state => state.seats.put(front, accepted_seat("old")))
  expect not device_may(
    two_rooms(),
    state => state.seats.put(("oak", "back"), accepted_seat("new")),
  )
  expect not is_allowed(1, Moment.epoch(), accepted_room(), state => {
    state.seats.put(front, accepted_seat("new"))
  })
}

fn loss_accepted(setting: Name, serial: Name) -> Accepted {
  loss = Translation { setting, intended: :amount(2), outcome: :missing_control, value: none }
  :in_full(Acceptance { serial, losses: Frozen.of(List.filled(1, loss)) })
}

test "only a technician changes the accepted losses, and a newcomer doesn't bring its own" {
  seat = Seat { ..seat_for("old"), accepted: loss_accepted("zoom", "old") }
  newcomer = Seat { ..seat_for("new"), accepted: loss_accepted("zoom", "new") }
  expect technician_may(state => state.seats.put(front, seat))
  expect not technician_may(state => state.seats.put(front, newcomer))
  expect not device_may(one_room(), state => state.seats.put(front, seat))
  expect not device_may(two_rooms(), state => { state.seats.put(("oak", "back"), newcomer) })
}

test "an acceptance only passes on unchanged, in its position and to the same model" {
  (role, first) = (each(0, 1), Name(each("old", "first")))
  var before = two_rooms()
  before.models.put("twin", Model { kind: :camera, controls: Map() })
  before.hear("old", Report { ..camera, faulty: true })
  accepted = loss_accepted("zoom", first)
  before.seats.put(front, Seat { ..seat_for("old"), accepted })

  heir = Seat { ..seat_for("new"), accepted }
  expect may_seat(role, before, "front", "fine", heir)
  expect not may_seat(role, before, "front", "twin", heir)
  expect not may_seat(role, before, "back", "fine", heir)
  for altered in [
    Seat { ..heir, accepted: loss_accepted("focus", first) },
    Seat { ..heir, accepted: loss_accepted("zoom", "new") },
    Seat { ..heir, accepted: :by_id("an id") },
  ] {
    expect not may_seat(role, before, "front", "fine", altered)
  }
}

fn may_seat(role: Int, before: State, position: Name, model: Name, seat: Seat) -> Bool {
  is_allowed(role, Moment.epoch(), before, state => {
    state.hear(seat.serial, Report { ..camera, model })
    state.seats.put(("oak", position), seat)
  })
}

fn confirmed_seat(serial: Name) -> Seat { Seat { ..seat_for(serial), is_confirmed: true } }

test "only a technician confirms an occupant" {
  expect technician_may(state => state.seats.put(front, confirmed_seat("old")))
  expect not device_may(one_room(), state => state.seats.put(front, confirmed_seat("old")))
  expect not device_may(two_rooms(), state => {
    state.seats.put(("oak", "back"), confirmed_seat("new"))
  })
}

test "a device's request can end its own confirmation, and no other's" {
  var before = two_rooms()
  before.seats.put(front, confirmed_seat("old"))
  heard = each("old", "new")
  expect (heard == "old") == device_may(before, state => {
    state.hear(Name(heard), Report { ..camera, wall_port: "oak/4" })
    state.seats.put(front, seat_for("old"))
  })
}
