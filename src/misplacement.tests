import json { Json }
import server/scenarios { kill, power_loss, start, wait }
import ./calls { Unit, assign, save_oak, technician, unit }
import ./campus { two_cameras, with_campus, with_two_cameras }

with scenarios

fn save_exchange() { save_oak(two_cameras("o/2", "o/1")) }

data Why { reason: Text }
data Item { serial: Text, position: Text?, waiting: Why?, misplaced: List<Text>? }
data Items is Json { items: List<Item> }

fn items_at(path: Str) -> List<Item> { json.decode<Items>(technician().get(path).body).items }

// Each device in the review list, as in "A in front, misplaced: rear" or "C, waiting: occupied".
fn listed() -> List<Text> {
  items_at("/reviews/swaps").map(item => {
    var line = copy item.serial
    if item.position is some(position) { line.add(" in {position}") }
    if item.waiting is some(why) { line.add(", waiting: {why.reason}") }
    if item.misplaced is some(others) { line.add(", misplaced: {others.join(" ")}") }
    line
  })
}

const both: List<Text> = ["A in front, misplaced: rear", "B in rear, misplaced: front"]

test "cameras that a corrected plan leaves crossed are listed until they're put right" {
  with_two_cameras(() => {
    (a, b) = (unit("A", "fine", "o/1"), unit("B", "fine", "o/2"))
    told = [a.check_in().body, b.check_in().body]
    save_exchange()
    expect [a.check_in().body, b.check_in().body] == told
    expect listed() == both
    expect technician().get("/devices/A").json_at("misplaced") == `["rear"]`
    expect technician().get("/devices").json_at("items.1.misplaced") == `["front"]`

    expect assign("rear", "A", "B").status() == 200
    expect b.outcome() == "front"
    expect listed().is_empty() and not technician().get("/devices").contains("misplaced")
  })
}

test "a confirmation lasts until the wall port is no longer another position's" {
  with_two_cameras(() => {
    a = unit("A", "fine", "o/1")
    (told, placed) = (a.check_in().body, technician().get("/rooms/oak/positions").body)
    save_exchange()
    wait(20s)
    expect assign("front", "A").status() == 200
    expect a.check_in().body == told and technician().get("/rooms/oak/positions").body == placed
    expect listed() == ["B in rear, misplaced: front"]

    kill()
    start([])
    expect listed() == ["B in rear, misplaced: front"]
    save_exchange()
    expect listed() == ["B in rear, misplaced: front"]

    save_oak(two_cameras())
    expect listed().is_empty()
    save_exchange()
    expect listed() == both
  })
}

test "an occupant on a spare port isn't misplaced, and nor is one that a technician has just placed" {
  with_two_cameras(() => {
    expect unit("B", "fine", "o/9").outcome() == "rear" and listed().is_empty()
    expect unit("C", "fine", "o/2").outcome() == "occupied: rear"
    expect assign("front", "C", "A").status() == 200
    expect listed() == ["A, waiting: occupied"]
  })
}

test "a confirmation ends when its device moves to a spare port" {
  with_two_cameras(() => {
    save_exchange()
    expect assign("front", "A").status() == 200
    expect unit("A", "fine", "o/9").outcome() == "front"
    save_oak(two_cameras("o/2", "o/9", spare: "o/1"))
    expect listed() == both
  })
}

test "a faulty or silent occupant is listed, and can be confirmed" {
  with_two_cameras(() => {
    unit("A", "fine", "o/1").fail_now()
    save_exchange()
    wait(each(1s, 2m))
    expect listed() == both
    expect assign("front", "A").status() == 200 and assign("rear", "B").status() == 200
    expect listed().is_empty()
  })
}

// A plain model of who is misplaced, which shares no code with the server. It takes the server's
// word for where a check-in leaves a device, since check_ins.tests has a model of that.

// The last is a panel's position, and the others are cameras'. They're out of order on purpose.
const positions = ["side", "rear", "front", "door"]

type AnyPosition = Int where 0 <= it <= 3
type CameraPosition = Int where 0 <= it <= 2
type Serial = Int where 0 <= it <= 3
type Port = Int where 0 <= it <= 3

type Action =
  | plan_port(AnyPosition, Port)
  | exchange(AnyPosition, AnyPosition)
  | plug(Serial, Port)
  | fault(Serial)
  | place(Serial, CameraPosition)
  | confirm(Serial)
  | silence
  | power_cut

type Actions = List<Action> where it.size <= 24

data Camera { port: Int, at: Int?, is_confirmed: Bool = false }

type PlainRoom { ports: List<Int>, cameras: List<Camera> }

fn PlainRoom.save(self) {
  var planned = json.object()
  for at, name in positions {
    kind = if name == "door" { "panel" } else { "camera" }
    planned = planned.object(name, json.object().put("kind", kind).put("wall_port", "{@ports[at]}"))
  }

  spare = [0, 1, 2, 3].filter(port => not @ports.has(port)).map(port => "{port}")
  save_oak(json.object().object("positions", planned).put("spare_ports", spare).finish())
}

// The other cameras' positions that an occupant's wall port is planned for, if it isn't for its
// own.
fn PlainRoom.others(self, camera: Camera) -> List<Text> {
  own = camera.at else return []
  if @ports[own] == camera.port { return [] }
  [2, 1, 0].filter(at => @ports[at] == camera.port).map(at => "{positions[at]}")
}

fn PlainRoom.seat(edit self, serial: Int, at: Int?) {
  if @cameras[serial].at == at { return }
  for edit camera in @cameras {
    if camera.at == at { camera.at = none }
  }

  @cameras[serial] = Camera { port: @cameras[serial].port, at }
}

fn PlainRoom.check_in(edit self, serial: Int, port: Int, faulty: Bool) {
  outcome = Unit { ..unit("{serial}", "fine", "{port}"), faulty }.outcome()
  if @cameras[serial].port == port and @cameras[serial].at is some(at) {
    expect outcome == positions[at]
  }

  @cameras[serial].port = port
  @seat(serial, positions.find(outcome))
}

fn PlainRoom.place(edit self, serial: Int, at: Int) {
  replaces = @cameras.find_where(camera => camera.at == at).map(holder => "{holder}")
  reply = assign(positions[at], "{serial}", replaces)
  if @cameras[serial].at != at and reply.contains("unhealthy_device") { return }
  expect reply.status() == 200
  @seat(serial, at)
  @cameras[serial].is_confirmed = true
}

fn PlainRoom.apply(edit self, action: Action) {
  match action {
    :plan_port(at, port) => {
      @ports[at] = port
      @save()
    }
    :exchange(one, other) => {
      @ports.swap(one, other)
      @save()
    }
    :plug(serial, port) => @check_in(serial, port, false)
    :fault(serial) => @check_in(serial, @cameras[serial].port, true)
    :place(serial, at) => @place(serial, at)
    :confirm(serial) => if @cameras[serial].at is some(at) { @place(serial, at) }
    :silence => wait(2m)
    :power_cut => {
      power_loss()
      start([])
    }
  }

  for serial in 0..4 {
    if @others(@cameras[serial]).is_empty() { @cameras[serial].is_confirmed = false }
  }
}

fn PlainRoom.check(self) {
  devices = items_at("/devices")
  for serial, camera in @cameras {
    others = @others(camera)
    expect devices[serial].position == camera.at.map(at => "{positions[at]}")
    expect devices[serial].misplaced
      == if others.is_empty() or camera.is_confirmed { none } else { some(others) }
    expect camera.at is none or devices[serial].waiting is none
  }

  expect items_at("/reviews/swaps")
    == devices.filter(it => it.waiting is not none or it.misplaced is not none)
}

// Three cameras are installed by a first plan, which then gets these `ports`. A fourth is spare.
fn compare_with_model(ports: [Port; 4], actions: [Action]) {
  with_campus(() => {
    cameras = List.filled_by(4, port => Camera { port, at: none })
    var room = PlainRoom { ports: [0, 1, 2, 3], cameras }
    room.save()
    for serial in 0..4 { room.check_in(serial, serial, false) }
    room.ports = ports.map(port => Int(port))
    room.save()
    room.check()
    for action in actions {
      room.apply(action)
      room.check()
    }
  })
}

test "the same occupants are misplaced as in a plain model" (ports: [Port; 4], actions: Actions) {
  set_time_limit(120s)
  compare_with_model(ports, actions)
}

test "a confirmation lasts while its wall port passes among other positions of its kind" {
  compare_with_model(
    [1, 0, 0, 0],
    [
      :confirm(0),
      :plan_port(1, 3),
      :exchange(1, 2),
      :plug(0, 0),
      :power_cut,
      each(:plan_port(0, 0), :plan_port(1, 2), :plug(0, 1), :plug(0, 3), :place(1, 0)),
      :plan_port(0, 2),
      :plan_port(1, 0),
      :plan_port(2, 1),
    ],
  )
}
