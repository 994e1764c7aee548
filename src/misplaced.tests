// Occupants whose wall ports are planned for other positions, and how a technician confirms them.
import json { Json }
import server/scenarios { kill, start, wait }
import ./campus { assign, save_oak, technician, two_cameras, unit, with_two_cameras }

with scenarios

fn save_exchange() { save_oak(two_cameras("o/2", "o/1")) }

data Why { reason: Text }
data Item { serial: Text, position: Text?, waiting: Why?, misplaced: List<Text>? }
data Items is Json { items: List<Item> }

fn items_at(path: Str) -> List<Item> { json.decode<Items>(technician().get(path).body).items }

// Each device in the review list, as in "A in front, misplaced: rear" or "C, waiting: occupied".
fn listed() -> List<Text> {
  items_at("/reviews/swaps").map(item => {
    var line = copy item.serial
    if item.position is some(position) { line.add(" in {position}") }
    if item.waiting is some(why) { line.add(", waiting: {why.reason}") }
    if item.misplaced is some(others) { line.add(", misplaced: {others.join(" ")}") }
    line
  })
}

const both: List<Text> = ["A in front, misplaced: rear", "B in rear, misplaced: front"]

test "cameras that a corrected plan leaves crossed are listed until they're put right" {
  with_two_cameras(() => {
    (a, b) = (unit("A", "fine", "o/1"), unit("B", "fine", "o/2"))
    told = [a.check_in().body, b.check_in().body]
    save_exchange()
    expect [a.check_in().body, b.check_in().body] == told
    expect listed() == both
    expect technician().get("/devices/A").json_at("misplaced") == `["rear"]`
    expect technician().get("/devices").json_at("items.1.misplaced") == `["front"]`

    expect assign("rear", "A", "B").status() == 200
    expect b.outcome() == "front"
    expect listed().is_empty() and not technician().get("/devices").contains("misplaced")
  })
}

test "a confirmation lasts until the wall port is no longer another position's" {
  with_two_cameras(() => {
    a = unit("A", "fine", "o/1")
    (told, placed) = (a.check_in().body, technician().get("/rooms/oak/positions").body)
    save_exchange()
    wait(20s)
    expect assign("front", "A").status() == 200
    expect a.check_in().body == told and technician().get("/rooms/oak/positions").body == placed
    expect listed() == ["B in rear, misplaced: front"]

    kill()
    start([])
    expect listed() == ["B in rear, misplaced: front"]
    save_exchange()
    expect listed() == ["B in rear, misplaced: front"]

    save_oak(two_cameras())
    expect listed().is_empty()
    save_exchange()
    expect listed() == both
  })
}

test "an occupant on a spare port isn't misplaced, and nor is one that a technician has just placed" {
  with_two_cameras(() => {
    expect unit("B", "fine", "o/9").outcome() == "rear" and listed().is_empty()
    expect unit("C", "fine", "o/2").outcome() == "occupied"
    expect assign("front", "C", "A").status() == 200
    expect listed() == ["A, waiting: occupied"]
  })
}

test "a confirmation ends when its device moves to a spare port" {
  with_two_cameras(() => {
    save_exchange()
    expect assign("front", "A").status() == 200
    expect unit("A", "fine", "o/9").outcome() == "front"
    save_oak(two_cameras("o/2", "o/9", spare: "o/1"))
    expect listed() == both
  })
}

test "a faulty or silent occupant is listed, and can be confirmed" {
  with_two_cameras(() => {
    unit("A", "fine", "o/1").fail_now()
    save_exchange()
    wait(each(1s, 2m))
    expect listed() == both
    expect assign("front", "A").status() == 200 and assign("rear", "B").status() == 200
    expect listed().is_empty()
  })
}
