import tasks
import server/scenarios { wait }
import ./calls {
  Unit, accept_review, assign, error_of, open_reviews, review_id, run_for, save_oak, technician,
  unit,
}
import ./campus { basic, oak, two_cameras, with_campus, with_loss_on_the_left, with_two_cameras }

with scenarios

test "a device that fits two vacancies waits until a technician chooses" {
  with_campus(() => {
    (first, second) = (unit("m1", "mic", "oak/3"), unit("m2", "mic", "oak/3"))
    run_for(600, [first, second])
    expect first.outcome() == "ambiguous: near far" and second.outcome() == "ambiguous: near far"
    expect assign("far", "m1").text_at("occupant.placed_by") == "tess"
    expect first.outcome() == "far"

    // Only one vacancy is left for the other.
    expect second.outcome() == "near"
  })
}

test "a technician has to name a healthy occupant to displace it" {
  with_campus(() => {
    (occupant, spare) = (unit("c1", "fine", "oak/1"), unit("c2", "fine", "oak/4"))
    run_for(20, [occupant, spare])
    expect assign("front", "c2", each(none, "c3")).text_at("error") == "occupied"
    expect assign("front", "c2", "c1").text_at("occupant.replaced") == "c1"
    expect assign("front", "c2").text_at("occupant.replaced") == "c1"

    // The choice stands, though the other is on the position's own wall port.
    run_for(200, [occupant, spare])
    expect spare.outcome() == "front" and occupant.outcome() == "occupied: front"
  })
}

test "a late occupant is still healthy, so it has to be named too" {
  with_two_cameras(() => {
    wait(each(60s, 90s, 119s))
    _ = unit("C", "fine", "o/1").check_in()
    refused = assign("front", "C")
    expect refused.status() == 409 and refused.text_at("error") == "occupied"
    expect technician().get("/devices/A").text_at("position") == "front"

    wait(1m)
    expect assign("front", "C").text_at("occupant.replaced") == "A"
  })
}

test "repeating a placement changes nothing" {
  with_two_cameras(() => {
    save_oak(two_cameras().replace(`"zoom": 2`, `"zoom": 2, "x_ray": "on"`))
    _ = unit("C", "fine", "o/1").check_in()
    placed = assign("front", "C", "A")
    expect accept_review("front", review_id()).status() == 204

    wait(20s)
    repeated = assign("front", "C", "A")
    expect repeated.status() == 200 and repeated.text_at("occupant.replaced") == "A"
    expect repeated.body == placed.body
    expect open_reviews().int_at("items.size") == 0
  })
}

test "an automatic swap records the device that was replaced, and no technician" {
  with_campus(() => {
    _ = unit("c1", "fine", "oak/1").check_in()
    unit("c1", "fine", "oak/1").fail_now()
    _ = unit("c2", "fine", "oak/1").check_in()
    positions = technician().get("/rooms/oak/positions")
    expect positions.text_at("items.0.occupant.replaced") == "c1"
    expect not positions.contains("placed_by")
  })
}

test "a device that a technician moves leaves its old position" {
  with_campus(() => {
    _ = unit("m1", "mic", "oak/3").check_in()
    expect assign("near", "m1").status() == 200 and assign("far", "m1").status() == 200
    positions = technician().get("/rooms/oak/positions")
    expect positions.json_at("items.2") == `{"position":"near"}`
    expect positions.text_at("items.3.occupant.serial") == "m1"
  })
}

test "only a working device of the right kind, in the room, can be assigned" {
  with_campus(() => {
    _ = unit("gone", "mic", "oak/3").check_in()
    wait(2m)
    run_for(20, [unit("away", "mic", "elm/3"), unit("c1", "fine", "oak/3")])
    expect assign("near", "gone").text_at("error") == "unhealthy_device"
    unit("broken", "mic", "oak/3").fail_now()
    expect assign("near", "broken").text_at("error") == "unhealthy_device"
    expect assign("near", "away").text_at("error") == "wrong_room"
    expect assign("near", "c1").text_at("error") == "wrong_kind"
    expect assign("near", "nobody").text_at("error") == "unknown_device"
    expect assign("ceiling", "c1").status() == 404
  })
}

test "a placement is refused for the room, then the kind, then the health, then the occupant" {
  with_loss_on_the_left(() => {
    for (model, wall_port, faulty, refusal) in [
      ("novel", "bench", true, "409 wrong_room"),
      ("novel", "l", true, "409 wrong_kind"),
      ("basic", "l", true, "409 unhealthy_device"),
      ("basic", "l", false, "409 occupied"),
    ] {
      expect Unit { ..unit("S", model, wall_port), faulty }.check_in().status() == 200
      expect error_of(assign("left", "S")) == refusal
    }
  })
}

test "a companion is out of sync from a swap until it applies the new pairing" {
  with_campus(() => {
    camera = unit("c1", "fine", "oak/1")
    var panel = unit("p1", "panel", "oak/2")
    _ = camera.check_in()
    panel.applied = panel.check_in().text_at("revision")
    _ = panel.check_in()
    expect is_panel_in_sync()

    camera.fail_now()
    _ = unit("c2", "coarse", "oak/1").check_in()
    panel.applied = panel.check_in().text_at("revision")
    expect not is_panel_in_sync()
    _ = panel.check_in()
    expect is_panel_in_sync()
  })
}

fn is_panel_in_sync() -> Bool {
  technician().get("/rooms/oak/positions").json_at("items.1.occupant.in_sync") == "true"
}

test "when two technicians fill one vacancy at once, one is refused" {
  with_campus(() => {
    run_for(20, [unit("m0", "mic", "oak/3"), unit("m1", "mic", "oak/3")])
    statuses = simulate(only: [], () => tasks.map_index(2, i => assign("near", "m{i}").status()))
    expect statuses.sorted() == [200, 409]
  })
}
