import tasks
import server/scenarios { kill, start, wait }
import ./calls { Unit, assign, fleet, run_for, save_oak, technician, unit }
import ./campus { oak, with_campus, with_loss_on_the_left, with_two_cameras }

with scenarios

test "a spare replaces a faulty device at once, and an unplugged one after two minutes" {
  with_campus(() => {
    (first, second, third) =
      (unit("c1", "fine", "oak/1"), unit("c2", "fine", "oak/1"), unit("c3", "fine", "oak/1"))
    expect first.outcome() == "front" and second.outcome() == "occupied: front"
    first.fail_now()
    expect second.outcome() == "front"

    expect third.outcome() == "occupied: front"
    run_for(80, [third])
    expect third.outcome() == "settling: front"
    run_for(40, [third])
    expect third.outcome() == "front"

    // Those that were replaced don't get the position back by recovering.
    expect first.outcome() == "occupied: front" and second.outcome() == "occupied: front"
  })
}

test "an outage doesn't let a waiting spare displace a healthy occupant" {
  with_campus(() => {
    (occupant, spare) = (unit("c1", "fine", "oak/1"), unit("c2", "fine", "oak/4"))
    run_for(200, [occupant, spare])
    kill()
    wait(each(30s, 59s, 2m, 5h))
    start([])
    _ = spare.check_in()
    run_for(40, [spare])
    expect occupant.outcome() == "front" and spare.outcome() == "occupied: front"
  })
}

test "neighbors tell apart the positions on one wall port" {
  with_campus(() => {
    near = Unit { ..unit("m1", "mic", "oak/3"), neighbors: ["p1", "m2"] }
    far = Unit { ..unit("m2", "mic", "oak/3"), neighbors: ["m1"] }

    // The panel is in another room at first, so it says nothing about this one.
    expect unit("p1", "panel", "elm/2").outcome() == "door"
    expect near.check_in().json_at("waiting") == `{"reason":"ambiguous","positions":["near","far"]}`
    expect unit("p1", "panel", "oak/2").outcome() == "door"
    expect near.outcome() == "near" and far.outcome() == "far"

    near.fail_now()
    far.fail_now()
    expect unit("m3", "mic", "oak/3").outcome() == "ambiguous: near far"
    expect Unit { ..far, serial: "m3" }.outcome() == "far"
  })
}

test "two microphones that are swapped together don't get each other's positions" {
  with_campus(() => {
    panel = unit("p1", "panel", "oak/2")
    near = Unit { ..unit("m1", "mic", "oak/3"), neighbors: ["p1", "m2"] }
    far = Unit { ..unit("m2", "mic", "oak/3"), neighbors: ["m1"] }
    run_for(20, [panel, near, far])
    near.fail_now()

    // Both are unplugged, but the far one still looks healthy when its spare checks in.
    wait(10s)
    new_near = Unit { ..near, serial: "m3", neighbors: ["p1", "m4"] }
    new_far = Unit { ..far, serial: "m4", neighbors: ["m3"] }
    expect new_far.outcome() == "settling: near far" and new_near.outcome() == "near"
    run_for(120, [panel, new_near, new_far])
    expect new_far.outcome() == "far"
  })
}

test "a spare beside a vacancy waits to see whether it has replaced the other occupant" {
  with_campus(() => {
    (occupant, spare) = (unit("m1", "mic", "oak/3"), unit("m2", "mic", "oak/3"))
    _ = occupant.check_in()
    expect assign("far", "m1").status() == 200

    wait(each(1s, 59s))
    expect spare.check_in().json_at("waiting") == `{"reason":"settling","positions":["near","far"]}`
    if each(true, false) {
      run_for(20, [occupant])
      expect spare.outcome() == "near"
    } else {
      run_for(120, [spare])
      expect spare.outcome() == "ambiguous: near far"
    }
  })
}

test "two matching neighbors count for more than one, and one that's listed twice counts once" {
  with_campus(() => {
    plan = `
      {"positions": {
        "front": {"kind": "camera", "wall_port": "oak/1", "neighbors": ["near"]},
        "door": {"kind": "panel", "wall_port": "oak/2", "neighbors": ["near", "far"]},
        "near": {"kind": "microphone", "wall_port": "oak/3"},
        "far": {"kind": "microphone", "wall_port": "oak/3", "neighbors": ["door", "door"]}}}
      `

    save_oak(plan)
    run_for(20, [unit("c1", "fine", "oak/1"), unit("p1", "panel", "oak/2")])
    spare = unit("m1", "mic", "oak/3")
    expect Unit { ..spare, neighbors: ["p1", "p1", "m1", "stranger"] }.outcome()
      == "ambiguous: near far"
    expect Unit { ..spare, neighbors: ["p1", "c1"] }.outcome() == "near"
  })
}

test "an occupant keeps its position on a spare port, and gives it up by moving" {
  with_campus(() => {
    two_cameras = oak.replace(`"panel"`, `"camera"`)
    save_oak(two_cameras)
    expect unit("c1", "fine", "oak/1").outcome() == "front"
    expect unit("c1", "fine", "oak/4").outcome() == "front"

    (wall_port, outcome) = each(("oak/2", "door"), ("elm/1", "front"), ("bench", "unknown_port"))
    expect unit("c1", "fine", wall_port).outcome() == outcome
    expect unit("c2", "fine", "oak/1").outcome() == "front"
  })
}

test "an occupant keeps its position on a wall port that's planned for another kind of device" {
  with_campus(() => {
    expect unit("c1", "fine", "oak/1").outcome() == "front"
    placed = technician().get("/rooms/oak/positions").body

    // If it gave the position up, it would take it again, and only `placed_at` would show that.
    wait(20s)
    expect unit("c1", "fine", each("oak/2", "oak/3")).outcome() == "front"
    expect technician().get("/rooms/oak/positions").body == placed
  })
}

test "a device that can't be placed is told why" {
  with_campus(() => {
    expect unit("c1", "novel", "oak/1").outcome() == "unknown_model"
    expect Unit { ..unit("c1", "fine", "oak/1"), faulty: true }.outcome() == "faulty"
    _ = technician().put("/rooms/ash", `{"positions": {}, "spare_ports": ["ash/1"]}`)
    expect unit("c1", "fine", "ash/1").outcome() == "no_position"
  })
}

test "a device is told of an unknown port first, then of its fault, then of an unknown model" {
  with_loss_on_the_left(() => {
    expect Unit { ..unit("S", "novel", "bench"), faulty: true }.outcome() == "unknown_port"
    expect Unit { ..unit("S", "novel", "r"), faulty: true }.outcome() == "faulty"
    expect unit("S", "novel", "r").outcome() == "unknown_model"
  })
}

test "another model can't check in under an occupant's serial" {
  with_campus(() => {
    expect unit("1", "fine", "oak/1").outcome() == "front"
    expect unit("1", "mic", "elm/3").check_in().text_at("error") == "serial_taken"
    expect unit("2", "fine", "oak/1").outcome() == "occupied: front"
  })
}

test "a check-in may have 64 KiB, and no more" {
  with_loss_on_the_left(() => {
    (head, tail) = (`{"model": "basic", "wall_port": "l", "neighbors": ["`, `"]}`)
    for (size, status) in [(65_536, 200), (65_537, 413)] {
      name = "x".repeat(size - head.size - tail.size)
      expect fleet().post("/devices/A/check-in", "{head}{name}{tail}").status() == status
    }
  })
}

test "devices check in, and technicians do the rest" {
  with_campus(() => {
    report = `{"model": "fine", "wall_port": "oak/1"}`
    expect technician().post("/devices/c1/check-in", report).status() == 403
    expect fleet().put("/rooms/oak", oak).status() == 403
  })
}

test "when several spares check in at once, one gets the vacancy" {
  with_campus(() => {
    outcomes =
      simulate(only: [], () => tasks.map_index(3, i => unit("c{i}", "fine", "oak/1").outcome()))
    expect outcomes.sorted() == ["front", "occupied: front", "occupied: front"]
  })
}

test "a waiting device is up for review until it's placed or unplugged" {
  with_campus(() => {
    run_for(20, [
      unit("c1", "fine", "oak/1"),
      unit("m1", "mic", "oak/3"),
      unit("m2", "mic", "oak/3"),
    ])
    reviews = technician().get("/reviews/swaps")
    expect reviews.int_at("items.size") == 2 and reviews.text_at("items.0.room") == "oak"
    expect reviews.json_at("items.0.waiting") == `{"reason":"ambiguous","positions":["near","far"]}`

    _ = assign("near", "m1")
    _ = unit("m1", "mic", "oak/3").check_in()  // This shows that m2 hasn't replaced it.
    remaining = technician().get("/reviews/swaps")
    expect remaining.int_at("items.size") == 1 and remaining.text_at("items.0.serial") == "m2"
    expect remaining.json_at("items.0.waiting") == `{"reason":"ready","positions":["far"]}`

    wait(2m)
    expect technician().get("/reviews/swaps").int_at("items.size") == 0
    expect technician().get("/devices").int_at("items.size") == 3
    expect technician().get("/devices/m2").text_at("health") == "silent"
  })
}

test "a faulty device leaves the review list after two silent minutes too" {
  with_two_cameras(() => {
    unit("C", "fine", "o/9").fail_now()
    wait(119s)
    expect technician().get("/reviews/swaps").text_at("items.0.waiting.reason") == "faulty"
    wait(1s)
    expect technician().get("/reviews/swaps").int_at("items.size") == 0
  })
}

test "a spare that has missed check-ins isn't shown as ready to replace a silent occupant" {
  with_campus(() => {
    (occupant, spare) = (unit("c1", "fine", "oak/1"), unit("c2", "fine", "oak/1"))
    run_for(160, [occupant, spare])
    run_for(80, [spare])

    (gap, shown, outcome) = each((59s, "ready", "front"), (61s, "settling", "settling: front"))
    wait(gap)
    expect technician().get("/reviews/swaps").text_at("items.0.waiting.reason") == shown
    expect spare.outcome() == outcome
  })
}

test "removing a device vacates its position at once" {
  with_campus(() => {
    _ = unit("c1", "fine", "oak/1").check_in()
    expect technician().get("/devices/c1").text_at("position") == "front"
    expect technician().delete("/devices/c1").status() == 204
    expect technician().delete("/devices/c1").status() == 404
    expect unit("c2", "fine", "oak/1").outcome() == "front"
  })
}
