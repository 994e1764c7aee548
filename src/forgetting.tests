import json
import tasks
import server/scenarios { Reply, power_loss, start, wait }
import ./calls { Unit, fleet, run_for, technician, unit }
import ./campus { with_two_cameras }
import ./device_routes

with scenarios

fn forget() -> Reply { technician().delete("/silent-devices") }

fn is_known(serial: Str) -> Bool { technician().get("/devices/{serial}").status() == 200 }

test "one request forgets the silent devices that hold no position, faulty or not" {
  with_two_cameras(() => {
    _ = unit("C", "fine", "o/9").check_in()
    unit("D", "fine", "o/9").fail_now()
    _ = unit("E", "fine", "o/9").check_in()
    wait(2m)
    _ = unit("E", "fine", "o/9").check_in()

    expect fleet().delete("/silent-devices").status() == 403
    first = forget()
    expect first.status() == 200 and first.body == `{"forgotten":2}`
    expect forget().body == `{"forgotten":0}`
    expect not is_known("C") and not is_known("D") and is_known("E")
    expect technician().get("/devices/A").text_at("position") == "front"
    expect technician().get("/devices/B").text_at("position") == "rear"
  })
}

test "one request forgets several batches" {
  set_time_limit(120s)
  with_two_cameras(() => {
    count = 2 * device_routes.batch_size + 1
    for serial in 0..count { _ = unit("{serial}", "fine", "bench").check_in() }
    wait(2m)
    expect forget().int_at("forgotten") == count
    expect technician().get("/devices").int_at("items.size") == 2
  })
}

// A and B start as the occupants. Any other takes a position if it finds one vacant.
const serials = ["A", "B", "C", "D", "E"]
const ports = ["o/1", "o/2", "o/9", "bench"]

type Serial = Int where 0 <= it <= 4
type Port = Int where 0 <= it <= 3
type HalfMinutes = Int where 1 <= it <= 5
type Action = check_in(Serial, Port, faulty: Bool) | pause(HalfMinutes) | forget | power_cut
type Actions = List<Action> where it.size <= 24

fn occupants() -> List<Text> {
  positions = json.parse(technician().get("/rooms/oak/positions").body)
  positions.at("items").items().filter_map(it => it.at("occupant").at("serial").opt_text())
}

test "just the silent devices with no position are forgotten, and only on request" (
  actions: Actions,
) {
  set_time_limit(120s)
  with_two_cameras(() => {
    for serial in serials[2..] { _ = unit(serial, "fine", "o/9").check_in() }

    // How many seconds each device has been quiet, or none if it's been forgotten.
    var quiet: List<Int?> = List.filled(serials.size, 0)
    for action in actions + [:forget] {
      match action {
        :check_in(at, port, faulty) => {
          expect Unit { ..unit(serials[at], "fine", ports[port]), faulty }.check_in().status()
            == 200
          quiet[at] = 0
        }
        :pause(count) => {
          wait(30s * count)
          quiet = quiet.map(it => it.map(seconds => seconds + 30 * count))
        }
        :forget => {
          held = occupants()
          var count = 0
          for at, serial in serials {
            if quiet[at] is some(seconds) and seconds >= 120 and not held.has(serial) {
              quiet[at] = none
              count += 1
            }
          }

          expect forget().int_at("forgotten") == count and occupants() == held
        }
        :power_cut => {
          power_loss()
          start([])
        }
      }

      for at, serial in serials { expect is_known(serial) == (quiet[at] is not none) }
    }
  })
}

test "a device that checks in while two technicians are forgetting is kept, and none counts twice" {
  with_two_cameras(() => {
    run_for(20, [unit("C", "fine", "bench"), unit("D", "fine", "bench")])
    wait(2m)
    replies = simulate(only: [], () => tasks.map_index(3, i => {
      if i < 2 { forget() } else { unit("C", "fine", "bench").check_in() }
    }))

    // C is counted if it was forgotten just before it came back.
    expect replies[..2].map(it => it.int_at("forgotten")).sorted() is [0, 1 | 2]
    expect is_known("C") and not is_known("D")
  })
}
