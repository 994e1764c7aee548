// Forgetting the devices that hold no position and have gone silent.
import server/scenarios { Reply, wait }
import ./campus { fleet, technician, unit, with_two_cameras }

with scenarios

fn forget() -> Reply { technician().delete("/silent-devices") }

fn is_known(serial: Str) -> Bool { technician().get("/devices/{serial}").status() == 200 }

test "one request forgets the silent devices that hold no position, faulty or not" {
  with_two_cameras(() => {
    _ = unit("C", "fine", "o/9").check_in()
    unit("D", "fine", "o/9").fail_now()
    _ = unit("E", "fine", "o/9").check_in()
    wait(2m)
    _ = unit("E", "fine", "o/9").check_in()

    expect fleet().delete("/silent-devices").status() == 403
    first = forget()
    expect first.status() == 200 and first.body == `{"forgotten":2}`
    expect forget().body == `{"forgotten":0}`
    expect not is_known("C") and not is_known("D") and is_known("E")
    expect technician().get("/devices/A").text_at("position") == "front"
    expect technician().get("/devices/B").text_at("position") == "rear"
  })
}
