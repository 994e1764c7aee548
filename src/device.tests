const camera = Report { model: "fine", wall_port: "oak/1" }

fn at(seconds: Int) -> Moment { Moment.from_seconds(seconds) }

fn seen_at(times: [Int]) -> Device {
  var device = after_check_in(none, camera, at(times[0]))
  for seconds in times[1..] { device = after_check_in(device, camera, at(seconds)) }
  device
}

expect [-500, 59, 60, 119, 120].map(seconds => seen_at([0]).health(at(seconds)).name)
  == ["ok", "ok", "late", "late", "silent"]

expect after_check_in(none, Report { ..camera, faulty: true }, at(0)).health(at(0)) == :faulty

test "a device is steady after two minutes of check-ins with no long gap" {
  expect seen_at([0, 59, 118, 120]).is_steady()
  expect not seen_at([0, 59, 118, 119]).is_steady()
  expect not seen_at([0, 50, 110, 150]).is_steady()
}

test "a device that's plugged in elsewhere starts a new run" {
  moved = Report { ..camera, wall_port: "oak/4" }
  expect not after_check_in(seen_at([0, 50, 100, 150]), moved, at(160)).is_steady()
}

test "a clock that's set back starts a new run" {
  expect not seen_at([0, 50, 100, 150, 140]).is_steady()
}

test "a change of neighbors doesn't start a new run" {
  moved = after_check_in(seen_at([0, 50, 100]), Report { ..camera, neighbors: ["M"] }, at(120))
  expect moved.is_steady() and moved.cabled_since() == at(120)
  expect after_check_in(moved, moved.report, at(140)).cabled_since() == at(120)
}

test "an older record's neighbor that couldn't be a serial isn't missed" {
  saved = after_check_in(none, Report { ..camera, neighbors: ["M", "..;x"] }, at(0))
  expect after_check_in(saved, Report { ..camera, neighbors: ["M"] }, at(20)).cabled_since()
    == at(0)
  expect after_check_in(saved, camera, at(20)).cabled_since() == at(20)
}
