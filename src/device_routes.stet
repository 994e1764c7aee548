// The routes for devices.
import error
import json { Json }
import server/http { Request, Response, SignedIn }
import server/rules
import server/verbs { Verbs }
import ./access
import ./device { Report }
import ./matching { Waiting }
import ./names { Name }
import ./seating
import ./state { database }

pub fn add_routes(edit router: http.Router<Text>) {
  router.with(http.Options { max_body: 65_536 }, group => {
    // allow(mass-assignment): a report is just what the device says of itself.
    group.write("POST /devices/:serial/check-in", check_in)
  })
}

data CheckedIn is Json { check_in_seconds: Int, position: Name?, waiting: Waiting? }

fn check_in(caller: SignedIn<Text>, request: Request, serial: Name, report: Report) -> Response {
  if caller.role != access.device_role { fail error.forbidden("only a device can check in") }

  // Each check-in is a sign of life, so none is skipped as a repeat.
  database.write(request, rules.caller(caller).ignore_idempotency_key(), (state, tx) => {
    waiting = seating.check_in(edit state, serial, report, tx.now)
    position = seating.place_of(state, serial)?.position
    check_in_seconds = device.check_in_interval.seconds()
    http.json_of(200, CheckedIn { check_in_seconds, position, waiting })
  })
}
