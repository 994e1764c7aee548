// The routes for devices.
import error
import json { Json }
import server/http { Request, Response, SignedIn }
import server/rules
import server/verbs { Verbs }
import ./access
import ./configuration { Configuration }
import ./device { Report }
import ./matching { Waiting }
import ./names { Name }
import ./seating
import ./state { database }

pub fn add_routes(edit router: http.Router<Text>) {
  router.with(http.Options { max_body: 65_536 }, group => {
    // allow(mass-assignment): a report is just what the device says of itself.
    group.write("POST /devices/:serial/check-in", check_in)
  })
}

// It has either a configuration and its revision, or the reason that the device waits.
data CheckedIn is Json {
  check_in_seconds: Int = device.check_in_interval.seconds(),
  revision: Text? = none,
  configuration: Configuration? = none,
  waiting: Waiting? = none,
}

fn check_in(caller: SignedIn<Text>, request: Request, serial: Name, report: Report) -> Response {
  if caller.role != access.device_role { fail error.forbidden("only a device can check in") }

  // Each check-in is a sign of life, so none is skipped as a repeat.
  database.write(request, rules.caller(caller).ignore_idempotency_key(), (state, tx) => {
    if seating.check_in(edit state, serial, report, tx.now) is some(waiting) {
      return http.json_of(200, CheckedIn { waiting })
    }

    current =
      configuration.for_device(state, serial) else panic("a device that isn't waiting has a seat")
    http.json_of(200, CheckedIn { revision: current.revision(), configuration: current })
  })
}
