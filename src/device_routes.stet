// The routes for devices.
import error
import json { Json }
import server/http { Request, Response, SignedIn }
import server/rules
import server/verbs { Verbs }
import ./access { Technician }
import ./check_ins
import ./configuration { Configuration }
import ./device { Device, Health }
import ./forgetting
import ./matching { Waiting }
import ./misplacement
import ./names { Name }
import ./paging { Listing, Wanted }
import ./report { Report, SentReport }
import ./seating
import ./state { database, Place, State }

pub fn add_routes(edit router: http.Router<Text>) {
  router.read("GET /devices", list)
  router.read("GET /devices/:serial", show)
  router.write("DELETE /devices/:serial", remove)
  router.write("DELETE /silent-devices", forget_silent)
  router.read("GET /reviews/swaps", list_for_review)

  router.with(http.Options { max_body: 65_536 }, group => {
    // allow(mass-assignment): a report is just what the device says of itself.
    group.write("POST /devices/:serial/check-in", check_in)
  })
}

// It has either a configuration and its revision, or the reason that the device waits.
data CheckedIn is Json {
  check_in_seconds: Int = device.check_in_interval.seconds(),
  revision: Text? = none,
  configuration: Configuration? = none,
  waiting: Waiting? = none,
}

fn check_in(caller: SignedIn<Text>, request: Request, serial: Name, sent: SentReport) -> Response {
  if caller.role != access.device_role { fail error.forbidden("only a device can check in") }

  // Each check-in is a sign of life, so none is skipped as a repeat.
  database.write(request, rules.caller(caller).ignore_idempotency_key(), (state, tx) => {
    // The device in the path is the one that checks in, and the reply is the answer to that.
    claim before answer(_, checked_in, said, at) {
      checked_in == serial and said == report.cleaned(sent) and at == (old tx).now
    }

    claim before http.json_of<CheckedIn>(_, body) {
      last answer returned reply and identical(body, reply)
    }

    http.json_of(200, answer(edit state, serial, report.cleaned(sent), tx.now))
  })
}

fn answer(edit state: State, serial: Name, report: Report, now: Moment) -> CheckedIn {
  claim before check_ins.check_in(_, checked_in, said, at) {
    checked_in == serial and said == report and at == now
  }

  // A device that holds a position is sent its own configuration, and any other is sent none.
  claim if succeeds {
    if result.configuration is some(sent) {
      configuration.is_meant_for(state, serial, sent)
        and state.devices.row(serial)?.report.model == report.model
        and result.revision == sent.revision()
        and result.waiting is none
    } else {
      result.waiting is not none and every place: Place { state.seats.row(place)?.serial != serial }
    }
  }

  if check_ins.check_in(edit state, serial, report, now) is some(waiting) {
    return CheckedIn { waiting }
  }

  current =
    configuration.for_device(state, serial) else panic("a device that isn't waiting has a seat")
  CheckedIn { revision: current.revision(), configuration: current }
}

// A silent device with no position has been unplugged, so it isn't waiting for one. An occupant
// is `misplaced` if its wall port is planned for those positions, and it hasn't been confirmed.
data DeviceView is Json {
  serial: Name,
  report: Report,
  last_seen: Moment,
  health: Health,
  room: Name?,
  position: Name?,
  waiting: Waiting?,
  misplaced: List<Name>?,
}

fn view(state: State, serial: Name, known: Device, now: Moment) -> DeviceView {
  // It's waiting exactly if it has no position and was heard within two minutes, faulty or not.
  claim (result.waiting is not none)
    == (now - known.last_seen < 2m and seating.place_of(state, serial) is none)

  position = seating.place_of(state, serial).map(((_, held)) => copy held)
  is_waiting = position is none and not known.is_silent(now)
  DeviceView {
    serial,
    report: known.report,
    last_seen: known.last_seen,
    health: known.health(now),
    room: state.room_at(known.report.wall_port),
    position,
    waiting: if is_waiting { matching.why_waiting(state, known, now) } else { none },
    misplaced: misplacement.misplaced(state, serial, known),
  }
}

fn show(_: Technician, request: Request, serial: Name) -> DeviceView {
  now = Clock.now()
  database.read(request, state => view(state, serial, error.found(state.devices.get(serial)), now))
}

fn list(_: Technician, request: Request, wanted: Wanted) -> Listing<DeviceView> {
  list_where(request, wanted, _ => true)
}

fn list_for_review(_: Technician, request: Request, wanted: Wanted) -> Listing<DeviceView> {
  list_where(request, wanted, it => it.waiting is not none or it.misplaced is not none)
}

fn list_where(
  request: Request,
  wanted: Wanted,
  is_wanted: pure fn(DeviceView) -> Bool,
) -> Listing<DeviceView> {
  now = Clock.now()
  database.read(request, state => {
    page = state.devices.all().page(wanted.from, wanted.limit, (serial, known) => {
      item = view(state, serial, known, now)
      if is_wanted(item) { some(item) } else { none }
    })

    paging.listing(page)
  })
}

// Forgets a device that's been taken away, so that its position is vacant at once.
fn remove(technician: Technician, request: Request, serial: Name) -> Response {
  database.write(request, technician, (state, _) => {
    if not state.devices.has(serial) { fail error.not_found() }
    seating.release(edit state, serial)
    state.devices.remove(serial)
    http.empty(204)
  })
}

pub const batch_size = 250

data Forgotten is Json { forgotten: Int }

// It goes in batches, since one large change would hold up check-ins, and be refused if the devices
// have filled the memory.
fn forget_silent(technician: Technician) -> Forgotten {
  var forgotten = 0
  for batch in database.state().devices.split(:all, batch_size) {
    forgotten += database.change(technician, (state, tx) => {
      forgetting.forget_silent(edit state, state.devices.keys_in(batch), tx.now)
    })
  }

  Forgotten { forgotten }
}
