// Moves devices among a room's cables, and expects each one that's placed to get the position
// whose cables it really has. It knows nothing of the rules for matching.
import json
import ./campus { basic, chain_plan, oak, pair_plan }
import ./catalog { Model }
import ./check_ins
import ./device
import ./names { Name }
import ./placement
import ./plan { Plan }
import ./report { Report }
import ./seating
import ./state { Place, State }

// In a crossed pair, each position is really cabled to the wall port that's planned for the other.
type Layout = chain | crossed_pair

// Where a device can be plugged in. One at the chain's end or on the bench is only standing by.
table Socket | layout: Layout | port: Str | is_position: Bool {
  near       | :chain         | "b"       | true
  mid        | :chain         | "b"       | true
  far        | :chain         | "b"       | true
  end        | :chain         | "b"       | false
  bench      | :chain         | "s"       | false
  left       | :crossed_pair  | "r"       | true
  right      | :crossed_pair  | "l"       | true
}

const cables: List<(Socket, Socket)> = [(:near, :mid), (:mid, :far), (:far, :end)]

// The first two or three are installed, and the others are spares.
type Serial = Int where 0 <= it <= 4

// Plugging a device in unplugs whichever had those cables.
type Work = plug(Serial, Socket) | unplug(Serial) | fault(Serial) | nothing

// `was_moved` is whether it has been plugged in afresh since its last check-in.
data Microphone { socket: Socket?, faulty: Bool = false, was_moved: Bool = false }

// `is_past_limits` is set by what README.md's limits say can't be told. Nothing is expected after.
type Room {
  sockets: List<Socket>,
  state: State = State {},
  microphones: List<Microphone> = List.filled(5, Microphone { socket: none }),
  now: Moment = Moment.epoch(),
  is_past_limits: Bool = false,
}

// A technician has placed a device in each position, where it's really plugged in.
fn installed(layout: Layout) -> Room {
  var room = Room { sockets: Socket.all.filter(it => it.layout == layout) }
  plan = if layout is :chain { chain_plan } else { pair_plan }
  room.state.models.put("basic", Model { kind: :microphone, controls: Map() })
  room.state.rooms.put("oak", json.decode<Plan>(plan))
  positions = room.sockets.filter(it => it.is_position)
  for serial, socket in positions { room.microphones[serial] = Microphone { socket } }

  for serial, socket in positions {
    report = room.report_of(room.microphones[serial], socket)
    room.state.devices.put("{serial}", device.after_check_in(none, report, room.now))
    place: Place = ("oak", Name(socket.name))
    assignment = placement.Assignment { serial: "{serial}", replaces: none }
    placement.assign(edit room.state, place, :microphone, assignment, "tess", room.now)
  }

  room
}

fn Room.position_of(self, serial: Int) -> Name? {
  (_, position) = try seating.place_of(@state, "{serial}")
  position
}

fn Room.report_of(self, microphone: Microphone, socket: Socket) -> Report {
  var report = Report { model: "basic", wall_port: socket.port, faulty: microphone.faulty }
  for serial, other in @microphones {
    beside = other.socket else continue
    if cables.has((socket, beside)) or cables.has((beside, socket)) {
      report.neighbors.push("{serial}")
    }
  }

  report
}

fn Room.check_in(edit self, serial: Int) {
  socket = @microphones[serial].socket else return
  report = @report_of(@microphones[serial], socket)

  // A move that changes neither a spare's wall port nor its neighbors can't be seen.
  if @microphones[serial].was_moved and @state.devices.get("{serial}") is some(was) {
    if (was.report.wall_port, was.report.neighbors) == (report.wall_port, report.neighbors) {
      @is_past_limits = true
    }
  }

  @microphones[serial].was_moved = false
  @now += 1s
  held = @position_of(serial)
  _ = check_ins.check_in(edit @state, "{serial}", report, @now)
  if @is_past_limits { return }

  // The first spare that may take a vacancy gets it, even one that's standing by.
  if socket.is_position {
    expect @position_of(serial) == held or @position_of(serial) == socket.name
  } else if @position_of(serial) != held {
    @is_past_limits = true
  }
}

fn Room.apply(edit self, work: Work) {
  match work {
    :plug(serial, socket) => {
      if not @sockets.has(socket) { return }

      // Only a technician can say that an occupant has moved along its chain, or across the pair.
      if @position_of(serial) is some(held) and held != socket.name and socket is not :bench {
        return
      }

      for edit other in @microphones {
        if other.socket == socket { other.socket = none }
      }

      @microphones[serial].socket = socket
      @microphones[serial].was_moved = true
    }
    :unplug(serial) => @microphones[serial].socket = none
    :fault(serial) => @microphones[serial].faulty = true
    :nothing => {}
  }
}

type Pause = Int where 0 <= it <= 70

// After the work and a pause of some seconds, the devices check in in turn from `first`, apart from
// one that's `missed`.
data Visit { work: Work, pause: Pause, first: Serial, missed: Serial? }

test "a device only takes the position whose cables it has" (visits: List<Visit>) {
  var room = installed(each(Layout.all))
  for visit in visits {
    room.apply(visit.work)
    room.now += Duration.from_seconds(visit.pause)
    for turn in 0..5 {
      serial = (visit.first + turn) % 5
      if visit.missed != serial { room.check_in(serial) }
    }
  }
}

// Tries every sequence of this many jobs. After each, all check in, twice, the spares first.
fn try_every_job(room: Room, jobs_left: Int) {
  if jobs_left == 0 or room.is_past_limits { return }
  var jobs = List<Work>()
  for serial in 0..4 {
    jobs.extend([:unplug(serial), :fault(serial)])
    for socket in room.sockets { jobs.push(:plug(serial, socket)) }
  }

  for job in jobs {
    var next = copy room
    next.apply(job)
    if next.microphones == room.microphones { continue }
    for _ in 0..2 {
      for serial in reverse 0..4 { next.check_in(serial) }
    }

    try_every_job(next, jobs_left - 1)
  }
}

// Generated visits seldom bring a fault, a waiting spare and a move together.
test "after any three jobs, a device only takes the position whose cables it has" {
  try_every_job(installed(each(Layout.all)), 3)
}
