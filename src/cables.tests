// Moves devices among a chain's cables, and expects each one that's placed to get the position
// whose cables it really has. It knows nothing of the rules for matching.
import json
import ./catalog { Model }
import ./chain
import ./device { Report }
import ./names { Name }
import ./plan { Plan }
import ./seating
import ./state { Seat, State }

// Where a device can be plugged in. One at the chain's end or on the bench is only standing by.
table Socket | port: Str | is_position: Bool {
  near       | "b"       | true
  mid        | "b"       | true
  far        | "b"       | true
  end        | "b"       | false
  bench      | "s"       | false
}

const cables: List<(Socket, Socket)> = [(:near, :mid), (:mid, :far), (:far, :end)]

// The first three are installed, and the others are spares.
type Serial = Int where 0 <= it <= 4

// Plugging a device in unplugs whichever had those cables.
type Work = plug(Serial, Socket) | unplug(Serial) | fault(Serial) | nothing

// `was_moved` is whether it has been plugged in afresh since its last check-in.
data Microphone { socket: Socket?, faulty: Bool = false, was_moved: Bool = false }

// `is_past_limits` is set by what README.md's limits say can't be told. Nothing is expected after.
type Room {
  state: State = State {},
  microphones: List<Microphone> = [],
  now: Moment = Moment.epoch(),
  is_past_limits: Bool = false,
}

fn installed() -> Room {
  var room = Room {}
  room.state.models.put("basic", Model { kind: :microphone, controls: Map() })
  room.state.rooms.put("oak", json.decode<Plan>(chain.chain_plan))
  room.microphones =
    List.filled_by(5, at => Microphone { socket: if at < 3 { some(Socket.all[at]) } else { none } })

  for serial in 0..3 {
    room.check_in(serial)
    seat = Seat { serial: "{serial}", replaced: none, placed_at: room.now }
    room.state.seats.put(("oak", Name(Socket.all[serial].name)), seat)
  }

  room
}

fn Room.position_of(self, serial: Int) -> Name? { seating.place_of(@state, "{serial}")?.position }

fn Room.report_of(self, microphone: Microphone, socket: Socket) -> Report {
  var report = Report { model: "basic", wall_port: socket.port, faulty: microphone.faulty }
  for serial, other in @microphones {
    beside = other.socket else continue
    if cables.has((socket, beside)) or cables.has((beside, socket)) {
      report.neighbors.push("{serial}")
    }
  }

  report
}

fn Room.check_in(edit self, serial: Int) {
  socket = @microphones[serial].socket else return
  report = @report_of(@microphones[serial], socket)

  // A move that changes neither a spare's wall port nor its neighbors can't be seen.
  if @microphones[serial].was_moved and @state.devices.get("{serial}") is some(was) {
    if (was.report.wall_port, was.report.neighbors) == (report.wall_port, report.neighbors) {
      @is_past_limits = true
    }
  }

  @microphones[serial].was_moved = false
  @now += 1s
  held = @position_of(serial)
  _ = seating.check_in(edit @state, "{serial}", report, @now)
  if @position_of(serial) == held or @is_past_limits { return }

  // The first spare that may take a vacancy gets it, even one that's standing by.
  if socket.is_position {
    expect @position_of(serial) == socket.name
  } else {
    @is_past_limits = true
  }
}

fn Room.apply(edit self, work: Work) {
  match work {
    :plug(serial, socket) => {
      // An occupant that's moved along its chain isn't flagged.
      if @position_of(serial) is some(held) and held != socket.name and socket.port == "b" {
        return
      }

      for edit other in @microphones {
        if other.socket == socket { other.socket = none }
      }

      @microphones[serial].socket = socket
      @microphones[serial].was_moved = true
    }
    :unplug(serial) => @microphones[serial].socket = none
    :fault(serial) => @microphones[serial].faulty = true
    :nothing => {}
  }
}

type Pause = Int where 0 <= it <= 70

// After the work and a pause of some seconds, these devices check in.
data Visit { work: Work, pause: Pause, heard: List<Serial> }

test "a device only takes the position whose cables it has" (visits: List<Visit>) {
  var room = installed()
  for visit in visits {
    room.apply(visit.work)
    room.now += Duration.from_seconds(visit.pause)
    for serial in visit.heard { room.check_in(serial) }
  }
}

// Tries every sequence of this many jobs. After each, all check in, twice, the spares first.
fn try_every_job(room: Room, jobs_left: Int) {
  if jobs_left == 0 or room.is_past_limits { return }
  var jobs = List<Work>()
  for serial in 0..4 {
    jobs.extend([:unplug(serial), :fault(serial)])
    for socket in Socket.all { jobs.push(:plug(serial, socket)) }
  }

  for job in jobs {
    var next = copy room
    next.apply(job)
    if next.microphones == room.microphones { continue }
    for _ in 0..2 {
      for serial in reverse 0..4 { next.check_in(serial) }
    }

    try_every_job(next, jobs_left - 1)
  }
}

// Generated visits seldom bring a fault, a waiting spare and a move together.
test "after any three jobs, a device only takes the position whose cables it has" {
  try_every_job(installed(), 3)
}
