// Decides which position, if any, a newcomer has filled.
import json { Json }
import ./arrival { Arrival }
import ./catalog { Kind }
import ./device { Device, Health }
import ./names { Name }
import ./plan { Plan }
import ./seating { occupant_of }
import ./state { Place, State }

// How well a device fits a position. The wall port counts first, and then the number of its
// neighbors that are where the plan expects them.
data Fit { on_wall_port: Bool, neighbors: Size }

// A position in the newcomer's room that takes its kind of device, and the state of its occupant.
data Candidate {
  position: Name,
  fit: Fit,
  occupant: Health?,             // This is none if the position is empty.
  is_heard_since_cabling: Bool,  // It has checked in since the newcomer got its present cables.
  is_on_same_port: Bool,         // It last checked in from the newcomer's wall port.
  is_confirmed: Bool,            // A technician has said that it belongs here, on its wall port.
}

pub type Reason =
  | ambiguous    // It fits several vacancies equally, or may have another position's cable.
  | occupied     // Each position that it fits best has a healthy occupant.
  | settling     // It's too soon to tell whether an occupant has gone.
  | ready        // It would be placed if it checked in now.
  | no_position  // Its room has no position for its kind.
  | unknown_port
  | unknown_model
  | faulty

// `positions` are the ones that it fits best, or whose cable it may have.
pub data Waiting { reason: Reason, positions: List<Name> = [] }
pub Waiting is Json

pub type Verdict = place(Name) | wait(Waiting)

// What should happen to a device that's plugged in at `room` and holds no position.
pub fn judge(state: State, room: Name, newcomer: Device, now: Moment) -> Verdict {
  claim if result is :place(position) { is_vacant(state, (room, position), now) }

  // It's placed exactly when the rules allow, and never in one of two equal vacancies.
  claim if state.rooms.row(room) is some(plan) {
    arrival = Arrival { state, room, plan, newcomer, now, leaving: none }
    if result is :place(position) {
      arrival.may_take(position) and not arrival.is_tied(position)
    } else {
      every position in plan.positions.keys() { not arrival.may_take(position) }
    }
  }

  report = newcomer.report
  if report.faulty { return :wait(Waiting { reason: :faulty }) }
  kind = state.kind_of(report.model) else return :wait(Waiting { reason: :unknown_model })
  plan = state.rooms.get(room) else panic("the room exists")
  candidates = candidates_for(state, room, plan, kind, newcomer, now)
  spec arriving = Arrival { state, room, plan, newcomer, now, leaving: none }
  prove every at, it in candidates {
    arriving.may_take(it.position) == is_clear(candidates, at, newcomer.is_steady())
  }

  choose(candidates, newcomer.is_steady())
}

// What a device that holds no position would be told, if it sent its last report again now.
pub fn why_waiting(state: State, newcomer: Device, now: Moment) -> Waiting {
  // It's ready exactly when the rules would give it a position if it checked in again now.
  claim if state.room_at(newcomer.report.wall_port) is some(room)
      and state.rooms.row(room) is some(plan) {
    again = device.after_check_in(newcomer, newcomer.report, now)
    arrival = Arrival { state, room, plan, newcomer: again, now, leaving: none }
    if result.reason is :ready {
      result.positions is [position] and arrival.may_take(position)
    } else {
      every position in plan.positions.keys() { not arrival.may_take(position) }
    }
  } else {
    result.reason is :unknown_port
  }

  room = state.room_at(newcomer.report.wall_port) else return Waiting { reason: :unknown_port }
  match judge(state, room, device.after_check_in(newcomer, newcomer.report, now), now) {
    :wait(waiting) => waiting
    :place(position) => Waiting { reason: :ready, positions: [position] }
  }
}

// The room's positions of this kind, and how well the newcomer fits each.
fn candidates_for(
  state: State,
  room: Name,
  plan: Plan,
  kind: Kind,
  newcomer: Device,
  now: Moment,
) -> List<Candidate> {
  spec arrival = Arrival { state, room, plan, newcomer, now, leaving: none }
  claim every it in result {
    plan.positions.get(it.position)?.kind == kind and describes(it, arrival)
  }

  claim every name in plan.positions.keys() {
    if plan.positions[name].kind == kind {
      any it in result { it.position == name }
    }
  }

  claim every at, it in result {
    every other_at, other in result { at == other_at or it.position != other.position }
  }

  report = newcomer.report
  names = plan.positions.keys()
  attached = names.filter(name => {
    state.seats.get((room, name)) is some(seat) and report.neighbors.has(seat.serial)
  })

  prove attached == names.filter(name => arrival.is_reported(name))
  var candidates = List<Candidate>()
  for done, name in names {
    invariant every it in candidates {
      names[..done].has(it.position)
        and plan.positions.get(it.position)?.kind == kind
        and describes(it, arrival)
    }

    invariant every earlier in names[..done] {
      if plan.positions[earlier].kind == kind {
        any it in candidates { it.position == earlier }
      }
    }

    invariant every at, it in candidates {
      every other_at, other in candidates { at == other_at or it.position != other.position }
    }

    position = plan.positions[name]
    if position.kind != kind { continue }
    fit = Fit {
      on_wall_port: position.wall_port == report.wall_port,
      neighbors: attached.count(other => plan.are_neighbors(name, other)),
    }

    prove fit.neighbors == arrival.neighbors(name) by {
      count_same(
        attached,
        other => plan.are_neighbors(name, other),
        other => arrival.is_cabled(name, other),
      )
      count_of_reported(arrival, name, attached)
    }

    seat = state.seats.get((room, name))
    holder = seat.map(it => occupant_of(state, it))
    candidates.push(Candidate {
      position: name,
      fit,
      occupant: holder?.health(now),
      is_heard_since_cabling: holder is some(known) and known.last_seen >= newcomer.cabled_since(),
      is_on_same_port: holder is some(known) and known.report.wall_port == report.wall_port,
      is_confirmed: seat?.is_confirmed == true,
    })
  }

  candidates
}

// Occupied positions compete too. A spare that's on a healthy device's wall port is there to
// replace that one, and mustn't be taken for the replacement of another.
fn choose(candidates: [Candidate], is_steady: Bool) -> Verdict {
  // It's placed exactly when one candidate is clearly the one that it has filled.
  claim if result is :place(position) {
    any at, chosen in candidates {
      chosen.position == position and is_clear(candidates, at, is_steady)
    }
  } else {
    every at in 0..candidates.size { not is_clear(candidates, at, is_steady) }
  }

  best = candidates.filter(it => not candidates.any(other => other.fit.beats(it.fit)))
  if best.is_empty() { return wait(:no_position, best) }

  vacancies = best.filter(it => not (it.occupant?.is_healthy else false))

  // Only a lone vacancy can be the one, so the rest of the proof need look at no other candidate.
  prove every at, it in candidates {
    if is_clear(candidates, at, is_steady) { vacancies == [it] }
  }

  if vacancies.size > 1 { return wait(:ambiguous, vacancies) }

  // Two devices that are unplugged together don't go silent in the same instant.
  if best.any(it => it.occupant == :late) { return wait(:settling, best) }
  [vacancy] = vacancies else return wait(:occupied, best)

  // An occupant that was unplugged to make way for the newcomer still looks healthy for a while.
  if best.any(it => it.occupant == :ok and not it.is_heard_since_cabling) {
    return wait(:settling, best)
  }

  if vacancy.occupant == :silent and not is_steady { return wait(:settling, vacancies) }

  possible = candidates.filter(it => it == vacancy or it.may_have_lost_its_cable(vacancy))
  if possible.any(it => it != vacancy) { return wait(:ambiguous, possible) }
  :place(vacancy.position)
}

// Whether the newcomer may have this occupant's cable, though `vacancy` fits it at least as well.
fn Candidate.may_have_lost_its_cable(self, vacancy: Candidate) -> Bool {
  // A technician's word on where a wall port leads counts for more than the plan.
  if @is_confirmed and @is_on_same_port { return true }

  // Check-ins from somewhere else don't show that it's still plugged in here.
  @fit == vacancy.fit and @fit.on_wall_port and not @is_on_same_port
}

fn Fit.beats(self, other: Fit) -> Bool {
  (@on_wall_port, @neighbors) > (other.on_wall_port, other.neighbors)
}

fn wait(reason: Reason, fitting: [Candidate]) -> Verdict {
  :wait(Waiting { reason, positions: fitting.map(it => it.position) })
}

// The rest is only for the claims above.

spec fn is_vacancy(candidate: Candidate) -> Bool {
  candidate.occupant is none | some(:silent) | some(:faulty)
}

// Whether this is a vacancy that nothing fits better, and each one that fits as well has an
// occupant that's checking in on time, and has done so since the newcomer got its cables. If
// the newcomer is on that position's wall port, so is its occupant. No other position's occupant
// is confirmed on the newcomer's wall port.
spec fn is_clear(candidates: [Candidate], at: Int, is_steady: Bool) -> Bool {
  candidates.get(at) is some(chosen)
    and is_vacancy(chosen)
    and (is_steady or chosen.occupant != :silent)
    and (every other_at, other in candidates {
      other_at == at or not (other.is_confirmed and other.is_on_same_port)
    })
    and every other_at, other in candidates {
      other_at == at
        or fits_better(chosen, other)
        or other.fit == chosen.fit
          and other.occupant == :ok
          and other.is_heard_since_cabling
          and (other.is_on_same_port or not other.fit.on_wall_port)
    }
}

spec fn fits_better(one: Candidate, other: Candidate) -> Bool {
  if one.fit.on_wall_port != other.fit.on_wall_port { return one.fit.on_wall_port }
  one.fit.neighbors > other.fit.neighbors
}

spec fn describes(candidate: Candidate, arrival: Arrival) -> Bool {
  position = candidate.position
  candidate.fit.on_wall_port == arrival.is_on_port(position)
    and candidate.fit.neighbors == arrival.neighbors(position)
    and is_vacancy(candidate) == arrival.is_vacant(position)
    and (candidate.occupant == :silent) == arrival.is_only_silent(position)
    and (candidate.occupant == :ok) == arrival.is_heard_within(position, 1m)
    and candidate.is_heard_since_cabling == arrival.is_heard_since_cabling(position)
    and candidate.is_on_same_port == arrival.is_on_same_port(position)
    and (candidate.is_confirmed and candidate.is_on_same_port)
      == arrival.is_confirmed_on_port(position)
    and if is_vacancy(candidate) {
      is_vacant(arrival.state, (arrival.room, position), arrival.now)
    }
}

spec fn is_vacant(state: State, place: Place, now: Moment) -> Bool {
  seat = state.seats.row(place) else return true
  state.devices.row(seat.serial) is some(occupant) and not occupant.health(now).is_healthy
}

proof fn count_of_reported(arrival: Arrival, position: Name, attached: [Name]) {
  require attached == arrival.plan.positions.keys().filter(name => arrival.is_reported(name))
  claim attached.count(other => arrival.is_cabled(position, other)) == arrival.neighbors(position)
}
