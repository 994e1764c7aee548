// The rules for placing a device, in terms of the stored plans, seats and check-ins. Only claims
// use them, and they share no code with the matching that they describe.
import ./device { Device }
import ./names { Name }
import ./plan { Plan }
import ./state { State }

// A device that looks for a position in `room`, whose plan is `plan`. `leaving` is its serial, if
// `state` may still have it in a position that it's giving up.
pub spec data Arrival {
  state: State,
  room: Name,
  plan: Plan,
  newcomer: Device,
  now: Moment,
  leaving: Name?,
}

// It may take a vacancy of its kind, if no position fits it better and no other vacancy as well. An
// occupant that may yet turn out to be there, or to have gone too, holds it back. So does one
// whose cable it may have.
pub spec fn Arrival.may_take(self, position: Name) -> Bool {
  not @newcomer.report.faulty
    and @is_best_fit(position)
    and @is_vacant(position)
    and not @is_overruled(position)
    and (not @is_only_silent(position) or @newcomer.last_seen - @newcomer.online_since >= 2m)
    and every other in @plan.positions.keys() {
      if other != position and @is_best_fit(other) {
        @is_heard_within(other, 1m)
          and @is_heard_since_cabling(other)
          and not @has_left_its_port(other)
      }
    }
}

// Whether it fits another position equally, which is vacant or whose occupant may be the very one
// that was unplugged to make way for it.
pub spec fn Arrival.is_tied(self, position: Name) -> Bool {
  any other in @plan.positions.keys() {
    other != position
      and @suits(other)
      and (@is_vacant(other) or not @is_heard_since_cabling(other) or @has_left_its_port(other))
      and @is_on_port(other) == @is_on_port(position)
      and @neighbors(other) == @neighbors(position)
  }
}

// Whether a technician has said that its wall port leads to another position of its kind.
pub spec fn Arrival.is_overruled(self, position: Name) -> Bool {
  any other in @plan.positions.keys() {
    other != position and @suits(other) and @is_confirmed_on_port(other)
  }
}

pub spec fn Arrival.is_best_fit(self, position: Name) -> Bool {
  @suits(position) and every other in @plan.positions.keys() {
    if @suits(other) { not @fits_better(other, position) }
  }
}

pub spec fn Arrival.fits_better(self, one: Name, other: Name) -> Bool {
  if @is_on_port(one) != @is_on_port(other) { return @is_on_port(one) }
  @neighbors(one) > @neighbors(other)
}

pub spec fn Arrival.suits(self, position: Name) -> Bool {
  @plan.positions.get(position) is some(planned)
    and @state.models.row(@newcomer.report.model)?.kind == planned.kind
}

pub spec fn Arrival.is_on_port(self, position: Name) -> Bool {
  @plan.positions.get(position)?.wall_port == @newcomer.report.wall_port
}

// How many of the positions that this one is cabled to hold a device that the newcomer reports.
pub spec fn Arrival.neighbors(self, position: Name) -> Int {
  @plan.positions.keys().count(other => @is_cabled(position, other) and @is_reported(other))
}

pub spec fn Arrival.is_cabled(self, one: Name, other: Name) -> Bool {
  @plan.positions.get(one)?.neighbors.has(other) == true
    or @plan.positions.get(other)?.neighbors.has(one) == true
}

pub spec fn Arrival.is_reported(self, position: Name) -> Bool {
  @holder(position) is some(serial) and @newcomer.report.neighbors.has(serial)
}

pub spec fn Arrival.is_vacant(self, position: Name) -> Bool { not @is_heard_within(position, 2m) }

// Whether its occupant has checked in this recently, and without a fault.
pub spec fn Arrival.is_heard_within(self, position: Name, time: Duration) -> Bool {
  @occupant(position) is some(known) and not known.report.faulty and @now - known.last_seen < time
}

// Whether its occupant has checked in since the newcomer began to, and since the newcomer's
// neighbors last changed.
pub spec fn Arrival.is_heard_since_cabling(self, position: Name) -> Bool {
  @occupant(position) is some(known)
    and known.last_seen >= @newcomer.online_since
    and if @newcomer.neighbors_changed_at is some(changed) { known.last_seen >= changed }
}

// Whether its occupant last checked in from the newcomer's wall port.
pub spec fn Arrival.is_on_same_port(self, position: Name) -> Bool {
  @occupant(position) is some(known) and known.report.wall_port == @newcomer.report.wall_port
}

// Whether the newcomer is on its planned wall port, and its occupant isn't.
pub spec fn Arrival.has_left_its_port(self, position: Name) -> Bool {
  @is_on_port(position) and not @is_on_same_port(position)
}

pub spec fn Arrival.is_confirmed_on_port(self, position: Name) -> Bool {
  @is_on_same_port(position) and @state.seats.row((@room, position))?.is_confirmed == true
}

pub spec fn Arrival.is_only_silent(self, position: Name) -> Bool {
  @occupant(position) is some(known) and not known.report.faulty and @now - known.last_seen >= 2m
}

pub spec fn Arrival.occupant(self, position: Name) -> Device? {
  @state.devices.row(try @holder(position))
}

pub spec fn Arrival.holder(self, position: Name) -> Name? {
  seat = try @state.seats.row((@room, position))
  if @leaving == seat.serial { none } else { some(seat.serial) }
}
