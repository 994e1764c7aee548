// What's known of a device from its check-ins, and whether it's healthy.
import json { Json }
import ./names { Name }
import ./report { Report, have_same_serials }

pub const check_in_interval = 20s

// These are far enough apart that an outage too short to break a spare's run of check-ins can't
// make an occupant silent.
const late_after = 1m
const silent_after = 2m

// `online_since` is when its unbroken run of check-ins from this wall port began, and
// `neighbors_changed_at` is the last check-in of that run to report other neighbors, if one has.
pub data Device {
  report: Report,
  last_seen: Moment,
  online_since: Moment,
  neighbors_changed_at: Moment? = none,
}

// A device that's late has missed check-ins, but still counts as healthy.
pub table Health | is_healthy: Bool {
  ok             | true
  late           | true
  silent         | false
  faulty         | false
}

pub Health is Json

pub fn after_check_in(previous: Device?, take report: Report, now: Moment) -> Device {
  claim result.report == old report and result.last_seen == now

  // Its run goes on only if it was heard from this wall port within the last minute.
  claim result.online_since
    == if previous is some(was)
        and was.report.wall_port == (old report).wall_port
        and 0s <= now - was.last_seen < 1m {
          was.online_since
        } else {
          now
        }

  // Within a run, its neighbors change when a serial comes or goes, whatever their order or
  // repeats.
  claim if previous is some(was)
      and was.report.wall_port == (old report).wall_port
      and 0s <= now - was.last_seen < 1m {
    if every it: Name {
      was.report.neighbors.has(it) == (old report).neighbors.has(it) or not names.fits_in_path(it)
    } {
      result.neighbors_changed_at == was.neighbors_changed_at
    } else {
      result.neighbors_changed_at == now
    }
  } else {
    result.neighbors_changed_at is none
  }

  if previous is some(was)
      and was.report.wall_port == report.wall_port
      and was.last_seen <= now
      and now - was.last_seen < late_after {
    neighbors_changed_at = if have_same_serials(was.report.neighbors, report.neighbors) {
      was.neighbors_changed_at
    } else {
      some(now)
    }

    return Device { report, last_seen: now, online_since: was.online_since, neighbors_changed_at }
  }

  Device { report, last_seen: now, online_since: now }
}

// When it was first heard with the cables that it has now, as far as its reports can tell.
pub fn Device.cabled_since(self) -> Moment {
  max(@online_since, @neighbors_changed_at else @online_since)
}

pub fn Device.health(self, now: Moment) -> Health {
  claim result.is_healthy == (not @report.faulty and now - @last_seen < 2m)

  if @report.faulty { return :faulty }
  if @is_silent(now) { return :silent }
  if now - @last_seen >= late_after { :late } else { :ok }
}

pub fn Device.is_silent(self, now: Moment) -> Bool { now - @last_seen >= silent_after }

// Whether it has been getting through for long enough to trust another device's silence. After a
// power cut, or while the service was down, every occupant looks silent until it checks in again.
pub fn Device.is_steady(self) -> Bool { @last_seen - @online_since >= silent_after }
