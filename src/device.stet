// What's known of a device from its check-ins, and whether it's healthy.
import json { Json }
import ./names { Label, Name }
import ./plan { Names }

pub const check_in_interval = 20s

// These are far enough apart that an outage too short to break a spare's run of check-ins can't
// make an occupant silent.
const late_after = 1m
const silent_after = 2m

// What a device says when it checks in. `neighbors` are the serials of the devices attached to it,
// and `applied` is the revision of the configuration that it's running.
pub data Report {
  model: Name,
  wall_port: Label,
  neighbors: Names = [],
  faulty: Bool = false,
  applied: Label? = none,
}

pub Report is Json

// `online_since` is when its unbroken run of check-ins from this wall port began.
pub data Device { report: Report, last_seen: Moment, online_since: Moment }

// A device that's late has missed check-ins, but still counts as healthy.
pub table Health | is_healthy: Bool {
  ok             | true
  late           | true
  silent         | false
  faulty         | false
}

pub Health is Json

pub fn after_check_in(previous: Device?, take report: Report, now: Moment) -> Device {
  claim result.report == old report and result.last_seen == now

  // Its run goes on only if it was heard from this wall port within the last minute.
  claim result.online_since
    == if previous is some(was)
        and was.report.wall_port == (old report).wall_port
        and 0s <= now - was.last_seen < 1m {
          was.online_since
        } else {
          now
        }

  if previous is some(was)
      and was.report.wall_port == report.wall_port
      and was.last_seen <= now
      and now - was.last_seen < late_after {
    return Device { report, last_seen: now, online_since: was.online_since }
  }

  Device { report, last_seen: now, online_since: now }
}

pub fn Device.health(self, now: Moment) -> Health {
  claim result.is_healthy == (not @report.faulty and now - @last_seen < 2m)

  if @report.faulty { return :faulty }
  if @is_silent(now) { return :silent }
  if now - @last_seen >= late_after { :late } else { :ok }
}

pub fn Device.is_silent(self, now: Moment) -> Bool { now - @last_seen >= silent_after }

// Whether it has been getting through for long enough to trust another device's silence. After a
// power cut, or while the service was down, every occupant looks silent until it checks in again.
pub fn Device.is_steady(self) -> Bool { @last_seen - @online_since >= silent_after }
