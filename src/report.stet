// What a device says when it checks in, and what's kept of that.
import json { Json }
import ./names { Label, Name }

pub type Neighbors<Neighbor> = List<Neighbor> where it.size <= 64, "must have at most 64 names"

// `neighbors` are the devices attached to it, and `applied` is the revision of the configuration
// that it's running.
pub data ReportOf<Neighbor> {
  model: Name,
  wall_port: Label,
  neighbors: Neighbors<Neighbor> = [],
  faulty: Bool = false,
  applied: Label? = none,
}

pub ReportOf<Neighbor: Json> is Json

// A report as it's sent. A device can't help what its neighbors are called, so they may be any
// text.
pub type SentReport = ReportOf<SentName>

// It's left as JSON, since reading it as a Text would refuse half of a surrogate pair.
pub type SentName = json.RawJson where it.text().starts_with(`"`), "must be a string"

// A report as it's kept, once it has been cleaned.
pub type Report = ReportOf<Name>

// Leaves out each neighbor that couldn't be a serial.
pub fn cleaned(sent: SentReport) -> Report {
  claim (result.model, result.wall_port, result.faulty, result.applied)
    == (sent.model, sent.wall_port, sent.faulty, sent.applied)

  Report {
    model: sent.model,
    wall_port: sent.wall_port,
    neighbors: sent.neighbors.filter_map(it => serial_in(it)),
    faulty: sent.faulty,
    applied: sent.applied,
  }
}

fn serial_in(sent: SentName) -> Name? {
  if json.has_lone_surrogate(sent.text()) { return none }
  name = try Name.of(json.unquote(sent.text()) else panic("it's a JSON string"))
  if could_be_serial(name) { some(name) } else { none }
}

// A device checks in at a path that has its serial.
fn could_be_serial(name: Name) -> Bool { names.fits_in_path(name) }

// Whether two lists of neighbors have the same serials, whatever their order or repeats. Older
// builds also saved names that couldn't be serials, and those don't count. The first test is only
// for speed, since a device seldom changes even their order.
pub fn have_same_serials(neighbors: [Name], others: [Name]) -> Bool {
  neighbors == others or has_serials_of(neighbors, others) and has_serials_of(others, neighbors)
}

fn has_serials_of(neighbors: [Name], others: [Name]) -> Bool {
  others.all(it => neighbors.has(it) or not could_be_serial(it))
}
