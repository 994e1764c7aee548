// A room's plan: its positions, how they're wired and paired, and their intended settings.
import json { Json }
import ./catalog { Kind }
import ./names { Label, Name }
import ./translation { Intents, Tolerance }

pub type Names = List<Name> where it.size <= 64, "must have at most 64 names"
pub type Ports = List<Label> where it.size <= 64, "must have at most 64 ports"

// In a plan, "1" is an option and not a number. A plain Decimal would be read from it all the same.
pub type Unquoted = number(Tolerance)
pub Unquoted is Json { tag = :untagged }

// `neighbors` are the positions that it's cabled to, and `pairs_with` are its companions. Both
// links go both ways, so either end may list one. Positions in a chain share a wall port.
// `tolerances` say how far from each intended number a device's nearest step may be.
pub data Position {
  kind: Kind,
  wall_port: Label,
  neighbors: Names = [],
  pairs_with: Names = [],
  settings: Intents = Map(),
  tolerances: Map<Name, Unquoted>? = none,
}

pub Position is Json { null_is_none = false }

pub fn Position.tolerance(self, setting: Name) -> Tolerance? {
  claim if @tolerances?.get(setting) is some(:number(given)) {
    result == given
  } else {
    result is none
  }

  :number(tolerance) = try (try @tolerances).get(setting)
  tolerance
}

// Returns the name of a setting that has a tolerance, but isn't intended as a number.
pub fn Position.find_bad_tolerance(self) -> Name? {
  for setting, _ in try @tolerances {
    if @settings.get(setting) is not some(:amount(_)) { return setting }
  }

  none
}

pub type Positions = Map<Name, Position> where it.size <= 64, "must have at most 64 positions"

// `spare_ports` are the room's wall ports that no position uses.
pub data Plan { positions: Positions, spare_ports: Ports = [] }
pub Plan is Json

pub fn Plan.wall_ports(self) -> Set<Text> {
  claim every port: Text { result.has(port) == @has_port(port) }

  var ports = Set<Text>()
  for _, position in @positions { ports.add(position.wall_port) }
  for spare in @spare_ports { ports.add(spare) }
  ports
}

pub spec fn Plan.has_port(self, port: Text) -> Bool {
  (any _, position in @positions { position.wall_port == port })
    or any spare in @spare_ports { spare == port }
}

pub fn Plan.are_neighbors(self, one: Name, other: Name) -> Bool {
  @positions[one].neighbors.has(other) or @positions[other].neighbors.has(one)
}

pub fn Plan.are_paired(self, one: Name, other: Name) -> Bool {
  @positions[one].pairs_with.has(other) or @positions[other].pairs_with.has(one)
}

// The other positions of this one's kind that the wall port is planned for, sorted. There are none
// if it's planned for this one too.
pub fn Plan.crossed_with(self, position: Name, wall_port: Label) -> List<Name> {
  claim every other: Name {
    result.has(other) == @is_crossed_with(position, wall_port, other)
  }

  claim result.is_empty() != @is_crossed(position, wall_port)
  claim result.is_sorted()

  own = @positions[position]
  if own.wall_port == wall_port { return [] }
  others = @positions.filter_map((name, other) => {
    if other.kind == own.kind and other.wall_port == wall_port { some(copy name) } else { none }
  })

  others.sorted()
}

pub spec fn Plan.is_crossed_with(self, position: Name, wall_port: Label, other: Name) -> Bool {
  @positions.get(position) is some(own)
    and @positions.get(other) is some(planned)
    and own.wall_port != wall_port
    and planned.wall_port == wall_port
    and planned.kind == own.kind
}

pub spec fn Plan.is_crossed(self, position: Name, wall_port: Label) -> Bool {
  any other in @positions.keys() { @is_crossed_with(position, wall_port, other) }
}

// Returns the name of a position that's linked to itself, or to one that isn't in the plan.
pub fn Plan.find_bad_link(self) -> Name? {
  for name, position in @positions {
    links = position.neighbors + position.pairs_with
    if links.any(other => other == name or not @positions.has(other)) { return name }
  }

  none
}
