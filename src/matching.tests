fn candidate(position: Name, on_wall_port: Bool, neighbors: Size, occupant: Health?) -> Candidate {
  Candidate {
    position,
    fit: Fit { on_wall_port, neighbors },
    occupant,
    is_heard_since_cabling: true,
    is_on_same_port: on_wall_port and occupant is not none,
    is_confirmed: false,
  }
}

// The verdict on two positions that fit equally.
fn tie(left: Health?, right: Health?, is_steady: Bool) -> Verdict {
  choose([candidate("left", true, 1, left), candidate("right", true, 1, right)], is_steady)
}

fn waits(reason: Reason, positions: List<Name>) -> Verdict { :wait(Waiting { reason, positions }) }

expect choose([], true) == waits(:no_position, [])
expect tie(:ok, :ok, true) == waits(:occupied, ["left", "right"])
expect tie(:ok, each(none, :faulty, :silent), true) == :place("right")

test "two equal vacancies are ambiguous, however they came to be vacant" {
  verdict = tie(each(none, :faulty, :silent), each(none, :faulty, :silent), each(true, false))
  expect verdict == waits(:ambiguous, ["left", "right"])
}

test "a newcomer waits to see whether an equal position's late occupant has gone too" {
  expect tie(:late, :silent, true) == waits(:settling, ["left", "right"])
}

test "a newcomer waits for an equal position's occupant to be heard, but not for a worse one's" {
  vacancy = candidate("left", true, 1, each(none, :faulty))
  (equal, worse) = (candidate("right", true, 1, :ok), candidate("right", true, 0, :ok))
  expect choose([vacancy, Candidate { ..equal, is_heard_since_cabling: false }], true)
    == waits(:settling, ["left", "right"])
  expect choose([vacancy, Candidate { ..worse, is_heard_since_cabling: false }], true)
    == :place("left")
}

test "an equal position's occupant on another wall port only turns a placement into an ambiguity" {
  away = Candidate { ..candidate("right", true, 1, :ok), is_on_same_port: false }
  (vacancy, present) = (candidate("left", true, 1, :silent), candidate("back", true, 1, :ok))
  expect choose([away, present, vacancy], true) == waits(:ambiguous, ["right", "left"])
  expect choose([away, present, vacancy], false) == waits(:settling, ["left"])
  expect choose([away, present], true) == waits(:occupied, ["right", "back"])
}

test "an ambiguity has the vacancy, and each position whose cable the newcomer may have" {
  away = Candidate { ..candidate("away", true, 1, :ok), is_on_same_port: false }
  confirmed = Candidate {
    ..candidate("here", false, 0, each(Health.all)),
    is_on_same_port: true,
    is_confirmed: true,
  }

  elsewhere = Candidate { ..confirmed, position: "elsewhere", is_on_same_port: false }
  vacancy = candidate("left", true, 1, none)
  expect choose([away, confirmed, elsewhere, vacancy], true)
    == waits(:ambiguous, ["away", "here", "left"])

  // A newcomer that has to wait anyway is told what it would have been.
  expect choose([confirmed, vacancy, candidate("right", true, 1, none)], true)
    == waits(:ambiguous, ["left", "right"])
  expect choose([confirmed, candidate("left", true, 1, :silent)], false)
    == waits(:settling, ["left"])
}

test "only a steady newcomer trusts an occupant's silence" {
  expect tie(:ok, :silent, false) == waits(:settling, ["right"])
  expect tie(:ok, each(none, :faulty), false) == :place("right")
}

test "the wall port counts first, and then the neighbors" {
  (left, right) = (candidate("left", true, 0, none), candidate("right", false, 2, none))
  expect choose([left, right], true) == :place("left")
  expect choose([left, right, candidate("back", true, 1, none)], true) == :place("back")
}

test "a spare for a healthy device doesn't take a vacancy that it fits worse" {
  candidates = [candidate("left", false, 0, none), candidate("right", true, 0, :ok)]
  expect choose(candidates, true) == waits(:occupied, ["right"])
}
