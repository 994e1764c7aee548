// Decides which position, if any, a newcomer has filled.
import json { Json }
import ./device { Health }
import ./names { Name }

// How well a device fits a position. The wall port counts first, and then the number of its
// neighbors that are where the plan expects them.
pub data Fit { on_wall_port: Bool, neighbors: Size }

// A position in the newcomer's room that takes its kind of device. `occupant` is none if it's
// empty, and `is_heard_since` is whether that occupant has checked in since the newcomer got the
// cables that it has. `is_on_same_port` is whether it last did so from the newcomer's wall port.
// `is_confirmed` is whether a technician has said that it belongs here, on that wall port.
pub data Candidate {
  position: Name,
  fit: Fit,
  occupant: Health?,
  is_heard_since: Bool,
  is_on_same_port: Bool,
  is_confirmed: Bool,
}

pub type Reason =
  | ambiguous    // It fits several vacancies equally, or may have another position's cable.
  | occupied     // Each position that it fits best has a healthy occupant.
  | settling     // It's too soon to tell whether an occupant has gone.
  | ready        // It would be placed if it checked in now.
  | no_position  // Its room has no position for its kind.
  | unknown_port
  | unknown_model
  | faulty

// `positions` are the ones that it fits best, or whose cable it may have.
pub data Waiting { reason: Reason, positions: List<Name> = [] }
pub Waiting is Json

pub type Verdict = place(Name) | wait(Waiting)

// Occupied positions compete too. A spare that's on a healthy device's wall port is there to
// replace that one, and mustn't be taken for the replacement of another.
pub fn choose(candidates: [Candidate], is_steady: Bool) -> Verdict {
  // A newcomer only takes a vacancy, and only if it fits that better than every other vacancy.
  claim if result is :place(position) {
    any chosen in candidates {
      chosen.position == position and is_vacancy(chosen) and every other in candidates {
        if other != chosen and is_vacancy(other) { fits_better(chosen, other) }
      }
    }
  }

  // It does take an empty position that it fits better than all the others, unless it's on a
  // confirmed occupant's wall port.
  claim every at, chosen in candidates {
    if chosen.occupant is none and every other_at, other in candidates {
      other_at == at
        or fits_better(chosen, other) and not (other.is_confirmed and other.is_on_same_port)
    } {
      result == :place(chosen.position)
    }
  }

  // It's placed exactly when one candidate is clearly the one that it has filled.
  claim if result is :place(position) {
    any at, chosen in candidates {
      chosen.position == position and is_clear(candidates, at, is_steady)
    }
  } else {
    every at in 0..candidates.size { not is_clear(candidates, at, is_steady) }
  }

  best = candidates.filter(it => not candidates.any(other => other.fit.beats(it.fit)))
  if best.is_empty() { return wait(:no_position, best) }

  vacancies = best.filter(it => not (it.occupant?.is_healthy else false))

  // Only a lone vacancy can be the one, so the rest of the proof need look at no other candidate.
  prove every at, it in candidates {
    if is_clear(candidates, at, is_steady) { vacancies == [it] }
  }

  if vacancies.size > 1 { return wait(:ambiguous, vacancies) }

  // Two devices that are unplugged together don't go silent in the same instant.
  if best.any(it => it.occupant == :late) { return wait(:settling, best) }
  [vacancy] = vacancies else return wait(:occupied, best)

  // An occupant that was unplugged to make way for the newcomer still looks healthy for a while.
  if best.any(it => it.occupant == :ok and not it.is_heard_since) { return wait(:settling, best) }
  if vacancy.occupant == :silent and not is_steady { return wait(:settling, vacancies) }

  possible = candidates.filter(it => it == vacancy or it.may_have_lost_its_cable(vacancy))
  if possible.any(it => it != vacancy) { return wait(:ambiguous, possible) }
  :place(vacancy.position)
}

// Whether the newcomer may have this occupant's cable, though `vacancy` fits it at least as well.
fn Candidate.may_have_lost_its_cable(self, vacancy: Candidate) -> Bool {
  // A technician's word on where a wall port leads counts for more than the plan.
  if @is_confirmed and @is_on_same_port { return true }

  // Check-ins from somewhere else don't show that it's still plugged in here.
  @fit == vacancy.fit and @fit.on_wall_port and not @is_on_same_port
}

fn Fit.beats(self, other: Fit) -> Bool {
  (@on_wall_port, @neighbors) > (other.on_wall_port, other.neighbors)
}

fn wait(reason: Reason, fitting: [Candidate]) -> Verdict {
  :wait(Waiting { reason, positions: fitting.map(it => it.position) })
}

pub spec fn is_vacancy(candidate: Candidate) -> Bool {
  candidate.occupant is none | some(:silent) | some(:faulty)
}

// Whether this is a vacancy that nothing fits better, and each one that fits as well has an
// occupant that's checking in on time, and has done so since the newcomer got its cables. If
// the newcomer is on that position's wall port, so is its occupant. No other position's occupant
// is confirmed on the newcomer's wall port.
pub spec fn is_clear(candidates: [Candidate], at: Int, is_steady: Bool) -> Bool {
  candidates.get(at) is some(chosen)
    and is_vacancy(chosen)
    and (is_steady or chosen.occupant != :silent)
    and (every other_at, other in candidates {
      other_at == at or not (other.is_confirmed and other.is_on_same_port)
    })
    and every other_at, other in candidates {
      other_at == at
        or fits_better(chosen, other)
        or other.fit == chosen.fit
          and other.occupant == :ok
          and other.is_heard_since
          and (other.is_on_same_port or not other.fit.on_wall_port)
    }
}

spec fn fits_better(one: Candidate, other: Candidate) -> Bool {
  if one.fit.on_wall_port != other.fit.on_wall_port { return one.fit.on_wall_port }
  one.fit.neighbors > other.fit.neighbors
}
