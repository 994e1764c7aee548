# Notes

## Open questions
- Should a confirmation outlast its occupant's move? It ends when the occupant checks in from a spare port, or
  is deleted. A spare that then gets its cable goes by the plan, and can take the other position with no review.
- Is 64 KiB still enough for a check-in? A larger one gets 413, as it always has, so rule 17 stops at neighbors'
  names that add up to about that much. That's 64 names of 1,000 bytes.

## What must always hold
1. A position holds at most one device, and a device holds at most one position.
2. A healthy device never loses its position, unless a technician says so, or the device itself is
   plugged in outside its room or at the wall port of another position of its kind.
3. A device that fits two vacancies equally takes neither, and waits for a technician.
4. A device's settings come from the room's plan, its own model and that model's stand-ins, however many
   swaps came before. Only a technician changes those.
5. A device is never sent a value that its model doesn't take, and a setting that couldn't carry over
   is shown to a technician until one accepts it, unless a stand-in applies to it.
6. Companions are told to pair with the device that holds the position now, and not with one that
   has been replaced.
7. A device's request changes no other device's record, and places no other device.
8. Only a technician accepts a review. A device that takes over from an occupant of the same model inherits
   the position's last acceptance. A review counts as accepted while each of its losses was in that one, with
   the same `intended`, `outcome` and `value`, unless rule 12 keeps it open.
9. Being misplaced never changes a device's position or configuration, and only a technician confirms it.
10. Forgetting silent devices never touches an occupant, or a device that was heard within two minutes.
11. A stand-in never changes a plan, a setting that carries over or has a tolerance, or anything that
    another model is sent.
12. A number that's sent further from the intended one than its tolerance is up for review until a
    technician accepts it for that device.
13. Stand-ins belong to a model in the catalog, and it offers each `use`.
14. An acceptance never passes to another position, or to a device of another model. It ends when such a
    device takes over, or the position is emptied.
15. A swap never hides a loss that no technician has accepted at that position.
16. A spare never takes a vacancy over an equally fitting position unless that position's occupant has checked
    in since the spare's wall port or neighbors last changed.
17. What its neighbors are called never costs a healthy device its position.
18. Every position that can be saved can be reached.

## Other rules
- An occupant is healthy until it reports a fault or has been quiet for two minutes, even if it has
  missed check-ins. Until then a technician has to name it to displace it.
- A device is matched afresh at each check-in, so a tie that clears up needs no technician.
- A spare only takes over from a silent occupant once it has itself been checking in from that wall
  port for two minutes, with no gap of a minute. So an outage doesn't hand positions to spares.
- A spare waits while any of its best fits has an occupant that has been quiet for one to two minutes,
  since that position may be about to become an equal vacancy.
- A spare that fits a vacancy and an occupied position equally waits until that occupant has checked in
  both since the spare's run of check-ins began and since its neighbors last changed, as it may be the one
  that was unplugged for the spare. Their order and repeats are no change, and a change doesn't restart the
  two minutes above. In data that was saved before this rule, they count as unchanged since it arrived.
- A spare whose best fit has a healthy occupant doesn't take a vacancy that it fits worse.
- A faulty or silent occupant keeps its position, and stays paired, until it's replaced. One that
  recovers after that waits like any spare.
- An occupant gives up its position by checking in from outside its room, or from a wall port that's
  planned for another position of its kind and not for its own. Any other move within the room keeps it.
- A technician can only place a healthy device of the position's kind that's plugged in in the room.
  Placing one where it already is works whatever its health, and changes nothing but its confirmation.
- Occupants in data that was saved before there were confirmations are unconfirmed.
- Saving or deleting a plan empties each position that's gone or has changed kind, or whose occupant's
  wall port is no longer in the room.
- A model can't be deleted or change its kind while one of its devices holds a position.
- With no tolerance, rounding to the model's nearest step isn't a loss. The room's positions show it.
- Settings are never read back from a device, so a change that's made on one doesn't carry over.
- A number that's halfway between two steps gets the lower. One that's out of range gets the nearer
  end. A tolerance decides whether that's a loss, and doesn't change the step. Any other lost setting
  isn't sent.
- A review's `id` stands for one device and exactly the losses listed. Accepting it replaces that
  position's last acceptance, and doesn't change the plan.
- The order of a plan's settings and positions changes neither a review's `id` nor a `revision`.
- An acceptance that was saved before there were stand-ins has only its review's `id`. It holds while the
  losses are the same, or would be with no tolerances or stand-ins. If its `id` followed the plan's order,
  that has to be the same too. If it holds when a list of stand-ins is sent for its model, even one that the
  model then refuses, it follows rule 8 from then on. So saving stand-ins doesn't reopen it. Until then, it
  ends at any swap.
- Changing a tolerance or a model's range doesn't reopen an accepted loss whose `intended`, `outcome` and
  `value` are the same. But rule 12 goes by today's plan, so giving a tolerance to a number that's out of
  range reopens it if its acceptance was inherited, and removing the tolerance closes it again.
- A device that returns to a position counts as accepted there under rule 12, if the acceptance that it
  inherits was made for that device.
- A plan shows a position's `tolerances` only if it was saved with them. A number in quotes isn't a tolerance.
- A stand-in's `intended` or `use` that's null counts as left out.
- A waiting device leaves the review list after two silent minutes. A deleted device that's still
  plugged in comes back as a newcomer at its next check-in.
- Silent devices are forgotten in batches, so a request that's cut short may have forgotten only some.
  Sending it again does the rest. It ignores an `idempotency-key`, so a repeat counts only its own.
- Names, serials and wall ports have 1 to 64 bytes and are compared exactly, including case. Only a wall
  port, or a device's word for an option, may have a slash.
- A neighbor couldn't be a serial if it isn't such a name, can't be used in a path, or has half of a
  surrogate pair.
- A position that was saved with a name that can't be used in a path still works for devices. Its plan
  can only be saved again with that position renamed or removed, which empties it.
- A room has at most 64 positions and 64 spare ports, a position 64 settings, a model 128 controls, a
  control 64 options and a check-in 64 neighbors. A setting's number is within ±1,000,000, and a
  device's within ±1,000,000,000. A new device is refused once 100,000 are known.
