# Notes

## What must always hold
1. A position holds at most one device, and a device holds at most one position.
2. A healthy device never loses its position, unless a technician says so, or the device itself is
   plugged in outside its room or at the wall port of another position of its kind. What its neighbors
   are called never costs it its position, so long as its check-in is within the limit on size.
3. A device that fits two vacancies equally takes neither, and waits for a technician. Nor does it take a
   vacancy over an occupied position that it fits equally, unless that occupant has checked in since the
   device's wall port or neighbors last changed.
4. A device's settings come from the room's plan, its own model and that model's stand-ins, however many
   swaps came before. Only a technician changes those. A device is never sent a value that its model doesn't take.
5. A stand-in belongs to a model in the catalog, which offers its `use`. It never changes a plan, a setting that
   carries over or has a tolerance, or anything that another model is sent.
6. A setting that couldn't carry over is up for review until a technician accepts it, unless a stand-in applies
   to it. A number that's sent further from the intended one than its tolerance has to be accepted for that very
   device.
7. Only a technician accepts a review, and a swap never hides a loss that none has accepted at that position.
   A position's last acceptance covers just the losses that it listed, with the same `intended`, `outcome` and
   `value`. It passes to a device that takes over there from the same model, and to no other device or position.
   It ends when another model takes over, or the position is emptied.
8. Companions are told to pair with the device that holds the position now, and not with one that
   has been replaced.
9. A device's request changes no other device's record, and places no other device.
10. Being misplaced never changes a device's position or configuration, and only a technician confirms it.
11. Forgetting silent devices never touches an occupant, or a device that was heard within two minutes.
12. Every position that can be saved can be reached.

## Other rules

### Positions and devices
- A device is matched afresh at each check-in, so a tie that clears up needs no technician.
- A faulty or silent occupant stays paired until it's replaced. One that recovers after that waits like any spare.
- A technician can only place a healthy device of the position's kind that's plugged in in the room.
  Placing one where it already is works whatever its health.
- Saving or deleting a plan empties each position that's gone or has changed kind, or whose occupant's
  wall port is no longer in the room.
- A model can't be deleted or change its kind while one of its devices holds a position.
- A deleted device that's still plugged in comes back as a newcomer at its next check-in.
- Silent devices are forgotten in batches, so a request that's cut short may have forgotten only some.
  Sending it again does the rest. It ignores an `idempotency-key`, so a repeat counts only its own.

### Settings and reviews
- Settings are never read back from a device, so a change that's made on one doesn't carry over.
- A tolerance doesn't change which step is sent. A lost setting isn't sent at all, unless it's a number for which
  the model has a range.
- A review's `id` stands for exactly the losses listed. Accepting it doesn't change the plan.
- The order of a plan's settings and positions doesn't change a review's `id`.
- Changing a tolerance doesn't reopen an accepted loss whose `intended`, `outcome` and `value` are the same. But
  rule 6 goes by today's plan, so giving a tolerance to a number that's out of range reopens it if its acceptance
  was inherited, and removing the tolerance closes it again.
- A plan shows a position's `tolerances` only if it was saved with them. A number in quotes isn't a tolerance.
- A stand-in's `intended` or `use` that's null counts as left out.

### Names and sizes
- Names, serials and wall ports have 1 to 64 bytes and are compared exactly, including case. Only a wall
  port, or a device's word for an option, may have a slash.
- A neighbor couldn't be a serial if it isn't such a name, can't be used in a path, or has half of a
  surrogate pair.
- A room has at most 64 positions and 64 spare ports, a position 64 settings, a model 128 controls and a
  control 64 options. A setting's number is within ±1,000,000, and a device's within ±1,000,000,000.

### Data that earlier builds saved
- An occupant that was saved before there were confirmations is unconfirmed.
- If a spare was saved before changes of neighbors were recorded, they count as unchanged since it arrived.
- A saved neighbor that couldn't be a serial is shown until its device checks in again. Its going is no change of
  neighbors.
- An acceptance that was saved before there were stand-ins has only its review's `id`. It holds while the
  losses are the same, or would be with no tolerances or stand-ins. If its `id` followed the plan's order,
  that has to be the same too. If it holds when a list of stand-ins is sent for its model, even one that the
  model then refuses, it follows rule 7 from then on. So saving stand-ins doesn't reopen it. Until then, it
  ends at any swap.
- A position that was saved with a name that can't be used in a path still works for devices. Its plan
  can only be saved again with that position renamed or removed, which empties it.
