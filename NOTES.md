# Notes

## Open questions
SPEC.md leaves these open. Each has the answer that the service gives today.

- **When is an occupant no longer healthy?** When it reports a fault, or hasn't checked in for two
  minutes. So a spare that replaces an unplugged device starts work after about two minutes, unless a
  technician places it sooner.
- **Does a tie that clears up still need a technician?** No. A device is matched afresh at each
  check-in, so once only one of its two vacancies is left, it takes that one.
- **Is a rounded setting one that "couldn't carry over"?** No. It gets the model's nearest step, and
  the room's status shows that. Only a setting that's out of range or can't be sent needs a review.
- **Are a predecessor's settings ever different from the room's?** No. They're the position's intended
  settings. A change that someone makes on the device itself isn't read back.
- **How do devices prove who they are?** With a token that a fleet may share, so that a spare needs no
  enrolling. Whoever has one can check in under any serial, and so report that device as faulty. If
  that's too trusting, each device needs a key of its own.

## What must always hold
1. A position holds at most one device, and a device holds at most one position.
2. A healthy device never loses its position, unless a technician says so or the device itself is
   plugged in somewhere else.
3. A device that fits two vacancies equally takes neither, and waits for a technician.
4. A device's settings come from the room's intended settings and its own model, however many swaps
   came before. Only a technician changes what's intended.
5. A device is never sent a value that its model doesn't take, and a setting that couldn't carry over
   is shown to a technician until one accepts it.
6. Companions are told to pair with the device that holds the position now, and not with one that
   has been replaced.
