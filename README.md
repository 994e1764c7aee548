# Meeting Room Spare Swaps
An HTTP service that lets a technician replace a room's camera, panel or microphone by plugging in a
spare. It works out which position the spare has filled, translates the room's settings for its
model, and tells its companions to pair with it. Ambiguous swaps, misplaced occupants and lost settings
go up for review. NOTES.md has the rules.

## Running it
    stet build
    export TECHNICIAN_TOKENS=tess:[REDACTED] DEVICE_TOKENS=fleet:[REDACTED]
    tmp/main

Each of those settings is a list of `name:token` pairs, with commas between. Use random tokens, and
no name in both lists. It listens on `HOST` and `PORT` (127.0.0.1:8080), and keeps its data in the
folder `DATA` (data). Set `HOSTS` to the names that it's called by.

    tech() { curl -s -H 'Authorization: Bearer [REDACTED]' "$@"; echo; }
    device() { curl -s -H 'Authorization: Bearer [REDACTED]' "$@"; echo; }

    tech -X PUT 127.0.0.1:8080/models/ptz-12 --json '{"kind": "camera", "controls": {
      "zoom": {"range": {"min": 1, "max": 12, "device_min": 0, "device_max": 1100}},
      "white_balance": {"options": {"auto": "AWB", "daylight": "5600K"}}}}'
    tech -X PUT 127.0.0.1:8080/models/bar-4 --json '{"kind": "camera", "controls": {
      "zoom": {"range": {"min": 1, "max": 4, "device_min": 0, "device_max": 30}}}}'
    tech -X PUT 127.0.0.1:8080/rooms/oak --json '{"spare_ports": ["oak/3"], "positions": {
      "front": {"kind": "camera", "wall_port": "oak/1",
                "settings": {"zoom": 2.37, "white_balance": "daylight"}},
      "door": {"kind": "panel", "wall_port": "oak/2", "neighbors": ["front"], "pairs_with": ["front"]}}}'

    # A camera is installed and fails, and a spare of another model takes over.
    device 127.0.0.1:8080/devices/A1/check-in --json '{"model": "ptz-12", "wall_port": "oak/1"}'
    device 127.0.0.1:8080/devices/A1/check-in --json '{"model": "ptz-12", "wall_port": "oak/1", "faulty": true}'
    device 127.0.0.1:8080/devices/B2/check-in --json '{"model": "bar-4", "wall_port": "oak/1"}'
    tech 127.0.0.1:8080/reviews/settings

The first camera gets `{"zoom":137,"white_balance":"5600K"}` and the spare gets `{"zoom":14}`, and the
white balance is up for review.

## Models and plans
A room's settings are numbers, with up to three decimal places, or the names of options. A model has
a control for each setting that it takes. A `range` spreads `min` to `max` evenly over the device's
whole numbers from `device_min` to `device_max`, and `options` gives the device's word for each option.

A position's `neighbors` are the positions that it's cabled to, and `pairs_with` are its companions.
Either end may list a link. Positions in a chain share a `wall_port`, and a port is in only one room.

A position's name goes in a path, percent-encoded. So a plan gets 400 `bad_name` if splitting a name at
each `;` and `\` leaves a part that's `.` or `..`, as in `..;x` or `a\..\b`, or if the whole name is U+FFFD.

## Tolerances
A device gets the nearest step to an intended number, or the nearer end of its range. A position's
`tolerances`, such as `{"gain": 1.5}`, say how far off that may be. Within its tolerance a setting carries
over, even from outside the range. Beyond it, it's a loss: `out_of_range` outside the range, and `too_coarse`
inside it. With no tolerance, rounding isn't a loss, and a number outside the range is.

A tolerance is a number from 0 to 1,000,000, with up to three decimal places, for a setting that the position
intends as a number. Anything else gets 400.

## Stand-ins
A model's stand-ins say once, for all its occupants, what to do about a setting that would be a loss.

    tech -X PUT 127.0.0.1:8080/models/ptz-12/stand-ins --json '{"items": [
      {"setting": "white_balance", "intended": "shade", "use": "daylight"}, {"setting": "focus"}]}'

An item with `intended` covers just that value, and one without covers any value that has no item of its own.
With `use`, the device is sent the translation of that, and the outcome is `stand_in`. Without, it's sent
whatever it would have been, and the outcome is `waived`. Either way the setting is in no review. A stand-in
never applies to a setting that carries over, or for which the position has a tolerance.

A list gets 400 if it has over 256 items. It gets 400 `bad_stand_in` if two items have the same `setting` and
`intended`, or the model doesn't offer a `use`, and the message names the item, counting from `items[0]`.
Saving a model keeps its stand-ins, and gets 409 `stand_in_conflict` if it would no longer offer some `use`.
Deleting it deletes them.

## Acceptances
A review counts as accepted while each of its losses was in the review last accepted at its position, with the
same `intended`, `outcome` and `value`. Any other loss opens it, and it then lists them all.

A device that takes over from an occupant of the same model inherits that acceptance, whether it checks in or a
technician places it. The acceptance ends when another model takes over or the position is emptied, and never
follows a device to another position. A review's `id` is for one device, so a predecessor's gets 409 `stale_review`.

A number that's sent further off than its tolerance has to be accepted for each device, so it opens the review
again after any swap, unless the last acceptance was for that very device.

## Checking in
A device sends `POST /devices/:serial/check-in` every 20 seconds, with its `model` and `wall_port`. It
may add `neighbors` (the serials attached to it), `faulty`, and `applied` (the revision that it runs).
Any text in `neighbors` that couldn't be a serial is left out, as if it hadn't been sent. More than 64 entries
as sent, or one that isn't text, gets 400, and a body of over 64 KiB gets 413.

An occupant gets a `configuration`, with its `room`, `position`, `settings` and `pair_with`, and a
`revision` that changes whenever that does, other than in order. That's how a companion hears of a swap.

Any other device is compared with the positions of its kind in its wall port's room: first by wall
port, and then by how many of its neighbors are where the plan expects. If just one of its best fits
is vacant, it takes that. A position is vacant if it's empty, or its occupant is faulty or has been
silent for two minutes. Otherwise the device gets `waiting`, with the `positions` and a `reason`:

| Reason | Meaning |
|-|-|
| `ambiguous` | It fits several vacancies equally, or may have the cable of another position (see below) |
| `occupied` | Its best fits have healthy occupants |
| `settling` | It's too soon to tell whether an occupant has gone |
| `ready` | It would be placed if it checked in now. Only technicians see this |
| `faulty` | It reports a fault itself |
| `no_position`, `unknown_port`, `unknown_model` | The plans or the catalog have nothing for it |

A device that would take a vacancy is `ambiguous` instead, with the vacancy and each such position, if:
- It fits another position equally, is on that position's planned wall port, and that position's occupant
  last checked in from a different one.
- A confirmed occupant of its kind (see below), whatever its health, last checked in from its wall port.

## Misplaced occupants
An occupant is *misplaced* while its wall port is planned for another position of its kind and not for
its own, as after a corrected plan, unless it's confirmed. It keeps its position, settings and pairings.
Whatever its health, `GET /reviews/swaps` lists it with its `position`, no `waiting`, and `misplaced`:
the names of those other positions, sorted. `GET /devices` and `GET /devices/:serial` show that too.

A technician can place it where it belongs, or confirm it by placing it where it already is. Any device
that a technician places while it's on such a wall port is confirmed. That ends when it leaves the
position, or its wall port stops being such a port.

## Technicians' routes
| Route | What it does |
|-|-|
| `GET /models`, and `GET`, `PUT` or `DELETE /models/:name` | The catalog |
| `GET` or `PUT /models/:name/stand-ins` | A model's whole list of stand-ins, in the order given |
| `GET /rooms`, and `GET`, `PUT` or `DELETE /rooms/:room` | The plans |
| `GET /rooms/:room/positions` | Each occupant, its health, what became of each setting, and whether it has applied its configuration (`in_sync`) |
| `GET /devices`, and `GET` or `DELETE /devices/:serial` | Every device that has checked in. Deleting one vacates its position at once |
| `DELETE /silent-devices` | Forgets every device that holds no position and hasn't checked in for two minutes, faulty or not, and answers `{"forgotten": N}`. Nothing is forgotten automatically, so use this if spares get `too_many_devices` |
| `GET /reviews/swaps` | The devices that are waiting, and why, and the occupants that are misplaced |
| `PUT /rooms/:room/positions/:position/device` | Places `{"serial": …}`. To displace a healthy occupant, add its serial as `"replaces"` |
| `GET /reviews/settings` | The settings that couldn't carry over and have no stand-in, by position |
| `POST /rooms/:room/positions/:position/accept` | Accepts those losses, given the review's `{"id": …}` |

A list has `items`. Apart from a room's positions and a model's stand-ins, it takes `?limit=` (up to 200)
and `?from=`, which is the previous page's `next`.
An error is `{"error": CODE, "message": …}`. `GET /healthz` is public.

## Limits
- **A fleet shares its token, and no device has a key of its own.** Whoever has the token can check in
  under any serial. So they can report a healthy device as faulty or moved and then take its position,
  or use up the limit of 100,000 devices with made-up serials.
- **Serials must be unique across the campus, whoever made the device.** While a serial holds a
  position, a device of another model with that serial is refused with `serial_taken`, and is in no
  list that a technician sees. Otherwise the two are taken for one device, and each check-in overwrites
  the other's. One can then hide the other's fault, get its settings, or cost it its position.
- **An occupant that's moved along its chain, on the same wall port, isn't flagged.** It keeps its old
  position's settings and pairings, and is in no review, until a technician places it where it now is.
- **The first spare that may take a vacancy gets it,** even one that's standing by, at a chain's end, or just
  displaced. The real replacement then waits for a technician.
- **A move that changes neither a spare's wall port nor its neighbors can't be seen.**
- **The last save of a plan wins.**
- **Correcting a range doesn't reopen an accepted loss** whose `intended`, `outcome` and `value` are the same,
  however far off it now is.
- **An occupant that reports another model is refused,** with `serial_taken`, until a technician deletes it or
  it's replaced.
- **A confirmation ends when its occupant moves to a spare port or is deleted.** A spare that then gets its cable
  goes by the plan, so a plan whose wall ports are wrong should be corrected.
- **A check-in of over 64 KiB is refused,** with 413, whatever makes it so large.

## What's proved, and what's tested
The proofs take the store's word for its tables and indexes, and say nothing of a request that
panics, which gets a 500 and saves nothing. They go by what devices report, so they don't show that a
caller really is the device that it names, or where it's really plugged in (see Limits). They go by
the server's clock for which check-in came first.

Proved of every route, including any that's added later:
- No device's request takes a position from a healthy occupant, unless that occupant has itself just
  moved out of the room, or to a wall port that's planned for another position of its kind and not
  for its own. One that's faulty or silent stays until it's replaced or makes such a move.
- A device's request writes the record of at most one device, deletes none, and places only that
  device. An occupant that stays keeps its acceptance and the record of how it was placed, and no other
  device can end its confirmation. That the device is the one in the path is proved just of the check-in.
- Only a technician's request confirms an occupant.
- Only a technician's request accepts a review. A new occupant has no acceptance, unless it takes over that very
  position from a device of the same model. Then it can only get that one's accepted losses, unchanged.
- Only a technician's request changes a plan, a model or its stand-ins, so no check-in alters the intended
  settings.
- No change to a model or its stand-ins leaves a `use` that the model doesn't offer, or a deleted model's list.
- Each route needs a technician's role, except for the check-in, which needs a token, and `/healthz`.
  Which tokens get which role is only tested.

Proved of a check-in, from the stored plans, models, positions and devices:
- A device never takes one of two vacancies that it fits equally, by wall port and neighbors. Here a
  position also counts as a vacancy if its occupant hasn't been heard both since the device *arrived* and since
  the device's neighbors last changed, or if the device is on its planned wall port and its occupant isn't. A
  device arrived when it began checking in from this wall port with no gap of a minute. The order of its
  neighbors, and repeats, are no change.
- A device with no position takes a vacancy of its kind in its room exactly when all of these hold:
  - The device isn't faulty, and no position of its kind there fits it better.
  - Each one that fits as well has a healthy occupant, heard within a minute, since the device arrived and
    since the device's neighbors last changed. If the device is on that one's planned wall port, so is its occupant.
  - No other position of its kind there has a confirmed occupant that's on the device's wall port.
  - If the vacancy's occupant is only silent, the device arrived at least two minutes ago.
- A waiting device counts as `ready` exactly when those rules would place it if it checked in now.
  The other reasons, their `positions`, and its place in the review list, are only tested.
- An occupant does give up its position by one of the moves above. One that stays keeps its confirmation
  exactly if its wall port is the same.
- A device that takes over from the same model inherits the position's acceptance, though one from before
  there were stand-ins may end instead.
- An occupant can't check in as another model.
- Once its request has been read, an occupant's neighbors have no bearing on whether it's refused or keeps its
  position. That any text can be read as a neighbor, and which are left out, are only tested.
- A device that holds a position is answered with that position's intended settings, translated
  through the model that it reported and that model's stand-ins alone, and no other settings. Its
  companions are the present occupants of the positions that it's paired with, and no other device. That
  holds of a misplaced one too. A device with no position gets no configuration. The proof stops where
  the answer is turned into JSON.

Proved of the functions behind technicians' routes. That the routes call them rightly is only tested:
- A placement only displaces a healthy occupant, even a late one, if it names it. It confirms the device
  exactly when its wall port is planned for another position of its kind and not for its own. Placing a
  device where it already is changes nothing else. A newcomer inherits accepted losses as it would by checking in.
- A new plan places nobody. An occupant that still suits its position keeps it and its acceptance,
  misplaced or not, and at most loses its confirmation. Which occupants still suit, by their kind and
  room, and which confirmations end, are only tested.
- A device has `misplaced` exactly when it's misplaced (see Misplaced occupants), and that lists just
  the positions described there, sorted. It has `waiting` exactly when it holds no position and was heard
  within two minutes. Putting them in the replies and lists is only tested.
- Forgetting a batch of devices removes and counts exactly those that hold no position and weren't heard
  within two minutes, and changes nothing else. That the batches cover every device is only tested.

Proved of translation and reviews:
- Translating gives only values that the model takes: the nearest step to a number, or its word for
  an option. A number halfway between two steps gets the lower, and an option that the model lacks
  is only replaced by a stand-in.
- A stand-in applies exactly where it covers a setting that would be a loss and has no tolerance, and a
  value's own item comes first. The device gets the translation of its `use`, or without one, what it would
  have got. Every other setting is translated as if there were no stand-ins.
- A number that's sent further from the intended one than its tolerance is a loss, whatever the stand-ins.
- A position's review has exactly those of its intended settings that don't carry over to its occupant's
  model, and that no stand-in applies to. A number with a tolerance carries over exactly if the model has a
  step that close, and any other setting if the model offers it. That the review gives each loss the right
  `outcome` and `value` is only tested, and so is that a change in either reopens an accepted review.
- A review stays open, with all its losses, until the position's acceptance has every one of them. Then it's
  closed, with one exception: another device's acceptance never hides a number that's sent beyond its
  tolerance. This isn't proved of acceptances from before there were stand-ins. That an acceptance has just
  the losses that the technician saw, and that every open review is listed, are only tested.

A position holds one device because it's that row's key. Checked on every change: a device holds one
position, a wall port is in one room, and an occupant is of its position's kind and plugged in in its
room.

Only tested:
- Against plain models, on generated steps: the replies' JSON for configurations and reviews, with tolerances
  and stand-ins, that a `revision` changes just when there's something new to apply, and that an acceptance
  lasts as described above through swaps, placements, moves and new losses. Also who is listed as misplaced,
  and how long a confirmation lasts.
- On generated swaps in one room: a spare that's first plugged in with an old device's cables gets no other
  position.
- On generated jobs, and every sequence of three, in a chain with a spare port and in a confirmed, crossed
  pair: a spare that's given a position's cables gets no other position, apart from the limits above. The
  pair's occupants aren't moved, since that would end their confirmations.
- On generated names: a position is saved exactly if it can be reached by its path. An occupant gets the same
  answer whatever its neighbors are called, and just those that a device could check in under are kept.
- By examples: which devices a technician may place, which positions a new plan empties, the other
  lists and replies, outages, simultaneous requests, and crashes and disk faults during a swap. Also which
  tolerances and lists of stand-ins are refused, that saving stand-ins leaves the plans alone, and how long
  an acceptance lasts if it was saved before there were stand-ins.
- By slow/device_limit.py, which is run by hand: one request forgets 99,999 of the largest devices, even
  when they've nearly filled the server's memory.
