# Meeting Room Spare Swaps
This HTTP service lets a technician replace a meeting room's camera, panel or microphone by plugging in a spare.
It works out which device the spare has replaced, translates the room's settings for the spare's model, and tells
the room's other devices to pair with it. If it can't tell which device was replaced, or a setting can't carry
over, it asks a technician.

These words are used throughout:
- A **position** is a place for one device in a room, such as the front camera. A room's **plan** lists its
  positions, and gives each a wall port and the settings that are **intended** for it.
- An **occupant** is the device that holds a position. Its **companions** are the occupants that it pairs with.
- A device **checks in** every 20 seconds. It's **healthy** unless it reports a fault, or is **silent**, which
  means that it hasn't checked in for two minutes.
- A position is **vacant** if it's empty, or its occupant isn't healthy.
- A **loss** is an intended setting that can't carry over to the occupant's model. A position's **review** lists
  its losses, and is open until a technician **accepts** it.

## Running a swap
You need Stet and curl 7.82 or later. Run these commands in one shell, from the project's folder. First, build the
server and start it in the background, with an empty folder for its data.

    stet build
    export TECHNICIAN_TOKENS=tess:[REDACTED] DEVICE_TOKENS=fleet:[REDACTED]
    DATA=$(mktemp -d) tmp/main > tmp/server.log 2>&1 &
    server=$!
    curl -s -o /dev/null --retry 5 --retry-connrefused 127.0.0.1:8080/healthz

    tech() { curl -s -H 'Authorization: Bearer [REDACTED]' "$@"; echo; }
    device() { curl -s -H 'Authorization: Bearer [REDACTED]' "$@"; echo; }

As a technician, describe two models of camera, and plan a room with a camera and a panel.

    tech -X PUT 127.0.0.1:8080/models/ptz-12 --json '{"kind": "camera", "controls": {
      "zoom": {"range": {"min": 1, "max": 12, "device_min": 0, "device_max": 1100}},
      "white_balance": {"options": {"auto": "AWB", "daylight": "5600K"}}}}'
    tech -X PUT 127.0.0.1:8080/models/bar-4 --json '{"kind": "camera", "controls": {
      "zoom": {"range": {"min": 1, "max": 4, "device_min": 0, "device_max": 30}}}}'
    tech -X PUT 127.0.0.1:8080/rooms/oak --json '{"spare_ports": ["oak/3"], "positions": {
      "front": {"kind": "camera", "wall_port": "oak/1",
                "settings": {"zoom": 2.37, "white_balance": "daylight"}},
      "door": {"kind": "panel", "wall_port": "oak/2", "neighbors": ["front"], "pairs_with": ["front"]}}}'

The camera A1 checks in. It takes the position `front`, and is sent `{"zoom":137,"white_balance":"5600K"}`.

    device 127.0.0.1:8080/devices/A1/check-in --json '{"model": "ptz-12", "wall_port": "oak/1"}'

Later it reports a fault, and the spare B2 is plugged in. B2 takes over `front`, and is sent `{"zoom":14}`, which
is the nearest that its model has to the intended zoom.

    device 127.0.0.1:8080/devices/A1/check-in --json '{"model": "ptz-12", "wall_port": "oak/1", "faulty": true}'
    device 127.0.0.1:8080/devices/B2/check-in --json '{"model": "bar-4", "wall_port": "oak/1"}'

B2's model has no white balance, so that setting is a loss. List the open reviews, and accept this one by its `id`.
The list is then empty, and you can stop the server.

    tech 127.0.0.1:8080/reviews/settings
    tech 127.0.0.1:8080/rooms/oak/positions/front/accept --json '{"id": "2f13de77212d42a861ac091b"}'
    tech 127.0.0.1:8080/reviews/settings
    kill $server

## Running it for a campus
`TECHNICIAN_TOKENS` and `DEVICE_TOKENS` are lists of `name:token` pairs, with commas between. Use random tokens,
and put no name in both lists. The server listens on `HOST` and `PORT`, which default to 127.0.0.1 and 8080. It
keeps its data in the folder `DATA`, which defaults to `data`. Set `HOSTS` to the names that it's called by.

A new build opens the data that earlier builds saved, but an earlier build may not open it afterwards. So back up
the data before you upgrade.

## Models and plans
The catalog of models says what each one can do. A room's settings are numbers, with up to three decimal places,
or the names of options, and a model has a control for each setting that it takes. A `range` spreads `min` to `max`
evenly over the device's steps, which are the whole numbers from `device_min` to `device_max`. An `options` control
gives the device's word for each option.

In a plan, a position's `neighbors` are the positions that it's cabled to, and `pairs_with` are those of its
companions. Either end may list a link. Positions that are cabled in a chain share a `wall_port`. The plan's
`spare_ports` are the room's other wall ports, and a port is in only one room.

A position's name goes in a path, percent-encoded. So a plan gets 400 `bad_name` if splitting a name at
each `;` and `\` leaves a part that's `.` or `..`, as in `..;x` or `a\..\b`, or if the whole name is U+FFFD.

## Checking in
A device sends `POST /devices/:serial/check-in` with its `model` and `wall_port`. It may add `neighbors` (the
serials attached to it), `faulty`, and `applied` (the revision that it runs). Any text in `neighbors` that couldn't
be a serial is left out, as if it hadn't been sent. The check-in gets 400 if that list has more than 64 entries as
sent, or one that isn't text.

An occupant gets a `configuration`, with its `room`, `position`, `settings` and `pair_with`, and a
`revision` that changes whenever that does, other than in order. That's how a companion hears of a swap.

An occupant gives up its position by *moving away*, which means checking in from outside its room, or from a new
wall port that's planned for another position of its kind and not for its own. It keeps the position through any
other move, and a faulty or silent one keeps it until it's replaced.

### Which position a spare takes
A device with no position is compared with the positions of its kind in its wall port's room. How well it *fits*
each goes first by the wall port, and then by how many of its neighbors are where the plan expects. It *arrived*
when it began checking in from this wall port with no gap of a minute. It takes a vacancy exactly when all of these
hold:
- It isn't faulty, and it fits no position better.
- Each other position that it fits as well has a healthy occupant, which has been heard within a minute, since the
  device arrived, and since the device's neighbors last changed. Otherwise that occupant may be the one that was
  unplugged for it. The order of its neighbors, and repeats, are no change.
- If it's on the planned wall port of such a position, so is that position's occupant.
- No other position of its kind has a confirmed occupant (see below) that last checked in from its wall port,
  whatever that one's health.
- If the vacancy's occupant is only silent, the device arrived at least two minutes ago. So an outage doesn't hand
  positions to spares.

Otherwise the device gets `waiting`, with a `reason` and the `positions` in question:

| Reason | Meaning |
|-|-|
| `ambiguous` | It fits several vacancies equally. Or only the third or fourth rule holds it back, so it may have another position's cable. Then `positions` has the vacancy and each such position. |
| `occupied` | Its best fits have healthy occupants. |
| `settling` | It's too soon to tell whether an occupant has gone. |
| `ready` | It would be placed if it checked in now. Only technicians see this. |
| `faulty` | It reports a fault itself. |
| `no_position`, `unknown_port`, `unknown_model` | The plans or the catalog have nothing for it. |

`GET /reviews/swaps` lists a waiting device until it's placed or goes silent. A technician can place it by hand.

### Misplaced and confirmed occupants
An occupant is *misplaced* while its wall port is planned for another position of its kind and not for
its own, as after a corrected plan, unless it's confirmed. It keeps its position, settings and pairings.
Whatever its health, `GET /reviews/swaps` lists it with its `position`, no `waiting`, and `misplaced`:
the names of those other positions, sorted. `GET /devices` and `GET /devices/:serial` show that too.

A technician can place it where it belongs, or confirm it by placing it where it already is. Any device
that a technician places while it's on such a wall port is confirmed. That ends when it leaves the
position, or its wall port stops being such a port.

## Settings and losses
A device gets its model's word for an intended option. For a number, it gets the nearest step, which is the lower
if two are equally near, or else the nearer end of its range. A setting is a loss if the model lacks that control
or option, has the other type of control, or has a range that doesn't reach the number. Rounding to a step isn't a
loss. `GET /reviews/settings` lists the open reviews.

### Tolerances
A position's `tolerances`, such as `{"gain": 1.5}`, say how far from an intended number the device's step may be.
Within its tolerance a setting carries over, even from outside the range. Beyond it, it's a loss, whose outcome is
`out_of_range` outside the range, and `too_coarse` inside it.

A tolerance is a number from 0 to 1,000,000, with up to three decimal places, for a setting that the position
intends as a number. Anything else gets 400.

### Stand-ins
A model's stand-ins say once, for all its occupants, what to do about a setting that would be a loss. For
example, this body for `PUT /models/ptz-12/stand-ins` uses daylight where shade is intended, and does without focus.

    {"items": [{"setting": "white_balance", "intended": "shade", "use": "daylight"}, {"setting": "focus"}]}

An item with `intended` covers just that value, and one without covers any value that has no item of its own.
With `use`, the device is sent the translation of that, and the outcome is `stand_in`. Without, it's sent
whatever it would have been, and the outcome is `waived`. Either way the setting is in no review. A stand-in
never applies to a setting that carries over, or for which the position has a tolerance.

A list gets 400 if it has over 256 items. It gets 400 `bad_stand_in` if two items have the same `setting` and
`intended`, or the model doesn't offer a `use`, and the message names the item, counting from `items[0]`.
Saving a model keeps its stand-ins, and gets 409 `stand_in_conflict` if it would no longer offer some `use`.
Deleting it deletes them.

### Acceptances
A review counts as accepted while each of its losses was in the review last accepted at its position, with the
same `intended`, `outcome` and `value`. Any other loss opens it, and it then lists them all.

A device that takes over from an occupant of the same model inherits that acceptance, whether it checks in or a
technician places it. The acceptance ends when another model takes over or the position is emptied, and never
follows a device to another position. A review's `id` is for one device, so a predecessor's gets 409 `stale_review`.

A number that's sent further off than its tolerance has to be accepted for each device, so it opens the review
again after any swap, unless the last acceptance was for that very device.

## Technicians' routes
| Route | What it does |
|-|-|
| `GET /models`, and `GET`, `PUT` or `DELETE /models/:name` | These read and change the catalog. |
| `GET` or `PUT /models/:name/stand-ins` | These read and replace a model's whole list of stand-ins, in the order given. |
| `GET /rooms`, and `GET`, `PUT` or `DELETE /rooms/:room` | These read and change the plans. |
| `GET /rooms/:room/positions` | This shows each occupant, its health, what became of each setting, and whether it has applied its configuration (`in_sync`). |
| `GET /devices`, and `GET` or `DELETE /devices/:serial` | These cover every device that has checked in. Deleting one empties its position at once. |
| `DELETE /silent-devices` | This forgets every silent device that holds no position, faulty or not, and answers `{"forgotten": N}`. |
| `GET /reviews/swaps` | This lists the devices that are waiting, and why, and the occupants that are misplaced. |
| `PUT /rooms/:room/positions/:position/device` | This places `{"serial": …}`. To displace a healthy occupant, add its serial as `"replaces"`. |
| `GET /reviews/settings` | This lists the open reviews, by position. |
| `POST /rooms/:room/positions/:position/accept` | This accepts a review, given its `{"id": …}`. |

A list has `items`. Apart from a room's positions and a model's stand-ins, it takes `?limit=` (up to 200)
and `?from=`, which is the previous page's `next`.
An error is `{"error": CODE, "message": …}`. `GET /healthz` is public.

## Limits
- **A fleet shares its token, and no device has a key of its own.** Whoever has the token can check in
  under any serial. So they can report a healthy device as faulty or moved and then take its position,
  or use up the limit of 100,000 devices with made-up serials.
- **Serials must be unique across the campus, whoever made the device.** While a serial holds a
  position, a device of another model with that serial is refused with `serial_taken`, and is in no
  list that a technician sees. Otherwise the two are taken for one device, and each check-in overwrites
  the other's. One can then hide the other's fault, get its settings, or cost it its position.
- **An occupant that's moved along its chain, on the same wall port, isn't flagged.** It keeps its old
  position's settings and pairings, and is in no review, until a technician places it where it now is.
- **The first spare that may take a vacancy gets it,** even one that's standing by, at a chain's end, or just
  displaced. The real replacement then waits for a technician.
- **A move that changes neither a spare's wall port nor its neighbors can't be seen.**
- **The last save of a plan wins.**
- **Correcting a range doesn't reopen an accepted loss** whose `intended`, `outcome` and `value` are the same,
  however far off it now is.
- **An occupant that reports another model is refused,** with `serial_taken`, until a technician deletes it or
  it's replaced.
- **A confirmation ends when its occupant moves to a spare port or is deleted.** A spare that then gets its cable
  goes by the plan, so a plan whose wall ports are wrong should be corrected.
- **A check-in of over 64 KiB is refused,** with 413, whatever makes it so large.
- **A new device is refused once 100,000 are known,** with `too_many_devices`. Nothing is forgotten automatically,
  so make room with `DELETE /silent-devices`.

NOTES.md has the limits on names and sizes, the rules that must always hold, and the finer rules.

## What's proved, and what's tested
`stet prove` checks the proofs, which cover every input. These are the promises that matter most, and each is proved:
1. **A healthy occupant is never displaced automatically.** No check-in costs it its position, unless it has itself
   moved away.
2. **A device never takes one of two vacancies that it fits equally.** It takes a position exactly as "Which
   position a spare takes" says.
3. **Swaps never wear a room's settings down.** An occupant is sent its position's intended settings, translated for
   its own model, and only a technician can change those.
4. **A device is never sent a value that its model doesn't take.**
5. **Only a technician accepts a loss,** and an acceptance only passes to the same model in the same position.

A position can't hold two devices, because the store has one row for it. The server also checks at every change that
a device holds at most one position, that a wall port is in one room, and that an occupant is of its position's kind
and plugged in in its room.

The proofs go by what devices report, so they don't show that a caller really is the device that it names, or where
it's really plugged in (see Limits). They go by the server's clock for which check-in came first. They take the
store's word for its tables and indexes, and say nothing of a request that panics, which gets a 500 and saves nothing.

### The proofs in detail
**These hold of every route,** including any that's added later.
- No device's request takes a position from an occupant, unless that occupant has just moved away, or is faulty or
  silent and is replaced.
- A device's request writes at most one device's record, deletes none, and places only that device. That this is
  the device in the path is proved just of the check-in.
- If an occupant stays, a device's request leaves its acceptance and the record of how it was placed. No other
  device can end its confirmation.
- Only a technician's request confirms an occupant, accepts a review, or changes a plan, a model or its stand-ins.
- A new occupant can only have its predecessor's acceptance, unchanged, and only if they're the same model.
- No change to a model or its stand-ins leaves a `use` that the model doesn't offer, or a deleted model's list.
- Each route needs a technician's role, except for the check-in, which needs a token, and `/healthz`.
  Which tokens get which role is only tested.

**These hold of a check-in.**
- In promise 2, a position also counts as a vacancy if its occupant hasn't been heard since the device arrived, or
  since its neighbors last changed. So does one whose planned wall port the device is on, if its occupant isn't.
- An occupant that moves away does give up its position. One that stays keeps its confirmation exactly if its wall
  port is the same.
- A device that takes over from the same model does inherit the acceptance, unless an older build saved only its `id`.
- An occupant can't check in as another model.
- Once its request has been read, an occupant's neighbors have no bearing on whether it's refused or keeps its
  position. That any text can be read as a neighbor, and which are left out, are only tested.
- An occupant, even a misplaced one, is sent just its position's intended settings, translated through the model
  that it reported and that model's stand-ins. Its companions are exactly the present occupants of the positions
  that it's paired with. Any other device gets no configuration. The proof stops where the answer becomes JSON.

**These hold of the functions behind technicians' routes.** That the routes call them rightly, and put their answers
in the replies and lists, is only tested.
- A placement only displaces a healthy occupant if it names it. A newcomer inherits as it would by checking in.
- A placement confirms the device exactly when it would otherwise be misplaced. Placing a device where it already is
  changes nothing else.
- A new plan places nobody. An occupant that still suits its position keeps it and its acceptance, and at most loses
  its confirmation. Which occupants still suit, and which confirmations end, are only tested.
- A device has `misplaced` exactly when it's misplaced, and that lists just the right positions, sorted.
- A device has `waiting` exactly when it holds no position and isn't silent. It's `ready` exactly when it would be
  placed if it checked in now. The other reasons, and their `positions`, are only tested.
- Forgetting a batch of devices removes and counts exactly the silent ones that hold no position, and changes nothing
  else. That the batches cover every device is only tested.

**These hold of translation and reviews.**
- A number gets the nearest step, and the lower of two that are equally near. An option gets the model's word for it,
  and one that the model lacks is only replaced by a stand-in.
- A stand-in applies exactly as "Stand-ins" says. Every other setting is translated as if there were none.
- A number that's sent further from the intended one than its tolerance is a loss, whatever the stand-ins.
- A review has exactly the intended settings that don't carry over, and that no stand-in applies to. A number with
  a tolerance carries over exactly if the model has a step that close, and any other setting if the model offers it.
  That the review gives each loss the right `outcome` and `value`, and that a change in either reopens it, are only
  tested.
- A review stays open, with all its losses, until the position's acceptance has every one of them. Then it's closed,
  except that another device's acceptance never hides a number that's sent beyond its tolerance. This isn't proved of
  an acceptance that has only its `id`. That an acceptance has just the losses that the technician saw, and that every
  open review is listed, are only tested.

### What's only tested
`stet test --scripts` runs the tests. Besides what's named above, they cover the following.
- Generated steps compare the server with plain models. They check the JSON of configurations and reviews, with
  tolerances and stand-ins, and that a `revision` changes just when there's something new to apply. They also check
  who is listed as misplaced, and how long acceptances and confirmations last.
- Generated swaps in one room check that a spare that's first plugged in with an old device's cables gets no other
  position.
- Generated jobs, and every sequence of three, check that a spare that's moved to a position's cables gets no other
  position, apart from the limits above. They use a chain with a spare port, and two occupants that are confirmed on
  each other's wall ports. Those two aren't moved, since that would end their confirmations.
- Generated names check that a position is saved exactly if it can be reached by its path. They also check that an
  occupant gets the same answer whatever its neighbors are called, and that just those that could be serials are kept.
- Examples check which devices a technician may place, which positions a new plan empties, and the other lists and
  replies. Others check which tolerances and stand-ins are refused, that saving stand-ins leaves the plans alone, and
  what becomes of the acceptances that older builds saved.
- Simulations try outages, simultaneous requests, and crashes and disk faults during a swap.
- slow/device_limit.py, which is run by hand, checks that one request forgets 99,999 of the largest devices, even
  when they've nearly filled the server's memory.
