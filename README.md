# Meeting Room Spare Swaps
An HTTP service that lets a technician replace a room's camera, panel or microphone by plugging in a
spare. It works out which position the spare has filled, translates the room's settings for its
model, and tells its companions to pair with it. Ambiguous swaps and lost settings go up for review.
NOTES.md has the rules and the open questions.

## Running it
    stet build
    export TECHNICIAN_TOKENS=tess:[REDACTED] DEVICE_TOKENS=fleet:[REDACTED]
    tmp/main

Each of those settings is a list of `name:token` pairs, with commas between. Use random tokens, and
no name in both lists. It listens on `HOST` and `PORT` (127.0.0.1:8080), and keeps its data in the
folder `DATA` (data). Set `HOSTS` to the names that it's called by.

    tech() { curl -s -H 'Authorization: Bearer [REDACTED]' "$@"; echo; }
    device() { curl -s -H 'Authorization: Bearer [REDACTED]' "$@"; echo; }

    tech -X PUT 127.0.0.1:8080/models/ptz-12 --json '{"kind": "camera", "controls": {
      "zoom": {"range": {"min": 1, "max": 12, "device_min": 0, "device_max": 1100}},
      "white_balance": {"options": {"auto": "AWB", "daylight": "5600K"}}}}'
    tech -X PUT 127.0.0.1:8080/models/bar-4 --json '{"kind": "camera", "controls": {
      "zoom": {"range": {"min": 1, "max": 4, "device_min": 0, "device_max": 30}}}}'
    tech -X PUT 127.0.0.1:8080/rooms/oak --json '{"spare_ports": ["oak/3"], "positions": {
      "front": {"kind": "camera", "wall_port": "oak/1",
                "settings": {"zoom": 2.37, "white_balance": "daylight"}},
      "door": {"kind": "panel", "wall_port": "oak/2", "neighbors": ["front"], "pairs_with": ["front"]}}}'

    # A camera is installed and fails, and a spare of another model takes over.
    device 127.0.0.1:8080/devices/A1/check-in --json '{"model": "ptz-12", "wall_port": "oak/1"}'
    device 127.0.0.1:8080/devices/A1/check-in --json '{"model": "ptz-12", "wall_port": "oak/1", "faulty": true}'
    device 127.0.0.1:8080/devices/B2/check-in --json '{"model": "bar-4", "wall_port": "oak/1"}'
    tech 127.0.0.1:8080/reviews/settings

The first camera gets `{"zoom":137,"white_balance":"5600K"}` and the spare gets `{"zoom":14}`, and the
white balance is up for review.

## Models and plans
A room's settings are numbers, with up to three decimal places, or the names of options. A model has
a control for each setting that it takes. A `range` spreads `min` to `max` evenly over the device's
whole numbers from `device_min` to `device_max`, and `options` gives the device's word for each option.

A position's `neighbors` are the positions that it's cabled to, and `pairs_with` are its companions.
Either end may list a link. Positions in a chain share a `wall_port`, and a port is in only one room.

## Checking in
A device sends `POST /devices/:serial/check-in` every 20 seconds, with its `model` and `wall_port`. It
may add `neighbors` (the serials attached to it), `faulty`, and `applied` (the revision that it runs).

An occupant gets a `configuration`, with its `room`, `position`, `settings` and `pair_with`, and a
`revision` that changes whenever that does. That's how a companion hears of a swap.

Any other device is compared with the positions of its kind in its wall port's room: first by wall
port, and then by how many of its neighbors are where the plan expects. If just one of its best fits
is vacant, it takes that. A position is vacant if it's empty, or its occupant is faulty or has been
silent for two minutes. Otherwise the device gets `waiting`, with the `positions` and a `reason`:

| Reason | Meaning |
|-|-|
| `ambiguous` | It fits several vacancies equally |
| `occupied` | Its best fits have healthy occupants |
| `settling` | It's too soon to tell whether an occupant has gone |
| `ready` | It will be placed at its next check-in. Only technicians see this |
| `faulty` | It reports a fault itself |
| `no_position`, `unknown_port`, `unknown_model` | The plans or the catalog have nothing for it |

## Technicians' routes
| Route | What it does |
|-|-|
| `GET /models`, and `GET`, `PUT` or `DELETE /models/:name` | The catalog |
| `GET /rooms`, and `GET`, `PUT` or `DELETE /rooms/:room` | The plans |
| `GET /rooms/:room/positions` | Each occupant, its health, what became of each setting, and whether it has applied its configuration (`in_sync`) |
| `GET /devices`, and `GET` or `DELETE /devices/:serial` | Every device that has checked in. Deleting one vacates its position at once |
| `GET /reviews/swaps` | The devices that are waiting, and why |
| `PUT /rooms/:room/positions/:position/device` | Places `{"serial": …}`. To displace a healthy occupant, add its serial as `"replaces"` |
| `GET /reviews/settings` | The settings that couldn't carry over, by position |
| `POST /rooms/:room/positions/:position/accept` | Accepts those losses, given the review's `{"id": …}` |

A list has `items`. Apart from a room's positions, it takes `?limit=` (up to 200) and `?from=`, which
is the previous page's `next`. An error is `{"error": CODE, "message": …}`. `GET /healthz` is public.

## What's proved, and what's tested
Proved:
- No request takes a position from a healthy occupant, unless it's a technician's, or the occupant
  itself reports another wall port. Which such moves give up the position is only tested.
- Only a technician's request changes a plan or a model, so no check-in alters the intended settings.
- Given how well a device fits each position, it's only matched to a vacancy that it fits better than
  every other vacancy, and it is matched to an empty position that it fits better than all the rest.
  Working out the fits, and when it takes over from a faulty or silent occupant, are only tested.
- Translating intended settings for a model gives only values that the model takes: the nearest step
  to a number, or its word for an option. The losses are exactly the settings that the model doesn't
  offer. That the right position's settings and the right model are used is only tested.
- A position's list of companions has the present occupant of each position that it's paired with, and
  no other device.

Checked on every change: a position holds one device and a device one position, a wall port is in one
room, and an occupant is of its position's kind and plugged in in its room.

Only tested: who may call each route, reviews and their acceptance, the replies' JSON, outages,
simultaneous requests, and crashes and disk faults during a swap.
