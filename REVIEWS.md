# Reviews

## 2027-01-08, of 2c7b56d
One bug. It and each case for the owner were seen on the built server.

### Bug: a waiting spare that's moved along a chain gets the wrong position, and no review says so
**Input.** The microphone model `basic` has `gain` from -20 to 20, over 0 to 4. A room has this plan:

    {"positions": {
      "near": {"kind": "microphone", "wall_port": "b", "settings": {"gain": -20}},
      "mid":  {"kind": "microphone", "wall_port": "b", "neighbors": ["near", "far"]},
      "far":  {"kind": "microphone", "wall_port": "b", "settings": {"gain": 20}}}}

N, M and F hold `near`, `mid` and `far`. All devices are `basic`. Every 20 s, each one that's plugged in checks in
on `b` with its true neighbors, in the chain's order.

| Time | The chain | What happens |
|-|-|-|
| 0 s | N, M, F, S | N begins to report a fault. The spare S is plugged in at the free end, and is told `occupied` |
| 40 s | N, M, S | F is unplugged, and S gets its cable. S now reports `["M"]` in place of `["F"]` |
| 80 s | T, M, S | N is unplugged, and the spare T gets its cable |

**The right answer.** S fits `near` and `far` equally, with one's occupant faulty and the other's gone. SPEC.md says
that such a device waits for a technician. So S should be `settling`, and then `ambiguous`. It does get those
answers if it's first plugged in at 40 s.

**What the program did.** At 40 s, S took `near` and was sent `{"gain": 0}`, which is -20 dB where +20 is intended.
At 200 s, T took `far` and was sent `{"gain": 4}`. They stayed crossed, and neither review list had either of them.
With a panel cabled to `near`, S still took `near`, and T was left waiting as `occupied`.

NOTES.md's "since the spare's run of check-ins began" permits this, but it's the harm that that rule is there to
stop. README.md's limit on moves along a chain is about occupants, and S held no position.

### For the owner to decide
1. **Should a spare take a position in a chain that it isn't plugged in at?** With the chain N, M, F, S and N healthy,
   M reports a fault. S, still at the end, takes `mid` and its settings. M's real replacement is then `occupied`.
2. **Should a save from an out-of-date copy of a plan be refused?** Two technicians read a plan. One adds a tolerance,
   which opens a review. The other saves a change to another position, and gets 200. The tolerance and its review
   are gone, with no warning. `If-Match` is ignored.
3. **Should a like-for-like spare inherit a number that's beyond its tolerance?** This is NOTES.md's open question.
   Give the ticket's `left` the tolerance `{"gain": 1}`, accept A's review, and swap in B. The same three losses come
   back for review, which is what the ticket complains of.
4. **Should a corrected range reopen a number that has a tolerance?** A gain of 21 is accepted as `out_of_range`,
   1 dB off, and later gets a tolerance of 2. The model's range is corrected to -60 to -20. The same value is now
   41 dB off, and no review is open. The ticket asks for this, but doesn't mention tolerances.
5. **Need `GET /reviews/settings` work at the very limits?** With 100,000 occupants of the largest model, it took
   21 s on an idle server. While devices checked in, five of six requests got 504 after 30 s. With a model of
   30 controls it took about 1 s, so a real campus is unlikely to meet this.

README.md's three limits, which the owner has settled, still hold. Made-up fault reports unseat a device, a second
device with the same serial and model empties the first's position, and occupants exchanged in a chain aren't listed.

### Tried, with nothing wrong
- 113,200 random steps against a separately written model, with exact fractions: check-ins, placements, deletions,
  plans, ranges, tolerances, stand-ins and acceptances. They had 1,929 inherited acceptances and 1,196 restarts by
  SIGKILL, but no silence or neighbors.
- In real time: a silent occupant replaced, a spare with a gap in its check-ins, a dead wall port, two and three of a
  chain's devices replaced together, and forgetting silent devices.
- Data from the builds before inheritance and before stand-ins, followed by a swap and a restart.
- 64 spares racing for one accepted position, repeats with an `idempotency-key`, and callers with no token, a wrong
  one or the other role's.
- 42 odd names for rooms, models, positions and serials, paged one at a time. Odd numbers, nulls, and repeated or
  misspelled fields.
- Each data file cut short, the folder reached by a link, and a second server on the same data.
- 100,000 occupants of an ordinary model, with about 4,900 check-ins a second, while reviews were listed.

## 2027-01-08, second review, of 387400a
One small bug. It and each case for the owner were seen on the built server. The code hasn't changed since the review
above, so that one's bug is still open, and matters more. `basic` is the model given there.

### Bug: a position named U+FFFD is saved, and can't be reached
**Input.** The name is that one character, which is what a bad import may make of a one-letter name such as `Ä`.

    PUT /rooms/oak  {"positions": {"\ufffd": {"kind": "microphone", "wall_port": "p", "settings": {"pattern": "cardioid"}}}}
    POST /devices/A/check-in  {"model": "basic", "wall_port": "p"}
    POST /rooms/oak/positions/%EF%BF%BD/accept  {"id": the id of A's review}
    PUT /rooms/oak/positions/%EF%BF%BD/device  {"serial": "A"}

**The right answer.** Either the plan gets 400 `bad_name`, or the last two get 204 and 200. README.md says that "a
position is saved exactly if it can be reached by its path", which the owner asked for in the ticket of 8d0e7f5.

**What the program did.** The plan got 201, and A took the position. The last two got 404 `not_found`, so the review
stays open and nobody can be placed there until the position is renamed. Longer names with that character work.

### For the owner to decide
1. **Should a neighbor's bad serial cost a healthy occupant its position?** A checks in every 20 s, and begins to report
   the neighbor `AB/123`. Serials can't have a slash, so each check-in gets 400, and A counts as silent. After two
   minutes, a spare on the room's spare port took its position. A was `occupied` once it dropped that neighbor.
2. **Should the spare on a position's own wall port come before one that's standing by?** X has long been on the spare
   port. The occupant is unplugged, and S gets its cable. Two minutes after the occupant's last check-in, S checked in
   first but was still `settling`. X then took the position, and S stayed `occupied`. X was on no review list.
3. **Should a confirmation count when its device is replaced?** A is confirmed in `left` on `right`'s wall port, and B in
   `right` on `left`'s. Both report faults, and spares get their cables. Each spare took the other position, with a gain
   40 dB from its predecessor's, and neither was listed for review.
4. **Should a device that a technician has just displaced take another position by itself?** A holds `left` from the
   spare port, and `right` is empty. A technician places S in `left`, replacing A. At its next check-in, A took `right`.
5. **Should an occupant on a spare port keep its place in a chain?** In the chain of the first bug above, N is faulty.
   F is moved to the spare port to be tested, and a new spare S gets its cable. S took `near` once F had checked in,
   though M was reporting both N and S as its neighbors. S was on no review list.
6. **Should an occupant that begins to report another model's name be shown to a technician?** New firmware could do
   that. It got 409 `serial_taken` at every check-in, even once it counted as silent, and was on no review list.

### Tried, with nothing wrong
- A campus of 900 rooms in real time for ten minutes, against where each device was really plugged in. It had chains
  and trees of mixed kinds, faults, deaths, several swaps at once, power cuts, lost check-ins, neighbors found late, and
  two outages by SIGKILL. Only new spares were plugged in, each at an old device's cables. All 1,241 automatic
  placements were right, and so were the final pairings and the waiting devices in `GET /reviews/swaps`.
- A journal that couldn't grow, at 11 points in a run of swaps. Each gave 507, and no swap or acceptance was lost.
- Full memory. The occupant's check-ins went on, and `DELETE /silent-devices` made room for a spare.
- 99,600 devices with about 8,000 check-ins a second, while devices were listed and models changed or deleted. Then three
  `DELETE /silent-devices` at once while 1,200 silent devices came back, and a restart.
- Each character up to U+FFFF as a position's name, and 6,000 odd names as a position, serial, neighbor and setting.
- 7,500 damaged cursors, cursors from another list, and options that look like numbers, such as `"1080"` and `"1e3"`.

Not tried: a clock that's set back or forward, and backups.
