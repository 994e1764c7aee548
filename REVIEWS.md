# Reviews

## 2027-01-08, of 2c7b56d
One bug. It and each case for the owner were seen on the built server.

### Bug: a waiting spare that's moved along a chain gets the wrong position, and no review says so
**Input.** The microphone model `basic` has `gain` from -20 to 20, over 0 to 4. A room has this plan:

    {"positions": {
      "near": {"kind": "microphone", "wall_port": "b", "settings": {"gain": -20}},
      "mid":  {"kind": "microphone", "wall_port": "b", "neighbors": ["near", "far"]},
      "far":  {"kind": "microphone", "wall_port": "b", "settings": {"gain": 20}}}}

N, M and F hold `near`, `mid` and `far`. All devices are `basic`. Every 20 s, each one that's plugged in checks in
on `b` with its true neighbors, in the chain's order.

| Time | The chain | What happens |
|-|-|-|
| 0 s | N, M, F, S | N begins to report a fault. The spare S is plugged in at the free end, and is told `occupied` |
| 40 s | N, M, S | F is unplugged, and S gets its cable. S now reports `["M"]` in place of `["F"]` |
| 80 s | T, M, S | N is unplugged, and the spare T gets its cable |

**The right answer.** S fits `near` and `far` equally, with one's occupant faulty and the other's gone. SPEC.md says
that such a device waits for a technician. So S should be `settling`, and then `ambiguous`. It does get those
answers if it's first plugged in at 40 s.

**What the program did.** At 40 s, S took `near` and was sent `{"gain": 0}`, which is -20 dB where +20 is intended.
At 200 s, T took `far` and was sent `{"gain": 4}`. They stayed crossed, and neither review list had either of them.
With a panel cabled to `near`, S still took `near`, and T was left waiting as `occupied`.

NOTES.md's "since the spare's run of check-ins began" permits this, but it's the harm that that rule is there to
stop. README.md's limit on moves along a chain is about occupants, and S held no position.

### For the owner to decide
1. **Should a spare take a position in a chain that it isn't plugged in at?** With the chain N, M, F, S and N healthy,
   M reports a fault. S, still at the end, takes `mid` and its settings. M's real replacement is then `occupied`.
2. **Should a save from an out-of-date copy of a plan be refused?** Two technicians read a plan. One adds a tolerance,
   which opens a review. The other saves a change to another position, and gets 200. The tolerance and its review
   are gone, with no warning. `If-Match` is ignored.
3. **Should a like-for-like spare inherit a number that's beyond its tolerance?** This is NOTES.md's open question.
   Give the ticket's `left` the tolerance `{"gain": 1}`, accept A's review, and swap in B. The same three losses come
   back for review, which is what the ticket complains of.
4. **Should a corrected range reopen a number that has a tolerance?** A gain of 21 is accepted as `out_of_range`,
   1 dB off, and later gets a tolerance of 2. The model's range is corrected to -60 to -20. The same value is now
   41 dB off, and no review is open. The ticket asks for this, but doesn't mention tolerances.
5. **Need `GET /reviews/settings` work at the very limits?** With 100,000 occupants of the largest model, it took
   21 s on an idle server. While devices checked in, five of six requests got 504 after 30 s. With a model of
   30 controls it took about 1 s, so a real campus is unlikely to meet this.

README.md's three limits, which the owner has settled, still hold. Made-up fault reports unseat a device, a second
device with the same serial and model empties the first's position, and occupants exchanged in a chain aren't listed.

### Tried, with nothing wrong
- 113,200 random steps against a separately written model, with exact fractions: check-ins, placements, deletions,
  plans, ranges, tolerances, stand-ins and acceptances. They had 1,929 inherited acceptances and 1,196 restarts by
  SIGKILL, but no silence or neighbors.
- In real time: a silent occupant replaced, a spare with a gap in its check-ins, a dead wall port, two and three of a
  chain's devices replaced together, and forgetting silent devices.
- Data from the builds before inheritance and before stand-ins, followed by a swap and a restart.
- 64 spares racing for one accepted position, repeats with an `idempotency-key`, and callers with no token, a wrong
  one or the other role's.
- 42 odd names for rooms, models, positions and serials, paged one at a time. Odd numbers, nulls, and repeated or
  misspelled fields.
- Each data file cut short, the folder reached by a link, and a second server on the same data.
- 100,000 occupants of an ordinary model, with about 4,900 check-ins a second, while reviews were listed.
