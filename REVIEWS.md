# Reviews

## 2027-01-08, at 7c59f1d

Tried on the built program:
- 160,000 random reports and restarts on plants with banks, loops and uneven cycles, with kills and
  edits to the file, against a new model in exact fractions. No count was wrong, and no warning was
  missing, late or of the wrong kind by README.md's forecast.
- Limits and countdowns by the real clock, odd reasons and arguments, the longest line, a line cut
  short, repeated reports from six connections at once, and bad plant files.
- Data that's damaged, linked, in use or removed, and writes that fail. Exit codes 3 and 4 are right.
- Six plants of 1,000 stations, with up to 300 slow banks or every station stopped. A report took
  under 40 ms. Setting the machine's clock wasn't tried.

### Bugs

**1. With a limit, a far-off halt hides a slowdown that's close, and the pager is told `CLEAR`.**
On examples/foam.json, with new data and without the `OK`s:

    > WITHIN 7
    > WATCH shell
    CLEAR shell
    > STOP foam-a gun
    > STOP foam-b mold
    SLOW shell blocked 6 shells foam-b mold
    > STOP doors jam
    CLEAR shell

- *Right answer:* no `CLEAR`, and the pager stays warned. Both fixtures are still stopped, and `shells`
  will still be full in 6 minutes. README.md says that `CLEAR` means "No stop elsewhere threatens the
  station within this connection's limit", and "nothing is that close". Rule 10 of NOTES.md promises
  every warning that's within the limit.
- *What it did:* one more stop brought the all-clear. With shell and foam-c then reporting each piece
  by the real clock, `shells` was full after 6 minutes, and the pager had heard nothing more. Without
  the jam, it counted down to `SLOW shell blocked 0`.
- If `STOP doors jam` comes first, the pager hears nothing at all, even after `RECOUNT shells 10`.
  `RESTART doors` then brings `SLOW shell blocked 0 shells foam-b mold`.
- README.md does say that a station that will halt hears `WARN` instead of `SLOW`, but this pager
  hears neither, since that `WARN` is 51 minutes off. Nor is this NOTES.md's open question, where the
  trouble itself moves further off. Here it's as close as it was.

**2. A `RECOUNT` with two mistakes gets the wrong error.** This is minor, and nothing is changed. On
examples/fridges.json, `RECOUNT nope 1 doors x join 0` should get `ERR args`, since NOTES.md puts a
malformed argument before an unknown conveyor. It got `ERR no_conveyor`.

### For the owner to decide

Each of these looks deliberate, but could hurt a worker.

1. **A slowed station's pager can flip with every piece.** This bears on NOTES.md's open question. On
   examples/foam.json, send `WITHIN 5`, `WATCH join`, `STOP foam-a gun` and `RECOUNT cabinets 0`, which
   brings `SLOW join starved 0`. Then each fixture's piece brings `CLEAR join`, and each of the join's
   brings the `SLOW` again, for as long as the fixture is stopped. One cabinet is worth 6 minutes
   there, so this is how that line normally runs, and not a rare warning at the edge of a limit.
2. **One removed station silences a pager's others.** On examples/fridges.json, a pager sends
   `WATCH join pack` and is warned of `STOP doors jam`. Restart the broker without pack. The same
   `WATCH` gets only `ERR no_station`, which doesn't say which name. So the pager watches neither, and
   never hears that the warnings ended (rule 5), unless it tries each name alone.
3. **A count that's out of range gives a late warning, and nobody is told that it's in doubt.** On
   examples/fridges.json, `COUNT pack 8` and `STOP doors` promise pack 4 minutes where 1 is left, until
   join reports. `COUNT doors 48000`, from a counter that was never `RESET`, gets `OK` and promises the
   join 20 minutes where it has 4.
4. **A hand count that's resent after a `RESET` is accepted.** `RECOUNT door-belt 9 doors 0 join 0`,
   `RESET doors 500` and the same `RECOUNT` leave 509 pieces on a conveyor that holds 20.
5. **Data that's cut short from outside, as by a bad copy, is taken for a crash.** With its journal cut
   in half, the broker started without a confirmed stop and 37 of 50 counts, and only logged that it
   had dropped an incomplete line. That's the store's way. Damage in the middle exits with 4.
