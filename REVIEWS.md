# Reviews

## 2027-01-08, at 7c59f1d

Tried on the built program:
- 160,000 random reports and restarts on plants with banks, loops and uneven cycles, with kills and
  edits to the file, against a new model in exact fractions. No count was wrong, and no warning was
  missing, late or of the wrong kind by README.md's forecast.
- Limits and countdowns by the real clock, odd reasons and arguments, the longest line, a line cut
  short, repeated reports from six connections at once, and bad plant files.
- Data that's damaged, linked, in use or removed, and writes that fail. Exit codes 3 and 4 are right.
- Six plants of 1,000 stations, with up to 300 slow banks or every station stopped. A report took
  under 40 ms. Setting the machine's clock wasn't tried.

### Bugs

**1. With a limit, a far-off halt hides a slowdown that's close, and the pager is told `CLEAR`.**
On examples/foam.json, with new data and without the `OK`s:

    > WITHIN 7
    > WATCH shell
    CLEAR shell
    > STOP foam-a gun
    > STOP foam-b mold
    SLOW shell blocked 6 shells foam-b mold
    > STOP doors jam
    CLEAR shell

- *Right answer:* no `CLEAR`, and the pager stays warned. Both fixtures are still stopped, and `shells`
  will still be full in 6 minutes. README.md says that `CLEAR` means "No stop elsewhere threatens the
  station within this connection's limit", and "nothing is that close". Rule 10 of NOTES.md promises
  every warning that's within the limit.
- *What it did:* one more stop brought the all-clear. With shell and foam-c then reporting each piece
  by the real clock, `shells` was full after 6 minutes, and the pager had heard nothing more. Without
  the jam, it counted down to `SLOW shell blocked 0`.
- If `STOP doors jam` comes first, the pager hears nothing at all, even after `RECOUNT shells 10`.
  `RESTART doors` then brings `SLOW shell blocked 0 shells foam-b mold`.
- README.md does say that a station that will halt hears `WARN` instead of `SLOW`, but this pager
  hears neither, since that `WARN` is 51 minutes off. Nor is this NOTES.md's open question, where the
  trouble itself moves further off. Here it's as close as it was.

**2. A `RECOUNT` with two mistakes gets the wrong error.** This is minor, and nothing is changed. On
examples/fridges.json, `RECOUNT nope 1 doors x join 0` should get `ERR args`, since NOTES.md puts a
malformed argument before an unknown conveyor. It got `ERR no_conveyor`.

### For the owner to decide

Each of these looks deliberate, but could hurt a worker.

1. **A slowed station's pager can flip with every piece.** This bears on NOTES.md's open question. On
   examples/foam.json, send `WITHIN 5`, `WATCH join`, `STOP foam-a gun` and `RECOUNT cabinets 0`, which
   brings `SLOW join starved 0`. Then each fixture's piece brings `CLEAR join`, and each of the join's
   brings the `SLOW` again, for as long as the fixture is stopped. One cabinet is worth 6 minutes
   there, so this is how that line normally runs, and not a rare warning at the edge of a limit.
2. **One removed station silences a pager's others.** On examples/fridges.json, a pager sends
   `WATCH join pack` and is warned of `STOP doors jam`. Restart the broker without pack. The same
   `WATCH` gets only `ERR no_station`, which doesn't say which name. So the pager watches neither, and
   never hears that the warnings ended (rule 5), unless it tries each name alone.
3. **A count that's out of range gives a late warning, and nobody is told that it's in doubt.** On
   examples/fridges.json, `COUNT pack 8` and `STOP doors` promise pack 4 minutes where 1 is left, until
   join reports. `COUNT doors 48000`, from a counter that was never `RESET`, gets `OK` and promises the
   join 20 minutes where it has 4.
4. **A hand count that's resent after a `RESET` is accepted.** `RECOUNT door-belt 9 doors 0 join 0`,
   `RESET doors 500` and the same `RECOUNT` leave 509 pieces on a conveyor that holds 20.
5. **Data that's cut short from outside, as by a bad copy, is taken for a crash.** With its journal cut
   in half, the broker started without a confirmed stop and 37 of 50 counts, and only logged that it
   had dropped an incomplete line. That's the store's way. Damage in the middle exits with 4.

## 2027-01-08, a second look, at 7495886

The code is as it was, so the two bugs above are still open. Tried on the built program:
- 150 shifts on random plants, whose stations make whole pieces and report each, with the broker's
  clock stepped along. No `WARN` was late by more than the slowest cycle, every one reached 0, and a
  pager with a limit heard just those within it. Slowdowns on examples/foam.json, the same way.
- Setting the broker's clock back and forward, by an hour and by decades.
- Data from two earlier builds, f5204d3 and 03859a2. Counts and stops are kept, though the first
  one's countdowns start again. That build refuses the newer data, and says why.
- 1,000 stations and 1,000 pagers, each on its own connection, at up to 100 reports a second.
- 30 kills and SIGTERMs while 39 stations were reporting. None of 217,000 confirmed counts was lost.
- Requests sent a byte at a time, half-closed, stalled and quiet connections, a full broker, and
  plants shaped to be slow to forecast.

### Bugs

**1. On a long line with bypasses, warnings come minutes late, depending on the file's order.** The
layout is unusual, but within README.md's limits. It has stations s0 to s999, of 60 seconds each, and
these conveyors, each of capacity 1,000:

- first 998 bypasses, from each station to the next but one, that start with 401,
- and then 999 from each station to the next, that start with 200.

Send `STOP s0`, and let each other station send a `COUNT` once a minute, on its own connection, spread
over the minute. Ten seconds in, send `STOP s500`, while a pager watches s501.

- *Right answer:* the pager hears at once (rules 3 and 10). With the bypasses listed last, the very
  same plant takes 18 ms a report, and the pager hears in 0.03 seconds.
- *What it did:* each report took 1.3 seconds, so they backed up. The `STOP`'s `OK` and the pager's
  `WARN` came after **156 seconds**, and the stations waited up to 162. Nothing was lost or refused.
- It doesn't need those exact numbers. With random loads, of 300 to 500 on the bypasses and 100 to 300
  on the others, a report took 0.12 seconds, which is twice what this line leaves it. A `STOP` sent a
  minute in reached the pager after 94 seconds, against 0.02 in the other order.

### For the owner to decide

Each of these follows a rule in README.md or NOTES.md, but could hurt a worker.

1. **A `SLOW` can be much later than NOTES.md suggests, so a short limit can give no notice of it.**
   NOTES.md says that a forecast can be late "by as long as a station goes between reports". On
   examples/foam.json that's at most 3 minutes. But `STOP foam-a gun` brings `SLOW shell blocked 24`,
   and with every piece reported, `shells` was first full after 14.5. The minutes went from 6 straight
   to 0, so a pager with `WITHIN 5` was still `CLEAR` until the station was held. For a short case, send
   `WITHIN 4`, `WATCH join`, `RECOUNT cabinets 1` and `STOP foam-a gun`. The first warning is the
   `SLOW join starved 0` that `COUNT join 1` brings a minute later. The minutes are those of the even
   flow that you asked for, where one piece is worth 6 of them. Should a `SLOW` allow for whole pieces?
2. **A long cycle does the same to a `WARN`.** An oven of 1,800 seconds has one tray left, and reported
   29 minutes ago. Its supplier stops, and the forecast gives it 30 minutes, where it has 1. With
   `WITHIN 10`, the first that its pager hears is `WARN oven starved 0`.
3. **A forgotten `RESTART` silences that station's pager.** On examples/fridges.json, send
   `STOP join jam`, `COUNT join 2`, `STOP doors jam` and `COUNT join 4`. The join is plainly running,
   and has used its last door, but is `CLEAR` throughout. Nothing tells its worker that the broker
   takes it as stopped.
4. **Renaming a conveyor replaces its count, with nothing logged.** On examples/fridges.json,
   `COUNT join 3` and `STOP doors jam` leave the join 1 minute. Restart with door-belt renamed, and it's
   promised 4, from `starts_with`. After `COUNT join 4`, the old name comes back with 1 piece, where
   there's none. Only a `RECOUNT` mends either.
5. **Setting the clock back withdraws a warning from a pager with a limit.** On examples/foam.json,
   with `WITHIN 10`, a pager has `WARN join starved 9` for `STOP doors jam`. With the clock set back an
   hour, it hears `CLEAR join`, and nothing in the next 15 minutes. A `COUNT join` brings it back.
6. **One wild total can end a station's counting for good.** On examples/fridges.json,
   `COUNT doors 999999999999999996` gets `OK`. Even after `RESET doors 0` and `RECOUNT door-belt 4`,
   `COUNT doors 1` gets `ERR range`. No request lowers the pieces that have entered a conveyor.
7. **The largest plant may not fit the machine's limit on open files,** which README.md doesn't mention.
   With a hard limit of 1,024, the 705th connection gets `ERR full`.
