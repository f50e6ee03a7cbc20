# Notes

## Rules that must always hold
1. A conveyor's count is the pieces that entered it minus those that left, whichever members of a
   bank moved them. No piece is counted twice, even if its report is sent twice. A hand count with
   true readings leaves the right count, however late or often it's sent, until one of its counters
   is `RESET` or pieces are moved by hand.
2. A station that joins two supplies is starved as soon as either runs out.
3. If a stop will halt or slow my station, I'm warned as soon as that's within my limit, with the
   minutes left and the stop responsible. So I never hear `CLEAR` for a running station that has a
   halt or a slowdown within my limit. Only the station's `WARN` can take the place of its `SLOW`, and
   while I'm getting that I keep it, even beyond my limit.
4. I hear only about my own stations. Neither an unknown name in my `WATCH` nor another connection's
   limit changes what I hear about them.
5. If I heard `WARN` or `SLOW`, I hear when it no longer applies, whether a report or an edit to the
   plant's file ended it, and even if I was away then. While the stop in my connection's last notice
   still threatens the station, only my own narrower limit brings `CLEAR`.
6. A report that the broker confirmed isn't lost in a crash or a power cut, and only `RESTART` ends a
   confirmed stop.
7. A stop is never refused for its reason, and no subscriber is sent a control code.
8. No `WARN` blames a bank that has a running member.

## Other rules

### Counts
- A station never takes two pieces from one conveyor for a piece that it makes, or puts two on one.
  A pair of doors counts as one piece.
- A `RECOUNT` with several mistakes gets the error for the first of these: a missing, extra or
  malformed argument, an unknown conveyor, an unknown station, the wrong stations or too many pieces,
  and a reading that's ahead. Readings are extra if there are more than the conveyor's ends have
  stations, which in a plant without banks is two, even for an unknown conveyor. Two or more readings
  that leave out a bank's member are the wrong stations, so naming the bank in place of its members
  gets `ERR no_station`.

### Forecasts and blame
- A forecast has every running station work as fast as its cycle time and its conveyors allow, and
  leaves out the time that a piece spends riding a conveyor.
- The rules for a warning cover both `WARN` and `SLOW`. For `SLOW`, the pieces that a station has left
  are those that it can gain on the slow bank, and they take as long as gaining them at its own pace.
- A station has at most one `WARN`, about the stop that will halt it first, and one `SLOW`. When a
  warning's stop ends, one about the next takes its place.
- Whether a station is slowed before it halts goes by the forecasts' full times, and not by what's left
  of its countdowns. In a tie it isn't. A `SLOW` that a halt would come before ends, and starts afresh
  if it comes back.
- If two stops would halt a station after the same number of pieces, the older one is blamed. If a stop
  would leave two of its conveyors empty or full at once, the order of the plant's file decides which
  is named.
- An older stop also keeps the blame while its countdown is the shorter one, even if the counts point
  to a newer stop. That ends as soon as a count or an edit to the plant's file changes how many
  pieces the older stop leaves the station, or its conveyor would no longer run out.
- A second `STOP` only changes the reason.
- A bank's cycle is rounded up if it's exactly halfway between two milliseconds.

### Countdowns
- A warning counts down by the clock. It starts again when counts or an edit to the plant's file
  change the time, the stop or the conveyor of the station's forecast, when the stop that it blames
  ends, or when a stopped member of the bank that it blames restarts. A `WARN` and a `SLOW` each have
  their own countdown.
- A `RECOUNT` that agrees with the count doesn't start a countdown again, so a station that has stood
  idle without a `STOP` stays at 0 minutes until its next piece.
- Where a slower station sets the time, counts may change only how many pieces a station has left.
  Its warning is then put off just as far as it takes to make them at its own pace.
- A bank's running members share one countdown. One that restarts, or is moved into the bank, joins
  the countdown that's under way. Renaming a bank starts no countdown again.
- A `SLOW` that passes to another bank on a member's `STOP` keeps its minutes, which are early until a
  count changes them.
- A slowdown that's over 24 hours off has no countdown, so the clock alone never brings its `SLOW`.

### Edits to the plant's file
- A warning is forgotten if its conveyor or stop no longer connects to its station.
- While a stopped station is out of the file, it can't be restarted. When it returns, the stop has its
  reason and its age among the stops. Its warnings are worked out afresh from the counts, and replace
  another stop's countdown wherever the counts blame the returning one.

### Connections
- In a reason, each run of spaces, tabs, carriage returns and form feeds is shown as one space, or
  dropped at either end. NULs that follow the station's name with no space are part of the name.
- Commands and names are case-sensitive.
- A `WATCH`'s unknown names are never cut short. Two that differ only in unsafe characters are both
  listed, though they look alike.
- Any limit is narrower than none. A warning that's still within a narrower limit goes on as one that
  I've heard.
- A subscriber that reads slowly skips to the latest notices, and may miss a warning that has ended.
  If it misses a station's restart and new stop, its limit still applies afresh.
- A new connection has a minute to send a valid request, and after that may be quiet for ever. A
  `WATCH` counts as one if any of its names is a station's.
- A client is dropped if it pauses for a minute in the middle of a line, or reads nothing for a
  minute while its lines are backed up.
