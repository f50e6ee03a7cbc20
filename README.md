# Assembly line stop notices

A broker that tells each assembly station how soon a stop elsewhere will leave it without parts
(*starved*) or without room for finished ones (*blocked*). Stations report stops, restarts and piece
counts over TCP. Subscribers hear about their own stations, with the minutes left and the stop
responsible. Where several stations share one step, they hear whether a stop will halt them or only
slow them. Reports are saved on disk before they're confirmed.

## Running it

    stet build
    tmp/main --listen 127.0.0.1:7000 --plant examples/fridges.json --data data

Connect with any program that sends lines, such as `nc 127.0.0.1 7000`. Here one connection is both
the subscriber and the stations, and `>` marks what it sends.

    > WATCH join cabinets
    OK
    CLEAR join
    CLEAR cabinets
    > STOP doors foam gun jammed
    OK
    WARN join starved 4 door-belt doors foam gun jammed
    WARN cabinets blocked 14 cabinet-belt doors foam gun jammed
    > COUNT join 1
    OK
    WARN join starved 3 door-belt doors foam gun jammed
    > CONVEYOR door-belt
    OK 3 4 1
    > RESTART doors
    OK
    CLEAR join
    CLEAR cabinets

There's no sign-in, so listen only on a network whose machines may all report for any station.

## The plant's file

[examples/fridges.json](examples/fridges.json) shows the format. A plant can have 1,000 stations and
2,000 conveyors, and its lines can join, split and loop. Restart the broker after you edit the file.

- A **station** has a `name` and `cycle_seconds`, from 0.001 to 86400. For each piece that it makes,
  it takes one from every conveyor that feeds it, and puts one on every conveyor that it feeds.
- A **bank**, under `banks`, has a `name` that no station or other bank has, and 2 to 16 `stations`
  that work side by side. A station can be in only one. See [Banks](#banks).
- A **conveyor** has a `name`, the stations or banks that it runs `from` and `to`, and a `capacity` of
  up to a million. It can't name a bank's member. `starts_with` (0 by default) is its count when the
  broker first hears of it.
- A name is 1 to 64 ASCII letters, digits, `-` or `_`.

Counts and stops are kept by name. A stopped station that's taken out of the file warns nobody, and
when it's put back it's still stopped, until `RESTART`. A station also keeps its counter and its stop
when it's moved into or out of a bank.

### Banks

[examples/foam.json](examples/foam.json) has a bank of three foaming fixtures, and each cabinet goes
through just one. Each member has its own cycle, counter and stop. Its pieces come off every conveyor
into the bank, and go onto every one out. Requests name the members, and never the bank.

A forecast treats a bank as one station, whose notice goes to each running member. Their rates add
up, so cycles of 120 and 180 seconds make 72, to the nearest millisecond and at least one.

| Stopped members | The other stations on its line |
|-|-|
| All | hear `WARN`. |
| Some, and its cycle is now longer than the line's slowest with nothing stopped | hear `SLOW` if they're faster than the bank, and it will hold them to its pace within 24 hours. |
| Some, and it still keeps up | hear nothing of it. |

A line is all that conveyors tie together. A notice that blames a bank names its newest stop. Of two
slow banks, the one that holds the station first is blamed, or in a tie the slower, then the older. A
station that will halt hears `WARN` instead, with minutes that allow for the banks' present cycles. If
by the counts it will be slowed first, it still has its `SLOW`, whose countdown goes on through the
halting stop and its restart. That's sent to a connection whose limit holds back the `WARN`.

On the largest plant with ten slow banks, a report takes about 25 ms, including the write to disk, or
45 ms if the line has a halt too. test/slow_banks.stet measures that, with reports that change the
countdown of nearly every station. A line of 1,000 stations with bypasses takes 20 to 35 ms, in any
order of the plant's file (test/bypasses.stet).

## The protocol

A request is a line of up to 4,096 bytes, and gets one reply, which begins with `OK` or `ERR`. If the
reply to your last request was lost, it's safe to send that request again. The exception is the
short form of `RECOUNT`, which would cancel any pieces that moved in between.

| Request | Meaning |
|-|-|
| `STOP station [reason]` | The station has stopped. Any reason that fits on the line is accepted. Subscribers see U+FFFD for each character that's unreadable or unsafe to print, and then only the whole characters that fit in 200 bytes. |
| `RESTART station` | It's running again. |
| `COUNT station total` | Its piece counter has reached `total`. Counters start at 0. |
| `RESET station total` | Its counter was set to `total`, and no pieces moved. Send this first if a counter doesn't start at 0. |
| `RECOUNT conveyor pieces station total station total…` | Someone counted the conveyor by hand, when the counters of the stations at its two ends read these totals. Name each once, in any order, with every member of a bank. See [Hand counts](#hand-counts). |
| `RECOUNT conveyor pieces` | The same, with those stations' last reported totals as the readings. |
| `WATCH station…` | Send me notices about these stations, until this connection ends. Those that the plant has are watched even if other names are unknown. |
| `WITHIN minutes` | Send this connection a warning only once it has at most this many minutes left, from 0 to 1440. See [Hearing only what's close](#hearing-only-whats-close). |
| `WITHIN all` | Remove that limit. |
| `STATION station` | The reply is `OK running total` or `OK stopped total`. |
| `CONVEYOR conveyor` | The reply is `OK count entered left`. |
| `PING` | The reply is `OK`. |

Notices come between the replies. Each one **replaces the last notice about that station.** `WATCH`
always sends one for each station, so a subscriber that reconnects learns what ended while it was away.

| Notice | Meaning |
|-|-|
| `WARN station starved minutes conveyor stop [reason]` | The stop at the station `stop` will leave `conveyor` empty. |
| `WARN station blocked minutes conveyor stop [reason]` | It will leave `conveyor` full. |
| `SLOW station starved minutes conveyor stop [reason]` | `conveyor` will be empty, and hold the station to the pace of the bank where `stop` is stopped. |
| `SLOW station blocked minutes conveyor stop [reason]` | The same, with `conveyor` full. |
| `CLEAR station` | No stop elsewhere threatens the station within this connection's limit, or it's stopped itself. |

Minutes are rounded up, so 0 means now. A warning, whether `WARN` or `SLOW`, is sent again whenever it
changes, as it does each minute until it reaches 0.

| Error | Meaning |
|-|-|
| `ERR args` | An argument is missing, left over, malformed or out of range, or a `RECOUNT`'s readings don't name each station at the conveyor's two ends once. |
| `ERR no_station`, `ERR no_conveyor` | The plant has none of that name. |
| `ERR no_station name…` | These names in a `WATCH` are unknown, and get no notice. Each is listed once, in the order sent, with U+FFFD as in a reason. Its other stations are watched. |
| `ERR backwards` | The total is lower than the station's last one. If its counter was set back, send `RESET`. |
| `ERR ahead` | A `RECOUNT`'s reading is above that station's last total. Nothing has changed, so send it again once the station has reported. |
| `ERR range` | More than 10^18 pieces would have entered or left a conveyor. |
| `ERR down` | The report may not have been saved. The connection closes, so reconnect and send it again. |
| `ERR unknown`, `ERR too_long`, `ERR full` | The line isn't a command or is too long, or the broker has too many clients. The connection closes. |

### Hearing only what's close

`WITHIN` keeps a short jam far down the line from paging a worker. A `WARN` or `SLOW` of more minutes
than the limit is held back at first. It's sent as soon as the clock, a report or a new limit brings it within
the limit, and then counts down as usual. One that begins and ends beyond the limit sends nothing.

    > WITHIN 5
    OK
    > WATCH join cabinets
    OK
    CLEAR join
    CLEAR cabinets
    > STOP doors jam
    OK
    WARN join starved 4 door-belt doors jam
    > RESTART doors
    OK
    CLEAR join

The limit covers every station that the connection watches, before or after, and a later `WITHIN`
replaces it at once. A new connection has none, so send it again, before `WATCH`, when you reconnect.

**A warning that you've heard keeps coming.** While the stop named in your last notice about a station
goes on, you get that station's warning even beyond your limit, and whichever stop it now blames. The
limit applies afresh when that stop is restarted, after a narrower `WITHIN`, and on a new connection.

A station can have both a `WARN` and a `SLOW`. You hear the first of these that it has:

1. A `WARN` within your limit.
2. While the stop in your last notice goes on, a warning of that notice's kind, or else of the other.
3. A `SLOW` within your limit.

**With a limit, `CLEAR` means that nothing is that close, and a stop may still go on.** You hear it
when the limit is applied afresh to a warning that's beyond it, or when you `WATCH` a station whose
warning is held back.

### Hand counts

While the line runs, use the long form of `RECOUNT`, and read the counters at both ends as you count:

    RECOUNT door-belt 9 doors 5 join 0

The count becomes 9, plus what `doors` has reported beyond 5, minus what `join` has reported beyond 0.
For a bank, that's summed over its members. The difference from the old count is recorded as pieces
that entered or left. So it can be sent late, or more than once.

**Readings are good only until one of the counters is `RESET`, or pieces are put on or taken off the
conveyor by hand.** The broker doesn't check for that, so count again instead of sending old ones.

The short form is right only if the stations at both ends have reported every piece, and none has
moved since the count.

## What's proved

After each report, the broker makes a *forecast* of how many pieces each station has left and how long
they'll take. From that it saves at most two *warnings* for the station, of a halt and of a slowdown,
which count down by the clock. A subscriber's notices are picked from those warnings.

The proofs cover that work, and not the reading of requests or the sending of lines, except where a
point says so. They assume that the code finishes without failing a run-time check, and that the store
keeps what it's given.

- **Counts.** A conveyor's count is the pieces that entered minus those that left. A `COUNT` adds
  exactly its new pieces to the conveyors before and after its station or bank, and to no others. A
  repeated one adds none. `STOP`, `RESTART` and `RESET` move no pieces.
- **Hand counts.** A `RECOUNT` leaves the count that [Hand counts](#hand-counts) describes, and changes
  no counter or other conveyor. Looking up the last totals of the stations at its ends is only tested.
- **Refusals.** A `STOP` that names a station and fits on a line is never refused for its reason. Once
  a `COUNT` or a `RECOUNT` has been read, it's refused only for a lower total, a reading that's ahead,
  or more than 10^18 pieces. Any report can still get `ERR down`.
- **Only `RESTART` ends a stop.** Until then the stop keeps its age, and only its station's next `STOP`
  changes its reason.
- **Starting up.** Whatever the plant's file says, no saved counter, count or stop is lost or changed.
- **Pieces left before a halt.** A forecast never has a station use more parts than any one of its
  supplies can give, or make more than there's room for. So a station that joins doors to cabinets
  lasts no longer than either. The conveyor that it names ends up exactly empty or full. This takes a
  count below zero as empty, one over capacity as full, and a bank as one station.
- **Time left before a halt.** A forecast allows each of those pieces at least the station's own cycle,
  and at most the slowest cycle in the plant. Where those differ, or for a bank, the exact time is only
  tested.
- **Who is warned of a halt.** When a station outside a bank stops, or a whole bank does, every running
  station on its line has a `WARN`. Next to the stop, it's due no later than the parts or the room
  between them would last at the plant's slowest cycle. A stopped station has no warning.
- **Blame.** A warning blames only a station that's still stopped and is in the plant's file. No `WARN`
  blames a bank that has a running member, and every `SLOW` blames one that has.
- **Countdowns.** A warning is never due later than its forecast says, and its minutes are rounded up.
  - A count that changes the forecast's time, stop or conveyor starts the countdown again. One that
    changes only the pieces left allows time to make them, though how much is only tested.
  - A `STOP` or a `RESTART` puts a warning off only if the stop that it blames ends, or another member
    of the blamed bank restarts. That holds for a station's `WARN` and its `SLOW` separately. That a
    `SLOW` is kept at all through a halting stop and its restart is only tested.
- **Notices.** A subscriber's notices cover each watched station whose notice has changed or that it
  has just asked to watch, and no others. Each gives a saved warning's kind, minutes, conveyor, stop
  and reason, picked in the order under [Hearing only what's close](#hearing-only-whats-close).
- **No false all-clear.** A subscriber isn't left with `CLEAR` while either of the station's saved
  warnings is within its limit. Nor is it while the station has any warning and the stop in its last
  notice goes on, unless it has narrowed its limit since. Finding the slowdowns to save is only tested.
- **Limits.** Otherwise a warning beyond a subscriber's limit isn't sent. The time set for waking the
  subscriber is never after the clock brings a warning within the limit. Only `WITHIN` changes the
  limit, and it changes nothing that's saved.
- **Unknown names.** A `WATCH` that fits on a line is read as naming each of its stations, whatever else
  it names, and carrying it out makes a notice due for each. The list in its reply is only tested.
- **Confirming.** A report gets `OK` only after the store has accepted a change. That this change is
  the report that was sent is only tested.

## What's only tested

- The exact time where cycles differ, which of several stops gets the blame, and that a stop warns
  nobody on a separate line. These are compared with a model that runs small random plants a tick at
  a time (src/model.tests).
- A bank's exact cycle, which banks are slow, and who hears `SLOW`, with what minutes, conveyor and
  blame. Slowdowns are compared with a model that runs the even flow (src/model.tests).
- That a station that will be slowed before it halts has both warnings, so that no pager hears `CLEAR`
  with either within its limit. This is compared with running the plant's stops and slow banks together.
- That a bank's members share one countdown, and that a notice names a bank's newest stop and ends
  when it should, as stations stop, restart and move between banks.
- That a forecast is given just the saved counts, and is saved with the right names, time and pieces
  left, beyond the limits above. Random shifts on random plants compare every notice and count with a
  model of the broker (src/shifts.tests). One plant's shifts also run through the server, with crashes.
- That a hand count with true readings agrees with the pieces that are really on the conveyor, however
  late or often it's sent.
- That with several stops, a warning ends when a refill or an edit to the plant's file rules it out.
  On random plants, each warning is checked against what its own stop would do.
- That when a stopped station returns to the plant's file, its warnings start afresh.
- Reading the plant's file and the requests, how a reason is cleaned and cut, the wording of replies
  and notices, waking and writing to subscribers, and a connection's time limits.
- That `WATCH` subscribes a connection to no station that it doesn't name, and which error a request
  with several mistakes gets.
- That a limit applies afresh to a station's next stop, even if the subscriber missed the restart.
- That a slowdown that an earlier build saved keeps its countdown.
- That a forecast's work doesn't depend much on the order of the plant's file.
- That each connection has a `WITHIN` limit of its own, which changes nothing that another hears, and
  that a new one has none. The random shifts also have subscribers with limits.
- That confirmed reports survive crashes, power cuts and disk faults, that a countdown carries on
  when the broker starts again, and that clients can act at once.
- That a broker that can't listen exits with 1, and that a full one says `ERR full`.
- The largest plant, with 200 subscribers, a limit over all of its stations, ten slow banks or bypasses,
  on the built program.

Indexes, overflow, that each conveyor has a tally, that a slowdown isn't forecast sooner than the
station's own pace allows, and that a saved reason has no control code are checked at run time. If
such a check fails in a report, nothing is saved. Nothing tests the data's file modes, or exit codes
3 and 4.
