# Assembly line stop notices

This is a broker for an assembly line where a few workers cover many stations. It tells each station
how soon a stop elsewhere will leave it without parts (*starved*) or without room for finished ones
(*blocked*).

Stations report their stops, restarts and piece counts over TCP, and each report is saved on disk
before it's confirmed. The broker knows the stations' cycle times and the conveyors that join them,
and from those it makes a *forecast* of how long each station can go on. A subscriber, such as a
worker's pager, hears a warning for each of its own stations, with the minutes left and the stop
responsible. Where several stations share one step of the line, it hears whether a stop will halt its
station or only slow it.

## Running it

Build the broker, and start it on the example plant. It creates the folder `data` for what it saves,
and runs until you press Ctrl-C or send it SIGTERM.

    stet build
    tmp/main --listen 127.0.0.1:7000 --plant examples/fridges.json --data data

In that plant, the station `join` puts doors on cabinets at one a minute, and has 4 doors and 10
cabinets waiting. From another terminal, connect with any program that sends lines, such as
`nc 127.0.0.1 7000`, and type the lines that are marked with `>`, without the mark. Here one connection
is both the subscriber and the stations. If you take over a minute, you'll also see the warnings count
down.

    > WATCH join cabinets
    OK
    CLEAR join
    CLEAR cabinets
    > STOP doors foam gun jammed
    OK
    WARN join starved 4 door-belt doors foam gun jammed
    WARN cabinets blocked 14 cabinet-belt doors foam gun jammed
    > COUNT join 1
    OK
    WARN join starved 3 door-belt doors foam gun jammed
    > CONVEYOR door-belt
    OK 3 4 1
    > RESTART doors
    OK
    CLEAR join
    CLEAR cabinets

There's no sign-in, so listen only on a network whose machines may all report for any station. Read
[Limits to know about](#limits-to-know-about) before workers rely on the warnings.

The broker opens the data of its earlier builds, but they can't open it again afterward. Copy the
folder before you upgrade, while the broker is stopped, if you may want to go back.

| Exit code | Meaning |
|-|-|
| 0 | It was asked to stop, and did. |
| 1 | It couldn't listen on the address, or failed in some other way. |
| 2 | An option or the plant's file is wrong, or a later build wrote the data. |
| 3 | Another broker is using the data. |
| 4 | The data is damaged. |
| 101, 102, 143 | It met a bug outside a request, ran out of memory, or was stopped in the middle of a write. |

## The plant's file

[examples/fridges.json](examples/fridges.json) shows the format. A plant can have 1,000 stations and
2,000 conveyors, and its lines can join, split and loop. Restart the broker after you edit the file.

- A **station** has a `name` and `cycle_seconds`, from 0.001 to 86400. For each piece that it makes,
  it takes one from every conveyor that feeds it, and puts one on every conveyor that it feeds.
- A **bank**, under `banks`, has a `name` that no station or other bank has, and 2 to 16 `stations`
  that work side by side. A station can be in only one. See [Banks](#banks).
- A **conveyor** has a `name`, the stations or banks that it runs `from` and `to`, and a `capacity` of
  up to a million. It can't name a bank's member. `starts_with` (0 by default) is its count when the
  broker first hears of it.
- A name is 1 to 64 ASCII letters, digits, `-` or `_`.

Counts and stops are kept by name. A stopped station that's taken out of the file warns nobody, and
when it's put back it's still stopped, until `RESTART`. A station also keeps its counter and its stop
when it's moved into or out of a bank.

### Banks

[examples/foam.json](examples/foam.json) has a bank of three foaming fixtures, and each cabinet goes
through just one. Each member has its own cycle, counter and stop. Its pieces come off every conveyor
into the bank, and go onto every one out. Requests name the members, and never the bank.

A forecast treats a bank as one station, whose notice goes to each running member. Their rates add
up, so cycles of 120 and 180 seconds make 72, to the nearest millisecond and at least one.

| Stopped members | The other stations on its line |
|-|-|
| All | hear `WARN`. |
| Some, and its cycle is now longer than the line's slowest with nothing stopped | hear `SLOW` if they're faster than the bank, and it will hold them to its pace within 24 hours. |
| Some, and it still keeps up | hear nothing of it. |

A line is all that conveyors tie together. A notice that blames a bank names its newest stop. Of two
slow banks, the one that holds the station first is blamed, or in a tie the slower, then the older. A
station that will halt hears `WARN` instead, with minutes that allow for the banks' present cycles. If
by the counts it will be slowed first, it still has its `SLOW`, whose countdown goes on through the
halting stop and its restart. That's sent to a connection whose limit holds back the `WARN`.

On a plant of 1,000 stations, a report takes about 20 to 45 ms, including the write to disk.
test/slow_banks.stet measures that with ten slow banks, and test/bypasses.stet on a line with bypasses.

## The protocol

A request is a line of up to 4,096 bytes, and gets one reply, which begins with `OK` or `ERR`. If the
reply to your last request was lost, it's safe to send that request again. The exception is the
short form of `RECOUNT`, which would cancel any pieces that moved in between.

| Request | Meaning |
|-|-|
| `STOP station [reason]` | The station has stopped. Any reason that fits on the line is accepted. Subscribers see U+FFFD for each character that's unreadable or unsafe to print, and then only the whole characters that fit in 200 bytes. |
| `RESTART station` | It's running again. |
| `COUNT station total` | Its piece counter has reached `total`. Counters start at 0. |
| `RESET station total` | Its counter was set to `total`, and no pieces moved. Send this first if a counter doesn't start at 0. |
| `RECOUNT conveyor pieces station total station total…` | Someone counted the conveyor by hand, when the counters of the stations at its two ends read these totals. Name each once, in any order, with every member of a bank. See [Hand counts](#hand-counts). |
| `RECOUNT conveyor pieces` | The same, with those stations' last reported totals as the readings. |
| `WATCH station…` | Send me notices about these stations, until this connection ends. Those that the plant has are watched even if other names are unknown. |
| `WITHIN minutes` | Send this connection a warning only once it has at most this many minutes left, from 0 to 1440. See [Hearing only what's close](#hearing-only-whats-close). |
| `WITHIN all` | Remove that limit. |
| `STATION station` | The reply is `OK running total` or `OK stopped total`. |
| `CONVEYOR conveyor` | The reply is `OK count entered left`. |
| `PING` | The reply is `OK`. |

Notices come between the replies. Each one **replaces the last notice about that station.** `WATCH`
always sends one for each station, so a subscriber that reconnects learns what ended while it was away.

| Notice | Meaning |
|-|-|
| `WARN station starved minutes conveyor stop [reason]` | The stop at the station `stop` will leave `conveyor` empty. |
| `WARN station blocked minutes conveyor stop [reason]` | It will leave `conveyor` full. |
| `SLOW station starved minutes conveyor stop [reason]` | `conveyor` will be empty, and hold the station to the pace of the bank where `stop` is stopped. |
| `SLOW station blocked minutes conveyor stop [reason]` | The same, with `conveyor` full. |
| `CLEAR station` | No stop elsewhere threatens the station within this connection's limit, or it's stopped itself. |

Minutes are rounded up, so 0 means now. A warning, whether `WARN` or `SLOW`, is sent again whenever it
changes, as it does each minute until it reaches 0.

| Error | Meaning |
|-|-|
| `ERR args` | An argument is missing, left over, malformed or out of range, or a `RECOUNT`'s readings don't name each station at the conveyor's two ends once. |
| `ERR no_station`, `ERR no_conveyor` | The plant has none of that name. |
| `ERR no_station name…` | These names in a `WATCH` are unknown, and get no notice. Each is listed once, in the order sent, with U+FFFD as in a reason. Its other stations are watched. |
| `ERR backwards` | The total is lower than the station's last one. If its counter was set back, send `RESET`. |
| `ERR ahead` | A `RECOUNT`'s reading is above that station's last total. Nothing has changed, so send it again once the station has reported. |
| `ERR range` | More than 10^18 pieces would have entered or left a conveyor. |
| `ERR down` | The report may not have been saved. The connection closes, so reconnect and send it again. |
| `ERR unknown`, `ERR too_long`, `ERR full` | The line isn't a command or is too long, or the broker has too many clients. The connection closes. |

### Hearing only what's close

`WITHIN` keeps a short jam far down the line from paging a worker. A `WARN` or `SLOW` of more minutes
than the limit is held back at first. It's sent as soon as the clock, a report or a new limit brings it within
the limit, and then counts down as usual. One that begins and ends beyond the limit sends nothing.
This example starts from new data too.

    > WITHIN 5
    OK
    > WATCH join cabinets
    OK
    CLEAR join
    CLEAR cabinets
    > STOP doors jam
    OK
    WARN join starved 4 door-belt doors jam
    > RESTART doors
    OK
    CLEAR join

The limit covers every station that the connection watches, before or after, and a later `WITHIN`
replaces it at once. A new connection has none, so send it again, before `WATCH`, when you reconnect.

**A warning that you've heard keeps coming.** While the stop named in your last notice about a station
goes on, you get that station's warning even beyond your limit, and whichever stop it now blames. The
limit applies afresh when that stop is restarted, after a narrower `WITHIN`, and on a new connection.

A station can have both a `WARN` and a `SLOW`. You hear the first of these that it has:

1. A `WARN` within your limit.
2. While the stop in your last notice goes on, a warning of that notice's kind, or else of the other.
3. A `SLOW` within your limit.

**With a limit, `CLEAR` means that nothing is that close, and a stop may still go on.** You hear it
when the limit is applied afresh to a warning that's beyond it, or when you `WATCH` a station whose
warning is held back.

### Hand counts

While the line runs, use the long form of `RECOUNT`, and read the counters at both ends as you count:

    RECOUNT door-belt 9 doors 5 join 0

The count becomes 9, plus what `doors` has reported beyond 5, minus what `join` has reported beyond 0.
For a bank, that's summed over its members. The difference from the old count is recorded as pieces
that entered or left. So it can be sent late, or more than once.

**Readings are good only until one of the counters is `RESET`, or pieces are put on or taken off the
conveyor by hand.** The broker doesn't check for that, so count again instead of sending old ones.

The short form is right only if the stations at both ends have reported every piece, and none has
moved since the count.

## Limits to know about

- **A `SLOW` can come with no notice.** Its minutes assume that pieces flow evenly, but they really come
  one at a time, and one piece can be worth many minutes. On examples/foam.json with `foam-a` stopped,
  one cabinet is worth 6 minutes to `join`. So with `WITHIN 4`, the first that its pager hears can be
  `SLOW join starved 0`. On that line, a `SLOW` of 24 minutes has come true in under 15.
- **A `WARN` can be late by as long as a station goes between reports.** An oven that takes 30 minutes
  for a tray, and began its last one 29 minutes ago, is given 30 minutes where it has 1. Have stations
  report every piece, and set a limit that's well above the longest cycle.
- **A forgotten `RESTART` silences that station's pager.** The broker takes the station as stopped even
  while its counts come in, and a stopped station is always `CLEAR`. `STATION` shows whether it's taken
  as stopped.
- **A count that's out of range makes warnings late, and nobody is told.** A conveyor's count goes below
  zero or over its capacity while the station at one end is behind with its reports, or if a counter
  was never `RESET`. Forecasts take the conveyor as empty or full until reports or a `RECOUNT` mend it.
- **A renamed conveyor starts again from `starts_with`,** and nothing is logged. If the old name comes
  back, it has its old count, without the pieces that moved meanwhile. Send a `RECOUNT` after either.
- **An old hand count is still accepted after a `RESET`,** and can leave the count far out. See
  [Hand counts](#hand-counts).
- **One wild total can end a station's counting.** Once 10^18 pieces have entered or left a conveyor,
  each further piece gets `ERR range`, and no request lowers that figure. Only a new name for the
  conveyor starts it again.
- **Setting the machine's clock back holds up the countdowns.** A warning's minutes go up, at most to
  its forecast's full time, and wait there for the clock to catch up. A pager with a limit may then
  hear of it late.
- **Data that's cut short, as by a bad copy, is taken for a crash.** The broker starts without the
  missing reports, and only logs that it dropped an incomplete one. Damage in the middle exits with 4.
- **A hard limit of 1,024 open files allows only 704 connections,** and the next gets `ERR full`. Raise
  the limit that `ulimit -Hn` shows if the plant's stations and pagers need more.

## What's proved

`stet prove` shows that these hold for every plant and every series of reports. The proofs assume that
the store keeps what it's given, and that no run-time check fails, such as one for overflow. If one
does fail during a report, nothing is saved.

- **Counts add up.** A `COUNT` moves exactly its new pieces, so sending it twice does no harm. A
  `RECOUNT` corrects just its own conveyor, as [Hand counts](#hand-counts) describes, and no other report
  moves pieces. Once it's been read, a count is refused only for a lower total, a reading that's
  ahead or more than 10^18 pieces, or because it can't be saved.
- **Stops and counts are kept.** A `STOP` is never refused for its reason, and only `RESTART` ends it.
  Starting with another plant's file loses no stop or count. A report gets `OK` only after the store
  has accepted a change.
- **A halt warns the whole line.** When a station that works alone stops, or a whole bank does, the
  broker has a `WARN` for every running station on its line. A stopped station has no warning.
- **The blame is real.** A warning blames only a station that's still stopped, and no `WARN` blames a
  bank that has a running member.
- **A forecast of a halt counts on no parts or room that aren't there,** by the reported counts. So a
  station that joins doors to cabinets lasts no longer than either supply. Each piece that it has left
  is given at least its own cycle, and at most the plant's slowest.
- **Countdowns don't slip.** A warning is never due later than its forecast says. A `STOP` never puts
  it off, and a `RESTART` does only if it ends the blamed stop, or another in the same bank.
- **A pager gets no false all-clear.** It's due a notice whenever one of its stations' notices changes,
  and gets none about a station that it doesn't watch. It isn't left with `CLEAR` while the broker has a
  warning within its limit, and one beyond the limit is passed on only as
  [Hearing only what's close](#hearing-only-whats-close) describes. An unknown name in a `WATCH` keeps
  no other station from being watched.

## What's only tested

`stet test --scripts` checks the rest on examples, and on random plants and shifts. It compares the
broker with two slow, simple models, one of a running plant and one of a whole shift.

- **The exact minutes and blame are only tested.** That covers lines whose cycles differ, a bank's cycle
  and its shared countdown, which of several stops is blamed, and that separate lines aren't warned.
- **Finding slowdowns is only tested.** That covers who has a `SLOW`, with what minutes, and that a
  later halt doesn't hide it.
- **Ending a warning early is only tested,** as when a refill or an edit to the plant's file rules it out.
- **The steps around the proved code are only tested.** They read the plant's file and most of each
  request, look up the counters for a hand count, hand the counts to the forecast, and save the report
  that was sent. They also clean reasons, word the replies and notices, deliver those on time, and keep
  each connection's stations and limit apart from the others'.
- **Failures and races are simulated.** Tests cut the power, fail the disk, damage the data, and have
  several clients act at once. They also open data from earlier builds, and check exit codes 0 to 4.
- **The built program is run** on the largest plant with 200 subscribers, and until it's full.

Nothing tests the saved files' permissions, or the exit codes above 4.
