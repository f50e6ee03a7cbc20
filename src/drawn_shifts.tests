// These tests run shifts of random events, with no network and no disk. Some compare the broker
// with the model in shifts.tests, and the others each watch for one kind of harm.
import json
import random
import ./broker { Broker, broker_after, new_broker }
import ./commands
import ./model { Belt, SmallBelt, SmallCycle, SmallId }
import ./paces { Effect }
import ./plant { BankEntry, ConveyorEntry, Layout, Name, Plant, StationEntry, StationId }
import ./protocol
import ./shifts { Event, Floor, Pager, station_name }
import ./subscription { Limit, Subscription }
import ./warnings { Threat, Warning }

// ## Against the model

fn Broker.undergo(edit self, edit floor: Floor, event: Event) {
  if floor.undergo(event) is some(line) {
    for _ in 0..2 { @report(line) }  // as if the first reply were lost
  }

  if event is :pass_time(ticks) { @now += 1s * floor.tick_seconds * ticks }
  if event is :broker_restarts | :conveyor_is_removed(_) { @start_again_with(floor.plant_file()) }
}

// A tick is 25 seconds, so that minutes have to be rounded.
fn check_shift(cycles: [Int], belts: [Belt], events: [Event], reads_every: Int) {
  check_floor(Floor(25, cycles, belts), events, reads_every)
}

// A pager goes through these in turn, so its limit both widens and narrows.
const limits: List<Limit?> = [5, 1, 3, none, 0, 2, 1_440, 8, 350]

fn check_floor(take floor: Floor, events: [Event], reads_every: Int) {
  var broker = new_broker(floor.plant_file())
  var attentive = Screen(List.filled_by(broker.plant.stations.size, i => i)), slow = Screen([0, 2])
  var pager = Screen(attentive.own)
  for step, event in events {
    broker.undergo(edit floor, event)
    floor.look_ahead(event, (station, word) => {
      effect: Effect = if word == "WARN" { :halt } else { :slowdown }
      broker.state.warnings(effect).get(station_name(station))?.latest.threat.conveyor
    })

    for (query, reply) in floor.queries() { expect broker.ask(query) == reply }
    attentive.read_and_check(broker, floor)
    if step % reads_every == 0 { slow.read_and_check(broker, floor) }

    if step % reads_every == 0 { pager.set_limit(limits[step / reads_every % limits.size]) }
    pager.read_and_check(broker, floor)
  }

  slow.read_and_check(broker, floor)
}

// A subscriber, with the last line that it was sent about each station.
data Screen {
  own: List<StationId>,
  subscription: Subscription,
  lines: Map<Name, Text> = Map(),
  model: Pager = Pager(),
}

fn Screen.new(own: [StationId]) -> Screen {
  var subscription = Subscription()
  for station in own { subscription.watch(station_name(station)) }
  Screen { own, subscription }
}

fn Screen.set_limit(edit self, limit: Limit?) {
  @model.set_limit(limit)
  @subscription.set_limit(limit)
}

fn Screen.read_and_check(edit self, broker: Broker, floor: Floor) {
  was_woken = @subscription.has_news(broker.state, broker.now)
  news = @subscription.take_news(broker.state, broker.now)
  for station, notice in news {
    line = protocol.notice_line(station, notice)
    expect @lines.get(station) != line
    @lines[station] = line
  }

  heard = copy @model.heard
  for i, line in @lines.values() { expect line == @model.catch_up(floor, @own[i]) }
  expect @lines.size == @own.size
  expect was_woken == (not news.is_empty() or @model.heard != heard)
}

type ReadsEvery = Int where 2 <= it <= 12

test "through any shift in the fridge plant, the counts and the notices are the model's" (
  events: List<Event>,
  reads_every: ReadsEvery,
) {
  belts = [
    Belt { from: 0, to: 2, load: 10 },
    Belt { from: 1, to: 2, load: 4 },
    Belt { from: 2, to: 3, load: 5 },
  ]
  check_shift([2, 2, 2, 2], belts, events, reads_every)
}

test "through a long shift in any small plant, the counts and the notices are the model's" (
  cycles: [SmallCycle; 6],
  belts: [SmallBelt; 7],
  seed: Int,
  reads_every: ReadsEvery,
) {
  events = shifts.random_events(seed, 80)
  check_shift(
    cycles.map(cycle => Int(cycle)),
    belts.map(small => small.belt()),
    events,
    reads_every,
  )
}

// Whichever of a bank's members are running, they take a whole number of ticks for each piece.
const small_steps: List<List<Int>> = [
  [1],
  [2],
  [3],
  [2, 2],
  [4, 4],
  [6, 6],
  [3, 6],
  [4, 12],
  [6, 6, 6],
  [6, 12, 12],
]

fn shift_with_banks(belts: [SmallBelt], seed: Int, tick_seconds: Int) -> (Floor, List<Event>) {
  var rng = random.new(seed)
  steps = List.filled_by(6, _ => small_steps[rng.below(small_steps.size)])
  floor = Floor.with_banks(tick_seconds, steps, belts.map(small => small.belt()))

  // A halt comes before most slowdowns on its line, so the first member of each step seldom stops.
  is_first = steps.flat_map(members => List.filled_by(members.size, i => i == 0))
  var events = List<Event>()
  for event in shifts.random_events(seed, 100, ids: is_first.size) {
    if event is :stop(id, _) and is_first[id] and rng.below(8) > 0 { continue }
    events.push(event)
  }

  (floor, events)
}

test "through a long shift in a plant with banks, the counts and the notices are the model's" (
  belts: [SmallBelt; 7],
  seed: Int,
  has_long_ticks: Bool,
  reads_every: ReadsEvery,
) {
  // A long tick puts some slowdowns a day off.
  (floor, events) = shift_with_banks(belts, seed, if has_long_ticks { 7_000 } else { 25 })
  check_floor(floor, events, reads_every)
}

// Each of these keeps up with a cycle of 2 until one of its members stops.
const tight_steps: List<List<Int>> = [[1], [2], [2, 2], [4, 4], [3, 6], [6, 6, 6]]

// In most small plants a halt comes first. Here s0 has a long conveyor and the others short ones,
// so a station is often slowed before s0's stop halts it.
fn shift_with_far_halts(seed: Int) -> (Floor, List<Event>) {
  var rng = random.new(seed), steps: List<List<Int>> = [[1]], belts = List<Belt>()
  for step in 1..5 {
    steps.push(tight_steps[rng.below(tight_steps.size)])
    var ends = [step, if step == 1 { 0 } else { 1 + rng.below(step - 1) }]
    rng.shuffle(edit ends)
    (load, capacity) = if step == 1 { (10, 20) } else { (rng.below(4), 3) }
    belts.push(Belt { from: ends[0], to: ends[1], load, capacity })
  }

  is_first = steps.flat_map(members => List.filled_by(members.size, i => i == 0))
  events = shifts.random_events(seed, 100, ids: is_first.size).map(event => match event {
    :stop(id, fault) if is_first[id] and rng.below(4) > 0 => Event.stop(0, fault)
    :restart(id) if is_first[id] and rng.below(2) > 0 => :restart(0)
    :conveyor_is_removed(_) if rng.below(8) > 0 => :recount(0, 10)
    else => event
  })

  (Floor.with_banks(25, steps, belts), events)
}

test "through a long shift with far-off halts, the counts and the notices are the model's" (
  seed: Int,
  reads_every: ReadsEvery,
) {
  (floor, events) = shift_with_far_halts(seed)
  check_floor(floor, events, reads_every)
}

// ## False all-clears
//
// These know nothing of which warning a pager should hear, and only ask whether CLEAR is true.

test "while the stop in a pager's last notice threatens its station, only narrowing brings CLEAR" (
  belts: [SmallBelt; 7],
  seed: Int,
) {
  (first_floor, events) = shift_with_banks(belts, seed, 25)
  var floor = copy first_floor, broker = new_broker(floor.plant_file()), rng = random.new(seed)
  var pager = Subscription(), limit = Limit(0), named = Map<Name, Name>()
  pager.set_limit(limit)
  for station in broker.plant.stations { pager.watch(station.name) }
  for event in events {
    broker.undergo(edit floor, event)
    if rng.below(8) == 0 { pager.watch(station_name(rng.below(6))) }

    before = limit
    if rng.below(4) == 0 {
      limit = Limit(rng.below(4))
      pager.set_limit(limit)
    }

    for station, notice in pager.take_news(broker.state, broker.now) {
      if notice is :warning(_, threat, ..) {
        named[station] = threat.stop
      } else if named.swap_remove(station) is some(stop) and limit >= before {
        expect broker.ask("STATION {stop}").starts_with("OK running")
          or broker.notice(station) == "CLEAR {station}"
      }
    }
  }
}

test "no pager hears CLEAR if running the plant would halt or slow its station within its limit" (
  seed: Int,
) {
  (first_floor, events) = shift_with_far_halts(seed)
  var floor = copy first_floor, broker = new_broker(floor.plant_file())
  for event in events {
    broker.undergo(edit floor, event)
    for station, ms in floor.ms_until_trouble() {
      var pager = Subscription()
      pager.set_limit(Limit(ms.ceil_div(60_000)))
      pager.watch(station)
      expect pager.take_news(broker.state, broker.now).get(station) is some(:warning(..))
    }
  }
}

// ## False alarms
//
// These compare the warnings with what the counts say, and know nothing of the countdown's rules.

fn small_floor(cycles: [SmallCycle], belts: [SmallBelt]) -> Floor {
  Floor(25, cycles.map(cycle => Int(cycle)), belts.map(small => small.belt()))
}

fn Broker.seconds_left(self, warning: Warning) -> Int { max(warning.due_ms - @now.ms(), 0) / 1_000 }

test "whenever the counts change how many pieces a station has left, it's given time to make them" (
  cycles: [SmallCycle; 6],
  belts: [SmallBelt; 7],
  seed: Int,
) {
  var floor = small_floor(cycles, belts), broker = new_broker(floor.plant_file())
  for event in shifts.random_events(seed, 80) {
    broker.now += 1m  // so that countdowns run down between the reports
    before = floor.halts(floor.stopped())
    broker.undergo(edit floor, event)
    if event is :stop(..) | :restart(_) { continue }

    for station, found in floor.halts(floor.stopped()) {
      halt = found else continue
      if before[station]?.pieces == halt.pieces { continue }
      warning = broker.state.halt_warnings.get(station_name(station)) else panic("it wasn't warned")
      expect broker.seconds_left(warning) >= floor.work_seconds(station, halt.pieces)
    }
  }
}

test "a warning's own stop would use up its conveyor, and no sooner than the last count allows" (
  cycles: [SmallCycle; 6],
  belts: [SmallBelt; 7],
  seed: Int,
) {
  var floor = small_floor(cycles, belts), broker = new_broker(floor.plant_file())

  // Each stop has counted down for a while before the next, so the older ones keep some blame.
  var rng = random.new(seed)
  for _ in 0..3 {
    broker.undergo(edit floor, :stop(shifts.Id(rng.below(6)), :jammed))
    broker.now += 10m
  }

  var by_stop = List.filled_by(6, stop => floor.halts([stop]))
  for event in shifts.random_events(seed, 20) {
    broker.now += 1m
    broker.undergo(edit floor, event)
    before = replace(edit by_stop, List.filled_by(6, stop => floor.halts([stop])))
    for station in 0..6 {
      warning = broker.state.halt_warnings.get(station_name(station)) else continue
      Threat { stop, trouble, conveyor, .. } = warning.threat
      cause = broker.plant.find_station(stop) else panic("it blames a station")
      halt = by_stop[cause][station] else panic("its stop can't reach the station")
      expect halt.troubles
        .map(((kind, id)) => (kind, floor.conveyor_name(id)))
        .has((trouble, conveyor))

      if before[cause][station]?.pieces == halt.pieces { continue }
      expect broker.seconds_left(warning) >= floor.work_seconds(station, halt.pieces)
    }
  }
}

// ## The wrong plant file

fn Broker.start_again_without(edit self, layout: Str, missing: [Name]) {
  var rest = json.decode<Layout>(layout)
  rest.stations.retain(station => not missing.has(station.name))
  rest.conveyors.retain(conveyor => not missing.has(conveyor.from) and not missing.has(conveyor.to))
  @plant = Plant(rest)
  commands.start(edit @state, @plant, @now)
}

test "whichever stations a start leaves out, their stops warn nobody, and come back afresh" (
  cycles: [SmallCycle; 6],
  belts: [SmallBelt; 7],
  seed: Int,
  left_out: [SmallId; 3],
) {
  var floor = small_floor(cycles, belts), broker = new_broker(floor.plant_file())
  for event in shifts.random_events(seed, 40) { broker.undergo(edit floor, event) }

  missing = left_out.map(station => station_name(station))
  broker.start_again_without(floor.plant_file(), missing)
  expect not broker.state.halt_warnings.all()
    .values()
    .any(warning => missing.has(warning.threat.stop))

  broker.now += 1m
  broker.start_again_with(floor.plant_file())
  for (query, reply) in floor.queries() { expect broker.ask(query) == reply }
  for station, found in floor.halts(floor.stopped()) {
    halt = found else continue
    warning = broker.state.halt_warnings.get(station_name(station)) else panic("it wasn't warned")
    if missing.has(station_name(halt.cause)) or missing.has(warning.threat.stop) {
      expect warning.threat.stop == station_name(halt.cause)
      expect broker.seconds_left(warning) == halt.ticks * floor.tick_seconds
    }
  }
}

// ## Stations that move between banks

// A line of four banks of two, but with two stations swapped, one added and sometimes one left
// alone.
fn regrouped(edit rng: random.Rng) -> Layout {
  var names = List<Name>.filled_by(9, i => "s{i}")
  stations = names.map(name => StationEntry { name, cycle_seconds: 60 })
  names.swap(rng.below(9), rng.below(9))
  var steps = List.filled_by(4, i => BankEntry { name: "b{i}", stations: names[2 * i..2 * i + 2] })
  steps[rng.below(4)].stations.push(names[8])
  if rng.below(4) == 0 { steps[rng.below(4)].stations.truncate(1) }

  ends = steps.map(step => if step.stations is [only] { only } else { step.name })
  conveyors = List.filled_by(3, i => ConveyorEntry {
    name: "c{i}",
    from: ends[i],
    to: ends[i + 1],
    capacity: 6,
    starts_with: 2 + i,
  })

  Layout { stations, banks: steps.filter(step => step.stations.size > 1), conveyors }
}

// This knows nothing of the countdown's rules.
test "as stations stop, restart and move between banks, nobody is left with a notice that has ended" (
  seed: Int,
) {
  var rng = random.new(seed), layout = regrouped(edit rng), broker = new_broker(json.encode(layout))
  var stops = List<Name>()
  for _ in 0..60 {
    broker.now += 3m
    chosen = station_name(rng.below(9))
    match rng.below(3) {
      0 => {
        broker.report("STOP {chosen}")
        stops.push_unique(chosen)
      }
      1 => {
        broker.report("RESTART {chosen}")
        stops.retain(stop => stop != chosen)
      }
      else => {
        layout = regrouped(edit rng)
        broker.start_again_with(json.encode(layout))
      }
    }

    newcomer =
      broker_after(stops.map(stop => "STOP {stop}").join("\n").lines(), json.encode(layout))
    for effect in Effect.all {
      saved = broker.state.warnings(effect)
      for station in layout.stations {
        warning = saved.get(station.name)
        expect (warning is not none) == newcomer.state.warnings(effect).has(station.name)
        threat = warning?.threat else continue
        blamed = bank_of(layout, threat.stop)
        expect stops.last_where(stop => blamed.has(stop)) == threat.stop
        expect blamed.all(member => stops.has(member)) == (effect is :halt)
        for member in bank_of(layout, station.name) {
          expect stops.has(member) or saved.get(member) == warning
        }
      }
    }
  }
}

fn bank_of(layout: Layout, station: Name) -> List<Name> {
  layout.banks.first_where(bank => bank.stations.has(station))?.stations else [station]
}

// ## Hand counts

data Counter { station: Name, reads: Int = 0, reported: Int = 0 }

fn Counter.unreported(self) -> Int { @reads - @reported }

// What a worker wrote down.
data Slip { pieces: Int, doors: Int, join: Int }

// This follows the doors that are really on their conveyor, and doesn't use the rule for a recount.
test "a hand count with true readings leaves the right count, however late or often it's sent" (
  seed: Int,
) {
  var rng = random.new(seed), broker = new_broker()
  var doors = Counter { station: "doors" }, join = Counter { station: "join" }
  var on_belt = 4, has_drifted = false, slips = List<Slip>()
  for _ in 0..200 {
    match rng.below(40) {
      0..=7 => if on_belt < 20 {
        doors.reads += 1
        on_belt += 1
      }
      8..=15 => if on_belt > 0 {
        join.reads += 1
        on_belt -= 1
      }
      16..=21 => {
        edit counter = if rng.below(2) == 0 { doors } else { join }
        broker.report("COUNT {counter.station} {counter.reads}")
        if rng.below(8) == 0 {
          counter.reads = rng.below(5)
          broker.report("RESET {counter.station} {counter.reads}")
          slips.clear()
        }

        counter.reported = counter.reads
      }
      22 => {
        on_belt = rng.below(21)  // Someone moves pieces by hand.
        has_drifted = true
        slips.clear()
      }
      23..=29 => slips.push(Slip { pieces: on_belt, doors: doors.reads, join: join.reads })
      else => if rng.choice(slips) is some(slip) {
        var pairs = ["doors {slip.doors}", "join {slip.join}"]
        rng.shuffle(edit pairs)
        reply = broker.reply_to("RECOUNT door-belt {slip.pieces} {pairs.join(" ")}")
        is_ahead = slip.doors > doors.reported or slip.join > join.reported
        expect reply == if is_ahead { "ERR ahead" } else { "OK" }
        if not is_ahead { has_drifted = false }
      }
    }

    // The count is right if it lacks only the pieces that have yet to be reported.
    if has_drifted { continue }
    right = on_belt - doors.unreported() + join.unreported()
    expect broker.ask("CONVEYOR door-belt").starts_with("OK {right} ")
  }
}
