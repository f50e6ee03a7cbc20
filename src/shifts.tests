// A model of a whole shift: what happens on the plant's floor, and what the broker should then say.
// It's written from NOTES.md and README.md, and must share no code with the broker.
import random
import ./model { Belt, Halt }
import ./plant { Name, StationId, StepId }

// A number that's beyond the plant's stations or conveyors wraps around.
pub type Event =
  | stop(Id, Fault)
  | restart(Id)
  | make(Id, Pieces)
  | reset(Id, Pieces)
  | recount(Id, Pieces)
  | late_recount(Id, Pieces, fed_since: Pieces, used_since: Pieces)
  | pass_time(Ticks)
  | broker_restarts
  | conveyor_is_removed(Id)

pub type Id = Int where 0 <= it < 18
pub type Fault = jammed | broken
pub type Pieces = Int where 0 <= it <= 12
pub type Ticks = Int where 0 <= it <= 30

// Generated lists are mostly too short for stops to overlap, so a test draws its shift from a seed.
pub fn random_events(seed: Int, count: Size, ids: Int = 6) -> List<Event> {
  var rng = random.new(seed)
  List.filled_by(count, _ => {
    (id, few) = (Id(rng.below(ids)), Pieces(rng.below(5)))
    match rng.below(40) {
      0..=5 => Event.stop(id, Fault.all[rng.below(2)])
      6..=13 => :restart(id)
      14..=21 => :make(id, few)
      22..=23 => :reset(id, few)
      24..=27 => :recount(id, few)
      28..=29 => :late_recount(id, few, Pieces(rng.below(3)), Pieces(rng.below(3)))
      30..=36 => :pass_time(Ticks(1 + rng.below(4)))
      37..=38 => :broker_restarts
      else => :conveyor_is_removed(id)
    }
  })
}

data Conveyor { name: Text, belt: Belt, entered: Int, left: Int = 0 }
data Stop { station: StationId, fault: Fault, serial: Int }
data Prospect { word: Text, cause: StepId, trouble: Text, conveyor: Text, ms: Int }

// `pieces` are those of the latest prospect, and `own_pieces` those that the announced stop leaves.
data Countdown { announced: Prospect, due: Int, latest: Prospect, pieces: Int, own_pieces: Int }

pub type Floor {
  pub readonly tick_seconds: Int,
  cycles: List<Int>,
  steps: List<List<StationId>>,  // Belts, halts and countdowns go by these, and a bank is just one.
  conveyors: List<Conveyor>,
  counters: List<Int>,
  countdowns: Map<(StepId, Text), Countdown> = Map(),  // by step, and WARN or SLOW
  stops: List<Stop> = [],                              // The oldest is first.
  stop_reports: Int = 0,
  ms: Int = 0,
}

pub fn Floor.new(tick_seconds: Int, cycles: [Int], belts: [Belt]) -> Floor {
  Floor.with_banks(tick_seconds, cycles.map(cycle => List.filled(1, cycle)), belts)
}

// `by_step` has the cycles of each step's members.
pub fn Floor.with_banks(tick_seconds: Int, by_step: [List<Int>], belts: [Belt]) -> Floor {
  var cycles = List<Int>(), steps = List<List<StationId>>()
  for members in by_step {
    steps.push(List.filled_by(members.size, i => cycles.size + i))
    cycles.extend(members)
  }

  Floor {
    tick_seconds,
    cycles,
    steps,
    conveyors: List.filled_by(belts.size, i => Conveyor {
      name: "c{i}",
      belt: belts[i],
      entered: belts[i].load,
    }),
    counters: List.filled(cycles.size, 0),
  }
}

pub fn station_name(station: StationId) -> Name { "s{station}" }

fn Floor.step_of(self, station: StationId) -> StepId {
  @steps.find_where(members => members.has(station)) else panic("each station is in a step")
}

fn Floor.step_name(self, step: StepId) -> Text {
  if @steps[step] is [only] { "s{only}" } else { "bank{step}" }
}

pub fn Floor.plant_file(self) -> Text {
  stations = List.filled_by(@cycles.size, i => {
    "\{\"name\": \"s{i}\", \"cycle_seconds\": {@cycles[i] * @tick_seconds}}"
  })

  banks = @steps.filter(members => members.size > 1).map(members => {
    names = members.map(member => "\"s{member}\"").join(",")
    "\{\"name\": \"{@step_name(@step_of(members[0]))}\", \"stations\": [{names}]}"
  })

  conveyors = @conveyors.map(conveyor => {
    Belt { load, capacity, .. } = conveyor.belt
    (from, to) = (@step_name(conveyor.belt.from), @step_name(conveyor.belt.to))
    "\{\"name\": \"{conveyor.name}\", \"from\": \"{from}\", \"to\": \"{to}\", "
      + "\"capacity\": {capacity}, \"starts_with\": {load}}"
  })

  "\{\"stations\": [{stations.join(",")}], \"banks\": [{banks.join(",")}], "
    + "\"conveyors\": [{conveyors.join(",")}]}"
}

// ## What happens

// Returns the report that the event causes, if any.
pub fn Floor.undergo(edit self, event: Event) -> Text? {
  match event {
    :stop(id, fault) => return @stop(id % @cycles.size, fault)
    :restart(id) => return @restart(id % @cycles.size)
    :make(id, pieces) => return @make(id % @cycles.size, pieces)
    :reset(id, total) => return @reset(id % @cycles.size, total)
    :recount(..) | :late_recount(..) | :conveyor_is_removed(_) if @conveyors.is_empty() => {}
    :recount(id, found) => return @recount(id % @conveyors.size, found)
    :late_recount(id, found, fed, used) => {
      return @late_recount(id % @conveyors.size, found, fed, used)
    }
    :conveyor_is_removed(id) => _ = @conveyors.remove(id % @conveyors.size)
    :pass_time(ticks) => @ms += ticks * @tick_ms()
    :broker_restarts => {}
  }

  none
}

fn Floor.stop(edit self, station: StationId, fault: Fault) -> Text {
  @stop_reports += 1
  match @stops.find_where(stop => stop.station == station) {
    some(at) => @stops[at].fault = fault
    none => @stops.push(Stop { station, fault, serial: @stop_reports })
  }

  "STOP s{station} {fault.name}"
}

fn Floor.restart(edit self, station: StationId) -> Text {
  if @is_stopped(station) {
    step = @step_of(station)
    @countdowns.retain((_, countdown) => countdown.announced.cause != step)
  }

  @stops.retain(stop => stop.station != station)
  "RESTART s{station}"
}

fn Floor.make(edit self, station: StationId, pieces: Int) -> Text {
  @counters[station] += pieces
  step = @step_of(station)
  for edit conveyor in @conveyors {
    if conveyor.belt.from == step { conveyor.entered += pieces }
    if conveyor.belt.to == step { conveyor.left += pieces }
  }

  "COUNT s{station} {@counters[station]}"
}

fn Floor.reset(edit self, station: StationId, total: Int) -> Text {
  @counters[station] = total
  "RESET s{station} {total}"
}

fn Floor.recount(edit self, id: Size, pieces: Int) -> Text {
  edit conveyor = @conveyors[id]
  found = min(pieces, conveyor.belt.capacity)
  conveyor.correct_to(found)
  "RECOUNT {conveyor.name} {found}"
}

// Since this count was made, each station at the ends has reported up to `fed` or `used` pieces.
fn Floor.late_recount(edit self, id: Size, pieces: Int, fed: Int, used: Int) -> Text {
  Belt { from, to, capacity, .. } = @conveyors[id].belt
  found = min(pieces, capacity)
  var count = found, readings = ""
  for (step, most, direction) in [(from, fed, 1), (to, used, -1)] {
    for station in @steps[step] {
      since = min(most, @counters[station])
      count += direction * since
      readings.add(" s{station} {@counters[station] - since}")
    }
  }

  @conveyors[id].correct_to(count)
  "RECOUNT {@conveyors[id].name} {found}{readings}"
}

fn Conveyor.correct_to(edit self, count: Int) {
  while @entered - @left < count { @entered += 1 }
  while @entered - @left > count { @left += 1 }
}

// ## What the counts say

fn Floor.belts(self) -> List<Belt> {
  @conveyors.map(conveyor => Belt {
    ..conveyor.belt,
    load: (conveyor.entered - conveyor.left).clamp(0, conveyor.belt.capacity),
  })
}

fn Floor.tick_ms(self) -> Int { 1_000 * @tick_seconds }

fn Floor.is_stopped(self, station: StationId) -> Bool {
  @stops.any(stop => stop.station == station)
}

fn Floor.running(self, step: StepId) -> List<StationId> {
  @steps[step].filter(member => not @is_stopped(member))
}

fn Floor.cycle_of(self, members: [StationId]) -> Int {
  in_12_ticks = members.sum(member => 12 / @cycles[member])
  if 12 % in_12_ticks != 0 { panic("a test's banks have cycles of whole ticks") }
  12 / in_12_ticks
}

// A stopped step's cycle doesn't matter.
fn Floor.present_cycles(self) -> List<Int> {
  List.filled_by(@steps.size, step => {
    if @running(step).is_empty() { 1 } else { @cycle_of(@running(step)) }
  })
}

// The steps that have a stop, in the order of their newest ones.
fn Floor.steps_by_age(self) -> List<StepId> {
  var newest_first = List<StepId>()
  for stop in @stops.reversed() { newest_first.push_unique(@step_of(stop.station)) }
  newest_first.reversed()
}

pub fn Floor.stopped(self) -> List<StepId> {
  @steps_by_age().filter(step => @running(step).is_empty())
}

fn Floor.slow(self) -> List<StepId> {
  @steps_by_age().filter(bank => {
    var line: List<StepId> = [bank]
    for _ in @steps {
      for belt in @belts() {
        if line.has(belt.from) { line.push_unique(belt.to) }
        if line.has(belt.to) { line.push_unique(belt.from) }
      }
    }

    running = @running(bank)
    not running.is_empty() and line.all(step => @cycle_of(running) > @cycle_of(@steps[step]))
  })
}

// How each step would come to a halt, if just these were stopped.
pub fn Floor.halts(self, stopped: [StepId]) -> List<Halt?> {
  model.halts(@present_cycles(), @belts(), stopped)
}

// How long each running station has until it's halted or slowed, if it ever is within a day.
pub fn Floor.ms_until_trouble(self) -> Map<Name, Int> {
  halts = @halts(@stopped())
  slowdowns = model.slowdowns(@present_cycles(), @belts(), @slow(), @stopped())
  var times = Map<Name, Int>()
  for step in 0..@steps.size {
    both = [halts[step].map(halt => halt.ticks * @tick_ms()), slowdowns[step]?.time_ms(@tick_ms())]
    ms = both.filter_map(each => each).min() else continue
    if ms > day_ms { continue }
    for member in @running(step) { times[station_name(member)] = ms }
  }

  times
}

pub fn Floor.conveyor_name(self, id: Size) -> Text { @conveyors[id].name }

// How long a step takes to make these pieces if it never has to wait.
pub fn Floor.work_seconds(self, step: StepId, pieces: Int) -> Int {
  pieces * @cycle_of(@running(step)) * @tick_seconds
}

const day_ms = 86_400_000

// How long it takes to get that far ahead of `cause`. A slowdown has to come within a day.
fn Floor.ms_to_get_ahead(self, step: StepId, cause: StepId, pieces: Int) -> Int? {
  if @running(cause).is_empty() { return 1_000 * @work_seconds(step, pieces) }
  gain_in_12_ticks = 12 / @cycle_of(@running(step)) - 12 / @cycle_of(@running(cause))
  if gain_in_12_ticks <= 0 { return none }
  ms = (pieces * 12 * @tick_ms()).ceil_div(gain_in_12_ticks)
  if ms > day_ms { none } else { ms }
}

// ## What the broker should say

// Brings the countdowns up to date after an event. If a stop leaves two conveyors in a station's
// way at once, either may be named, and `preferred` chooses.
pub fn Floor.look_ahead(edit self, event: Event, preferred: fn(StationId, Str) -> Name?) {
  halts = @halts(@stopped())
  slowdowns = model.slowdowns(@present_cycles(), @belts(), @slow(), @stopped())
  before = replace(edit @countdowns, Map())
  for step in 0..@steps.size {
    member = @running(step).first() else continue
    for word in ["WARN", "SLOW"] {
      (cause, pieces, ms, troubles) = if word == "WARN" {
        halt = halts[step] else continue
        (halt.cause, halt.pieces, halt.ticks * @tick_ms(), halt.troubles)
      } else {
        slow = slowdowns[step] else continue
        if slow.time_ms(@tick_ms()) > day_ms { continue }
        (slow.cause, slow.gained, slow.time_ms(@tick_ms()), slow.troubles)
      }

      named = preferred(member, word)
      (trouble, id) =
        troubles[troubles.find_where(((_, id)) => named == @conveyors[id].name) else 0]
      latest = Prospect { word, cause, trouble: trouble.name, conveyor: @conveyors[id].name, ms }
      fresh = Countdown { announced: latest, due: @ms + ms, latest, pieces, own_pieces: pieces }
      key = (step, latest.word)
      @countdowns[key] = @carried_on(step, event, before.get(key), fresh) else fresh
    }
  }
}

// Returns the step's countdown as it goes on after the event, or none if it starts afresh.
fn Floor.carried_on(
  self,
  step: StepId,
  event: Event,
  before: Countdown?,
  fresh: Countdown,
) -> Countdown? {
  running = try before
  Countdown { latest, pieces, .. } = fresh
  if fresh.due < running.due { return none }
  is_count = event is not :stop(..) | :restart(_)
  if is_count and latest != running.latest { return none }

  var goes_on = Countdown { ..running, latest, pieces }
  cause = running.announced.cause
  if cause == latest.cause and running.announced.conveyor == latest.conveyor {
    goes_on.own_pieces = pieces
  } else if event is :make(..) | :recount(..) | :late_recount(..) | :conveyor_is_removed(_) {
    own = try @halts([cause])[step]
    is_named = own.troubles.any(((_, id)) => @conveyors[id].name == running.announced.conveyor)
    if not is_named or own.pieces != running.own_pieces { return none }
  } else if @ms_to_get_ahead(step, cause, running.own_pieces) is none
      or (latest.word == "SLOW" and @running(cause).is_empty()) {
    return Countdown { ..fresh, due: running.due }
  }

  if is_count and pieces != running.pieces {
    work = @ms_to_get_ahead(step, latest.cause, pieces) else panic("it's the faster of the two")
    goes_on.due = max(running.due, @ms + work)
  }

  goes_on
}

// A subscriber. `heard` has each station's last warning, if that still lets others past the limit.
pub type Pager { limit: Int? = none, pub readonly heard: Map<StationId, Heard> = Map() }

pub data Heard { word: Text, stop_serial: Int }

pub fn Pager.new() -> Pager { Pager {} }

pub fn Pager.set_limit(edit self, limit: Int?) {
  if (limit else Int.max_value()) < (@limit else Int.max_value()) { @heard.clear() }
  @limit = limit
}

// Brings the pager up to date on a station, and returns the last notice that it should have had.
pub fn Pager.catch_up(edit self, floor: Floor, station: StationId) -> Text {
  last = @heard.swap_remove(station)
  if floor.is_stopped(station) { return "CLEAR s{station}\n" }
  both = ["WARN", "SLOW"].filter_map(word => floor.countdowns.get((floor.step_of(station), word)))
  close = both.filter(each => floor.minutes_left(each) <= (@limit else Int.max_value()))

  var choices = close.filter(each => each.announced.word == "WARN")
  if floor.stops.any(stop => stop.serial == last?.stop_serial) {
    choices += both.filter(each => each.announced.word == last?.word) + both
  }

  countdown = (choices + close).first() else return "CLEAR s{station}\n"
  Prospect { word, cause, trouble, conveyor, .. } = countdown.announced
  stop =
    floor.stops.last_where(each => floor.steps[cause].has(each.station)) else panic("it has a stop")
  @heard[station] = Heard { word, stop_serial: stop.serial }
  minutes = floor.minutes_left(countdown)
  "{word} s{station} {trouble} {minutes} {conveyor} s{stop.station} {stop.fault.name}\n"
}

fn Floor.minutes_left(self, countdown: Countdown) -> Int {
  var minutes = 0
  while @ms + 60_000 * minutes < countdown.due { minutes += 1 }
  minutes
}

// The last notice that a subscriber with no limit should have had.
pub fn Floor.notice(self, station: StationId) -> Text {
  var pager = Pager()
  pager.catch_up(self, station)
}

// A query for each station and each conveyor, with the reply that it should get.
pub fn Floor.queries(self) -> List<(Text, Text)> {
  stations = List.filled_by(@cycles.size, i => {
    status = if @is_stopped(i) { "stopped" } else { "running" }
    ("STATION s{i}", "OK {status} {@counters[i]}")
  })

  stations + @conveyors.map(conveyor => {
    Conveyor { name, entered, left, .. } = conveyor
    ("CONVEYOR {name}", "OK {entered - left} {entered} {left}")
  })
}
