// A model of a whole shift: what happens on the plant's floor, and what the broker should then say.
// It's written from NOTES.md and README.md, and must share no code with the broker.
import random
import ./model { Belt, Halt, SmallId }
import ./plant { Name, StationId }

// A number that's beyond the plant's stations or conveyors wraps around.
pub type Event =
  | stop(SmallId, Fault)
  | restart(SmallId)
  | make(SmallId, Pieces)
  | reset(SmallId, Pieces)
  | recount(SmallId, Pieces)
  | late_recount(SmallId, Pieces, fed_since: Pieces, used_since: Pieces)
  | pass_time(Ticks)
  | broker_restarts
  | conveyor_is_removed(SmallId)

pub type Fault = jammed | broken
pub type Pieces = Int where 0 <= it <= 12
pub type Ticks = Int where 0 <= it <= 30

// Generated lists are mostly too short for stops to overlap, so a test draws its shift from a seed.
pub fn random_events(seed: Int, count: Size) -> List<Event> {
  var rng = random.new(seed)
  List.filled_by(count, _ => {
    (id, few) = (SmallId(rng.below(6)), Pieces(rng.below(5)))
    match rng.below(40) {
      0..=5 => Event.stop(id, Fault.all[rng.below(2)])
      6..=13 => :restart(id)
      14..=21 => :make(id, few)
      22..=23 => :reset(id, few)
      24..=27 => :recount(id, few)
      28..=29 => :late_recount(id, few, Pieces(rng.below(3)), Pieces(rng.below(3)))
      30..=36 => :pass_time(Ticks(1 + rng.below(4)))
      37..=38 => :broker_restarts
      else => :conveyor_is_removed(id)
    }
  })
}

data Conveyor { name: Text, belt: Belt, entered: Int, left: Int = 0 }
data Stop { station: StationId, fault: Fault }
data Prospect { cause: StationId, trouble: Text, conveyor: Text, seconds: Int }

// `pieces` are those of the latest prospect, and `own_pieces` those that the announced stop leaves.
data Countdown { announced: Prospect, due: Int, latest: Prospect, pieces: Int, own_pieces: Int }

pub type Floor {
  pub readonly tick_seconds: Int,
  cycles: List<Int>,
  conveyors: List<Conveyor>,
  counters: List<Int>,
  countdowns: List<Countdown?>,
  stops: List<Stop> = [],  // The oldest is first.
  seconds: Int = 0,
}

pub fn Floor.new(tick_seconds: Int, cycles: [Int], belts: [Belt]) -> Floor {
  Floor {
    tick_seconds,
    cycles,
    conveyors: List.filled_by(belts.size, i => Conveyor {
      name: "c{i}",
      belt: belts[i],
      entered: belts[i].load,
    }),
    counters: List.filled(cycles.size, 0),
    countdowns: List<Countdown?>.filled(cycles.size, none),
  }
}

pub fn station_name(station: StationId) -> Name { "s{station}" }

pub fn Floor.plant_file(self) -> Text {
  stations = List.filled_by(@cycles.size, i => {
    "\{\"name\": \"s{i}\", \"cycle_seconds\": {@cycles[i] * @tick_seconds}}"
  })

  conveyors = @conveyors.map(conveyor => {
    Belt { from, to, load, capacity } = conveyor.belt
    "\{\"name\": \"{conveyor.name}\", \"from\": \"s{from}\", \"to\": \"s{to}\", "
      + "\"capacity\": {capacity}, \"starts_with\": {load}}"
  })

  "\{\"stations\": [{stations.join(",")}], \"conveyors\": [{conveyors.join(",")}]}"
}

// ## What happens

// Returns the report that the event causes, if any.
pub fn Floor.undergo(edit self, event: Event) -> Text? {
  match event {
    :stop(id, fault) => return @stop(id % @cycles.size, fault)
    :restart(id) => return @restart(id % @cycles.size)
    :make(id, pieces) => return @make(id % @cycles.size, pieces)
    :reset(id, total) => return @reset(id % @cycles.size, total)
    :recount(..) | :late_recount(..) | :conveyor_is_removed(_) if @conveyors.is_empty() => {}
    :recount(id, found) => return @recount(id % @conveyors.size, found)
    :late_recount(id, found, fed, used) => {
      return @late_recount(id % @conveyors.size, found, fed, used)
    }
    :conveyor_is_removed(id) => _ = @conveyors.remove(id % @conveyors.size)
    :pass_time(ticks) => @seconds += ticks * @tick_seconds
    :broker_restarts => {}
  }

  none
}

fn Floor.stop(edit self, station: StationId, fault: Fault) -> Text {
  match @stops.find_where(stop => stop.station == station) {
    some(at) => @stops[at].fault = fault
    none => @stops.push(Stop { station, fault })
  }

  "STOP s{station} {fault.name}"
}

fn Floor.restart(edit self, station: StationId) -> Text {
  @stops.retain(stop => stop.station != station)
  "RESTART s{station}"
}

fn Floor.make(edit self, station: StationId, pieces: Int) -> Text {
  @counters[station] += pieces
  for edit conveyor in @conveyors {
    if conveyor.belt.from == station { conveyor.entered += pieces }
    if conveyor.belt.to == station { conveyor.left += pieces }
  }

  "COUNT s{station} {@counters[station]}"
}

fn Floor.reset(edit self, station: StationId, total: Int) -> Text {
  @counters[station] = total
  "RESET s{station} {total}"
}

fn Floor.recount(edit self, id: Size, pieces: Int) -> Text {
  edit conveyor = @conveyors[id]
  found = min(pieces, conveyor.belt.capacity)
  conveyor.correct_to(found)
  "RECOUNT {conveyor.name} {found}"
}

// Since this count was made, the conveyor's stations have reported up to `fed` and `used` pieces.
fn Floor.late_recount(edit self, id: Size, pieces: Int, fed: Int, used: Int) -> Text {
  edit conveyor = @conveyors[id]
  Belt { from, to, capacity, .. } = conveyor.belt
  found = min(pieces, capacity)
  (entered, left) = (min(fed, @counters[from]), min(used, @counters[to]))
  conveyor.correct_to(found + entered - left)
  readings = "s{from} {@counters[from] - entered} s{to} {@counters[to] - left}"
  "RECOUNT {conveyor.name} {found} {readings}"
}

fn Conveyor.correct_to(edit self, count: Int) {
  while @entered - @left < count { @entered += 1 }
  while @entered - @left > count { @left += 1 }
}

// ## What the counts say

fn Floor.belts(self) -> List<Belt> {
  @conveyors.map(conveyor => Belt {
    ..conveyor.belt,
    load: (conveyor.entered - conveyor.left).clamp(0, conveyor.belt.capacity),
  })
}

pub fn Floor.stopped(self) -> List<StationId> { @stops.map(stop => stop.station) }

// How each station would come to a halt, if just these were stopped.
pub fn Floor.halts(self, stopped: [StationId]) -> List<Halt?> {
  model.halts(@cycles, @belts(), stopped)
}

pub fn Floor.conveyor_name(self, id: Size) -> Text { @conveyors[id].name }

// How long a station takes to make these pieces if it never has to wait.
pub fn Floor.work_seconds(self, station: StationId, pieces: Int) -> Int {
  pieces * @cycles[station] * @tick_seconds
}

// ## What the broker should say

// Brings the countdowns up to date after an event. If a stop leaves two conveyors in a station's
// way at once, either may be named, and `preferred` chooses.
pub fn Floor.look_ahead(edit self, event: Event, preferred: fn(StationId) -> Name?) {
  stopped = @stopped()
  for station, found in @halts(stopped) {
    before = @countdowns[station].take()
    halt = found else continue
    chosen = halt.troubles.find_where(((_, id)) => preferred(station) == @conveyors[id].name)
    (trouble, conveyor) = halt.troubles[chosen else 0]
    latest = Prospect {
      cause: halt.cause,
      trouble: trouble.name,
      conveyor: @conveyors[conveyor].name,
      seconds: halt.ticks * @tick_seconds,
    }

    due = @seconds + latest.seconds
    pieces = halt.pieces
    @countdowns[station] = Countdown { announced: latest, due, latest, pieces, own_pieces: pieces }

    running = before else continue
    cause = running.announced.cause
    if not stopped.has(cause) or due < running.due { continue }
    is_count = event is not :stop(..) | :restart(_)
    if is_count and latest != running.latest { continue }

    var goes_on = Countdown { ..running, latest, pieces }
    if cause == latest.cause and running.announced.conveyor == latest.conveyor {
      goes_on.own_pieces = pieces
    } else if event is :make(..) | :recount(..) | :late_recount(..) | :conveyor_is_removed(_) {
      own = @halts([cause])[station] else continue
      is_named = own.troubles.any(((_, id)) => @conveyors[id].name == running.announced.conveyor)
      if not is_named or own.pieces != running.own_pieces { continue }
    }

    if is_count and pieces != running.pieces {
      goes_on.due = max(running.due, @seconds + @work_seconds(station, pieces))
    }

    @countdowns[station] = goes_on
  }
}

// The last notice that the station's subscribers should have had.
pub fn Floor.notice(self, station: StationId) -> Text {
  countdown = @countdowns[station] else return "CLEAR s{station}\n"
  Prospect { cause, trouble, conveyor, .. } = countdown.announced
  stop = @stops.first_where(each => each.station == cause) else panic("its stop hasn't ended")
  var minutes = 0
  while @seconds + 60 * minutes < countdown.due { minutes += 1 }
  "WARN s{station} {trouble} {minutes} {conveyor} s{cause} {stop.fault.name}\n"
}

// A query for each station and each conveyor, with the reply that it should get.
pub fn Floor.queries(self) -> List<(Text, Text)> {
  stations = List.filled_by(@cycles.size, i => {
    status = if @stops.any(stop => stop.station == i) { "stopped" } else { "running" }
    ("STATION s{i}", "OK {status} {@counters[i]}")
  })

  stations + @conveyors.map(conveyor => {
    Conveyor { name, entered, left, .. } = conveyor
    ("CONVEYOR {name}", "OK {entered - left} {entered} {left}")
  })
}
