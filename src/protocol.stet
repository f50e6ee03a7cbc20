// Turns a line into a request, and a notice into a line. README.md describes the protocol.
import ./plant { Conveyor, ConveyorId, Load, Name, Plant, StationId }
import ./rejection { Rejection }
import ./state { Readings, Total }
import ./stops { Reason, max_reason_size }
import ./subscription { Limit, Notice }

// News from the plant's floor, which changes the state.
pub type Report =
  | stop(StationId, Reason)
  | restart(StationId)
  | count(StationId, Total)
  | reset(StationId, Total)
  | recount(ConveyorId, Load, Readings?)

pub type Query = ping | station(StationId) | conveyor(ConveyorId)

pub type Request =
  | report(Report)
  | query(Query)
  | watch(List<StationId>, unknown: List<Text>)  // The unknown names are safe to print.
  | within(Limit?)

pub fn parse(plant: Plant, line: [u8]) -> Request fails Rejection {
  // A stop that names a station is accepted, whatever follows the name.
  claim if line.utf8_lossy().words().list() is ["STOP", name, ..]
      and plant.find_station(name) is some(id) {
    succeeds and result is :report(:stop(stopped, _)) and stopped == id
  }

  // So is a WATCH, for every station that it names, whatever else it names.
  claim if line.utf8_lossy().words().list() is ["WATCH", _, ..] {
    succeeds
      and result is :watch(stations, _)
      and every name in line.utf8_lossy().words().list()[1..] {
        if plant.find_station(name) is some(id) { stations.has(id) }
      }
  }

  text = line.utf8_lossy()
  words = text.words().list()
  command = words.first() else fail Rejection.unknown
  match command {
    "STOP" => {
      [_, name, ..] = words else fail Rejection.args
      reason = read_reason(line.words().list()[2..].join(" "))
      :report(:stop(station(plant, name), reason))
    }
    "RESTART" => :report(:restart(station(plant, only_argument(words))))
    "COUNT" => {
      (name, total) = name_and_number(words)
      :report(:count(station(plant, name), total))
    }
    "RESET" => {
      (name, total) = name_and_number(words)
      :report(:reset(station(plant, name), total))
    }
    "RECOUNT" => {
      (name, found) = name_and_number(words.first_items(3))
      pairs = read_pairs(plant, words[3..])
      id = conveyor(plant, name)
      readings = read_readings(plant, plant.conveyors[id], pairs)
      if found > plant.conveyors[id].capacity { fail Rejection.args }
      :report(:recount(id, found, readings))
    }
    "CONVEYOR" => :query(:conveyor(conveyor(plant, only_argument(words))))
    "STATION" => :query(:station(station(plant, only_argument(words))))
    "PING" => if words.size == 1 { :query(:ping) } else { fail Rejection.args }
    "WATCH" => {
      if words.size == 1 { fail Rejection.args }
      stations = words[1..].filter_map(name => plant.find_station(name))
      :watch(stations, unknown_names(plant, line.words().list()[1..]))
    }
    "WITHIN" => :within(read_limit(only_argument(words)))
    else => fail Rejection.unknown
  }
}

// A stop counts whatever its reason, so the reason is made safe to print, and then cut to fit.
fn read_reason(sent: [u8]) -> Reason { Reason(safe_to_print(sent).first_bytes(max_reason_size)) }

// Returns each name that's no station's once. They're compared as sent, since two can look alike.
fn unknown_names(plant: Plant, names: [[u8]]) -> List<Text> {
  var unknown = Set<List<u8>>()
  for name in names {
    if plant.find_station(name.utf8_lossy()) is none { unknown.add(name) }
  }

  unknown.map(name => safe_to_print(name))
}

fn safe_to_print(sent: [u8]) -> Text {
  var shown = ""
  for c in sent.utf8_lossy().chars {
    shown.push_char(if c.is_unsafe_to_print() { '\u{fffd}' } else { c })
  }

  shown
}

// Reads each `station total`. It looks up no name, since a malformed argument is the first mistake
// to report. Only a conveyor that serves a bank takes over two pairs.
fn read_pairs(plant: Plant, words: [Str]) -> List<(Str, Total)> {
  fits_a_bank = plant.has_banks() and words.size > 4 and words.size % 2 == 0
  if not (words.size is 0 | 4 or fits_a_bank) { fail Rejection.args }
  List.filled_by(words.size / 2, i => (words[2 * i], number(words[2 * i + 1])))
}

// The pairs have to name each station at the conveyor's two ends, in any order.
fn read_readings(plant: Plant, counted: Conveyor, pairs: [(Str, Total)]) -> Readings? {
  if pairs.is_empty() { return none }
  (from, to) = (plant.steps[counted.from].members, plant.steps[counted.to].members)
  if pairs.size > from.size + to.size { fail Rejection.args }

  named = pairs.map(((name, _)) => station(plant, name))
  Readings {
    from: from.map(member => pairs[named.find(member) else fail Rejection.args].1),
    to: to.map(member => pairs[named.find(member) else fail Rejection.args].1),
  }
}

fn read_limit(word: Str) -> Limit? {
  if word == "all" { return none }
  some(Limit.of(number(word)) else fail Rejection.args)
}

fn only_argument(words: [Str]) -> Str {
  [_, argument] = words else fail Rejection.args
  argument
}

fn name_and_number(words: [Str]) -> (Str, Total) {
  [_, name, digits] = words else fail Rejection.args
  (name, number(digits))
}

fn number(digits: Str) -> Total {
  value = digits.parse_digits(10) else fail Rejection.args
  Total.of(value) else fail Rejection.args
}

fn station(plant: Plant, name: Str) -> StationId {
  plant.find_station(name) else fail Rejection.no_station
}

fn conveyor(plant: Plant, name: Str) -> ConveyorId {
  plant.find_conveyor(name) else fail Rejection.no_conveyor
}

pub fn notice_line(name: Name, notice: Notice) -> Text {
  match notice {
    :clear => "CLEAR {name}\n"
    :warning(effect, threat, minutes, reason) => {
      word = match effect {
        :halt => "WARN"
        :slowdown => "SLOW"
      }

      line = "{word} {name} {threat.trouble.name} {minutes} {threat.conveyor} {threat.stop}"
      if reason.is_empty() { "{line}\n" } else { "{line} {reason}\n" }
    }
  }
}
