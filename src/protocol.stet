// Turns a line into a request, and a rejection or a notice into a line. README.md describes the
// protocol.
import ./plant { ConveyorId, Load, Name, Plant, StationId }
import ./rejection { Rejection }
import ./state { Readings, Total }
import ./stops { Reason, max_reason_size }
import ./subscription { Limit, Notice }

// News from the plant's floor, which changes the state.
pub type Report =
  | stop(StationId, Reason)
  | restart(StationId)
  | count(StationId, Total)
  | reset(StationId, Total)
  | recount(ConveyorId, Load, Readings?)

pub type Query = ping | station(StationId) | conveyor(ConveyorId)

pub type Request =
  | report(Report)
  | query(Query)
  | watch(List<StationId>, unknown: List<Text>)  // The unknown names are safe to print.
  | within(Limit?)

// A word of a request, as it was sent. It needn't be UTF-8.
type Word = [u8]

pub fn parse(plant: Plant, line: [u8]) -> Request fails Rejection {
  // A stop that names a station is accepted, whatever follows the name.
  claim if line.words().list() is ["STOP", name, ..]
      and plant.find_station(name.utf8_lossy()) is some(id) {
    succeeds and result is :report(:stop(stopped, _)) and stopped == id
  }

  // So is a WATCH, for every station that it names, whatever else it names.
  claim if line.words().list() is ["WATCH", _, ..] {
    succeeds and result is :watch(stations, _) and every name in line.words().list()[1..] {
      if plant.find_station(name.utf8_lossy()) is some(id) { stations.has(id) }
    }
  }

  words = line.words().list()
  command = words.first() else fail Rejection.unknown
  arguments = words[1..]
  match command {
    "STOP" => {
      name = arguments.first() else fail Rejection.args
      :report(:stop(station(plant, name), read_reason(arguments[1..])))
    }
    "RESTART" => :report(:restart(station(plant, only_argument(arguments))))
    "COUNT" => {
      (name, total) = name_and_number(arguments)
      :report(:count(station(plant, name), total))
    }
    "RESET" => {
      (name, total) = name_and_number(arguments)
      :report(:reset(station(plant, name), total))
    }
    "RECOUNT" => :report(read_recount(plant, arguments))
    "CONVEYOR" => :query(:conveyor(conveyor(plant, only_argument(arguments))))
    "STATION" => :query(:station(station(plant, only_argument(arguments))))
    "PING" => if arguments.is_empty() { :query(:ping) } else { fail Rejection.args }
    "WATCH" => {
      if arguments.is_empty() { fail Rejection.args }
      stations = arguments.filter_map(name => plant.find_station(name.utf8_lossy()))
      :watch(stations, unknown_names(plant, arguments))
    }
    "WITHIN" => :within(read_limit(only_argument(arguments)))
    else => fail Rejection.unknown
  }
}

// A stop counts whatever its reason, so the reason is made safe to print, and then cut to fit.
fn read_reason(words: [Word]) -> Reason {
  Reason(safe_to_print(words.join(" ")).first_bytes(max_reason_size))
}

// Returns each name that's no station's once. They're compared as sent, since two can look alike.
fn unknown_names(plant: Plant, names: [Word]) -> List<Text> {
  var unknown = Set<List<u8>>()
  for name in names {
    if plant.find_station(name.utf8_lossy()) is none { unknown.add(name) }
  }

  unknown.map(name => safe_to_print(name))
}

fn safe_to_print(sent: [u8]) -> Text {
  var shown = ""
  for c in sent.utf8_lossy().chars {
    shown.push_char(if c.is_unsafe_to_print() { '\u{fffd}' } else { c })
  }

  shown
}

// The checks are in the order that NOTES.md gives for a RECOUNT's mistakes. The last, for a reading
// that's ahead, needs the saved counters, so it's in `State.recount`.
fn read_recount(plant: Plant, arguments: [Word]) -> Report {
  // An argument is missing, extra or malformed.
  (name, found) = name_and_number(arguments.first_items(2))
  pairs = arguments[2..].chunks(2).map(pair => name_and_number(pair))
  known = plant.find_conveyor(name.utf8_lossy())
  if pairs.size == 1 or (readings_needed(plant, known) is some(needed) and pairs.size > needed) {
    fail Rejection.args
  }

  // The conveyor is unknown, or else a station is.
  id = known else fail Rejection.no_conveyor
  totals = Map.of(pairs, ((member, total)) => (station(plant, member), total))

  // There are too many pieces, or the stations aren't those at the conveyor's two ends.
  counted = plant.conveyors[id]
  if found > counted.capacity { fail Rejection.args }
  if pairs.is_empty() { return :recount(id, found, none) }
  (from, to) = (plant.steps[counted.from].members, plant.steps[counted.to].members)
  readings = Readings {
    from: from.map(member => totals.get(member) else fail Rejection.args),
    to: to.map(member => totals.get(member) else fail Rejection.args),
  }

  :recount(id, found, readings)
}

// A long RECOUNT has a reading for each station at the conveyor's ends. For an unknown conveyor,
// that number is only certain in a plant without banks.
fn readings_needed(plant: Plant, known: ConveyorId?) -> Int? {
  id = known else return if plant.has_banks() { none } else { 2 }
  counted = plant.conveyors[id]
  plant.steps[counted.from].members.size + plant.steps[counted.to].members.size
}

fn read_limit(word: Word) -> Limit? {
  if word == "all" { return none }
  some(Limit.of(number(word)) else fail Rejection.args)
}

fn only_argument(arguments: [Word]) -> Word {
  [argument] = arguments else fail Rejection.args
  argument
}

fn name_and_number(words: [Word]) -> (Word, Total) {
  [name, digits] = words else fail Rejection.args
  (name, number(digits))
}

fn number(digits: Word) -> Total {
  value = digits.parse_digits(10) else fail Rejection.args
  Total.of(value) else fail Rejection.args
}

fn station(plant: Plant, name: Word) -> StationId {
  plant.find_station(name.utf8_lossy()) else fail Rejection.no_station
}

fn conveyor(plant: Plant, name: Word) -> ConveyorId {
  plant.find_conveyor(name.utf8_lossy()) else fail Rejection.no_conveyor
}

// Only a WATCH lists `names`, which are those that it didn't know.
pub fn rejection_reply(reason: Rejection, names: [Text] = []) -> Text {
  if names.is_empty() { "ERR {reason.name}" } else { "ERR {reason.name} {names.join(" ")}" }
}

pub fn notice_line(name: Name, notice: Notice) -> Text {
  match notice {
    :clear => "CLEAR {name}\n"
    :warning(effect, threat, minutes, reason) => {
      word = match effect {
        :halt => "WARN"
        :slowdown => "SLOW"
      }

      line = "{word} {name} {threat.trouble.name} {minutes} {threat.conveyor} {threat.stop}"
      if reason.is_empty() { "{line}\n" } else { "{line} {reason}\n" }
    }
  }
}
