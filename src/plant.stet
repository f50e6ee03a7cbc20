// The plant's layout, which is read from a file at startup and never changes while the broker runs.
import json { Json }

pub const max_stations = 1_000

// A name is one word of the protocol.
pub type Name = Text where is_name(it), "must be 1 to 64 letters, digits, '-' or '_'"

fn is_name(text: Str) -> Bool {
  1 <= text.size <= 64 and text.bytes.all(c => c is 'a'..='z' | 'A'..='Z' | '0'..='9' | '-' | '_')
}

type Seconds = Decimal(3)
pub type CycleSeconds = Seconds where 0 < it <= 86_400

// ## The file

pub data StationEntry is Json { name: Name, cycle_seconds: CycleSeconds }
pub data Layout is Json { stations: List<StationEntry> }

pub type LayoutError = too_many_stations | repeated_station(Name)

pub LayoutError is Shown {
  fn text(self) -> LogLine {
    match self {
      :too_many_stations => "the plant has more than {max_stations} stations"
      :repeated_station(name) => "two stations are named {name}"
    }
  }
}

// ## The plant

// A station's position in `Plant.stations`.
pub type StationId = Size

pub data Station { name: Name, cycle_ms: Size }

pub type Plant {
  pub readonly stations: List<Station> = [],
  station_ids: Map<Text, StationId> = Map(),
}

pub fn Plant.new(layout: Layout) -> Plant fails LayoutError {
  if layout.stations.size > max_stations { fail LayoutError.too_many_stations }

  var plant = Plant {}
  for entry in layout.stations { plant.add_station(entry) }
  plant
}

fn Plant.add_station(edit self, entry: StationEntry) {
  if @station_ids.has(entry.name) { fail LayoutError.repeated_station(entry.name) }
  @station_ids[entry.name] = @stations.size
  @stations.push(Station { name: entry.name, cycle_ms: entry.cycle_seconds.units })
}

pub fn Plant.find_station(self, name: Str) -> StationId? { @station_ids.get(name) }
