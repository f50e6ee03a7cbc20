// The plant's layout, which is read from a file at startup and never changes while the broker runs.
import json { Json }
import ./cycles

const max_stations = 1_000
const max_conveyors = 2_000
const max_members = 16

// A name is one word of the protocol.
pub type Name = Text where is_name(it), "must be 1 to 64 letters, digits, '-' or '_'"

fn is_name(text: Str) -> Bool {
  1 <= text.size <= 64 and text.bytes.all(c => c is 'a'..='z' | 'A'..='Z' | '0'..='9' | '-' | '_')
}

pub type Seconds = Decimal(3)
pub type CycleSeconds = Seconds where 0 < it <= 86_400
pub type Load = Int where 0 <= it <= 1_000_000  // A number of pieces on one conveyor.
pub type Capacity = Load where it >= 1

// ## The file

pub data StationEntry is Json { name: Name, cycle_seconds: CycleSeconds }

// Stations that work side by side, so that each piece goes through just one of them.
pub data BankEntry is Json { name: Name, stations: List<Name> }

pub data ConveyorEntry is Json {
  name: Name,
  from: Name,
  to: Name,
  capacity: Capacity,
  starts_with: Load = 0,  // What's on it when the broker first hears of it.
}

pub data Layout is Json {
  stations: List<StationEntry>,
  banks: List<BankEntry> = [],
  conveyors: List<ConveyorEntry> = [],
}

pub type LayoutError =
  | too_many_stations
  | too_many_conveyors
  | repeated_station(Name)
  | repeated_conveyor(Name)
  | unknown_station(Name)
  | same_ends(Name)
  | overfull(Name)
  | bank_size(Name)
  | bank_name_taken(Name)
  | unknown_member(Name)
  | repeated_member(Name)
  | member_as_end(Name)

pub LayoutError is Shown {
  fn text(self) -> LogLine {
    match self {
      :too_many_stations => "the plant has more than {max_stations} stations"
      :too_many_conveyors => "the plant has more than {max_conveyors} conveyors"
      :repeated_station(name) => "two stations are named {name}"
      :repeated_conveyor(name) => "two conveyors are named {name}"
      :unknown_station(name) => "a conveyor names the station {name}, which isn't listed"
      :same_ends(name) => "the conveyor {name} leads from a station or a bank to itself"
      :overfull(name) => "the conveyor {name} starts with more than its capacity"
      :bank_size(name) => "the bank {name} must have 2 to {max_members} stations"
      :bank_name_taken(name) => "the bank {name} has the name of a station or of another bank"
      :unknown_member(name) => "a bank names the station {name}, which isn't listed"
      :repeated_member(name) => "the station {name} is listed twice in the banks"
      :member_as_end(name) => "a conveyor names the station {name}, and must name its bank instead"
    }
  }
}

// ## The plant

// Positions in `Plant.stations`, `Plant.steps` and `Plant.conveyors`.
pub type StationId = Size
pub type StepId = Size
pub type ConveyorId = Size

pub data Station { name: Name, cycle_ms: Size, step: StepId }

// One step of a line, which is a bank or a station that works alone. `cycle_ms` is its members'
// together, with none of them stopped.
pub data Step { members: List<StationId>, cycle_ms: Size }

pub data Conveyor { name: Name, from: StepId, to: StepId, capacity: Capacity, starts_with: Load }

pub type Plant {
  pub readonly stations: List<Station> = [],
  pub readonly steps: List<Step> = [],
  pub readonly conveyors: List<Conveyor> = [],
  pub readonly line_cycles_ms: List<Size> = [],  // For each step, the slowest cycle on its line.
  station_ids: Map<Text, StationId> = Map(),
  step_ids: Map<Text, StepId> = Map(),
  conveyor_ids: Map<Text, ConveyorId> = Map(),
}
  // No two conveyors share a name, so none shares another's count.
  claim every id, conveyor in @conveyors { @conveyor_ids.get(conveyor.name) == id }

  // Nor do two stations, and a name leads to the station or the conveyor that has it.
  claim every id, station in @stations { @station_ids.get(station.name) == id }
  claim every name, id in @station_ids { id < @stations.size and @stations[id].name == name }
  claim every name, id in @conveyor_ids { id < @conveyors.size and @conveyors[id].name == name }
  claim every _, id in @step_ids { id < @steps.size }
  claim every conveyor in @conveyors { conveyor.from < @steps.size and conveyor.to < @steps.size }

  // Each station is a member of its own step, and of no other.
  claim every id, station in @stations {
    station.step < @steps.size and @steps[station.step].members.has(id)
  }

  claim every id, step in @steps {
    every member in step.members { member < @stations.size and @stations[member].step == id }
  }

  // A step has a member that's no faster than it is, and takes the cycle of one that works alone.
  claim every step in @steps {
    step.members.first() is some(first)
      and first < @stations.size
      and step.cycle_ms <= @stations[first].cycle_ms
      and (step.members.size > 1 or step.cycle_ms == @stations[first].cycle_ms)
  }

pub fn Plant.new(layout: Layout) -> Plant fails LayoutError {
  if layout.stations.size > max_stations { fail LayoutError.too_many_stations }
  if layout.conveyors.size > max_conveyors { fail LayoutError.too_many_conveyors }

  banks = banks_by_member(layout)
  var plant = Plant {}
  for entry in layout.stations {
    plant.add_station(entry, banks.get(entry.name) else entry.name)
  }

  for entry in layout.conveyors { plant.add_conveyor(entry) }
  plant.line_cycles_ms = slowest_by_line(plant.steps, plant.conveyors)
  plant
}

// Spreads the slower cycle across each conveyor, until the ends of every one agree.
fn slowest_by_line(steps: [Step], conveyors: [Conveyor]) -> List<Size> {
  var slowest = steps.map(step => step.cycle_ms)
  while conveyors.any(conveyor => slowest[conveyor.from] != slowest[conveyor.to]) {
    for conveyor in conveyors {
      slower = max(slowest[conveyor.from], slowest[conveyor.to])
      slowest[conveyor.from] = slower
      slowest[conveyor.to] = slower
    }
  }

  slowest
}

// Checks the banks, and returns the name of each member's bank.
fn banks_by_member(layout: Layout) -> Map<Name, Name> {
  stations = Set.of(layout.stations.map(entry => entry.name))
  var names = Set<Name>(), by_member = Map<Name, Name>()
  for bank in layout.banks {
    name = bank.name
    if not 2 <= bank.stations.size <= max_members { fail LayoutError.bank_size(name) }
    if stations.has(name) or not names.add(name) { fail LayoutError.bank_name_taken(name) }
    for member in bank.stations {
      if not stations.has(member) { fail LayoutError.unknown_member(member) }
      if by_member.has(member) { fail LayoutError.repeated_member(member) }
      by_member[member] = name
    }
  }

  by_member
}

fn Plant.add_station(edit self, entry: StationEntry, step_name: Name) {
  if @station_ids.has(entry.name) { fail LayoutError.repeated_station(entry.name) }
  (id, cycle_ms) = (@stations.size, entry.cycle_seconds.units)
  step = @step_ids.get(step_name) else @steps.size
  @station_ids[entry.name] = id
  @stations.push(Station { name: entry.name, cycle_ms, step })
  if step == @steps.size {
    @step_ids[step_name] = step
    @steps.push(Step { members: [id], cycle_ms })
  } else {
    members = @steps[step].members + [id]
    together = cycles.combined_ms(members.map(member => @stations[member].cycle_ms))
    @steps[step] = Step { members, cycle_ms: together }
  }
}

fn Plant.add_conveyor(edit self, entry: ConveyorEntry) {
  ConveyorEntry { name, capacity, starts_with, .. } = entry
  (from, to) = (@conveyor_end(entry.from), @conveyor_end(entry.to))
  if @conveyor_ids.has(name) { fail LayoutError.repeated_conveyor(name) }
  if from == to { fail LayoutError.same_ends(name) }
  if starts_with > capacity { fail LayoutError.overfull(name) }

  @conveyor_ids[name] = @conveyors.size
  @conveyors.push(Conveyor { name, from, to, capacity, starts_with })
}

fn Plant.conveyor_end(self, name: Name) -> StepId {
  if @step_ids.get(name) is some(step) { return step }
  if @station_ids.has(name) { fail LayoutError.member_as_end(name) }
  fail LayoutError.unknown_station(name)
}

pub fn Plant.has_banks(self) -> Bool { @steps.size < @stations.size }

pub fn Plant.is_in_bank(self, station: StationId) -> Bool {
  @steps[@stations[station].step].members.size > 1
}

pub fn Plant.find_station(self, name: Str) -> StationId? { @station_ids.get(name) }

pub fn Plant.step_of(self, station: Str) -> StepId? { @stations[try @find_station(station)].step }

pub fn Plant.find_conveyor(self, name: Str) -> ConveyorId? { @conveyor_ids.get(name) }
