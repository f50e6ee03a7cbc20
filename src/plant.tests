fn read(text: Str) -> Plant { Plant(json.decode_strict<Layout>(text)) }

fn with_station(name: Str, cycle_seconds: Str) -> Plant {
  read(`{"stations": [{"name": "` + name + `", "cycle_seconds": ` + cycle_seconds + `}]}`)
}

expect with_station("door-foam", "42.5").stations
  == [Station { name: "door-foam", cycle_ms: 42_500, step: 0 }]

expect with_station("doors", each("0", "-1", "86400.001")) fails json.Error { .. }
expect with_station(each("", "two words", "é"), "60") fails json.Error { .. }
expect with_station("x".repeat(65), "60") fails json.Error { .. }
expect with_station("azAZ09-_".repeat(8), each("0.001", "86400")).stations.size == 1

expect Capacity.of(each(0, 1_000_001)) is none

test "two stations can't share a name" {
  entry = StationEntry { name: "doors", cycle_seconds: 60 }
  expect Plant(Layout { stations: [entry, entry] }) fails LayoutError.repeated_station("doors")
}

test "a plant can't have too many stations" {
  stations = List.filled_by(1_001, i => StationEntry { name: "s{i}", cycle_seconds: 60 })
  expect Plant(Layout { stations }) fails LayoutError.too_many_stations
}

const belt = ConveyorEntry { name: "belt", from: "a", to: "b", capacity: 5 }

fn with_conveyors(conveyors: List<ConveyorEntry>) -> Plant {
  stations: List<StationEntry> = [
    StationEntry { name: "a", cycle_seconds: 60 },
    StationEntry { name: "b", cycle_seconds: 60 },
  ]
  Plant(Layout { stations, conveyors })
}

test "a conveyor joins two of the plant's stations, and holds no more than its capacity" {
  expect with_conveyors([ConveyorEntry { ..belt, starts_with: 5 }]).conveyors
    == [Conveyor { name: "belt", from: 0, to: 1, capacity: 5, starts_with: 5 }]
  expect with_conveyors([ConveyorEntry { ..belt, starts_with: 6 }]) fails :overfull("belt")
  expect with_conveyors([ConveyorEntry { ..belt, from: "c" }]) fails :unknown_station("c")
  expect with_conveyors([ConveyorEntry { ..belt, to: "c" }]) fails :unknown_station("c")
  expect with_conveyors([ConveyorEntry { ..belt, to: "a" }]) fails :same_ends("belt")
  expect with_conveyors([belt, belt]) fails :repeated_conveyor("belt")
  expect with_conveyors(List.filled(2_001, belt)) fails :too_many_conveyors
}

test "a bank of up to 16 stations is one step, whose rates add up" {
  stations = List.filled_by(17, i => StationEntry { name: "s{i}", cycle_seconds: 80 })
  bank = BankEntry { name: "bank", stations: stations[1..].map(entry => entry.name) }
  steps = Plant(Layout { stations, banks: [bank] }).steps
  expect steps.map(step => (step.members.size, step.cycle_ms)) == [(1, 80_000), (16, 5_000)]
}
