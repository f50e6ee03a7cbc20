fn read(text: Str) -> Plant { Plant(json.decode_strict<Layout>(text)) }

fn with_station(name: Str, cycle_seconds: Str) -> Plant {
  read(`{"stations": [{"name": "` + name + `", "cycle_seconds": ` + cycle_seconds + `}]}`)
}

expect with_station("door-foam", "42.5").stations
  == [Station { name: "door-foam", cycle_ms: 42_500 }]

expect with_station("doors", each("0", "-1", "86400.001")) fails json.Error { .. }
expect with_station(each("", "two words", "é"), "60") fails json.Error { .. }

test "two stations can't share a name" {
  entry = StationEntry { name: "doors", cycle_seconds: 60 }
  expect Plant(Layout { stations: [entry, entry] }) fails LayoutError.repeated_station("doors")
}

test "a plant can't have too many stations" {
  stations = List.filled_by(1_001, i => StationEntry { name: "s{i}", cycle_seconds: 60 })
  expect Plant(Layout { stations }) fails LayoutError.too_many_stations
}
