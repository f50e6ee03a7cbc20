// The plants that several files of tests use.
import json
import ./model { Belt }
import ./plant { ConveyorEntry, CycleSeconds, Layout, Plant, StationEntry }

// Every station takes a minute for each piece, and every conveyor has room for 20.
//
//     cabinets --10--> join --5--> pack
//     doors ------4-----^
pub const fridges: Str = embed "../examples/fridges.json"

// The bank foam has fixtures of 120, 120 and 180 seconds, and the other stations take a minute.
//
//     shell --6 of 10--> foam --5 of 10--> join
//     doors ------------12 of 20------------^
pub const foam: Str = embed "../examples/foam.json"

pub fn plant_from(file: Str) -> Plant { Plant(json.decode<Layout>(file)) }

// Its stations are s0, s1 and so on, and its conveyors are c0, c1 and so on.
pub fn plant_of(cycles_ms: [Size], belts: [Belt]) -> Plant {
  stations = List.filled_by(cycles_ms.size, i => StationEntry {
    name: "s{i}",
    cycle_seconds: CycleSeconds.units(cycles_ms[i]),
  })

  conveyors = List.filled_by(belts.size, i => ConveyorEntry {
    name: "c{i}",
    from: "s{belts[i].from}",
    to: "s{belts[i].to}",
    capacity: belts[i].capacity,
  })

  Plant(Layout { stations, conveyors })
}
