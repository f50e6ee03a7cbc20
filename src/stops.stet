// The stops that are going on, and what they mean for the plant's steps.
import server/store
import ./paces { Effect }
import ./plant { Name, Plant, StationId, StepId }

pub const max_reason_size = 200

// Why a station stopped, in its own words. Subscribers see it, so it can't hold a line break or a
// terminal's control code.
pub type Reason = Text
  where it.size <= max_reason_size and not it.chars.any(c => c.is_unsafe_to_print())

// An older stop has a lower number, and no number is used twice.
pub data Stop { number: Int, reason: Reason }

// By station, including any that has left the plant's file.
pub type Stops = store.Table<Name, Stop>

pub fn stopped_oldest_first(stops: Stops, plant: Plant) -> List<StationId> {
  claim every id in result { id < plant.stations.size }
  claim every id, station in plant.stations { result.has(id) == stops.has(station.name) }
  claim every i, older in result {
    every j in i..result.size {
      stops.row(plant.stations[older].name) is some(first)
        and stops.row(plant.stations[result[j]].name) is some(second)
        and first.number <= second.number
    }
  }

  oldest_first = stops.all().to_list().sorted_by(((_, stop)) => stop.number)
  prove every station in plant.stations {
    if stops.has(station.name) {
      any row in oldest_first { row.0 == station.name }
    }
  }

  var ids = List<StationId>()
  for done, row in oldest_first {
    invariant every i in 0..done {
      if plant.find_station(oldest_first[i].0) is some(id) { ids.has(id) }
    }

    // Each stop that's listed is as old as all that are still to come.
    invariant every id in ids {
      id < plant.stations.size
        and stops.row(plant.stations[id].name) is some(listed)
        and every i in done..oldest_first.size { listed.number <= oldest_first[i].1.number }
    }

    if plant.find_station(row.0) is some(id) { ids.push(id) }
  }

  ids
}

// ## For proofs

// A step is stopped only when all of its members are.
pub spec fn is_stopped(stops: Stops, plant: Plant, step: StepId) -> Bool {
  every station in plant.stations { station.step != step or stops.row(station.name) is not none }
}

// One of the plant's stations has a stop that can have this effect. A halt takes a step that's
// stopped, and a slowdown takes a bank that still has a running member.
pub spec fn has_effect(stops: Stops, plant: Plant, station: Name, effect: Effect) -> Bool {
  stops.row(station) is not none
    and plant.find_station(station) is some(id)
    and (effect is :halt) == is_stopped(stops, plant, plant.stations[id].step)
}
