// Works out which stop will halt each station, and when.
//
// Pieces are taken to flow evenly, with every station working as fast as its cycle time and its
// conveyors allow. The time that a piece spends riding a conveyor is left out.
import ./plant { ConveyorId, Load, Plant, StationId }
import ./slack { Lead, Link, Trouble }

// What lies ahead for one station if nothing restarts. After `pieces` more, which take `time_ms`,
// the stop at `cause` leaves it starved or blocked at `conveyor`.
pub data Outlook {
  cause: StationId,
  trouble: Trouble,
  conveyor: ConveyorId,
  pieces: Int,
  time_ms: Int,
}

// Returns each station's outlook. It has none if no stop can reach it, or if it's stopped itself.
// `loads` has the pieces on each conveyor, and `stopped` has the oldest stop first.
pub fn forecast(plant: Plant, loads: [Load], stopped: [StationId]) -> List<Outlook?> {
  require loads.size == plant.conveyors.size
  claim result.size == plant.stations.size

  // No station is expected to use more parts than any one of its supplies can give it, or to make
  // more than there's room for. So a stop's warnings reach every station that's tied to it.
  claim every id, conveyor in plant.conveyors {
    if pieces_left(result, stopped, conveyor.from) is some(fed) {
      pieces_left(result, stopped, conveyor.to) is some(used) and used <= loads[id] + fed
    }
  }

  claim every id, conveyor in plant.conveyors {
    if pieces_left(result, stopped, conveyor.to) is some(used) {
      pieces_left(result, stopped, conveyor.from) is some(fed)
        and loads[id] + fed - used <= conveyor.capacity
    }
  }

  // An outlook blames a station that's stopped, and names a conveyor that ends up empty or full.
  claim every station, found in result {
    if found is some(outlook) { stopped.has(outlook.cause) and not stopped.has(station) }
  }

  claim every station, found in result {
    if found is some(outlook) { runs_out(result, stopped, plant, loads, station, outlook) }
  }

  // A station's last pieces take no less than its own cycle each, and no more than the slowest one.
  claim every station, found in result {
    if found is some(outlook) {
      outlook.pieces >= 0
        and outlook.pieces * plant.stations[station].cycle_ms <= outlook.time_ms
        and outlook.time_ms <= outlook.pieces * slowest_cycle_ms(plant)
    }
  }

  links = slack.links_by_station(plant, loads)
  var leads = List<Lead?>.filled(plant.stations.size, none)
  var causes = List<StationId?>.filled(plant.stations.size, none)

  // A later stop takes the blame only where it halts a station sooner. So if a starved station
  // reports that it has stopped, the blame stays with the stop that starved it.
  for done, stop in stopped {
    invariant slack.is_settled(leads, links) and slack.is_explained(leads, links)
    invariant every i in 0..done { slack.pieces_at(leads, stopped[i]) == 0 }
    invariant every found in causes {
      if found is some(cause) { stopped.has(cause) }
    }

    for station in slack.hold_back(edit leads, links, stop) { causes[station] = stop }
  }

  times = times_to_halt(plant, links, leads)
  List.filled_by(plant.stations.size, station => {
    if stopped.has(station) { return none }
    lead = try leads[station]
    link = lead.held_by else panic("only a stopped station isn't held by a link")
    cause = causes[station] else panic("a lead comes from a stop")
    Outlook {
      cause,
      trouble: link.trouble,
      conveyor: link.conveyor,
      pieces: lead.pieces,
      time_ms: times[station],
    }
  })
}

// Returns how long each station takes to make its last piece, given its lead over the stops.
//
// A station that has 10 pieces left, but can only get 4 ahead of some other station, has to wait
// for that one to make 6. Its time is the longest of all such waits, counting the one for itself.
// Taking the slowest stations first means that a faster one only matters where it shortens a lead.
fn times_to_halt(plant: Plant, links: [List<Link>], over_stops: [Lead?]) -> List<Int> {
  proved require slack.is_by_station(links) and over_stops.size == plant.stations.size
  claim result.size == plant.stations.size
  claim is_not_too_late(result, plant, over_stops)
  claim every station, found in over_stops {
    if found is some(lead) {
      lead.pieces * plant.stations[station].cycle_ms <= result[station]
    }
  }

  var times = List.filled(plant.stations.size, 0), leads = copy over_stops
  pacers = slowest_first(plant)
  for done, pacer in pacers {
    invariant every i in 0..done {
      over_stops[pacers[i]] is none or slack.pieces_at(leads, pacers[i]) == 0
    }

    invariant every each in 0..times.size {
      if slack.pieces_at(leads, each) == 0 { is_not_too_soon(times, plant, over_stops, each) }
    }

    if over_stops[pacer] is none { continue }

    // A station whose lead has yet to reach 0 hasn't had its turn, so it's no slower than this one.
    spec earlier = leads
    prove every each in 0..times.size {
      over_stops[each] is none
        or slack.pieces_at(earlier, each) == 0
        or plant.stations[each].cycle_ms <= plant.stations[pacer].cycle_ms
    }

    held = slack.hold_back(edit leads, links, pacer)
    for timed, station in held {
      invariant every each in 0..times.size {
        if slack.pieces_at(leads, each) == 0 and not held[timed..].has(each) {
          is_not_too_soon(times, plant, over_stops, each)
        }
      }

      awaited = pieces_of(over_stops[station]) - pieces_of(leads[station])
      times[station] = max(times[station], awaited * plant.stations[pacer].cycle_ms)
    }
  }

  times
}

fn slowest_first(plant: Plant) -> List<StationId> {
  claim every id in result { id < plant.stations.size }
  claim every id in 0..plant.stations.size { result.has(id) }
  claim every i, slower in result {
    every j in i..result.size {
      plant.stations[result[j]].cycle_ms <= plant.stations[slower].cycle_ms
    }
  }

  ids = List<StationId>.filled_by(plant.stations.size, id => id)
  ids.sorted_by(id => -plant.stations[id].cycle_ms)
}

fn pieces_of(lead: Lead?) -> Int {
  lead?.pieces else panic("a stop reaches every station that's tied to one that it reaches")
}

// ## For proofs

pub spec fn slowest_cycle_ms(plant: Plant) -> Int {
  claim result >= 0 and every station in plant.stations { station.cycle_ms <= result }

  plant.stations.map(station => station.cycle_ms).max() else 0
}

spec fn is_not_too_late(times: [Int], plant: Plant, leads: [Lead?]) -> Bool {
  every station, time in times {
    if slack.pieces_at(leads, station) is some(pieces) { time <= pieces * slowest_cycle_ms(plant) }
  }
}

spec fn is_not_too_soon(times: [Int], plant: Plant, leads: [Lead?], station: Int) -> Bool {
  pieces = slack.pieces_at(leads, station) else return true
  times.get(station) is some(time)
    and plant.stations.get(station) is some(own)
    and pieces * own.cycle_ms <= time
}

// How many more pieces a station will make, or none if there's no end to them.
spec fn pieces_left(outlooks: [Outlook?], stopped: [StationId], station: StationId) -> Int? {
  if stopped.has(station) { return 0 }
  if station < outlooks.size and outlooks[station] is some(outlook) { outlook.pieces } else { none }
}

spec fn runs_out(
  outlooks: [Outlook?],
  stopped: [StationId],
  plant: Plant,
  loads: [Load],
  station: Int,
  outlook: Outlook,
) -> Bool {
  conveyor = plant.conveyors.get(outlook.conveyor) else return false
  load = loads.get(outlook.conveyor) else return false
  fed = pieces_left(outlooks, stopped, conveyor.from) else return false
  used = pieces_left(outlooks, stopped, conveyor.to) else return false
  match outlook.trouble {
    :starved => conveyor.to == station and load + fed - used == 0
    :blocked => conveyor.from == station and load + fed - used == conveyor.capacity
  }
}
