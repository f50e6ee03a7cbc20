// Works out which stop will halt each step, and when.
//
// Pieces are taken to flow evenly, with every step working as fast as its cycle time and its
// conveyors allow. The time that a piece spends riding a conveyor is left out.
import ./plant { ConveyorId, Load, Plant, Step, StepId }
import ./slack { Lead, Link, Trouble, pieces_of }

// What lies ahead for one step if nothing restarts. After `pieces` more, which take `time_ms`,
// the stop at `cause` leaves it starved or blocked at `conveyor`.
pub data Outlook {
  cause: StepId,
  trouble: Trouble,
  conveyor: ConveyorId,
  pieces: Int,
  time_ms: Int,
}

// Returns each step's outlook. It has none if no stop can reach it, or if it's stopped itself.
// `loads` has the pieces on each conveyor, `cycles_ms` has each step's present cycle, and `stopped`
// has the oldest stop first.
pub fn forecast(
  plant: Plant,
  loads: [Load],
  cycles_ms: [Size],
  stopped: [StepId],
) -> List<Outlook?> {
  require loads.size == plant.conveyors.size, cycles_ms.size == plant.steps.size
  proved require every id, step in plant.steps { is_fair_cycle(cycles_ms[id], plant, step) }
  claim result.size == plant.steps.size

  // No step is expected to use more parts than any one of its supplies can give it, or to make
  // more than there's room for. So a stop's warnings reach every step that's tied to it.
  claim every id, conveyor in plant.conveyors {
    if pieces_left(result, stopped, conveyor.from) is some(fed) {
      pieces_left(result, stopped, conveyor.to) is some(used) and used <= loads[id] + fed
    }
  }

  claim every id, conveyor in plant.conveyors {
    if pieces_left(result, stopped, conveyor.to) is some(used) {
      pieces_left(result, stopped, conveyor.from) is some(fed)
        and loads[id] + fed - used <= conveyor.capacity
    }
  }

  // An outlook blames a step that's stopped, and names a conveyor that ends up empty or full.
  claim every step, found in result {
    if found is some(outlook) { stopped.has(outlook.cause) and not stopped.has(step) }
  }

  claim every step, found in result {
    if found is some(outlook) { runs_out(result, stopped, plant, loads, step, outlook) }
  }

  // A step's last pieces take no less than its own cycle each, and no more than the slowest one.
  claim every step, found in result {
    if found is some(outlook) {
      outlook.pieces >= 0
        and outlook.pieces * cycles_ms[step] <= outlook.time_ms
        and outlook.time_ms <= outlook.pieces * slowest(cycles_ms)
    }
  }

  claim reaches_neighbors(result, stopped, plant, loads)

  links = slack.links_by_step(plant, loads)
  var leads = List<Lead?>.filled(plant.steps.size, none)
  var causes = List<StepId?>.filled(plant.steps.size, none)

  // A later stop takes the blame only where it halts a step sooner. So if a starved step
  // reports that it has stopped, the blame stays with the stop that starved it.
  for done, stop in stopped {
    invariant slack.is_settled(leads, links) and slack.is_explained(leads, links)
    invariant every i in 0..done { slack.pieces_at(leads, stopped[i]) == 0 }
    invariant every found in causes {
      if found is some(cause) { stopped.has(cause) }
    }

    for step in slack.hold_back(edit leads, links, stop) { causes[step] = stop }
  }

  times = times_to_halt(cycles_ms, links, leads)
  List.filled_by(plant.steps.size, step => {
    if stopped.has(step) { return none }
    lead = try leads[step]
    link = lead.held_by else panic("only a stopped step isn't held by a link")
    cause = causes[step] else panic("a lead comes from a stop")
    Outlook {
      cause,
      trouble: link.trouble,
      conveyor: link.conveyor,
      pieces: lead.pieces,
      time_ms: times[step],
    }
  })
}

// Returns how long each step takes to make its last piece, given its lead over the stops.
//
// A step that has 10 pieces left, but can only get 4 ahead of some other step, has to wait
// for that one to make 6. Its time is the longest of all such waits, counting the one for itself.
// Taking the slowest steps first means that a faster one only matters where it shortens a lead.
fn times_to_halt(cycles_ms: [Size], links: [List<Link>], over_stops: [Lead?]) -> List<Int> {
  proved require slack.is_by_step(links) and over_stops.size == cycles_ms.size
  claim result.size == cycles_ms.size
  claim is_not_too_late(result, cycles_ms, over_stops)
  claim every step, found in over_stops {
    if found is some(lead) { lead.pieces * cycles_ms[step] <= result[step] }
  }

  var times = List.filled(cycles_ms.size, 0), leads = copy over_stops
  pacers = slowest_first(cycles_ms)
  for done, pacer in pacers {
    invariant every i in 0..done {
      over_stops[pacers[i]] is none or slack.pieces_at(leads, pacers[i]) == 0
    }

    invariant every each in 0..times.size {
      if slack.pieces_at(leads, each) == 0 { is_not_too_soon(times, cycles_ms, over_stops, each) }
    }

    if over_stops[pacer] is none { continue }

    // A step whose lead has yet to reach 0 hasn't had its turn, so it's no slower than this one.
    spec earlier = leads
    prove every each in 0..times.size {
      over_stops[each] is none
        or slack.pieces_at(earlier, each) == 0
        or cycles_ms[each] <= cycles_ms[pacer]
    }

    held = slack.hold_back(edit leads, links, pacer)
    for timed, step in held {
      invariant every each in 0..times.size {
        if slack.pieces_at(leads, each) == 0 and not held[timed..].has(each) {
          is_not_too_soon(times, cycles_ms, over_stops, each)
        }
      }

      awaited = pieces_of(over_stops[step]) - pieces_of(leads[step])
      times[step] = max(times[step], awaited * cycles_ms[pacer])
    }
  }

  times
}

pub fn slowest_first(cycles_ms: [Size]) -> List<StepId> {
  claim every id in result { id < cycles_ms.size }
  claim every id in 0..cycles_ms.size { result.has(id) }
  claim every i, slower in result {
    every j in i..result.size { cycles_ms[result[j]] <= cycles_ms[slower] }
  }

  ids = List<StepId>.filled_by(cycles_ms.size, id => id)
  ids.sorted_by(id => -cycles_ms[id])
}

// ## For proofs

pub spec fn slowest_cycle_ms(plant: Plant) -> Int {
  claim result >= 0 and every station in plant.stations { station.cycle_ms <= result }

  plant.stations.map(station => station.cycle_ms).max() else 0
}

// No step is slower than the slowest station, and one that works alone keeps its own cycle.
pub spec fn is_fair_cycle(cycle_ms: Int, plant: Plant, step: Step) -> Bool {
  cycle_ms <= slowest_cycle_ms(plant) and (step.members.size > 1 or cycle_ms == step.cycle_ms)
}

spec fn slowest(cycles_ms: [Size]) -> Int {
  claim result >= 0 and every cycle in cycles_ms { cycle <= result }
  claim result == 0 or cycles_ms.has(result)

  cycles_ms.max() else 0
}

spec fn is_not_too_late(times: [Int], cycles_ms: [Size], leads: [Lead?]) -> Bool {
  every step, time in times {
    if slack.pieces_at(leads, step) is some(pieces) { time <= pieces * slowest(cycles_ms) }
  }
}

spec fn is_not_too_soon(times: [Int], cycles_ms: [Size], leads: [Lead?], step: Int) -> Bool {
  pieces = slack.pieces_at(leads, step) else return true
  times.get(step) is some(time) and cycles_ms.get(step) is some(own) and pieces * own <= time
}

// How many more pieces a step will make, or none if there's no end to them.
spec fn pieces_left(outlooks: [Outlook?], stopped: [StepId], step: StepId) -> Int? {
  if stopped.has(step) { return 0 }
  if step < outlooks.size and outlooks[step] is some(outlook) { outlook.pieces } else { none }
}

spec fn runs_out(
  outlooks: [Outlook?],
  stopped: [StepId],
  plant: Plant,
  loads: [Load],
  step: Int,
  outlook: Outlook,
) -> Bool {
  conveyor = plant.conveyors.get(outlook.conveyor) else return false
  load = loads.get(outlook.conveyor) else return false
  fed = pieces_left(outlooks, stopped, conveyor.from) else return false
  used = pieces_left(outlooks, stopped, conveyor.to) else return false
  match outlook.trouble {
    :starved => conveyor.to == step and load + fed - used == 0
    :blocked => conveyor.from == step and load + fed - used == conveyor.capacity
  }
}

// A halt spreads across every conveyor, and reaches a stopped step's neighbor by the time that
// their slack would last at the slowest cycle.
pub spec fn reaches_neighbors(
  outlooks: [Outlook?],
  stopped: [StepId],
  plant: Plant,
  loads: [Load],
) -> Bool {
  every id, conveyor in plant.conveyors {
    id < loads.size
      and reaches(outlooks, stopped, plant, conveyor.from, conveyor.to, loads[id])
      and reaches(
        outlooks,
        stopped,
        plant,
        conveyor.to,
        conveyor.from,
        conveyor.capacity - loads[id],
      )
  }
}

spec fn reaches(
  outlooks: [Outlook?],
  stopped: [StepId],
  plant: Plant,
  from: StepId,
  to: StepId,
  pieces: Int,
) -> Bool {
  if from >= outlooks.size or to >= outlooks.size { return false }
  if stopped.has(to) { return true }
  if not stopped.has(from) { return outlooks[from] is none or outlooks[to] is not none }
  outlooks[to] is some(outlook) and outlook.time_ms <= pieces * slowest_cycle_ms(plant)
}
