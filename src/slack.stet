// Conveyors tie stations together, with some slack. A station can get ahead of the one that feeds
// it only by the pieces on the conveyor between them, and ahead of the one that it feeds only by
// the room on that conveyor. Slack adds up along a chain, so the most that one station can get
// ahead of another is the length of the shortest path between them.
import ./plant { ConveyorId, Load, Plant, StationId }

pub type Trouble =
  | starved  // The station has no parts.
  | blocked  // The station has no room for finished ones.

// How one station holds up its neighbor, `to`, which is in trouble once it's `slack` pieces ahead.
pub data Link { to: StationId, slack: Load, conveyor: ConveyorId, trouble: Trouble }

// Returns the links from each station. `loads` has the pieces on each conveyor.
pub fn links_by_station(plant: Plant, loads: [Load]) -> List<List<Link>> {
  var links = List.filled(plant.stations.size, List<Link>())
  for id, conveyor in plant.conveyors {
    load = loads[id]
    room = conveyor.capacity - load
    links[conveyor.from].push(Link {
      to: conveyor.to,
      slack: load,
      conveyor: id,
      trouble: :starved,
    })

    links[conveyor.to].push(Link {
      to: conveyor.from,
      slack: room,
      conveyor: id,
      trouble: :blocked,
    })
  }

  links
}

// How many more pieces a station can make while some stations, the sources, make none. `held_by` is
// the link that runs out then. A source doesn't have one.
pub data Lead { pieces: Int, held_by: Link? }

// Makes `source` one more of the sources, and shortens the leads to match. A station's lead is none
// if no conveyors tie it to a source. Returns the stations whose leads changed, some more than
// once.
pub fn hold_back(
  edit leads: List<Lead?>,
  links: [List<Link>],
  source: StationId,
) -> List<StationId> {
  if is_within(leads[source], 0) { return [] }
  leads[source] = Lead { pieces: 0, held_by: none }

  // The stations from `next` on have yet to pass their change on to their neighbors.
  var changed: List<StationId> = [source], next = 0
  while next < changed.size {
    station = changed[next]
    lead = leads[station]?.pieces else panic("a station that changed has a lead")
    for link in links[station] {
      pieces = lead + link.slack
      if is_within(leads[link.to], pieces) { continue }
      leads[link.to] = Lead { pieces, held_by: link }
      changed.push(link.to)
    }

    next += 1
  }

  changed
}

fn is_within(lead: Lead?, pieces: Int) -> Bool { lead is some(known) and known.pieces <= pieces }
