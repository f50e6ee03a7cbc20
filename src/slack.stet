// Conveyors tie stations together, with some slack. A station can get ahead of the one that feeds
// it only by the pieces on the conveyor between them, and ahead of the one that it feeds only by
// the room on that conveyor. Slack adds up along a chain, so the most that one station can get
// ahead of another is the length of the shortest path between them.
import ./plant { Conveyor, ConveyorId, Load, Plant, StationId }

pub type Trouble =
  | starved  // The station has no parts.
  | blocked  // The station has no room for finished ones.

// How a station holds up its neighbor, `to`, which is in trouble once it's `slack` pieces ahead.
pub data Link {
  from: StationId,
  to: StationId,
  slack: Load,
  conveyor: ConveyorId,
  trouble: Trouble,
}

// Returns the links from each station. `loads` has the pieces on each conveyor.
pub fn links_by_station(plant: Plant, loads: [Load]) -> List<List<Link>> {
  claim result.size == plant.stations.size
  claim every id, conveyor in plant.conveyors { has_links(result, conveyor, loads[id]) }
  claim every station, own in result {
    every link in own { link.from == station and is_real(link, plant, loads) }
  }

  var links = List.filled(plant.stations.size, List<Link>())
  for id, conveyor in plant.conveyors {
    Conveyor { from, to, capacity, .. } = conveyor
    load = loads[id]
    links[from].push(Link { from, to, slack: load, conveyor: id, trouble: :starved })
    links[to].push(Link {
      from: to,
      to: from,
      slack: capacity - load,
      conveyor: id,
      trouble: :blocked,
    })
  }

  links
}

pub spec fn has_links(links: [List<Link>], conveyor: Conveyor, load: Int) -> Bool {
  conveyor.from < links.size
    and conveyor.to < links.size
    and (any link in links[conveyor.from] { link.to == conveyor.to and link.slack == load })
    and (any link in links[conveyor.to] {
      link.to == conveyor.from and link.slack == conveyor.capacity - load
    })
}

pub spec fn is_real(link: Link, plant: Plant, loads: [Load]) -> Bool {
  conveyor = plant.conveyors.get(link.conveyor) else return false
  load = loads.get(link.conveyor) else return false
  match link.trouble {
    :starved => link.from == conveyor.from and link.to == conveyor.to and link.slack == load
    :blocked => link.from == conveyor.to
      and link.to == conveyor.from
      and link.slack == conveyor.capacity - load
  }
}

// How many more pieces a station can make while some stations, the sources, make none. `held_by` is
// the link that runs out then. A source doesn't have one.
pub data Lead { pieces: Size, held_by: Link? }

// Makes `source` one more of the sources, and shortens the leads to match. A station's lead is none
// if no conveyors tie it to a source. Returns the stations whose leads changed, some more than
// once.
pub fn hold_back(
  edit leads: List<Lead?>,
  links: [List<Link>],
  source: StationId,
) -> List<StationId> {
  proved require is_by_station(links)
  claim leads.size == old leads.size
  claim pieces_at(leads, source) == 0
  claim has_only_shortened(leads, old leads)
  claim every station in 0..leads.size {
    result.has(station) or pieces_at(leads, station) == pieces_at(old leads, station)
  }

  claim if is_settled(old leads, links) { is_settled(leads, links) }
  claim if is_explained(old leads, links) { is_explained(leads, links) }

  if is_within(leads[source], 0) { return [] }
  leads[source] = Lead { pieces: 0, held_by: none }

  // The stations from `next` on have yet to pass their change on to their neighbors.
  var changed: List<StationId> = [source], next = 0
  while next < changed.size {
    // Only the links from those stations can still shorten a lead.
    invariant if is_settled(old leads, links) { is_settled_except(leads, links, changed[next..]) }

    station = changed[next]
    lead = leads[station]?.pieces else panic("a station that changed has a lead")
    for done, link in links[station] {
      invariant pieces_at(leads, station) == lead
      invariant if is_settled(old leads, links) { is_settled_except(leads, links, changed[next..]) }
      invariant every i in 0..done {
        is_at_most(leads, links[station][i].to, lead + links[station][i].slack)
      }

      pieces = lead + link.slack
      if is_within(leads[link.to], pieces) { continue }
      leads[link.to] = Lead { pieces, held_by: link }
      changed.push(link.to)
    }

    next += 1
  }

  changed
}

// Returns each station's lead when `source` is the only one.
pub fn leads_over(links: [List<Link>], source: StationId) -> List<Lead?> {
  proved require is_by_station(links)

  var leads = List<Lead?>.filled(links.size, none)
  _ = hold_back(edit leads, links, source)
  leads
}

fn is_within(lead: Lead?, pieces: Int) -> Bool { lead is some(known) and known.pieces <= pieces }

// ## For proofs

pub spec fn is_by_station(links: [List<Link>]) -> Bool {
  every station, own in links {
    every link in own { link.from == station }
  }
}

pub spec fn pieces_at(leads: [Lead?], station: Int) -> Int? {
  if 0 <= station < leads.size and leads[station] is some(lead) { lead.pieces } else { none }
}

pub spec fn is_at_most(leads: [Lead?], station: Int, limit: Int) -> Bool {
  pieces_at(leads, station) is some(pieces) and pieces <= limit
}

pub spec fn has_only_shortened(leads: [Lead?], before: [Lead?]) -> Bool {
  every station in 0..before.size {
    if pieces_at(before, station) is some(pieces) { is_at_most(leads, station, pieces) }
  }
}

// No lead is too long: no station gets further ahead of a neighbor than their link allows.
pub spec fn is_settled(leads: [Lead?], links: [List<Link>]) -> Bool {
  is_settled_except(leads, links, [])
}

spec fn is_settled_except(leads: [Lead?], links: [List<Link>], waiting: [StationId]) -> Bool {
  every station, own in links {
    if pieces_at(leads, station) is some(pieces) and not waiting.has(station) {
      every link in own { is_at_most(leads, link.to, pieces + link.slack) }
    }
  }
}

// No lead is too short: a station that's held by a link has used up all of that link's slack.
pub spec fn is_explained(leads: [Lead?], links: [List<Link>]) -> Bool {
  every station, found in leads {
    if found is some(lead) and lead.held_by is some(link) {
      link.to == station
        and link.from < links.size
        and links[link.from].has(link)
        and is_at_most(leads, link.from, lead.pieces - link.slack)
    }
  }
}
