import random
import ./plant { ConveyorEntry, Layout, StationEntry }

// The largest plant, with each conveyor going up to `reach` stations on. A longer one tends to have
// more slack than the short ones beside it, so the route with the fewest conveyors isn't the
// tightest.
fn long_line(edit rng: random.Rng, reach: Int) -> List<ConveyorEntry> {
  jitter = 1 + rng.below(100)
  List.filled_by(2_000, i => {
    from = i % 999
    to = min(from + if i < 999 { 1 } else { 1 + rng.below(reach) }, 999)
    load = Load(210 * (to - from) + rng.below(jitter) - 10)
    ConveyorEntry {
      name: "c{i}",
      from: "s{from}",
      to: "s{to}",
      capacity: 2 * load,
      starts_with: load,
    }
  })
}

fn links_of(conveyors: [ConveyorEntry]) -> List<List<Link>> {
  stations = List.filled_by(1_000, i => StationEntry { name: "s{i}", cycle_seconds: 60 })
  links_by_step(Plant(Layout { stations, conveyors }), conveyors.map(each => each.starts_with))
}

type Reach = Int where 2 <= it <= 10
type Order = as_built | reversed | shuffled

// Every forecast is made of these searches, and takes a step for each change that they return.
test "in any order of the conveyors, a search finds the same leads with a few changes for each" (
  reach: Reach,
  order: Order,
  seed: Int,
) {
  var rng = random.new(seed), conveyors = long_line(edit rng, reach)
  usual = links_of(conveyors)
  match order {
    :as_built => {}
    :reversed => conveyors.reverse()
    :shuffled => rng.shuffle(edit conveyors)
  }

  links = links_of(conveyors)
  var leads = List<Lead?>.filled(1_000, none), usual_leads = copy leads
  for _ in 0..3 {
    source = rng.below(1_000)
    expect hold_back(edit leads, links, source).size <= 5 * conveyors.size
    _ = hold_back(edit usual_leads, usual, source)
    expect leads.map(lead => lead?.pieces) == usual_leads.map(lead => lead?.pieces)
  }
}
