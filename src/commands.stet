// Carries out requests. Nothing here waits or uses a port.
import ./plant { Plant }
import ./protocol { Query, Report }
import ./state { State }

// Edits a draft of the State, which is discarded if the report is rejected.
pub fn apply(edit state: State, plant: Plant, report: Report) {
  match report {
    :stop(station, reason) => state.stop(plant.stations[station].name, reason)
    :restart(station) => state.restart(plant.stations[station].name)
  }
}

// Returns the reply.
pub fn answer(state: State, plant: Plant, query: Query) -> Text {
  match query {
    :station(station) => {
      name = plant.stations[station].name
      if state.stops.has(name) { "OK stopped" } else { "OK running" }
    }
  }
}
