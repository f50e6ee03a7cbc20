// Carries out requests. Nothing here waits or uses a port.
import ./plant { Plant }
import ./protocol { Query, Report }
import ./state { State }

// Brings the saved state into line with the plant's file, which may have changed since the last
// run.
pub fn start(edit state: State, plant: Plant, now: Moment) {
  // Whatever the file says, no counter or tally is lost or changed.
  claim state.has_kept_counts(old state)

  state.add_new_conveyors(plant)
  state.forget_removed_stations(plant)
  state.forget_impossible_warnings(plant)
  state.revise_warnings(plant, :counts, now)
}

// Edits a draft of the State, which is discarded if the report is rejected.
pub fn apply(edit state: State, plant: Plant, report: Report, now: Moment) {
  match report {
    :stop(station, reason) => state.stop(plant.stations[station].name, reason)
    :restart(station) => state.restart(plant.stations[station].name)
    :count(station, total) => state.count_to(plant, station, total)
    :reset(station, total) => state.reset_counter(plant.stations[station].name, total)
    :recount(conveyor, found) => state.recount(plant.conveyors[conveyor], found)
  }

  state.revise_warnings(
    plant,
    if report is :stop(..) | :restart(_) { :stops } else { :counts },
    now,
  )
}

// Returns the reply.
pub fn answer(state: State, plant: Plant, query: Query) -> Text {
  match query {
    :ping => "OK"
    :station(station) => {
      name = plant.stations[station].name
      status = if state.stops.has(name) { "stopped" } else { "running" }
      "OK {status} {state.counter(name)}"
    }
    :conveyor(conveyor) => {
      tally = state.tally(plant.conveyors[conveyor])
      "OK {tally.count()} {tally.entered} {tally.left}"
    }
  }
}
