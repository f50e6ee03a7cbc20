// Carries out reports and queries. Nothing here waits or uses a port.
import ./paces { Effect }
import ./passes { Change }
import ./plant { Name, Plant }
import ./protocol { Query, Report }
import ./state { State }

// Brings the saved state into line with the plant's file, which may have changed since the last
// run.
pub fn start(edit state: State, plant: Plant, now: Moment) {
  // Whatever the file says, no counter or tally is lost or changed.
  claim state.has_kept_counts(old state)

  // Nor is any stop, though one whose station is out of the file warns nobody.
  claim identical(state.stops, (old state).stops)
  claim state.stays_in_plant(plant)
  claim state.warns_in_time(plant, now)
  claim state.blames_rightly(plant) and state.blames_only_stops()

  state.add_new_conveyors(plant)
  state.move_old_warnings()
  state.update_warnings(plant, :plant_file, now)
}

// Edits a draft of the State, which is discarded if the report is rejected.
pub fn apply(edit state: State, plant: Plant, report: Report, now: Moment) {
  claim if report is :stop(..) | :restart(_) | :reset(..) { succeeds }
  claim if succeeds { state.warns_in_time(plant, now) }
  claim if succeeds and (old state).blames_only_stops() { state.blames_only_stops() }
  claim if succeeds and (old state).stays_in_plant(plant) { state.stays_in_plant(plant) }
  claim if succeeds and (old state).blames_rightly(plant) { state.blames_rightly(plant) }
  claim match report {
    :stop(station, reason) => state.stops.row(plant.stations[station].name)?.reason == reason
    :restart(station) => not state.stops.has(plant.stations[station].name)
    :count(..) | :reset(..) | :recount(..) => identical(state.stops, (old state).stops)
  }

  // Only its own station's restart ends a stop. Until then it keeps its age, and only a new report
  // of it changes its reason.
  claim every name: Name {
    if (old state).stops.row(name) is some(was)
        and not (report is :restart(id) and plant.stations[id].name == name) {
      state.stops.row(name) is some(stop)
        and stop.number == was.number
        and (stop.reason == was.reason
          or (report is :stop(id, _) and plant.stations[id].name == name))
    }
  }

  // Only a count or a recount moves pieces.
  claim if succeeds {
    match report {
      :count(station, total) => every conveyor in plant.conveyors {
        new_pieces = total - (old state).counter(plant.stations[station].name)
        state.has_counted(old state, conveyor, plant.stations[station].step, new_pieces)
      }
      :recount(id, found, readings) => state.tally(plant.conveyors[id]).count()
          == (old state).count_after(plant, plant.conveyors[id], found, readings)
        and state.has_same_counts_except(old state, plant.conveyors[id])
      :stop(..) | :restart(_) | :reset(..) => state.has_same_tallies(old state)
    }
  }

  claim every effect: Effect {
    has_timed_countdowns(old state, state, plant, effect, report, now)
  }

  match report {
    :stop(station, reason) => state.stop(plant.stations[station].name, reason)
    :restart(station) => state.restart(plant, plant.stations[station])
    :count(station, total) => state.count_to(plant, station, total)
    :reset(station, total) => state.reset_counter(plant.stations[station].name, total)
    :recount(id, found, readings) => state.recount(plant, plant.conveyors[id], found, readings)
  }

  prove if report is :count(station, _) { station < plant.stations.size }

  change: Change = match report {
    :stop(id, _) | :restart(id) => if plant.is_in_bank(id) { :bank_member } else { :lone_station }
    :count(..) | :reset(..) | :recount(..) => :counts
  }

  // A station that works alone can't make another step's warnings wrong.
  prove if change is :lone_station and (old state).blames_rightly(plant) {
    state.blames_rightly(plant)
  }

  state.update_warnings(plant, change, now)
}

// Returns the reply.
pub fn answer(state: State, plant: Plant, query: Query) -> Text {
  match query {
    :ping => "OK"
    :station(station) => {
      name = plant.stations[station].name
      status = if state.stops.has(name) { "stopped" } else { "running" }
      "OK {status} {state.counter(name)}"
    }
    :conveyor(conveyor) => {
      tally = state.tally(plant.conveyors[conveyor])
      "OK {tally.count()} {tally.entered} {tally.left}"
    }
  }
}

// ## For proofs

// What a report does to the countdowns of one effect, whatever it does to the other's.
spec fn has_timed_countdowns(
  before: State,
  after: State,
  plant: Plant,
  effect: Effect,
  report: Report,
  now: Moment,
) -> Bool {
  every station in plant.stations {
    if before.warnings(effect).row(station.name) is some(was)
        and after.warnings(effect).row(station.name) is some(warning) {
      if report is :stop(..) | :restart(_) {
        // A warning starts again if its own stop ends, or another in the same bank.
        warning.carries_on(was, :stops, now)
          or not after.stops.has(was.threat.stop)
          or (report is :restart(id)
            and plant.stations.get(id) is some(restarted)
            and before.stops.has(restarted.name)
            and plant.step_of(was.threat.stop) == restarted.step)
      } else {
        warning.carries_on(was, :counts, now)
      }
    }
  }
}
