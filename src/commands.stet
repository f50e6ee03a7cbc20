// Carries out requests. Nothing here waits or uses a port.
import ./paces { Effect }
import ./plant { Name, Plant }
import ./protocol { Query, Report }
import ./state { State }

// Brings the saved state into line with the plant's file, which may have changed since the last
// run.
pub fn start(edit state: State, plant: Plant, now: Moment) {
  // Whatever the file says, no counter or tally is lost or changed.
  claim state.has_kept_counts(old state)

  // Nor is any stop, though one whose station is out of the file warns nobody.
  claim identical(state.stops, (old state).stops)
  claim state.warns_only_within(plant)
  claim state.warns_in_time(plant, now)
  claim state.blames_rightly(plant)

  state.add_new_conveyors(plant)
  state.move_old_slowdowns()
  for effect in Effect.all {
    state.forget_warnings_outside(plant, effect)
    state.forget_outdated_warnings(plant, effect)
  }

  state.revise_warnings(plant, :counts, now)
  for effect in Effect.all { state.share_countdowns(plant, effect) }
}

// Edits a draft of the State, which is discarded if the report is rejected.
pub fn apply(edit state: State, plant: Plant, report: Report, now: Moment) {
  claim if report is :stop(..) | :restart(_) | :reset(..) { succeeds }
  claim if succeeds { state.warns_in_time(plant, now) }
  claim if succeeds and (old state).warns_only_within(plant) { state.warns_only_within(plant) }
  claim if succeeds and (old state).blames_rightly(plant) { state.blames_rightly(plant) }
  claim match report {
    :stop(station, reason) => state.stops.row(plant.stations[station].name)?.reason == reason
    :restart(station) => not state.stops.has(plant.stations[station].name)
    :count(..) | :reset(..) | :recount(..) => identical(state.stops, (old state).stops)
  }

  // Only its own station's restart ends a stop. Until then it keeps its age, and only a new report
  // of it changes its reason.
  claim every name: Name {
    if (old state).stops.row(name) is some(was)
        and not (report is :restart(id) and plant.stations[id].name == name) {
      state.stops.row(name) is some(stop)
        and stop.number == was.number
        and (stop.reason == was.reason
          or (report is :stop(id, _) and plant.stations[id].name == name))
    }
  }

  // Only a count or a recount moves pieces.
  claim if succeeds {
    match report {
      :count(station, total) => every conveyor in plant.conveyors {
        new_pieces = total - (old state).counter(plant.stations[station].name)
        state.has_counted(old state, conveyor, plant.stations[station].step, new_pieces)
      }
      :recount(id, found, readings) => state.tally(plant.conveyors[id]).count()
          == (old state).count_after(plant, plant.conveyors[id], found, readings)
        and state.has_same_counts_except(old state, plant.conveyors[id])
      :stop(..) | :restart(_) | :reset(..) => state.has_same_tallies(old state)
    }
  }

  // A stop or a restart doesn't put off a warning whose own stop goes on, unless another stop in
  // the same bank ends, or an earlier build saved it and `start` has yet to move it. Any other
  // report starts the countdown again if it changes the forecast's threat or time, and leaves time
  // for the station's last pieces if it changes those.
  claim every effect: Effect {
    every station in plant.stations {
      if (old state).warnings(effect).row(station.name) is some(was)
          and state.warnings(effect).row(station.name) is some(warning) {
        if report is :stop(..) | :restart(_) {
          warning.due_ms <= was.due_ms
            or not state.stops.has(was.threat.stop)
            or was.threat.effect != effect
            or (report is :restart(id)
              and (old state).stops.has(plant.stations[id].name)
              and plant.step_of(was.threat.stop) == plant.stations[id].step)
        } else if warning.latest.threat != was.latest.threat
            or warning.latest.time_ms != was.latest.time_ms {
          warning.due_ms == now.ms() + warning.latest.time_ms
        } else {
          warning.due_ms >= now.ms() + warning.latest.work_ms or warning.latest == was.latest
        }
      }
    }
  }

  // A count that leaves a station's forecast alone doesn't put off a warning of that same threat.
  claim if report is :count(..) | :reset(..) | :recount(..) {
    every effect: Effect {
      every station in plant.stations {
        if (old state).warnings(effect).row(station.name) is some(was)
            and state.warnings(effect).row(station.name) is some(warning)
            and warning.latest == was.latest
            and was.threat == was.latest.threat {
          warning.due_ms <= was.due_ms
        }
      }
    }
  }

  match report {
    :stop(station, reason) => state.stop(plant.stations[station].name, reason)
    :restart(station) => state.restart(plant, plant.stations[station])
    :count(station, total) => state.count_to(plant, station, total)
    :reset(station, total) => state.reset_counter(plant.stations[station].name, total)
    :recount(id, found, readings) => state.recount(plant, plant.conveyors[id], found, readings)
  }

  if report is :stop(station, _) | :restart(station) {
    // A station that works alone can't make another step's warnings wrong, so they need no mending.
    prove if not plant.is_in_bank(station) and (old state).blames_rightly(plant) {
      state.blames_rightly(plant)
    }

    state.revise_warnings(plant, :stops, now)
    if plant.is_in_bank(station) {
      for effect in Effect.all {
        state.correct_outdated_warnings(plant, effect)
        state.share_countdowns(plant, effect)
      }
    }
  } else {
    for effect in Effect.all { state.forget_outdated_warnings(plant, effect) }
    state.revise_warnings(plant, :counts, now)
  }
}

// Returns the reply.
pub fn answer(state: State, plant: Plant, query: Query) -> Text {
  match query {
    :ping => "OK"
    :station(station) => {
      name = plant.stations[station].name
      status = if state.stops.has(name) { "stopped" } else { "running" }
      "OK {status} {state.counter(name)}"
    }
    :conveyor(conveyor) => {
      tally = state.tally(plant.conveyors[conveyor])
      "OK {tally.count()} {tally.entered} {tally.left}"
    }
  }
}
