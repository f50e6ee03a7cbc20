// Saves the stations' stops, which only a restart ends.
part of state

// If the station is already stopped, this only changes the reason.
pub fn State.stop(edit self, station: Name, reason: Reason) {
  claim @stops.row(station)?.reason == reason and @stops.differs_only_at(old @stops, station)

  // A stop keeps its age, and a new one is younger than all the others, even those that have ended.
  claim @stops.row(station) is some(stop) and match (old @stops).row(station) {
    some(was) => stop.number == was.number
    none => @newest_ended_stop < stop.number
      and every row in (old @stops).entries() { row.1.number < stop.number }
  }

  if @stops.update(station, stop => { stop.reason = reason }) { return }
  newest = @stops.all().values().map(stop => stop.number).max() else 0
  @stops.insert(station, Stop { number: max(newest, @newest_ended_stop) + 1, reason })
}

// The warnings that blame the station's step end with its stop, whichever member's stop they name.
pub fn State.restart(edit self, plant: Plant, station: Station) {
  claim not @stops.has(station.name) and @stops.differs_only_at(old @stops, station.name)
  claim @newest_ended_stop >= old @newest_ended_stop
  claim if (old @stops).row(station.name) is some(stop) { @newest_ended_stop >= stop.number }
  claim every name: Name {
    was = (old @halt_warnings).row(name)
    has_ended = (old @stops).has(station.name) and blames(plant, was, station.step)
    @halt_warnings.row(name) == if has_ended { none } else { was }
  }

  claim every name: Name {
    was = (old @slow_warnings).row(name)
    has_ended = (old @stops).has(station.name) and blames(plant, was, station.step)
    @slow_warnings.row(name) == if has_ended { none } else { was }
  }

  ended = @stops.get(station.name) else return
  @newest_ended_stop = max(@newest_ended_stop, ended.number)
  @stops.remove(station.name)
  forget_blaming(edit @halt_warnings, plant, station.step)
  forget_blaming(edit @slow_warnings, plant, station.step)
}

fn forget_blaming(edit saved: Warnings, plant: Plant, step: StepId) {
  claim every name: Name {
    was = (old saved).row(name)
    saved.row(name) == if blames(plant, was, step) { none } else { was }
  }

  for name in saved.all().keys() {
    if blames(plant, saved.get(name), step) { saved.remove(name) }
  }
}

fn blames(plant: Plant, saved: Warning?, step: StepId) -> Bool {
  saved is some(warning) and plant.step_of(warning.threat.stop) == step
}
