// Saves the stations' stops, which only a restart ends.
part of state

// If the station is already stopped, this only changes the reason.
pub fn State.stop(edit self, station: Name, reason: Reason) {
  claim @stops.row(station)?.reason == reason and @stops.differs_only_at(old @stops, station)

  // A stop keeps its age, and a new one is younger than all the others, even those that have ended.
  claim @stops.row(station) is some(stop) and match (old @stops).row(station) {
    some(was) => stop.number == was.number
    none => @newest_ended_stop < stop.number
      and every row in (old @stops).entries() { row.1.number < stop.number }
  }

  if @stops.update(station, stop => { stop.reason = reason }) { return }
  newest = @stops.all().values().map(stop => stop.number).max() else 0
  @stops.insert(station, Stop { number: max(newest, @newest_ended_stop) + 1, reason })
}

// The warnings that blame the station's step end with its stop, whichever member's stop they name.
pub fn State.restart(edit self, plant: Plant, station: Station) {
  claim not @stops.has(station.name) and @stops.differs_only_at(old @stops, station.name)
  claim @newest_ended_stop >= old @newest_ended_stop
  claim if (old @stops).row(station.name) is some(stop) { @newest_ended_stop >= stop.number }
  claim every effect: Effect, name: Name {
    was = (old self).warnings(effect).row(name)
    has_ended = (old @stops).has(station.name) and passes.blames(plant, was, station.step)
    @warnings(effect).row(name) == if has_ended { none } else { was }
  }

  ended = @stops.get(station.name) else return
  @newest_ended_stop = max(@newest_ended_stop, ended.number)
  @stops.remove(station.name)
  for effect in Effect.all {
    passes.forget_blaming(edit @warnings(effect), plant, station.step)
  }
}
