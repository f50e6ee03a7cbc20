// What the broker saves. Rows are kept by name, so that they outlast a change to the plant's file.
part state/stops, state/counts, state/warnings, state/earlier_builds

import server/saved_state
import server/store
import ./forecast { slowest_cycle_ms }
import ./paces { Effect }
import ./passes { Change }
import ./plant { Conveyor, Load, Name, Plant, Station, StationId, StepId }
import ./rejection { Rejection }
import ./situation { Situation, foresees_halts }
import ./slack { Trouble }
import ./stops { Reason, Stop, Stops, is_stopped }
import ./warnings { Forecast, Threat, Warning, Warnings }

pub type State {
  pub readonly stops: Stops = store.Table(),
  newest_ended_stop: Int = 0,  // The highest number of the stops that have ended.
  counters: store.Table<Name, Total> = store.Table(),  // The last total that each station reported.
  tallies: store.Table<Name, Tally> = store.Table(),

  // A station that will be slowed before it halts has a warning in each.
  pub readonly halt_warnings: Warnings = store.Table(),
  pub readonly slow_warnings: Warnings = store.Table(),

  // These are emptied at startup. See state/earlier_builds.stet.
  old_warnings: store.Table<Name, OldWarning> = store.Table(),
  old_slowdowns: store.Table<Name, OldWarning> = store.Table(),
}

pub fn State.new() -> State { State {} }

pub State is saved_state.Stored {
  fn rules(before: State, after: State, edit _tx: saved_state.Tx) {
    proved require if before.blames_only_stops() { after.blames_only_stops() }
  }
}

// No warning outlasts its stop.
pub spec fn State.blames_only_stops(self) -> Bool {
  every effect: Effect, name: Name {
    if @warnings(effect).row(name) is some(warning) { @stops.row(warning.threat.stop) is not none }
  }
}

pub proof fn new_state_blames_only_stops() { claim State {}.blames_only_stops() }

pub const database = saved_state.Database<State>.new()
