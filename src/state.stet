// What the broker saves. Rows are kept by name, so that they outlast a change to the plant's file.
import server/saved_state
import server/store
import ./plant { Name }

// Why a station stopped, in its own words. Subscribers see it, so it can't hold a line break or a
// terminal's control code.
pub type Reason = Text where it.size <= 200 and not it.chars.any(c => c.is_unsafe_to_print())

// Of the stops that haven't ended, an older one has a lower number.
pub data Stop { number: Int, reason: Reason }

pub type State { pub readonly stops: store.Table<Name, Stop> = store.Table() }

pub State is store.Tables

pub State is saved_state.Stored {
  fn rules(_before: State, _after: State, edit _tx: saved_state.Tx) {}
}

pub const database = saved_state.Database<State>.new()

// ## Stops

// If the station is already stopped, this only changes the reason.
pub fn State.stop(edit self, station: Name, reason: Reason) {
  if @stops.update(station, stop => { stop.reason = reason }) { return }
  newest = @stops.all().map(row => row.value().number).max() else 0
  @stops.insert(station, Stop { number: newest + 1, reason })
}

pub fn State.restart(edit self, station: Name) { @stops.remove(station) }
