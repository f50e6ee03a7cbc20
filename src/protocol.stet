// Turns a line into a request. README.md describes the protocol.
import ./plant { Plant, StationId }
import ./rejection { Rejection }
import ./state { Reason }

// News from the plant's floor, which changes the state.
pub type Report = stop(StationId, Reason) | restart(StationId)

pub type Query = station(StationId)

pub type Request = report(Report) | query(Query)

pub fn parse(plant: Plant, line: [u8]) -> Request fails Rejection {
  text = line.utf8() else fail Rejection.unknown
  words = text.words().list()
  command = words.first() else fail Rejection.unknown
  match command {
    "STOP" => {
      [_, name, ..] = words else fail Rejection.args
      reason = Reason.of(words[2..].join(" ")) else fail Rejection.args
      :report(:stop(station(plant, name), reason))
    }
    "RESTART" => :report(:restart(station(plant, only_argument(words))))
    "STATION" => :query(:station(station(plant, only_argument(words))))
    else => fail Rejection.unknown
  }
}

fn only_argument(words: [Str]) -> Str {
  [_, argument] = words else fail Rejection.args
  argument
}

fn station(plant: Plant, name: Str) -> StationId {
  plant.find_station(name) else fail Rejection.no_station
}
