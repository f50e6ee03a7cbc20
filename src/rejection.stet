// Why a request was rejected. The client gets "ERR" and the case's name, and nothing has changed,
// except that a WATCH still watches the stations that it knows.
pub type Rejection =
  | unknown      // There's no such command.
  | args         // An argument is missing, left over, malformed or out of range.
  | no_station   // The plant has no station of that name.
  | no_conveyor  // The plant has no conveyor of that name.
  | backwards    // The total is lower than the last one that the station reported.
  | ahead        // A hand count's reading is above the last total that its station reported.
  | range        // More than 10^18 pieces would have entered or left a conveyor.
