import big { Integer }

// Returns the cycle of stations that work side by side, whose rates add up. It's rounded to the
// nearest millisecond, or up from halfway, and is at least 1.
pub fn combined_ms(cycles_ms: [Size]) -> Size {
  require not cycles_ms.is_empty() and cycles_ms.all(cycle => cycle >= 1)

  // Another station never slows the work, and one alone keeps its cycle.
  claim result >= 1 and every cycle in cycles_ms { result <= cycle }
  claim if cycles_ms is [only] { result == only }

  if cycles_ms is [only] { return only }

  // Together they make `pieces` in `time_ms`. For 16 stations, that can take over 400 bits.
  var pieces = Integer.from_int(0), time_ms = Integer.from_int(1)
  for done, cycle in cycles_ms {
    invariant pieces.value() >= min(done, 1) and time_ms.value() >= 1
    invariant every i in 0..done { time_ms.value() <= pieces.value() * cycles_ms[i] }

    pieces = pieces.mul_int(cycle).add(time_ms)
    time_ms = time_ms.mul_int(cycle)
  }

  rounded = time_ms.div_rounded(pieces, :half_up)?.to_int()
  max(rounded else panic("it's no longer than any of the cycles"), 1)
}
