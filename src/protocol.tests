import random
import ./plant { Layout, StationEntry }

fn reason_of(bytes: [u8]) -> Reason {
  plant = Plant(Layout { stations: [StationEntry { name: "doors", cycle_seconds: 60 }] })
  request = parse(plant, concat(["STOP doors ", bytes]))
  :report(:stop(_, reason)) = request else panic("that's not a stop")
  reason
}

// Other encodings use these too, but each is a control or a mark of direction in UTF-8.
const look_alikes: List<Str> = ["\u{82}", "\u{200f}", "\u{2028}"]

type ReasonSize = Int where 1 <= it <= 200

test "any reason in another encoding is accepted, and as much of its ASCII is shown as fits" (
  size: ReasonSize,
  seed: Int,
) {
  var rng = random.new(seed), bytes = List<u8>()
  while bytes.size < size {
    match rng.below(8) {
      0..=3 => bytes.push(u8(0x21 + rng.below(0x5e)))
      4..=6 => bytes.push(u8(0x80 + rng.below(0x80)))
      else => bytes.extend(look_alikes[rng.below(look_alikes.size)])
    }
  }

  bytes.truncate(size)
  bytes[rng.below(size)] = 0xff  // This is never in UTF-8.

  shown = reason_of(bytes)
  (sent_ascii, shown_ascii) = (bytes.filter(b => b < 0x80), shown.bytes.filter(b => b < 0x80))
  expect sent_ascii.starts_with(shown_ascii)
  expect shown_ascii == sent_ascii or shown.size > 196
}

test "a reason that's too long, or has an ASCII control code, is refused in any encoding" {
  reason = each("x".repeat(200), "\u{1b}[2J", "\u{0}", "\u{7f}")
  expect reason_of(concat([reason, [u8(each(0x78, 0xff))]])) fails Rejection.args
}

expect reason_of("ü".repeat(100)) == "ü".repeat(100)
expect reason_of(each(look_alikes)) fails Rejection.args
