import random
import ./plant { Layout, StationEntry }
import ./plants { foam, plant_from }

fn reason_of(bytes: [u8]) -> Reason {
  plant = Plant(Layout { stations: [StationEntry { name: "doors", cycle_seconds: 60 }] })
  request = parse(plant, concat(["STOP doors ", bytes]))
  :report(:stop(_, reason)) = request else panic("that's not a stop")
  reason
}

// Other encodings use these too, but each is a control or a mark of direction in UTF-8.
const look_alikes: List<Str> = ["\u{82}", "\u{200f}", "\u{2028}"]

type ReasonSize = Int where 1 <= it <= 200

test "any reason in another encoding is accepted, and as much of its ASCII is shown as fits" (
  size: ReasonSize,
  seed: Int,
) {
  var rng = random.new(seed), bytes = List<u8>()
  while bytes.size < size {
    match rng.below(8) {
      0..=3 => bytes.push(u8(0x21 + rng.below(0x5e)))
      4..=6 => bytes.push(u8(0x80 + rng.below(0x80)))
      else => bytes.extend(look_alikes[rng.below(look_alikes.size)])
    }
  }

  bytes.truncate(size)
  bytes[rng.below(size)] = 0xff  // This is never in UTF-8.

  shown = reason_of(bytes)
  (sent_ascii, shown_ascii) = (bytes.filter(b => b < 0x80), shown.bytes.filter(b => b < 0x80))
  expect sent_ascii.starts_with(shown_ascii)
  expect shown_ascii == sent_ascii or shown.size > 196
}

// Parts of a reason, each with what a subscriber should see of it.
const parts: List<(List<u8>, Text)> = [
  ([0x78], "x"),
  ([0x61, 0x20, 0x09, 0x0d, 0x0c, 0x62], "a b"),
  ([0xc3, 0xa9], "é"),
  ([0xe6, 0x89, 0x89], "扉"),
  ([0xf0, 0x9f, 0x9a, 0xaa], "🚪"),
  ([0x00], "\u{fffd}"),
  ([0x0b], "\u{fffd}"),
  ([0x1b], "\u{fffd}"),
  ([0x7f], "\u{fffd}"),
  ([0xc2, 0x9b], "\u{fffd}"),        // a control beyond ASCII
  ([0xe2, 0x80, 0xae], "\u{fffd}"),  // a mark of direction
  ([0xe6, 0x89], "\u{fffd}"),        // a character that's cut off
  ([0xff], "\u{fffd}"),
]

test "any reason is accepted, and shown as the whole, safe characters that fit in 200 bytes" (
  seed: Int,
) {
  var rng = random.new(seed), sent = List<u8>(), shown = ""
  kinds = 1 + rng.below(parts.size)  // so that some reasons are all safe, or all UTF-8
  for _ in 0..rng.below(250) {
    (bytes, text) = parts[rng.below(kinds)]
    sent.extend(bytes)
    shown.add(text)
  }

  while shown.size > 200 { _ = shown.pop() }
  expect reason_of(sent) == shown
}

expect reason_of("ü".repeat(100)) == "ü".repeat(100)
expect reason_of(each(look_alikes)) == "\u{fffd}"

// A word of a request, with the error that it causes and that error's place in NOTES.md's order.
data Argument { text: Str, mistake: (Int, Str)? = none }

fn any_name(right: Str, error: (Int, Str)) -> Argument {
  each(Argument { text: right }, Argument { text: "nope", mistake: error })
}

fn any_number() -> Argument {
  text = each("0", "x", "-1", "1000000000000000001")
  Argument { text, mistake: if text == "0" { none } else { (1, "args") } }
}

fn check_first_mistake(command: Str, words: [Argument]) {
  line = "{command} {words.map(word => word.text).join(" ")}"
  error = {
    _ = parse(plant_from(foam), line)
    "none"
  } catch Rejection(reason) {
    copy reason.name
  }

  expect error == (words.filter_map(word => word.mistake).min()?.1 else "none")
}

test "whichever mistakes a request has, it gets the error for the first kind" {
  command = each("COUNT", "RESET", "RECOUNT")
  if command != "RECOUNT" {
    return check_first_mistake(command, [any_name("join", (3, "no_station")), any_number()])
  }

  found = if each(false, true) {
    any_number()
  } else {
    Argument { text: "21", mistake: (4, "args") }
  }

  var words: List<Argument> = [any_name("door-belt", (2, "no_conveyor")), found]
  if each(false, true) {
    words += [any_name("doors", (3, "no_station")), any_number()]
    words += [
      each(Argument { text: "join" }, Argument { text: "shell", mistake: (4, "args") }),
      any_number(),
    ]
  }

  if each(false, true) { words.push(Argument { text: "join", mistake: (1, "args") }) }
  check_first_mistake(command, words)
}
