// Works out which slow bank will hold each step to its pace, and when. Pieces flow evenly, as they
// do in a forecast of halts.
import ./forecast { Outlook, slowest_first }
import ./plant { Load, Plant, StepId }
import ./slack { Lead, Link, pieces_of }

const horizon_ms = 24 * 60 * 60 * 1_000

// Returns each step's outlook, or none if no slow bank holds it within 24 hours. Its `pieces` are
// how many the step gains on that bank until then. `slow` has the oldest bank first.
pub fn outlooks(plant: Plant, loads: [Load], cycles_ms: [Size], slow: [StepId]) -> List<Outlook?> {
  require loads.size == plant.conveyors.size, cycles_ms.size == plant.steps.size
  claim result.size == plant.steps.size

  // An outlook blames a slow bank that's slower than its own step, and is at most 24 hours off.
  claim every step, found in result {
    if found is some(outlook) {
      is_slowed_by(step, outlook.cause, cycles_ms, slow) and outlook.time_ms <= 86_400_000
    }
  }

  if slow.is_empty() { return List<Outlook?>.filled(plant.steps.size, none) }
  links = slack.links_by_step(plant, loads)
  var leads = List<Lead?>.filled(plant.steps.size, none)
  leeways = leeways_by_step(edit leads, links, cycles_ms, slow)
  var holds = List.filled_by(leeways.size, step => first_hold(leeways[step], 0, cycles_ms[step]))

  // A step that can gain 10 pieces on a bank, but only 4 on some other step, isn't held by the bank
  // until that one has gained 6. As for a halt, its time is the longest of all such waits.
  for pacer in slowest_first(cycles_ms) {
    invariant every step, found in holds {
      if found is some(hold) { leeways[step].has(hold.leeway) }
    }

    if leads[pacer] is none { continue }
    for step in slack.hold_back(edit leads, links, pacer) {
      so_far = holds[step] else continue
      (lead, pacer_ms) = (pieces_of(leads[step]), cycles_ms[pacer])

      // Most pacers don't put off the hold that's first so far, and then the others can't matter.
      if so_far.time.is_less_than(so_far.leeway.time_to_use_up(lead, pacer_ms))
          and first_hold(leeways[step], lead, pacer_ms) is some(hold)
          and so_far.time.is_less_than(hold.time) {
        holds[step] = hold
      }
    }
  }

  holds.map(found => {
    Hold { leeway, time } = try found
    Leeway { bank, pieces, link, .. } = leeway
    time_ms = time.rounded_up()
    if time_ms > horizon_ms { return none }
    Outlook {
      cause: bank,
      trouble: link.trouble,
      conveyor: link.conveyor,
      pieces,
      time_ms: Int(time_ms),
    }
  })
}

// How long a step takes, at its own pace, to gain `pieces` on a bank. It's none if it isn't the
// faster of the two, or would take over 24 hours.
pub fn gain_ms(pieces: Int, cycle_ms: Size, bank_ms: Size) -> Int? {
  if cycle_ms >= bank_ms { return none }
  time_ms = time_to_gain(pieces, cycle_ms, bank_ms).rounded_up()
  if time_ms > horizon_ms { none } else { Int(time_ms) }
}

// A step can gain only `pieces` on a slow bank, and then `link` runs out.
data Leeway { bank: StepId, bank_ms: Size, pieces: Size, link: Link }

// How long that takes a step that keeps `lead` pieces ahead of one with this cycle.
fn Leeway.time_to_use_up(self, lead: Int, cycle_ms: Size) -> ExactMs {
  time_to_gain(@pieces - lead, cycle_ms, @bank_ms)
}

// Returns each step's leeways, from the slowest bank to the fastest, and then by age. It leaves out
// a bank that's no nearer than an earlier one, which would always hold the step first.
fn leeways_by_step(
  edit leads: List<Lead?>,
  links: [List<Link>],
  cycles_ms: [Size],
  slow: [StepId],
) -> List<List<Leeway>> {
  proved require slack.is_by_step(links)
  claim result.size == cycles_ms.size
  claim every step, own in result {
    every leeway in own { is_slowed_by(step, leeway.bank, cycles_ms, slow) }
  }

  var leeways = List.filled(cycles_ms.size, List<Leeway>())
  for bank in slow.sorted_by(id => -cycles_ms[id]) {
    bank_ms = cycles_ms[bank]
    for step in slack.hold_back(edit leads, links, bank) {
      if cycles_ms[step] >= bank_ms or leeways[step].last()?.bank == bank { continue }
      link = leads[step]?.held_by else panic("only the bank itself isn't held by a link")
      leeways[step].push(Leeway { bank, bank_ms, pieces: pieces_of(leads[step]), link })
    }
  }

  leeways
}

// Once its leeway is used up, at `time`, a step is held to that bank's pace.
data Hold { leeway: Leeway, time: ExactMs }

// Returns the hold whose leeway is used up first, or in a tie the earlier in the list.
fn first_hold(leeways: [Leeway], lead: Int, cycle_ms: Size) -> Hold? {
  claim if result is some(hold) { leeways.has(hold.leeway) }

  var first: Hold? = none
  for leeway in leeways {
    time = leeway.time_to_use_up(lead, cycle_ms)
    if first is some(so_far) and not time.is_less_than(so_far.time) { continue }
    first = Hold { leeway, time }
  }

  first
}

// A fraction, so that rounding neither makes nor breaks a tie.
data ExactMs { numerator: i128, denominator: Int } where denominator >= 1

fn time_to_gain(pieces: Int, cycle_ms: Size, bank_ms: Size) -> ExactMs {
  ExactMs { numerator: i128(pieces) * (cycle_ms * bank_ms), denominator: bank_ms - cycle_ms }
}

fn ExactMs.is_less_than(self, other: ExactMs) -> Bool {
  @numerator * other.denominator < other.numerator * @denominator
}

fn ExactMs.rounded_up(self) -> i128 { (@numerator + @denominator - 1).floor_div(@denominator) }

// ## For proofs

spec fn is_slowed_by(step: Int, bank: StepId, cycles_ms: [Size], slow: [StepId]) -> Bool {
  slow.has(bank)
    and cycles_ms.get(step) is some(own)
    and cycles_ms.get(bank) is some(slower)
    and own < slower
}
