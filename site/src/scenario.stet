// What the outside world does during a shift. A scenario is the same every time, and takes no
// notice of the console, so two ways of scheduling it can be compared fairly.
import random { Rng }
import ./catalog { Cartridge, archive_count, files_on }
import ./job { Visit }
import ./plant { Input }
import ./queue { Request }

pub const shift_seconds = 3 * 3600

// `beam_rate` is in gigabytes a minute while the beam is on, and one drive writes 60.
pub table Scenario | title: Str        | visits_an_hour: Int | beam_rate: Int | summary: Str {
  ordinary         | "Ordinary day"    | 26                  | 48             | "A steady beam, and a steady line of readers."
  conference       | "Conference rush" | 42                  | 36             | "Everyone needs one more plot by tonight."
  record           | "Record beam"     | 17                  | 125            | "The accelerator outruns two drives."
}

const physicists: List<Text> = [
  "Adeyemi", "Bianchi", "Chen", "Dubois", "Eriksen", "Farouk", "Garcia", "Haddad", "Ivanova",
  "Jansen", "Kowalski", "Lindqvist", "Mehta", "Nakamura", "Okafor", "Petrov", "Quispe", "Rossi",
]

const early_visitors = 9

// In each hour the beam runs for this long, and then the ring is refilled.
const beam_seconds = 45 * 60

// The outside world brings work, and gives no orders.
pub data Arrival { at: Int, input: Input } where input is :ask(_) | :record(_)

pub fn is_beam_on(now: Int) -> Bool { now % 3600 < beam_seconds }

pub fn seconds_until_beam_changes(now: Int) -> Int {
  (if is_beam_on(now) { beam_seconds } else { 3600 }) - now % 3600
}

// Everything that arrives during the shift, in order.
pub fn Scenario.arrivals(self) -> List<Arrival> {
  var rng = random.new(Int(self) + 1)
  arrivals = requests(edit rng, @visits_an_hour) + runs(edit rng, @beam_rate)
  arrivals.sorted_by(arrival => arrival.at)
}

fn requests(edit rng: Rng, visits_an_hour: Int) -> List<Arrival> {
  var popular = List.filled_by(archive_count, cartridge => cartridge)
  rng.shuffle(edit popular)

  // The shift opens with some physicists already at their desks.
  var arrivals = List<Arrival>()
  for visitor in 0..(early_visitors + visits_an_hour * shift_seconds / 3600) {
    start = if visitor < early_visitors { 0 } else { rng.below(shift_seconds) }

    // Taking the lower of two draws makes some cartridges much more popular than others.
    cartridges =
      List.filled_by(2, _ => popular[min(rng.below(archive_count), rng.below(archive_count))])
    arrivals.append(visit(edit rng, visitor, start, cartridges))
  }

  arrivals.filter(arrival => arrival.at < shift_seconds)
}

// A physicist asks for a few files from a couple of cartridges, in no useful order.
fn visit(edit rng: Rng, id: Int, start: Int, cartridges: [Int]) -> List<Arrival> {
  physicist = physicists[rng.below(physicists.size)]
  whole = Visit { id, size: rng.between(2, 6) }
  var arrivals = List<Arrival>(), at = start
  for _ in 0..whole.size {
    files = files_on(cartridges[rng.below(cartridges.size)])
    request = Request { file: files[rng.below(files.size)], physicist, asked_at: at, visit: whole }
    arrivals.push(Arrival { at, input: :ask(request) })
    if start > 0 { at += rng.below(20) }
  }

  arrivals
}

fn runs(edit rng: Rng, beam_rate: Int) -> List<Arrival> {
  // The last shift left some data behind.
  var arrivals = List.filled(10, Arrival { at: 0, input: :record(45) })
  var size = rng.between(30, 60), collected = 0
  for at in 0..shift_seconds {
    if is_beam_on(at) { collected += beam_rate }
    if collected >= size * 60 {
      arrivals.push(Arrival { at, input: :record(size) })
      collected -= size * 60
      size = rng.between(30, 60)
    }
  }

  arrivals
}
