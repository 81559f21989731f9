// Chooses a style of crawl from the fingers that can tread, and the order in which they do.
import math { pi }
import ./geometry { Turn }
import ./rhythm { Rhythm, cycle, phase }
import ./stance { Posture }

part proofs/gait

// `hold` is the percentage of a step for which the finger is down, `surge` is how unevenly the palm
// moves, and `slowness` stretches the cycle.
pub table Style | title: Str | hold: Int | surge: F64 | slowness: F64 {
  skate         | "Skate"    | 50        | 0.0        | 1.0
  heave         | "Heave"    | 55        | 0.0        | 1.1
  claw          | "Claw"     | 60        | 0.6        | 1.3
  bounce        | "Bounce"   | 50        | 0.35       | 0.85
  limp          | "Limp"     | 75        | 0.7        | 1.15
  scuttle       | "Scuttle"  | 58        | 0.0        | 0.65
  strut         | "Strut"    | 60        | 0.0        | 1.1
  ripple        | "Ripple"   | 72        | 0.0        | 1.1
}

// A finger that treads. `place` is how far ahead of the palm's center it does so.
pub data Walker { length: F64, is_crooked: Bool, place: F64 }

// Fingers that are shorter than this on average scuttle.
pub const short_finger = 125.0

// A hand limps if one finger is this many times as long as another.
const uneven_ratio = 1.5

pub fn choose_style(posture: Posture, walkers: [Walker]) -> Style {
  if walkers.is_empty() { return :skate }
  if walkers.size == 1 { return :heave }
  if posture != :standing { return :claw }
  if walkers.count(walker => walker.is_crooked) * 2 > walkers.size { return :bounce }
  if walkers.any(walker => walker.length * uneven_ratio <= longest(walkers)) { return :limp }
  if mean_length(walkers) < short_finger { return :scuttle }
  if walkers.size == 2 { :strut } else { :ripple }
}

fn longest(walkers: [Walker]) -> F64 { walkers.map(walker => walker.length).max() else 0.0 }

fn mean_length(walkers: [Walker]) -> F64 {
  walkers.sum(walker => walker.length) / F64(walkers.size)
}

// Long fingers swing more slowly, as long pendulums do.
pub fn Style.cycle_seconds(self, walkers: [Walker]) -> F64 {
  if walkers.is_empty() { 1.0 } else { 0.1 * mean_length(walkers).sqrt() * @slowness }
}

// The rhythm of the walker at position `at`.
pub fn Style.rhythm(self, walkers: [Walker], at: Int) -> Rhythm {
  claim lifts_to_jump(result, self)

  from_back = rank(walkers.map(walker => walker.place), at)
  match self {
    :bounce => @starting_at(0)
    :scuttle => @starting_at(from_back % 2 * cycle / 2)
    :limp => limping_rhythm(walkers, at)
    else => @starting_at(from_back * cycle / walkers.size)
  }
}

pub spec fn lifts_to_jump(beat: Rhythm, style: Style) -> Bool {
  every tick: Size {
    if beat.is_planted(tick) { style.jump(tick) == 0.0 }
  }
}

// Shorter fingers take two or three steps to the longest one's one. The second longest comes down
// just as the longest is lifted, so that something always holds the palm up.
fn limping_rhythm(walkers: [Walker], at: Int) -> Rhythm {
  from_longest = rank(walkers.map(walker => -walker.length), at)
  steps = (longest(walkers) / walkers[at].length).round().to_int_clamped(1, 3)
  if from_longest == 0 { return Style.limp.starting_at(0) }
  lifted_at = cycle * Style.limp.hold / 100
  Style.limp.starting_at(lifted_at + (from_longest - 1) * cycle / walkers.size, steps: steps)
}

fn Style.starting_at(self, start: Int, steps: Int = 1) -> Rhythm {
  period = cycle / steps
  Rhythm { start: start % period, hold: period * @hold / 100, period }
}

// How many of the keys come before the one at position `at`. A tie goes to the one drawn first.
fn rank(keys: [F64], at: Int) -> Int {
  keys[..at].count(key => key <= keys[at]) + keys[at..].count(key => key < keys[at])
}

// How many strides the palm has made by this tick.
pub fn Style.strides(self, tick: Int) -> F64 {
  claim if tick.abs() <= 100_005 * cycle { result.abs() <= 100_010.0 }

  F64(tick.floor_div(cycle)) + @progress(phase(tick))
}

// How much of a stride the palm has made, this far through a cycle.
pub fn Style.progress(self, through: F64) -> F64 {
  claim if 0.0 <= through <= 1.0 { is_share(result) } by {
    surging_never_falls(0.0, through, @surge)
  }

  // A lone finger moves the palm only while it's down.
  if self == :heave { return ease(min(through * 100.0 / F64(@hold), 1.0)) }
  through - @surge * lag(through)
}

// How far a surging palm has fallen behind an even pace. It catches up by the end of the cycle.
fn lag(through: F64) -> F64 {
  hump = through * (1.0 - through)
  5.0 * hump * hump
}

pub spec fn is_share(number: F64) -> Bool { -1e-11 <= number <= 1.0 + 1e-11 }

// How high a bouncing hand is in its jump, from 0 to 1. It's 0 whenever its fingers are down.
pub fn Style.jump(self, tick: Int) -> F64 {
  claim result.abs() <= 1.001

  if self != :bounce { return 0.0 }
  together = @starting_at(0)
  if together.is_planted(tick) { 0.0 } else { Turn.by(pi * together.swing(tick)).sin }
}

// Goes from 0 to 1 as `share` does, but starts and stops gently.
pub fn ease(share: F64) -> F64 {
  claim if 0.0 <= share <= 1.0 { is_share(result) }

  share * share * (3.0 - 2.0 * share)
}
