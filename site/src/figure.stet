// A stroke as the page reads it. A child's pen often runs on past the start of a loop, and this is
// the one place where that overshoot is left out.
import ./geometry { Point }
import ./lines

// A line is searched for an overshoot in this many even steps. At least the first three fifths are
// its loop, so it may run on by two thirds of a turn.
const overshoot_steps = 200
const shortest_lap = 120

// A pen that runs on round a loop stays this close to its first lap.
const widest_drift = 14.0

// `ink` is the stroke as it was drawn, which is what's shown. `path` is the same with no overshoot.
pub type Figure { pub readonly ink: List<Point>, pub readonly path: List<Point> }

pub fn Figure.new(ink: [Point]) -> Figure {
  claim identical(result.ink[..], ink)

  Figure { ink: ink.list(), path: without_overshoot(ink) }
}

// Whether it looks like a loop, as an eye or a palm does. That allows a wide gap, as in a C.
pub fn Figure.is_loop(self) -> Bool { @gap() < 0.45 * lines.bounds(@ink).longer_side() }

// Whether it may have been begun anywhere along its path, so that its ends say nothing of where a
// finger's root is. `is_loop` won't do for that, since an outline that's left open at the palm
// looks like a loop too, and its root is between its ends.
pub fn Figure.is_closed(self) -> Bool { @gap() < 0.1 * lines.length(lines.hull(@path)) }

fn Figure.gap(self) -> F64 { @path[0].distance_to(lines.end(@path)) }

// A loop that runs on past its start is closed there instead. Any other line stays as it is.
fn without_overshoot(line: [Point]) -> List<Point> {
  // Most lines can be let off at once, as they end just where they began or are too short to get
  // back.
  reach = line.map(point => point.distance_to(line[0])).max() else 0.0
  if lines.end(line) == line[0] or lines.length(line) < 2.0 * reach - widest_drift {
    return line.list()
  }

  samples = lines.spaced_evenly(line, overshoot_steps)
  gaps = samples.map(point => point.distance_to(line[0]))

  // A line that ends nearer to its start than it ever passed it has no overshoot.
  var pass: Int? = none, least = min(gaps[overshoot_steps], widest_drift)
  for at in shortest_lap..overshoot_steps {
    is_passing = gaps[at - 1] >= gaps[at] and gaps[at] < gaps[at + 1]
    if is_passing and gaps[at] <= least and goes_round_again(samples, at) {
      (pass, least) = (at, gaps[at])
    }
  }

  // The start is within half a step of that sample, so this keeps no point that's past it.
  lap = F64(pass else return line.list()) - 0.5
  lines.closed(points_before(line, lines.length(line) * lap / F64(overshoot_steps)))
}

// Whether the samples from this position on follow the first ones, and don't come back along them.
// A second lap that's inside the first gets a little ahead of it.
fn goes_round_again(samples: [Point], from: Int) -> Bool {
  (lap, again) = (samples[..=from], samples[from..])
  lead = 0.1 * lines.length(lines.hull(lap))
  for i, point in again {
    if point.distance_to(lap[i]) > lead or lines.distance_to_line(point, lap) > widest_drift {
      return false
    }
  }

  (lines.end(again) - again[0]).dot(lap[again.size - 1] - lap[0]) > 0.0
}

// The line's own points, as far as this distance along it.
fn points_before(line: [Point], distance: F64) -> [Point] {
  var passed = 0.0
  for i in 1..line.size {
    passed += line[i - 1].distance_to(line[i])
    if passed > distance { return line[..i] }
  }

  line
}
