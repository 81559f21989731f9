// Finds where to cut a line that curls, so that each piece is nearly straight.
import math { pi }
import ./geometry { Point }
import ./lines

// In radians. A line curls if it turns through a bit more than a hairpin, which a zigzag never
// does. One that turns through more than two circles is a spiral, and too long a way round to cut
// up.
const least_winding = 1.1 * pi
const most_winding = 4.0 * pi

// A line's heading is measured over this far, so that a shaky hand doesn't count.
const heading_span = 15.0

// Cuts are chosen among at most this many places along a line.
const most_places = 42

pub fn is_curled(line: [Point]) -> Bool {
  gaps = (lines.length(line) / heading_span).ceil().to_int_clamped(low: 1)
  marks = lines.spaced_evenly(line, gaps)
  var heading = 0.0, least = 0.0, most = 0.0
  for i in 1..gaps {
    heading += (marks[i] - marks[i - 1]).angle_to(marks[i + 1] - marks[i])
    (least, most) = (min(least, heading), max(most, heading))
  }

  least_winding <= most - least <= most_winding
}

// A way to cut a line as far as some place, and what its pieces' bulges cost. One big bulge costs
// much more than several small ones.
data Cutting { cuts: List<Int>, cost: F64 }

// The positions at which to cut evenly spaced samples, including the first and the last, so that
// the pieces bulge least. There's an answer for each limit on the pieces, from 1 to `most_pieces`.
pub fn straightest_cuts(samples: [Point], most_pieces: Int) -> List<List<Int>> {
  last = min(samples.size - 1, most_places)
  places = List.filled_by(last + 1, i => i * (samples.size - 1) / last)
  points = places.map(at => samples[at])
  costs = List.filled_by(
    last + 1,
    to => List.filled_by(to, from => lines.bulge(points[from..=to]).powi(4)),
  )

  // Each round adds one more piece to the best way of getting to each place.
  var best: List<Cutting> = [Cutting { cuts: [0], cost: 0.0 }], found = List<List<Int>>()
  for _ in 0..most_pieces {
    var next: List<Cutting> = [best[0]]
    for to in 1..=last {
      starts = List.filled_by(min(to, best.size), i => i)
      from = starts.min_by(i => best[i].cost + costs[to][i]) else panic("the line has a start")
      cost = best[from].cost + costs[to][from]
      next.push(Cutting { cuts: best[from].cuts + [places[to]], cost })
    }

    best = next
    found.push(best[last].cuts)
  }

  found
}
