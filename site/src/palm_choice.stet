// Guesses which stroke of a drawing is its palm.
import math { pi }
import ./figure { Figure }
import ./finger_line
import ./geometry { Point }
import ./lines
import ./palm { Palm }

// The palm is the most blob-like of the strokes at these positions. Having fingers counts too, so a
// big balloon beside a small hand isn't mistaken for it.
pub fn choose_palm(figures: [Figure], candidates: [Int]) -> Palm? {
  proved require every i in candidates { 0 <= i < figures.size }

  claim (result is none) == candidates.is_empty()
  claim if result is some(palm) {
    candidates.has(palm.stroke) and identical(palm.ink, figures[palm.stroke].ink)
  }

  palms = candidates.map(i => Palm(i, figures[i]))
  best = try palms.max_by(palm => score(palm, figures))
  holders = palms.filter(palm => hangs_from(best, palm, figures))
  holders.max_by(palm => score(palm, figures)) else best
}

fn score(palm: Palm, figures: [Figure]) -> F64 {
  blobbiness(palm.ink) * (1.0 + F64(min(figures.count(figure => is_spoke_of(palm, figure)), 5)))
}

// A stroke's area, marked down for being thin and, more heavily, for being left open.
fn blobbiness(ink: [Point]) -> F64 {
  band = lines.hull(ink)
  (area, perimeter) = (lines.area(band), lines.length(band))
  if area == 0.0 { return 0.0 }
  roundness = 4.0 * pi * area / (perimeter * perimeter)
  area * roundness * min(lines.length(ink) / perimeter, 1.0).powi(6)
}

// A wide zigzag can cover more of the board than the loop that it's a finger of. A scribbled palm
// may start near a loop too, but that's on its face or is its finger, or has less attached to it.
fn hangs_from(best: Palm, other: Palm, figures: [Figure]) -> Bool {
  (scribble, ring) = (figures[best.stroke], figures[other.stroke])
  if scribble.is_loop() or not ring.is_loop() or not is_spoke_of(other, scribble) { return false }

  is_on_face = ring.path.count(point => best.distance_to(point) == 0.0) * 2 > ring.path.size
  if is_on_face or finger_line.guessed(best, ring) is not none { return false }

  rest = figures.filter(it => it.ink != best.ink and it.ink != other.ink)
  rest.count(it => holds_an_end(other, it)) >= rest.count(it => holds_an_end(best, it))
}

fn is_spoke_of(palm: Palm, figure: Figure) -> Bool {
  palm.is_near(figure.path[0]) != palm.is_near(lines.end(figure.path))
}

fn holds_an_end(palm: Palm, figure: Figure) -> Bool {
  palm.is_near(figure.path[0]) or palm.is_near(lines.end(figure.path))
}
