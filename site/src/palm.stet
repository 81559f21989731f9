// Picks out the body of a drawing, and the lines that stick out of it.
import math { pi }
import ./geometry { Point }
import ./lines

// A line may start this far short of the palm and still be a finger.
const attaching_range = 26.0

// A finger has to get at least this much further from the palm than it starts.
const shortest_stub = 12.0

// `outline` is the closed shape that's filled in, and `stroke` the position of its stroke.
pub data Palm { stroke: Int, ink: List<Point>, outline: List<Point>, center: Point, radius: F64 }
  where 0.0 <= radius <= 1000.0

fn Palm.new(stroke: Int, ink: [Point]) -> Palm {
  claim result.stroke == stroke and identical(result.ink[..], ink)

  box = lines.bounds(ink)
  Palm {
    stroke,
    ink: ink.list(),
    outline: outline_of(ink),
    center: box.center(),
    radius: box.longer_side() / 2.0,
  }
}

// A loop is its own outline. A zigzag or a spiral gets the band that would go round it.
fn outline_of(ink: [Point]) -> List<Point> {
  (ring, band) = (lines.closed(ink), lines.hull(ink))
  if 0.35 * lines.area(band) < lines.area(ring) < 1.15 * lines.area(band) { ring } else { band }
}

// The palm is the most blob-like of the strokes at these positions. Having fingers counts too, so a
// big balloon beside a small hand isn't mistaken for it.
pub fn find(inks: [List<Point>], candidates: [Int]) -> Palm? {
  proved require every i in candidates { 0 <= i < inks.size }

  claim (result is none) == candidates.is_empty()
  claim if result is some(palm) {
    candidates.has(palm.stroke) and identical(palm.ink, inks[palm.stroke])
  }

  palms = candidates.map(i => Palm(i, inks[i]))
  best = try palms.max_by(palm => palm.score(inks))
  holders = palms.filter(palm => best.hangs_from(palm, inks))
  holders.max_by(palm => palm.score(inks)) else best
}

fn Palm.score(self, inks: [List<Point>]) -> F64 {
  blobbiness(@ink) * (1.0 + F64(min(inks.count(ink => @has_spoke(ink)), 5)))
}

// A wide zigzag can cover more of the board than the loop that it's a finger of. A scribbled palm
// may start near a loop too, but that's on its face or is its finger, or has less attached to it.
fn Palm.hangs_from(self, other: Palm, inks: [List<Point>]) -> Bool {
  if lines.is_loop(@ink) or not lines.is_loop(other.ink) or not other.has_spoke(@ink) {
    return false
  }

  is_on_face = other.ink.count(point => @distance_to(point) == 0.0) * 2 > other.ink.size
  if is_on_face or @finger_line(other.ink) is not none { return false }

  rest = inks.filter(ink => ink != @ink and ink != other.ink)
  rest.count(ink => other.holds_an_end(ink)) >= rest.count(ink => @holds_an_end(ink))
}

// A stroke's area, marked down for being thin and, more heavily, for being left open.
fn blobbiness(ink: [Point]) -> F64 {
  band = lines.hull(ink)
  (area, perimeter) = (lines.area(band), lines.length(band))
  if area == 0.0 { return 0.0 }
  roundness = 4.0 * pi * area / (perimeter * perimeter)
  area * roundness * min(lines.length(ink) / perimeter, 1.0).powi(6)
}

pub fn Palm.distance_to(self, point: Point) -> F64 { lines.distance_to_shape(point, @outline) }

fn Palm.is_near(self, point: Point) -> Bool { @distance_to(point) <= attaching_range }

fn Palm.has_spoke(self, ink: [Point]) -> Bool { @is_near(ink[0]) != @is_near(lines.end(ink)) }
fn Palm.holds_an_end(self, ink: [Point]) -> Bool { @is_near(ink[0]) or @is_near(lines.end(ink)) }

// If a stroke is a finger of this palm, gives the line from its root to its tip.
pub fn Palm.finger_line(self, ink: [Point]) -> List<Point>? {
  @middle_of_oval(ink) else @line_from_nearer_end(ink)
}

// A closed oval may have been begun anywhere, so it's read as if it was begun at the palm. One
// that's joined by its side, like the brim of a hat, isn't a finger.
fn Palm.middle_of_oval(self, ink: [Point]) -> List<Point>? {
  perimeter = lines.length(lines.hull(ink))
  if ink[0].distance_to(lines.end(ink)) >= 0.1 * perimeter { return none }
  root = try List.filled_by(ink.size, i => i).min_by(i => ink[i].distance_to(@center))

  // One that really was begun there has its root between its two ends.
  if root == 0 or root == ink.size - 1 { return none }
  middle = try @line_from_nearer_end(ink[root..].list() + ink[..=root])
  if middle[0].distance_to(lines.end(middle)) > 0.35 * perimeter { middle } else { none }
}

fn Palm.line_from_nearer_end(self, ink: [Point]) -> List<Point>? {
  is_backward = @distance_to(lines.end(ink)) < @distance_to(ink[0])
  line = if is_backward { ink.reversed() } else { ink.list() }
  if not @is_near(line[0]) { return none }

  reach = try line.map(point => @distance_to(point)).max()
  if reach < @distance_to(line[0]) + shortest_stub { return none }

  comes_back = @is_near(lines.end(line)) and reach >= @distance_to(lines.end(line)) + shortest_stub
  if comes_back { @middle_of_sausage(line, reach) } else { line }
}

// Children often draw round a finger. That gives the line up its middle, unless the loop is so fat
// that it's more likely an ear or a hat.
fn Palm.middle_of_sausage(self, line: [Point], reach: F64) -> List<Point>? {
  // The tip is halfway round the far end, since a blunt finger's furthest point is a corner.
  samples = lines.spaced_evenly(line, 200)
  is_far = samples.map(point => @distance_to(point) > reach - shortest_stub)
  tip = ((try is_far.find(true)) + (try is_far.find_last(true))) / 2

  gaps = 40
  out = lines.spaced_evenly(samples[..=tip], gaps)
  back = lines.spaced_evenly(samples[tip..].reversed(), gaps)
  middle = List.filled_by(gaps + 1, i => out[i].toward(back[i], 0.5))
  width = lines.area(lines.closed(line)) / lines.length(middle)
  if width < 0.45 * lines.length(middle) { middle } else { none }
}
