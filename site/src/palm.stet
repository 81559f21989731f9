// The body of a hand, and how a stroke lies against it.
import ./figure { Figure }
import ./geometry { Point }
import ./lines

// A line may start this far short of the palm and still be a finger.
pub const attaching_range = 26.0

// A finger has to get at least this much further from the palm than it starts.
pub const shortest_stub = 12.0

// A closed loop is tried against the palm at this many even steps, as well as at its own points.
const contact_steps = 200

// `outline` is the closed shape that's filled in, and `stroke` the position of its stroke.
pub data Palm { stroke: Int, ink: List<Point>, outline: List<Point>, center: Point, radius: F64 }
  where 0.0 <= radius <= 1000.0

pub fn Palm.new(stroke: Int, figure: Figure) -> Palm {
  claim result.stroke == stroke and identical(result.ink, figure.ink)

  box = lines.bounds(figure.ink)
  Palm {
    stroke,
    ink: figure.ink,
    outline: outline_of(figure.path),
    center: box.center(),
    radius: box.longer_side() / 2.0,
  }
}

// A loop is its own outline. A zigzag or a spiral gets the band that would go round it.
fn outline_of(path: [Point]) -> List<Point> {
  (ring, band) = (lines.closed(path), lines.hull(path))
  if 0.35 * lines.area(band) < lines.area(ring) < 1.15 * lines.area(band) { ring } else { band }
}

pub fn Palm.distance_to(self, point: Point) -> F64 { lines.distance_to_shape(point, @outline) }

pub fn Palm.is_near(self, point: Point) -> Bool { @distance_to(point) <= attaching_range }

pub fn Palm.nearer_end_first(self, line: [Point]) -> List<Point> {
  if @distance_to(lines.end(line)) < @distance_to(line[0]) { line.reversed() } else { line.list() }
}

// How far from the palm a line gets.
pub fn Palm.reach_of(self, line: [Point]) -> F64 { @distance_to(line[@furthest(line)]) }

pub fn Palm.furthest(self, line: [Point]) -> Int {
  List.filled_by(line.size, i => i).max_by(i => @distance_to(line[i])) else panic("a line has ink")
}

// A line that starts at the palm, and sticks out as far as `reach`. It may then come back.
pub data Sprout { line: List<Point>, reach: F64, comes_back: Bool }

// Follows a path from its end that's nearer the palm, if it starts there and sticks out.
pub fn Palm.sprout(self, path: [Point]) -> Sprout? {
  line = @nearer_end_first(path)
  if not @is_near(line[0]) { return none }

  reach = @reach_of(line)
  if reach < @distance_to(line[0]) + shortest_stub { return none }

  comes_back = @is_near(lines.end(line)) and reach >= @distance_to(lines.end(line)) + shortest_stub
  Sprout { line, reach, comes_back }
}

// Why a stroke can't be a finger, even if it's labelled as one.
pub type Misfit = not_attached | not_sticking_out

// A line is attached by one of its ends, and a closed loop by any part of it.
pub fn Palm.misfit(self, figure: Figure) -> Misfit? {
  path = figure.path
  var holds: List<Point> = [path[0], lines.end(path)]
  if figure.is_closed() { holds = path + lines.spaced_evenly(path, contact_steps) }
  gap = holds.map(point => @distance_to(point)).min() else panic("a line has ends")
  if gap > attaching_range { return :not_attached }
  if @reach_of(path) < gap + shortest_stub { :not_sticking_out } else { none }
}
