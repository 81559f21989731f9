// Measures a line of ink, which is a list of one or more points.
import ./geometry { Point }

// Two lengths that differ by less than this are the same but for rounding, and so they tie.
pub const rounding = 1e-9

pub data Bounds { left: F64, top: F64, right: F64, bottom: F64 }

pub fn Bounds.width(self) -> F64 { @right - @left }
pub fn Bounds.height(self) -> F64 { @bottom - @top }
pub fn Bounds.longer_side(self) -> F64 { max(@width(), @height()) }
pub fn Bounds.center(self) -> Point { Point(@left + @right, @top + @bottom) / 2.0 }

// The scale at which this fits a space, or `largest` if it has room to spare.
pub fn Bounds.scale_to_fit(self, width: F64, height: F64, largest: F64) -> F64 {
  min(min(width / @width(), height / @height()), largest)
}

pub fn bounds(line: [Point]) -> Bounds {
  var box = Bounds { left: line[0].x, top: line[0].y, right: line[0].x, bottom: line[0].y }
  for point in line {
    box.left = min(box.left, point.x)
    box.top = min(box.top, point.y)
    box.right = max(box.right, point.x)
    box.bottom = max(box.bottom, point.y)
  }

  box
}

pub fn end(line: [Point]) -> Point { line[line.size - 1] }

pub fn length(line: [Point]) -> F64 {
  var total = 0.0
  for i in 1..line.size { total += line[i - 1].distance_to(line[i]) }
  total
}

// The same line, measured from another origin.
pub fn relative_to(line: [Point], origin: Point) -> List<Point> {
  line.map(point => point - origin)
}

// The furthest that any point is from its place in another version of the same line.
pub fn furthest_move(from: [Point], to: [Point]) -> F64 {
  var furthest = 0.0
  for i, point in from { furthest = max(furthest, point.distance_to(to[i])) }
  furthest
}

pub fn closed(line: [Point]) -> List<Point> { line.list() + [line[0]] }

// The same loop, from the point at this position round to that point again.
pub fn begun_at(ring: [Point], start: Int) -> List<Point> { ring[start..].list() + ring[..=start] }

// Points at equal distances along the line, from its start to its end.
pub fn spaced_evenly(line: [Point], gaps: Int) -> List<Point> {
  require gaps >= 1

  spacing = length(line) / F64(gaps)
  var points: List<Point> = [line[0]], passed = 0.0
  for i in 1..line.size {
    piece = line[i - 1].distance_to(line[i])
    while points.size < gaps and F64(points.size) * spacing < passed + piece {
      points.push(line[i - 1].toward(line[i], (F64(points.size) * spacing - passed) / piece))
    }

    passed += piece
  }

  while points.size <= gaps { points.push(end(line)) }
  points
}

pub fn distance_to_segment(point: Point, from: Point, to: Point) -> F64 {
  span = to - from
  if span.length_squared() == 0.0 { return point.distance_to(from) }
  share = (point - from).dot(span) / span.length_squared()
  point.distance_to(from.toward(to, share.clamp(0.0, 1.0)))
}

pub fn distance_to_line(point: Point, line: [Point]) -> F64 {
  var nearest = point.distance_to(line[0])
  for i in 1..line.size {
    nearest = min(nearest, distance_to_segment(point, line[i - 1], line[i]))
  }

  nearest
}

// How far a line gets from the straight way between its ends.
pub fn bulge(line: [Point]) -> F64 {
  var furthest = 0.0
  for point in line {
    furthest = max(furthest, distance_to_segment(point, line[0], end(line)))
  }

  furthest
}

// How close the nearest of the points comes to the line.
pub fn gap(points: [Point], line: [Point]) -> F64 {
  points.map(point => distance_to_line(point, line)).min() else F64.infinity()
}

// The distance to the shape that a closed line encloses, which is 0 inside it.
pub fn distance_to_shape(point: Point, outline: [Point]) -> F64 {
  if encloses(outline, point) { 0.0 } else { distance_to_line(point, outline) }
}

// This counts windings, as SVG's fill does, so a blob that's been gone round twice isn't hollow.
fn encloses(outline: [Point], point: Point) -> Bool {
  var windings = 0
  for i in 1..outline.size {
    (from, to) = (outline[i - 1] - point, outline[i] - point)
    if from.y <= 0.0 < to.y and from.cross(to) > 0.0 { windings += 1 }
    if to.y <= 0.0 < from.y and from.cross(to) < 0.0 { windings -= 1 }
  }

  windings != 0
}

// The area that a closed line encloses, counted once for each time that it's gone round.
pub fn area(outline: [Point]) -> F64 {
  var doubled = 0.0
  for i in 1..outline.size { doubled += outline[i - 1].cross(outline[i]) }
  doubled.abs() / 2.0
}

// The closed line that a rubber band would make round the points.
pub fn hull(points: [Point]) -> List<Point> {
  sorted = points.sorted_by(point => (point.x, point.y))
  half_hull(sorted) + half_hull(sorted.reversed())[1..]
}

fn half_hull(sorted: [Point]) -> List<Point> {
  var half = List<Point>()
  for point in sorted {
    while half.size >= 2 and (end(half) - half[half.size - 2]).cross(point - end(half)) <= 0.0 {
      half.truncate(half.size - 1)
    }

    half.push(point)
  }

  half
}
