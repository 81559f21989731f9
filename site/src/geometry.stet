// Points, and the only two things that ever happen to a drawn part: it's turned, and it's moved.
part proofs/geometry

// A place or a direction. As in SVG, y points down, so a positive angle is clockwise.
pub data Point { x: F64, y: F64 }
pub Point is vector

pub fn Point.new(x: F64, y: F64) -> Point { Point { x, y } }
pub fn Point.at_angle(angle: F64) -> Point { Point(angle.cos(), angle.sin()) }

pub fn Point.dot(self, other: Point) -> F64 { @x * other.x + @y * other.y }
pub fn Point.cross(self, other: Point) -> F64 { @x * other.y - @y * other.x }
pub fn Point.length_squared(self) -> F64 { @x * @x + @y * @y }
pub fn Point.length(self) -> F64 { @length_squared().sqrt() }
pub fn Point.distance_to(self, other: Point) -> F64 { (other - self).length() }
pub fn Point.rounded(self) -> Point { Point(@x.round(), @y.round()) }
pub fn Point.toward(self, other: Point, share: F64) -> Point { self + (other - self) * share }

// The angle from this direction to the other, from -pi to pi.
pub fn Point.angle_to(self, other: Point) -> F64 { @cross(other).atan2(@dot(other)) }

// The same direction with a length of 1. A point with no direction stays as it is.
pub fn Point.unit(self) -> Point {
  if @length() == 0.0 { self } else { self / @length() }
}

pub fn Point.is_within(self, limit: F64) -> Bool { @x.abs() <= limit and @y.abs() <= limit }

pub fn Point.is_near(self, other: Point, limit: F64) -> Bool { (self - other).is_within(limit) }

// A rotation. The claim leaves no way to make one that stretches or squashes.
pub type Turn { pub readonly cos: F64, pub readonly sin: F64 }
  claim @cos.abs() <= 1.001 and @sin.abs() <= 1.001
  claim (@cos * @cos + @sin * @sin - 1.0).abs() <= 1e-14

pub fn Turn.zero() -> Turn { Turn { cos: 1.0, sin: 0.0 } }

pub fn Turn.by(angle: F64) -> Turn { Turn.facing(Point.at_angle(angle)) }

// The turn that takes the x axis to this direction, or no turn if it isn't a usable direction.
pub fn Turn.facing(direction: Point) -> Turn {
  if not direction.is_within(1e6) { return Turn.zero() }
  length = direction.length()
  if length < 1e-6 { return Turn.zero() }
  Turn { cos: direction.x / length, sin: direction.y / length }
}

// The turn that makes a span point the way that `heading` does.
pub fn Turn.aiming(span: Point, heading: Turn) -> Turn {
  Turn.facing(Turn.facing(span).undo(heading.direction()))
}

pub fn Turn.then(self, next: Turn) -> Turn { Turn.facing(next.apply(@direction())) }

// Where it takes the x axis.
pub fn Turn.direction(self) -> Point { Point(@cos, @sin) }

pub fn Turn.apply(self, point: Point) -> Point {
  Point(point.x * @cos - point.y * @sin, point.x * @sin + point.y * @cos)
}

pub fn Turn.undo(self, point: Point) -> Point {
  Point(point.x * @cos + point.y * @sin, point.y * @cos - point.x * @sin)
}

// Where a rigid part is: it's turned about its own origin, which is then put at `at`.
pub data Placement { at: Point, turn: Turn }

// The placement that turns a part, and puts its point `drawn` at `place`.
pub fn Placement.pinning(drawn: Point, place: Point, turn: Turn) -> Placement {
  Placement { at: place - turn.apply(drawn), turn }
}

pub fn Placement.apply(self, point: Point) -> Point { @at + @turn.apply(point) }
