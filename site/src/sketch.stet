// What's drawn on the board, before anything is made of it. This is all that's ever saved.
import json { Json }
import ./geometry { Point }

pub const board_width = 720
pub const board_height = 450

pub type Across = Int where 0 <= it <= board_width
pub type Down = Int where 0 <= it <= board_height

pub data Dot { x: Across, y: Down }
pub Dot is Json

// The dot on the board that's nearest to a point.
pub fn Dot.near(point: Point) -> Dot {
  Dot {
    x: point.x.round().to_int_clamped(0, board_width),
    y: point.y.round().to_int_clamped(0, board_height),
  }
}

pub fn Dot.point(self) -> Point { Point(F64(@x), F64(@y)) }

// What a child says that a stroke is. The page guesses at one that has no label.
pub type Label = palm | finger | decoration
pub Label is Json

// All that's drawn between putting the pen down and picking it up, or what a repair has made of
// that. The dots come last, since saved_crew finds the end of a hand in damaged text by how they
// close.
pub data Stroke { label: Label? = none, dots: List<Dot> } where dots.size >= 1
pub Stroke is Json

pub fn Stroke.start(point: Point) -> Stroke { Stroke { dots: [Dot.near(point)] } }

// A pen that trembles on the spot adds nothing.
const least_move = 3.0

pub fn Stroke.extend_to(edit self, point: Point) {
  dot = Dot.near(point)
  if dot.point().distance_to(@dots[@dots.size - 1].point()) >= least_move { @dots.push(dot) }
}

// The stroke that a pen leaves on its way through one or more points.
pub fn Stroke.through(points: [Point]) -> Stroke {
  var stroke = Stroke.start(points[0])
  for point in points { stroke.extend_to(point) }
  stroke
}

pub fn Stroke.points(self) -> List<Point> { @dots.map(dot => dot.point()) }

// One line of dots and then another, with a straight join unless they already meet.
pub fn joined(first: [Dot], second: [Dot]) -> List<Dot> {
  claim result.size >= max(first.size, second.size)
  claim every dot: Dot { result.has(dot) == (first.has(dot) or second.has(dot)) }

  if first.is_empty() or first.last() != second.first() { return first.list() + second }
  first.list() + second[1..]
}

// Whether some stroke has this dot.
pub spec fn is_inked(dot: Dot, strokes: [Stroke]) -> Bool {
  any stroke in strokes { stroke.dots.has(dot) }
}
