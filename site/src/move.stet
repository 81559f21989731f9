// Slides one stroke, or the whole drawing, across the board.
import ./geometry { Point }
import ./labels { stroke_at }
import ./palm { Palm }
import ./sketch { Dot, Stroke, board_height, board_width }

// What a press has taken: the stroke at this position, or all of them.
pub type Grip = alone(Int) | everything

pub fn Grip.at(press: Point, strokes: [Stroke], body: Palm) -> Grip? {
  if stroke_at(strokes, press) is some(position) {
    return if position == body.stroke { :everything } else { :alone(position) }
  }

  if body.distance_to(press) == 0.0 { :everything } else { none }
}

fn Grip.holds(self, position: Int) -> Bool { self == :everything or self == :alone(position) }

pub data Shift { across: Int, down: Int }

pub fn Shift.between(from: Point, to: Point) -> Shift {
  span = (to - from).rounded()
  Shift { across: span.x.to_int_clamped(), down: span.y.to_int_clamped() }
}

// As much of a shift as keeps all that's held on the board. Stopping each dot by itself would
// squash the stroke against the edge.
fn Grip.allowed(self, strokes: [Stroke], wanted: Shift) -> Shift {
  var shift = wanted
  for i, stroke in strokes {
    if not @holds(i) { continue }
    for dot in stroke.dots {
      shift.across = shift.across.clamp(-dot.x, board_width - dot.x)
      shift.down = shift.down.clamp(-dot.y, board_height - dot.y)
    }
  }

  shift
}

pub fn Grip.moved(self, strokes: [Stroke], wanted: Shift) -> List<Stroke> {
  shift = @allowed(strokes, wanted)
  List.filled_by(strokes.size, i => if @holds(i) { shifted(strokes[i], shift) } else { strokes[i] })
}

// How far `moved` would take each stroke.
pub fn Grip.offsets(self, strokes: [Stroke], wanted: Shift) -> List<Point> {
  shift = @allowed(strokes, wanted)
  offset = Point(F64(shift.across), F64(shift.down))
  List.filled_by(strokes.size, i => if @holds(i) { offset } else { Point(0.0, 0.0) })
}

fn shifted(stroke: Stroke, shift: Shift) -> Stroke {
  Stroke {
    ..stroke,
    dots: stroke.dots.map(dot => Dot { x: dot.x + shift.across, y: dot.y + shift.down }),
  }
}
