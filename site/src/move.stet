// Slides one stroke, or the whole drawing, across the board.
import ./geometry { Point }
import ./labels { stroke_at }
import ./palm { Palm }
import ./sketch { Dot, Stroke, board_height, board_width }

// What a press has taken: the stroke at this position, or all of them.
pub type Grip = alone(Int) | everything

pub fn Grip.at(press: Point, strokes: [Stroke], body: Palm) -> Grip? {
  if stroke_at(strokes, press) is some(position) {
    return if position == body.stroke { :everything } else { :alone(position) }
  }

  if body.distance_to(press) == 0.0 { :everything } else { none }
}

fn Grip.holds(self, position: Int) -> Bool { self == :everything or self == :alone(position) }

pub data Shift { across: Int, down: Int }

pub fn Shift.between(from: Point, to: Point) -> Shift {
  span = (to - from).rounded()
  Shift { across: span.x.to_int_clamped(), down: span.y.to_int_clamped() }
}

// As much of a shift as keeps all that's held on the board. Stopping each dot by itself would
// squash the stroke against the edge.
fn Grip.allowed(self, strokes: [Stroke], wanted: Shift) -> Shift {
  claim every i, stroke in strokes {
    if @holds(i) {
      every dot in stroke.dots {
        0 <= dot.x + result.across <= board_width and 0 <= dot.y + result.down <= board_height
      }
    }
  }

  // It never goes past the pointer, or the other way.
  claim min(wanted.across, 0) <= result.across <= max(wanted.across, 0)
  claim min(wanted.down, 0) <= result.down <= max(wanted.down, 0)

  // It falls short only when some of what's held has reached the edge that it's heading for.
  claim result.across == wanted.across or any i, stroke in strokes {
    @holds(i) and any dot in stroke.dots {
      dot.x + result.across == if wanted.across < 0 { 0 } else { board_width }
    }
  }

  claim result.down == wanted.down or any i, stroke in strokes {
    @holds(i) and any dot in stroke.dots {
      dot.y + result.down == if wanted.down < 0 { 0 } else { board_height }
    }
  }

  var shift = wanted
  for i, stroke in strokes {
    if not @holds(i) { continue }
    for dot in stroke.dots {
      shift.across = shift.across.clamp(-dot.x, board_width - dot.x)
      shift.down = shift.down.clamp(-dot.y, board_height - dot.y)
    }
  }

  shift
}

pub fn Grip.moved(self, strokes: [Stroke], wanted: Shift) -> List<Stroke> {
  // No stroke comes or goes, and each keeps its label and its place in the order.
  claim result.size == strokes.size
  claim every i, stroke in result { stroke.label == strokes[i].label }

  // A stroke that wasn't taken stays just where it was.
  claim if self is :alone(taken) {
    every i, stroke in result { i == taken or stroke == strokes[i] }
  }

  // Every dot that was taken goes the same way, so nothing is squashed or left behind.
  claim every i, stroke in result {
    if self == :everything or self == :alone(i) {
      is_shifted(stroke, strokes[i], @allowed(strokes, wanted))
    }
  }

  // A move that ends where it began changes nothing.
  claim if wanted.across == 0 and wanted.down == 0 { result[..] == strokes }

  shift = @allowed(strokes, wanted)
  List.filled_by(strokes.size, i => if @holds(i) { shifted(strokes[i], shift) } else { strokes[i] })
}

spec fn is_shifted(after: Stroke, before: Stroke, shift: Shift) -> Bool {
  after.dots.size == before.dots.size and every i, dot in before.dots {
    after.dots[i].x == dot.x + shift.across and after.dots[i].y == dot.y + shift.down
  }
}

// How far `moved` would take each stroke.
pub fn Grip.offsets(self, strokes: [Stroke], wanted: Shift) -> List<Point> {
  shift = @allowed(strokes, wanted)
  offset = Point(F64(shift.across), F64(shift.down))
  List.filled_by(strokes.size, i => if @holds(i) { offset } else { Point(0.0, 0.0) })
}

fn shifted(stroke: Stroke, shift: Shift) -> Stroke {
  Stroke {
    ..stroke,
    dots: stroke.dots.map(dot => Dot { x: dot.x + shift.across, y: dot.y + shift.down }),
  }
}
