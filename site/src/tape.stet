// Joins two strokes whose ends meet.
import ./geometry { Point }
import ./sketch { Dot, Stroke, is_inked, joined }

pub const taping_range = 26.0

// One end of the stroke at this position.
data End { stroke: Size, is_start: Bool }

// Gives none unless two strokes each have an end in range.
pub fn tape(strokes: [Stroke], tap: Point) -> List<Stroke>? {
  // No dot is lost, and none is added.
  claim if result is some(taped) {
    every dot: Dot { is_inked(dot, taped) == is_inked(dot, strokes) }
  }

  // Two strokes become one, in the earlier one's place, and the others are untouched.
  claim if result is some(taped) {
    any later in 1..strokes.size {
      any earlier in 0..later { is_merged(taped, strokes, earlier, later) }
    }
  }

  nearest = try nearest_end(strokes, tap, none)
  other = try nearest_end(strokes, tap, nearest.stroke)
  (earlier, later) = if nearest.stroke < other.stroke { (nearest, other) } else { (other, nearest) }
  var taped = strokes.list()
  taped[earlier.stroke] =
    join(strokes[earlier.stroke], earlier.is_start, strokes[later.stroke], later.is_start)
  taped.remove(later.stroke)
  prove is_merged(taped, strokes, earlier.stroke, later.stroke)
  taped
}

spec fn is_merged(taped: [Stroke], strokes: [Stroke], earlier: Int, later: Int) -> Bool {
  taped.size == strokes.size - 1 and every i, stroke in taped {
    if i == earlier {
      stroke.label is none
    } else {
      stroke == strokes[if i < later { i } else { i + 1 }]
    }
  }
}

// Ties go to the earlier stroke, and then to its start.
fn nearest_end(strokes: [Stroke], tap: Point, except: Size?) -> End? {
  claim if result is some(end) { end.stroke < strokes.size and except != end.stroke }

  var nearest: End? = none, least = F64.infinity()
  for i, stroke in strokes {
    if except == i { continue }
    for is_start in [true, false] {
      distance =
        stroke.dots[if is_start { 0 } else { stroke.dots.size - 1 }].point().distance_to(tap)
      if distance <= taping_range and distance < least {
        (nearest, least) = (End { stroke: i, is_start }, distance)
      }
    }
  }

  nearest
}

// The earlier stroke keeps its direction, and the later one is turned round if it has to be.
fn join(earlier: Stroke, at_its_start: Bool, later: Stroke, by_its_start: Bool) -> Stroke {
  claim result.label is none
  claim every dot: Dot {
    result.dots.has(dot) == (earlier.dots.has(dot) or later.dots.has(dot))
  }

  added = if at_its_start == by_its_start { later.dots.reversed() } else { later.dots }
  Stroke {
    dots: if at_its_start { joined(added, earlier.dots) } else { joined(earlier.dots, added) },
  }
}
