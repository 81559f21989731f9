// Cuts each stroke that a straight line crosses.
import ./geometry { Point }
import ./lines
import ./sketch { Dot, Stroke, is_inked, joined }

// Its ends are at whole units, as dots are, so that rounding can't turn a touch into a crossing.
// They may be off the board.
pub data Blade { from: Point, to: Point }

pub type Refusal = missed | too_many_crossings

// A stroke is cut at `dot`, which comes after its first `at` dots.
data Cut { at: Size, dot: Dot }

pub fn Blade.snip(self, strokes: [Stroke]) -> List<Stroke> {
  // No drawn dot is lost, and the only new ones are where the blade crossed.
  claim if succeeds {
    every stroke in strokes {
      every dot in stroke.dots { is_inked(dot, result) }
    }
  }

  claim if succeeds {
    every piece in result {
      every dot in piece.dots {
        any stroke in strokes { stroke.dots.has(dot) or is_cut_at(dot, @cuts_in(stroke)) }
      }
    }
  }

  // A stroke that isn't crossed is untouched, label and all.
  claim if succeeds {
    every stroke in strokes {
      if @cuts_in(stroke).is_empty() { result.has(stroke) }
    }
  }

  if strokes.any(stroke => @cuts_in(stroke).size > 2) { fail Refusal.too_many_crossings }
  if strokes.all(stroke => @cuts_in(stroke).is_empty()) { fail Refusal.missed }
  strokes.flat_map(stroke => pieces(stroke, @cuts_in(stroke)))
}

spec fn is_cut_at(dot: Dot, cuts: [Cut]) -> Bool {
  any cut in cuts { cut.dot == dot }
}

// The piece with the stroke's start comes first.
fn pieces(stroke: Stroke, cuts: [Cut]) -> List<Stroke> {
  claim every dot in stroke.dots { is_inked(dot, result) }
  claim every piece in result {
    every dot in piece.dots { stroke.dots.has(dot) or is_cut_at(dot, cuts) }
  }

  claim if cuts.is_empty() { result == [stroke] }

  (first, last) = (cuts.first() else return [stroke], cuts[cuts.size - 1])
  head = joined(stroke.dots[..first.at], [first.dot])
  tail = joined([last.dot], stroke.dots[last.at..])
  if cuts.size == 1 { return [Stroke { dots: head }, Stroke { dots: tail }] }

  rest = Stroke { dots: joined(head, tail) }
  between = Stroke { dots: joined(joined([first.dot], stroke.dots[first.at..last.at]), [last.dot]) }
  if lines.length(rest.points()) < lines.length(between.points()) - lines.rounding {
    [Stroke { ..rest, label: :finger }, between]
  } else {
    [rest, Stroke { ..between, label: :finger }]
  }
}

// Each place where a stroke goes from one side of the blade to the other, in the stroke's order.
fn Blade.cuts_in(self, stroke: Stroke) -> List<Cut> {
  ink = stroke.points()
  var cuts = List<Cut>(), last_aside: Size? = none
  for i, point in ink {
    if @side(point) == 0.0 { continue }
    if last_aside is some(before) and @crossing(ink[before..=i]) is some(place) {
      cuts.push(Cut { at: before + 1, dot: Dot.near(place) })
    }

    last_aside = i
  }

  cuts
}

// Where a stretch of ink crosses the blade. Its two ends are off the blade's line, and any points
// between them are on it.
fn Blade.crossing(self, stretch: [Point]) -> Point? {
  (start, end) = (stretch[0], lines.end(stretch))
  if @side(start) * @side(end) > 0.0 { return none }
  if stretch.size > 2 {
    is_on_blade = stretch[1..stretch.size - 1].all(point => (@from - point).dot(@to - point) < 0.0)
    return if is_on_blade { stretch[1] } else { none }
  }

  way = end - start
  if way.cross(@from - start) * way.cross(@to - start) >= 0.0 { return none }
  start + way * @side(start) / (@side(start) - @side(end))
}

// This is positive on one side of the blade's line, negative on the other, and 0 on it.
fn Blade.side(self, point: Point) -> F64 { (@to - @from).cross(point - @from) }
