import ./scribbles { labelled, line }
import ./sketch { Label }

fn either_way(corners: [(F64, F64)], is_backward: Bool) -> Stroke {
  line(if is_backward { corners.reversed() } else { corners.list() })
}

test "two strokes become one unlabelled one, whichever way each was drawn" {
  upper: List<(F64, F64)> = [(100.0, 0.0), (100.0, 100.0)]
  lower: List<(F64, F64)> = [(110.0, 110.0), (200.0, 200.0)]
  (is_backward, bystander) = (each(false, true), labelled(line([(400.0, 400.0)]), :palm))
  strokes = [
    labelled(either_way(upper, is_backward), :finger),
    bystander,
    labelled(either_way(lower, each(false, true)), :decoration),
  ]
  expect tape(strokes, each(Point(100.0, 100.0), Point(110.0, 110.0)))
    == some([either_way(upper + lower, is_backward), bystander])
}

test "both ends have to be within 26 of the tap" {
  strokes = [line([(0.0, 0.0), (100.0, 0.0)]), line([(152.0, 0.0), (300.0, 0.0)])]
  expect tape(strokes, Point(126.0, 0.0)) is not none
  expect tape(strokes, each(Point(125.0, 0.0), Point(127.0, 0.0), Point(126.0, 1.0))) is none
}

test "a stroke isn't taped to itself, but to another that's further off" {
  ring = line([(100.0, 100.0), (200.0, 100.0), (200.0, 200.0), (100.0, 100.0)])
  expect tape([ring], Point(100.0, 100.0)) is none
  expect tape([ring, line([(80.0, 100.0), (0.0, 100.0)])], Point(100.0, 100.0))
    == some([Stroke.through([Point(0.0, 100.0), Point(80.0, 100.0)].list() + ring.points())])
}

// On a grid this coarse, ends often tie, meet or are just out of range.
type Peg = Int where 0 <= it <= 4
type Pegs = List<(Peg, Peg)> where 1 <= it.size <= 3

fn peg_point(peg: (Peg, Peg)) -> Point { Point(F64(peg.0), F64(peg.1)) * 13.0 }

test "tape joins the first two strokes in a list of all the ends, nearest first" (
  drawn: [(Pegs, Label?); 4],
  tapped: (Peg, Peg),
) {
  strokes = drawn.map(((pegs, label)) => labelled(Stroke.through(pegs.map(peg_point)), label))
  tap = peg_point(tapped)

  // Each end has its stroke's ink, starting from that end.
  var ends = List<(Int, List<Point>)>()
  for i, stroke in strokes {
    ends += [(i, stroke.points()), (i, stroke.points().reversed())]
  }

  ends.retain(end => (end.1[0] - tap).length_squared() <= 676.0)
  ends.sort_by(end => (end.1[0] - tap).length_squared())
  second = ends.first_where(end => end.0 != ends[0].0) else {
    expect tape(strokes, tap) is none
    return
  }

  (earlier, later) = (min(ends[0].0, second.0), max(ends[0].0, second.0))
  whole = ends[0].1.reversed() + second.1
  var taped = tape(strokes, tap) else panic("nothing was taped")
  merged = taped.remove(earlier)
  expect merged == Stroke.through(whole) or merged == Stroke.through(whole.reversed())
  expect taped == strokes[..earlier].list() + strokes[earlier + 1..later] + strokes[later + 1..]
}
