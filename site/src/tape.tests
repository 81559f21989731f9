import test_tabs { css }
import ./scribbles { hand_of, high_blob, labelled, line }
import ./sketch { Label }
import ./visitor {
  board_with, center_of, coach, crawl, finger_lengths, on_the_board, tally, tap_with,
}

fn either_way(corners: [(F64, F64)], is_backward: Bool) -> Stroke {
  line(if is_backward { corners.reversed() } else { corners.list() })
}

test "two strokes become one unlabelled one, whichever way each was drawn" {
  upper: List<(F64, F64)> = [(100.0, 0.0), (100.0, 100.0)]
  lower: List<(F64, F64)> = [(110.0, 110.0), (200.0, 200.0)]
  (is_backward, bystander) = (each(false, true), labelled(line([(400.0, 400.0)]), :palm))
  strokes = [
    labelled(either_way(upper, is_backward), :finger),
    bystander,
    labelled(either_way(lower, each(false, true)), :decoration),
  ]
  expect tape(strokes, each(Point(100.0, 100.0), Point(110.0, 110.0)))
    == some([either_way(upper + lower, is_backward), bystander])
}

test "both ends have to be within 26 of the tap" {
  strokes = [line([(0.0, 0.0), (100.0, 0.0)]), line([(152.0, 0.0), (300.0, 0.0)])]
  expect tape(strokes, Point(126.0, 0.0)) is not none
  expect tape(strokes, each(Point(125.0, 0.0), Point(127.0, 0.0), Point(126.0, 1.0))) is none
}

test "a stroke isn't taped to itself, but to another that's further off" {
  ring = line([(100.0, 100.0), (200.0, 100.0), (200.0, 200.0), (100.0, 100.0)])
  expect tape([ring], Point(100.0, 100.0)) is none
  expect tape([ring, line([(80.0, 100.0), (0.0, 100.0)])], Point(100.0, 100.0))
    == some([Stroke.through([Point(0.0, 100.0), Point(80.0, 100.0)].list() + ring.points())])
}

// On a grid this coarse, ends often tie, meet or are just out of range.
type Peg = Int where 0 <= it <= 4
type Pegs = List<(Peg, Peg)> where 1 <= it.size <= 3

fn peg_point(peg: (Peg, Peg)) -> Point { Point(F64(peg.0), F64(peg.1)) * 13.0 }

test "tape joins the first two strokes in a list of all the ends, nearest first" (
  drawn: [(Pegs, Label?); 4],
  tapped: (Peg, Peg),
) {
  strokes = drawn.map(((pegs, label)) => labelled(Stroke.through(pegs.map(peg_point)), label))
  tap = peg_point(tapped)

  // Each end has its stroke's ink, starting from that end.
  var ends = List<(Int, List<Point>)>()
  for i, stroke in strokes {
    ends += [(i, stroke.points()), (i, stroke.points().reversed())]
  }

  ends.retain(end => (end.1[0] - tap).length_squared() <= 676.0)
  ends.sort_by(end => (end.1[0] - tap).length_squared())
  second = ends.first_where(end => end.0 != ends[0].0) else {
    expect tape(strokes, tap) is none
    return
  }

  (earlier, later) = (min(ends[0].0, second.0), max(ends[0].0, second.0))
  whole = ends[0].1.reversed() + second.1
  var taped = tape(strokes, tap) else panic("nothing was taped")
  merged = taped.remove(earlier)
  expect merged == Stroke.through(whole) or merged == Stroke.through(whole.reversed())
  expect taped == strokes[..earlier].list() + strokes[earlier + 1..later] + strokes[later + 1..]
}

test "a box of four lines is taped into a palm, and a tap that misses makes no step"
    with test_tabs {
  set_time_limit(120s)
  corners = [(290.0, 120.0), (430.0, 120.0), (430.0, 232.0), (290.0, 232.0)]
  sides = List.filled_by(4, i => line([corners[i], corners[(i + 1) % 4]]))
  legs = [(330.0, 290.0), (360.0, 360.0), (390.0, 430.0)].map(((root, tip)) => line([
    (root, 232.0),
    (tip, 370.0),
  ]))
  tab = board_with(sides + legs)
  for corner in corners[1..] { tap_with(tab, "Tape", corner) }
  expect tally(tab) == "4 strokes: 1 palm, 3 fingers, 0 decorations" and crawl(tab) == "Ripple."
  expect hand_of(on_the_board(tab)).palm.ink == line(corners.list() + [corners[0]]).points()

  tap_with(tab, "Tape", corners[0])
  expect coach(tab) == "Missed! Tap where two different lines end."
  expect on_the_board(tab).size == 4
  tab.click("Undo")
  expect on_the_board(tab).size == 5
  expect coach(tab) == "Tap where two lines' ends meet to join them."
}

test "legs that were drawn in two strokes are taped at the knee" with test_tabs {
  set_time_limit(120s)
  tab = board_with([
    high_blob(),
    line([(310.0, 215.0), (230.0, 260.0)]),
    line([(220.0, 390.0), (228.0, 275.0)]),
    line([(410.0, 215.0), (490.0, 260.0)]),
    line([(490.0, 260.0), (500.0, 390.0)]),
  ])
  tap_with(tab, "Tape", (230.0, 300.0))
  expect crawl(tab) == "Scuttle." and tab.count(css(".treadmill .trailer")) == 2
  tap_with(tab, "Tape", (230.0, 268.0))
  tap_with(tab, "Tape", (490.0, 260.0))
  expect tally(tab) == "3 strokes: 1 palm, 2 fingers, 0 decorations" and crawl(tab) == "Strut."
  expect finger_lengths(tab).all(length => length.is_near(222.0, 2.0))
  expect center_of(tab, ".sheet .tint-0 .knuckle").distance_to(Point(230.0, 260.0)) < 5.0
  expect center_of(tab, ".sheet .tint-1 .knuckle").distance_to(Point(490.0, 260.0)) < 5.0
}
