// Loops as a child draws them: begun anywhere, and often run on past their start.
import math { tau }
import ./crawler { Crawler }
import ./finger { Finger }
import ./geometry { Point }
import ./scribbles { hand_of, high_blob, labelled, line, strutter }
import ./sketch { Label, Stroke }

// An oval that's begun `start` turns round from its right, and goes on for `turns`.
fn oval(center: Point, size: Point, start: F64, turns: F64) -> Stroke {
  Stroke.through(List.filled_by(121, i => {
    way = Point.at_angle(tau * (start + turns * F64(i) / 120.0))
    center + Point(way.x * size.x, way.y * size.y) / 2.0
  }))
}

// The one finger that a hand heaves on.
fn only_finger(strokes: [Stroke]) -> Finger {
  hand = hand_of(strokes)
  expect hand.fingers.size == 1 and Crawler(hand).style == :heave
  hand.fingers[0]
}

test "an outline that runs on from its tip or its side is one finger, labelled or not" {
  from_tip = line([
    (360.0, 400.0), (345.0, 380.0), (345.0, 235.0), (375.0, 235.0), (375.0, 380.0), (360.0, 400.0),
    (345.0, 380.0), (345.0, 360.0),
  ])
  from_side = line([
    (345.0, 295.0), (345.0, 235.0), (375.0, 235.0), (375.0, 380.0), (360.0, 400.0), (345.0, 380.0),
    (345.0, 255.0),
  ])
  drawn = labelled(each(from_tip, from_side), each(none, some(Label.finger)))
  finger = only_finger([high_blob(), drawn])
  expect finger.root().distance_to(Point(360.0, 235.0)) < 3.0
  expect finger.tip().distance_to(Point(360.0, 400.0)) < 3.0
  expect finger.length().is_near(165.0, 3.0)

  // A misfit would make its mark red.
  expect hand_of([high_blob()]).palm.misfit(drawn.points()) is none
}

test "a thin oval is one finger from any of 24 starts, either way, and up to half a turn over" {
  (start, turns) = (F64(each(0..24)) / 24.0, each(1.1, 1.25, 1.5) * each(-1.0, 1.0))
  drawn = oval(Point(360.0, 307.0), Point(30.0, 150.0), start, turns)
  finger = only_finger([high_blob(), labelled(drawn, each(none, some(Label.finger)))])
  expect finger.root().distance_to(Point(360.0, 232.0)) <= 10.0
  expect finger.tip().distance_to(Point(360.0, 382.0)) <= 10.0
  expect 140.0 <= finger.length() <= 165.0
}

test "a blob that's drawn one and a half times round is still the palm" {
  blob = oval(Point(360.0, 180.0), Point(120.0, 120.0), F64(each(0..8)) / 8.0, 1.5)
  hand = hand_of([blob] + strutter()[1..])
  expect hand.palm.stroke == 0 and hand.fingers.size == 2 and Crawler(hand).style == :strut
}
