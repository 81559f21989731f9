// Fingers that end in a loop, or are one curl.
import math { tau }
import ./crawl_checks { deepest_ink, deepest_joint, expect_a_sound_crawl }
import ./crawler { Crawler }
import ./finger { Finger }
import ./scribbles { arc, curly_strokes, hand_of, high_blob, labelled, ring }
import ./sketch { Stroke }

// A leg, and then once round a foot that hangs below its ankle.
fn footed_leg(root: Point, ankle: Point, radius: F64, turns: F64) -> Stroke {
  Stroke.through([root].list() + arc(ankle + Point(0.0, radius), radius, 0.75, turns))
}

test "two legs with round feet both step, and keep their feet out of the floor" {
  crawler = Crawler(hand_of([
    high_blob(),
    footed_leg(Point(330.0, 232.0), Point(290.0, 320.0), 45.0, each(1.0, -1.0)),
    footed_leg(Point(390.0, 232.0), Point(430.0, 320.0), 45.0, each(1.0, -1.0)),
  ]))
  expect crawler.legs.map(leg => leg.step is not none) == [true, true]
  expect deepest_ink(crawler, 7) <= 20.0
}

test "one leg with a big foot heaves above the floor, and so does a curl" {
  finger = each(
    footed_leg(Point(360.0, 240.0), Point(360.0, 300.0), 70.0, each(1.0, -1.0)),
    Stroke.through(arc(Point(360.0, 330.0), 90.0, 0.75, 0.75)),
  )
  crawler = Crawler(hand_of([high_blob(), finger]))
  expect crawler.style == :heave and deepest_ink(crawler, 7) <= 20.0
}

test "no loop or curl goes more than 20 below the floor, or costs its finger a step" (seed: u32) {
  crawler = Crawler(hand_of(curly_strokes(seed)))
  expect deepest_ink(crawler, 37) <= 20.0
  expect_a_sound_crawl(crawler)
}

test "no foot goes more than 20 below the floor, even on a leg with more corners than knuckles" {
  (corners, width) = (each(3..=6), each(40.0, 70.0, 100.0))
  out = Point.at_angle(each(0.6, 1.1, 1.6))
  (root, aside) = (Point(360.0, 90.0) + out * 50.0, Point(-out.y, out.x) * width)
  var points = [root].list()
  for i in 1..=corners {
    points.push(root + out * 25.0 * F64(i) + aside * (F64(i % 2) - 0.5))
  }

  radius = each(25.0, 70.0)
  points += arc(lines.end(points) + Point(0.0, radius), radius, 0.75, each(-1.0, 1.0))
  crawler = Crawler(hand_of([labelled(ring(360.0, 90.0, 50.0), :palm), Stroke.through(points)]))
  expect crawler.style == :heave and deepest_ink(crawler, 37) <= 20.0
}

test "a spiral that no remedy can lift keeps its knuckles up, and its stride" {
  center = Point(500.0, 180.0)
  coil = List.filled_by(150, i => {
    center + Point.at_angle(tau * (0.5 + F64(i) / 50.0)) * 80.0 * (1.0 - F64(i) / 170.0)
  })

  crawler = Crawler(hand_of([labelled(high_blob(), :palm), Stroke.through(coil)]))
  expect deepest_ink(crawler, 37) > 20.0 and deepest_joint(crawler, 37) <= 10.0
  expect crawler.style == :heave and crawler.stride > 50.0
}

test "a long zigzag, a wave and a bow have no curl, and keep their knuckles" {
  zigzag = List.filled_by(9, i => Point(F64(i) * 30.0, F64(i % 2) * 100.0))
  wave = List.filled_by(61, i => Point(F64(i) * 6.0, 40.0 * (F64(i) / 5.0).sin()))
  bow = arc(Point(0.0, 0.0), 200.0, 0.0, 0.4)
  knuckles = [zigzag, wave, bow].map(ink => Finger(0, ink).knuckles().map(at => at.x.round()))
  expect knuckles == [[30.0, 120.0, 150.0, 210.0].list(), [49.0, 139.0, 235.0, 330.0], [62.0]]
}
