// Fingers that end in a loop, or are one curl.
import ./crawler { Crawler }
import ./geometry { Point }
import ./pose { Pose }
import ./rhythm { cycle }
import ./scribbles { arc, hand_of, high_blob }
import ./sketch { Stroke }

// How far below the floor any finger's ink is drawn in a cycle, looking once in this many ticks.
fn deepest_ink(crawler: Crawler, ticks: Int) -> F64 {
  var deepest = 0.0
  for tick in 0..cycle by ticks {
    for f, chain in Pose.of(crawler, tick).fingers {
      for b, bone in crawler.hand.fingers[f].bones {
        placement = chain.placement(b, bone)
        for point in bone.ink { deepest = max(deepest, placement.apply(point).y) }
      }
    }
  }

  deepest
}

// A leg, and then once round a foot that hangs below its ankle.
fn footed_leg(root: Point, ankle: Point, radius: F64, turns: F64) -> Stroke {
  Stroke.through([root].list() + arc(ankle + Point(0.0, radius), radius, 0.75, turns))
}

test "two legs with round feet both step, and keep their feet out of the floor" {
  crawler = Crawler(hand_of([
    high_blob(),
    footed_leg(Point(330.0, 232.0), Point(290.0, 320.0), 45.0, each(1.0, -1.0)),
    footed_leg(Point(390.0, 232.0), Point(430.0, 320.0), 45.0, each(1.0, -1.0)),
  ]))
  expect crawler.legs.map(leg => leg.step is not none) == [true, true]
  expect deepest_ink(crawler, 7) <= 20.0
}

test "one leg with a big foot heaves above the floor, and so does a curl" {
  finger = each(
    footed_leg(Point(360.0, 240.0), Point(360.0, 300.0), 70.0, each(1.0, -1.0)),
    Stroke.through(arc(Point(360.0, 330.0), 90.0, 0.75, 0.75)),
  )
  crawler = Crawler(hand_of([high_blob(), finger]))
  expect crawler.style == :heave and deepest_ink(crawler, 7) <= 20.0
}
