import math { tau }
import random
import ./scribbles { blob, hand_of, labelled, leg, line, ring, scrawl }
import ./sketch { Label, Stroke }

test "the blob is the palm, whether it's drawn first or last" {
  at = each(0..=2)
  var strokes: List<Stroke> = [
    leg(330.0, 150.0),
    line([(420.0, 200.0), (700.0, 200.0), (700.0, 440.0)]),
  ]
  strokes.insert(at, blob())
  expect hand_of(strokes).palm.stroke == at
  expect hand_of(strokes).fingers.size == 2
}

test "a bigger balloon isn't taken for a palm that has fingers" {
  hand = hand_of([ring(120.0, 120.0, 90.0), blob(), leg(330.0, 150.0), leg(390.0, 150.0)])
  expect hand.palm.stroke == 1
  expect hand.decorations.map(it => (it.stroke, it.mount)) == [(0, :towed)]
}

test "a palm that's scribbled to and fro is solid" {
  hand = hand_of([scrawl(), leg(330.0, 150.0)])
  expect hand.palm.stroke == 0 and hand.fingers.size == 1
  expect hand.palm.distance_to(Point(415.0, 180.0)) == 0.0
}

test "a wide zigzag is a finger of the blob that it hangs from" {
  zigzag = line([
    (360.0, 200.0), (310.0, 225.0), (410.0, 250.0), (310.0, 275.0), (410.0, 300.0), (310.0, 325.0),
    (410.0, 350.0), (310.0, 375.0), (410.0, 400.0),
  ])
  hand = hand_of([ring(360.0, 160.0, 40.0), zigzag])
  expect hand.palm.stroke == 0 and hand.fingers.map(it => it.stroke) == [1]
}

test "a blob of any size is the palm, however the lines that leave it wiggle" (seed: u32) {
  var dice = random.new(seed), strokes = List<Stroke>()
  (center, radius) = (Point(360.0, 225.0), 10.0 + 60.0 * dice.float())
  for _ in 0..=dice.below(5) {
    (out, width) = (Point.at_angle(tau * dice.float()), 120.0 * dice.float())
    var points: List<Point> = [center + out * radius]
    for i in 1..=4 + dice.below(5) {
      aside = Point(-out.y, out.x) * width * (dice.float() - 0.5)
      points.push(center + out * (radius + 22.0 * F64(i)) + aside)
    }

    strokes.push(Stroke.through(if dice.chance(0.5) { points } else { points.reversed() }))
  }

  at = dice.below(strokes.size + 1)
  strokes.insert(at, ring(center.x, center.y, radius))
  hand = hand_of(strokes)
  expect hand.palm.stroke == at and hand.fingers.size == strokes.size - 1
}

test "a scribbled palm isn't taken for a finger of its own eye, ear or outlined finger" {
  (eye, ear) = (ring(320.0, 170.0, 12.0), ring(285.0, 135.0, 20.0))
  outlined = line([(300.0, 150.0), (300.0, 30.0), (325.0, 30.0), (325.0, 150.0)])
  expect hand_of([scrawl(), eye]).palm.stroke == 0
  expect hand_of([scrawl(), outlined]).palm.stroke == 0
  expect hand_of([scrawl(), ear, leg(330.0, 150.0)]).palm.stroke == 0
}

test "a stroke that's labelled Palm is the palm, and the others are read against it" {
  (big, small) = (ring(150.0, 120.0, 90.0), ring(450.0, 200.0, 40.0))
  stick = line([(450.0, 240.0), (450.0, 380.0)])
  expect hand_of([big, small, stick]).palm.stroke == 0
  hand = hand_of([big, labelled(small, :palm), stick])
  expect hand.palm.stroke == 1 and hand.fingers.map(it => it.stroke) == [2]
  expect hand.decorations.map(it => it.mount) == [:towed]
  expect hand_of([big, small, labelled(stick, :palm)]).palm.stroke == 2
}

test "the palm is guessed among the unlabelled strokes, or among all if there are none" {
  label = each(Label.finger, :decoration)
  (big, small) = (ring(150.0, 120.0, 90.0), ring(450.0, 200.0, 40.0))
  expect hand_of([labelled(big, label), small]).palm.stroke == 1
  expect hand_of([labelled(small, label), labelled(big, label)]).palm.stroke == 1
}

test "a labelled loop isn't made the palm by the zigzag that hangs from it" {
  zigzag = line([(360.0, 200.0), (310.0, 225.0), (410.0, 250.0), (310.0, 275.0), (410.0, 400.0)])
  expect hand_of([labelled(ring(360.0, 160.0, 40.0), :decoration), zigzag]).palm.stroke == 1
}
