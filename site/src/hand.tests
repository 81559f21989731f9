import math { tau }
import random
import ./scribbles { blob, hand_of, labelled, leg, line, ring, scrawl, strutter }
import ./sketch { Label }

expect Hand.of([]) is none

test "the blob is the palm, whether it's drawn first or last" {
  at = each(0..=2)
  var strokes: List<Stroke> = [
    leg(330.0, 150.0),
    line([(420.0, 200.0), (700.0, 200.0), (700.0, 440.0)]),
  ]
  strokes.insert(at, blob())
  expect hand_of(strokes).palm.stroke == at
  expect hand_of(strokes).fingers.size == 2
}

test "a bigger balloon isn't taken for a palm that has fingers" {
  hand = hand_of([ring(120.0, 120.0, 90.0), blob(), leg(330.0, 150.0), leg(390.0, 150.0)])
  expect hand.palm.stroke == 1
  expect hand.decorations.map(it => (it.stroke, it.mount)) == [(0, :towed)]
}

test "a palm that's scribbled to and fro is solid" {
  hand = hand_of([scrawl(), leg(330.0, 150.0)])
  expect hand.palm.stroke == 0 and hand.fingers.size == 1
  expect hand.palm.distance_to(Point(415.0, 180.0)) == 0.0
}

test "a finger that's drawn toward the palm still has its root there" {
  hand = hand_of([blob(), line([(600.0, 200.0), (420.0, 200.0)])])
  expect hand.fingers.map(it => (it.root().x, it.tip().x)) == [(420.0, 600.0)]
}

test "a line may stop a little short of the palm, but not a lot" {
  expect hand_of([blob(), line([(446.0, 200.0), (600.0, 200.0)])]).fingers.size == 1
  expect hand_of([blob(), line([(447.0, 200.0), (600.0, 200.0)])]).fingers.size == 0
}

test "a thin loop is a finger up its middle, and a fat one is an ear" {
  sausage = line([(418.0, 188.0), (540.0, 188.0), (552.0, 200.0), (540.0, 212.0), (418.0, 212.0)])
  ear = line([(330.0, 150.0), (330.0, 110.0), (360.0, 100.0), (390.0, 110.0), (390.0, 150.0)])
  hand = hand_of([blob(), sausage, ear])
  expect hand.fingers.map(it => (it.root().rounded(), it.tip().rounded()))
    == [(Point(418.0, 200.0), Point(552.0, 200.0))]
  expect hand.decorations.map(it => it.mount) == [:on_palm]
}

test "a decoration rides on what it touches, or else is towed" {
  (eye, hat, bobble) = (ring(380.0, 190.0, 9.0), ring(360.0, 115.0, 25.0), ring(360.0, 80.0, 9.0))
  (nail, stray) = (ring(390.0, 400.0, 8.0), ring(100.0, 300.0, 20.0))
  hand = hand_of([nail, blob(), leg(330.0, 150.0), leg(390.0, 150.0), eye, hat, bobble, stray])
  expect hand.decorations.map(it => it.mount)
    == [:on_bone(1, 1), :on_palm, :on_palm, :on_palm, :towed]
}

fn mounts_on_strutter(decoration: Stroke) -> List<Mount> {
  hand_of(strutter() + [decoration]).decorations.map(it => it.mount)
}

test "a dot rides on the palm if it's within 14 of it" {
  expect mounts_on_strutter(line([(434.0, 180.0)])) == [:on_palm]
  expect mounts_on_strutter(line([(435.0, 180.0)])) == [:towed]
}

test "a finger carries a box that's 90 wide, and no wider" {
  (right, mount) = each((510.0, Mount.on_bone(1, 1)), (511.0, Mount.towed))
  box = line([(420.0, 370.0), (right, 370.0), (right, 390.0), (420.0, 390.0), (420.0, 370.0)])
  expect mounts_on_strutter(box) == [mount]
}

test "any strokes at all make a hand, with each used once" (first: Stroke, others: List<Stroke>) {
  strokes =
    (others.first_items(8).list() + [first]).map(it => Stroke.through(it.points().first_items(8)))
  hand = hand_of(strokes)
  used =
    hand.fingers.map(it => it.stroke) + hand.decorations.map(it => it.stroke) + [hand.palm.stroke]
  expect used.sorted() == List.filled_by(strokes.size, i => i)
}

test "a loop with a square end makes a straight finger" {
  hand = hand_of([blob(), line([(418.0, 182.0), (560.0, 182.0), (560.0, 218.0), (418.0, 218.0)])])
  expect hand.fingers[0].knuckles().size == 1
  expect hand.fingers[0].tip().distance_to(Point(560.0, 200.0)) < 1e-6
}

test "a wide zigzag is a finger of the blob that it hangs from" {
  zigzag = line([
    (360.0, 200.0), (310.0, 225.0), (410.0, 250.0), (310.0, 275.0), (410.0, 300.0), (310.0, 325.0),
    (410.0, 350.0), (310.0, 375.0), (410.0, 400.0),
  ])
  hand = hand_of([ring(360.0, 160.0, 40.0), zigzag])
  expect hand.palm.stroke == 0 and hand.fingers.map(it => it.stroke) == [1]
}

test "a blob of any size is the palm, however the lines that leave it wiggle" (seed: u32) {
  var dice = random.new(seed), strokes = List<Stroke>()
  (center, radius) = (Point(360.0, 225.0), 10.0 + 60.0 * dice.float())
  for _ in 0..=dice.below(5) {
    (out, width) = (Point.at_angle(tau * dice.float()), 120.0 * dice.float())
    var points: List<Point> = [center + out * radius]
    for i in 1..=4 + dice.below(5) {
      aside = Point(-out.y, out.x) * width * (dice.float() - 0.5)
      points.push(center + out * (radius + 22.0 * F64(i)) + aside)
    }

    strokes.push(Stroke.through(if dice.chance(0.5) { points } else { points.reversed() }))
  }

  at = dice.below(strokes.size + 1)
  strokes.insert(at, ring(center.x, center.y, radius))
  hand = hand_of(strokes)
  expect hand.palm.stroke == at and hand.fingers.size == strokes.size - 1
}

test "a scribbled palm isn't taken for a finger of its own eye, ear or outlined finger" {
  (eye, ear) = (ring(320.0, 170.0, 12.0), ring(285.0, 135.0, 20.0))
  outlined = line([(300.0, 150.0), (300.0, 30.0), (325.0, 30.0), (325.0, 150.0)])
  expect hand_of([scrawl(), eye]).palm.stroke == 0
  expect hand_of([scrawl(), outlined]).palm.stroke == 0
  expect hand_of([scrawl(), ear, leg(330.0, 150.0)]).palm.stroke == 0
}

test "a thin loop is a finger even if the pen went round from its tip" {
  petal = line([(360.0, 20.0), (345.0, 80.0), (360.0, 140.0), (375.0, 80.0), (360.0, 20.0)])
  fingers = hand_of([blob(), petal]).fingers
  expect fingers.size == 1 and fingers[0].root() == Point(360.0, 140.0)
  expect fingers[0].tip().distance_to(Point(360.0, 20.0)) < 1.0
}

test "a thin oval is a finger from end to end, wherever the pen starts and stops" (seed: u32) {
  var dice = random.new(seed)
  (out, length) = (Point.at_angle(tau * dice.float()), 70.0 + 60.0 * dice.float())
  root = Point(360.0, 200.0) + out * (50.0 + 20.0 * dice.float())
  aside = Point(-out.y, out.x) * length * (0.05 + 0.12 * dice.float()) * each(-1.0, 1.0)
  (start, sweep) = (tau * dice.float(), tau * (0.96 + 0.08 * dice.float()))
  oval = List.filled_by(61, i => {
    round = Point.at_angle(start + sweep * F64(i) / 60.0)
    root + out * length * (1.0 - round.x) / 2.0 + aside * round.y
  })

  fingers = hand_of([blob(), Stroke.through(oval)]).fingers
  expect fingers.size == 1
  expect fingers[0].root().distance_to(root) < 10.0

  // Where the pen overlaps itself at the far end, the tip may be anywhere in the last 12 of it.
  expect (fingers[0].tip() - root).dot(out) > length - 14.0
}

test "a thin loop that lies across the palm, or doesn't reach it, is a decoration" {
  brim = line([(280.0, 135.0), (360.0, 130.0), (480.0, 135.0), (360.0, 140.0), (280.0, 135.0)])
  leaf = line([(600.0, 200.0), (530.0, 190.0), (460.0, 200.0), (530.0, 210.0), (600.0, 200.0)])
  expect hand_of([blob(), brim, leaf]).decorations.map(it => it.mount) == [:on_palm, :towed]
}

test "a long streamer that dips into the palm rides on it" {
  streamer = line([
    (20.0, 20.0), (700.0, 20.0), (20.0, 30.0), (350.0, 30.0), (360.0, 145.0), (370.0, 30.0),
    (700.0, 40.0),
  ])
  hand = hand_of([blob(), leg(330.0, 150.0), leg(390.0, 150.0), streamer])
  expect hand.decorations.map(it => it.mount) == [:on_palm]
}

test "ink of any length rides on the palm if it touches that, or a hat on it" (
  before: Stroke,
  after: Stroke,
) {
  hand = hand_of([blob(), ring(360.0, 115.0, 25.0)])
  touch = each(Point(420.0, 200.0), Point(360.0, 90.0))
  ink = before.points() + [touch] + after.points()
  loose = hand.decorations + [Decoration { stroke: 2, ink, mount: :towed }]
  expect mounted(loose, hand.palm, hand.fingers)[1].mount == :on_palm
}

test "a hat, its bobble and its feather ride in any order, but not without the hat" {
  body: List<Stroke> = [
    ring(360.0, 180.0, 60.0),
    line([(330.0, 232.0), (290.0, 370.0)]),
    line([(360.0, 232.0), (360.0, 370.0)]),
    line([(390.0, 232.0), (430.0, 370.0)]),
  ]
  hat = line([(310.0, 130.0), (310.0, 70.0), (410.0, 70.0), (410.0, 130.0), (310.0, 130.0)])
  var extras: List<Stroke> = [ring(360.0, 58.0, 12.0), line([(360.0, 46.0), (360.0, 15.0)])]
  if each(false, true) { extras.reverse() }
  expect hand_of(body + extras).decorations.map(it => it.mount) == [:towed, :towed]
  extras.insert(each(0..=2), hat)
  expect hand_of(body + extras).decorations.map(it => it.mount) == [:on_palm, :on_palm, :on_palm]
}

test "a string of beads rides on the palm as far as its first gap, in any order" (seed: u32) {
  var dice = random.new(seed)
  missing = dice.below(10)
  var strokes = List.filled_by(10, i => ring(435.0 + 30.0 * F64(i), 200.0, 13.0))
  strokes[missing] = blob()
  dice.shuffle(edit strokes)
  beads = hand_of(strokes).decorations.sorted_by(bead => bead.ink[0].x)
  expect beads.map(it => it.mount)
    == List.filled_by(9, i => if i < missing { Mount.on_palm } else { :towed })
}

test "a stroke that's labelled Palm is the palm, and the others are read against it" {
  (big, small) = (ring(150.0, 120.0, 90.0), ring(450.0, 200.0, 40.0))
  stick = line([(450.0, 240.0), (450.0, 380.0)])
  expect hand_of([big, small, stick]).palm.stroke == 0
  hand = hand_of([big, labelled(small, :palm), stick])
  expect hand.palm.stroke == 1 and hand.fingers.map(it => it.stroke) == [2]
  expect hand.decorations.map(it => it.mount) == [:towed]
  expect hand_of([big, small, labelled(stick, :palm)]).palm.stroke == 2
}

test "the palm is guessed among the unlabelled strokes, or among all if there are none" {
  label = each(Label.finger, :decoration)
  (big, small) = (ring(150.0, 120.0, 90.0), ring(450.0, 200.0, 40.0))
  expect hand_of([labelled(big, label), small]).palm.stroke == 1
  expect hand_of([labelled(small, label), labelled(big, label)]).palm.stroke == 1
}

test "a labelled loop isn't made the palm by the zigzag that hangs from it" {
  zigzag = line([(360.0, 200.0), (310.0, 225.0), (410.0, 250.0), (310.0, 275.0), (410.0, 400.0)])
  expect hand_of([labelled(ring(360.0, 160.0, 40.0), :decoration), zigzag]).palm.stroke == 1
}

test "a line that's labelled Decoration rides or is towed, and is no finger" {
  near = line([(440.0, 200.0), (600.0, 200.0)])
  hand = hand_of([blob(), labelled(leg(330.0, 150.0), :decoration), labelled(near, :decoration)])
  expect hand.fingers.is_empty() and hand.decorations.map(it => it.mount) == [:on_palm, :towed]
}
