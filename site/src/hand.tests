import random
import ./scribbles { blob, hand_of, leg, line, ring, strutter }

expect Hand.of([]) is none

test "a decoration rides on what it touches, or else is towed" {
  (eye, hat, bobble) = (ring(380.0, 190.0, 9.0), ring(360.0, 115.0, 25.0), ring(360.0, 80.0, 9.0))
  (nail, stray) = (ring(390.0, 400.0, 8.0), ring(100.0, 300.0, 20.0))
  hand = hand_of([nail, blob(), leg(330.0, 150.0), leg(390.0, 150.0), eye, hat, bobble, stray])
  expect hand.decorations.map(it => it.mount)
    == [:on_bone(1, 1), :on_palm, :on_palm, :on_palm, :towed]
}

fn mounts_on_strutter(decoration: Stroke) -> List<Mount> {
  hand_of(strutter() + [decoration]).decorations.map(it => it.mount)
}

test "a dot rides on the palm if it's within 14 of it" {
  expect mounts_on_strutter(line([(434.0, 180.0)])) == [:on_palm]
  expect mounts_on_strutter(line([(435.0, 180.0)])) == [:towed]
}

test "a finger carries a box that's 90 wide, and no wider" {
  (right, mount) = each((510.0, Mount.on_bone(1, 1)), (511.0, Mount.towed))
  box = line([(420.0, 370.0), (right, 370.0), (right, 390.0), (420.0, 390.0), (420.0, 370.0)])
  expect mounts_on_strutter(box) == [mount]
}

test "any strokes at all make a hand, with each used once" (first: Stroke, others: List<Stroke>) {
  strokes =
    (others.first_items(8).list() + [first]).map(it => Stroke.through(it.points().first_items(8)))
  hand = hand_of(strokes)
  used =
    hand.fingers.map(it => it.stroke) + hand.decorations.map(it => it.stroke) + [hand.palm.stroke]
  expect used.sorted() == List.filled_by(strokes.size, i => i)
}

test "a long streamer that dips into the palm rides on it" {
  streamer = line([
    (20.0, 20.0), (700.0, 20.0), (20.0, 30.0), (350.0, 30.0), (360.0, 145.0), (370.0, 30.0),
    (700.0, 40.0),
  ])
  hand = hand_of([blob(), leg(330.0, 150.0), leg(390.0, 150.0), streamer])
  expect hand.decorations.map(it => it.mount) == [:on_palm]
}

test "ink of any length rides on the palm if it touches that, or a hat on it" (
  before: Stroke,
  after: Stroke,
) {
  hand = hand_of([blob(), ring(360.0, 115.0, 25.0)])
  touch = each(Point(420.0, 200.0), Point(360.0, 90.0))
  ink = before.points() + [touch] + after.points()
  loose = hand.decorations + [Decoration { stroke: 2, ink, mount: :towed }]
  expect mounted(loose, hand.palm, hand.fingers)[1].mount == :on_palm
}

test "a hat, its bobble and its feather ride in any order, but not without the hat" {
  body: List<Stroke> = [
    ring(360.0, 180.0, 60.0),
    line([(330.0, 232.0), (290.0, 370.0)]),
    line([(360.0, 232.0), (360.0, 370.0)]),
    line([(390.0, 232.0), (430.0, 370.0)]),
  ]
  hat = line([(310.0, 130.0), (310.0, 70.0), (410.0, 70.0), (410.0, 130.0), (310.0, 130.0)])
  var extras: List<Stroke> = [ring(360.0, 58.0, 12.0), line([(360.0, 46.0), (360.0, 15.0)])]
  if each(false, true) { extras.reverse() }
  expect hand_of(body + extras).decorations.map(it => it.mount) == [:towed, :towed]
  extras.insert(each(0..=2), hat)
  expect hand_of(body + extras).decorations.map(it => it.mount) == [:on_palm, :on_palm, :on_palm]
}

test "a string of beads rides on the palm as far as its first gap, in any order" (seed: u32) {
  var dice = random.new(seed)
  missing = dice.below(10)
  var strokes = List.filled_by(10, i => ring(435.0 + 30.0 * F64(i), 200.0, 13.0))
  strokes[missing] = blob()
  dice.shuffle(edit strokes)
  beads = hand_of(strokes).decorations.sorted_by(bead => bead.ink[0].x)
  expect beads.map(it => it.mount)
    == List.filled_by(9, i => if i < missing { Mount.on_palm } else { :towed })
}
