import ./sketch { Stroke }

fn finger_through(corners: [(F64, F64)]) -> Finger {
  Finger(0, corners.map(((x, y)) => Point(x, y)))
}

fn has_knuckles(finger: Finger, expected: [(F64, F64)]) -> Bool {
  finger.knuckles().map(knuckle => (knuckle.x.round(), knuckle.y.round())) == expected
}

test "a corner gets a knuckle, and the bones are as long as its two sides" {
  finger = finger_through([(0.0, 0.0), (90.0, 0.0), (90.0, 60.0)])
  expect has_knuckles(finger, [(90.0, 0.0)])
  expect finger.bones.map(bone => bone.length()) == [90.0, 60.0]
  expect not finger.is_crooked()
}

test "a straight finger bends in the middle" {
  expect has_knuckles(finger_through([(0.0, 0.0), (0.0, 120.0)]), [(0.0, 60.0)])
}

test "a gentle bend gets the knuckle if it's the only one" {
  finger = finger_through([(0.0, 0.0), (51.0, 0.0), (123.0, 21.0)])
  expect has_knuckles(finger, [(51.0, 0.0)])
}

test "a long finger with a hook at its tip gets a knuckle further up too" {
  finger = finger_through([(0.0, 0.0), (0.0, 180.0), (30.0, 180.0)])
  expect has_knuckles(finger, [(0.0, 90.0), (0.0, 180.0)])
}

test "of five bends, the gentlest goes without" {
  finger = finger_through([
    (0.0, 0.0), (48.0, 36.0), (108.0, 36.0), (108.0, 96.0), (168.0, 96.0), (168.0, 156.0),
    (228.0, 156.0),
  ])
  expect has_knuckles(finger, [(108.0, 36.0), (108.0, 96.0), (168.0, 96.0), (168.0, 156.0)])
  expect finger.is_crooked()
}

test "the bones of any line join up, lie along it, and run from its start to its end" (
  stroke: Stroke,
) {
  line = stroke.points().first_items(8).list()
  finger = Finger(0, line)
  expect finger.root() == line[0] and finger.tip() == lines.end(line)
  for i in 1..finger.bones.size { expect finger.bones[i].from == finger.bones[i - 1].to }
  expect finger.knuckles().all(knuckle => lines.distance_to_line(knuckle, line) < 1e-6)
}

// Without one, a finger couldn't fold far enough to take a step.
fn has_a_middle_knuckle(finger: Finger) -> Bool {
  shares = List.filled_by(
    finger.bones.size,
    i => finger.bones[..i].sum(bone => bone.length()) / finger.length(),
  )
  shares.any(share => 1.0 / 6.0 <= share <= 5.0 / 6.0)
}

test "a stick with a scribble on its end still bends in the middle" {
  scribble = List.filled_by(24, i => (F64(i % 2) * 15.0, 180.0 + F64(i) / 4.0))
  finger = finger_through([(0.0, 0.0)].list() + scribble)
  expect finger.knuckles()[0].distance_to(Point(0.0, 90.0)) < 4.0
}

test "any finger but a nub has a knuckle well away from both of its ends" (
  stroke: Stroke,
  scribble: List<(u8, u8)>,
) {
  line = stroke.points().first_items(each(2, 8)).list()
  tangle = scribble.map(((x, y)) => lines.end(line) + Point(F64(x % 32), F64(y % 32)))
  finger = Finger(0, line + tangle)
  expect finger.length() < 30.0 or has_a_middle_knuckle(finger)
}
