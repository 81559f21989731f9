import ./sketch { Stroke }

fn limb_through(corners: [(F64, F64)]) -> Limb {
  Limb(Finger(0, corners.map(((x, y)) => Point(x, y))))
}

test "two bones of 75 span 120 with the knuckle 45 to one side, or to the other if flipped" {
  limb = limb_through([(0.0, 0.0), (75.0, 0.0), (75.0, 75.0)])
  (root, tip) = (Point(0.0, 0.0), Point(120.0, 0.0))
  expect limb.reach(root, tip).joints[1].distance_to(Point(60.0, -45.0)) < 0.01
  expect limb.flipped().reach(root, tip).joints[1].distance_to(Point(60.0, 45.0)) < 0.01
}

test "a finger points at what it can't reach" {
  limb = limb_through([(0.0, 0.0), (90.0, 0.0)])
  expect limb.nearest_tip(Point(10.0, 0.0), Point(10.0, 500.0)) == Point(10.0, 90.0)
}

test "any finger meets its root, from any tip that's within reach" (stroke: Stroke, x: i8, y: i8) {
  limb = Limb(Finger(0, stroke.points().first_items(8)))
  root = Point(40.0, -70.0)
  chain = limb.reach(root, limb.nearest_tip(root, Point(F64(x), F64(y)) * 4.0))
  expect chain.joints[0].distance_to(root) < 0.01
  for i, bone in limb.finger.bones {
    expect chain.placement(i, bone).apply(bone.from).distance_to(chain.joints[i]) < 1e-6
    expect chain.placement(i, bone).apply(bone.to).distance_to(chain.joints[i + 1]) < 1e-6
  }
}

test "a finger with a small kink hinges at its middle knuckle, and holds the other straight" {
  limb = limb_through([(0.0, 0.0), (69.0, 0.0), (69.0, 21.0), (189.0, 21.0)])
  (root, tip) = (Point(0.0, 0.0), Point(150.0, 0.0))

  // Its halves are 90 and 120 long, so they meet at a right angle.
  expected = [root, Point(41.4, 55.2), Point(54.0, 72.0), tip]
  for i, joint in limb.reach(root, tip).joints { expect joint.distance_to(expected[i]) < 1e-6 }
  expect limb.flipped().reach(root, tip).joints[2].distance_to(Point(54.0, -72.0)) < 1e-6
}

// If flexing broke, the hinge would stand in for it, and nothing else would notice.
test "a finger that can flex bends every knuckle" (distance: u8) {
  limb = limb_through([(0.0, 0.0), (60.0, 0.0), (60.0, 60.0), (each(0.0, 120.0), 60.0)])
  joints = limb.reach(Point(0.0, 0.0), Point(0.0, 110.0 + F64(distance) / 4.0)).joints
  for i in 1..=2 {
    expect (joints[i] - joints[i - 1]).angle_to(joints[i + 1] - joints[i]).abs() > 0.1
  }
}
