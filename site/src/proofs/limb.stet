part of limb

// Whether a joint is `way` back from the tip, but for the rounding of this many bones.
spec fn is_back_from(tip: Point, way: Point, joint: Point, bones: Int) -> Bool {
  0 <= bones <= 6 and joint.is_within(2e11) and (tip - joint).is_near(way, 1e-3 * F64(bones) + 1e-3)
}

proof fn steps_back(tip: Point, way: Point, joint: Point, span: Point, bones: Int) {
  require tip.is_within(1e11), way.is_within(2e4), span.is_within(2100.0), 1 <= bones <= 6
  require is_back_from(tip, way, joint, bones - 1)

  claim is_back_from(tip, way + span, joint - span, bones)
}

proof fn lengths_hold_from(chain: Chain, finger: Finger, at: Int) {
  spec count = finger.bones.size

  require is_end_to_end(chain, finger), chain.tip().is_within(1e7), 0 <= at <= count

  claim chain.joints[at].is_within(1e7 + 3000.0 * F64(count - at))
  claim every i in at..count {
    is_as_long_as(finger.bones[i], chain.joints[i], chain.joints[i + 1])
  }

  if at < finger.bones.size {
    lengths_hold_from(chain, finger, at + 1)
    stays_in_range(finger.bones[at], chain.turns[at], chain.joints[at + 1], finger.bones.size - at)
  }
}

proof fn stays_in_range(bone: Bone, turn: Turn, end: Point, bones: Int) {
  require 1 <= bones <= 6, end.is_within(1e7 + 3000.0 * F64(bones - 1))

  claim start_of(bone, turn, end).is_within(1e7 + 3000.0 * F64(bones))
  claim is_as_long_as(bone, start_of(bone, turn, end), end)

  prove end.is_within(2e7)
}

proof fn adds_up_from(chain: Chain, finger: Finger, at: Int) {
  require is_end_to_end(chain, finger), chain.tip().is_within(1e11), 0 <= at <= finger.bones.size

  claim is_back_from(
    chain.tip(),
    way_to_tip(finger, chain.turns, at),
    chain.joints[at],
    finger.bones.size - at,
  )

  if at < finger.bones.size {
    (turn, span) = (chain.turns[at], finger.bones[at].span())
    rest = way_to_tip(finger, chain.turns, at + 1)
    adds_up_from(chain, finger, at + 1)
    turning_keeps_length(turn, span)
    steps_back(chain.tip(), rest, chain.joints[at + 1], turn.apply(span), finger.bones.size - at)
  }
}

proof fn hinge_can_cover(limb: Limb, root: Point, tip: Point) {
  require can_span(limb, root, tip)

  claim hinge.can_cover(
    limb.finger.length_before(limb.middle_knuckle),
    limb.finger.length(),
    tip - root,
  )
}

proof fn ends_at_root(chain: Chain, finger: Finger, root: Point, tip: Point) {
  require is_end_to_end(chain, finger), identical(chain.tip(), tip)
  require root.is_within(1e11), tip.is_within(1e11)
  require way_to_tip(finger, chain.turns, 0).is_near(tip - root, 0.09)

  claim starts_at(chain, root)

  adds_up_from(chain, finger, 0)
}

proof fn pointing_is_in_reach(limb: Limb, root: Point, heading: Turn, span: F64) {
  require root.is_within(5e10), is_a_span(limb, span)

  claim can_span(limb, root, root + heading.direction() * span)

  way = heading.direction() * span
  way_is_in_reach(limb, root, root + way, way, span)
}

pub proof fn way_is_in_reach(limb: Limb, root: Point, tip: Point, way: Point, span: F64) {
  require root.is_within(5e10), tip.is_within(1e11), way.is_within(9100.0), is_a_span(limb, span)
  require (way.length_squared() - span * span).abs() <= 1e-5, (tip - root).is_near(way, 1e-4)

  claim can_span(limb, root, tip)

  rounding_keeps_length(way, tip - root)
  nearly_a_span(limb, span, way.length(), (tip - root).length())
}

proof fn rounding_keeps_length(exact: Point, rounded: Point) {
  require exact.is_within(9100.0), rounded.is_within(2e11), rounded.is_near(exact, 1e-4)

  claim rounded.is_within(1e4) and 0.0 <= rounded.length() <= 2e4 and 0.0 <= exact.length() <= 2e4
  claim (rounded.length() - exact.length()).abs() <= 0.01

  triangle_inequality(exact, rounded, 0.001)
}

proof fn nearly_a_span(limb: Limb, span: F64, exact: F64, rounded: F64) {
  require is_a_span(limb, span), 0.0 <= exact <= 2e4, 0.0 <= rounded <= 2e4
  require span - 0.0051 <= exact <= span + 0.0051, (rounded - exact).abs() <= 0.01

  claim limb.shortest - 0.039 <= rounded <= limb.longest + 0.04
}

proof fn pinned_by_its_end(bone: Bone, turn: Turn, end: Point) {
  require end.is_within(2e7)

  spec placement = Placement.pinning(bone.to, end, turn)
  claim placement.apply(bone.from).is_near(start_of(bone, turn, end), 1e-6)
  claim placement.apply(bone.to).is_near(end, 1e-6)
}
