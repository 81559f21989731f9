part of hinge

proof fn two_straight_runs(
  finger: Finger,
  turned: [Turn],
  knuckle: Int,
  first: Turn,
  second: Turn,
  way: Point,
) {
  require 0 <= knuckle < finger.bones.size, turned.size == finger.bones.size
  require every i, bone in finger.bones {
    identical(turned[i], Turn.aiming(bone.span(), if i < knuckle { first } else { second }))
  }

  spec upper = finger.length_before(knuckle)
  spec covered = first.direction() * upper + second.direction() * (finger.length() - upper)
  claim if way.is_within(1e4) and covered.is_near(way, 0.08) {
    way_to_tip(finger, turned, 0).is_near(way, 0.09)
  } by {
    straight_run(finger, turned, 0, knuckle, first)
    straight_run(finger, turned, knuckle, finger.bones.size, second)
    (whole, lower) = (way_to_tip(finger, turned, 0), way_to_tip(finger, turned, knuckle))
    halves_add_up(
      whole,
      lower,
      first,
      second,
      knuckle,
      finger.bones.size - knuckle,
      finger.length_before(0),
      upper,
      finger.length(),
      way,
    )
  }
}

// Bones that all point one way add up to one straight line.
proof fn straight_run(finger: Finger, turned: [Turn], from: Int, to: Int, heading: Turn) {
  require 0 <= from <= to <= finger.bones.size, turned.size == finger.bones.size
  require every i in from..to {
    identical(turned[i], Turn.aiming(finger.bones[i].span(), heading))
  }

  spec run = way_to_tip(finger, turned, from) - way_to_tip(finger, turned, to)
  spec line = heading.direction() * (finger.length_before(to) - finger.length_before(from))
  claim run.is_near(line, 2e-4 * F64(to - from) + 1e-6)

  if from < to {
    bone = finger.bones[from]
    straight_run(finger, turned, from + 1, to, heading)
    aims_true(bone.span(), heading)
    one_more_bone(finger, from)
    run_grows(
      way_to_tip(finger, turned, from + 1),
      way_to_tip(finger, turned, to),
      turned[from].apply(bone.span()),
      heading,
      finger.length_before(from),
      bone.length(),
      finger.length_before(to),
      to - from,
    )
  }
}

proof fn run_grows(
  rest: Point,
  beyond: Point,
  span: Point,
  heading: Turn,
  before: F64,
  length: F64,
  total: F64,
  count: Int,
) {
  require rest.is_within(2e4), beyond.is_within(2e4), span.is_within(2100.0), 1 <= count <= 6
  require 0.0 <= before <= 9000.0, 0.0 <= length <= 1420.0, 0.0 <= total <= 9000.0
  require span.is_near(heading.direction() * length, 1e-4)
  require (rest - beyond).is_near(
    heading.direction() * (total - (before + length)),
    2e-4 * F64(count - 1) + 1e-6,
  )

  claim (rest + span - beyond).is_near(
    heading.direction() * (total - before),
    2e-4 * F64(count) + 1e-6,
  )
}

proof fn halves_add_up(
  whole: Point,
  lower: Point,
  first: Turn,
  second: Turn,
  knuckle: Int,
  count: Int,
  start: F64,
  upper: F64,
  total: F64,
  way: Point,
) {
  require whole.is_within(2e4), lower.is_within(2e4), way.is_within(1e4)
  require 0 <= knuckle <= 6, 0 <= count <= 6
  require 0.0 <= start <= 0.0, 0.0 <= upper <= 9000.0, 0.0 <= total <= 9000.0
  require (whole - lower).is_near(first.direction() * (upper - start), 2e-4 * F64(knuckle) + 1e-6)
  require (lower - Point(0.0, 0.0)).is_near(
    second.direction() * (total - upper),
    2e-4 * F64(count) + 1e-6,
  )
  require (first.direction() * upper + second.direction() * (total - upper)).is_near(way, 0.08)

  claim whole.is_near(way, 0.09)
}

// The foot of a triangle's height is no further from a corner than its apex is.
proof fn foot_is_within(first: F64, second: F64, base: F64, skew: F64, x: F64) {
  require 0.0 <= first <= 9000.0,
    0.0 <= second <= 9000.0,
    0.001 <= base <= 2e4,
    base <= first + second
  require skew.abs() <= 1.0 + 1e-13, (skew * base - (first - second)).abs() <= 1e-10
  require identical(x, (base + skew * (first + second)) / 2.0)

  claim x.abs() <= 9001.0 and x * x <= first * first + 5e-5
  claim (2.0 * base * x - base * base - first * first + second * second).abs() <= 1e-5

  // This is twice `first + x`.
  prove (1.0 + skew) * (first + second + base) >= -4e-9

  // And this is twice `first - x`.
  prove (1.0 - skew) * (first + second - base) >= -3e-9
  prove x.abs() <= first + 2.5e-9
}

proof fn sides_meet(
  turn: Turn,
  corner: Point,
  base: F64,
  first: Point,
  second: Point,
  way: Point,
  length: F64,
) {
  require corner.is_within(1e4), 0.0 <= base <= 2e4, way.is_within(1e4), 0.0 <= length <= 2e4
  require first.is_within(1e4), second.is_within(1e4)
  require first.is_near(turn.apply(corner), 0.015),
    second.is_near(turn.apply(Point(base, 0.0) - corner), 0.015)
  require (turn.direction() * length).is_near(way, 1e-5), (base - length).abs() <= 0.045

  claim (first + second).is_near(way, 0.08)
}

proof fn height_fits(first: F64, second: F64, base: F64, x: F64, y: F64) {
  require 0.0 <= first <= 9000.0, 0.0 <= second <= 9000.0, 0.0 <= base <= 2e4
  require x.abs() <= 9001.0, x * x <= first * first + 5e-5
  require (2.0 * base * x - base * base - first * first + second * second).abs() <= 1e-5

  spec height = max(first * first - x * x, 0.0).sqrt()

  require identical(y, height) or identical(y, -height)

  claim Point(x, y).is_within(1e4)
  claim (Point(x, y).length_squared() - first * first).abs() <= 1e-4
  claim ((Point(base, 0.0) - Point(x, y)).length_squared() - second * second).abs() <= 1e-4
}

proof fn base_fits(upper: F64, whole: F64, length: F64, base: F64) {
  spec lower = whole - upper

  require 0.0 <= upper <= whole <= 9000.0, 0.0 <= length <= 2e5
  require (2.0 * upper - whole).abs() - 0.04 <= length <= whole + 0.04
  require identical(base, min(max(length, (upper - lower).abs()), upper + lower))

  claim 0.0 <= base <= 2e4 and (base - length).abs() <= 0.045 and length <= 2e4
  claim (upper - lower).abs() <= base <= upper + lower
}
