// Folds a finger at just one knuckle, like a pocket knife, and holds the others straight.
import ./finger { Finger, has_middle_knuckle, one_more_bone, way_to_tip }
import ./geometry { Point, Turn, aims_true, faces, follows_side }

part proofs/hinge

// The position of the first bone beyond the knuckle that's nearest to halfway along.
pub fn middle_knuckle(finger: Finger) -> Int {
  claim 1 <= result < finger.bones.size
  claim folded_length(finger, result) <= finger.length() + 1e-6 by { one_more_bone(finger, result) }
  claim if has_middle_knuckle(finger) {
    folded_length(finger, result) <= finger.length() * 0.667 + 1e-6
  }

  var best = 1
  for knuckle in 2..finger.bones.size {
    invariant 1 <= best < finger.bones.size
    invariant every other in 1..knuckle {
      folded_length(finger, best) <= folded_length(finger, other)
    }

    if folded_length(finger, knuckle) < folded_length(finger, best) { best = knuckle }
  }

  best
}

// How far the tip is from the root when this knuckle is shut.
pub fn folded_length(finger: Finger, knuckle: Int) -> F64 {
  claim 0.0 <= result <= 2e4

  (2.0 * finger.length_before(knuckle) - finger.length()).abs()
}

// How to turn each bone so that the way from the root to the tip is `way`.
pub fn turns(finger: Finger, knuckle: Int, is_clockwise: Bool, way: Point) -> List<Turn> {
  require 0 <= knuckle < finger.bones.size

  claim result.size == finger.bones.size
  claim if can_cover(finger.length_before(knuckle), finger.length(), way) {
    way_to_tip(finger, result, 0).is_near(way, 0.09)
  }

  proof one_more_bone(finger, knuckle)
  (first, second) = headings(finger.length_before(knuckle), finger.length(), is_clockwise, way)
  found = List.filled_by(
    finger.bones.size,
    i => Turn.aiming(finger.bones[i].span(), if i < knuckle { first } else { second }),
  )

  proof two_straight_runs(finger, found, knuckle, first, second, way)
  found
}

// Whether a line that's `whole` long, with a hinge `upper` along it, can just about span `way`.
pub spec fn can_cover(upper: F64, whole: F64, way: Point) -> Bool {
  way.is_within(1e4) and (2.0 * upper - whole).abs() - 0.04 <= way.length() <= whole + 0.04
}

// Which way that line's two parts have to point.
fn headings(upper: F64, whole: F64, is_clockwise: Bool, way: Point) -> (Turn, Turn) {
  proved require 0.0 <= upper <= whole <= 9000.0

  claim if can_cover(upper, whole, way) {
    (result.0.direction() * upper + result.1.direction() * (whole - upper)).is_near(way, 0.08)
  }

  lower = whole - upper
  base = min(max(way.length(), (upper - lower).abs()), upper + lower)
  proof if can_cover(upper, whole, way) {
    faces(way)
    base_fits(upper, whole, way.length(), base)
  }

  // A triangle this thin is just a line that doubles back.
  if base < 0.001 { return (Turn.zero(), Turn.facing(Point(-1.0, 0.0))) }

  (along, corner) = (Turn.facing(way), apex(upper, lower, base, is_above: is_clockwise))
  first = Turn.facing(along.apply(corner))
  second = Turn.facing(along.apply(Point(base, 0.0) - corner))
  proof if can_cover(upper, whole, way) {
    follows_side(corner, upper, along)
    follows_side(Point(base, 0.0) - corner, lower, along)
    sides = (first.direction() * upper, second.direction() * lower)
    sides_meet(along, corner, base, sides.0, sides.1, way, way.length())
  }

  (first, second)
}

// The third corner of a triangle with these sides, whose base runs along the x axis from 0.
fn apex(first: F64, second: F64, base: F64, is_above: Bool) -> Point {
  proved require 0.0 <= first <= 9000.0, 0.0 <= second <= 9000.0

  claim if 0.001 <= base <= 2e4 and (first - second).abs() <= base <= first + second {
    result.is_within(1e4)
      and (result.length_squared() - first * first).abs() <= 1e-4
      and ((Point(base, 0.0) - result).length_squared() - second * second).abs() <= 1e-4
  }

  skew = (first - second) / base
  x = (base + skew * (first + second)) / 2.0
  y = max(first * first - x * x, 0.0).sqrt()
  proof if 0.001 <= base <= 2e4 and (first - second).abs() <= base <= first + second {
    foot_is_within(first, second, base, skew, x)
    height_fits(first, second, base, x, if is_above { -y } else { y })
  }

  Point(x, if is_above { -y } else { y })
}
