// Folds a finger at just one knuckle, like a pocket knife, and holds the others straight.
import ./finger { Finger }
import ./geometry { Point, Turn }

// The position of the first bone beyond the knuckle that's nearest to halfway along.
pub fn middle_knuckle(finger: Finger) -> Int {
  claim 1 <= result < finger.bones.size
  claim every other in 1..finger.bones.size {
    folded_length(finger, result) <= folded_length(finger, other)
  }

  var best = 1
  for knuckle in 2..finger.bones.size {
    invariant 1 <= best < finger.bones.size
    invariant every other in 1..knuckle {
      folded_length(finger, best) <= folded_length(finger, other)
    }

    if folded_length(finger, knuckle) < folded_length(finger, best) { best = knuckle }
  }

  best
}

// How far the tip is from the root when this knuckle is shut.
pub fn folded_length(finger: Finger, knuckle: Int) -> F64 {
  claim 0.0 <= result <= 2e4

  (2.0 * finger.length_before(knuckle) - finger.length()).abs()
}

// How to turn each bone so that the way from the root to the tip is `way`.
pub fn turns(finger: Finger, knuckle: Int, is_clockwise: Bool, way: Point) -> List<Turn> {
  upper = finger.length_before(knuckle)
  corner = apex(upper, finger.length() - upper, way.length())
  bend = Turn.facing(way).apply(if is_clockwise { Point(corner.x, -corner.y) } else { corner })
  (first, second) = (Turn.facing(bend), Turn.facing(way - bend))
  var found = List<Turn>()
  for i, bone in finger.bones {
    found.push(Turn.aiming(bone.span(), if i < knuckle { first } else { second }))
  }

  found
}

// The third corner of a triangle with these sides, whose base runs along the x axis from 0.
fn apex(first: F64, second: F64, base: F64) -> Point {
  run = min(max(base, (first - second).abs()), first + second)
  if run < 0.001 { return Point(0.0, first) }
  x = (run + (first - second) / run * (first + second)) / 2.0
  Point(x, max(first * first - x * x, 0.0).sqrt())
}
