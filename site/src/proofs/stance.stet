part of stance

// A finger covers at least as much floor as it has play, unless it folds enough to pass under its
// root. Then it only needs a little length to spare.
proof fn floor_spreads_reach(near: F64, far: F64, root_y: F64) {
  require fits_a_step(near, far, root_y)

  claim 10.05 <= along_floor(far, root_y) <= 3e4
  claim along_floor(far, root_y) - along_floor(near, root_y) >= 8.0

  (outer, inner) = (along_floor(far, root_y), along_floor(near, root_y))
  prove (outer * outer - (far - root_y.abs()) * (far + root_y.abs())).abs() <= 1e-5
  prove outer * outer >= 102.0
  if near > root_y.abs() {
    prove outer <= far + 1e-6 and inner <= near + 1e-2
    prove ((outer - inner) * (outer + inner) - (far - near) * (far + near)).abs() <= 1e-4
    prove (outer - inner) * (outer + inner) >= 8.2 * (outer + inner)
  }
}

// A finger that deserves a step has play to spare while the palm is still.
proof fn has_spare_play(held: Stance, limb: Limb) {
  require held.posture != :on_wheels, deserves_step(limb.finger, held)

  claim not held.is_too_short(limb.finger) and not held.needs_tiptoe(limb.finger)
  claim spare_play(limb) >= 0.0
  claim deserves_step(limb.finger, Stance { ..held, sway: 0.0 })
  claim if held.sway <= spare_play(limb) / 2.0 {
    fits_a_step(
      limb.shortest + held.sway,
      limb.longest * fullest_stretch - held.sway,
      held.place(limb.finger.root()).y,
    )
  }

  root = held.place(limb.finger.root())
  prove root.is_within(2e4) and 30.0 <= limb.longest <= 9000.0
  prove root.y.abs() + held.sway <= limb.longest * 0.88
  prove identical(Stance { ..held, sway: 0.0 }.place(limb.finger.root()), root)
}

proof fn skateboard_is_no_excuse(lying: Stance, riding: Stance, finger: Finger) {
  require lying.posture == :on_belly,
    riding.posture == :on_wheels,
    identical(riding.height, lying.height + 34.0)
  require identical(riding.center, lying.center), identical(riding.tilt, lying.tilt)

  claim if deserves_step(finger, riding) { deserves_step(finger, lying) }

  (low, high) = (lying.place(finger.root()).y, riding.place(finger.root()).y)
  drop = Turn.by(lying.tilt).apply(finger.root() - lying.center).y
  pinning_moves(lying.center, Point(0.0, -lying.height), Turn.by(lying.tilt), finger.root())
  pinning_moves(riding.center, Point(0.0, -riding.height), Turn.by(riding.tilt), finger.root())
  rises_with_palm(low, high, drop, lying.height, lying.sway)
}

// This is about plain numbers, so that the prover doesn't go into where they came from.
proof fn rises_with_palm(low: F64, high: F64, drop: F64, height: F64, sway: F64) {
  require low.abs() <= 2e4, high.abs() <= 2e4, drop.abs() <= 4100.0, height.abs() <= 1e4
  require (low - -height - drop).abs() <= 1e-4, (high - -(height + 34.0) - drop).abs() <= 1e-4
  require 0.0 <= sway <= 12.0

  claim low.abs() + sway <= (high + 34.0).abs() + 12.01
}

// From its root at rest, a finger can span to any spot of its footing, with the sway to spare.
pub proof fn footing_is_in_reach(held: Stance, limb: Limb, footing: Footing, x: F64) {
  require identical(held.footing(limb), some(footing)), footing.holds(x)

  spec way = Point(x, 0.0) - held.place(limb.finger.root())
  claim way.is_within(9100.0)
  claim limb.shortest + held.sway - 0.01 <= way.length() <= limb.longest * 0.97 - held.sway + 0.01

  (near, far) = (limb.shortest + held.sway, limb.longest * fullest_stretch - held.sway)
  spot_is_in_reach(footing, held.place(limb.finger.root()), near, far, x)
}

proof fn spot_is_in_reach(footing: Footing, root: Point, near: F64, far: F64, x: F64) {
  require 0.0 <= near <= 1e4, far.abs() <= 9000.0, root.is_within(2e4)
  require is_reachable(footing, root, near, far), footing.holds(x)

  spec way = Point(x, 0.0) - root
  claim way.is_within(9100.0) and near - 0.01 <= way.length() <= far + 0.01

  (inner, outer) = (along_floor(near, root.y), along_floor(far, root.y))
  spot_is_between(footing, root.x, inner, outer, x)
  ring_holds(Point(x, 0.0) - root, inner, outer, near, far)
}

proof fn middle_is_between(x: F64, side: F64, folded: F64, inner: F64, outer: F64) {
  require x.abs() <= 2e4, identical(side, 1.0) or identical(side, -1.0), 0.0 <= outer <= 9001.0
  require 0.0 <= folded <= 1.1e4,
    -outer <= inner <= 1.1e4,
    outer - inner >= 8.0,
    folded <= 0.0 or folded <= inner

  spec footing = Footing { middle: x + side * (inner + outer) / 2.0, width: outer - inner }
  claim lies_between(footing, x, folded, outer) by { cases identical(side, 1.0) }
}

proof fn spot_is_between(footing: Footing, x: F64, inner: F64, outer: F64, spot: F64) {
  require x.abs() <= 2e4, 0.0 <= inner <= 1.1e4, 0.0 <= outer <= 9001.0
  require lies_between(footing, x, inner, outer), footing.holds(spot)

  claim inner - 0.002 <= (spot - x).abs() <= outer + 0.002 and (spot - x).abs() <= 9100.0
}

proof fn ring_holds(way: Point, inner: F64, outer: F64, near: F64, far: F64) {
  require 0.0 <= near <= 1e4, 0.0 <= far <= 9000.0, way.is_within(9100.0)
  require 0.0 <= inner <= near + 0.001, 0.0 <= outer <= far + 0.001
  require inner - 0.002 <= way.x.abs() <= outer + 0.002
  require near * near <= inner * inner + way.y * way.y + 2e-6
  require outer * outer + way.y * way.y <= far * far + 2e-6

  claim near - 0.01 <= way.length() <= far + 0.01

  prove way.x * way.x <= (outer + 0.002) * (outer + 0.002) + 1e-6
  prove way.length_squared() <= (far + 0.004) * (far + 0.004) + 1e-5
  prove way.x * way.x >= inner * inner - 0.004 * inner - 1e-6 by { cases inner <= 0.002 }

  if near >= 0.004 {
    prove (near - 0.002) * (near - 0.002) <= way.length_squared() + 1.3e-5
    length_between(way, near - 0.002, far + 0.004)
  } else {
    length_between(way, 0.0, far + 0.004)
  }
}
