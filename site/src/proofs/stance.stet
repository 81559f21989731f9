part of stance

// A finger covers at least as much floor as it has play, unless it folds enough to pass under its
// root. Then it only needs a little length to spare.
proof fn floor_spreads_reach(near: F64, far: F64, root_y: F64) {
  require has_room(near, far, root_y)

  claim 10.05 <= along_floor(far, root_y) <= 3e4
  claim along_floor(far, root_y) - along_floor(near, root_y) >= 8.0

  (outer, inner) = (along_floor(far, root_y), along_floor(near, root_y))
  prove (outer * outer - (far - root_y.abs()) * (far + root_y.abs())).abs() <= 1e-5
  prove outer * outer >= 102.0
  if near > root_y.abs() {
    prove outer <= far + 1e-6 and inner <= near + 1e-2
    prove ((outer - inner) * (outer + inner) - (far - near) * (far + near)).abs() <= 1e-4
    prove (outer - inner) * (outer + inner) >= 8.2 * (outer + inner)
  }
}

// A finger that deserves a step has play to spare while the palm is still.
proof fn has_spare_play(held: Stance, limb: Limb) {
  require held.posture != :on_wheels, deserves_step(limb.finger, held)

  claim not held.is_too_short(limb.finger) and not held.needs_tiptoe(limb.finger)
  claim spare_play(limb) >= 0.0
  claim deserves_step(limb.finger, Stance { ..held, sway: 0.0 })
  claim if held.sway <= spare_play(limb) / 2.0 {
    has_room(
      limb.shortest + held.sway,
      limb.longest * fullest_stretch - held.sway,
      held.place(limb.finger.root()).y,
    )
  }

  root = held.place(limb.finger.root())
  prove root.is_within(2e4) and 30.0 <= limb.longest <= 9000.0
  prove root.y.abs() + held.sway <= limb.longest * 0.88
  prove identical(Stance { ..held, sway: 0.0 }.place(limb.finger.root()), root)
}

proof fn skateboard_is_no_excuse(lying: Stance, riding: Stance, finger: Finger) {
  require lying.posture == :on_belly,
    riding.posture == :on_wheels,
    identical(riding.height, lying.height + 34.0)
  require identical(riding.center, lying.center), identical(riding.tilt, lying.tilt)

  claim if deserves_step(finger, riding) { deserves_step(finger, lying) }

  (low, high) = (lying.place(finger.root()).y, riding.place(finger.root()).y)
  drop = Turn.by(lying.tilt).apply(finger.root() - lying.center).y
  pinning_moves(lying.center, Point(0.0, -lying.height), Turn.by(lying.tilt), finger.root())
  pinning_moves(riding.center, Point(0.0, -riding.height), Turn.by(riding.tilt), finger.root())
  rises_with_palm(low, high, drop, lying.height, lying.sway)
}

// This is about plain numbers, so that the prover doesn't go into where they came from.
proof fn rises_with_palm(low: F64, high: F64, drop: F64, height: F64, sway: F64) {
  require low.abs() <= 2e4, high.abs() <= 2e4, drop.abs() <= 4100.0, height.abs() <= 1e4
  require (low - -height - drop).abs() <= 1e-4, (high - -(height + 34.0) - drop).abs() <= 1e-4
  require 0.0 <= sway <= 12.0

  claim low.abs() + sway <= (high + 34.0).abs() + 12.01
}
