import math { pi }
import ./scribbles { blob, hand_of, leg, line }
import ./sketch { Stroke }

// The stance of the blob with these fingers, and which of them have somewhere to tread.
fn stand_on(fingers: List<Stroke>) -> (Stance, List<Bool>) {
  hand = hand_of(fingers + [blob()])
  limbs = hand.fingers.map(finger => Limb(finger))
  stance = choose(hand, limbs)
  (stance, limbs.map(limb => stance.footing(limb) is not none))
}

test "a hand stands on its long fingers, and leaves a stub in the air" {
  (stance, treads) = stand_on([leg(330.0, 150.0), leg(360.0, 40.0), leg(390.0, 150.0)])
  expect stance.posture == :standing and stance.tilt == 0.0
  expect stance.height.is_near(50.0 + 108.0, 1e-6)
  expect treads == [true, false, true]
}

test "a hand crouches so that a somewhat shorter finger can join in" {
  (stance, treads) = stand_on([leg(330.0, 150.0), leg(360.0, 100.0), leg(390.0, 150.0)])
  expect stance.height.is_near(50.0 + 72.0, 1e-6)
  expect treads == [true, true, true]
}

test "a hand that's drawn waving rolls over onto its fingers" {
  (stance, treads) = stand_on([330.0, 360.0, 390.0].map(x => line([(x, 150.0), (x, 20.0)])))
  expect stance.posture == :standing and stance.tilt.abs().is_near(pi, 1e-6)
  expect treads == [true, true, true]
}

test "one finger isn't enough to stand on" {
  (stance, treads) = stand_on([leg(360.0, 150.0)])
  expect stance.posture == :on_belly and stance.height == 60.0 and treads == [true]
}

test "a hand with all its fingers out in front lies down" {
  (stance, treads) = stand_on([190.0, 220.0].map(y => line([(415.0, y), (600.0, y)])))
  expect stance.posture == :on_belly and treads == [true, true]
}

test "a hand that can't touch the floor gets a ride" {
  stubs: List<Stroke> = [
    line([(420.0, 200.0), (445.0, 200.0)]),
    line([(300.0, 200.0), (275.0, 200.0)]),
  ]
  (stance, treads) = stand_on(stubs.first_items(each(0, 2)).list())
  expect stance.posture == :on_wheels and not treads.has(true)
}
