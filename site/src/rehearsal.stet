// Watches one finger through a cycle of a plan, before the hand sets off. Every cycle is the same.
import ./crawler { Crawler, Leg }
import ./geometry { Point }
import ./lines
import ./pose
import ./rhythm { cycle }

// How far a knuckle may go below the floor, less a little for rounding.
const deepest_dip = 9.999

// Posing a finger at every tick would be slow. So it's looked at this often, and then more closely
// wherever it might go wrong.
const ticks_between_looks = 250

// Between two looks, a knuckle may go out and turn back. This allows for that, as a share of the
// finger's length for each tick.
const unseen_drift = 2e-4

// `depth` is how far the lowest knuckle is below the floor, and `shape` is measured from the root.
data Look { tick: Size, depth: F64, shape: List<Point> }

fn Look.at(plan: Crawler, leg: Leg, tick: Size) -> Look {
  joints = pose.place_finger(plan, leg, pose.place_body(plan, tick), tick).joints
  depth = lines.bounds(joints[1..joints.size - 1]).bottom
  Look { tick, depth, shape: lines.relative_to(joints, joints[0]) }
}

// Whether a knuckle ever goes too far below the floor.
pub fn digs_in(plan: Crawler, leg: Leg) -> Bool {
  var last = Look.at(plan, leg, 0)
  for tick in ticks_between_looks..=cycle by ticks_between_looks {
    next = Look.at(plan, leg, tick)
    if digs_in_between(plan, leg, last, next) { return true }
    last = next
  }

  false
}

fn digs_in_between(plan: Crawler, leg: Leg, from: Look, to: Look) -> Bool {
  (ticks, room) = (to.tick - from.tick, deepest_dip - max(from.depth, to.depth))
  if room < 0.0 { return true }

  could_sink = furthest_move(from.shape, to.shape) + leg.limb.longest * unseen_drift * F64(ticks)
  if ticks == 1 or could_sink <= room { return false }

  middle = Look.at(plan, leg, from.tick + ticks / 2)
  digs_in_between(plan, leg, from, middle) or digs_in_between(plan, leg, middle, to)
}

fn furthest_move(from: [Point], to: [Point]) -> F64 {
  var furthest = 0.0
  for i, joint in from { furthest = max(furthest, joint.distance_to(to[i])) }
  furthest
}
