// Watches one finger through a cycle of a plan, before the hand sets off. Every cycle is the same.
import ./crawler { Crawler, Leg }
import ./geometry { Point }
import ./lines
import ./pose
import ./remedy { Concern }
import ./rhythm { cycle }

// How far a knuckle may go below the floor, and how far ink may, less a little for rounding.
const deepest_knuckle_dip = 9.999
const deepest_ink_dip = 19.999

// Posing a finger at every tick would be slow. So it's looked at this often, and then more closely
// wherever it might go wrong.
const ticks_between_looks = 250

// Between two looks, a knuckle may go out and turn back. This allows for that, as a share of the
// finger's length for each tick.
const unseen_drift = 2e-4

// `leeway` is how much further the finger could sink, and `shape` is measured from the root.
data Look { tick: Size, leeway: F64, shape: List<Point> }

// Each outline goes round the ink of the bone at its position, or is empty if that isn't watched.
data Rehearsal { plan: read Crawler, leg: read Leg, outlines: List<List<Point>> }

fn Rehearsal.look(self, tick: Size) -> Look {
  chain = pose.place_finger(@plan, @leg, pose.place_body(@plan, tick), tick)
  var shape = copy chain.joints
  var leeway = deepest_knuckle_dip - lines.bounds(shape[1..shape.size - 1]).bottom
  for i, outline in @outlines {
    placement = chain.placement(i, @leg.limb.finger.bones[i])
    for point in outline {
      shape.push(placement.apply(point))
      leeway = min(leeway, deepest_ink_dip - lines.end(shape).y)
    }
  }

  Look { tick, leeway, shape: lines.relative_to(shape, shape[0]) }
}

// Whether a knuckle ever goes too far below the floor, or the ink does if that's a concern.
pub fn digs_in(plan: Crawler, leg: Leg, concern: Concern) -> Bool {
  bones = if concern == :knuckles_and_ink { leg.limb.finger.bones[..] } else { [] }
  outlines = bones.map(bone => if bone.bulges() { lines.hull(bone.ink) } else { [] })
  rehearsal = Rehearsal { plan, leg, outlines }
  var last = rehearsal.look(0)
  for tick in ticks_between_looks..=cycle by ticks_between_looks {
    next = rehearsal.look(tick)
    if rehearsal.digs_in_between(last, next) { return true }
    last = next
  }

  false
}

fn Rehearsal.digs_in_between(self, from: Look, to: Look) -> Bool {
  (ticks, leeway) = (to.tick - from.tick, min(from.leeway, to.leeway))
  if leeway < 0.0 { return true }

  could_sink =
    lines.furthest_move(from.shape, to.shape) + @leg.limb.longest * unseen_drift * F64(ticks)
  if ticks == 1 or could_sink <= leeway { return false }

  middle = @look(from.tick + ticks / 2)
  @digs_in_between(from, middle) or @digs_in_between(middle, to)
}
