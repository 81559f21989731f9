// Works out how a hand holds itself: which way up, how high, and where each finger can tread.
// The floor is at y = 0, and the workbench is to the right.
import ./finger { Finger, has_middle_knuckle }
import ./geometry { Placement, Point, Turn, length_between, pinning_moves }
import ./hand { Hand }
import ./limb { Limb }
import ./lines

part proofs/stance

pub const skateboard_height = 34.0

// A skateboard's deck is flat this far each way from its middle, and then turns up for a nose.
pub fn skateboard_reach(hand: Hand) -> F64 { max(hand.palm.radius * 0.8, 40.0) }
pub const skateboard_nose = 16.0

// A hand that can't lift its palm this far lies on it.
const least_clearance = 14.0

// A finger likes its root this high, as a share of its length, which leaves it room to stride.
const comfortable_height = 0.72

// A finger that would have to stand taller than this, on tiptoe, gets no step.
const tiptoe_height = 0.88

// A planted finger is never pulled straighter than this, as a share of its length.
const fullest_stretch = 0.97

// A nub that can't step this far gets no step, since the whole hand would have to shuffle with it.
const shortest_step = 8.0

pub type Posture = standing | on_belly | on_wheels

// The drawing is turned by `tilt` about the palm's `center`, which is held `height` off the floor.
// While it crawls, no finger's root strays more than `sway` from there.
pub data Stance { posture: Posture, center: Point, tilt: F64, height: F64, sway: F64 }
  where center.is_within(1000.0) and height.abs() <= 1e4 and 0.0 <= sway <= 12.0

// Where a point of the drawing is, when the hand is at rest above x = 0.
pub fn Stance.place(self, drawn: Point) -> Point {
  claim if drawn.is_within(1000.0) { result.is_within(2e4) }

  proof if drawn.is_within(1000.0) {
    pinning_moves(@center, Point(0.0, -@height), Turn.by(@tilt), drawn)
  }

  Placement.pinning(@center, Point(0.0, -@height), Turn.by(@tilt)).apply(drawn)
}

// Whether the finger, pulled straight, would still end above the floor.
pub fn Stance.is_too_short(self, finger: Finger) -> Bool {
  @place(finger.root()).y + finger.length() < 0.0
}

pub fn Stance.needs_tiptoe(self, finger: Finger) -> Bool {
  -@place(finger.root()).y + @sway > finger.length() * tiptoe_height
}

// A finger has to get a step if it reaches the floor without going on tiptoe, however the palm
// sways, unless it's a nub or has nowhere to fold. A skateboard is no excuse, so a skater is judged
// as if it had got off. These are README.md's numbers, and not the code's constants.
pub spec fn deserves_step(finger: Finger, held: Stance) -> Bool {
  root = held.place(finger.root())
  needed = if held.posture == :on_wheels {
    (root.y + 34.0).abs() + 12.01
  } else {
    root.y.abs() + held.sway
  }

  needed <= finger.length() * 0.88 and finger.length() >= 30.0 and has_middle_knuckle(finger)
}

spec fn is_fair(held: Stance, limbs: [Limb]) -> Bool {
  every limb in limbs {
    if deserves_step(limb.finger, held) { held.footing(limb) is not none }
  }
}

// A stretch of floor that a finger can reach all of, however the palm sways.
pub data Footing { middle: F64, width: F64 }

pub spec fn Footing.is_in_range(self) -> Bool { @middle.abs() <= 1e5 and 0.0 <= @width <= 2e4 }

pub spec fn Footing.holds(self, x: F64) -> Bool {
  x.abs() <= 2e5 and (x - @middle).abs() <= @width / 2.0 + 0.001
}

pub fn Stance.footing(self, limb: Limb) -> Footing? {
  claim if @is_too_short(limb.finger) { result is none }
  claim if result is some(footing) {
    is_reachable(
      footing,
      @place(limb.finger.root()),
      limb.shortest + @sway,
      limb.longest * fullest_stretch - @sway,
    )
  }

  claim if @posture != :on_wheels
      and deserves_step(limb.finger, self)
      and @sway <= spare_play(limb) / 2.0 {
    result is not none
  } by {
    has_spare_play(self, limb)
  }

  if @posture == :on_wheels or @is_too_short(limb.finger) { return none }
  if @needs_tiptoe(limb.finger) { return none }
  pointing = Turn.facing(@place(limb.finger.tip()) - @place(@center))
  (near, far) = (limb.shortest + @sway, limb.longest * fullest_stretch - @sway)
  Footing.between(near, far, @place(limb.finger.root()), pointing)
}

// A stretch of floor that's all from `near` to `far` away from a root. The finger treads on the
// side that it points to. It may pass under its root, if it can fold that far, but the more it was
// drawn sideways the less it does.
fn Footing.between(near: F64, far: F64, root: Point, pointing: Turn) -> Footing? {
  proved require 0.0 <= near <= 1e4, far.abs() <= 9000.0, root.is_within(2e4)

  claim if result is some(footing) { is_reachable(footing, root, near, far) }
  claim if fits_a_step(near, far, root.y) { result is not none } by {
    floor_spreads_reach(near, far, root.y)
  }

  (folded, outer, lean) = (along_floor(near, root.y), along_floor(far, root.y), pointing.cos)
  inner = if folded > 0.0 { folded } else { -outer * max(0.8 - lean.abs() * 1.2, -0.2) }
  if outer - inner < shortest_step { return none }
  side = if lean < 0.0 { -1.0 } else { 1.0 }
  prove -outer <= inner <= 1.1e4
  proof middle_is_between(root.x, side, folded, inner, outer)
  Footing { middle: root.x + side * (inner + outer) / 2.0, width: outer - inner }
}

spec fn is_reachable(footing: Footing, root: Point, near: F64, far: F64) -> Bool {
  root.y.abs() <= far
    and lies_between(footing, root.x, along_floor(near, root.y), along_floor(far, root.y))
}

// Whether all of a footing is from `inner` to `outer` away from `x`, on one side or on both.
spec fn lies_between(footing: Footing, x: F64, inner: F64, outer: F64) -> Bool {
  aside = (footing.middle - x).abs()
  footing.middle.abs() <= 5e4
    and 0.0 <= footing.width <= 2e4
    and aside + footing.width / 2.0 <= outer + 1e-6
    and (inner <= 0.0 or inner <= aside - footing.width / 2.0 + 1e-6)
}

// Whether a finger's reach is sure to fit a step. At 30 long and almost on tiptoe, it only just is.
spec fn fits_a_step(near: F64, far: F64, root_y: F64) -> Bool {
  0.0 <= near <= 3e4
    and 0.0 <= far <= 1e4
    and root_y.abs() <= 2e4
    and near + 8.3 <= far
    and root_y.abs() + 2.69 <= far
    and near + far >= 38.0
}

// How far to one side of its root a finger meets the floor, when it spans `distance`.
pub fn along_floor(distance: F64, root_y: F64) -> F64 {
  claim if distance <= root_y.abs() { result == 0.0 }
  claim if root_y.abs() <= distance <= 2e4 {
    0.0 <= result <= distance + 0.001
      and (result * result + root_y * root_y - distance * distance).abs() <= 1e-6
  }

  if distance <= root_y.abs() { return 0.0 }
  max(distance * distance - root_y * root_y, 0.0).sqrt()
}

// The length of the longest finger that has a footing, or 0 if none has.
pub fn Stance.longest_treader(self, limbs: [Limb]) -> F64 {
  claim 0.0 <= result <= 9000.0
  claim every limb in limbs {
    if @footing(limb) is not none { limb.longest <= result }
  }

  claim result == 0.0 or any limb in limbs {
    @footing(limb) is not none and keeps_up(limb, result) and identical(limb.longest, result)
  }

  var longest = 0.0
  for limb in limbs {
    if limb.longest > longest and @footing(limb) is not none { longest = limb.longest }
  }

  longest
}

// A finger that's less than a third as long as the longest would cut the whole hand's stride.
// Rounding mustn't count against one that's exactly a third.
pub fn keeps_up(limb: Limb, longest: F64) -> Bool { longest <= 3.0 * limb.longest + 1e-6 }

// The footings of the fingers that tread.
fn Stance.footings(self, limbs: [Limb]) -> List<Footing> {
  longest = @longest_treader(limbs)
  limbs.filter_map(limb => if keeps_up(limb, longest) { @footing(limb) } else { none })
}

// A hand stays as it was drawn, unless its fingers are in the air or rolling over puts more to
// work.
pub fn choose(hand: Hand, limbs: [Limb]) -> Stance {
  claim is_fair(result, limbs)

  pointing = pointing_of(hand)
  wanted = if limbs.size == 1 { Point(1.0, 0.3) } else { Point(0.0, 1.0) }
  (as_drawn, rolled) = (settle(hand, limbs, 0.0), settle(hand, limbs, pointing.angle_to(wanted)))
  (steps_as_drawn, steps_rolled) = (as_drawn.footings(limbs).size, rolled.footings(limbs).size)
  is_upside_down = pointing.y < -0.5 and steps_rolled > 0 and steps_rolled == steps_as_drawn
  if steps_rolled > steps_as_drawn or is_upside_down { rolled } else { as_drawn }
}

// The way that the fingers point on the whole. It's 1 long if they all agree, and 0 for a starfish.
fn pointing_of(hand: Hand) -> Point {
  var sum = Point(0.0, 0.0), total = 1.0
  for finger in hand.fingers {
    way = finger.tip() - hand.palm.center
    sum += way
    total += way.length()
  }

  sum / total
}

// The best that a hand can do at this tilt: stand, or else drag its palm, or else get a ride.
fn settle(hand: Hand, limbs: [Limb], tilt: F64) -> Stance {
  claim is_fair(result, limbs)

  center = hand.palm.center
  belly = lines.bounds(hand.shell().map(point => Turn.by(tilt).apply(point - center))).bottom
  sway = min(runner_up(limbs.map(limb => limb.longest)) * 0.06, 12.0)
  lying = Stance { posture: :on_belly, center, tilt, height: belly, sway }.steadied(limbs)
  if limbs.all(limb => lying.footing(limb) is none) {
    riding = Stance {
      ..lying,
      posture: :on_wheels,
      height: lying.height + skateboard_height,
      sway: 0.0,
    }

    prove every limb in limbs { not deserves_step(limb.finger, riding) } by {
      skateboard_is_no_excuse(lying, riding, limb.finger)
    }

    return riding
  }

  // A crouch for a finger that's too small to keep up mustn't stop the others from standing.
  longest = lying.longest_treader(limbs)
  others = limbs.filter(limb => keeps_up(limb, longest) or lying.footing(limb) is none)
  stand_up(lying, find_clearance(lying, limbs), sway, limbs)
    else stand_up(lying, find_clearance(lying, others), sway, limbs)
    else lying
}

fn stand_up(lying: Stance, clearance: F64, sway: F64, limbs: [Limb]) -> Stance? {
  claim if result is some(standing) { is_fair(standing, limbs) }

  height = lying.height + clearance
  standing = Stance { ..lying, posture: :standing, height, sway }.steadied(limbs)
  if clearance >= least_clearance and can_balance(standing.footings(limbs)) {
    standing
  } else {
    none
  }
}

// Swaying uses up a finger's play at both ends of its step, so the palm sways less if that would
// leave a small finger no room.
fn Stance.steadied(self, limbs: [Limb]) -> Stance {
  claim result.posture == @posture
  claim if @posture != :on_wheels { is_fair(result, limbs) }

  still = Stance { ..self, sway: 0.0 }
  var sway = @sway
  for at, limb in limbs {
    invariant 0.0 <= sway <= 12.0
    invariant every done in limbs[..at] {
      if still.could_step(done) { sway <= spare_play(done) / 2.0 }
    }

    if still.could_step(limb) { sway = min(sway, spare_play(limb) / 2.0) }
  }

  steady = Stance { ..self, sway }
  prove every limb in limbs {
    if @posture != :on_wheels and deserves_step(limb.finger, steady) { still.could_step(limb) }
  } by {
    has_spare_play(steady, limb)
    has_spare_play(still, limb)
  }

  steady
}

fn Stance.could_step(self, limb: Limb) -> Bool {
  spare_play(limb) >= 0.0 and not @needs_tiptoe(limb.finger)
}

// How much more a finger can fold than the shortest step takes, with half a unit kept for rounding.
fn spare_play(limb: Limb) -> F64 {
  claim result.abs() <= 3e4

  limb.longest * fullest_stretch - limb.shortest - (shortest_step + 0.5)
}

// It takes two fingers to stand. The hand crouches to let shorter ones join in, but only so far.
fn find_clearance(lying: Stance, limbs: [Limb]) -> F64 {
  lifts = limbs.map(limb => limb.longest * comfortable_height + lying.place(limb.finger.root()).y)
  deepest_crouch = runner_up(lifts) * 0.45
  lifts.filter(lift => lift >= deepest_crouch).min() else 0.0
}

fn can_balance(footings: [Footing]) -> Bool {
  footings.size >= 2
    and footings.any(footing => footing.middle - footing.width / 2.0 <= 0.0)
    and footings.any(footing => footing.middle + footing.width / 2.0 >= 0.0)
}

// The second largest number, or the only one.
fn runner_up(numbers: [F64]) -> F64 { numbers.sorted().last_items(2).first() else 0.0 }
