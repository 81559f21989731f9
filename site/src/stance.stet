// Works out how a hand holds itself: which way up, how high, and where each finger can tread.
// The floor is at y = 0, and the workbench is to the right.
import ./finger { Finger }
import ./geometry { Placement, Point, Turn }
import ./hand { Hand }
import ./limb { Limb }
import ./lines

pub const skateboard_height = 34.0

// A hand that can't lift its palm this far lies on it.
const least_clearance = 14.0

// A finger likes its root this high, as a share of its length, which leaves it room to stride.
const comfortable_height = 0.72

// A finger that would have to stand taller than this, on tiptoe, gets no step.
const tiptoe_height = 0.88

// A planted finger is never pulled straighter than this, as a share of its length.
const fullest_stretch = 0.97

// A nub that can't step this far gets no step, since the whole hand would have to shuffle with it.
const shortest_step = 8.0

pub type Posture = standing | on_belly | on_wheels

// The drawing is turned by `tilt` about the palm's `center`, which is held `height` off the floor.
// While it crawls, no finger's root strays more than `sway` from there.
pub data Stance { posture: Posture, center: Point, tilt: F64, height: F64, sway: F64 }

// Where a point of the drawing is, when the hand is at rest above x = 0.
pub fn Stance.place(self, drawn: Point) -> Point {
  Placement.pinning(@center, Point(0.0, -@height), Turn.by(@tilt)).apply(drawn)
}

// Whether the finger, pulled straight, would still end above the floor.
pub fn Stance.is_too_short(self, finger: Finger) -> Bool {
  @place(finger.root()).y + finger.length() < 0.0
}

pub fn Stance.needs_tiptoe(self, finger: Finger) -> Bool {
  -@place(finger.root()).y + @sway > finger.length() * tiptoe_height
}

// A stretch of floor that a finger can reach all of, however the palm sways.
pub data Footing { middle: F64, width: F64 }

pub fn Stance.footing(self, limb: Limb) -> Footing? {
  claim if @is_too_short(limb.finger) { result is none }

  if @posture == :on_wheels or @is_too_short(limb.finger) { return none }
  if @needs_tiptoe(limb.finger) { return none }
  root = @place(limb.finger.root())

  // The finger treads on the side that it points to. It may pass under its root, if it can fold
  // that far, but the more it was drawn sideways the less it does.
  lean = (@place(limb.finger.tip()) - @place(@center)).unit().x
  outer = along_floor(limb.longest * fullest_stretch - @sway, root.y)
  folded = along_floor(limb.shortest + @sway, root.y)
  inner = if folded > 0.0 { folded } else { -outer * max(0.8 - lean.abs() * 1.2, -0.2) }
  if outer - inner < shortest_step { return none }
  Footing { middle: root.x + F64(1.0).copysign(lean) * (inner + outer) / 2.0, width: outer - inner }
}

// How far to one side of its root a finger meets the floor, when it spans `distance`.
pub fn along_floor(distance: F64, root_y: F64) -> F64 {
  if distance <= root_y.abs() { 0.0 } else { (distance * distance - root_y * root_y).sqrt() }
}

fn Stance.footings(self, limbs: [Limb]) -> List<Footing> {
  limbs.filter_map(limb => @footing(limb))
}

// A hand stays as it was drawn, unless its fingers are in the air or rolling over puts more to
// work.
pub fn choose(hand: Hand, limbs: [Limb]) -> Stance {
  pointing = pointing_of(hand)
  wanted = if limbs.size == 1 { Point(1.0, 0.3) } else { Point(0.0, 1.0) }
  (as_drawn, rolled) = (settle(hand, limbs, 0.0), settle(hand, limbs, pointing.angle_to(wanted)))
  (steps_as_drawn, steps_rolled) = (as_drawn.footings(limbs).size, rolled.footings(limbs).size)
  is_upside_down = pointing.y < -0.5 and steps_rolled > 0 and steps_rolled == steps_as_drawn
  if steps_rolled > steps_as_drawn or is_upside_down { rolled } else { as_drawn }
}

// The way that the fingers point on the whole. It's 1 long if they all agree, and 0 for a starfish.
fn pointing_of(hand: Hand) -> Point {
  var sum = Point(0.0, 0.0), total = 1.0
  for finger in hand.fingers {
    way = finger.tip() - hand.palm.center
    sum += way
    total += way.length()
  }

  sum / total
}

// The best that a hand can do at this tilt: stand, or else drag its palm, or else get a ride.
fn settle(hand: Hand, limbs: [Limb], tilt: F64) -> Stance {
  center = hand.palm.center
  belly = lines.bounds(hand.shell().map(point => Turn.by(tilt).apply(point - center))).bottom
  sway = min(runner_up(limbs.map(limb => limb.longest)) * 0.06, 12.0)
  lying = Stance { posture: :on_belly, center, tilt, height: belly, sway }.steadied(limbs)
  if lying.footings(limbs).is_empty() {
    return Stance { ..lying, posture: :on_wheels, height: belly + skateboard_height, sway: 0.0 }
  }

  clearance = find_clearance(lying, limbs)
  standing = Stance { ..lying, posture: :standing, height: belly + clearance, sway }.steadied(limbs)
  if clearance >= least_clearance and can_balance(standing.footings(limbs)) {
    standing
  } else {
    lying
  }
}

// Swaying uses up a finger's play at both ends of its step, so the palm sways less if that would
// leave a small finger no room.
fn Stance.steadied(self, limbs: [Limb]) -> Stance {
  still = Stance { ..self, sway: 0.0 }
  var sway = @sway
  for limb in limbs {
    // The half unit keeps rounding from costing the step.
    spare = limb.longest * fullest_stretch - limb.shortest - (shortest_step + 0.5)
    if spare >= 0.0 and not still.needs_tiptoe(limb.finger) { sway = min(sway, spare / 2.0) }
  }

  Stance { ..self, sway }
}

// It takes two fingers to stand. The hand crouches to let shorter ones join in, but only so far.
fn find_clearance(lying: Stance, limbs: [Limb]) -> F64 {
  lifts = limbs.map(limb => limb.longest * comfortable_height + lying.place(limb.finger.root()).y)
  deepest_crouch = runner_up(lifts) * 0.45
  lifts.filter(lift => lift >= deepest_crouch).min() else 0.0
}

fn can_balance(footings: [Footing]) -> Bool {
  footings.size >= 2
    and footings.any(footing => footing.middle - footing.width / 2.0 <= 0.0)
    and footings.any(footing => footing.middle + footing.width / 2.0 >= 0.0)
}

// The second largest number, or the only one.
fn runner_up(numbers: [F64]) -> F64 { numbers.sorted().last_items(2).first() else 0.0 }
