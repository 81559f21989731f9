// Bends a finger so that it spans two points.
//
// All of a finger's knuckles bend together, as if one tendon pulled them. So one number, the flex,
// gives its whole shape, and it keeps the look of its drawing: a hook coils, and a zigzag folds.
// Flexing hardly shortens some fingers, such as one with a small kink. Those use a hinge instead.
import ./finger { Bone, Finger, has_middle_knuckle, way_to_tip }
import ./geometry {
  Placement, Point, Turn, faces, length_between, triangle_inequality, moving_keeps_length,
  turning_keeps_length,
}
import ./hinge
import ./remedy { Bend }

part proofs/limb

// No knuckle bends further than this, in radians.
const tightest_bend = 2.4

// No finger folds to less than this share of its length.
const tightest_fold = 0.3

// A finger is stiff if it can't flex to this share of its length.
const loosest_fold = 2.0 / 3.0

// A finger that's ready to move. It can span any distance from `shortest` to `longest`.
pub type Limb {
  pub readonly finger: Finger,
  pub readonly shortest: F64,
  pub readonly longest: F64,
  bends: List<F64>,
  fullest_flex: F64,
  middle_knuckle: Int,
  is_stiff: Bool,
}
  claim identical(@longest, @finger.length()) and @longest * 0.3 <= @shortest <= 2e4
  claim 0 <= @middle_knuckle < @finger.bones.size
  claim hinge.folded_length(@finger, @middle_knuckle) <= @shortest <= @longest + 1e-6
  claim if has_middle_knuckle(@finger) { @shortest <= @longest * 0.667 + 1e-6 }

pub fn Limb.new(finger: Finger) -> Limb {
  claim identical(result.finger, finger)

  bends = working_bends(finger)
  fullest_flex = find_fullest_flex(finger, bends)
  flexed = chord(finger.bones, bends, fullest_flex).length()
  is_stiff = not (flexed <= finger.length() * loosest_fold)
  middle_knuckle = hinge.middle_knuckle(finger)
  hinged = hinge.folded_length(finger, middle_knuckle)
  shortest = shortest_span(finger.length(), hinged, if is_stiff { hinged } else { flexed })
  Limb { finger, shortest, longest: finger.length(), bends, fullest_flex, middle_knuckle, is_stiff }
}

// A finger never flexes further than its hinge could follow, so the hinge can always stand in.
fn shortest_span(length: F64, hinged: F64, flexed: F64) -> F64 {
  proved require 0.0 <= length <= 9000.0, 0.0 <= hinged <= 2e4, flexed <= 2e4

  claim length * 0.3 <= result <= 2e4 and hinged <= result

  max(max(hinged, length * tightest_fold), flexed)
}

// The same finger with its knuckles bending the other way.
pub fn Limb.flipped(self) -> Limb {
  claim has_same_reach(result, self)

  Limb { ..self, bends: @bends.map(bend => -bend) }
}

// Which way is up for an arch depends on whether the tip is ahead of the root or behind it.
pub fn Limb.bent(self, bend: Bend, points_ahead: Bool) -> Limb {
  claim has_same_reach(result, self)

  match bend {
    :as_drawn => self
    :flipped => @flipped()
    :arched => {
      stiff = Limb { ..self, is_stiff: true }
      if @hinges_clockwise() == points_ahead { stiff } else { stiff.flipped() }
    }
  }
}

pub spec fn has_same_reach(first: Limb, second: Limb) -> Bool {
  identical(first.finger, second.finger)
    and identical(first.shortest, second.shortest)
    and identical(first.longest, second.longest)
}

fn Limb.hinges_clockwise(self) -> Bool { @bends[@middle_knuckle - 1] > 0.0 }

// How far each knuckle bends at a flex of 1. One that was drawn straight follows the others. One
// near the tip bends less, or it would tuck under and dig into the floor.
fn working_bends(finger: Finger) -> List<F64> {
  drawn = finger.bends()
  List.filled_by(drawn.size, i => {
    side = if drawn[i].abs() < 0.15 { drawn.sum() } else { drawn[i] }
    beyond = finger.bones[i + 1..].sum(bone => bone.length()) / max(finger.length(), 1.0)
    drawn[i].abs().clamp(0.9, 1.5).copysign(side) * (beyond * 2.2).clamp(0.2, 1.0)
  })
}

// Flexing stops when a knuckle is shut, the tip nears the root, or the tip starts to go past it.
fn find_fullest_flex(finger: Finger, bends: [F64]) -> F64 {
  var flex = 0.0, span = finger.length()
  loop {
    next_flex = flex + 0.05
    next_span = chord(finger.bones, bends, next_flex).length()
    is_shut = bends.any(bend => bend.abs() * next_flex > tightest_bend)
    if is_shut or next_span < tightest_fold * finger.length() or next_span >= span { return flex }
    (flex, span) = (next_flex, next_span)
  }
}

// The way from root to tip at this flex, if the first bone points along the x axis.
fn chord(bones: [Bone], bends: [F64], flex: F64) -> Point {
  var tip = Point(bones[0].length(), 0.0), heading = 0.0
  for i, bend in bends {
    heading += bend * flex
    tip += Point.at_angle(heading) * bones[i + 1].length()
  }

  tip
}

fn Limb.flex_to_span(self, distance: F64) -> F64 {
  var loose = 0.0, tight = @fullest_flex
  for _ in 0..20 {
    flex = (loose + tight) / 2.0
    if chord(@finger.bones, @bends, flex).length() > distance { loose = flex } else { tight = flex }
  }

  loose
}

// The nearest that the tip can get to a target.
pub fn Limb.nearest_tip(self, root: Point, target: Point) -> Point {
  claim if root.is_within(5e10) { can_span(self, root, result) } by {
    pointing_is_in_reach(
      self,
      root,
      Turn.facing(target - root),
      @nearest_span(root.distance_to(target)),
    )
  }

  root + Turn.facing(target - root).direction() * @nearest_span(root.distance_to(target))
}

// The nearest to this distance that the finger can span.
pub fn Limb.nearest_span(self, distance: F64) -> F64 {
  claim is_a_span(self, result)

  if distance > @shortest { min(distance, @longest) } else { @shortest }
}

pub spec fn is_a_span(limb: Limb, span: F64) -> Bool {
  0.0 <= span <= 9001.0 and limb.shortest - 1e-5 <= span <= limb.longest + 1e-5
}

// A finger in one position: where its joints are, from root to tip, and how each bone is turned.
pub data Chain { joints: List<Point>, turns: List<Turn> } where joints.size >= 1

pub fn Chain.tip(self) -> Point { @joints[@joints.size - 1] }

// Where to draw the finger's bone at this position.
pub fn Chain.placement(self, position: Int, bone: Bone) -> Placement {
  Placement.pinning(bone.to, @joints[position + 1], @turns[position])
}

// A view draws each bone by its placement, and that puts the bone's two ends on its joints.
pub proof fn bone_is_drawn_on_its_joints(chain: Chain, finger: Finger, at: Int) {
  require is_end_to_end(chain, finger), chain.tip().is_within(1e7), 0 <= at < finger.bones.size

  spec bone = finger.bones[at]
  claim chain.placement(at, bone).apply(bone.from).is_near(chain.joints[at], 1e-6)
  claim chain.placement(at, bone).apply(bone.to).is_near(chain.joints[at + 1], 1e-6)

  lengths_hold_from(chain, finger, at + 1)
  pinned_by_its_end(bone, chain.turns[at], chain.joints[at + 1])
}

// Floats round, so the lengths' squares may differ by a thousandth.
spec fn is_as_long_as(bone: Bone, from: Point, to: Point) -> Bool {
  ((to - from).length_squared() - bone.span().length_squared()).abs() <= 1e-3
}

// Floats are too coarse for this beyond ten million units, which is some 2,000 workshops away.
pub spec fn keeps_lengths(chain: Chain, finger: Finger) -> Bool {
  chain.joints.size == finger.bones.size + 1
    and if chain.tip().is_within(1e7) {
      every i, bone in finger.bones { is_as_long_as(bone, chain.joints[i], chain.joints[i + 1]) }
    }
}

// Whether the finger can span these two points, give or take rounding.
pub spec fn can_span(limb: Limb, root: Point, tip: Point) -> Bool {
  root.is_within(1e11)
    and tip.is_within(1e11)
    and (tip - root).is_within(1e4)
    and limb.shortest - 0.039 <= (tip - root).length() <= limb.longest + 0.04
}

pub spec fn is_end_to_end(chain: Chain, finger: Finger) -> Bool {
  chain.joints.size == finger.bones.size + 1
    and chain.turns.size == finger.bones.size
    and every i, bone in finger.bones {
      identical(chain.joints[i], start_of(bone, chain.turns[i], chain.joints[i + 1]))
    }
}

pub spec fn starts_at(chain: Chain, root: Point) -> Bool { chain.joints[0].is_near(root, 0.1) }

// Puts the tip exactly at `tip`. The other end meets `root` if that's within reach.
pub fn Limb.reach(self, root: Point, tip: Point) -> Chain {
  claim keeps_lengths(result, @finger)
  claim identical(result.tip(), tip)
  claim is_end_to_end(result, @finger)
  claim if can_span(self, root, tip) { starts_at(result, root) }

  // A flex is found by a search, so it's only used if it lands. A hinge can't miss.
  if not @is_stiff {
    flexed = lay_out(@finger, @flexed_turns(tip - root), tip)
    if flexed.joints[0].is_near(root, 0.005) { return flexed }
  }

  turns = hinge.turns(@finger, @middle_knuckle, @hinges_clockwise(), tip - root)
  hinged = lay_out(@finger, turns, tip)
  proof if can_span(self, root, tip) {
    hinge_can_cover(self, root, tip)
    ends_at_root(hinged, @finger, root, tip)
  }

  hinged
}

fn Limb.flexed_turns(self, way: Point) -> List<Turn> {
  flex = @flex_to_span(way.length())
  var heading = chord(@finger.bones, @bends, flex).angle_to(way), turns = List<Turn>()
  for i, bone in @finger.bones {
    if i > 0 { heading += @bends[i - 1] * flex }
    turns.push(Turn.by(bone.span().angle_to(Point.at_angle(heading))))
  }

  turns
}

// Lays the bones end to end, starting from the tip. So whatever turns it's given, the tip can't
// slip and no bone can stretch.
fn lay_out(finger: Finger, take turns: List<Turn>, tip: Point) -> Chain {
  require turns.size == finger.bones.size

  claim keeps_lengths(result, finger)
  claim identical(result.tip(), tip)
  claim identical(result.turns, old turns) and is_end_to_end(result, finger)

  count = finger.bones.size
  var joints = List.filled(count + 1, tip)
  for i, bone in reverse finger.bones {
    invariant joints.size == count + 1 and identical(joints[count], tip)
    invariant every j in i..count {
      identical(joints[j], start_of(finger.bones[j], turns[j], joints[j + 1]))
    }

    joints[i] = start_of(bone, turns[i], joints[i + 1])
  }

  chain = Chain { joints, turns }
  proof if tip.is_within(1e7) { lengths_hold_from(chain, finger, 0) }
  chain
}

fn start_of(bone: Bone, turn: Turn, end: Point) -> Point {
  claim if end.is_within(2e7) { is_as_long_as(bone, result, end) }
  claim if end.is_within(2e7) {
    result.x.abs() <= end.x.abs() + 2200.0 and result.y.abs() <= end.y.abs() + 2200.0
  }

  span = turn.apply(bone.span())
  proof turning_keeps_length(turn, bone.span())
  proof if end.is_within(2e7) { moving_keeps_length(end, span) }
  end - span
}
