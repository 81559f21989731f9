// Cuts a line into bones, with a knuckle at each of its sharpest bends, or at steps round a curl.
import ./curl
import ./geometry { Point, Turn, turning_keeps_length }
import ./lines

// This many bends get a knuckle each, and one more knuckle may be added to a stiff bone.
const most_bends = 4
const most_knuckles = most_bends + 1
const most_bones = most_knuckles + 1

// A line is looked at in samples this far apart.
const sample_spacing = 3.0

// A bend is measured over this many samples each way, so that a shaky hand doesn't count as one.
const bend_window = 5

// In samples.
const shortest_bone = 7

// In radians. A gentler bend gets a knuckle only where the finger would be too stiff without one.
const sharp_bend = 0.55

// A finger can hardly flex if one bone is more than this share of it.
const longest_bone_share = 0.62

// A bone whose ink is this close to straight can't take it much deeper than its joints go.
const slight_bulge = 10.0

// A rigid piece of a finger, where it was drawn on the board.
pub type Bone { pub readonly from: Point, pub readonly to: Point, pub readonly ink: List<Point> }
  where from.is_within(1000.0) and to.is_within(1000.0) and (to - from).is_within(1000.0)
  // The ink is what's seen, so it has to run from one end to the other.
  claim @ink.size >= 1 and identical(@ink[0], @from) and identical(@ink[@ink.size - 1], @to)

fn Bone.along(ink: [Point]) -> Bone { Bone { from: ink[0], to: lines.end(ink), ink: ink.list() } }

pub fn Bone.span(self) -> Point { @to - @from }

pub fn Bone.bulges(self) -> Bool { bulges(@ink) }

fn bulges(ink: [Point]) -> Bool { lines.bulge(ink) > slight_bulge }

pub fn Bone.length(self) -> F64 {
  claim 0.0 <= result <= 1420.0

  @span().length()
}

// The bones run from the palm to the tip. `stroke` is the position of the stroke that it came from.
pub type Finger { pub readonly stroke: Int, pub readonly bones: List<Bone> }
  where 2 <= bones.size <= most_bones
  claim every i in 1..@bones.size { identical(@bones[i].from, @bones[i - 1].to) }

// Makes a finger of a line that starts at the palm.
pub fn Finger.new(stroke: Int, line: [Point]) -> Finger {
  claim result.stroke == stroke

  gaps = (lines.length(line) / sample_spacing).round().to_int_clamped(low: 2)
  samples = lines.spaced_evenly(line, gaps)
  joints = find_joints(samples)
  var bones = List<Bone>()
  for i in 1..joints.size { bones.push(Bone.along(samples[joints[i - 1]..=joints[i]])) }

  Finger { stroke, bones }
}

pub fn Finger.root(self) -> Point { @bones[0].from }
pub fn Finger.tip(self) -> Point { @bones[@bones.size - 1].to }
pub fn Finger.knuckles(self) -> List<Point> { @bones[1..].map(bone => bone.from) }

// How far it reaches with every knuckle straight.
pub fn Finger.length(self) -> F64 {
  claim 0.0 <= result <= 9000.0

  @length_before(@bones.size)
}

// The same, as far as the start of the bone at this position.
pub fn Finger.length_before(self, position: Int) -> F64 {
  claim 0.0 <= result <= 9000.0

  @bones[..position].sum(bone => bone.length())
}

pub proof fn one_more_bone(finger: Finger, position: Int) {
  require 0 <= position < finger.bones.size

  claim identical(
    finger.length_before(position + 1),
    finger.length_before(position) + finger.bones[position].length(),
  )
  claim finger.length_before(position) <= finger.length()

  if position + 1 < finger.bones.size { one_more_bone(finger, position + 1) }
}

// The way from the start of the bone at this position to the tip, once each bone has been turned.
pub spec fn way_to_tip(finger: Finger, turns: [Turn], position: Int) -> Point {
  require 0 <= position <= finger.bones.size, turns.size == finger.bones.size

  claim result.is_within(2200.0 * F64(finger.bones.size - position)) and result.is_within(2e4)

  if position == finger.bones.size { return Point(0.0, 0.0) }
  proof turning_keeps_length(turns[position], finger.bones[position].span())
  way_to_tip(finger, turns, position + 1) + turns[position].apply(finger.bones[position].span())
}

// Whether some knuckle is at least a sixth of the finger's length from each end.
pub spec fn has_middle_knuckle(finger: Finger) -> Bool {
  opaque

  any knuckle in 1..finger.bones.size {
    finger.length() <= 6.0 * finger.length_before(knuckle) <= 5.0 * finger.length()
  }
}

// The angle that was drawn at each knuckle.
pub fn Finger.bends(self) -> List<F64> {
  List.filled_by(@bones.size - 1, i => @bones[i].span().angle_to(@bones[i + 1].span()))
}

// Whether its bends add up to more than about 125 degrees.
pub fn Finger.is_crooked(self) -> Bool { @bends().sum(bend => bend.abs()) > 2.2 }

// The positions of the samples at which bones end, in order, including the first and the last.
fn find_joints(samples: [Point]) -> List<Int> {
  var joints = joints_at_bends(samples)
  if not (any_bone_bulges(samples, joints) and curl.is_curled(samples)) { return joints }

  // A curl has no corners to go by, and would swing through the floor if it were all one bone.
  for straightest in curl.straightest_cuts(samples, most_bones) {
    var cuts = copy straightest
    split_stiff_bone(samples, edit cuts)
    if cuts.size - 1 <= most_bones { joints = cuts }
    if not any_bone_bulges(samples, joints) { break }
  }

  joints
}

fn any_bone_bulges(samples: [Point], joints: [Int]) -> Bool {
  List.filled_by(joints.size - 1, i => i).any(i => bulges(samples[joints[i]..=joints[i + 1]]))
}

fn joints_at_bends(samples: [Point]) -> List<Int> {
  last = samples.size - 1
  var joints: List<Int> = [0, last], bends = 0
  for at in List.filled_by(samples.size, i => i).sorted_by(i => -sharpness(samples, i)) {
    if sharpness(samples, at) < sharp_bend or bends == most_bends { break }
    if joints.all(joint => (joint - at).abs() >= shortest_bone) {
      joints.push(at)
      bends += 1
    }
  }

  joints.sort()
  split_stiff_bone(samples, edit joints)
  joints
}

// Bones are measured from end to end, since a tangle has a lot of ink and hardly any reach.
fn split_stiff_bone(samples: [Point], edit joints: List<Int>) {
  lengths =
    List.filled_by(joints.size - 1, i => samples[joints[i]].distance_to(samples[joints[i + 1]]))
  stiff = lengths.find_where(length => length >= lengths.sum() * longest_bone_share) else return
  joints.insert(stiff + 1, sharpest_near_middle(samples, joints[stiff], joints[stiff + 1]))
}

// The sharpest bend in the middle third of a bone, or its very middle if none stands out.
fn sharpest_near_middle(samples: [Point], from: Int, to: Int) -> Int {
  (start, end) = (samples[from], samples[to])
  off_center = samples.map(point => (point.distance_to(start) - point.distance_to(end)).abs() / 2.0)
  var middle = (from + to) / 2
  for at in from + 1..to {
    if off_center[at] < off_center[middle] - 0.5 { middle = at }
  }

  var best = middle
  for at in from + 1..to {
    is_central = off_center[at] <= start.distance_to(end) / 6.0
    if is_central and sharpness(samples, at) > sharpness(samples, best) { best = at }
  }

  if sharpness(samples, best) > sharpness(samples, middle) + 0.15 { best } else { middle }
}

fn sharpness(samples: [Point], at: Int) -> F64 {
  if not (bend_window <= at < samples.size - bend_window) { return 0.0 }
  (samples[at] - samples[at - bend_window]).angle_to(samples[at + bend_window] - samples[at]).abs()
}
