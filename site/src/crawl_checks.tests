// The rules that every crawl keeps, for the other tests to check a hand against. These do their own
// measuring, and mustn't be merged with the code that plans or rehearses a crawl.
import ./crawler { Crawler }
import ./geometry { Point }
import ./pose { Pose }
import ./rhythm { cycle }

pub fn expect_a_sound_crawl(crawler: Crawler) {
  expect deepest_joint(crawler, 37) <= 10.0
  expect_fingers_hold_together(crawler)
  expect_knuckles_keep_their_sides(crawler)
  expect_fair_steps(crawler)
}

// Watches two cycles, going by where each bone is drawn and not by the joints that are proved.
fn expect_fingers_hold_together(crawler: Crawler) {
  for tick in 0..2 * cycle by 397 {
    (now, next) = (Pose.of(crawler, tick), Pose.of(crawler, tick + 397))
    for i, finger in crawler.hand.fingers {
      var joint = now.body.apply(finger.root())
      for b, bone in finger.bones {
        expect now.fingers[i].placement(b, bone).apply(bone.from).distance_to(joint) < 0.01
        joint = now.fingers[i].placement(b, bone).apply(bone.to)
        expect joint.y <= 10.0
      }

      if crawler.legs[i].is_planted(tick) and crawler.legs[i].is_planted(tick + 397) {
        expect joint.y.abs() < 1e-6 and joint.distance_to(next.fingers[i].tip()) < 1e-6
      }

      expect joint.y < 0.01
    }
  }
}

// A knuckle may straighten, but it never bends to both sides.
fn expect_knuckles_keep_their_sides(crawler: Crawler) {
  poses = List.filled_by(100, i => Pose.of(crawler, i * cycle / 100))
  for f, finger in crawler.hand.fingers {
    for k in 1..finger.bones.size {
      bends = poses.map(posed => {
        joints = posed.fingers[f].joints
        (joints[k] - joints[k - 1]).unit().cross((joints[k + 1] - joints[k]).unit())
      })

      expect bends.all(bend => bend > -1e-3) or bends.all(bend => bend < 1e-3)
    }
  }
}

// The numbers here are README.md's, and not the code's constants.
pub fn expect_fair_steps(crawler: Crawler) {
  treaders = crawler.legs.filter(leg => leg.step is not none)
  longest = treaders.map(leg => leg.limb.finger.length()).max() else 0.0
  for i, finger in crawler.hand.fingers {
    (height, has_step) = (height_of(crawler, finger.root()), crawler.legs[i].step is not none)
    if height > 0.88 * finger.length() + 1e-6 { expect not has_step }
    if finger.length() < longest / 3.0 - 1e-6 {
      expect not has_step
    } else if finger.length() >= 30.0
        and height + crawler.stance.sway < 0.88 * finger.length() - 1e-6 {
      expect has_step
    }
  }

  // A hand that floated would have an excuse for every finger.
  hand = crawler.hand
  body = hand.palm.ink
    + hand.fingers.map(finger => finger.root())
    + hand.decorations_at(:on_palm).flat_map(decoration => decoration.ink)
  clearance = body.map(point => height_of(crawler, point)).min() else panic("a palm has ink")
  steps = crawler.legs.count(leg => leg.step is not none)
  match crawler.stance.posture {
    :on_wheels => expect steps == 0 and clearance.is_near(34.0, 1e-6)
    :on_belly => expect steps >= 1 and clearance.is_near(0.0, 1e-6)
    :standing => expect steps >= 2 and clearance > 13.0
  }
}

// How high a point of the drawing is at rest, worked out without `Stance.place`.
fn height_of(crawler: Crawler, drawn: Point) -> F64 {
  (offset, tilt) = (drawn - crawler.hand.palm.center, crawler.stance.tilt)
  crawler.stance.height - offset.x * tilt.sin() - offset.y * tilt.cos()
}

// How far below the floor any joint gets in a cycle, looking once in this many ticks.
pub fn deepest_joint(crawler: Crawler, ticks: Int) -> F64 {
  var deepest = 0.0
  for tick in 0..cycle by ticks {
    for chain in Pose.of(crawler, tick).fingers {
      for joint in chain.joints { deepest = max(deepest, joint.y) }
    }
  }

  deepest
}

// How far below the floor any finger's ink is drawn in a cycle, looking once in this many ticks.
pub fn deepest_ink(crawler: Crawler, ticks: Int) -> F64 {
  var deepest = 0.0
  for tick in 0..cycle by ticks {
    for f, chain in Pose.of(crawler, tick).fingers {
      for b, bone in crawler.hand.fingers[f].bones {
        placement = chain.placement(b, bone)
        for point in bone.ink { deepest = max(deepest, placement.apply(point).y) }
      }
    }
  }

  deepest
}
