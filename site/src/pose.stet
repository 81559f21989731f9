// Where every part of a crawling hand is at any tick. Nothing is simulated, so nothing can drift.
import math { pi, tau }
import ./crawler {
  Crawler, Leg, Step, is_on_the_way, longest_proved_crawl, palm_keeps_pace, treads_in_reach,
}
import ./gait { ease }
import ./geometry {
  Placement, Point, Turn, is_no_longer, pinning_moves, roots_keep_order, triangle_inequality,
  turns_compose,
}
import ./limb {
  Chain, Limb, can_span, is_a_span, is_end_to_end, keeps_lengths, starts_at, way_is_in_reach,
}
import ./rhythm { one_planting, phase }
import ./stance { Footing, Stance, along_floor, footing_is_in_reach }
import ./tread { is_part_of }

part proofs/pose

pub data Pose { body: Placement, fingers: List<Chain> }

pub fn Pose.of(crawler: Crawler, tick: Size) -> Pose {
  // Bones keep their drawn lengths.
  claim result.fingers.size == crawler.hand.fingers.size
  claim every i, chain in result.fingers { keeps_lengths(chain, crawler.hand.fingers[i]) }
  claim is_on_footholds(result, crawler, tick)

  // Each finger is in one piece, and starts at the spot on the palm where it was drawn.
  claim every i, chain in result.fingers { is_end_to_end(chain, crawler.hand.fingers[i]) }
  claim if tick <= longest_proved_crawl {
    every i, chain in result.fingers {
      starts_at(chain, result.body.apply(crawler.hand.fingers[i].root()))
    }
  }

  body = place_body(crawler, tick)
  var fingers = List<Chain>()
  for at, leg in crawler.legs {
    proof if tick <= longest_proved_crawl { tip_is_in_reach(crawler, at, tick) }
    fingers.push(place_finger(crawler, leg, body, tick))
  }

  Pose { body, fingers }
}

pub fn place_finger(crawler: Crawler, leg: Leg, body: Placement, tick: Size) -> Chain {
  leg.limb.reach(body.apply(leg.limb.finger.root()), place_tip(crawler, leg, body, tick))
}

// Each planted fingertip is on the spot that was chosen when it was put down.
spec fn is_on_footholds(pose: Pose, crawler: Crawler, tick: Size) -> Bool {
  pose.fingers.size == crawler.legs.size and every i, leg in crawler.legs {
    if leg.step is some(step) and step.rhythm.is_planted(tick) {
      identical(pose.fingers[i].tip(), foothold(crawler, step, step.rhythm.planted_at(tick)))
    }
  }
}

// Take any two poses that `Pose.of` gives. If a finger wasn't lifted between them, its tip is at
// the very same spot in both, and that's on the floor.
pub proof fn planted_tip_stays_put(
  crawler: Crawler,
  finger: Int,
  from: Size,
  to: Size,
  first: Pose,
  last: Pose,
) {
  require is_on_footholds(first, crawler, from), is_on_footholds(last, crawler, to)
  require 0 <= finger < crawler.legs.size, from <= to
  require every tick in from..=to { crawler.legs[finger].is_planted(tick) }

  claim identical(last.fingers[finger].tip(), first.fingers[finger].tip())
  claim first.fingers[finger].tip().y == 0.0

  if crawler.legs[finger].step is some(step) { one_planting(step.rhythm, from, to) }
}

pub fn place_body(crawler: Crawler, tick: Size) -> Placement {
  beat = Turn.by(tau * phase(tick))
  swayed(
    crawler.stance,
    rocking_arm(crawler),
    beat,
    crawler.travel(tick),
    jump_height(crawler, tick),
  )
}

// The palm spends half of its sway on rocking and half on bobbing. It rises as far as it leans, so
// that it never rocks into the floor.
fn swayed(held: Stance, arm: F64, beat: Turn, travel: F64, jump: F64) -> Placement {
  bob = held.sway / 2.0 * beat.cos.abs()
  rock = Turn.facing(Point(1.0, held.sway / 2.0 / arm * beat.cos))
  center = Point(travel, -(held.height + bob + jump))
  Placement.pinning(held.center, center, Turn.by(held.tilt).then(rock))
}

// How far it is from the palm's center to the part that rocking moves most.
fn rocking_arm(crawler: Crawler) -> F64 {
  claim 20.0 <= result <= 3000.0
  claim every finger in crawler.hand.fingers {
    crawler.stance.center.distance_to(finger.root()) <= result
  }

  arms = crawler.hand.fingers.map(finger => crawler.stance.center.distance_to(finger.root()))
  prove every arm in arms { 0.0 <= arm <= 3000.0 }
  max(arms.max() else 0.0, max(crawler.hand.palm.radius, 20.0))
}

fn jump_height(crawler: Crawler, tick: Size) -> F64 {
  claim result.abs() <= 61.0
  claim if crawler.style.jump(tick) == 0.0 { result.abs() <= 1e-9 }

  crawler.style.jump(tick) * min(crawler.stride * 0.3, 60.0)
}

fn place_tip(crawler: Crawler, leg: Leg, body: Placement, tick: Int) -> Point {
  root = body.apply(leg.limb.finger.root())
  step = leg.step else return free_tip(leg.limb, root, trailing_tip(leg, body, tick))
  if step.rhythm.is_planted(tick) { return foothold(crawler, step, step.rhythm.planted_at(tick)) }
  free_tip(leg.limb, root, swinging_tip(crawler, leg.limb, step, tick))
}

// The nearest that a tip can get to a target. A finger that can't fold enough to stay above the
// floor splays out along it.
fn free_tip(limb: Limb, root: Point, target: Point) -> Point {
  claim if root.is_within(5e10) { can_span(limb, root, result) }

  (tip, span) = (limb.nearest_tip(root, target), limb.nearest_span(root.distance_to(target)))
  if tip.y <= 0.0 or span < root.y.abs() { return tip }
  aside = if tip.x < root.x { -along_floor(span, root.y) } else { along_floor(span, root.y) }
  proof if root.is_within(5e10) { splaying_is_in_reach(limb, root, aside, span) }
  Point(root.x + aside, 0.0)
}

// The spot is chosen so that the palm passes the middle of the footing halfway through the step.
fn foothold(crawler: Crawler, step: Step, planted_at: Int) -> Point {
  claim result.y == 0.0

  halfway = (crawler.travel(planted_at) + crawler.travel(planted_at + step.rhythm.hold)) / 2.0
  Point(halfway + step.footing.middle, 0.0)
}

// A lifted tip arcs over to its next foothold.
fn swinging_tip(crawler: Crawler, limb: Limb, step: Step, tick: Int) -> Point {
  planted_at = step.rhythm.planted_at(tick)
  last = foothold(crawler, step, planted_at)
  next = foothold(crawler, step, planted_at + step.rhythm.period)
  swing = step.rhythm.swing(tick)
  lift = limb.longest * if crawler.style == :bounce { 0.3 } else { 0.2 }
  last.toward(next, ease(swing)) - Point(0.0, lift * (pi * swing).sin())
}

// A finger with no step droops, trails behind and wobbles, and scrapes the floor if it gets there.
fn trailing_tip(leg: Leg, body: Placement, tick: Int) -> Point {
  limb = leg.limb
  drag = Point(-0.55, 0.3)
  drawn = body.turn.apply(limb.finger.tip() - limb.finger.root()).unit()
  droop = if leg.is_swept_back { drag } else { drawn + drag }
  beat = tau * phase(tick) + F64(limb.finger.stroke)
  way = Turn.by(0.2 * beat.sin()).apply(droop.unit())
  tip = body.apply(limb.finger.root()) + way * limb.longest * (0.88 + 0.06 * beat.cos())
  Point(tip.x, min(tip.y, 0.0))
}
