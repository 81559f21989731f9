part of pose

// This is why no finger comes off the palm. Many of the lemmas below it take plain numbers, since
// the prover gets lost if it follows each one back to where it came from.
proof fn tip_is_in_reach(crawler: Crawler, at: Int, tick: Size) {
  require 0 <= at < crawler.legs.size, tick <= longest_proved_crawl

  spec leg = crawler.legs[at]
  spec body = place_body(crawler, tick)
  claim can_span(leg.limb, body.apply(leg.limb.finger.root()), place_tip(crawler, leg, body, tick))

  root_is_in_range(crawler, tick, leg.limb.finger.root())
  if leg.step is some(step) and step.rhythm.is_planted(tick) {
    foothold_is_in_reach(crawler, at, step, tick)
  }
}

proof fn splaying_is_in_reach(limb: Limb, root: Point, aside: F64, span: F64) {
  require root.is_within(5e10), is_a_span(limb, span), root.y.abs() <= 9001.0, aside.abs() <= 9002.0
  require (aside * aside + root.y * root.y - span * span).abs() <= 2e-6

  claim can_span(limb, root, Point(root.x + aside, 0.0))

  way_is_in_reach(limb, root, Point(root.x + aside, 0.0), Point(aside, -root.y), span)
}

// A planted finger can span to its foothold. That's in the finger's footing, as seen from the palm,
// and a footing leaves enough play for the sway.
proof fn foothold_is_in_reach(crawler: Crawler, at: Int, step: Step, tick: Size) {
  require 0 <= at < crawler.legs.size, identical(crawler.legs[at].step, some(step))
  require tick <= longest_proved_crawl, step.rhythm.is_planted(tick)

  spec limb = crawler.legs[at].limb
  spec tip = foothold(crawler, step, step.rhythm.planted_at(tick))
  claim can_span(limb, place_body(crawler, tick).apply(limb.finger.root()), tip)

  if crawler.stance.footing(limb) is some(whole) {
    (down, now, held) = (step.rhythm.planted_at(tick), crawler.travel(tick), crawler.stance)
    (drawn, beat) = (limb.finger.root(), Turn.by(tau * phase(tick)))
    palm_keeps_pace(crawler, step, tick)
    halfway_is_in_footing(
      crawler.travel(down),
      now,
      crawler.travel(down + step.rhythm.hold),
      step.footing,
      whole,
    )
    footing_is_in_reach(held, limb, whole, tip.x - now)
    prove identical(drawn, crawler.hand.fingers[at].root())
    roots_stay_within_sway(
      held,
      rocking_arm(crawler),
      beat,
      now,
      jump_height(crawler, tick),
      drawn,
      tip.x,
    )
    root_is_in_range(crawler, tick, drawn)
    root = place_body(crawler, tick).apply(drawn)
    sway_is_spare(
      limb,
      root,
      tip,
      (Point(tip.x - now, 0.0) - held.place(drawn)).length(),
      held.sway,
    )
  }
}

proof fn root_is_in_range(crawler: Crawler, tick: Size, drawn: Point) {
  require tick <= longest_proved_crawl, drawn.is_within(1000.0)

  claim place_body(crawler, tick).apply(drawn).is_within(5e10)

  beat = Turn.by(tau * phase(tick))
  sways_in_range(
    crawler.stance,
    rocking_arm(crawler),
    beat,
    crawler.travel(tick),
    jump_height(crawler, tick),
    drawn,
  )
}

proof fn sways_in_range(held: Stance, arm: F64, beat: Turn, travel: F64, jump: F64, drawn: Point) {
  require travel.abs() <= 4.2e10, jump.abs() <= 61.0, drawn.is_within(1000.0)

  claim swayed(held, arm, beat, travel, jump).apply(drawn).is_within(5e10)

  center = Point(travel, -(held.height + held.sway / 2.0 * beat.cos.abs() + jump))
  prove center.is_within(4.2e10)
  pinning_moves(held.center, center, swayed(held, arm, beat, travel, jump).turn, drawn)
}

proof fn halfway_is_in_footing(from: F64, now: F64, to: F64, part: Footing, whole: Footing) {
  require is_part_of(part, whole), is_on_the_way(from, now, to, part.width)

  spec x = (from + to) / 2.0 + part.middle
  claim x.abs() <= 5e10 and whole.holds(x - now)
}

proof fn sway_is_spare(limb: Limb, root: Point, tip: Point, at_rest: F64, sway: F64) {
  require root.is_within(5e10),
    tip.is_within(5e10),
    (tip - root).is_within(1e4),
    0.0 <= sway <= 12.0
  require 0.0 <= at_rest <= 2e4, 0.0 <= (tip - root).length() <= 2e4
  require limb.shortest + sway - 0.01 <= at_rest <= limb.longest * 0.97 - sway + 0.01
  require ((tip - root).length() - at_rest).abs() <= sway + 0.025

  claim can_span(limb, root, tip)
}

// Rocking and bobbing together take a root no more than the sway toward or away from any spot.
proof fn roots_stay_within_sway(
  held: Stance,
  arm: F64,
  beat: Turn,
  travel: F64,
  jump: F64,
  drawn: Point,
  x: F64,
) {
  require drawn.is_within(1000.0), 20.0 <= arm <= 3000.0, (drawn - held.center).length() <= arm
  require travel.abs() <= 4.2e10, x.abs() <= 5e10, jump.abs() <= 1e-9

  spec at_rest = Point(x - travel, 0.0) - held.place(drawn)

  require at_rest.is_within(9100.0)

  spec way = Point(x, 0.0) - swayed(held, arm, beat, travel, jump).apply(drawn)
  claim differ_by_sway(at_rest, way, held.sway)

  (tilt, offset) = (Turn.by(held.tilt), drawn - held.center)
  (slope, bob) = (held.sway / 2.0 / arm * beat.cos, held.sway / 2.0 * beat.cos.abs())
  (turn, center) =
    (tilt.then(Turn.facing(Point(1.0, slope))), Point(travel, -(held.height + bob + jump)))
  beat_shares_sway(held.sway, arm, beat)
  rocking_is_slight(tilt, slope, offset, arm, held.sway)
  pinning_moves(held.center, Point(0.0, -held.height), tilt, drawn)
  pinning_moves(held.center, center, turn, drawn)
  root = Placement.pinning(held.center, center, turn).apply(drawn)
  travel_cancels(
    held.place(drawn),
    root,
    tilt.apply(offset),
    turn.apply(offset),
    held.height,
    bob,
    jump,
    travel,
    x,
  )
  sway_adds_up(at_rest, way, turn.apply(offset) - tilt.apply(offset), bob, held.sway)
}

spec fn differ_by_sway(at_rest: Point, way: Point, sway: F64) -> Bool {
  way.is_within(1e4)
    and 0.0 <= at_rest.length() <= 2e4
    and 0.0 <= way.length() <= 2e4
    and (way.length() - at_rest.length()).abs() <= sway + 0.025
}

proof fn beat_shares_sway(sway: F64, arm: F64, beat: Turn) {
  require 0.0 <= sway <= 12.0, 20.0 <= arm <= 3000.0

  spec slope = sway / 2.0 / arm * beat.cos
  spec bob = sway / 2.0 * beat.cos.abs()
  claim slope.abs() <= 0.31 and (slope * arm).abs() <= sway / 2.0 + 1e-9
  claim 0.0 <= bob <= 7.0 and bob <= sway / 2.0 + 1e-9
}

// A point that's rocked by a slope moves no further than that slope times its arm.
proof fn rocking_is_slight(tilt: Turn, slope: F64, offset: Point, arm: F64, sway: F64) {
  require offset.is_within(2001.0), 20.0 <= arm <= 3000.0, offset.length() <= arm
  require 0.0 <= sway <= 12.0, slope.abs() <= 0.31, (slope * arm).abs() <= sway / 2.0 + 1e-9

  spec turn = tilt.then(Turn.facing(Point(1.0, slope)))
  claim is_no_longer(turn.apply(offset) - tilt.apply(offset), sway / 2.0 + 0.008)

  turns_compose(tilt, Turn.facing(Point(1.0, slope)))
  turns_differ_little(tilt, Turn.facing(Point(1.0, slope)), turn, slope)
  points_differ_little(tilt, turn, slope, offset, arm, sway)
}

proof fn turns_differ_little(tilt: Turn, rock: Turn, turn: Turn, slope: F64) {
  require slope.abs() <= 0.31, 2.0 - 2.0 * rock.cos <= slope * slope + 1e-13
  require turn.direction().is_near(rock.apply(tilt.direction()), 1e-12)

  claim (turn.direction() - tilt.direction()).length_squared() <= slope * slope + 5e-12

  exact = rock.apply(tilt.direction()) - tilt.direction()
  prove (exact.length_squared() - (2.0 - 2.0 * rock.cos)).abs() <= 2e-13
  prove exact.length_squared() <= slope * slope + 4e-13
  nearly_as_small(exact, turn.direction() - tilt.direction(), slope)
}

proof fn nearly_as_small(exact: Point, rounded: Point, slope: F64) {
  require slope.abs() <= 0.31, exact.is_within(4.0), rounded.is_within(4.0)
  require exact.length_squared() <= slope * slope + 4e-13, rounded.is_near(exact, 1.1e-12)

  claim rounded.length_squared() <= slope * slope + 5e-12
}

proof fn points_differ_little(
  tilt: Turn,
  turn: Turn,
  slope: F64,
  offset: Point,
  arm: F64,
  sway: F64,
) {
  require offset.is_within(2001.0), 20.0 <= arm <= 3000.0, offset.length() <= arm
  require 0.0 <= sway <= 12.0, slope.abs() <= 0.31, (slope * arm).abs() <= sway / 2.0 + 1e-9

  spec change = (turn.direction() - tilt.direction()).length_squared()

  require change <= slope * slope + 5e-12

  spec moved = turn.apply(offset) - tilt.apply(offset)
  claim is_no_longer(moved, sway / 2.0 + 0.008)

  product_is_small(moved, change, offset.length_squared(), slope, arm, sway)
}

proof fn product_is_small(moved: Point, change: F64, square: F64, slope: F64, arm: F64, sway: F64) {
  require moved.is_within(1e4), 0.0 <= change <= 9.0, 0.0 <= square <= 9e6, 20.0 <= arm <= 3000.0
  require 0.0 <= sway <= 12.0, slope.abs() <= 0.31, (slope * arm).abs() <= sway / 2.0 + 1e-9
  require change <= slope * slope + 5e-12, square <= arm * arm + 1e-6
  require moved.length_squared() <= change * square + 1e-6

  claim is_no_longer(moved, sway / 2.0 + 0.008)

  prove change * square <= slope * slope * square + 4.7e-5
  prove slope * slope * square <= (slope * arm) * (slope * arm) + 1e-6
}

// As seen from the moving palm, a root only rocks and bobs.
proof fn travel_cancels(
  rest: Point,
  root: Point,
  tilted: Point,
  rocked: Point,
  height: F64,
  bob: F64,
  jump: F64,
  travel: F64,
  x: F64,
) {
  require rest.is_within(2e4),
    root.is_within(5e10),
    tilted.is_within(4100.0),
    rocked.is_within(4100.0)
  require height.abs() <= 1e4,
    0.0 <= bob <= 7.0,
    jump.abs() <= 1e-9,
    travel.abs() <= 4.2e10,
    x.abs() <= 5e10
  require (rest - Point(0.0, -height) - tilted).is_within(1e-4)
  require (root - Point(travel, -(height + bob + jump)) - rocked).is_within(1e-4)

  spec change = (Point(x, 0.0) - root) - (Point(x - travel, 0.0) - rest)
  claim (Point(x, 0.0) - root).is_within(2e11)
  claim change.is_near(Point(0.0, bob) - (rocked - tilted), 0.001)
}

proof fn sway_adds_up(at_rest: Point, way: Point, rocked: Point, bob: F64, sway: F64) {
  require at_rest.is_within(9100.0), way.is_within(2e11), 0.0 <= sway <= 12.0
  require 0.0 <= bob <= 7.0, bob <= sway / 2.0 + 1e-9, is_no_longer(rocked, sway / 2.0 + 0.008)
  require (way - at_rest).is_near(Point(0.0, bob) - rocked, 0.001)

  claim differ_by_sway(at_rest, way, sway)

  halves_make_a_sway(way - at_rest, rocked, bob, sway)
  triangle_inequality(at_rest, way, sway + 0.014)
}

proof fn halves_make_a_sway(change: Point, rocked: Point, bob: F64, sway: F64) {
  require change.is_within(2e4), 0.0 <= sway <= 12.0, 0.0 <= bob <= 7.0, bob <= sway / 2.0 + 1e-9
  require is_no_longer(rocked, sway / 2.0 + 0.008), change.is_near(Point(0.0, bob) - rocked, 0.001)

  claim is_no_longer(change, sway + 0.014)

  exact = Point(0.0, bob) - rocked
  prove rocked.is_within(sway / 2.0 + 0.0081)
  rounding_adds_little(exact, change, sway)
}

proof fn rounding_adds_little(exact: Point, rounded: Point, sway: F64) {
  require 0.0 <= sway <= 12.0,
    exact.is_within(200.0),
    rounded.is_within(2e4),
    rounded.is_near(exact, 0.001)
  require exact.length_squared() <= (sway + 0.009) * (sway + 0.009)

  claim is_no_longer(rounded, sway + 0.014)

  roots_keep_order(exact.x.abs(), sway + 0.00901)
  roots_keep_order(exact.y.abs(), sway + 0.00901)
}
