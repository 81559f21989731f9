part of geometry

pub proof fn turning_keeps_length(turn: Turn, span: Point) {
  require span.is_within(1000.0)

  claim turn.apply(span).is_within(2100.0)
  claim (turn.apply(span).length_squared() - span.length_squared()).abs() <= 1e-6
}

// Stepping back from `end` by a span rounds a little, and more so far from the origin.
pub proof fn moving_keeps_length(end: Point, span: Point) {
  require end.is_within(2e7), span.is_within(2100.0)

  claim ((end - (end - span)).length_squared() - span.length_squared()).abs() <= 5e-4

  moved = end - (end - span)
  prove (moved.x - span.x).abs() <= 1e-8 and (moved.y - span.y).abs() <= 1e-8
}

// A pinned part's points keep their places round the pin, but for the turn.
pub proof fn pinning_moves(drawn: Point, place: Point, turn: Turn, point: Point) {
  require drawn.is_within(1000.0), point.is_within(1000.0), place.is_within(1e11)

  spec placed = Placement.pinning(drawn, place, turn).apply(point)
  claim turn.apply(point - drawn).is_within(4100.0)
  claim placed.x.abs() <= place.x.abs() + 4200.0 and placed.y.abs() <= place.y.abs() + 4200.0
  claim if place.is_within(4.2e10) { placed.is_within(5e10) }
  claim (placed - place - turn.apply(point - drawn)).is_within(1e-4)
}

pub proof fn faces(direction: Point) {
  require direction.is_within(1e5)

  claim 0.0 <= direction.length() <= 2e5
  claim (Turn.facing(direction).direction() * direction.length()).is_near(direction, 1e-5)
}

proof fn faces_unit(direction: Point) {
  require direction.is_within(3.0), (direction.length_squared() - 1.0).abs() <= 1e-13

  claim Turn.facing(direction).direction().is_near(direction, 1e-12)
}

pub proof fn aims_true(span: Point, heading: Turn) {
  require span.is_within(1000.0)

  claim Turn.aiming(span, heading).apply(span).is_within(2100.0)
  claim Turn.aiming(span, heading).apply(span).is_near(heading.direction() * span.length(), 1e-4)

  turning_keeps_length(Turn.aiming(span, heading), span)
  difference_is_a_turn(Turn.facing(span), heading)
  difference_aims(span, span.length(), Turn.facing(span), heading, Turn.aiming(span, heading))
}

proof fn difference_is_a_turn(own: Turn, heading: Turn) {
  spec difference = own.undo(heading.direction())
  claim Turn.facing(difference).direction().is_near(difference, 1e-12)

  faces_unit(own.undo(heading.direction()))
}

proof fn difference_aims(span: Point, length: F64, own: Turn, heading: Turn, turn: Turn) {
  require span.is_within(1000.0),
    0.0 <= length <= 2e5,
    (own.direction() * length).is_near(span, 1e-5)
  require turn.direction().is_near(own.undo(heading.direction()), 1e-12)

  claim turn.apply(span).is_near(heading.direction() * length, 1e-4)

  exact = own.undo(heading.direction())
  prove own.apply(exact).is_near(heading.direction(), 1e-13)
  turning_keeps_near(own, turn.direction(), exact)
  prove turn.apply(own.direction()).is_near(heading.direction(), 1e-11)
  prove turn.apply(own.direction() * length).is_near(heading.direction() * length, 1e-5)
  prove turn.apply(span).is_near(turn.apply(own.direction() * length), 3e-5)
}

proof fn turning_keeps_near(turn: Turn, first: Point, second: Point) {
  require first.is_within(3.0), second.is_within(3.0), first.is_near(second, 1e-12)

  claim turn.apply(first).is_near(turn.apply(second), 3e-12)
}

// Going a side's length in its direction comes to its end, however it's been turned.
pub proof fn follows_side(side: Point, length: F64, turn: Turn) {
  require side.is_within(3e4),
    0.0 <= length <= 9000.0,
    (side.length_squared() - length * length).abs() <= 1e-4

  spec followed = Turn.facing(turn.apply(side)).direction() * length
  claim followed.is_within(1e4) and followed.is_near(turn.apply(side), 0.015)

  follows(turn.apply(side), length)
}

proof fn follows(side: Point, length: F64) {
  require side.is_within(1e5),
    0.0 <= length <= 9000.0,
    (side.length_squared() - length * length).abs() <= 1.6e-4

  claim (Turn.facing(side).direction() * length).is_near(side, 0.015)

  faces(side)
  prove (side.length() - length).abs() <= 0.0145
}

pub proof fn length_between(way: Point, near: F64, far: F64) {
  require way.is_within(2e4), 0.0 <= near <= 2e4, 0.0 <= far <= 2e4

  claim if near * near <= way.length_squared() + 1.3e-5 { near <= way.length() + 0.005 }
  claim if way.length_squared() <= far * far + 1e-5 { way.length() <= far + 0.005 }
}

pub proof fn turns_compose(first: Turn, next: Turn) {
  claim first.then(next).direction().is_near(next.apply(first.direction()), 1e-12)

  faces_unit(next.apply(first.direction()))
}

// This is for small moves.
pub spec fn is_no_longer(move: Point, length: F64) -> Bool {
  move.is_within(100.0) and move.length_squared() <= length * length
}

pub proof fn triangle_inequality(from: Point, to: Point, gap: F64) {
  require from.is_within(1e4), to.is_within(1e4), 0.0 <= gap <= 100.0, is_no_longer(to - from, gap)

  claim 0.0 <= from.length() <= 2e4 and 0.0 <= to.length() <= 2e4
  claim (to.length() - from.length()).abs() <= gap + 0.008

  (first, second) = (from.length(), to.length())
  dot_is_within_lengths(from, to)
  roots_keep_order((second - first).abs(), gap + 0.006)
}

pub proof fn roots_keep_order(small: F64, large: F64) {
  require 0.0 <= small <= 2e4, 0.0 <= large <= 101.0, small * small <= large * large

  claim small <= large + 5e-5
}

proof fn dot_is_within_lengths(first: Point, second: Point) {
  require first.is_within(1e4), second.is_within(1e4)

  claim first.dot(second) <= first.length() * second.length() + 1e-5
}
