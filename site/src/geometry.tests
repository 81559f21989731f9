import math { pi }

test "a quarter turn takes right to down, and undoing it brings that back" {
  turned = Turn.by(pi / 2.0).apply(Point(3.0, 0.0))
  expect turned.distance_to(Point(0.0, 3.0)) < 1e-9
  expect Turn.by(pi / 2.0).undo(turned).distance_to(Point(3.0, 0.0)) < 1e-9
}

expect Point(1.0, 0.0).angle_to(Point(0.0, -5.0)).is_near(-pi / 2.0, 1e-9)
expect Point(0.0, 0.0).unit() == Point(0.0, 0.0)
expect Turn.by(F64.nan()) == Turn.zero()
