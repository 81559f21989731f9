const corner = [Point(0.0, 0.0), Point(30.0, 0.0), Point(30.0, 40.0)]

expect length(corner) == 70.0
expect area(closed(corner)) == 600.0
expect bounds(corner).center() == Point(15.0, 20.0)
expect spaced_evenly(corner, 2) == [Point(0.0, 0.0), Point(30.0, 5.0), Point(30.0, 40.0)]
expect distance_to_line(Point(10.0, -7.0), corner) == 7.0
expect distance_to_line(Point(33.0, 44.0), corner) == 5.0

test "a shape is solid, however many times it's gone round" {
  outline = closed(corner.repeat(each(1, 2)))
  expect distance_to_shape(Point(20.0, 10.0), outline) == 0.0
  expect distance_to_shape(Point(36.0, 10.0), outline) == 6.0
}

test "a dot can be measured like any other line" {
  dot = [Point(5.0, 5.0)]
  expect spaced_evenly(dot, 2) == dot.repeat(3)
  expect hull(dot) == dot
  expect distance_to_shape(Point(8.0, 9.0), hull(dot)) == 5.0
}

test "a hull is closed, is made of the points, and holds them all" (
  first: (u8, u8),
  others: List<(u8, u8)>,
) {
  points = (others + [first]).map(((x, y)) => Point(F64(x), F64(y)))
  band = hull(points)
  expect band[0] == end(band)
  expect band.all(point => points.has(point))
  expect points.all(point => distance_to_shape(point, band) < 1e-9)
}
