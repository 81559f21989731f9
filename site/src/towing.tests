import ./pose { Pose }
import ./room { room_for }
import ./scribbles { crawler_with, leg, line, ring }

test "loose parts bump along the floor in a line behind the fingertips" (tick: u16) {
  crawler = crawler_with([
    leg(330.0, 150.0), leg(390.0, 150.0), ring(600.0, 60.0, 30.0), ring(80.0, 300.0, 15.0),
  ])
  towed = crawler.hand.decorations_at(:towed)
  var edge = Pose.of(crawler, tick).fingers[0].tip().x
  expect trailers(crawler, tick).size == 2
  for i, trailer in trailers(crawler, tick) {
    box = lines.bounds(towed[i].ink.map(point => trailer.placement.apply(point)))
    expect box.right < edge and -5.0 < box.bottom < 1.0
    edge = box.left
  }

  expect (edge - crawler.travel(tick)).is_near(room_for(crawler).left, 5.0)
}

test "a tall stick is dragged lying down" {
  crawler = crawler_with([line([(600.0, 50.0), (650.0, 400.0)])])
  placement = trailers(crawler, 0)[0].placement
  expect crawler.hand.decorations[0].ink.all(point => placement.apply(point).y.abs() < 7.0)
}
