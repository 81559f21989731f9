import ./pose { expect_a_sound_crawl }
import ./scribbles { crawler_with, leg, line }

test "the order of steps names fingers as they were drawn, and leaves out a stub" {
  crawler =
    crawler_with([leg(345.0, 35.0), leg(400.0, 150.0), leg(320.0, 150.0), leg(365.0, 150.0)])
  expect crawler.style == :ripple
  expect crawler.stance.is_too_short(crawler.hand.fingers[0])
  expect crawler.step_order() == [[2], [3], [1]]
}

test "fingers that land together are grouped" {
  crawler = crawler_with([315.0, 345.0, 375.0, 405.0].map(x => leg(x, 80.0)))
  expect crawler.step_order() == [[0, 2], [1, 3]]
}

test "longer fingers take longer, slower strides" {
  short = crawler_with([leg(330.0, 80.0), leg(390.0, 80.0)])
  long = crawler_with([leg(330.0, 190.0), leg(390.0, 190.0)])
  expect long.stride > 2.0 * short.stride and long.cycle_seconds > 2.0 * short.cycle_seconds
}

test "a palm with no fingers still gets to work" {
  crawler = crawler_with([])
  expect crawler.style == :skate and crawler.step_order().is_empty()
  expect crawler.travel(crawler.ticks_in(2.0)) == 260.0
}

test "a long finger with a small kink takes long steps" {
  crawler = crawler_with([line([(360.0, 250.0), (360.0, 310.0), (381.0, 310.0), (381.0, 430.0)])])
  expect crawler.style == :heave and crawler.stride > 100.0
  expect_a_sound_crawl(crawler)
}
