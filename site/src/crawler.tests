import ./crawl_checks { deepest_ink, deepest_joint, expect_a_sound_crawl, expect_fair_steps }
import ./geometry { Point }
import ./lines
import ./scribbles { crawler_with, crooked_strokes, hand_of, leg, line, wild_strokes }
import ./specimens { dips_just_enough, dips_just_too_far, stands_beside_little_fingers }

test "the order of steps names fingers as they were drawn, and leaves out a stub" {
  crawler =
    crawler_with([leg(345.0, 35.0), leg(400.0, 150.0), leg(320.0, 150.0), leg(365.0, 150.0)])
  expect crawler.style == :ripple
  expect crawler.stance.is_too_short(crawler.hand.fingers[0])
  expect crawler.step_order() == [[2], [3], [1]]
}

test "fingers that land together are grouped" {
  crawler = crawler_with([315.0, 345.0, 375.0, 405.0].map(x => leg(x, 80.0)))
  expect crawler.step_order() == [[0, 2], [1, 3]]
}

test "longer fingers take longer, slower strides" {
  short = crawler_with([leg(330.0, 80.0), leg(390.0, 80.0)])
  long = crawler_with([leg(330.0, 190.0), leg(390.0, 190.0)])
  expect long.stride > 2.0 * short.stride and long.cycle_seconds > 2.0 * short.cycle_seconds
}

test "a palm with no fingers still gets to work" {
  crawler = crawler_with([])
  expect crawler.style == :skate and crawler.step_order().is_empty()
  expect crawler.travel(crawler.ticks_in(2.0)) == 260.0
}

test "a long finger with a small kink takes long steps" {
  crawler = crawler_with([line([(360.0, 250.0), (360.0, 310.0), (381.0, 310.0), (381.0, 430.0)])])
  expect crawler.style == :heave and crawler.stride > 100.0
  expect_a_sound_crawl(crawler)
}

test "a small finger that's on the floor steps, if it's a third as long as the longest" {
  third = F64(each(30..=100))
  arms = [190.0, 220.0].map(y => line([(415.0, y), (415.0 + 3.0 * third, y)]))
  crawler = crawler_with(arms.list() + [leg(360.0, third)])
  expect treads(crawler) == [true, true, true]
  expect_a_sound_crawl(crawler)

  smaller = crawler_with(arms.list() + [leg(360.0, third - 1.0)])
  expect smaller.style == :claw and treads(smaller) == [true, true, false]
}

test "a wild hand's fingers step if they can reach, and not otherwise" (seed: u32) {
  expect_fair_steps(Crawler(hand_of(wild_strokes(seed))))
  expect_fair_steps(Crawler(hand_of(crooked_strokes(seed))))
}

test "fingers of any shape step if they can reach, and keep the rules of a crawl" (
  shapes: List<List<(i8, i8)>>,
) {
  var fingers = List<Stroke>()
  for i, moves in shapes.first_items(4) {
    var points: List<Point> = [Point(330.0 + 20.0 * F64(i), 250.0)]
    for (x, y) in moves.first_items(12) { points.push(lines.end(points) + Point(F64(x), F64(y))) }
    fingers.push(Stroke.through(points))
  }

  expect_a_sound_crawl(crawler_with(fingers))
}

test "a long finger steps wherever its kink is, and however wide" {
  (y, x) = (F64(each(0..15)) * 10.0 + 270.0, F64(each(-8..=8)) * 7.0 + 360.0)
  expect crawler_with([line([(360.0, 250.0), (360.0, y), (x, y), (x, 430.0)])]).style == :heave
}

// Two fingers about 200 long that haul the palm, and one of this length that hangs below it.
fn claw_with_little_finger(length: F64) -> Crawler {
  crawler_with([
    line([(420.0, 200.0), (620.0, 240.0)]),
    line([(412.0, 230.0), (600.0, 300.0)]),
    line([(360.0, 260.0), (360.0, 260.0 + length)]),
  ])
}

fn treads(crawler: Crawler) -> List<Bool> { crawler.legs.map(leg => leg.step is not none) }

test "a little finger trails, and leaves a big hand its stride" {
  crawler = claw_with_little_finger(each(25.0, 65.0))
  expect crawler.stride >= 100.0
  expect crawler.style == :claw and treads(crawler) == [true, true, false]
  expect treads(claw_with_little_finger(70.0)) == [true, true, true]
}

test "a little finger is no second leg to stand on" {
  crawler = crawler_with([line([(420.0, 200.0), (440.0, 410.0)]), leg(340.0, 65.0)])
  expect crawler.style == :heave and crawler.stance.posture == :on_belly
}

test "a hand that could stand doesn't lie down for a little finger" {
  crawler = Crawler(hand_of(stands_beside_little_fingers()))
  expect crawler.stance.posture == :standing and crawler.style == :limp
  expect treads(crawler) == [false, true, true, false]
}

test "a little finger doesn't make two long legs limp" {
  legs = [300.0, 420.0].map(x => line([(x, 200.0), (x, 400.0)]))
  crawler = crawler_with(legs.list() + [line([(360.0, 260.0), (360.0, 320.0)])])
  expect not crawler.stance.is_too_short(crawler.hand.fingers[2])
  expect crawler.style == :strut and treads(crawler) == [true, true, false]
}

fn last_remedy(moving: Leg) -> Remedy? {
  var search = Search(moving.step is not none, :knuckles)
  while not search.is_over() { search.move_on() }
  search.remedy()
}

// Nothing comes after it, and hardly any hand gets that far by itself.
test "the last remedy keeps any finger's knuckles out of the floor" (seed: u32) {
  hand = hand_of(each(wild_strokes(seed), crooked_strokes(seed)))
  remedies = Crawler(hand).legs.map(last_remedy)
  expect deepest_joint(Crawler.planned(hand, remedies), 97) <= 10.0
}

fn with_no_remedies(hand: Hand) -> Crawler {
  Crawler.planned(hand, List<Remedy?>.filled(hand.fingers.size, none))
}

test "a knuckle may go all but 10 below the floor, and not a hair further" {
  expect 9.99 < deepest_joint(Crawler(hand_of(dips_just_enough())), 1) <= 10.0

  hand = hand_of(dips_just_too_far())
  expect 10.0 < deepest_joint(with_no_remedies(hand), 1) < 10.03
  expect deepest_joint(Crawler(hand), 1) <= 10.0
}

test "a hand that keeps clear gets no remedy, and one that doesn't keeps its crawl" (seed: u32) {
  hand = hand_of(crooked_strokes(seed))
  (first, last) = (with_no_remedies(hand), Crawler(hand))
  expect last.style == first.style and treads(last) == treads(first)
  if last.legs != first.legs {
    expect deepest_joint(first, 1) > 9.999 or deepest_ink(first, 1) > 19.999
  }
}
