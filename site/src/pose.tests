import ./crawl_checks { deepest_joint, expect_a_sound_crawl }
import ./gait { Style }
import ./rhythm { cycle }
import ./scribbles {
  crawler_with, crooked_strokes, hand_of, leg, line, loopy_strokes, repaired, ring, wild_strokes,
}
import ./sketch { Stroke }
import ./specimens { fingertip_sinker }

test "a wild hand stays in one piece, and its fingertips stay out of the floor" (seed: u32) {
  expect_a_sound_crawl(Crawler(hand_of(wild_strokes(seed))))
}

test "a hand that's made of any strokes at all keeps the rules of a crawl" (
  first: Stroke,
  others: List<Stroke>,
) {
  strokes =
    (others.first_items(6).list() + [first]).map(it => Stroke.through(it.points().first_items(8)))
  expect_a_sound_crawl(Crawler(hand_of(strokes)))
}

test "a hand with sixty fingers keeps the rules of a crawl, and all of them step" {
  crawler = crawler_with(List.filled_by(60, i => leg(330.0 + F64(i), 150.0)))
  expect crawler.step_order().size == 60
  expect_a_sound_crawl(crawler)
}

test "a lifted finger leaves the floor, and comes down a stride further on" {
  crawler = crawler_with([leg(330.0, 150.0), leg(390.0, 150.0)])
  tips = [0, 9600, cycle].map(tick => Pose.of(crawler, tick).fingers[0].tip())
  (planted, lifted, replanted) = (tips[0], tips[1], tips[2])
  expect lifted.y.is_near(-30.0, 1e-6)
  expect (replanted.x - planted.x).is_near(crawler.stride, 1e-6) and crawler.stride > 100.0
}

test "hooked fingers keep their knuckles out of the floor" {
  hook = each(-20.0, 20.0)
  crawler =
    crawler_with([330.0, 360.0, 390.0].map(x => line([(x, 250.0), (x, 370.0), (x + hook, 390.0)])))
  for tick in 0..cycle by 200 {
    expect Pose.of(crawler, tick).fingers.all(chain => chain.joints.all(joint => joint.y < 1.0))
  }
}

test "a fingertip that isn't planted is never pushed through the floor" {
  expect_a_sound_crawl(Crawler(hand_of(fingertip_sinker())))
}

test "a speck of a palm holds on to a finger that starts well clear of it" {
  speck = line([(1.0, 0.0), (0.0, 3.0), (0.0, 0.0)])
  fingers = [
    line([(178.0, 0.0), (0.0, 0.0)]),
    line([(177.0, 18.0), (0.0, 0.0)]),
    line([(17.0, 0.0), (1.0, 0.0)]),
  ]
  expect_a_sound_crawl(Crawler(hand_of([speck].list() + fingers.list())))
}

fn expect_clear_on_all_fingers(strokes: [Stroke], style: Style) {
  crawler = Crawler(hand_of(strokes))
  expect crawler.style == style
  expect crawler.legs.count(leg => leg.step is not none) == strokes.size - 1
  expect deepest_joint(crawler, 1) <= 10.0
  expect_a_sound_crawl(crawler)
}

test "zigzag legs bounce with their knuckles out of the floor" {
  strokes = [
    ring(360.0, 130.0, 60.0),
    line([
      (340.0, 185.0), (349.0, 210.0), (309.0, 218.0), (347.0, 267.0), (288.0, 277.0),
      (318.0, 305.0),
    ]),
    line([(379.0, 185.0), (361.0, 242.0), (391.0, 267.0), (371.0, 297.0)]),
    line([
      (323.0, 174.0), (279.0, 168.0), (302.0, 213.0), (263.0, 295.0), (224.0, 298.0),
      (224.0, 357.0),
    ]),
  ]
  expect_clear_on_all_fingers(strokes, :bounce)
}

test "a finger with two bends heaves with its knuckles out of the floor" {
  finger = line([(360.0, 200.0), (350.0, 250.0), (420.0, 300.0), (370.0, 350.0)])
  expect_clear_on_all_fingers([ring(360.0, 150.0, 50.0), finger], :heave)
}

test "fingers with two bends bounce with their knuckles out of the floor" {
  strokes = [
    ring(360.0, 150.0, 40.0),
    line([(390.0, 170.0), (470.0, 210.0), (490.0, 300.0), (420.0, 320.0)]),
    line([(360.0, 190.0), (360.0, 270.0), (390.0, 280.0), (430.0, 250.0)]),
    line([(330.0, 170.0), (270.0, 200.0), (250.0, 160.0), (210.0, 180.0)]),
  ]
  expect_clear_on_all_fingers(strokes, :bounce)
}

// Whether a joint ever moves a tenth of its finger's length from one tick to the next.
fn snaps(crawler: Crawler, moving: Leg, from: Size = 0, to: Size = cycle) -> Bool {
  first = place_finger(crawler, moving, place_body(crawler, from), from).joints
  last = place_finger(crawler, moving, place_body(crawler, to), to).joints
  moves = List.filled_by(first.size, i => first[i].distance_to(last[i]))
  if to - from <= 200 and moves.all(move => move < moving.limb.longest / 10.0) { return false }
  middle = (from + to) / 2
  to - from == 1
    or snaps(crawler, moving, from: from, to: middle)
    or snaps(crawler, moving, from: middle, to: to)
}

test "crooked fingers of any size keep their knuckles up, and on one side" (seed: u32) {
  expect_a_sound_crawl(Crawler(hand_of(crooked_strokes(seed))))
}

test "no finger of 20 or more snaps from one place to another" (seed: u32) {
  crawler = Crawler(hand_of(each(wild_strokes(seed), crooked_strokes(seed))))
  expect not crawler.legs.any(it => it.limb.longest >= 20.0 and snaps(crawler, it))
}

test "a little finger trails above the floor without flopping over, whichever way it points" {
  tip = Point(360.0, 260.0) + Point.at_angle(F64(each(3..=12)) * 0.2) * 60.0
  crawler =
    crawler_with([line([(420.0, 200.0), (620.0, 240.0)]), line([(360.0, 260.0), (tip.x, tip.y)])])
  expect crawler.legs[1].step is none and not snaps(crawler, crawler.legs[1])
  expect deepest_joint(crawler, 37) <= 10.0
}

test "a hand keeps the rules of a crawl, however it's been repaired" (seed: u32) {
  strokes = repaired(each(wild_strokes(seed), crooked_strokes(seed)), seed)
  expect_a_sound_crawl(Crawler(hand_of(strokes)))
}

test "a hand with labelled loops of any shape keeps the rules of a crawl" (seed: u32) {
  expect_a_sound_crawl(Crawler(hand_of(loopy_strokes(seed))))
}
