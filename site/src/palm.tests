import math { tau }
import random
import ./crawl_checks { expect_a_sound_crawl }
import ./crawler { Crawler }
import ./finger_line
import ./scribbles {
  blob, crooked_strokes, hand_of, high_blob, labelled, leg, line, loopy_strokes, ring, wild_strokes,
}
import ./sketch { Stroke }
import ./specimens { loop_that_bends_back }

fn palm_of(stroke: Stroke) -> Palm { Palm(0, Figure(stroke.points())) }

fn bones_of(palm: Stroke, drawn: Stroke) -> List<Point> {
  finger_line.of(palm_of(palm), Figure(drawn.points()), :finger) else panic("it isn't a finger")
}

fn misfit_of(drawn: Stroke) -> Misfit? { palm_of(blob()).misfit(Figure(drawn.points())) }

test "a fat loop that's labelled Finger has its bones up its middle, wherever it was begun" {
  corners = line([(310.0, 213.0), (310.0, 330.0), (410.0, 330.0), (410.0, 213.0)]).points()
  var ink = each(corners, lines.begun_at(corners, each(0..4)))
  if each(false, true) { ink.reverse() }
  expect finger_line.guessed(palm_of(high_blob()), Figure(ink)) is none
  middle = bones_of(high_blob(), Stroke.through(ink))
  expect middle[0].distance_to(Point(360.0, 213.0)) < 3.0
  expect lines.end(middle).distance_to(Point(360.0, 330.0)) < 3.0
  expect middle.all(point => (point.x - 360.0).abs() < 3.0)
}

test "a circle that's labelled Finger has its bones across its middle" (seed: u32) {
  var dice = random.new(seed)
  (out, radius) = (Point.at_angle(tau * dice.float()), 25.0 + 30.0 * dice.float())
  center = Point(360.0, 200.0) + out * (50.0 + 30.0 * dice.float() + radius)
  middle = bones_of(blob(), ring(center.x, center.y, radius))
  expect middle[0].distance_to(center - out * radius) < 6.0
  expect lines.end(middle).distance_to(center + out * radius) < 6.0
}

test "a labelled finger has to start within 26 of the palm, and get 12 further" {
  expect misfit_of(line([(446.0, 200.0), (458.0, 200.0)])) is none
  expect misfit_of(line([(447.0, 200.0), (600.0, 200.0)])) == some(:not_attached)
  expect misfit_of(line([(446.0, 200.0), (457.0, 200.0)])) == some(:not_sticking_out)
  expect misfit_of(line([(200.0, 300.0), (360.0, 200.0), (520.0, 300.0)])) == some(:not_attached)
  expect misfit_of(ring(486.0, 200.0, 40.0)) is none
  expect misfit_of(ring(487.0, 200.0, 40.0)) == some(:not_attached)
  expect misfit_of(each(ring(360.0, 200.0, 20.0), ring(360.0, 200.0, 75.0), line([(420.0, 200.0)])))
    == some(:not_sticking_out)
}

test "a loop that's labelled Finger has its root at the palm, even if it lies across it" {
  brim = line([(240.0, 135.0), (360.0, 130.0), (520.0, 135.0), (360.0, 140.0), (240.0, 135.0)])
  middle = bones_of(blob(), brim)
  expect palm_of(blob()).is_near(middle[0]) and lines.end(middle).x > 510.0
}

test "a loop with a lobe on each side of the palm is a finger as far as the end of one" {
  bow = line([(360.0, 200.0), (200.0, 200.0), (520.0, 200.0), (360.0, 200.0)])
  expect (lines.end(bones_of(blob(), bow)).x - 360.0).abs() > 150.0
}

test "the label Finger never unmakes a finger, and only moves the bones of a closed loop" (
  seed: u32,
) {
  expect_fingers_kept(each(wild_strokes(seed), crooked_strokes(seed), loopy_strokes(seed)))
}

test "a thin loop whose tip bends back to the palm keeps its bones when it's labelled" {
  expect_fingers_kept(loop_that_bends_back())
}

fn expect_fingers_kept(strokes: [Stroke]) {
  palm = palm_of(strokes[0])
  for figure in strokes[1..].map(stroke => Figure(stroke.points())) {
    guessed = finger_line.guessed(palm, figure) else continue
    expect palm.misfit(figure) is none
    if not figure.is_closed() { expect finger_line.of(palm, figure, :finger) == guessed }
  }
}

test "a hand with labelled loops of any shape keeps the rules of a crawl" (seed: u32) {
  expect_a_sound_crawl(Crawler(hand_of(loopy_strokes(seed))))
}

test "a stroke that's labelled Finger is one as soon as the palm is in reach" {
  (stick, far) = (labelled(leg(360.0, 150.0), :finger), ring(100.0, 100.0, 40.0))
  expect hand_of([far, stick]).fingers.is_empty()
  expect hand_of([far, stick, blob()]).fingers.map(it => it.stroke) == [1]
}
