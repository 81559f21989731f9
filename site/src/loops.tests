// Loops as a child draws them: begun anywhere, and often run on past their start.
import math { tau }
import random
import test_tabs { BrowserTab, css }
import ./crawler { Crawler }
import ./finger { Finger }
import ./finger_line
import ./scribbles {
  arc, blob, hand_of, high_blob, labelled, line, oval, palm_of, ring, round_line, strutter,
}
import ./sketch { Dot, Label, Stroke }
import ./visitor { board_with, coach, crawl, inks, marks, on_the_board, return_to, snip, tally }

test "a thin loop is a finger up its middle, and a fat one is an ear" {
  sausage = line([(418.0, 188.0), (540.0, 188.0), (552.0, 200.0), (540.0, 212.0), (418.0, 212.0)])
  ear = line([(330.0, 150.0), (330.0, 110.0), (360.0, 100.0), (390.0, 110.0), (390.0, 150.0)])
  hand = hand_of([blob(), sausage, ear])
  expect hand.fingers.map(it => (it.root().rounded(), it.tip().rounded()))
    == [(Point(418.0, 200.0), Point(552.0, 200.0))]
  expect hand.decorations.map(it => it.mount) == [:on_palm]
}

test "a loop with a square end makes a straight finger" {
  hand = hand_of([blob(), line([(418.0, 182.0), (560.0, 182.0), (560.0, 218.0), (418.0, 218.0)])])
  expect hand.fingers[0].knuckles().size == 1
  expect hand.fingers[0].tip().distance_to(Point(560.0, 200.0)) < 1e-6
}

test "a thin loop is a finger even if the pen went round from its tip" {
  petal = line([(360.0, 20.0), (345.0, 80.0), (360.0, 140.0), (375.0, 80.0), (360.0, 20.0)])
  fingers = hand_of([blob(), petal]).fingers
  expect fingers.size == 1 and fingers[0].root() == Point(360.0, 140.0)
  expect fingers[0].tip().distance_to(Point(360.0, 20.0)) < 1.0
}

test "a thin oval is a finger from end to end, wherever the pen starts and stops" (seed: u32) {
  var dice = random.new(seed)
  (out, length) = (Point.at_angle(tau * dice.float()), 70.0 + 60.0 * dice.float())
  root = Point(360.0, 200.0) + out * (50.0 + 20.0 * dice.float())
  aside = Point(-out.y, out.x) * length * (0.05 + 0.12 * dice.float()) * each(-1.0, 1.0)
  (start, sweep) = (tau * dice.float(), tau * (0.96 + 0.08 * dice.float()))
  oval = List.filled_by(61, i => {
    round = Point.at_angle(start + sweep * F64(i) / 60.0)
    root + out * length * (1.0 - round.x) / 2.0 + aside * round.y
  })

  fingers = hand_of([blob(), Stroke.through(oval)]).fingers
  expect fingers.size == 1
  expect fingers[0].root().distance_to(root) < 10.0

  // Where the pen overlaps itself at the far end, the tip may be anywhere in the last 12 of it.
  expect (fingers[0].tip() - root).dot(out) > length - 14.0
}

test "a thin loop that lies across the palm, or doesn't reach it, is a decoration" {
  brim = line([(280.0, 135.0), (360.0, 130.0), (480.0, 135.0), (360.0, 140.0), (280.0, 135.0)])
  leaf = line([(600.0, 200.0), (530.0, 190.0), (460.0, 200.0), (530.0, 210.0), (600.0, 200.0)])
  expect hand_of([blob(), brim, leaf]).decorations.map(it => it.mount) == [:on_palm, :towed]
}

// The one finger that a hand heaves on.
fn only_finger(strokes: [Stroke]) -> Finger {
  hand = hand_of(strokes)
  expect hand.fingers.size == 1 and Crawler(hand).style == :heave
  hand.fingers[0]
}

// An outline that's 30 wide and 165 long. It's begun on its left side, and runs 40 past its start.
fn overshot_outline() -> Stroke {
  line([
    (345.0, 295.0), (345.0, 235.0), (375.0, 235.0), (375.0, 380.0), (360.0, 400.0), (345.0, 380.0),
    (345.0, 255.0),
  ])
}

test "an outline that runs on from its tip or its side is one finger, labelled or not" {
  from_tip = line([
    (360.0, 400.0), (345.0, 380.0), (345.0, 235.0), (375.0, 235.0), (375.0, 380.0), (360.0, 400.0),
    (345.0, 380.0), (345.0, 360.0),
  ])
  drawn = labelled(each(from_tip, overshot_outline()), each(none, some(Label.finger)))
  finger = only_finger([high_blob(), drawn])
  expect finger.root().distance_to(Point(360.0, 235.0)) < 3.0
  expect finger.tip().distance_to(Point(360.0, 400.0)) < 3.0
  expect finger.length().is_near(165.0, 3.0)

  // A misfit would make its mark red.
  expect hand_of([high_blob()]).palm.misfit(Figure(drawn.points())) is none
}

test "a thin oval is one finger from any of 24 starts, either way, and up to half a turn over" {
  (start, turns) = (F64(each(0..24)) / 24.0, each(1.1, 1.25, 1.5) * each(-1.0, 1.0))
  drawn = oval(Point(360.0, 307.0), Point(30.0, 150.0), start, turns)
  finger = only_finger([high_blob(), labelled(drawn, each(none, some(Label.finger)))])
  expect finger.root().distance_to(Point(360.0, 232.0)) <= 10.0
  expect finger.tip().distance_to(Point(360.0, 382.0)) <= 10.0
  expect 140.0 <= finger.length() <= 165.0
}

test "a blob that's drawn one and a half times round is still the palm" {
  blob = oval(Point(360.0, 180.0), Point(120.0, 120.0), F64(each(0..8)) / 8.0, 1.5)
  hand = hand_of([blob] + strutter()[1..])
  expect hand.palm.stroke == 0 and hand.fingers.size == 2 and Crawler(hand).style == :strut
}

// Goes round a closed outline from `start` of the way along it, and on for `over` of a turn. By its
// first time round, the pen has drifted by `drift`.
fn run_round(outline: [Point], start: F64, over: F64, drift: Point = Point(0.0, 0.0)) -> Stroke {
  dots = lines.spaced_evenly(outline, 90)
  (first, steps) = ((start * 90.0).to_int_clamped(), 90 + (over * 90.0).to_int_clamped())
  Stroke {
    dots: List.filled_by(steps + 1, i => Dot.near(dots[(first + i) % 90] + drift * F64(i) / 90.0)),
  }
}

type Shape = oval | box | petal

// The outline of a finger that's 1 long and 1 wide, and runs along the x axis from 0.
fn Shape.outline(self) -> List<Point> {
  match self {
    :oval => round_line(Point(0.5, 0.0), Point(1.0, 1.0), 0.0, 1.0, 60)
    :box => lines.closed([Point(0.0, -0.5), Point(1.0, -0.5), Point(1.0, 0.5), Point(0.0, 0.5)])
    :petal => lines.closed([Point(0.0, 0.0), Point(0.5, -0.5), Point(1.0, 0.0), Point(0.5, 0.5)])
  }
}

test "any thin loop is a finger up its middle, wherever it's begun and up to half a turn over" (
  seed: u32,
) {
  var dice = random.new(seed)
  (out, length) = (Point.at_angle(tau * dice.float()), 80.0 + 70.0 * dice.float())
  (center, width) = (Point(360.0, 225.0), length * (0.1 + 0.15 * dice.float()))
  root = center + out * (50.0 + 20.0 * dice.float())
  aside = Point(-out.y, out.x) * width * each(-1.0, 1.0)
  outline = each(Shape.all).outline().map(at => root + out * length * at.x + aside * at.y)
  drift = Point.at_angle(tau * dice.float()) * width * 0.2 * dice.float()
  drawn = run_round(outline, dice.float(), min(0.6 * dice.float(), 0.5), drift: drift)

  label = each(none, some(Label.finger))
  fingers = hand_of([ring(center.x, center.y, 60.0), labelled(drawn, label)]).fingers
  expect fingers.size == 1

  // Where the laps cross at an end, the drift can move that end along the outline as well as aside.
  (tip, blur) = (root + out * length, 2.0 * drift.length())
  expect fingers[0].root().distance_to(root) < 10.0 + blur
  expect fingers[0].tip().distance_to(tip) < 10.0 + blur
  for point in fingers[0].bones.flat_map(bone => bone.ink) {
    expect lines.distance_to_segment(point, root, tip) < width / 4.0 + 2.0 + blur
  }
}

// Whether the bones run from one end of this line to the other, and stay near it.
fn runs_along(finger: Finger, middle: [Point], within: F64) -> Bool {
  finger.root().distance_to(middle[0]) < within
    and finger.tip().distance_to(lines.end(middle)) < within
    and finger.bones.all(bone => bone.ink.all(at => lines.distance_to_line(at, middle) < within))
}

test "a hooked outline is a finger up its middle, and so is one that slants under a wide palm" {
  hook = line([
    (475.0, 270.0), (455.0, 270.0), (455.0, 330.0), (365.0, 330.0), (365.0, 235.0), (345.0, 235.0),
    (345.0, 350.0), (475.0, 350.0), (475.0, 270.0),
  ])
  slant = line([(340.0, 250.0), (355.0, 235.0), (235.0, 120.0), (220.0, 135.0), (340.0, 250.0)])
  wide_palm = oval(Point(360.0, 120.0), Point(340.0, 80.0), 0.0, 1.0)
  (palm, outline, middle) = if each(false, true) {
    (wide_palm, slant, line([(227.0, 127.0), (347.0, 242.0)]))
  } else {
    (high_blob(), hook, line([(355.0, 235.0), (355.0, 340.0), (465.0, 340.0), (465.0, 270.0)]))
  }

  drawn = run_round(outline.points(), F64(each(0..18)) / 18.0, each(0.0, 0.25, 0.5))
  finger = only_finger([palm, labelled(drawn, each(none, some(Label.finger)))])
  expect runs_along(finger, middle.points(), 10.0)
}

// What each stroke became, with its length if it's a finger, and whether it's filled in if not.
fn reading(strokes: [Stroke]) -> List<Text> {
  hand = hand_of(strokes)
  ["palm {hand.palm.stroke}, {lines.area(hand.palm.outline).round()} in area"]
    + hand.fingers.map(it => "finger {it.stroke}, {it.length().round()} long")
    + hand.decorations.map(it => "{it.stroke} {it.mount == :on_palm} {Figure(it.ink).is_loop()}")
}

test "a palm, an eye, an ear or a finger is read the same with an overshoot as without" (
  seed: u32,
) {
  var dice = random.new(seed)
  bean = line([(310.0, 110.0), (360.0, 140.0), (410.0, 110.0), (410.0, 200.0), (310.0, 200.0)])
  outlines = [
    lines.closed(bean.points()),
    ring(340.0, 170.0, 14.0).points(),
    ring(440.0, 160.0, 35.0).points(),
    oval(Point(235.0, 170.0), Point(150.0, 30.0), 0.0, 1.0).points(),
  ]
  zigzag = line(List.filled_by(9, i => {
    (if i == 0 { 360.0 } else { 290.0 + 140.0 * F64(i % 2) }, 200.0 + 30.0 * F64(i))
  }))

  var exact: List<Stroke> = [zigzag], overshot: List<Stroke> = [zigzag]
  for outline in outlines.first_items(each(1, 4)) {
    (start, label) =
      (dice.float(), if exact.size > 1 and dice.chance(0.3) { some(Label.finger) } else { none })
    exact.push(labelled(run_round(outline, start, 0.0), label))
    overshot.push(labelled(run_round(outline, start, min(0.6 * dice.float(), 0.5)), label))
  }

  expect reading(overshot) == reading(exact)
}

fn bones_of(palm: Stroke, drawn: Stroke) -> List<Point> {
  finger_line.of(palm_of(palm), Figure(drawn.points()), :finger) else panic("it isn't a finger")
}

test "a fat loop that's labelled Finger has its bones up its middle, wherever it was begun" {
  corners = line([(310.0, 213.0), (310.0, 330.0), (410.0, 330.0), (410.0, 213.0)]).points()
  var ink = each(corners, lines.begun_at(corners, each(0..4)))
  if each(false, true) { ink.reverse() }
  expect finger_line.guessed(palm_of(high_blob()), Figure(ink)) is none
  middle = bones_of(high_blob(), Stroke.through(ink))
  expect middle[0].distance_to(Point(360.0, 213.0)) < 3.0
  expect lines.end(middle).distance_to(Point(360.0, 330.0)) < 3.0
  expect middle.all(point => (point.x - 360.0).abs() < 3.0)
}

test "a circle that's labelled Finger has its bones across its middle" (seed: u32) {
  var dice = random.new(seed)
  (out, radius) = (Point.at_angle(tau * dice.float()), 25.0 + 30.0 * dice.float())
  center = Point(360.0, 200.0) + out * (50.0 + 30.0 * dice.float() + radius)
  middle = bones_of(blob(), ring(center.x, center.y, radius))
  expect middle[0].distance_to(center - out * radius) < 6.0
  expect lines.end(middle).distance_to(center + out * radius) < 6.0
}

test "a loop that's labelled Finger has its root at the palm, even if it lies across it" {
  brim = line([(240.0, 135.0), (360.0, 130.0), (520.0, 135.0), (360.0, 140.0), (240.0, 135.0)])
  middle = bones_of(blob(), brim)
  expect palm_of(blob()).is_near(middle[0]) and lines.end(middle).x > 510.0
}

test "a loop with a lobe on each side of the palm is a finger as far as the end of one" {
  bow = line([(360.0, 200.0), (200.0, 200.0), (520.0, 200.0), (360.0, 200.0)])
  expect (lines.end(bones_of(blob(), bow)).x - 360.0).abs() > 150.0
}

test "the board shows an overshot Finger as one, and its mark isn't red" with test_tabs {
  drawn = oval(Point(360.0, 307.0), Point(30.0, 150.0), 0.25, 1.2)
  tab = return_to([high_blob(), labelled(drawn, :finger)])
  expect tally(tab) == "2 strokes: 1 palm, 1 finger, 0 decorations" and crawl(tab) == "Heave."
  expect marks(tab) == "F" and tab.count(css(".mark.refused")) == 0
}

fn expect_the_overshoot_on_the_board(tab: BrowserTab) {
  expect tally(tab) == "2 strokes: 1 palm, 1 finger, 0 decorations"
  expect on_the_board(tab) == [high_blob(), overshot_outline()]
  expect inks(tab, ".sheet .finger", ".as-drawn") == [overshot_outline().points()]
}

test "an overshoot is still ink, which is shown, crossed by a snip and saved" with test_tabs {
  set_time_limit(120s)
  expect overshot_outline().dots.size == 7
  tab = board_with([high_blob(), overshot_outline()])
  expect_the_overshoot_on_the_board(tab)
  snip(tab, (330.0, 275.0), (390.0, 275.0))
  expect coach(tab) == "Too many lines! Snip one finger at a time."
  expect_the_overshoot_on_the_board(tab)

  tab.click("Send to work")
  tab.reload()
  tab.click("Remix Sprocket")
  expect_the_overshoot_on_the_board(tab)
}

test "an eye that's drawn one and a half times round has one pupil, and no lens" with test_tabs {
  set_time_limit(120s)
  tab = board_with(strutter() + [Stroke.through(arc(Point(340.0, 170.0), 15.0, 0.0, 1.5))])
  expect tally(tab) == "4 strokes: 1 palm, 2 fingers, 1 decoration"
  expect [".eye", ".pupil", ".lens"].map(part => tab.count(css(".treadmill {part}"))) == [1, 1, 0]
}
