// No claim says what a view draws, so these read whole robots back from the page.
import test_tabs { BrowserTab, becomes_true, css, wait }
import ./finger { Finger }
import ./scribbles { blob, hand_of, high_blob, leg, line, ring, wild_strokes }
import ./sketch { Stroke }
import ./visitor { board_with, children, crawl, inks, numbers, placed, return_to, transformed }
import ./worker { Design }

with test_tabs

// It has as many bones as a finger can, and no two are alike. They're 24, 27, 30, 33, 96 and 99
// long.
fn staircase() -> Stroke {
  line([
    (420.0, 200.0), (444.0, 200.0), (444.0, 227.0), (474.0, 227.0), (474.0, 260.0), (669.0, 260.0),
  ])
}

fn face() -> List<Stroke> {
  [ring(345.0, 190.0, 12.0), ring(385.0, 190.0, 9.0), line([(360.0, 225.0)])]
}

fn rings() -> List<Stroke> { [ring(330.0, 295.0, 6.0)] }
fn shoes() -> List<Stroke> { [ring(330.0, 400.0, 12.0), ring(330.0, 370.0, 8.0)] }

fn litter() -> List<Stroke> {
  [ring(80.0, 80.0, 20.0), line([(60.0, 200.0), (70.0, 400.0)]), line([(650.0, 40.0)])]
}

// It has several of every kind of part, so that a view can't get by with drawing the first.
fn busy_hand() -> List<Stroke> {
  litter() + [staircase(), blob(), leg(330.0, 150.0), leg(390.0, 36.0)] + face() + rings() + shoes()
}

fn open_at_work(strokes: [Stroke]) -> BrowserTab {
  return_to(strokes, crew: [Design { id: "a", name: "Busy", paint: :red, strokes: strokes.list() }])
}

// The ink of each of a finger's bones, where it's shown.
fn shown_bones(tab: BrowserTab, finger: Str) -> List<List<Point>> {
  children(tab, finger, "g")
    .flat_map(part => inks(tab, part, ".bone").map(ink => transformed(tab, part, ink)))
}

fn span(ink: [Point]) -> F64 { ink[0].distance_to(lines.end(ink)) }

fn ornaments(tab: BrowserTab, parts: [Text]) -> List<List<Point>> {
  parts.flat_map(part => inks(tab, part, ".ornament"))
}

fn points_of(strokes: [Stroke]) -> List<List<Point>> { strokes.map(stroke => stroke.points()) }

test "wherever a hand is shown, it has each stroke once, and each bone at its length" {
  set_time_limit(120s)
  tab = open_at_work(busy_hand())
  expect becomes_true(60s, () => tab.count(css(".on-bench, .marcher")) == 2)
  for place in [".treadmill", ".marcher", ".on-bench", ".member"] {
    (robot, body) = ("{place} .robot", "{place} .body")
    fingers = children(tab, robot, ".finger")
    expect inks(tab, body, ".ink") == points_of([blob()].list() + face())
    expect fingers.map(finger => shown_bones(tab, finger).map(ink => span(ink).round_to(2)))
      == [[24.0, 27.0, 30.0, 33.0, 96.0, 99.0], [75.0, 75.0], [18.0, 18.0]]
    expect children(tab, fingers[1], "g").map(part => inks(tab, part, ".ornament"))
      == [points_of(rings()), points_of(shoes())]
    expect ornaments(tab, children(tab, robot, ".trailer")) == points_of(litter())
    expect tab.count(css("{robot} .ink")) == 10 and tab.count(css("{robot} .bone")) == 10
  }
}

test "the board shows each stroke once, and each bone at its length" {
  tab = return_to(busy_hand())
  expect inks(tab, ".sheet", ".palm") == [blob().points()]
  expect inks(tab, ".sheet", ".decoration") == points_of(litter() + face() + rings() + shoes())
  expect children(tab, ".sheet", ".finger")
      .map(finger => inks(tab, finger, ".bone").map(ink => span(ink)))
    == [[24.0, 27.0, 30.0, 33.0, 96.0, 99.0], [75.0, 75.0], [18.0, 18.0]]
}

test "a bracket joins the palm to a finger that stops short of it" {
  tab = board_with([high_blob(), line([(360.0, 260.0), (360.0, 400.0)])])
  expect crawl(tab) == "Heave."
  expect inks(tab, ".treadmill .body", ".bracket") == [[Point(360.0, 260.0), Point(360.0, 240.0)]]
}

test "towed parts are shown on the floor, one behind another" {
  tab = return_to(busy_hand())
  wait(700ms)
  var edge = lines.bounds(transformed(tab, ".treadmill .body", blob().points())).left
  for part in children(tab, ".treadmill .robot", ".trailer") {
    box = lines.bounds(transformed(tab, part, inks(tab, part, ".ornament")[0]))
    expect edge - 100.0 < box.right < edge and box.bottom.abs() < 5.0
    edge = box.left
  }
}

// Attributes don't show what a style sheet hides or stretches, so this goes by the layout.
test "every part is in view on the treadmill, and one scale fits all the bones" {
  set_time_limit(120s)
  tab = return_to(busy_hand())
  wait(700ms)
  frame = tab.bounding_box(css(".treadmill"))
  boxes = tab.bounding_boxes(css(".treadmill .ink, .treadmill .bone"))
  expect boxes.size == 20
  for box in boxes {
    expect frame.x < box.x and box.x + box.width < frame.x + frame.width
    expect frame.y < box.y and box.y + box.height < frame.y + frame.height
  }

  joints = tab.bounding_boxes(css(".treadmill .tint-0 .rivet, .treadmill .tint-0 .pad"))
    .map(box => Point(box.x + box.width / 2.0, box.y + box.height / 2.0))
  scale = numbers(tab, ".camera", "transform")[2] * frame.width / 480.0
  expect List.filled_by(joints.size - 1, i => (span(joints[i..=i + 1]) / scale).round_to(1))
    == [24.0, 27.0, 30.0, 33.0, 96.0, 99.0]
}

// A path's numbers are rounded to a tenth, so two that should meet can be 0.15 apart.
fn expect_a_whole_finger(tab: BrowserTab, shown: Str, finger: Finger) {
  (parts, bones) = (children(tab, shown, "g"), shown_bones(tab, shown))
  expect bones.size == finger.bones.size
  var joint = transformed(tab, ".treadmill .body", [finger.root()])[0]
  for i, ink in bones {
    expect ink.size == finger.bones[i].ink.size
      and span(ink).is_near(finger.bones[i].length(), 0.15)
    expect inks(tab, parts[i], ".bone-edge") == inks(tab, parts[i], ".bone")
    expect ink[0].distance_to(joint) < 0.2
      and placed(tab, parts[i], ".rivet").distance_to(joint) < 0.2
    joint = lines.end(ink)
  }

  expect placed(tab, parts[parts.size - 1], ".pad").distance_to(joint) < 0.2
}

test "a wild hand is shown whole, with its bones joined from the palm to each tip" {
  set_time_limit(120s)
  seed = each(0..12)
  strokes = wild_strokes(seed)
  (tab, hand, robot) = (return_to(strokes), hand_of(strokes), ".treadmill .robot")
  wait(100ms * seed)

  fingers = children(tab, robot, ".finger")
  expect fingers.size == hand.fingers.size
  for i, finger in hand.fingers { expect_a_whole_finger(tab, fingers[i], finger) }

  carriers =
    children(tab, robot, ".trailer") + fingers.flat_map(finger => children(tab, finger, "g"))
  shown = inks(tab, "{robot} .body", ".ink")
    + ornaments(tab, carriers)
    + hand.fingers.map(finger => strokes[finger.stroke].points())
  expect shown.size == strokes.size and strokes.all(stroke => shown.has(stroke.points()))
}
