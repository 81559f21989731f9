import json
import test_tabs { BrowserTab, css, role }
import ./scribbles { blob, high_blob, labelled, leg, line, ring, strutter, traced_hand }
import ./visitor {
  board_with, center_of, coach, copied_code, crawl, draw, finger_lengths, free_the_fingers, label,
  marks, numbers, objections, on_the_board, open_as_friend, return_to, snip, tally, tap_with,
}

test "a tap has to be within 14 of the ink, and the inside of a loop isn't ink" {
  strokes = [blob(), line([(100.0, 0.0), (100.0, 400.0)])]
  expect stroke_at(strokes, each(Point(114.0, 200.0), Point(100.0, 414.0))) == 1
  expect stroke_at(strokes, each(Point(115.0, 200.0), Point(360.0, 200.0))) is none
  expect stroke_at([], Point(0.0, 0.0)) is none
}

test "a tap takes the nearest stroke, or the latest in a tie" {
  strokes = [leg(330.0, 100.0), leg(340.0, 100.0)]
  expect [334.0, 335.0, 336.0].map(x => stroke_at(strokes, Point(x, 300.0))) == [0, 1, 1]
}

test "rounding doesn't break a tie where two lines cross" (a: (u8, u8), b: (u8, u8)) {
  tap = Point(255.0, 130.0)
  strokes = [a, b].map(((x, y)) => {
    way = Point(F64(x % 37) + 3.0, F64(y % 29))
    Stroke.through([tap - way * 3.0, tap + way * 7.0])
  })

  expect stroke_at(strokes, tap) == 1
}

test "only a new palm takes another stroke's label away" {
  strokes = [labelled(blob(), :palm), labelled(leg(330.0, 99.0), :finger), leg(390.0, 99.0)]
  expect relabelled(strokes, 2, :palm).map(it => it.label) == [none, :finger, :palm]
  expect relabelled(strokes, 2, :finger).map(it => it.label) == [:palm, :finger, :finger]
  expect relabelled(strokes, 1, none).map(it => it.label) == [:palm, none, none]
  expect relabelled(strokes, 0, :palm) == strokes
}

test "a line through the palm can't be labelled into a finger, but can be snipped into two"
    with test_tabs {
  set_time_limit(120s)
  tab = board_with([high_blob(), line([(200.0, 300.0), (360.0, 200.0), (520.0, 300.0)])])
  expect crawl(tab) == "Skate." and tab.has_text(css(".verdict"), "Snip, Tape, Label or Move")
  label(tab, (200.0, 300.0), "Finger")
  expect tally(tab) == "2 strokes: 1 palm, 0 fingers, 1 decoration" and marks(tab) == "F"
  expect objections(tab) == "Not a finger: it doesn't start at the palm."
  expect tab.count(css(".mark.refused")) == 1

  snip(tab, (360.0, 170.0), (360.0, 225.0))
  expect tally(tab) == "3 strokes: 1 palm, 2 fingers, 0 decorations" and crawl(tab) == "Strut."
  expect marks(tab) == "" and objections(tab) == ""
  expect finger_lengths(tab).all(length => length.is_near(189.0, 1.0))
}

test "a Finger inside the palm says why it isn't one, and is one once it sticks out"
    with test_tabs {
  set_time_limit(120s)
  tab = board_with([high_blob(), line([(360.0, 150.0), (360.0, 220.0)])])
  label(tab, (360.0, 180.0), "Finger")
  expect objections(tab) == "Not a finger: it doesn't stick out enough."
  tab.click("Pen")
  draw(tab, [ring(360.0, 120.0, 30.0)])
  label(tab, (360.0, 90.0), "Palm")
  expect tally(tab) == "3 strokes: 1 palm, 1 finger, 1 decoration" and marks(tab) == "FP"
  expect objections(tab) == "" and tab.count(css(".mark.refused")) == 0
}

const hair_tips: List<(F64, F64)> = [(280.0, 10.0), (335.0, 0.0), (385.0, 0.0), (440.0, 10.0)]

fn hairs() -> List<Stroke> {
  roots = [(330.0, 128.0), (350.0, 121.0), (370.0, 121.0), (390.0, 128.0)]
  List.filled_by(4, i => line([roots[i], hair_tips[i]]))
}

fn hairy_hand() -> List<Stroke> { strutter() + hairs() }

fn label_the_hair(tab: BrowserTab) {
  for (x, y) in hair_tips { label(tab, (x, y + 5.0), "Decoration") }
}

fn expect_to_strut_with_hair(tab: BrowserTab) {
  expect tally(tab) == "7 strokes: 1 palm, 2 fingers, 4 decorations" and crawl(tab) == "Strut."
  expect marks(tab) == "DDDD" and tab.count(css(".treadmill .body .ornament")) == 4

  // This is the cosine of the body's turn.
  expect numbers(tab, ".treadmill .body", "transform")[0] > 0.9
}

test "hair that's labelled Decoration stays so through a reload, the crew, a remix and a link"
    with test_tabs {
  set_time_limit(120s)
  tab = return_to(hairy_hand())
  tab.click("Pause")
  expect crawl(tab) == "Ripple." and numbers(tab, ".treadmill .body", "transform")[0] < -0.9
  label_the_hair(tab)
  expect_to_strut_with_hair(tab)
  tab.reload()
  expect_to_strut_with_hair(tab)

  tab.click("Send to work")
  tab.click("Retire Sprocket")
  tab.click("Bring back")
  expect tab.texts(css(".member p")) == ["Strut · 2 fingers"]
  expect tab.count(css(".member .body .ornament")) == 4
  tab.click("Remix Sprocket")
  expect_to_strut_with_hair(tab)

  tab.click("Copy a link to Sprocket")
  theirs = open_as_friend(copied_code(tab))
  expect_to_strut_with_hair(theirs)
  tap_with(theirs, "Eraser", (305.0, 350.0))
  expect on_the_board(theirs).filter(stroke => stroke.label is not none)
    == hairs().map(hair => labelled(hair, :decoration))
  expect crawl(theirs) == "Heave." and marks(theirs) == "DDDD"
}

test "the label Palm moves from stroke to stroke, and a hand always has a palm" with test_tabs {
  set_time_limit(120s)
  tab = board_with([
    ring(150.0, 120.0, 90.0),
    ring(450.0, 200.0, 40.0),
    line([(450.0, 240.0), (450.0, 380.0)]),
  ])
  big = (60.0, 120.0)
  small = (490.0, 200.0)
  stick = (450.0, 350.0)
  expect crawl(tab) == "Skate."
  label(tab, small, "Palm")
  expect crawl(tab) == "Heave." and tab.count(css(".treadmill .trailer")) == 1
  label(tab, big, "Palm")
  expect crawl(tab) == "Skate." and on_the_board(tab).map(it => it.label) == [:palm, none, none]
  label(tab, big, "Guess")
  expect marks(tab) == ""
  label(tab, big, "Decoration")
  expect crawl(tab) == "Heave." and objections(tab) == ""
  label(tab, small, "Decoration")
  label(tab, stick, "Decoration")
  expect tally(tab) == "3 strokes: 1 palm, 0 fingers, 2 decorations" and marks(tab) == "DDD"
  expect objections(tab) == "Label overruled: every hand needs a palm."
}

fn fat_loop() -> Stroke {
  line([(310.0, 213.0), (310.0, 330.0), (410.0, 330.0), (410.0, 213.0)])
}

test "a fat loop is a finger for as long as it's labelled so" with test_tabs {
  set_time_limit(120s)
  tab = board_with([high_blob(), fat_loop()])
  expect tally(tab) == "2 strokes: 1 palm, 0 fingers, 1 decoration"
  label(tab, (360.0, 330.0), "Finger")
  expect crawl(tab) == "Heave." and finger_lengths(tab)[0].is_near(117.0, 1.0)
  expect center_of(tab, ".sheet .tip").distance_to(Point(360.0, 330.0)) < 5.0
  label(tab, (360.0, 330.0), "Guess")
  expect crawl(tab) == "Skate."
}

test "a label is one step, and a miss, the same label or no choice is none" with test_tabs {
  set_time_limit(120s)
  tab = return_to([high_blob(), fat_loop()])
  label(tab, (360.0, 330.0), "Finger")
  tap_with(tab, "Label", (360.0, 345.0))
  expect coach(tab) == "Missed! Tap right on a line to label it."
  label(tab, (360.0, 344.0), "Finger")
  tap_with(tab, "Label", (360.0, 330.0))
  expect tab.is_checked(role(:menuitemradio, "Finger")) and tab.count(css(".chosen")) == 1
  tab.press("escape")
  expect tab.count(role(:menu)) == 0 and marks(tab) == "F"
  tab.click("Undo")
  expect marks(tab) == "" and tab.is_disabled("Undo")
  tab.click("Redo")
  expect marks(tab) == "F"
}

test "an undo puts the choices away, so that no other stroke gets the label" with test_tabs {
  set_time_limit(120s)
  tab = return_to([high_blob(), fat_loop()])
  snip(tab, (360.0, 180.0), (360.0, 50.0))
  tap_with(tab, "Label", (360.0, 330.0))
  expect tab.count(role(:menu)) == 1
  tab.press("ctrl+z")
  expect tab.count(role(:menu)) == 0 and on_the_board(tab) == [high_blob(), fat_loop()]
}

test "repaired hands keep their labels when the saved crew is cut short" with test_tabs {
  set_time_limit(120s)
  tab = board_with([traced_hand()])
  free_the_fingers(tab)
  first = json.encode(on_the_board(tab))
  tab.click("Send to work")
  draw(tab, hairy_hand())
  label_the_hair(tab)
  tab.click("Send to work")
  draw(tab, [high_blob(), fat_loop()])
  label(tab, (360.0, 330.0), "Finger")
  tab.click("Send to work")

  saved = tab.stored(:local, "crew") else ""
  tab.store(:local, "crew", saved.cut_text(first).0 + first.first_bytes(first.size / 2))
  tab.reload()
  expect tab.texts(css(".member p")) == ["Heave · 1 finger", "Strut · 2 fingers"]
  expect tab.is_visible("1 saved hand couldn't be read.")
  tab.click("Remix Knuckles")
  expect marks(tab) == "F"
  tab.click("Remix Wiggles")
  expect marks(tab) == "DDDD"
}
