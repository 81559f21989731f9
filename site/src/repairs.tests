// Repairs, as a child makes them on the page.
import json
import test_tabs { BrowserTab, css, role }
import ./geometry { Point }
import ./scribbles { hand_of, high_blob, labelled, line, ring, strutter, traced_hand }
import ./sketch { Stroke }
import ./visitor { board_with, center_of, coach, copied_code, crawl, draw, label, marks, numbers, objections, on_the_board, open_as_friend, open_touch_screen, return_to, sheet, snip, tally, tap_with }

with test_tabs

fn finger_lengths(tab: BrowserTab) -> List<F64> {
  hand_of(on_the_board(tab)).fingers.map(finger => finger.length())
}

fn free_the_fingers(tab: BrowserTab) {
  for (from, to) in [(405.0, 460.0), (330.0, 390.0), (260.0, 315.0)] {
    snip(tab, (from, 215.0), (to, 215.0))
  }
}

test "a traced hand's fingers are snipped free one at a time, and each snip is one step" {
  set_time_limit(120s)
  traced = traced_hand(is_begun_at_tip: each(false, true))
  tab = board_with([traced])
  expect crawl(tab) == "Skate."
  snip(tab, (260.0, 215.0), (460.0, 215.0))
  expect coach(tab) == "Too many lines! Snip one finger at a time."
  expect on_the_board(tab) == [traced]

  free_the_fingers(tab)
  expect tally(tab) == "4 strokes: 1 palm, 3 fingers, 0 decorations" and crawl(tab) == "Ripple."
  expect on_the_board(tab).filter_map(stroke => stroke.label) == [:finger, :finger, :finger]
  expect marks(tab) == "FFF"
  expect coach(tab) == "Drag across a line or a finger to cut it."
  snipped = on_the_board(tab)
  for _ in 0..3 { tab.click("Undo") }
  expect on_the_board(tab) == [traced]
  tab.click("Undo")
  expect tally(tab) == "Nothing drawn yet." and tab.attribute("Pen", "aria-pressed") == "true"
  for _ in 0..4 { tab.click("Redo") }
  expect on_the_board(tab) == snipped
}

test "a box of four lines is taped into a palm, and a tap that misses makes no step" {
  set_time_limit(120s)
  corners = [(290.0, 120.0), (430.0, 120.0), (430.0, 232.0), (290.0, 232.0)]
  sides = List.filled_by(4, i => line([corners[i], corners[(i + 1) % 4]]))
  legs = [(330.0, 290.0), (360.0, 360.0), (390.0, 430.0)].map(((root, tip)) => line([
    (root, 232.0),
    (tip, 370.0),
  ]))
  tab = board_with(sides + legs)
  for corner in corners[1..] { tap_with(tab, "Tape", corner) }
  expect tally(tab) == "4 strokes: 1 palm, 3 fingers, 0 decorations" and crawl(tab) == "Ripple."
  expect hand_of(on_the_board(tab)).palm.ink == line(corners.list() + [corners[0]]).points()

  tap_with(tab, "Tape", corners[0])
  expect coach(tab) == "Missed! Tap where two different lines end."
  expect on_the_board(tab).size == 4
  tab.click("Undo")
  expect on_the_board(tab).size == 5
  expect coach(tab) == "Tap where two lines' ends meet to join them."
}

test "legs that were drawn in two strokes are taped at the knee" {
  set_time_limit(120s)
  tab = board_with([
    high_blob(),
    line([(310.0, 215.0), (230.0, 260.0)]),
    line([(220.0, 390.0), (228.0, 275.0)]),
    line([(410.0, 215.0), (490.0, 260.0)]),
    line([(490.0, 260.0), (500.0, 390.0)]),
  ])
  tap_with(tab, "Tape", (230.0, 300.0))
  expect crawl(tab) == "Scuttle." and tab.count(css(".treadmill .trailer")) == 2
  tap_with(tab, "Tape", (230.0, 268.0))
  tap_with(tab, "Tape", (490.0, 260.0))
  expect tally(tab) == "3 strokes: 1 palm, 2 fingers, 0 decorations" and crawl(tab) == "Strut."
  expect finger_lengths(tab).all(length => length.is_near(222.0, 2.0))
  expect center_of(tab, ".sheet .tint-0 .knuckle").distance_to(Point(230.0, 260.0)) < 5.0
  expect center_of(tab, ".sheet .tint-1 .knuckle").distance_to(Point(490.0, 260.0)) < 5.0
}

test "a snip is shown and made straight from press to release, even off the board" {
  tab = board_with([line([(700.0, 0.0), (700.0, 400.0)])])
  tab.click("Snip")
  tab.point_at(sheet(), 600.0, 100.0)
  tab.pointer_down()
  tab.point_at(sheet(), 620.0, 400.0)
  tab.point_at(sheet(), 800.0, 300.0)
  expect numbers(tab, ".blade", "d")[2..] == [600.0, 100.0, 800.0, 300.0]
  tab.pointer_up()
  expect on_the_board(tab)
    == [line([(700.0, 0.0), (700.0, 200.0)]), line([(700.0, 200.0), (700.0, 400.0)])]
  expect tab.count(css(".blade")) == 0
}

test "a snip that misses or is interrupted makes no step" {
  tab = open_touch_screen()
  draw(tab, [high_blob()])
  snip(tab, (10.0, 10.0), (200.0, 10.0))
  expect coach(tab) == "Missed! Drag right across a line to cut it."
  tab.finger_down(sheet(), 360.0, 180.0)
  tab.finger_move(sheet(), 600.0, 250.0)
  tab.cancel_touch()
  expect on_the_board(tab) == [high_blob()] and tab.count(css(".blade")) == 0
  tab.click("Undo")
  expect tally(tab) == "Nothing drawn yet."
}

test "the tools are off on a blank board, and each says what it does" {
  tab = board_with([])
  expect repair_tools.all(tool => tab.is_disabled(tool))
  var said: List<Text> = [coach(tab)]
  draw(tab, [high_blob()])
  for tool in ["Eraser"] + repair_tools {
    tab.click(tool)
    said.push(coach(tab))
  }

  expect Set.of(said).size == repair_tools.size + 2
}

test "a line through the palm can't be labelled into a finger, but can be snipped into two" {
  set_time_limit(120s)
  tab = board_with([high_blob(), line([(200.0, 300.0), (360.0, 200.0), (520.0, 300.0)])])
  expect crawl(tab) == "Skate." and tab.has_text(css(".verdict"), "Snip, Tape, Label or Move")
  label(tab, (200.0, 300.0), "Finger")
  expect tally(tab) == "2 strokes: 1 palm, 0 fingers, 1 decoration" and marks(tab) == "F"
  expect objections(tab) == "Not a finger: it doesn't start at the palm."
  expect tab.count(css(".mark.refused")) == 1

  snip(tab, (360.0, 170.0), (360.0, 225.0))
  expect tally(tab) == "3 strokes: 1 palm, 2 fingers, 0 decorations" and crawl(tab) == "Strut."
  expect marks(tab) == "" and objections(tab) == ""
  expect finger_lengths(tab).all(length => length.is_near(189.0, 1.0))
}

test "a Finger inside the palm says why it isn't one, and is one once it sticks out" {
  set_time_limit(120s)
  tab = board_with([high_blob(), line([(360.0, 150.0), (360.0, 220.0)])])
  label(tab, (360.0, 180.0), "Finger")
  expect objections(tab) == "Not a finger: it doesn't stick out enough."
  tab.click("Pen")
  draw(tab, [ring(360.0, 120.0, 30.0)])
  label(tab, (360.0, 90.0), "Palm")
  expect tally(tab) == "3 strokes: 1 palm, 1 finger, 1 decoration" and marks(tab) == "FP"
  expect objections(tab) == "" and tab.count(css(".mark.refused")) == 0
}

const hair_tips: List<(F64, F64)> = [(280.0, 10.0), (335.0, 0.0), (385.0, 0.0), (440.0, 10.0)]

fn hairs() -> List<Stroke> {
  roots = [(330.0, 128.0), (350.0, 121.0), (370.0, 121.0), (390.0, 128.0)]
  List.filled_by(4, i => line([roots[i], hair_tips[i]]))
}

fn hairy_hand() -> List<Stroke> { strutter() + hairs() }

fn label_the_hair(tab: BrowserTab) {
  for (x, y) in hair_tips { label(tab, (x, y + 5.0), "Decoration") }
}

fn expect_to_strut_with_hair(tab: BrowserTab) {
  expect tally(tab) == "7 strokes: 1 palm, 2 fingers, 4 decorations" and crawl(tab) == "Strut."
  expect marks(tab) == "DDDD" and tab.count(css(".treadmill .body .ornament")) == 4

  // This is the cosine of the body's turn.
  expect numbers(tab, ".treadmill .body", "transform")[0] > 0.9
}

test "hair that's labelled Decoration stays so through a reload, the crew, a remix and a link" {
  set_time_limit(120s)
  tab = return_to(hairy_hand())
  tab.click("Pause")
  expect crawl(tab) == "Ripple." and numbers(tab, ".treadmill .body", "transform")[0] < -0.9
  label_the_hair(tab)
  expect_to_strut_with_hair(tab)
  tab.reload()
  expect_to_strut_with_hair(tab)

  tab.click("Send to work")
  tab.click("Retire Sprocket")
  tab.click("Bring back")
  expect tab.texts(css(".member p")) == ["Strut · 2 fingers"]
  expect tab.count(css(".member .body .ornament")) == 4
  tab.click("Remix Sprocket")
  expect_to_strut_with_hair(tab)

  tab.click("Copy a link to Sprocket")
  theirs = open_as_friend(copied_code(tab))
  expect_to_strut_with_hair(theirs)
  tap_with(theirs, "Eraser", (305.0, 350.0))
  expect on_the_board(theirs).filter(stroke => stroke.label is not none)
    == hairs().map(hair => labelled(hair, :decoration))
  expect crawl(theirs) == "Heave." and marks(theirs) == "DDDD"
}

test "the label Palm moves from stroke to stroke, and a hand always has a palm" {
  set_time_limit(120s)
  tab = board_with([
    ring(150.0, 120.0, 90.0),
    ring(450.0, 200.0, 40.0),
    line([(450.0, 240.0), (450.0, 380.0)]),
  ])
  big = (60.0, 120.0)
  small = (490.0, 200.0)
  stick = (450.0, 350.0)
  expect crawl(tab) == "Skate."
  label(tab, small, "Palm")
  expect crawl(tab) == "Heave." and tab.count(css(".treadmill .trailer")) == 1
  label(tab, big, "Palm")
  expect crawl(tab) == "Skate." and on_the_board(tab).map(it => it.label) == [:palm, none, none]
  label(tab, big, "Guess")
  expect marks(tab) == ""
  label(tab, big, "Decoration")
  expect crawl(tab) == "Heave." and objections(tab) == ""
  label(tab, small, "Decoration")
  label(tab, stick, "Decoration")
  expect tally(tab) == "3 strokes: 1 palm, 0 fingers, 2 decorations" and marks(tab) == "DDD"
  expect objections(tab) == "Label overruled: every hand needs a palm."
}

fn fat_loop() -> Stroke {
  line([(310.0, 213.0), (310.0, 330.0), (410.0, 330.0), (410.0, 213.0)])
}

test "a fat loop is a finger for as long as it's labelled so" {
  set_time_limit(120s)
  tab = board_with([high_blob(), fat_loop()])
  expect tally(tab) == "2 strokes: 1 palm, 0 fingers, 1 decoration"
  label(tab, (360.0, 330.0), "Finger")
  expect crawl(tab) == "Heave." and finger_lengths(tab)[0].is_near(117.0, 1.0)
  expect center_of(tab, ".sheet .tip").distance_to(Point(360.0, 330.0)) < 5.0
  label(tab, (360.0, 330.0), "Guess")
  expect crawl(tab) == "Skate."
}

test "a label is one step, and a miss, the same label or no choice is none" {
  set_time_limit(120s)
  tab = return_to([high_blob(), fat_loop()])
  label(tab, (360.0, 330.0), "Finger")
  tap_with(tab, "Label", (360.0, 345.0))
  expect coach(tab) == "Missed! Tap right on a line to label it."
  label(tab, (360.0, 344.0), "Finger")
  tap_with(tab, "Label", (360.0, 330.0))
  expect tab.is_checked(role(:menuitemradio, "Finger")) and tab.count(css(".chosen")) == 1
  tab.press("escape")
  expect tab.count(role(:menu)) == 0 and marks(tab) == "F"
  tab.click("Undo")
  expect marks(tab) == "" and tab.is_disabled("Undo")
  tab.click("Redo")
  expect marks(tab) == "F"
}

test "an undo puts the choices away, so that no other stroke gets the label" {
  set_time_limit(120s)
  tab = return_to([high_blob(), fat_loop()])
  snip(tab, (360.0, 180.0), (360.0, 50.0))
  tap_with(tab, "Label", (360.0, 330.0))
  expect tab.count(role(:menu)) == 1
  tab.press("ctrl+z")
  expect tab.count(role(:menu)) == 0 and on_the_board(tab) == [high_blob(), fat_loop()]
}

test "repaired hands keep their labels when the saved crew is cut short" {
  set_time_limit(120s)
  tab = board_with([traced_hand()])
  free_the_fingers(tab)
  first = json.encode(on_the_board(tab))
  tab.click("Send to work")
  draw(tab, hairy_hand())
  label_the_hair(tab)
  tab.click("Send to work")
  draw(tab, [high_blob(), fat_loop()])
  label(tab, (360.0, 330.0), "Finger")
  tab.click("Send to work")

  saved = tab.stored(:local, "crew") else ""
  tab.store(:local, "crew", saved.cut_text(first).0 + first.first_bytes(first.size / 2))
  tab.reload()
  expect tab.texts(css(".member p")) == ["Heave · 1 finger", "Strut · 2 fingers"]
  expect tab.is_visible("1 saved hand couldn't be read.")
  tab.click("Remix Knuckles")
  expect marks(tab) == "F"
  tab.click("Remix Wiggles")
  expect marks(tab) == "DDDD"
}
