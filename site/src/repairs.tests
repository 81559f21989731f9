// Repairs, as a child makes them on the page.
import json
import test_tabs { BrowserTab, css, open_blank_tab }
import ./geometry { Point }
import ./scribbles { hand_of, high_blob, line, traced_hand }
import ./sketch { Stroke }
import ./visitor { center_of, coach, crawl, draw, numbers, return_to, sheet, snip, tally, tap_with }

with test_tabs

fn board_with(strokes: [Stroke]) -> BrowserTab {
  tab = return_to([])
  tab.click("Pause")
  draw(tab, strokes)
  tab
}

fn on_the_board(tab: BrowserTab) -> List<Stroke> {
  json.decode<List<Stroke>>(tab.stored(:tab, "board") else panic("no board is saved"))
}

fn finger_lengths(tab: BrowserTab) -> List<F64> {
  hand_of(on_the_board(tab)).fingers.map(finger => finger.length())
}

fn free_the_fingers(tab: BrowserTab) {
  for (from, to) in [(405.0, 460.0), (330.0, 390.0), (260.0, 315.0)] {
    snip(tab, (from, 215.0), (to, 215.0))
  }
}

test "a traced hand's fingers are snipped free one at a time, and each snip is one step" {
  set_time_limit(120s)
  traced = traced_hand(is_begun_at_tip: each(false, true))
  tab = board_with([traced])
  expect crawl(tab) == "Skate."
  snip(tab, (260.0, 215.0), (460.0, 215.0))
  expect coach(tab) == "Too many lines! Snip one finger at a time."
  expect on_the_board(tab) == [traced]

  free_the_fingers(tab)
  expect tally(tab) == "4 strokes: 1 palm, 3 fingers, 0 decorations" and crawl(tab) == "Ripple."
  expect on_the_board(tab).filter_map(stroke => stroke.label) == [:finger, :finger, :finger]
  expect coach(tab) == "Drag across a line or a finger to cut it."
  snipped = on_the_board(tab)
  for _ in 0..3 { tab.click("Undo") }
  expect on_the_board(tab) == [traced]
  tab.click("Undo")
  expect tally(tab) == "Nothing drawn yet." and tab.attribute("Pen", "aria-pressed") == "true"
  for _ in 0..4 { tab.click("Redo") }
  expect on_the_board(tab) == snipped
}

test "a box of four lines is taped into a palm, and a tap that misses makes no step" {
  set_time_limit(120s)
  corners = [(290.0, 120.0), (430.0, 120.0), (430.0, 232.0), (290.0, 232.0)]
  sides = List.filled_by(4, i => line([corners[i], corners[(i + 1) % 4]]))
  legs = [(330.0, 290.0), (360.0, 360.0), (390.0, 430.0)].map(((root, tip)) => line([
    (root, 232.0),
    (tip, 370.0),
  ]))
  tab = board_with(sides + legs)
  for corner in corners[1..] { tap_with(tab, "Tape", corner) }
  expect tally(tab) == "4 strokes: 1 palm, 3 fingers, 0 decorations" and crawl(tab) == "Ripple."
  expect hand_of(on_the_board(tab)).palm.ink == line(corners.list() + [corners[0]]).points()

  tap_with(tab, "Tape", corners[0])
  expect coach(tab) == "Missed! Tap where two different lines end."
  expect on_the_board(tab).size == 4
  tab.click("Undo")
  expect on_the_board(tab).size == 5
  expect coach(tab) == "Tap where two lines' ends meet to join them."
}

test "legs that were drawn in two strokes are taped at the knee" {
  set_time_limit(120s)
  tab = board_with([
    high_blob(),
    line([(310.0, 215.0), (230.0, 260.0)]),
    line([(220.0, 390.0), (228.0, 275.0)]),
    line([(410.0, 215.0), (490.0, 260.0)]),
    line([(490.0, 260.0), (500.0, 390.0)]),
  ])
  tap_with(tab, "Tape", (230.0, 300.0))
  expect crawl(tab) == "Scuttle." and tab.count(css(".treadmill .trailer")) == 2
  tap_with(tab, "Tape", (230.0, 268.0))
  tap_with(tab, "Tape", (490.0, 260.0))
  expect tally(tab) == "3 strokes: 1 palm, 2 fingers, 0 decorations" and crawl(tab) == "Strut."
  expect finger_lengths(tab).all(length => length.is_near(222.0, 2.0))
  expect center_of(tab, ".sheet .tint-0 .knuckle").distance_to(Point(230.0, 260.0)) < 5.0
  expect center_of(tab, ".sheet .tint-1 .knuckle").distance_to(Point(490.0, 260.0)) < 5.0
}

test "a snip is shown and made straight from press to release, even off the board" {
  tab = board_with([line([(700.0, 0.0), (700.0, 400.0)])])
  tab.click("Snip")
  tab.point_at(sheet(), 600.0, 100.0)
  tab.pointer_down()
  tab.point_at(sheet(), 620.0, 400.0)
  tab.point_at(sheet(), 800.0, 300.0)
  expect numbers(tab, ".blade", "d")[2..] == [600.0, 100.0, 800.0, 300.0]
  tab.pointer_up()
  expect on_the_board(tab)
    == [line([(700.0, 0.0), (700.0, 200.0)]), line([(700.0, 200.0), (700.0, 400.0)])]
  expect tab.count(css(".blade")) == 0
}

test "a snip that misses or is interrupted makes no step" {
  tab = open_blank_tab()
  tab.add_touch_screen()
  tab.visit("/")
  draw(tab, [high_blob()])
  snip(tab, (10.0, 10.0), (200.0, 10.0))
  expect coach(tab) == "Missed! Drag right across a line to cut it."
  tab.finger_down(sheet(), 360.0, 180.0)
  tab.finger_move(sheet(), 600.0, 250.0)
  tab.cancel_touch()
  expect on_the_board(tab) == [high_blob()] and tab.count(css(".blade")) == 0
  tab.click("Undo")
  expect tally(tab) == "Nothing drawn yet."
}

const repair_tools: List<Text> = ["Snip", "Tape"]

test "the tools are off on a blank board, and each says what it does" {
  tab = board_with([])
  expect repair_tools.all(tool => tab.is_disabled(tool))
  var said: List<Text> = [coach(tab)]
  draw(tab, [high_blob()])
  for tool in ["Eraser"] + repair_tools {
    tab.click(tool)
    said.push(coach(tab))
  }

  expect Set.of(said).size == repair_tools.size + 2
}
