import test_tabs { css, open_tab }
import ./scribbles { blob, high_blob, leg, line, ring }
import ./visitor {
  board_with, center_of, coach, crawl, draw, on_the_board, open_touch_screen, repair_tools,
  return_to, sheet, tally, tap_with,
}

with test_tabs

test "each stroke is shown as one part, with a knuckle at its corner" {
  tab = open_tab("/")
  expect tab.is_visible("1. Draw a blob")
  draw(tab, [
    line([(420.0, 200.0), (510.0, 200.0), (510.0, 320.0)]),
    blob(),
    ring(100.0, 100.0, 20.0),
  ])
  expect not tab.is_visible("1. Draw a blob")
  expect tally(tab) == "3 strokes: 1 palm, 1 finger, 1 decoration"
  for part in ["palm", "finger", "decoration", "string"] {
    expect tab.count(css(".sheet .{part}")) == 1
  }

  expect center_of(tab, ".sheet .knuckle") == Point(510.0, 200.0)
}

test "undo and redo go a stroke at a time, and can bring back a cleared board" {
  tab = open_tab("/")
  expect tab.is_disabled("Undo") and tab.is_disabled("Clear")
  draw(tab, [blob(), leg(330.0, 150.0)])
  tab.click("Clear")
  expect tally(tab) == "Nothing drawn yet."
  tab.click("Undo")
  tab.press("ctrl+z")
  expect tally(tab) == "1 stroke: 1 palm, 0 fingers, 0 decorations"
  tab.click("Redo")
  tab.reload()
  expect tally(tab) == "2 strokes: 1 palm, 1 finger, 0 decorations"
}

test "one quick swipe erases all that it crosses, and an empty board hands back the pen" {
  tab = open_tab("/")
  draw(tab, [blob(), leg(320.0, 150.0), leg(350.0, 150.0), leg(400.0, 150.0)])
  tab.click("Eraser")
  draw(tab, [line([(250.0, 350.0), (375.0, 350.0)])])
  expect tally(tab) == "2 strokes: 1 palm, 1 finger, 0 decorations"
  expect center_of(tab, ".sheet .tip") == Point(400.0, 400.0)
  draw(tab, [line([(400.0, 400.0), (400.0, 100.0)]), blob()])
  expect tally(tab) == "1 stroke: 1 palm, 0 fingers, 0 decorations"
}

test "a tap of the eraser takes a line that's within 14 of it" {
  stick = line([(500.0, 100.0), (500.0, 300.0)])
  tab = board_with([high_blob(), stick])
  tap_with(tab, "Eraser", (515.0, 200.0))
  expect on_the_board(tab) == [high_blob(), stick]
  tap_with(tab, "Eraser", (514.0, 200.0))
  expect on_the_board(tab) == [high_blob()]
}

test "a second touch doesn't spoil a stroke, and one that's interrupted is kept" {
  tab = open_touch_screen()
  draw(tab, [blob()])
  tab.finger_down(sheet(), 420.0, 200.0)
  tab.finger_down(sheet(), 50.0, 50.0, finger: 2)
  tab.finger_move(sheet(), 90.0, 90.0, finger: 2)
  tab.finger_up(finger: 2)
  tab.finger_move(sheet(), 600.0, 200.0)
  tab.cancel_touch()
  expect tally(tab) == "2 strokes: 1 palm, 1 finger, 0 decorations"
  expect center_of(tab, ".sheet .knuckle") == Point(510.0, 200.0)
}

test "a stroke that leaves the board stops at its edge" {
  tab = open_tab("/")
  draw(tab, [blob()])
  tab.point_at(sheet(), 420.0, 200.0)
  tab.pointer_down()
  tab.point_at(sheet(), 800.0, 200.0)
  tab.pointer_up()
  expect center_of(tab, ".sheet .tip") == Point(720.0, 200.0)
}

test "the page scribbles a different hand each time, and undo brings back one's own" {
  tab = open_tab("/")
  draw(tab, [blob()])
  tab.click("Scribble one for me")
  first = tab.attribute(css(".sheet .palm"), "d")
  expect tab.count(css(".sheet .finger")) > 0
  tab.click("Scribble one for me")
  expect tab.attribute(css(".sheet .palm"), "d") != first
  tab.click("Undo")
  tab.click("Undo")
  expect tally(tab) == "1 stroke: 1 palm, 0 fingers, 0 decorations"
}

test "the page scribbles a hand for each of seven crawls in turn, and then starts again" {
  set_time_limit(120s)
  tab = open_tab("/")
  for style in ["Ripple", "Scuttle", "Bounce", "Limp", "Strut", "Claw", "Heave", "Ripple"] {
    tab.click("Scribble one for me")
    expect crawl(tab) == "{style}."
  }
}

test "redo, with nothing to redo, doesn't wipe out the stroke that's being drawn" {
  set_time_limit(120s)
  tab = return_to([blob()])
  tab.point_at(sheet(), 420.0, 200.0)
  tab.pointer_down()
  tab.point_at(sheet(), 600.0, 200.0)
  tab.press("ctrl+shift+z")
  tab.pointer_up()
  expect tally(tab) == "2 strokes: 1 palm, 1 finger, 0 decorations"
}

test "a stroke is kept whole, whatever is undone or redone while the pen is down" {
  set_time_limit(120s)
  tab = return_to([blob()])
  draw(tab, [line([(50.0, 50.0)])])
  tab.point_at(sheet(), 420.0, 200.0)
  tab.pointer_down()
  for x in [500.0, 600.0] {
    tab.press(each("ctrl+z", "ctrl+shift+z"))
    tab.point_at(sheet(), x, 200.0)
  }

  tab.pointer_up()
  expect tab.count(css(".sheet .finger")) == 1 and tab.count(css(".sheet .trail")) == 0
  expect center_of(tab, ".sheet .root") == Point(420.0, 200.0)
  expect center_of(tab, ".sheet .tip") == Point(600.0, 200.0)
}

test "the tools are off on a blank board, and each says what it does" {
  tab = board_with([])
  expect repair_tools.all(tool => tab.is_disabled(tool))
  var said: List<Text> = [coach(tab)]
  draw(tab, [high_blob()])
  for tool in ["Eraser"] + repair_tools {
    tab.click(tool)
    said.push(coach(tab))
  }

  expect Set.of(said).size == repair_tools.size + 2
}
