import test_tabs { BrowserTab, css }
import ./crawler { Crawler }
import ./scribbles {
  blob, crooked_strokes, hand_of, high_blob, labelled, left_leg, leg, line, ring, strutter,
  wild_strokes,
}
import ./visitor {
  board_with, center_of, coach, copied_code, crawl, draw, label, marks, middle, numbers, objections,
  on_the_board, open_as_friend, open_touch_screen, sheet, tally,
}

fn grip_at(strokes: [Stroke], x: F64, y: F64) -> Grip? {
  Grip.at(Point(x, y), strokes, hand_of(strokes).palm)
}

test "the palm is taken by its ink or its inside, and takes everything" {
  strokes = [leg(330.0, 100.0), blob()]
  expect grip_at(strokes, each(360.0, 420.0, 434.0), 200.0) == some(:everything)
  expect grip_at(strokes, 435.0, 200.0) is none
}

test "ink within 14 comes before the inside of the palm" {
  strokes = [blob(), line([(360.0, 190.0), (360.0, 210.0)])]
  expect grip_at(strokes, 374.0, 200.0) == some(:alone(1))
  expect grip_at(strokes, 375.0, 200.0) == some(:everything)
}

test "only the palm has an inside, and its label says which that is" {
  balloon = ring(150.0, 200.0, 40.0)
  expect grip_at([blob(), balloon], 150.0, 200.0) is none
  strokes = [blob(), labelled(balloon, :palm)]
  expect grip_at(strokes, 150.0, 200.0) == some(:everything)
  expect grip_at(strokes, 360.0, 200.0) is none
  expect grip_at(strokes, 420.0, 200.0) == some(:alone(0))
}

test "a stroke stops at an edge with its shape and its label, and slides along it" {
  strokes = [blob(), labelled(line([(100.0, 50.0), (130.0, 150.0)]), :finger)]
  (across, down, x, y) = each(
    (-101, 7, 0.0, 57.0),
    (591, -7, 690.0, 43.0),
    (7, -51, 107.0, 0.0),
    (-7, 301, 93.0, 350.0),
    (Int.max_value(), Int.min_value(), 690.0, 0.0),
  )
  expect Grip.alone(1).moved(strokes, Shift { across, down })
    == [blob(), labelled(line([(x, y), (x + 30.0, y + 100.0)]), :finger)]
}

test "the whole drawing stops when any part of it reaches an edge" {
  strokes = [blob(), leg(330.0, 100.0), ring(50.0, 200.0, 30.0)]
  expect Grip.everything.allowed(strokes, Shift { across: -200, down: 200 })
    == Shift { across: -20, down: 100 }
}

// What each stroke is read as, and how the hand crawls.
fn reading(strokes: [Stroke]) -> Text {
  plan = Crawler(hand_of(strokes))
  fingers = plan.hand.fingers.map(finger => "{finger.stroke}").join(",")
  towed = plan.hand.decorations_at(:towed).map(part => "{part.stroke}").join(",")
  "{plan.style.name}: palm {plan.hand.palm.stroke}, fingers {fingers}, towed {towed}"
}

test "a hand that's moved whole is still the same hand" (seed: u32, across: i8, down: i8) {
  strokes = each(wild_strokes(seed), crooked_strokes(seed))
  expect reading(Grip.everything.moved(strokes, Shift { across, down })) == reading(strokes)
}

fn hold(tab: BrowserTab, from: (F64, F64), to: (F64, F64)) {
  tab.click("Move")
  tab.point_at(sheet(), from.0, from.1)
  tab.pointer_down()
  tab.point_at(sheet(), to.0, to.1)
}

fn move(tab: BrowserTab, from: (F64, F64), to: (F64, F64)) {
  hold(tab, from, to)
  tab.pointer_up()
}

// Checks where the middle of something on the board really shows, in the board's units.
fn expect_at(tab: BrowserTab, part: Str, at: (F64, F64)) {
  board = tab.bounding_box(sheet())
  shown = (middle(tab, css(".sheet {part}")) - Point(board.x, board.y)) * (720.0 / board.width)
  expect shown.rounded() == Point(at.0, at.1)
}

fn stick(top: F64) -> Stroke { line([(360.0, top), (360.0, top + 110.0)]) }

test "a line that's moved up to the palm becomes a finger, in one step" with test_tabs {
  set_time_limit(120s)
  tab = board_with([high_blob(), stick(290.0)])
  expect crawl(tab) == "Skate." and tab.count(css(".treadmill .trailer")) == 1
  move(tab, (360.0, 350.0), (360.0, 300.0))
  expect on_the_board(tab) == [high_blob(), stick(240.0)]
  expect tally(tab) == "2 strokes: 1 palm, 1 finger, 0 decorations" and crawl(tab) == "Heave."
  expect tab.count(css(".treadmill .finger")) == 1
  tab.click("Undo")
  expect on_the_board(tab) == [high_blob(), stick(290.0)] and crawl(tab) == "Skate."
  tab.click("Redo")
  expect on_the_board(tab) == [high_blob(), stick(240.0)] and crawl(tab) == "Heave."
}

fn expect_an_obeyed_finger(tab: BrowserTab) {
  expect on_the_board(tab) == [high_blob(), labelled(stick(240.0), :finger)]
  expect marks(tab) == "F" and tab.count(css(".mark.refused")) == 0
  expect objections(tab) == "" and crawl(tab) == "Heave."
}

test "a Finger is obeyed once it's moved, and after a reload and in a link" with test_tabs {
  set_time_limit(120s)
  tab = board_with([high_blob(), stick(290.0)])
  label(tab, (360.0, 350.0), "Finger")
  expect tab.count(css(".mark.refused")) == 1
  expect objections(tab) == "Not a finger: it doesn't start at the palm."
  move(tab, (370.0, 350.0), (370.0, 300.0))
  expect_an_obeyed_finger(tab)
  tab.reload()
  expect_an_obeyed_finger(tab)

  tab.click("Send to work")
  tab.click("Copy a link to Sprocket")
  expect_an_obeyed_finger(open_as_friend(copied_code(tab)))
}

test "the palm takes everything along, by its inside or its ink, and one undo puts it all back"
    with test_tabs {
  set_time_limit(120s)
  drawn = strutter() + [ring(150.0, 200.0, 30.0)]
  tab = board_with(drawn)
  for y in [180.0, 120.0] {
    move(tab, (360.0, y), (460.0, y - 60.0))
    expect on_the_board(tab) == [
      ring(460.0, 120.0, 60.0),
      line([(430.0, 172.0), (400.0, 310.0)]),
      line([(490.0, 172.0), (520.0, 310.0)]),
      ring(250.0, 140.0, 30.0),
    ]
    expect crawl(tab) == "Strut." and tab.count(css(".treadmill .trailer")) == 1
    tab.click("Undo")
    expect on_the_board(tab) == drawn
  }
}

test "a circle that's moved onto the palm is an eye, and still moves alone" with test_tabs {
  set_time_limit(120s)
  tab = board_with(strutter() + [ring(150.0, 100.0, 12.0)])
  expect tab.count(css(".treadmill .eye")) == 0
  move(tab, (162.0, 100.0), (352.0, 170.0))
  expect on_the_board(tab) == strutter() + [ring(340.0, 170.0, 12.0)]
  expect tab.count(css(".treadmill .body .eye")) == 1
  move(tab, (340.0, 170.0), (380.0, 170.0))
  expect on_the_board(tab) == strutter() + [ring(380.0, 170.0, 12.0)]
  expect tab.count(css(".treadmill .body .eye")) == 1
}

test "of two lines in one place, the later one moves" with test_tabs {
  set_time_limit(120s)
  tab = board_with([high_blob(), left_leg(), left_leg()])
  move(tab, (315.0, 301.0), (375.0, 301.0))
  expect on_the_board(tab) == [high_blob(), left_leg(), line([(390.0, 232.0), (360.0, 370.0)])]
  expect center_of(tab, ".sheet .tint-0 .tip") == Point(300.0, 370.0)
  expect center_of(tab, ".sheet .tint-1 .tip") == Point(360.0, 370.0)
}

test "a leg is shown as it's dragged away, and is then towed, unless the touch is interrupted"
    with test_tabs {
  set_time_limit(120s)
  tab = open_touch_screen()
  tab.click("Pause")
  draw(tab, strutter())
  hold(tab, (405.0, 301.0), (555.0, 301.0))
  expect_at(tab, ".tint-1 .root", (540.0, 232.0))
  expect_at(tab, ".tint-1 .tip", (570.0, 370.0))
  expect_at(tab, ".tint-0 .tip", (300.0, 370.0))
  expect_at(tab, ".palm", (360.0, 180.0))
  expect crawl(tab) == "Strut."
  tab.pointer_up()
  expect_at(tab, ".decoration", (555.0, 301.0))
  expect on_the_board(tab) == [high_blob(), left_leg(), line([(540.0, 232.0), (570.0, 370.0)])]
  expect crawl(tab) == "Heave." and tab.count(css(".treadmill .trailer")) == 1

  tab.click("Undo")
  tab.finger_down(sheet(), 405.0, 301.0)
  tab.finger_move(sheet(), 555.0, 301.0)
  expect_at(tab, ".tint-1 .tip", (570.0, 370.0))
  tab.cancel_touch()
  expect_at(tab, ".tint-1 .tip", (420.0, 370.0))
  expect on_the_board(tab) == strutter() and crawl(tab) == "Strut."
  expect tab.is_enabled("Redo")
}

test "marks and strings follow a drag, which is shown just where it would end" with test_tabs {
  set_time_limit(120s)
  tab = board_with(strutter() + [line([(150.0, 100.0), (150.0, 200.0)])])
  label(tab, (150.0, 150.0), "Decoration")
  hold(tab, (150.0, 150.0), (190.0, 130.0))
  expect_at(tab, ".decoration", (190.0, 130.0))
  expect_at(tab, ".mark rect", (190.0, 155.0))
  expect numbers(tab, ".sheet .string", "d")[2..] == [360.0, 180.0, 190.0, 80.0]
  tab.pointer_up()

  // The towed line reaches the top after 80.
  hold(tab, (360.0, 180.0), (460.0, 20.0))
  for is_held in [true, false] {
    expect_at(tab, ".palm", (460.0, 100.0))
    expect_at(tab, ".palm-fill", (460.0, 100.0))
    expect_at(tab, ".tint-0 .tip", (400.0, 290.0))
    expect_at(tab, ".decoration", (290.0, 50.0))
    expect_at(tab, ".mark rect", (290.0, 75.0))
    expect numbers(tab, ".sheet .string", "d")[2..] == [460.0, 100.0, 290.0, 0.0]
    if is_held { tab.pointer_up() }
  }
}

test "a press that takes nothing gets a hint, and neither it nor a round trip is a step"
    with test_tabs {
  set_time_limit(120s)
  tab = board_with(strutter())
  move(tab, (100.0, 400.0), (300.0, 370.0))
  expect on_the_board(tab) == strutter()
  expect coach(tab) == "Missed! Press on a line, or inside the palm."

  hold(tab, (405.0, 301.0), (450.0, 301.0))
  expect coach(tab) == "Drag a line, or drag the palm to move it all."
  tab.point_at(sheet(), 405.0, 301.0)
  tab.pointer_up()
  expect on_the_board(tab) == strutter()
  tab.click("Undo")
  expect on_the_board(tab) == [high_blob(), left_leg()]
}

test "a line that's dragged off the board stops at its edge, and pushing it there is no step"
    with test_tabs {
  set_time_limit(120s)
  tab = board_with(strutter())
  move(tab, (405.0, 301.0), (900.0, 291.0))
  move(tab, (705.0, 291.0), (900.0, 291.0))
  expect on_the_board(tab) == [high_blob(), left_leg(), line([(690.0, 222.0), (720.0, 360.0)])]
  tab.click("Undo")
  expect on_the_board(tab) == strutter()
}

test "an undo during a drag drops the move, so that no other stroke is taken" with test_tabs {
  set_time_limit(120s)
  tab = board_with(strutter())
  tab.click("Eraser")
  draw(tab, [line([(315.0, 301.0)])])
  hold(tab, (405.0, 301.0), (555.0, 301.0))
  tab.press("ctrl+z")
  tab.point_at(sheet(), 565.0, 301.0)
  expect_at(tab, ".tint-0 .tip", (300.0, 370.0))
  expect_at(tab, ".tint-1 .tip", (420.0, 370.0))
  tab.pointer_up()
  expect on_the_board(tab) == strutter()
}

test "neither a second touch nor an idle redo spoils a move" with test_tabs {
  set_time_limit(120s)
  tab = open_touch_screen()
  tab.click("Pause")
  draw(tab, [high_blob(), stick(290.0)])
  tab.click("Move")
  tab.finger_down(sheet(), 360.0, 350.0)
  tab.finger_down(sheet(), 360.0, 180.0, finger: 2)
  tab.finger_move(sheet(), 460.0, 120.0, finger: 2)
  tab.finger_move(sheet(), 360.0, 300.0)
  tab.finger_up(finger: 2)
  tab.press("ctrl+shift+z")
  tab.finger_up()
  expect on_the_board(tab) == [high_blob(), stick(240.0)]
}
