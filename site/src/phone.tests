// The board and its tools on a phone, upright or sideways.
import test_tabs { BrowserTab, css, open_tab, role, wait }
import ./geometry { Point }
import ./scribbles { blob, high_blob, leg, line, strutter }
import ./sketch { Stroke }
import ./visitor {
  center_of, coach, crawl, draw, marks, on_the_board, open_touch_screen, repair_tools, sheet, tally,
  tap_with,
}

with test_tabs

test "a stroke lands under the finger on a phone, where the board is drawn smaller" {
  tab = open_tab("/")
  tab.resize(390, 800)
  expect tab.bounding_box(sheet()).width < 390.0
  draw(tab, [blob(), leg(390.0, 150.0)])
  expect center_of(tab, ".sheet .tip") == Point(390.0, 400.0)
  expect not tab.overflows_horizontally(css("html"))
}

test "all six tools show in one row, on a phone and on a laptop" {
  set_time_limit(120s)
  width = each(390, 1280)
  tab = open_tab("/")
  tab.resize(width, 800)
  tools = css("#board .segmented button")
  expect tab.texts(tools) == ["Pen", "Eraser", "Snip", "Tape", "Label", "Move"]
  (boxes, board) = (tab.bounding_boxes(tools), tab.bounding_box(css("#board")))
  expect boxes.all(box => box.y == boxes[0].y and box.width >= 44.0)
  expect boxes.all(box => board.x <= box.x and box.x + box.width <= board.x + board.width)
  expect not tab.overflows_horizontally(css("html, #board header, #board .segmented"))
}

test "on a phone, the tools and the choices fit, and a touch leaves the choices open" {
  set_time_limit(120s)
  tab = open_touch_screen(size: (390, 800))
  x = each(5.0, 715.0)
  draw(tab, [high_blob(), line([(x, 5.0), (x, 445.0)])])
  top = tab.bounding_box(sheet()).y
  for tool in repair_tools {
    tap_with(tab, tool, (200.0, 400.0))
    expect coach(tab).starts_with("Missed!") and tab.bounding_box(sheet()).y == top
  }

  tab.click("Label")
  tab.finger_down(sheet(), x, 440.0)
  tab.finger_up()
  boxes = tab.bounding_boxes(css("#board button, [role=menuitemradio]"))
  expect tab.count(role(:menuitemradio)) == 4 and not tab.overflows_horizontally(css("html"))
  expect boxes.all(box => 0.0 <= box.x and box.x + box.width <= 390.0)
  tab.tap(role(:menuitemradio, "Decoration"))
  expect marks(tab) == "D"
}

// Opens the page, and scrolls it until the top of the drawing board is at the top of the screen.
fn phone_at_the_board(width: Int, height: Int) -> BrowserTab {
  tab = open_touch_screen(size: (width, height), wants_less_motion: true)
  tab.scroll_by(css("h1"), 0.0, board_top(tab).floor())
  wait(1s)
  tab
}

fn board_top(tab: BrowserTab) -> F64 { tab.bounding_box(css("#board")).y }

fn expect_the_whole_board(tab: BrowserTab, width: Int, height: Int) {
  boxes = tab.bounding_boxes(css(".sheet, #board .segmented button, [aria-label=Undo]"))
  expect boxes.size == 8 and tab.bounding_box(sheet()).width >= 370.0
  for box in boxes {
    expect 0.0 <= box.x and box.x + box.width <= F64(width)
    expect 0.0 <= box.y and box.y + box.height <= F64(height)
  }
}

fn draw_by_touch(tab: BrowserTab, strokes: [Stroke]) {
  for points in strokes.map(stroke => stroke.points()) {
    tab.finger_down(sheet(), points[0].x, points[0].y)
    for point in points[1..] { tab.finger_move(sheet(), point.x, point.y) }
    tab.finger_up()
  }
}

// Swipes up, this far to the left of the sheet, and gives how far the page scrolled.
fn swipe_beside(tab: BrowserTab, gap: F64) -> F64 {
  (page, box, top) = (tab.bounding_box(css("main")), tab.bounding_box(sheet()), board_top(tab))
  (x, y) = (box.x - gap - page.x, box.y + 150.0 - page.y)
  tab.finger_down(css("main"), x, y)
  tab.finger_move(css("main"), x, y - 60.0)
  tab.finger_up()
  wait(1s)
  top - board_top(tab)
}

test "a sideways phone shows the board with its tools, and a swipe beside it scrolls" {
  set_time_limit(120s)
  (width, height) = each((844, 390), (740, 360), (667, 375))
  tab = phone_at_the_board(width, height)
  expect_the_whole_board(tab, width, height)

  top = board_top(tab)
  draw_by_touch(tab, strutter())
  expect crawl(tab) == "Strut." and board_top(tab) == top

  drawn = on_the_board(tab)
  expect swipe_beside(tab, 22.0) > 20.0
  expect tally(tab) == "3 strokes: 1 palm, 2 fingers, 0 decorations"

  tab.resize(height, width)
  expect on_the_board(tab) == drawn and crawl(tab) == "Strut."
}

// Phones run from the smallest, through those with the browser's bars showing, to ones that are
// wide enough for the desk to have two columns.
test "a sideways phone of any size has room for the board, its tools and a strip beside it" {
  set_time_limit(120s)
  height = each(320, 390, 480)
  tab = phone_at_the_board(568, height)
  for width in 568..=1000 by 13 {
    tab.resize(width, height)
    box = tab.bounding_box(sheet())
    expect box.y + box.height - board_top(tab) <= F64(height)
    expect box.width >= 370.0 and box.x >= 44.0 and not tab.overflows_horizontally(css("html"))
  }
}

test "the strip of 44 beside the board scrolls and draws nothing, on a small phone or a large" {
  set_time_limit(120s)
  (width, height) = each((568, 320), (1000, 480))
  tab = phone_at_the_board(width, height)
  expect_the_whole_board(tab, width, height)
  expect swipe_beside(tab, each(1.0, 44.0)) > 20.0 and tally(tab) == "Nothing drawn yet."
}
