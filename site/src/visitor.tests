// What a visitor does on the page, and ways to read its drawings back, for the page tests.
import json
import test_tabs { BrowserTab, css, open_blank_tab, open_tab, role }
import ./geometry { Point }
import ./scribbles { hand_of, line }
import ./sketch { Stroke }
import ./worker { Design }

// Opens the page as an earlier visit left it.
pub fn return_to(board: [Stroke], crew: [Design] = []) -> BrowserTab {
  tab = open_blank_tab()
  tab.set_frame_rate(10)
  tab.store(:tab, "board", json.encode(board.list()))
  tab.store(:local, "crew", json.encode(crew.list()))
  tab.visit("/")
  tab
}

// Opens the page on a touch screen, in a window of this size if one is given.
pub fn open_touch_screen(size: (Int, Int)? = none, wants_less_motion: Bool = false) -> BrowserTab {
  tab = open_blank_tab()
  tab.add_touch_screen()
  if wants_less_motion { tab.set_reduced_motion(true) }
  if size is some((width, height)) { tab.resize(width, height) }
  tab.visit("/")
  tab
}

// The part of the copied link that holds the hand.
pub fn copied_code(tab: BrowserTab) -> Text {
  tab.copied()?.cut('#').1 else panic("no link has been copied")
}

// Opens a link in a browser that has never seen the page.
pub fn open_as_friend(code: Str) -> BrowserTab { open_tab("/#{code}", browser: "friend") }

pub fn sheet() -> Text { css(".sheet") }

pub fn draw(tab: BrowserTab, strokes: [Stroke]) {
  for stroke in strokes {
    for i, point in stroke.points() {
      tab.point_at(sheet(), point.x, point.y)
      if i == 0 { tab.pointer_down() }
    }

    tab.pointer_up()
  }
}

pub const repair_tools: List<Text> = ["Snip", "Tape", "Label", "Move"]

pub fn snip(tab: BrowserTab, from: (F64, F64), to: (F64, F64)) {
  tab.click("Snip")
  draw(tab, [line([from, to])])
}

// Snips each of the traced hand's three fingers off.
pub fn free_the_fingers(tab: BrowserTab) {
  for (from, to) in [(405.0, 460.0), (330.0, 390.0), (260.0, 315.0)] {
    snip(tab, (from, 215.0), (to, 215.0))
  }
}

pub fn tap_with(tab: BrowserTab, tool: Str, at: (F64, F64)) {
  tab.click(tool)
  draw(tab, [line([at])])
}

pub fn coach(tab: BrowserTab) -> Text { tab.texts(css(".coach")).join("") }
pub fn crawl(tab: BrowserTab) -> Text { tab.texts(css(".verdict strong")).join("").trim() }

pub fn tally(tab: BrowserTab) -> Text { tab.texts(css(".tally")).join("") }

pub fn board_with(strokes: [Stroke]) -> BrowserTab {
  tab = return_to([])
  tab.click("Pause")
  draw(tab, strokes)
  tab
}

pub fn on_the_board(tab: BrowserTab) -> List<Stroke> {
  json.decode<List<Stroke>>(tab.stored(:tab, "board") else panic("no board is saved"))
}

pub fn finger_lengths(tab: BrowserTab) -> List<F64> {
  hand_of(on_the_board(tab)).fingers.map(finger => finger.length())
}

pub fn label(tab: BrowserTab, at: (F64, F64), choice: Str) {
  tap_with(tab, "Label", at)
  tab.click(role(:menuitemradio, choice))
}

pub fn marks(tab: BrowserTab) -> Text { tab.texts(css(".sheet .mark")).join("") }

pub fn objections(tab: BrowserTab) -> Text {
  tab.texts(css(".objection")).join("").replace("!", "").trim()
}

pub const regular_names: List<Text> = [
  "Ratchet", "Boing", "Old Clank", "Skitter", "Grabs", "Stilton",
]

pub fn crew_names(tab: BrowserTab) -> List<Text> { tab.texts(css(".member h3")) }

pub fn send_a_scribble(tab: BrowserTab, name: Str) {
  tab.click("Scribble one for me")
  tab.type("Name", name)
  tab.click("Send to work")
}

pub fn stored_crew(tab: BrowserTab) -> Text {
  tab.stored(:local, "crew") else panic("no crew is saved")
}

// The numbers in an attribute, such as a path or a transform.
pub fn numbers(tab: BrowserTab, selector: Str, attribute: Str) -> List<F64> {
  text = tab.attribute(css(selector), attribute) else panic("the attribute is missing")
  text.replace("(", " ").replace(")", " ").split(' ').list().filter_map(word => word.to_float())
}

pub fn center_of(tab: BrowserTab, circle: Str) -> Point {
  Point(numbers(tab, circle, "cx")[0], numbers(tab, circle, "cy")[0])
}

// Where a circle of a robot is, once the transform of the part that it's in has been applied.
pub fn placed(tab: BrowserTab, part: Str, circle: Str) -> Point {
  transformed(tab, part, [center_of(tab, "{part} {circle}")])[0]
}

pub fn transformed(tab: BrowserTab, part: Str, points: [Point]) -> List<Point> {
  [a, b, c, d, x, y] = numbers(tab, part, "transform") else panic("the transform isn't a matrix")
  points.map(drawn => Point(a * drawn.x + c * drawn.y + x, b * drawn.x + d * drawn.y + y))
}

// A selector for each of an element's children that are of this kind, in order.
pub fn children(tab: BrowserTab, parent: Str, kind: Str) -> List<Text> {
  List
    .filled_by(tab.count(css("{parent} > *")), i => "{parent} > {kind}:nth-child({i + 1})")
    .filter(child => tab.count(css(child)) == 1)
}

// The points of each path of this kind in a part, before the part's transform.
pub fn inks(tab: BrowserTab, part: Str, kind: Str) -> List<List<Point>> {
  children(tab, part, kind).map(path => {
    // A path has its first point twice.
    numbers(tab, path, "d")[2..].chunks(2).map(pair => Point(pair[0], pair[1]))
  })
}

// Where the middle of an element is in the window, after every transform.
pub fn middle(tab: BrowserTab, target: Str) -> Point {
  box = tab.bounding_box(target)
  Point(box.x + box.width / 2.0, box.y + box.height / 2.0)
}
