// What a visitor does on the page, and ways to read its drawings back, for the page tests.
import test_tabs { BrowserTab, css }
import ./geometry { Point }
import ./sketch { Stroke }

pub fn sheet() -> Text { css(".sheet") }

pub fn draw(tab: BrowserTab, strokes: [Stroke]) {
  for stroke in strokes {
    for i, point in stroke.points() {
      tab.point_at(sheet(), point.x, point.y)
      if i == 0 { tab.pointer_down() }
    }

    tab.pointer_up()
  }
}

pub fn tally(tab: BrowserTab) -> Text { tab.texts(css(".tally")).join("") }

// The numbers in an attribute, such as a path or a transform.
pub fn numbers(tab: BrowserTab, selector: Str, attribute: Str) -> List<F64> {
  text = tab.attribute(css(selector), attribute) else panic("the attribute is missing")
  text.replace("(", " ").replace(")", " ").split(' ').list().filter_map(word => word.to_float())
}

pub fn center_of(tab: BrowserTab, circle: Str) -> Point {
  Point(numbers(tab, circle, "cx")[0], numbers(tab, circle, "cy")[0])
}

// Where a circle of a robot is, once the transform of the part that it's in has been applied.
pub fn placed(tab: BrowserTab, part: Str, circle: Str) -> Point {
  [a, b, c, d, x, y] = numbers(tab, part, "transform") else panic("the transform isn't a matrix")
  drawn = center_of(tab, "{part} {circle}")
  Point(a * drawn.x + c * drawn.y + x, b * drawn.x + d * drawn.y + y)
}

// Where the middle of an element is in the window, after every transform.
pub fn middle(tab: BrowserTab, target: Str) -> Point {
  box = tab.bounding_box(target)
  Point(box.x + box.width / 2.0, box.y + box.height / 2.0)
}
