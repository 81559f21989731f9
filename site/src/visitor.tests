// What a visitor does on the page, and ways to read its drawings back, for the page tests.
import test_tabs { BrowserTab, css }
import ./geometry { Point }
import ./sketch { Stroke }

pub fn sheet() -> Text { css(".sheet") }

pub fn draw(tab: BrowserTab, strokes: [Stroke]) {
  for stroke in strokes {
    for i, point in stroke.points() {
      tab.point_at(sheet(), point.x, point.y)
      if i == 0 { tab.pointer_down() }
    }

    tab.pointer_up()
  }
}

pub fn tally(tab: BrowserTab) -> Text { tab.texts(css(".tally")).join("") }

// The numbers in an attribute, such as a path or a transform.
pub fn numbers(tab: BrowserTab, selector: Str, attribute: Str) -> List<F64> {
  text = tab.attribute(css(selector), attribute) else panic("the attribute is missing")
  text.replace("(", " ").replace(")", " ").split(' ').list().filter_map(word => word.to_float())
}

pub fn center_of(tab: BrowserTab, circle: Str) -> Point {
  Point(numbers(tab, circle, "cx")[0], numbers(tab, circle, "cy")[0])
}
