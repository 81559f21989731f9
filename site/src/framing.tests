// Wherever a hand is scaled to fit, all of it that's above the floor shows.
import test_tabs { BrowserTab, css, wait }
import ./scribbles { line, ring, strutter }
import ./sketch { Stroke }
import ./visitor { crawl, return_to, tally }

fn with_a_head() -> List<Stroke> {
  strutter() + [line([(360.0, 120.0), (360.0, 85.0)]), ring(360.0, 45.0, 40.0)]
}

fn with_an_antenna() -> List<Stroke> {
  strutter() + [line([(360.0, 120.0), (360.0, 70.0)]), ring(360.0, 40.0, 30.0)]
}

fn expect_inside(tab: BrowserTab, picture: Str) {
  (frame, box) = (tab.bounding_box(css(picture)), tab.bounding_box(css("{picture} .ornament")))
  expect frame.x < box.x and box.x + box.width < frame.x + frame.width
  expect frame.y < box.y and box.y + box.height < frame.y + frame.height
}

test "a head is all on the treadmill and on its card, and under its name" with test_tabs {
  set_time_limit(120s)
  tab = return_to(each(with_a_head(), with_an_antenna()))
  expect tally(tab) == "5 strokes: 1 palm, 3 fingers, 1 decoration" and crawl(tab) == "Strut."

  // A cycle takes 1.3 seconds.
  for _ in 0..14 {
    wait(100ms)
    expect_inside(tab, ".treadmill")
  }

  tab.click("Send to work")
  expect_inside(tab, ".member svg")
  for _ in 0..14 {
    wait(100ms)
    name = tab.bounding_box(css(".marcher .name"))
    expect name.y + name.height < tab.bounding_box(css(".marcher .ornament")).y
  }
}
