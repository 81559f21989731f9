import test_tabs { BrowserTab, css, open_tab, wait }
import ./scribbles { blob, high_blob, leg, line }
import ./sketch { Stroke }
import ./visitor { draw, numbers, return_to }

with test_tabs

// Where each bar in a finger's row starts and ends, in ticks.
fn bars(tab: BrowserTab, finger: Int) -> List<(F64, F64)> {
  all = ".chart .tint-{finger} rect"
  List.filled_by(tab.count(css(all)), i => {
    x = numbers(tab, "{all}:nth-child({i + 1})", "x")[0]
    (x, x + numbers(tab, "{all}:nth-child({i + 1})", "width")[0])
  })
}

test "the chart of a limp has two steps for the short finger, and none for the stub" {
  tab = open_tab("/")
  draw(tab, [blob(), leg(330.0, 180.0), leg(360.0, 35.0), leg(390.0, 90.0)])
  expect tab.has_text(css(".verdict"), "Limp.")
  expect tab.texts(css(".chart .build, .chart .excuse"))
    == ["long", "too short to reach the floor", "short"]
  expect tab.texts(css(".order")) == ["Step order: 1 → 3 → 3"]
  expect bars(tab, 0) == [(0.0, 9000.0)]
  expect bars(tab, 1).is_empty()
  expect bars(tab, 2) == [(0.0, 1500.0), (3000.0, 7500.0), (9000.0, 12000.0)]
}

test "the marker is over a finger's bar just when that finger is planted" {
  tab = open_tab("/")
  draw(tab, [blob(), leg(330.0, 180.0), leg(390.0, 180.0)])
  for _ in 0..10 {
    wait(170ms)
    (bar, marker) = (tab.bounding_box(css(".chart .tint-0 rect")), tab.bounding_box(css(".now")))
    expect (marker.x + 1.0 < bar.x + bar.width)
      == (tab.count(css(".treadmill .tint-0.planted")) == 1)
  }
}

fn verdicts(fingers: [Stroke]) -> List<Text> {
  return_to(fingers.list() + [blob()]).texts(css(".chart .build, .chart .excuse"))
}

test "a long finger with a small kink needs no excuse" {
  expect verdicts([line([(360.0, 250.0), (360.0, 310.0), (381.0, 310.0), (381.0, 430.0)])])
    == ["crooked"]
}

test "a finger that would only reach on tiptoe can't stretch far enough" {
  // The palm lies on the floor, so these roots are 60 high.
  arms = [line([(420.0, 200.0), (486.0, 200.0)]), line([(300.0, 200.0), (234.0, 200.0)])]
  expect verdicts(arms.list() + [leg(360.0, 150.0)])
    == ["can't stretch far enough to step", "can't stretch far enough to step", "long"]
}

test "a nub is too stubby, though it's on the floor" {
  expect verdicts([line([(360.0, 260.0), (360.0, 272.0)]), leg(340.0, 150.0)])
    == ["too stubby to take a step", "long"]
}

test "a finger that's on the floor beside much longer ones is too small to keep up" {
  arms = [line([(420.0, 200.0), (620.0, 240.0)]), line([(412.0, 230.0), (600.0, 300.0)])]
  expect verdicts(arms.list() + [line([(360.0, 260.0), (360.0, each(285.0, 325.0))])])
    == ["long", "long", "too small to keep up"]
}

test "a bare blob skates, and the advice names every tool that repairs" {
  advice = return_to([high_blob()]).texts(css(".verdict"))[0]
  expect advice.starts_with("Skate.") and advice.ends_with("try Snip, Tape, Label or Move.")
}
