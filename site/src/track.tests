import test_tabs { BrowserTab, css, open_tab, wait }
import ./geometry { Point }
import ./laps { longest_run }
import ./rhythm { cycle }
import ./scribbles { blob, crawler_with, leg, line, ring }
import ./visitor { draw, middle, numbers, placed, return_to }

with test_tabs

test "on the screen, bones keep their lengths and a planted tip stays put" {
  set_time_limit(120s)
  tab = open_tab("/")
  draw(tab, [blob(), line([(420.0, 200.0), (510.0, 200.0), (510.0, 320.0)]), leg(330.0, 150.0)])
  (upper, lower) = (".treadmill .tint-0 > g:first-child", ".treadmill .tint-0 > g:last-child")
  var held: Point? = none, footprints = List<F64>()
  for _ in 0..40 {
    wait(100ms)
    (root, knuckle, tip) =
      (placed(tab, upper, ".rivet"), placed(tab, lower, ".rivet"), placed(tab, lower, ".pad"))
    expect root.distance_to(knuckle).is_near(90.0, 0.03)
    expect knuckle.distance_to(tip).is_near(120.0, 0.03)
    if tab.count(css(".treadmill .tint-0.planted")) == 0 {
      held = none
    } else if held is some(spot) {
      expect tip.distance_to(spot) < 0.03
    } else {
      held = Point(tip.x, 0.0)
      footprints.push(tip.x)
    }
  }

  expect footprints.size >= 3
  for i in 1..footprints.size { expect footprints[i] > footprints[i - 1] + 50.0 }
}

test "a stub is never planted, and loose parts are towed" {
  set_time_limit(120s)
  tab = open_tab("/")
  draw(tab, [
    blob(), leg(360.0, 35.0), leg(330.0, 150.0), leg(390.0, 150.0), ring(80.0, 80.0, 20.0),
  ])
  expect tab.count(css(".treadmill .trailer")) == 1
    and tab.count(css(".treadmill .tint-0.idle")) == 1
  for _ in 0..15 {
    wait(100ms)
    expect tab.count(css(".treadmill .planted")) > 0
      and tab.count(css(".treadmill .tint-0.planted")) == 0
  }
}

test "a bare palm skates until it's given a finger" {
  tab = open_tab("/")
  draw(tab, [blob()])
  expect tab.count(css(".treadmill .skateboard")) == 1
  draw(tab, [leg(360.0, 120.0)])
  expect tab.count(css(".treadmill .skateboard")) == 0
}

test "drawn eyes take the place of the lens" {
  set_time_limit(120s)
  tab = open_tab("/")
  draw(tab, [blob()])
  expect tab.count(css(".treadmill .lens")) == 1
  draw(tab, [
    ring(345.0, 190.0, 12.0),
    ring(385.0, 190.0, 12.0),
    line([(340.0, 225.0), (390.0, 225.0)]),
  ])
  expect tab.count(css(".treadmill .lens")) == 0 and tab.count(css(".treadmill .pupil")) == 2
}

test "a planted fingertip moves with the belt" {
  tab = open_tab("/")
  tab.click("Pause")
  draw(tab, [blob(), leg(330.0, 190.0), leg(390.0, 190.0)])
  pad = css(".treadmill .tint-0.planted .pad")
  was = middle(tab, pad)
  tab.click("Play")
  wait(150ms)
  rolled = numbers(tab, ".treads", "stroke-dashoffset")[0]
    * tab.bounding_box(css(".treadmill")).width / 480.0
  expect rolled > 3.0 and middle(tab, pad).distance_to(was - Point(rolled, 0.0)) < 0.05
}

test "a finger stays where it was drawn on the palm, and its shoe stays on its last bone" {
  tab = open_tab("/")
  draw(tab, [blob(), leg(330.0, 150.0), leg(390.0, 150.0), ring(330.0, 400.0, 12.0)])
  wait(500ms)
  root = placed(tab, ".treadmill .tint-0 > g:first-child", ".rivet")
  expect root.distance_to(placed(tab, ".treadmill .body", ".lens"))
    .is_near(F64(30).hypot(50.0), 0.03)
  expect tab.count(css(".treadmill .ornament")) == 1
  expect tab.count(css(".treadmill .tint-0 > g:last-child .ornament")) == 1
}

// One frame of the treadmill: where its treads are, where each planted tip is in the picture, and
// how far the hand is into its run.
data Frame { treads: F64, tips: List<Point?>, travel: F64 }

fn read_frame(tab: BrowserTab) -> Frame {
  [x, y, scale] = numbers(tab, ".camera", "transform") else panic("the camera moves and scales")
  var tips = List<Point?>()
  for finger in [".treadmill .tint-0.planted", ".treadmill .tint-1.planted"] {
    tips.push(
      if tab.count(css(finger)) == 0 {
        none
      } else {
        Point(x, y) + placed(tab, "{finger} > g:last-child", ".pad") * scale
      }
    )
  }

  Frame {
    treads: numbers(tab, ".treads", "stroke-dashoffset")[0],
    tips,
    travel: placed(tab, ".treadmill .body", ".lens").x,
  }
}

test "a planted fingertip keeps its place on the belt when the treadmill starts over" {
  set_time_limit(120s)
  fingers = [leg(340.0, 45.0), leg(380.0, 45.0)]
  tab = return_to([blob()].list() + fingers.list())
  seconds = crawler_with(fingers).cycle_seconds * F64(longest_run) / F64(cycle)
  wait(Duration.from_ms((seconds * 1000.0).to_int_clamped() - 300))
  tab.set_frame_rate(100)

  var last = read_frame(tab), held_over = 0
  for _ in 0..70 {
    wait(10ms)
    now = read_frame(tab)
    moved = Point((now.treads - last.treads).floor_mod(28.0), 0.0)
    for i, tip in now.tips {
      (some(from), some(to)) = (last.tips[i], tip) else continue
      expect to.distance_to(from - moved) < 0.03
      if now.travel < last.travel - 1000.0 { held_over += 1 }
    }

    last = now
  }

  expect held_over == 1
}
