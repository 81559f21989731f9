import test_tabs { becomes_true, css, open_tab, wait }
import ./scribbles { line }
import ./sketch { Stroke }
import ./visitor { return_to }
import ./worker { Design }

with test_tabs

test "a laptop shows the parade, the whole board and the Send button at once" {
  set_time_limit(120s)
  tab = open_tab("/")
  tab.resize(1280, 800)
  tab.click("Scribble one for me")
  wait(3s)
  for target in [css(".parade"), css(".sheet"), "Send to work"] {
    box = tab.bounding_box(target)
    expect 0.0 <= box.y and box.y + box.height <= 800.0
  }
}

test "no message covers the tally, however the page is scrolled" {
  set_time_limit(120s)
  (width, height) = each((1280, 800), (1181, 1000), (900, 800), (390, 800), (800, 400))
  tab = open_tab("/")
  tab.resize(width, height)
  tab.set_frame_rate(10)
  for name in ["Ratchet", "Boing", "Old Clank", "Skitter", "Grabs"] {
    tab.press_in("Retire {name}", "enter")
  }

  tab.scroll_by(css("html"), 0.0, -5000.0)
  for _ in 0..12 {
    wait(300ms)
    expect tab.count(css(".toast")) == 5
    expect not tab.bounding_box(css(".toasts")).overlaps(tab.bounding_box(css(".tally")))
    tab.scroll_by(css("html"), 0.0, 70.0)
  }
}

test "on a laptop, no message covers the hand under the lamp, however wide it is" {
  set_time_limit(120s)
  strokes: List<Stroke> = [
    line([(0.0, 200.0), (720.0, 200.0), (720.0, 260.0), (0.0, 260.0), (0.0, 200.0)]),
  ]
  tab = return_to([], crew: ["A", "B", "C", "D"].map(name => Design {
    id: name,
    name,
    paint: :red,
    strokes,
  }))

  tab.resize(1280, 800)
  expect becomes_true(60s, () => tab.count(css(".on-bench")) == 1)
  tab.click("Pause")
  wait(1s)
  for name in ["B", "C", "D"] {
    tab.press_in("Retire {name}", "enter")
    tab.scroll_by(css("html"), 0.0, -5000.0)
    wait(300ms)
    expect tab.bounding_box(css(".on-bench")).y > 0.0
    for target in [css(".on-bench"), css(".tally"), css(".sheet"), "Send to work"] {
      expect not tab.bounding_box(css(".toasts")).overlaps(tab.bounding_box(target))
    }
  }

  expect tab.count(css(".toast")) == 3
}

test "clicking about at random breaks nothing" {
  set_time_limit(120s)
  tab = open_tab("/")
  tab.set_frame_rate(4)
  tab.run_random_steps(60)
  expect tab.count(css(".parade")) == 1 and tab.count(css(".treadmill")) == 1
}

test "the title is in front of the workshop's wall" {
  tab = open_tab("/")

  // This step fails if anything covers the title.
  tab.point_at(css("h1"), 20.0, 15.0)
  expect tab.bounding_box(css("h1")).overlaps(tab.bounding_box(css(".parade")))
}
