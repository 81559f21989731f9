import test_tabs { css, open_tab, wait }

with test_tabs

test "a laptop shows the parade, the whole board and the Send button at once" {
  set_time_limit(120s)
  tab = open_tab("/")
  tab.resize(1280, 800)
  tab.click("Scribble one for me")
  wait(3s)
  for target in [css(".parade"), css(".sheet"), "Send to work"] {
    box = tab.bounding_box(target)
    expect 0.0 <= box.y and box.y + box.height <= 800.0
  }
}

test "clicking about at random breaks nothing" {
  set_time_limit(120s)
  tab = open_tab("/")
  tab.set_frame_rate(4)
  tab.run_random_steps(60)
  expect tab.count(css(".parade")) == 1 and tab.count(css(".treadmill")) == 1
}

test "the title is in front of the workshop's wall" {
  tab = open_tab("/")

  // This step fails if anything covers the title.
  tab.point_at(css("h1"), 20.0, 15.0)
  expect tab.bounding_box(css("h1")).overlaps(tab.bounding_box(css(".parade")))
}

test "the browser asks before a tab is closed on a drawing" {
  tab = open_tab("/")
  tab.click("Scribble one for me")
  tab.close()
  expect open_tab("/").browser_messages() == ["Leave site?"]
}
