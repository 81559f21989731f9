import json
import test_tabs { BrowserTab, css, open_blank_tab, open_tab, wait }
import ./scribbles { blob, leg, ring }
import ./visitor { middle, numbers }
import ./worker { Design }

with test_tabs

fn open_with_a_skater() -> BrowserTab {
  skater = Design { id: "a", name: "Rolo", paint: :red, strokes: [ring(99.0, 99.0, 50.0)] }
  tab = open_tab("/")
  tab.set_frame_rate(10)
  tab.store(:local, "crew", json.encode([skater].list()))
  wait(1s)
  tab
}

fn place(tab: BrowserTab) -> F64 { numbers(tab, ".marcher .name", "x")[0] }

test "a first visit finds the parade under way" {
  tab = open_tab("/")
  expect tab.count(css(".marcher")) >= 3 and tab.texts(css(".marcher .name")).has("Ratchet")
  expect tab.texts(css(".arrivals")) == ["0"]
}

test "a hand crosses the floor, clocks in once, and stands on the bench" {
  tab = open_with_a_skater()
  expect tab.texts(css(".marcher .name")) == ["Rolo"]

  // It skates 130 × 0.44 units a second, and its tail is 60 × 0.44 behind its middle.
  seconds_left = (-200.0 + 26.4 - place(tab)) / 57.2
  wait(Duration.from_ms((seconds_left * 1000.0).to_int_clamped() - 300))
  expect tab.texts(css(".arrivals")) == ["0"] and tab.count(css(".on-bench")) == 0
  wait(1s)
  expect tab.texts(css(".arrivals")) == ["1"] and tab.count(css(".on-bench")) == 1
}

test "pausing holds everyone still, and playing goes on from there" {
  tab = open_with_a_skater()
  tab.click("Pause")
  paused_at = place(tab)
  wait(5s)
  expect place(tab) == paused_at
  tab.click("Play")
  wait(1s)
  expect 45.0 < place(tab) - paused_at < 58.0
}

test "someone who asks for less motion finds the page paused" {
  tab = open_blank_tab()
  tab.set_reduced_motion(true)
  tab.visit("/")
  wait(60s)
  expect tab.is_visible("Play") and tab.texts(css(".arrivals")) == ["0"]
}

test "in the parade, a planted fingertip stays on its pixel while the palm moves on" {
  tab = open_tab("/")
  walker = Design {
    id: "a",
    name: "Two",
    paint: :red,
    strokes: [blob(), leg(330.0, 190.0), leg(390.0, 190.0)],
  }

  tab.store(:local, "crew", json.encode([walker].list()))

  // Its first finger is down for the first 0.9 seconds.
  wait(200ms)
  (pad, palm) = (css(".marcher .tint-0.planted .pad"), css(".marcher .lens"))
  (pad_was, palm_was) = (middle(tab, pad), middle(tab, palm))
  wait(500ms)
  expect middle(tab, pad).distance_to(pad_was) < 0.05
  expect middle(tab, palm).x > palm_was.x + 10.0
}
