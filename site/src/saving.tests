import test_tabs { BrowserTab, css, open_tab, wait }
import ./scribbles { blob, leg }
import ./visitor {
  copied_code, crew_names, regular_names, return_to, send_a_scribble, stored_crew, tally,
}

with test_tabs

test "a browser that can't save still lets a hand be drawn and sent" {
  tab = open_tab("/")
  tab.set_storage_full(true)
  send_a_scribble(tab, "One")
  send_a_scribble(tab, "Two")
  expect crew_names(tab) == ["Two", "One"] + regular_names
}

fn dismiss_messages(tab: BrowserTab) {
  while tab.count(css(".toast")) > 0 {
    tab.press_in(css(".toast:first-child [aria-label]"), "enter")
  }
}

fn says_unsaved(tab: BrowserTab, name: Str) -> Bool { tab.screen().contains("{name} isn't saved") }

test "each hand that can't be saved is named, and is saved with the next one that can be" {
  set_time_limit(120s)
  (width, height) = each((390, 720), (1280, 800))
  tab = return_to([])
  tab.resize(width, height)
  tab.click("Pause")
  tab.set_storage_full(true)
  send_a_scribble(tab, "One")
  dismiss_messages(tab)
  send_a_scribble(tab, "Two")
  wait(1s)
  expect says_unsaved(tab, "Two")
  warning = css(".toast", showing: "Two isn't saved, but its link will keep it.")
  expect not tab.bounding_box(warning).overlaps(tab.bounding_box(css(".tally")))
  expect crew_names(tab) == ["Two", "One"]
  tab.press_in("Copy a link to Two", "enter")
  expect link.unpack(copied_code(tab))?.name == "Two"

  tab.set_storage_full(false)
  send_a_scribble(tab, "Three")
  expect not says_unsaved(tab, "Three")
  tab.reload()
  expect crew_names(tab) == ["Three", "Two", "One"]
}

type Arrival = sent | brought_back

fn is_saved(tab: BrowserTab, name: Str) -> Bool {
  json.decode<List<Design>>(stored_crew(tab)).any(design => design.name == name)
}

fn send_a_blob(tab: BrowserTab, name: Str) {
  tab.type("Name", name)
  tab.click("Send to work")
  tab.click("Undo")
}

test "a hand that joins the crew is saved, or else the page says that it isn't" {
  set_time_limit(120s)
  tab = return_to([blob()])
  for name in ["One", "Two"] {
    (arrival, is_full) = (each(Arrival.all), each(false, true))
    if arrival == :brought_back {
      send_a_blob(tab, name)
      tab.click("Retire {name}")
    }

    tab.set_storage_full(is_full)
    if arrival == :sent { send_a_blob(tab, name) } else { tab.click("Bring back") }
    expect crew_names(tab)[0] == name and says_unsaved(tab, name) != is_saved(tab, name)
    expect not crew_names(tab).any(other => says_unsaved(tab, other) and is_saved(tab, other))
    if name == "One" and each(false, true) { dismiss_messages(tab) }
  }
}

test "a drawing, a paint or a retirement that can't be saved is said not to be, until one is" {
  tab = return_to([], crew: [Design { id: "a", name: "Al", paint: :red, strokes: [blob()] }])
  change = each(
    ["Scribble one for me", "Scribble one for me"],
    ["Green", "Blue"],
    ["Retire Al", "Bring back"],
  )
  tab.set_storage_full(true)
  tab.click(change[0])
  expect tab.is_visible("Your changes couldn't be saved on this device.")
  tab.set_storage_full(false)
  tab.click(change[1])
  expect not tab.is_visible("Your changes couldn't be saved on this device.")
}

test "the warning of an unsaved hand copies its link, and goes if the hand retires" {
  tab = return_to([])
  tab.set_storage_full(true)
  for name in ["One", "Two"] { send_a_scribble(tab, name) }
  wait(60s)
  tab.click("Retire Two")
  expect says_unsaved(tab, "One") and not says_unsaved(tab, "Two")
  tab.click("Copy link")
  expect link.unpack(copied_code(tab))?.name == "One"
}

test "an unsaved hand that's too big for a link isn't promised one" {
  tab = return_to([blob()] + List.filled(200, leg(10.0, 0.0)))
  tab.set_storage_full(true)
  tab.click("Send to work")
  expect tab.is_visible("Sprocket isn't saved, and has too much ink to fit in a link.")
}

test "what's said of full storage is all on the screen and clear of the tally, whatever the name" {
  set_time_limit(120s)
  (width, height) = each((390, 720), (844, 390), (1280, 800))
  tab = return_to([])
  tab.resize(width, height)
  tab.click("Pause")
  tab.set_storage_full(true)
  for name in ["One", "Two", "Three", "W".repeat(20)] {
    send_a_scribble(tab, name)
    wait(1s)
    tally_box = tab.bounding_box(css(".tally"))
    expect not tab.bounding_boxes(css(".toasts, #notices")).any(box => box.overlaps(tally_box))

    list = tab.bounding_box(css(".toasts"))
    warning = tab.bounding_box(css(".toast", showing: "{name} isn't saved"))
    expect list.y <= warning.y and warning.y + warning.height <= list.y + list.height
    expect not tab.overflows_horizontally(css(".toast", showing: "{name} isn't saved"))
  }

  // Messages could spill out of their list. Pointing at the tally fails if one of them covers it.
  for _ in 0..12 {
    tab.scroll_by(css("html"), 0.0, 70.0)
    wait(300ms)
    box = tab.bounding_box(css(".tally"))
    if 0.0 <= box.y <= F64(height) - box.height {
      tab.point_at(css(".tally"), box.width - 5.0, 10.0)
    }
  }
}

test "the browser asks before a tab is closed on a drawing" {
  tab = open_tab("/")
  tab.click("Scribble one for me")
  tab.close()
  expect open_tab("/").browser_messages() == ["Leave site?"]
}

type Deed = scribble | send | clear | undo | fill_storage(Bool)

fn tab_after(deeds: [Deed]) -> BrowserTab {
  tab = return_to([])
  tab.click("Pause")
  for deed in deeds {
    match deed {
      :scribble => tab.click("Scribble one for me")
      :send => if tab.is_enabled("Send to work") { tab.click("Send to work") }
      :clear => if tab.is_enabled("Clear") { tab.click("Clear") }
      :undo => if tab.is_enabled("Undo") { tab.click("Undo") }
      :fill_storage(is_full) => tab.set_storage_full(is_full)
    }
  }

  tab
}

fn hands_in(tab: BrowserTab) -> (Text, List<Text>) { (tally(tab), crew_names(tab)) }

fn expect_no_silent_loss(tab: BrowserTab) {
  made = hands_in(tab)
  tab.close()
  next = open_tab("/")
  expect next.browser_messages().has("Leave site?") == (hands_in(next) != made)
}

test "closing a tab asks first, just when that would lose a hand" (deeds: [Deed; 6]) {
  set_time_limit(120s)
  expect_no_silent_loss(tab_after(deeds))
}

test "closing a tab asks about a hand that was sent but couldn't be saved" {
  expect_no_silent_loss(tab_after([:fill_storage(true), :scribble, :send]))
}
