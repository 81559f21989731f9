import json
import test_tabs { BrowserTab, css, open_tab, wait }
import ./link
import ./saved_crew { Damage, as_kept, damaged }
import ./scribbles { blob, leg }
import ./visitor { copied_code, draw, return_to, tally }

with test_tabs

const regular_names: List<Text> = ["Ratchet", "Boing", "Old Clank", "Skitter", "Grabs", "Stilton"]

fn names(tab: BrowserTab) -> List<Text> { tab.texts(css(".member h3")) }

fn send_a_scribble(tab: BrowserTab, name: Str) {
  tab.click("Scribble one for me")
  tab.type("Name", name)
  tab.click("Send to work")
}

test "a finished hand joins the parade in its paint, and is still there after a reload" {
  set_time_limit(120s)
  tab = open_tab("/")
  expect tab.is_disabled("Send to work")
  draw(tab, [blob(), leg(330.0, 150.0), leg(360.0, 35.0), leg(390.0, 150.0)])
  tab.click("Green")
  tab.type("Name", "  Thing ")
  tab.click("Send to work")
  expect tally(tab) == "Nothing drawn yet." and tab.value("Name") == ""
  wait(1s)
  expect tab.attribute(css(".marcher", text: "Thing"), "style")?.contains("#6cc070") == true
  tab.reload()
  expect names(tab) == ["Thing"] + regular_names
  expect tab.texts(css(".member p"))[0] == "Strut · 3 fingers"
}

test "a double click sends one hand, and unnamed hands get different names" {
  tab = open_tab("/")
  tab.click("Scribble one for me")
  tab.double_click("Send to work")
  send_a_scribble(tab, " ")
  expect names(tab) == ["Wiggles", "Sprocket"] + regular_names
  expect tab.is_visible("The crew (8)")
}

test "Enter in the name field sends nothing from a blank board" {
  tab = open_tab("/")
  tab.type("Name", "Nobody")
  tab.press_in("Name", "enter")
  expect names(tab) == regular_names and tab.value("Name") == "Nobody"
}

test "a retired hand leaves the parade, and can be brought back to its place" {
  tab = open_tab("/")
  expect tab.texts(css(".marcher .name")).has("Boing")
  tab.click("Retire Boing")
  expect not names(tab).has("Boing") and not tab.texts(css(".marcher .name")).has("Boing")
  tab.click("Bring back")
  expect names(tab) == regular_names
}

test "an empty crew says so, and stays empty" {
  tab = open_tab("/")
  for name in regular_names { tab.click("Retire {name}") }
  tab.reload()
  expect tab.is_visible("Nobody has come to work. Scribble a hand, and send it in.")
  expect tab.count(css(".marcher")) == 0
}

test "two tabs share a crew, but each has its own board" {
  (first, second) = (open_tab("/"), open_tab("/"))
  second.click("Scribble one for me")
  first.click("Retire Ratchet")
  send_a_scribble(first, "Lefty")
  second.click("Send to work")
  first.click("Bring back")
  expect names(first).sorted() == (regular_names + ["Lefty", "Sprocket"]).sorted()
  expect names(second) == names(first)
}

test "a browser that can't save still lets a hand be drawn and sent" {
  tab = open_tab("/")
  tab.set_storage_full(true)
  send_a_scribble(tab, "One")
  send_a_scribble(tab, "Two")
  expect names(tab) == ["Two", "One"] + regular_names
}

fn dismiss_messages(tab: BrowserTab) {
  while tab.count(css(".toast")) > 0 {
    tab.press_in(css(".toast:first-child [aria-label]"), "enter")
  }
}

fn says_unsaved(tab: BrowserTab, name: Str) -> Bool { tab.screen().contains("{name} isn't saved") }

test "each hand that can't be saved is named, and is saved with the next one that can be" {
  set_time_limit(120s)
  (width, height) = each((390, 720), (1280, 800))
  tab = return_to([])
  tab.resize(width, height)
  tab.click("Pause")
  tab.set_storage_full(true)
  send_a_scribble(tab, "One")
  dismiss_messages(tab)
  send_a_scribble(tab, "Two")
  wait(1s)
  expect says_unsaved(tab, "Two")
  warning = css(".toast", showing: "Two isn't saved, but its link will keep it.")
  expect not tab.bounding_box(warning).overlaps(tab.bounding_box(css(".tally")))
  expect names(tab) == ["Two", "One"]
  tab.press_in("Copy a link to Two", "enter")
  expect link.unpack(copied_code(tab))?.name == "Two"

  tab.set_storage_full(false)
  send_a_scribble(tab, "Three")
  expect not says_unsaved(tab, "Three")
  tab.reload()
  expect names(tab) == ["Three", "Two", "One"]
}

type Arrival = sent | brought_back

fn is_saved(tab: BrowserTab, name: Str) -> Bool {
  json.decode<List<Design>>(saved_text(tab)).any(design => design.name == name)
}

fn send_a_blob(tab: BrowserTab, name: Str) {
  tab.type("Name", name)
  tab.click("Send to work")
  tab.click("Undo")
}

test "a hand that joins the crew is saved, or else the page says that it isn't" {
  set_time_limit(120s)
  tab = return_to([blob()])
  for name in ["One", "Two"] {
    (arrival, is_full) = (each(Arrival.all), each(false, true))
    if arrival == :brought_back {
      send_a_blob(tab, name)
      tab.click("Retire {name}")
    }

    tab.set_storage_full(is_full)
    if arrival == :sent { send_a_blob(tab, name) } else { tab.click("Bring back") }
    expect names(tab)[0] == name and says_unsaved(tab, name) != is_saved(tab, name)
    expect not names(tab).any(other => says_unsaved(tab, other) and is_saved(tab, other))
    if name == "One" and each(false, true) { dismiss_messages(tab) }
  }
}

test "any other change that can't be saved is said not to be, until one is" {
  tab = return_to([], crew: [Design { id: "a", name: "Al", paint: :red, strokes: [blob()] }])
  change = each(
    ["Scribble one for me", "Scribble one for me"],
    ["Green", "Blue"],
    ["Retire Al", "Bring back"],
  )
  tab.set_storage_full(true)
  tab.click(change[0])
  expect tab.is_visible("Your changes couldn't be saved on this device.")
  tab.set_storage_full(false)
  tab.click(change[1])
  expect not tab.is_visible("Your changes couldn't be saved on this device.")
}

test "the warning copies the hand's link, and goes if the hand retires" {
  tab = return_to([])
  tab.set_storage_full(true)
  for name in ["One", "Two"] { send_a_scribble(tab, name) }
  wait(60s)
  tab.click("Retire Two")
  expect says_unsaved(tab, "One") and not says_unsaved(tab, "Two")
  tab.click("Copy link")
  expect link.unpack(copied_code(tab))?.name == "One"
}

test "an unsaved hand that's too big for a link isn't promised one" {
  tab = return_to([blob()] + List.filled(200, leg(10.0, 0.0)))
  tab.set_storage_full(true)
  tab.click("Send to work")
  expect tab.is_visible("Sprocket isn't saved, and has too much ink to fit in a link.")
}

test "what's said of full storage is all on the screen and clear of the tally, whatever the name" {
  set_time_limit(120s)
  (width, height) = each((390, 720), (844, 390), (1280, 800))
  tab = return_to([])
  tab.resize(width, height)
  tab.click("Pause")
  tab.set_storage_full(true)
  for name in ["One", "Two", "Three", "W".repeat(20)] {
    send_a_scribble(tab, name)
    wait(1s)
    tally_box = tab.bounding_box(css(".tally"))
    expect not tab.bounding_boxes(css(".toasts, #notices")).any(box => box.overlaps(tally_box))

    list = tab.bounding_box(css(".toasts"))
    warning = tab.bounding_box(css(".toast", showing: "{name} isn't saved"))
    expect list.y <= warning.y and warning.y + warning.height <= list.y + list.height
    expect not tab.overflows_horizontally(css(".toast", showing: "{name} isn't saved"))
  }

  // Messages could spill out of their list. Pointing at the tally fails if one of them covers it.
  for _ in 0..12 {
    tab.scroll_by(css("html"), 0.0, 70.0)
    wait(300ms)
    box = tab.bounding_box(css(".tally"))
    if 0.0 <= box.y <= F64(height) - box.height {
      tab.point_at(css(".tally"), box.width - 5.0, 10.0)
    }
  }
}

test "a saved crew that's been damaged gives way to the regulars" {
  tab = open_tab("/")
  tab.store(:local, "crew", `[{"id":"a","name":"Ghost","paint":"red","strokes":[]}]`)
  tab.reload()
  expect names(tab) == regular_names
}

test "bringing back a hand that's already back doesn't make two of it" {
  tab = open_tab("/")
  tab.click("Retire Boing")

  // Clearing the site's data brings back the regulars.
  tab.store(:local, "crew", none)
  tab.click("Bring back")
  expect names(tab) == regular_names
}

fn saved_text(tab: BrowserTab) -> Text { tab.stored(:local, "crew") else panic("no crew is saved") }

fn notices(tab: BrowserTab) -> List<Text> { tab.texts(css("#crew-title ~ .alert")) }

test "one damaged hand leaves the rest of the crew at work, and isn't thrown away" {
  tab = open_tab("/")
  for name in ["One", "Two", "Three"] { send_a_scribble(tab, name) }
  twos_strokes = json.encode(json.decode<List<Design>>(saved_text(tab))[1].strokes)
  spoiled = saved_text(tab).replace(`"Two","paint":"yellow"`, `"Two","paint":"teal"`)
  tab.store(:local, "crew", spoiled)
  tab.reload()
  expect names(tab) == ["Three", "One"] + regular_names
  expect notices(tab) == ["1 saved hand couldn't be read."]

  send_a_scribble(tab, "Four")
  tab.click("Retire Ratchet")
  tab.reload()
  expect names(tab) == ["Four", "Three", "One"] + regular_names[1..]
  expect saved_text(tab).contains(twos_strokes) and notices(tab).is_empty()
}

test "the page says when the saved crew can't be read, but not when it's new or empty" {
  tab = open_tab("/")
  tab.store(:local, "crew", "oops")
  tab.reload()
  expect names(tab) == regular_names
  expect notices(tab) == ["The saved crew couldn't be read, so the regulars are standing in."]

  fresh = open_tab("/", browser: "fresh")
  expect notices(fresh).is_empty()
  for name in regular_names { fresh.click("Retire {name}") }
  fresh.reload()
  expect names(fresh).is_empty() and notices(fresh).is_empty()
}

type Change = send | retire | retire_and_bring_back

test "damage to a hand never costs another, and its remains outlast every change" {
  set_time_limit(120s)
  first = each(0..Damage.all.size)
  var crew =
    List.filled_by(8, i => Design { id: "{i}", name: "No. {i}", paint: :red, strokes: [blob()] })
  tab = return_to([], crew: crew)
  tab.click("Pause")
  var sent = List<Text>(), remains = List<Text>()
  for round, change in Change.all {
    damage = Damage.all[(first + round) % Damage.all.size]
    entry = json.encode(crew.remove(first % crew.size))
    remains.push(damaged(entry, damage))
    tab.store(:local, "crew", saved_text(tab).replace(entry, remains[round]))
    tab.reload()
    expect names(tab) == sent + crew.map(design => design.name)
    expect notices(tab) == ["1 saved hand couldn't be read."]

    match change {
      :send => {
        send_a_scribble(tab, "New {round}")
        sent.insert(0, "New {round}")
      }
      :retire => tab.click("Retire {crew.remove(0).name}")
      :retire_and_bring_back => {
        tab.click("Retire {crew[1].name}")
        tab.click("Bring back")
      }
    }

    tab.reload()
    expect names(tab) == sent + crew.map(design => design.name)
    expect remains.all(text => saved_text(tab).contains(as_kept(text))) and notices(tab).is_empty()
  }
}
