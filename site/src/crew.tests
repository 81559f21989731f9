import json
import test_tabs { BrowserTab, css, open_tab, wait }
import ./saved_crew { Damage, as_kept, damaged }
import ./scribbles { blob, leg }
import ./visitor { crew_names, draw, regular_names, return_to, send_a_scribble, stored_crew, tally }

with test_tabs

test "a finished hand joins the parade in its paint, and is still there after a reload" {
  set_time_limit(120s)
  tab = open_tab("/")
  expect tab.is_disabled("Send to work")
  draw(tab, [blob(), leg(330.0, 150.0), leg(360.0, 35.0), leg(390.0, 150.0)])
  tab.click("Green")
  tab.type("Name", "  Thing ")
  tab.click("Send to work")
  expect tally(tab) == "Nothing drawn yet." and tab.value("Name") == ""
  wait(1s)
  expect tab.attribute(css(".marcher", text: "Thing"), "style")?.contains("#6cc070") == true
  tab.reload()
  expect crew_names(tab) == ["Thing"] + regular_names
  expect tab.texts(css(".member p"))[0] == "Strut · 3 fingers"
}

test "a double click sends one hand, and unnamed hands get different names" {
  tab = open_tab("/")
  tab.click("Scribble one for me")
  tab.double_click("Send to work")
  send_a_scribble(tab, " ")
  expect crew_names(tab) == ["Wiggles", "Sprocket"] + regular_names
  expect tab.is_visible("The crew (8)")
}

test "Enter in the name field sends nothing from a blank board" {
  tab = open_tab("/")
  tab.type("Name", "Nobody")
  tab.press_in("Name", "enter")
  expect crew_names(tab) == regular_names and tab.value("Name") == "Nobody"
}

test "a retired hand leaves the parade, and can be brought back to its place" {
  tab = open_tab("/")
  expect tab.texts(css(".marcher .name")).has("Boing")
  tab.click("Retire Boing")
  expect not crew_names(tab).has("Boing") and not tab.texts(css(".marcher .name")).has("Boing")
  tab.click("Bring back")
  expect crew_names(tab) == regular_names
}

test "an empty crew says so, and stays empty" {
  tab = open_tab("/")
  for name in regular_names { tab.click("Retire {name}") }
  tab.reload()
  expect tab.is_visible("Nobody has come to work. Scribble a hand, and send it in.")
  expect tab.count(css(".marcher")) == 0
}

test "two tabs share a crew, but each has its own board" {
  (first, second) = (open_tab("/"), open_tab("/"))
  second.click("Scribble one for me")
  first.click("Retire Ratchet")
  send_a_scribble(first, "Lefty")
  second.click("Send to work")
  first.click("Bring back")
  expect crew_names(first).sorted() == (regular_names + ["Lefty", "Sprocket"]).sorted()
  expect crew_names(second) == crew_names(first)
}

test "a saved crew that's been damaged gives way to the regulars" {
  tab = open_tab("/")
  tab.store(:local, "crew", `[{"id":"a","name":"Ghost","paint":"red","strokes":[]}]`)
  tab.reload()
  expect crew_names(tab) == regular_names
}

test "bringing back a hand that's already back doesn't make two of it" {
  tab = open_tab("/")
  tab.click("Retire Boing")

  // Clearing the site's data brings back the regulars.
  tab.store(:local, "crew", none)
  tab.click("Bring back")
  expect crew_names(tab) == regular_names
}

fn notices(tab: BrowserTab) -> List<Text> { tab.texts(css("#crew-title ~ .alert")) }

test "one damaged hand leaves the rest of the crew at work, and isn't thrown away" {
  tab = open_tab("/")
  for name in ["One", "Two", "Three"] { send_a_scribble(tab, name) }
  twos_strokes = json.encode(json.decode<List<Design>>(stored_crew(tab))[1].strokes)
  spoiled = stored_crew(tab).replace(`"Two","paint":"yellow"`, `"Two","paint":"teal"`)
  tab.store(:local, "crew", spoiled)
  tab.reload()
  expect crew_names(tab) == ["Three", "One"] + regular_names
  expect notices(tab) == ["1 saved hand couldn't be read."]

  send_a_scribble(tab, "Four")
  tab.click("Retire Ratchet")
  tab.reload()
  expect crew_names(tab) == ["Four", "Three", "One"] + regular_names[1..]
  expect stored_crew(tab).contains(twos_strokes) and notices(tab).is_empty()
}

test "the page says when the saved crew can't be read, but not when it's new or empty" {
  tab = open_tab("/")
  tab.store(:local, "crew", "oops")
  tab.reload()
  expect crew_names(tab) == regular_names
  expect notices(tab) == ["The saved crew couldn't be read, so the regulars are standing in."]

  fresh = open_tab("/", browser: "fresh")
  expect notices(fresh).is_empty()
  for name in regular_names { fresh.click("Retire {name}") }
  fresh.reload()
  expect crew_names(fresh).is_empty() and notices(fresh).is_empty()
}

type Change = send | retire | retire_and_bring_back

test "damage to a hand never costs another, and its remains outlast every change" {
  set_time_limit(120s)
  first = each(0..Damage.all.size)
  var crew =
    List.filled_by(8, i => Design { id: "{i}", name: "No. {i}", paint: :red, strokes: [blob()] })
  tab = return_to([], crew: crew)
  tab.click("Pause")
  var sent = List<Text>(), remains = List<Text>()
  for round, change in Change.all {
    damage = Damage.all[(first + round) % Damage.all.size]
    entry = json.encode(crew.remove(first % crew.size))
    remains.push(damaged(entry, damage))
    tab.store(:local, "crew", stored_crew(tab).replace(entry, remains[round]))
    tab.reload()
    expect crew_names(tab) == sent + crew.map(design => design.name)
    expect notices(tab) == ["1 saved hand couldn't be read."]

    match change {
      :send => {
        send_a_scribble(tab, "New {round}")
        sent.insert(0, "New {round}")
      }
      :retire => tab.click("Retire {crew.remove(0).name}")
      :retire_and_bring_back => {
        tab.click("Retire {crew[1].name}")
        tab.click("Bring back")
      }
    }

    tab.reload()
    expect crew_names(tab) == sent + crew.map(design => design.name)
    expect remains.all(text => stored_crew(tab).contains(as_kept(text))) and notices(tab).is_empty()
  }
}
