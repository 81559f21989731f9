import test_tabs { BrowserTab, css, open_tab }
import ./link
import ./scribbles { blob, strutter }
import ./visitor { board_with, on_the_board }

with test_tabs

test "a drawing keeps its name and its paint through a reload" {
  tab = open_tab("/")
  tab.click("Scribble one for me")
  tab.click("Green")
  tab.type("Name", "Bob")
  tab.reload()
  expect tab.value("Name") == "Bob" and tab.is_checked("Green")
}

fn desk(tab: BrowserTab) -> (List<Text>, Text, List<Bool>) {
  (tab.texts(css(".desk")), tab.value("Name"), Paint.all.map(pot => tab.is_checked(pot.label)))
}

test "a reload leaves the whole desk as it was, whatever changed it last" {
  set_time_limit(120s)
  (tab, pot) = (open_tab("/"), each(Paint.green, Paint.pink))
  tab.set_frame_rate(4)
  tab.click("Scribble one for me")
  tab.click(pot.label)
  tab.type("Name", " Zoë ")
  match each("nothing", "a link", "Send to work", "Remix Grabs", "Clear", "Undo") {
    "nothing" => {}
    "a link" =>
      tab.visit("/#{link.pack(Gift { name: "Al", paint: :blue, strokes: [blob()] }) else ""}")
    button => tab.click(button)
  }

  before = desk(tab)
  tab.reload()
  expect desk(tab) == before
}

test "sending a hand moves on to the next paint, and a remix brings back its paint but no name" {
  set_time_limit(120s)
  tab = board_with(strutter())
  tab.click("Pink")
  tab.type("Name", "Kid")
  tab.click("Send to work")
  expect tab.is_checked("Red")
  tab.click("Remix Kid")
  expect tab.is_checked("Pink") and tab.value("Name") == "" and on_the_board(tab) == strutter()
}
