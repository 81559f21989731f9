import test_tabs { css, open_tab }
import ./scribbles { high_blob }
import ./visitor { copied_code, on_the_board, open_as_friend, tally }

with test_tabs

test "a friend who opens a link gets the same hand, and a reload doesn't undo their changes" {
  mine = open_tab("/")
  mine.click("Scribble one for me")
  (parts, palm) = (tally(mine), mine.attribute(css(".sheet .palm"), "d"))
  mine.click("Purple")
  mine.type("Name", "Zoë #1")
  mine.click("Send to work")
  mine.click("Copy a link to Zoë #1")

  expect (mine.copied() else "").starts_with("http")
  theirs = open_as_friend(copied_code(mine))
  expect tally(theirs) == parts and theirs.attribute(css(".sheet .palm"), "d") == palm
  expect theirs.value("Name") == "Zoë #1" and theirs.is_checked("Purple")
  theirs.click("Clear")
  theirs.reload()
  expect tally(theirs) == "Nothing drawn yet."
}

test "README.md's example opens as it says" {
  tab = open_tab("/#62-blue.5275737479.bo50au6g966g8c50963kau3kbo50.966g8caa.au6gboaa")
  expect tab.is_visible("Someone sent you a hand! It's on the drawing board.")
  expect tally(tab) == "3 strokes: 1 palm, 2 fingers, 0 decorations"
  expect tab.texts(css(".verdict")) == ["Strut. Two long fingers take turns, like legs."]
  tab.click("Send to work")
  expect tab.is_visible("Rusty is off to work!")
}

test "a broken link says so, and leaves the board alone" {
  tab = open_tab("/")
  tab.click("Scribble one for me")
  parts = tally(tab)
  tab.visit("/#red.41.00")
  expect tab.is_visible("That link doesn't hold a whole hand.") and tally(tab) == parts
}

test "remixing copies a hand to the board, and leaves it on the crew" {
  tab = open_tab("/")
  tab.click("Remix Skitter")
  expect tab.has_text(css(".verdict"), "Scuttle.") and tab.is_checked("Yellow")
  expect tab.texts(css(".order")) == ["Step order: 2 + 4 + 6 → 1 + 3 + 5"]
  tab.click("Send to work")
  expect tab.is_visible("The crew (7)") and tab.is_visible("Remix Skitter")
}

test "a link that has lost its end says so, and isn't opened as part of a hand" {
  mine = open_tab("/")
  mine.click("Copy a link to Ratchet")
  code = copied_code(mine)
  theirs = open_as_friend(code.first_bytes(code.size - 4))
  expect tally(theirs) == "Nothing drawn yet."
  expect theirs.is_visible("That link doesn't hold a whole hand.")
}

// The page won't make a link with too long a name, so this adds its letters by hand.
fn code_for_as(letters: Int) -> Text {
  plain = link.pack(Gift { name: "", paint: :red, strokes: [high_blob()] }) else panic("it fits")
  parts = "red.{"41".repeat(letters)}.{plain.cut_last('.').1 else panic("it has a stroke")}"
  "{parts.size}-{parts}"
}

test "a link opens with a name of 20 letters, and is refused with one of 21" {
  opened = open_tab("/#{code_for_as(20)}")
  expect opened.value("Name") == "A".repeat(20) and on_the_board(opened) == [high_blob()]

  refused = open_as_friend(code_for_as(21))
  expect refused.is_visible("That link doesn't hold a whole hand.")
  expect tally(refused) == "Nothing drawn yet."
}
