import test_tabs { open_tab }

with test_tabs

test "a drawing keeps its name and its paint through a reload" {
  tab = open_tab("/")
  tab.click("Scribble one for me")
  tab.click("Green")
  tab.type("Name", "Bob")
  tab.reload()
  expect tab.value("Name") == "Bob" and tab.is_checked("Green")
}
