import test_tabs { css, open_tab }

with test_tabs

test "the buttons, the tabs and the browser's Back all move between steps" {
  tab = open_tab("/")
  expect tab.texts(css("h2")) == ["What is the wall made of?"] and not tab.is_visible("Back")
  tab.click("Next: Room")
  expect tab.texts(css("h2")) == ["How is the room used?"] and tab.is_focused(css("#content"))
  tab.click("Weather")
  tab.reload()
  expect tab.texts(css("h2")) == ["What weather does it face?"]
  tab.back()
  tab.click("Back")
  expect tab.texts(css("h2")) == ["What is the wall made of?"]
}

test "an address with no such step opens the first" {
  expect open_tab("/?step=roof").is_visible("What is the wall made of?")
}
