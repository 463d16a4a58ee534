import test_tabs { css, open_tab }
import ./helpers { choose, rule_out_damp, toggle, verdict }

with test_tabs

test "the buttons, the tabs and the browser's Back all move between steps" {
  tab = open_tab("/")
  expect tab.texts(css("h2")) == ["What is the wall made of?"] and not tab.is_visible("Back")
  tab.click("Next: Room")
  expect tab.texts(css("h2")) == ["How is the room used?"] and tab.is_focused(css("#content"))
  tab.click("Weather")
  tab.reload()
  expect tab.texts(css("h2")) == ["What weather does it face?"]
  tab.back()
  tab.click("Back")
  expect tab.texts(css("h2")) == ["What is the wall made of?"]
}

test "an address with no such step opens the first" {
  expect open_tab("/?step=roof").is_visible("What is the wall made of?")
}

test "a family goes from the first question to the surveyor's sheet" {
  tab = open_tab("/")
  tab.click("Next: Room")
  choose(tab, "room", "Kitchen")
  choose(tab, "airing", "By a fan")
  for step in ["Weather", "Damp"] { tab.click("Next: {step}") }
  rule_out_damp(tab)
  tab.click("Next: Space")
  tab.type("Space inside", "60")
  tab.click("Next: Advice")
  expect verdict(tab) == "40 mm of foil-faced foam board, inside"
  tab.click("Next: Surveyor")
  expect tab.has_text(css(".to-ask"), "How will the joints and edges be sealed")
}

test "random use never breaks the page" {
  set_time_limit(120s)
  tab = open_tab("/")
  if each(false, true) { tab.click("See an example") }
  tab.run_random_steps(80)
}

test "every step fits a phone" {
  set_time_limit(120s)
  tab = open_tab("/")
  tab.resize(360, 740)
  tab.click("See an example")
  if each(false, true) {
    tab.click("Space")
    toggle(tab, :inside, "Lime plaster")
  }

  for step in Step.all {
    tab.click(step.label)
    expect not tab.overflows_horizontally(css("html"))
  }
}
