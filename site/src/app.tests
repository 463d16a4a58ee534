import test_tabs { css, open_tab }
import ./helpers { choose, read_and_copy_sheet, rule_out_damp, text, toggle, verdict }

with test_tabs

test "the buttons, the tabs and the browser's Back all move between steps" {
  tab = open_tab("/")
  expect tab.texts(css("h2")) == ["What is the wall made of?"] and not tab.is_visible("Back")
  tab.click("Next: Room")
  expect tab.texts(css("h2")) == ["How is the room used?"] and tab.is_focused(css("#content"))
  tab.click("Weather")
  tab.reload()
  expect tab.texts(css("h2")) == ["What weather does it face?"]
  tab.back()
  tab.click("Back")
  expect tab.texts(css("h2")) == ["What is the wall made of?"]
}

test "an address with no such step opens the first" {
  expect open_tab("/?step=roof").is_visible("What is the wall made of?")
}

test "a family goes from the first question to the surveyor's sheet" {
  tab = open_tab("/")
  tab.click("Next: Room")
  choose(tab, "room", "Kitchen")
  choose(tab, "airing", "By a fan")
  for step in ["Weather", "Damp"] { tab.click("Next: {step}") }
  rule_out_damp(tab)
  tab.click("Next: Space")
  tab.type("Space inside", "60")
  tab.click("Next: Advice")
  expect verdict(tab) == "40 mm of foil-faced foam board, inside"
  tab.click("Next: Surveyor")
  expect tab.has_text(css(".to-ask"), "How will the joints and edges be sealed")
}

test "README.md's worked example runs as it's shown" {
  tab = open_tab("/")
  for label in ["Cemented granite", "Next: Room", "Next: Weather"] { tab.click(label) }
  choose(tab, "climate", "Mild, wet coast")
  tab.click("Next: Damp")
  rule_out_damp(tab)
  tab.click("Next: Space")
  tab.type("Space inside, in millimeters", "100")
  tab.click("Next: Advice")
  expect verdict(tab) == "Leave this wall as it is, for now"
  expect text(tab, ".ruled-out").starts_with("Left out, as the gypsum plaster would have to go")
  tab.click("Change what comes off the inside")
  expect verdict(tab) == "80 mm of cork board, inside"
  expect text(tab, ".drying")
    == "Water peaks at 222 g/m² in March, and is gone by the end of August."
  expect tab.texts(css(".verdict dd"))
    == ["81% less", "From 2.18 to 0.42 W/m²K", "85 mm", "Of the 100 mm you can spare"]
  tab.click("Next: Surveyor")
  sheet = read_and_copy_sheet(tab)
  expect sheet.fact("Wall").ends_with("cement render 20 mm, granite 550 mm, gypsum plaster 15 mm.")
  expect sheet.fact("Room") == "Living room, at 20 °C, aired by windows."
  expect sheet.questions.size == 8
  expect sheet.questions[6]
    == "Should the cement render come off, to let the wall dry? Warning: the advice depends on the cement render staying. Without it, this choice would fail, as the wall would never dry out."
}

test "random use never breaks the page" {
  set_time_limit(120s)
  tab = open_tab("/")
  if each(false, true) { tab.click("See an example") }
  tab.run_random_steps(80)
}

test "every step fits a phone" {
  set_time_limit(120s)
  tab = open_tab("/")
  tab.resize(360, 740)
  tab.click("See an example")
  if each(false, true) {
    tab.click("Space")
    toggle(tab, :inside, "Lime plaster")
  }

  for step in Step.all {
    tab.click(step.label)
    expect not tab.overflows_horizontally(css("html"))
  }
}
