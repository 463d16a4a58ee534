import test_tabs { css, open_tab, wait }
import ./helpers {
  choose, chosen, open_with, read_and_copy_sheet, read_sheet, rule_out_damp, saved_survey, ticked,
  toggle, verdict,
}
import ./rules/samples { drawn_survey }
import ./rules/survey { Survey }

with test_tabs

test "the buttons, the tabs and the browser's Back all move between steps" {
  tab = open_tab("/")
  expect tab.texts(css("h2")) == ["What is the wall made of?"] and not tab.is_visible("Back")
  tab.click("Next: Room")
  expect tab.texts(css("h2")) == ["How is the room used?"] and tab.is_focused(css("#content"))
  tab.click("Weather")
  tab.reload()
  expect tab.texts(css("h2")) == ["What weather does it face?"]
  tab.back()
  tab.click("Back")
  expect tab.texts(css("h2")) == ["What is the wall made of?"]
}

test "an address with no such step opens the first" {
  expect open_tab("/?step=roof").is_visible("What is the wall made of?")
}

test "a family goes from the first question to the surveyor's sheet" {
  tab = open_tab("/")
  tab.click("Next: Room")
  choose(tab, "room", "Kitchen")
  choose(tab, "airing", "By a fan")
  for step in ["Weather", "Damp"] { tab.click("Next: {step}") }
  rule_out_damp(tab)
  tab.click("Next: Space")
  tab.type("Space inside", "60")
  tab.click("Next: Advice")
  expect verdict(tab) == "40 mm of foil-faced foam board, inside"
  tab.click("Next: Surveyor")
  expect tab.has_text(css(".to-ask"), "How will the joints and edges be sealed")
}

test "the family can go back from the example, even after a second click" {
  tab = open_tab("/?step=damp")
  choose(tab, "tide", "Yes")
  tab.click("See an example")
  tab.click("See an example")
  expect verdict(tab) == "80 mm of cork board, inside"
  expect tab.is_visible(css(".example-note"))
  tab.click("Go to your own wall")
  tab.click("Advice")
  expect verdict(tab) == "Repair first, insulate later"
  expect not tab.is_visible(css(".example-note"))
}

test "the example's \"No\" to leaks doesn't pass for the family's own, once the wall is changed" {
  tab = open_tab("/")
  for label in ["See an example", "Wall", "Solid brick", "Surveyor"] { tab.click(label) }
  expect read_sheet(tab).fact("Damp").starts_with("Fault outside: no. Tide line: no.")
  expect tab.is_visible(css(".example-note"))
}

test "looking at the example doesn't erase the family's answers" {
  tab = open_tab("/?step=damp")
  choose(tab, "tide", "Yes")
  tab.click("See an example")
  tab.close()
  expect chosen(open_tab("/?step=damp"), "tide") == ["Yes"]
}

test "whatever is done in the example, it's marked as one and the family's answers are kept" {
  set_time_limit(120s)
  own = drawn_survey(1)
  tab = open_with(own, "wall")
  tab.click("See an example")
  (step, control) = each(
    ("Wall", css("button", text: "Solid brick")),
    ("Wall", css("[aria-label='Remove layer 2']")),
    ("Wall", css("button", text: "Add a layer")),
    ("Room", css("#room span", text: "Bedroom")),
    ("Weather", css("#exposure span", text: "Sheltered")),
    ("Damp", css("#stain span", text: "Nothing")),
    ("Space", css("[role=switch]")),
    ("Space", css(".finishes input")),
  )

  tab.click(step)
  tab.click(control)
  if each(false, true) { tab.reload() }
  expect tab.is_visible(css(".example-note")) and saved_survey(tab) == own
  tab.click("Surveyor")
  _ = read_and_copy_sheet(tab)
  expect tab.is_visible(css(".example-note"))
  expect tab.copied()?.starts_with("This is an example") == true
}

test "the example can be changed, and starts afresh when it's asked for again" {
  tab = open_tab("/")
  for label in ["See an example", "Wall", "Remove layer 2"] { tab.click(label) }
  expect tab.texts(css(".wall-total strong")) == ["400 mm"]
  for label in ["See an example", "Wall"] { tab.click(label) }
  expect tab.texts(css(".wall-total strong")) == ["520 mm"]
}

test "starting over clears the answers, and Undo can't erase a leak that's reported after it" {
  tab = open_with(Survey.example(), "wall")
  tab.click("Start over")
  tab.click("Damp")
  expect chosen(tab, "stain") == [] and tab.is_visible("Undo")
  choose(each(tab, open_tab("/?step=damp")), "outside", "Yes")
  expect not tab.is_visible("Undo") and chosen(tab, "outside") == ["Yes"]
}

test "however many buttons replace the answers, and however slowly, Undo brings back the family's" {
  set_time_limit(120s)
  buttons = ["Solid brick", "Rubble stone", "Start over"]
  own = drawn_survey(1)
  tab = open_with(own, "wall")
  for _ in 0..each(1..=3) {
    tab.click(each(buttons))
    wait(1m)
  }

  tab.click("Undo")
  expect saved_survey(tab) == own and not tab.is_visible("Undo")
}

test "Undo goes back no further than the family's last change, or an offer that they dismissed" {
  tab = open_with(drawn_survey(1), "wall")
  tab.click("Rendered cob")
  tab.click(each("Add a layer", "Remove layer 1", "Dismiss"))
  latest = saved_survey(tab)
  for label in ["Solid brick", "Undo"] { tab.click(label) }
  expect saved_survey(tab) == latest
}

test "Undo outlasts a visit to the example, and never brings back any of it" {
  own = drawn_survey(1)
  tab = open_with(own, "wall")
  for label in ["Start over", "See an example", "Wall", "Solid brick", "Remove layer 2", "Undo"] {
    tab.click(label)
  }

  expect saved_survey(tab) == own and not tab.is_visible(css(".example-note"))
}

test "only the latest removal is offered back" {
  tab = open_tab("/")
  tab.click("Remove layer 4")
  tab.click("Remove layer 2")
  tab.click("Undo")
  expect tab.texts(css(".wall-total strong")) == ["500 mm"] and not tab.is_visible("Undo")
}

test "saved answers that are damaged give a fresh start" {
  tab = open_tab("/")
  tab.store(:local, "survey", `{"wall":{"rows":[]}}`)
  tab.reload()
  expect tab.texts(css(".wall-total strong")) == ["520 mm"]
}

test "answers that were saved when the spaces started with figures keep theirs" {
  saved = [
    `{"wall":{"rows":[{"id":0,"layer":{"material":"brick","mm":330}}]},"setting":{"climate":`,
    `"coast","exposure":"open","room":"bedroom","heating":"warm","airing":"windows"},"signs":`,
    `{"has_tide_line":"no","has_outside_fault":"no","stain":"clean"},"space":{"inside_mm":100,`,
    `"outside_mm":120,"may_change_outside":true}}`,
  ].join("")
  tab = open_tab("/?step=surveyor")
  if each(false, true) {
    tab.store(:session, "example", saved)
  } else {
    tab.store(:local, "survey", saved)
  }

  tab.reload()
  expect ["Wall", "Room", "Weather", "Damp", "Space"].map(topic => read_sheet(tab).fact(topic)) == [
    "From the outside in: old brick 330 mm.",
    "Bedroom, at 20 °C, aired by windows.",
    "Mild, wet coast. Exposure: open.",
    "Fault outside: no. Tide line: no. There's no stain higher up the wall.",
    "100 mm inside, or 120 mm outside.",
  ]
  expect tab.is_visible(css(".build-up")) and not tab.is_visible("Comes off")
}

test "answers that were saved before anything could be stripped have no ticks" {
  tab = open_tab("/?step=space")
  saved = [
    `{"stet_version":2,"wall":{"rows":[{"id":0,"layer":{"material":"brick","mm":330}},{"id":1,"layer":`,
    `{"material":"paint","mm":1}}]},"space":{"inside_mm":70}}`,
  ].join("")
  tab.store(:local, "survey", saved)
  tab.reload()
  expect tab.value("Space inside") == "70" and tab.is_visible("Plastic paint") and ticked(tab) == []
}

test "a space that wasn't given isn't filled in by saving" {
  tab = open_tab("/?step=damp")
  choose(tab, "tide", "No")
  tab.reload()
  tab.click("Surveyor")
  expect read_sheet(tab).fact("Damp").contains("Tide line: no.")
  expect read_sheet(tab).fact("Space").starts_with("Inside: not answered.")
}

test "random use never breaks the page" {
  set_time_limit(120s)
  tab = open_tab("/")
  if each(false, true) { tab.click("See an example") }
  tab.run_random_steps(80)
}

test "every step fits a phone" {
  set_time_limit(120s)
  tab = open_tab("/")
  tab.resize(360, 740)
  tab.click("See an example")
  if each(false, true) {
    tab.click("Space")
    toggle(tab, :inside, "Lime plaster")
  }

  for step in Step.all {
    tab.click(step.label)
    expect not tab.overflows_horizontally(css("html"))
  }
}
