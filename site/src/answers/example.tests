import test_tabs { css, open_tab }
import ../helpers {
  choose, chosen, open_with, read_and_copy_sheet, read_sheet, saved_survey, verdict, wall_total,
}
import ../rules/samples { drawn_survey }

with test_tabs

test "the family can go back from the example, even after a second click" {
  tab = open_tab("/?step=damp")
  choose(tab, "tide", "Yes")
  tab.click("See an example")
  tab.click("See an example")
  expect verdict(tab) == "80 mm of cork board, inside"
  expect tab.is_visible(css(".example-note"))
  tab.click("Go to your own wall")
  tab.click("Advice")
  expect verdict(tab) == "Repair first, insulate later"
  expect not tab.is_visible(css(".example-note"))
}

test "the example's \"No\" to leaks doesn't pass for the family's own, once the wall is changed" {
  tab = open_tab("/")
  for label in ["See an example", "Wall", "Solid brick", "Surveyor"] { tab.click(label) }
  expect read_sheet(tab).fact("Damp").starts_with("Fault outside: no. Tide line: no.")
  expect tab.is_visible(css(".example-note"))
}

test "looking at the example doesn't erase the family's answers" {
  tab = open_tab("/?step=damp")
  choose(tab, "tide", "Yes")
  tab.click("See an example")
  tab.close()
  expect chosen(open_tab("/?step=damp"), "tide") == ["Yes"]
}

test "whatever is done in the example, it's marked as one and the family's answers are kept" {
  set_time_limit(120s)
  own = drawn_survey(1)
  tab = open_with(own, "wall")
  tab.click("See an example")
  (step, control) = each(
    ("Wall", css("button", text: "Solid brick")),
    ("Wall", css("[aria-label='Remove layer 2']")),
    ("Wall", css("button", text: "Add a layer")),
    ("Room", css("#room span", text: "Bedroom")),
    ("Weather", css("#exposure span", text: "Sheltered")),
    ("Damp", css("#stain span", text: "Nothing")),
    ("Space", css("[role=switch]")),
    ("Space", css(".finishes input")),
  )

  tab.click(step)
  tab.click(control)
  if each(false, true) { tab.reload() }
  expect tab.is_visible(css(".example-note")) and saved_survey(tab) == own
  tab.click("Surveyor")
  _ = read_and_copy_sheet(tab)
  expect tab.is_visible(css(".example-note"))
  expect tab.copied()?.starts_with("This is an example") == true
}

test "the example can be changed, and starts afresh when it's asked for again" {
  tab = open_tab("/")
  for label in ["See an example", "Wall", "Remove layer 2"] { tab.click(label) }
  expect wall_total(tab) == "400 mm"
  for label in ["See an example", "Wall"] { tab.click(label) }
  expect wall_total(tab) == "520 mm"
}
