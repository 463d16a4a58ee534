import test_tabs { BrowserTab, css, open_tab }

with test_tabs

fn zones(tab: BrowserTab) -> List<Text> { tab.texts(css(".zone text")) }

test "neither space is filled in for the family, or drawn" {
  tab = open_tab("/?step=space")
  tab.click("We'd be willing, and allowed, to cover the outside")
  for name in ["Space inside", "Space outside"] {
    expect tab.value("{name}, in millimeters") == ""
    expect tab.attribute(name, "aria-valuetext") == "Not given"
  }

  expect zones(tab) == []
}

test "the slider, the field and the drawing agree" {
  tab = open_tab("/?step=space")
  tab.type("Space inside", "60")
  expect tab.value("Space inside, in millimeters") == "60" and zones(tab) == ["60 mm"]
  tab.type("Space inside, in millimeters", "73")
  tab.press("enter")
  expect tab.value("Space inside") == "73" and zones(tab) == ["73 mm"]
}

test "a space that's out of range is turned down" {
  tab = open_tab("/?step=space")
  tab.type("Space inside, in millimeters", each("", "-1", "201", "7.5"))
  tab.focus("Back")
  expect tab.value("Space inside, in millimeters") == "" and zones(tab) == []
}

test "space outside is only asked about if the outside may change" {
  tab = open_tab("/?step=space")
  expect not tab.is_visible("Space outside, in millimeters")
  tab.click("We'd be willing, and allowed, to cover the outside")
  expect tab.is_visible("Space outside, in millimeters")
  tab.type("Space outside", "90")
  tab.type("Space inside", "100")
  expect zones(tab) == ["90 mm", "100 mm"]
}
