import test_tabs { css, open_tab }
import ./helpers { choose, read_sheet, ticked, wall_total }

with test_tabs

test "saved answers that are damaged or out of range give a fresh start" {
  tab = open_tab("/")
  too_thick = `{"wall":{"rows":[{"id":0,"layer":{"material":"brick","mm":1501}}]}}`
  tab.store(:local, "survey", each(`{"wall":{"rows":[]}}`, too_thick))
  tab.reload()
  expect wall_total(tab) == "520 mm"
}

test "answers that were saved when the spaces started with figures keep theirs" {
  saved = [
    `{"wall":{"rows":[{"id":0,"layer":{"material":"brick","mm":330}}]},"setting":{"climate":`,
    `"coast","exposure":"open","room":"bedroom","heating":"warm","airing":"windows"},"signs":`,
    `{"has_tide_line":"no","has_outside_fault":"no","stain":"clean"},"space":{"inside_mm":100,`,
    `"outside_mm":120,"may_change_outside":true}}`,
  ].join("")
  tab = open_tab("/?step=surveyor")
  if each(false, true) {
    tab.store(:session, "example", saved)
  } else {
    tab.store(:local, "survey", saved)
  }

  tab.reload()
  expect ["Wall", "Room", "Weather", "Damp", "Space"].map(topic => read_sheet(tab).fact(topic)) == [
    "From the outside in: old brick 330 mm.",
    "Bedroom, at 20 °C, aired by windows.",
    "Mild, wet coast. Exposure: open.",
    "Fault outside: no. Tide line: no. There's no stain higher up the wall.",
    "100 mm inside, or 120 mm outside.",
  ]
  expect tab.is_visible(css(".build-up")) and not tab.is_visible("Comes off")
}

test "answers that were saved before anything could be stripped have no ticks" {
  tab = open_tab("/?step=space")
  saved = [
    `{"stet_version":2,"wall":{"rows":[{"id":0,"layer":{"material":"brick","mm":330}},{"id":1,"layer":`,
    `{"material":"paint","mm":1}}]},"space":{"inside_mm":70}}`,
  ].join("")
  tab.store(:local, "survey", saved)
  tab.reload()
  expect tab.value("Space inside") == "70" and tab.is_visible("Plastic paint") and ticked(tab) == []
}

test "a space that wasn't given isn't filled in by saving" {
  tab = open_tab("/?step=damp")
  choose(tab, "tide", "No")
  tab.reload()
  tab.click("Surveyor")
  expect read_sheet(tab).fact("Damp").contains("Tide line: no.")
  expect read_sheet(tab).fact("Space").starts_with("Inside: not answered.")
}
