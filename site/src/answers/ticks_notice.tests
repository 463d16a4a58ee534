import test_tabs { BrowserTab, css, open_tab }
import ../helpers { set_thickness, ticked, toggle, wall_total }

with test_tabs

fn tick_plaster(tab: BrowserTab) {
  tab.click("Space")
  toggle(tab, :inside, "Lime plaster")
  tab.click("Wall")
}

fn ticks(tab: BrowserTab) -> List<Text> {
  tab.click("Space")
  found = ticked(tab)
  tab.click("Wall")
  found
}

fn tells_of_ticks(tab: BrowserTab) -> Bool {
  tab.has_text(css(".notices"), "your ticks for what to strip were cleared")
}

test "a tick outlasts a new thickness, and comes back with the layer whose removal cleared it" {
  tab = open_tab("/")
  tick_plaster(tab)
  set_thickness(tab, 4, "30")
  expect not tells_of_ticks(tab) and ticks(tab) == ["Lime plaster"] and wall_total(tab) == "530 mm"
  tab.click("Remove layer 2")
  expect tells_of_ticks(tab) and ticks(tab) == [] and wall_total(tab) == "410 mm"
  tab.click("Undo")
  expect not tells_of_ticks(tab) and ticks(tab) == ["Lime plaster"] and wall_total(tab) == "530 mm"
}

test "each other change to the layers clears the ticks and says so, in the example too" {
  set_time_limit(120s)
  tab = open_tab("/")
  if each(false, true) { tab.click("See an example") }
  tick_plaster(tab)
  match each("Add a layer", "Remove layer 4", "Solid brick", "swap", "move") {
    "swap" => tab.type("Material of layer 1", "Granite")
    "move" => {
      tab.focus(css(".layers li:first-child > button"))
      for key in ["space", "down", "space"] { tab.press(key) }
    }
    button => tab.click(button)
  }

  expect tells_of_ticks(tab) and ticks(tab) == []
}

test "Undo brings the ticks back after a common wall, or starting over" {
  tab = open_tab("/")
  tick_plaster(tab)
  tab.click(each("Solid brick", "Start over"))
  tab.click("Rubble stone")
  expect ticks(tab) == []
  tab.click("Undo")
  expect ticks(tab) == ["Lime plaster"]
}

test "nothing is said of ticks that the family took off themselves" {
  tab = open_tab("/")
  for _ in 0..2 { tick_plaster(tab) }
  tab.click("Remove layer 2")
  expect not tells_of_ticks(tab)
}
