import test_tabs { BrowserTab, css, open_tab }
import ../helpers { choose, open_with }
import ../rules/insulation { Space }
import ../rules/layers { Layer }
import ../rules/survey { Survey }
import ../rules/wall { Wall }

with test_tabs

fn verdict(tab: BrowserTab) -> Text { tab.texts(css(".verdict h2")).join("") }

fn tasks(tab: BrowserTab) -> List<Text> { tab.texts(css(".tasks strong")) }

fn shows_insulation(tab: BrowserTab) -> Bool { tab.screen().lower_ascii().contains("cork") }

test "the example's recommendation, figures and layers" {
  tab = open_with(Survey.example(), "advice")
  expect verdict(tab) == "80 mm of cork board, inside" and shows_insulation(tab)
  expect tab.texts(css(".verdict .drying"))
    == ["Water peaks at 395 g/m² in March, and is gone by the end of July."]
  expect tab.texts(css(".verdict dd"))
    == ["77% less", "From 1.75 to 0.40 W/m²K", "100 mm", "Of the 100 mm you can spare"]
  expect tab.texts(css(".build-up li")) == [
    "Sandstone 200 mm", "Rubble core 120 mm", "Sandstone 180 mm", "Lime plaster 20 mm",
    "Lime bonding coat new 10 mm", "Cork new 80 mm", "Lime plaster new 10 mm",
  ]
  expect tab.texts(css(".sum")) == ["520 mm old + 100 mm new = 620 mm"]
  expect tab.has_text(css(".reason"), "thinnest") and tab.has_text(css(".reason"), "condensation")
}

test "insulation outside is listed first, and measured against the space outside" {
  space = Space { inside_mm: 0, outside_mm: 90, may_change_outside: true }
  tab = open_with(Survey { ..Survey.example(), space }, "advice")
  expect verdict(tab) == "60 mm of rendered polystyrene, outside"
  expect tab.texts(css(".verdict dd"))[2..] == ["78 mm", "Of the 90 mm you can spare"]
  expect tab.texts(css(".build-up li"))[2..4] == ["Adhesive new 10 mm", "Sandstone 200 mm"]
  expect tab.has_text(css(".reason"), "seals the wall")
}

test "skipping to the advice gives none, until the damp questions are answered" {
  tab = open_tab("/?step=advice")
  expect verdict(tab) == "Answer the questions about damp first" and not shows_insulation(tab)
  tab.click("Go to the damp questions")
  choose(tab, "outside", "No")
  choose(tab, "tide", "Not sure")
  choose(tab, "stain", "Nothing")
  tab.click("Advice")
  expect verdict(tab) == "Rule out a leak first" and not shows_insulation(tab)
  expect tasks(tab) == ["Look along the foot of the wall"]
  tab.click("Damp")
  choose(tab, "tide", "No")
  tab.click("Advice")
  expect verdict(tab) == "80 mm of cork board, inside"
}

test "a leak that's reported in another tab takes the recommendation away" {
  tab = open_with(Survey.example(), "advice")
  other = open_tab("/?step=damp")
  choose(other, "timing", "After rain")
  choose(other, "tide", "Yes")
  expect verdict(tab) == "Repair first, insulate later" and not shows_insulation(tab)
  expect tasks(tab) == ["Find where the rain gets in", "Deal with the damp at the foot of the wall"]
}

test "a wall with no masonry is sent back" {
  wall = Wall(Layer { material: :plasterboard, mm: 13 })
  tab = open_with(Survey { ..Survey.example(), wall }, "advice")
  expect verdict(tab) == "This isn't a solid wall yet"
  tab.click("Go to the wall questions")
  expect tab.is_visible("What is the wall made of?")
}

test "with no room to spare, nothing is recommended" {
  tab = open_with(Survey { ..Survey.example(), space: Space { inside_mm: 34 } }, "advice")
  expect verdict(tab) == "Leave this wall as it is, for now"
  expect tasks(tab) == ["Spare more space inside", "Cover the outside"]
  expect tab.texts(css(".tasks p"))[0] == "The advice would then be 80 mm of cork board, inside."
}

test "the thickest and the thinnest walls both get advice that adds up" {
  set_time_limit(120s)
  (mm, sum) = each((1500, "12000 mm old"), (1, "107 mm old"))
  var wall = Wall(Layer { material: :granite, mm: max(mm, 100) })
  for _ in 0..7 { wall.insert(8, Layer { material: :boards, mm }) }
  space = Space { may_change_outside: true }
  tab = open_with(Survey { ..Survey.example(), wall, space }, "advice")
  expect tab.has_text(css(".sum"), sum) and tab.count(css(".profile .band")) >= 10
}

// The resistance is 0.17 + 1.47 / 0.13 + 0.5 / 1.5 = 11.81, and the lining adds 0.03 / 0.09 +
// 0.005 / 0.7 = 0.34. That saves 2.8%, though 0.08 is 5.5% less than 1 / 11.81.
test "the heat that's saved isn't worked out from a rounded figure" {
  var wall = Wall(Layer { material: :boards, mm: 1470 })
  wall.insert(1, Layer { material: :sandstone, mm: 500 })
  tab = open_with(Survey { ..Survey.example(), wall, space: Space { inside_mm: 35 } }, "advice")
  expect verdict(tab) == "30 mm of hemp-lime plaster, inside"
  expect tab.texts(css(".verdict dd"))[..2] == ["3% less", "From 0.08 to 0.08 W/m²K"]
}
