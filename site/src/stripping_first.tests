// What a family is told when old finishes come off first, from the ticks to the sheet.
import test_tabs { BrowserTab, css }
import ./helpers { choose, open_with, ticked, toggle }
import ./rules/insulation { Side, Spare }
import ./rules/samples { lined_rubble, living_room }
import ./rules/survey { Survey }
import ./rules/wall { Preset, Wall }

with test_tabs

fn open_advice(wall: Wall, inside_mm: Spare) -> BrowserTab {
  open_with(Survey { ..living_room(inside_mm), wall }, "advice")
}

// Goes to the Space step, clicks one layer, and comes back. Returns all that's then ticked.
fn retick(tab: BrowserTab, side: Side, layer: Str) -> List<Text> {
  tab.click("Space")
  toggle(tab, side, layer)
  found = ticked(tab)
  tab.click("Advice")
  found
}

fn text(tab: BrowserTab, selector: Str) -> Text { tab.texts(css(selector)).join(" ") }

fn verdict(tab: BrowserTab) -> Text { text(tab, ".verdict h2") }

fn space(tab: BrowserTab) -> Text { tab.texts(css(".figures > div > *"))[3..5].join(" ") }

test "each layer that's ticked makes room, but a tide line still comes first" {
  tab = open_advice(lined_rubble([(:paint, 1)], ticked: 1), 98)
  expect verdict(tab) == "40 mm of foil-faced foam board, inside"
  expect space(tab) == "Space it takes 58 mm"
  expect retick(tab, :inside, "Lime plaster") == ["Plastic paint", "Lime plaster"]
  expect tab.texts(css(".recommended > div > *"))[1..3] == [
    "First strip the plastic paint and lime plaster off the inside.",
    "80 mm of cork board, inside",
  ]
  expect space(tab) == "Space it takes 79 mm"
  expect text(tab, ".sum") == "521 mm old − 21 mm stripped + 100 mm new = 600 mm"
  expect retick(tab, :inside, "Plastic paint") == []
  expect retick(tab, :inside, "Lime plaster") == ["Plastic paint", "Lime plaster"]
  tab.click("100 mm Doesn't fit")
  expect text(tab, ".outcome").ends_with("it takes 99 mm, and you can spare 98 mm.")
  tab.click("Damp")
  choose(tab, "tide", "Yes")
  tab.click("Advice")
  expect verdict(tab) == "Repair first, insulate later"
}

test "a lining that's thinner than the dry lining it replaces gives space back" {
  tab = open_advice(lined_rubble([(:air_gap, 25), (:plasterboard, 13)]), 0)
  expect retick(tab, :inside, "Plasterboard") == ["Plasterboard", "Air gap"]
  expect verdict(tab) == "30 mm of hemp-lime plaster, inside"
  expect space(tab) == "Space it gives back 3 mm"
  expect text(tab, "#comparison td").contains("30 mm gives back 3 mm")
  expect tab.texts(css(".verdict dd"))[..2] == ["12% less", "From 1.24 to 1.10 W/m²K"]
  expect text(tab, ".sum") == "558 mm old − 38 mm stripped + 35 mm new = 555 mm"
  expect retick(tab, :inside, "Lime plaster").size == 3
  expect verdict(tab) == "25 mm of foil-faced foam board, inside"
  expect space(tab) == "Space it gives back 14 mm"
}

test "granite is lined once its gypsum is off, and takes more rain without its render" {
  tab = open_advice(Preset.granite.wall(), 85)
  expect verdict(tab) == "Leave this wall as it is, for now"
  expect text(tab, ".ruled-out").starts_with("Left out, as the gypsum plaster would have to go")
  expect retick(tab, :inside, "Gypsum plaster").size == 1
  expect verdict(tab) == "80 mm of cork board, inside" and space(tab) == "Space it takes 85 mm"
  expect text(tab, ".drying").starts_with("Water peaks at 246 g/m² in March")
  expect retick(tab, :outside, "Cement render").size == 2
  expect verdict(tab) == "80 mm of cork board, inside" and space(tab) == "Space it takes 85 mm"
  expect text(tab, ".drying").starts_with("Water peaks at 292 g/m²")
  expect text(tab, ".sum") == "585 mm old − 35 mm stripped + 100 mm new = 650 mm"
  expect text(tab, ".strip-first")
    == "First strip the gypsum plaster off the inside, and the cement render off the outside."

  // The list marks what comes off, but both cross sections are of the finished wall.
  layers = tab.texts(css(".build-up li"))
  expect layers == [
    "Cement render comes off 20 mm", "Granite 550 mm", "Gypsum plaster comes off 15 mm",
    "Lime bonding coat new 10 mm", "Cork new 80 mm", "Lime plaster new 10 mm",
  ]
  expect tab.texts(css(".viewer figure li")) == layers.filter(it => not it.contains("comes off"))
  for drawing in [".build-up", ".profile"] {
    expect tab.count(css("{drawing} .band")) == 4
      and text(tab, "{drawing} .total") == "650 mm in all"
  }
}
