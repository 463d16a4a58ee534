import test_tabs { BrowserTab, css, open_tab, wait }
import ../helpers { open_with, text, verdict }
import ../rules/samples { living_room }
import ../rules/space { Space }
import ../rules/survey { Survey }

with test_tabs

fn month(tab: BrowserTab) -> Text { text(tab, ".viewer figure h3") }

fn outcome(tab: BrowserTab) -> Text { text(tab, ".outcome") }

fn named_layers(tab: BrowserTab) -> List<Text> { tab.texts(css(".viewer figure li")) }

fn passes_through(tab: BrowserTab, curve: Str, point: Str) -> Bool {
  tab.attribute(css(".profile > .{curve}"), "d")?.contains("L{point}L") == true
}

test "it opens on the recommendation, in its wettest month" {
  tab = open_with(Survey.example(), "advice")
  expect tab.value("Insulation to look at") == "cork" and month(tab) == "March"
  expect tab.texts(css(".sizes [aria-pressed=true]")) == ["80 mm Dries out"]
  expect tab.texts(css(".month-note")) == [
    "At the end of March, the wall holds 395 g/m². It's wettest between the sandstone and the lime plaster.",
  ]

  // 395 g of the 500 g limit, which is the top of the chart.
  expect tab.attribute(css("[aria-pressed=true] .bar"), "style")?.contains("0.79 *") == true
}

test "the cross section names each layer in order, on a phone too" {
  tab = open_with(living_room(100), "advice")
  width = each(1280, 360)
  tab.resize(width, 740)
  expect named_layers(tab) == [
    "Sandstone 200 mm", "Rubble core 120 mm", "Sandstone 180 mm", "Lime plaster 20 mm",
    "Lime bonding coat new 10 mm", "Cork new 80 mm", "Lime plaster new 10 mm",
  ]
  for box in tab.bounding_boxes(css(".viewer figure li > span")) {
    expect 0.0 <= box.x and box.x + box.width <= F64(width)
  }
}

test "the layers that are named are those of the choice that's being looked at" {
  space = Space { inside_mm: 100, outside_mm: 120, may_change_outside: true }
  tab = open_with(Survey { ..living_room(100), space }, "advice")
  tab.type("Insulation to look at", "Rendered polystyrene")
  tab.click("100 mm Dries out")
  expect named_layers(tab) == [
    "Acrylic render new 8 mm", "Polystyrene new 100 mm", "Adhesive new 10 mm", "Sandstone 200 mm",
    "Rubble core 120 mm", "Sandstone 180 mm", "Lime plaster 20 mm",
  ]
}

test "January's curves meet at the back of the stone, and water is drawn there" {
  tab = open_with(Survey.example(), "advice")
  tab.click("January: 297 g/m²")
  expect tab.texts(css(".profile .air text")) == ["Outside", "4", "2", "Room", "20", "11"]

  // That's 500 mm of 620 across the drawing, and 6.64 °C on an axis from 0 to 25.
  expect passes_through(tab, "upper", "529.2 256.8") and passes_through(tab, "lower", "529.2 256.8")
  expect tab.count(css(".profile .water")) == 2
  expect tab.count(css(".water[data-mm='500'], .water[data-mm='530']")) == 2

  // The same place is at 976.8 Pa, on an axis from 500 to 2500.
  tab.click("Vapor")
  expect tab.texts(css(".profile .air text")) == ["Outside", "813", "699", "Room", "2337", "1286"]
  expect passes_through(tab, "upper", "529.2 264.1") and passes_through(tab, "lower", "529.2 264.1")

  tab.click("August: 0 g/m²")
  expect tab.count(css(".profile .water")) == 0
  expect tab.is_visible("At the end of August, the wall is dry.")
}

test "each thickness says why it passes or not, and looking doesn't change the advice" {
  tab = open_with(Survey.example(), "advice")
  tab.click(css(".system button", text: "Wood fiber board"))
  expect tab.is_focused(css("#explorer"))
  expect tab.texts(css(".sizes button")) == [
    "20 mm Dries out", "40 mm Dries out", "60 mm Gets too wet", "80 mm Gets too wet",
    "100 mm Doesn't fit",
  ]
  tab.click("60 mm Gets too wet")
  expect outcome(tab)
    == "Gets too wet. It does dry, but its peak of 1,089 g/m² is past the limit of 1,000 g/m²."
  expect tab.texts(css(".profile .total")) == ["600 mm in all"]
  tab.click("100 mm Doesn't fit")
  expect outcome(tab) == "Doesn't fit. With its finishes it takes 120 mm, and you can spare 100 mm."
  expect verdict(tab) == "80 mm of cork board, inside"
}

test "in a bathroom, the same cork gains water each year, far past its limit" {
  var survey = Survey.example()
  (survey.setting.room, survey.setting.airing) = (:bathroom, :windows)
  tab = open_with(survey, "advice")
  tab.type("Insulation to look at", "Cork board")
  tab.click("80 mm Never dries")
  expect outcome(tab)
    == "Never dries. Water is left over at the end of summer, and the second year adds 875 g/m² to it."

  // The limit is 500 g, and the chart goes up to the peak of 2,140 g.
  expect tab.attribute(css(".limit"), "style")?.contains("0.234 *") == true
}

test "the year plays through, and stops for the button or a chosen month" {
  tab = open_with(Survey.example(), "advice")
  tab.click("Play the year")
  wait(2s)
  expect month(tab) == "December"
  tab.click("May: 281 g/m²")
  wait(3s)
  expect month(tab) == "May"
  tab.click("Play the year")
  tab.click("Stop")
  wait(3s)
  expect month(tab) == "October"
  tab.click("Play the year")
  wait(12s)
  expect month(tab) == "September" and tab.is_visible("Play the year")
}

test "a choice that's ruled out from another tab gives way to the recommendation" {
  var survey = Survey.example()
  survey.space.may_change_outside = true
  tab = open_with(survey, "advice")
  tab.type("Insulation to look at", "Rendered polystyrene")
  open_tab("/?step=space").click("We'd be willing, and allowed, to cover the outside")
  expect tab.value("Insulation to look at") == "cork"
}

test "the year in figures matches an independent calculation" {
  tab = open_with(Survey.example(), "advice")
  tab.click("The year in figures")
  expect tab.count(css("#months tbody tr")) == 12
  expect tab.texts(css("#months tbody tr:nth-child(4) > *"))
    == ["January", "4", "55", "6.6", "100", "297"]
  expect tab.texts(css("#months tbody tr:nth-child(11) > *"))
    == ["August", "17", "69", "17.5", "81", "0"]
}
