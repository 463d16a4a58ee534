import test_tabs { BrowserTab, css }
import ../helpers { open_with }
import ../rules/conditions { Setting }
import ../rules/model_advice { plain_advice }
import ../rules/survey { Survey }
import ../rules/wall { Preset }

with test_tabs

fn cells(tab: BrowserTab, number: Int) -> List<Text> {
  tab.texts(css("#comparison tbody td:nth-child({number})"))
}

test "each suitable choice is listed at its best thickness" {
  tab = open_with(Survey.example(), "advice")
  expect tab.texts(css(".system")) == [
    "Wood fiber board", "Cork board", "Hemp-lime plaster", "Calcium silicate board",
    "Mineral wool and membrane", "Foil-faced foam board",
  ]
  expect cells(tab, 2) == [
    "40 mm takes 60 mm", "80 mm takes 100 mm", "90 mm takes 95 mm", "50 mm takes 60 mm",
    "75 mm takes 89 mm", "40 mm takes 59 mm",
  ]
  expect cells(tab, 3) == ["0.64", "0.40", "0.63", "0.72", "0.40", "0.42"].map(it => "{it} W/m²K")
  expect cells(tab, 4) == [
    "801 g/m² limit 1,000", "395 g/m² limit 500", "489 g/m² limit 1,000", "668 g/m² limit 1,000",
    "144 g/m² limit 500", "88 g/m² limit 500",
  ]
  expect cells(tab, 5)[0] == "between the lime bonding coat and the wood fiber"
  expect cells(tab, 5)[1] == "between the sandstone and the lime plaster"
  expect cells(tab, 7)
    == ["Dries out", "Recommended", "Dries out", "Dries out", "Dries out", "Dries out"]
  expect tab.texts(css(".ruled-out li"))
    == ["Left out, as the outside won't be covered: rendered wood fiber, rendered polystyrene."]
}

test "sorting keeps each verdict and drawing with its choice" {
  tab = open_with(Survey.example(), "advice")
  tab.click("Most water")
  expect tab.texts(css(".system"))[2] == "Cork board" and cells(tab, 7)[2] == "Recommended"

  // The wettest of all fills the drawing's height in February, the fifth month.
  expect tab.attribute(css("#comparison tbody tr:nth-child(6) .line"), "d")?.contains("L25.0 2.0L")
    == true
}

test "a choice that never dries says so" {
  setting = Setting { climate: :upland, exposure: :exposed }
  tab = open_with(Survey { ..Survey.example(), setting }, "advice")
  expect cells(tab, 7)[4..] == ["Never dries", "Never dries"]
}

test "water in an outer jacket is placed in the jacket, and not in the wall behind it" {
  var survey = Survey.example()
  survey.setting = Setting { climate: :inland, room: :bathroom, airing: :seldom }
  (survey.wall, survey.space.may_change_outside) = (Preset.brick.wall(), true)

  // The model finds the polystyrene's water just behind its 8 mm of render.
  jacket = plain_advice(survey).best_thicknesses.last() else panic("polystyrene passes")
  expect jacket.choice.system == :outer_polystyrene and jacket.wettest_mm == 8
  expect cells(open_with(survey, "advice"), 5)[6..]
    == ["nowhere", "between the acrylic render and the polystyrene"]
}
