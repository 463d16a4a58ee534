import random
import test_tabs { BrowserTab, css, open_tab }
import ../helpers { open_with, saved_survey, set_thickness, wall_total }
import ../rules/samples { drawn_survey }

with test_tabs

fn drawn(tab: BrowserTab) -> List<Text> { tab.texts(css(".scene .ruler text")) }

test "the total, the heat loss and the drawing follow a new thickness" {
  tab = open_tab("/")
  expect tab.texts(css(".wall-total")) == ["520 mm thick, losing 1.75 W/m²K"]
  set_thickness(tab, 2, "87")

  // The resistance is 0.17 + 0.380 / 1.5 + 0.087 / 1.0 + 0.020 / 0.7 = 0.539.
  expect tab.texts(css(".wall-total")) == ["487 mm thick, losing 1.86 W/m²K"]
  expect drawn(tab) == ["200", "87", "180", "487 mm in all"]

  // The drawing has 0.46 pixels to the millimeter.
  width = tab.attribute(css(".band[data-material=rubble] rect"), "width")?.to_float() else 0.0
  expect width.is_near(40.02, 0.001)
}

test "another stone keeps its measurement, but wallpaper doesn't" {
  tab = open_tab("/")
  tab.type("Material of layer 1", "Granite")
  expect tab.value("Thickness of layer 1") == "200"
  tab.type("Material of layer 4", "Vinyl wallpaper")
  expect tab.value("Thickness of layer 4") == "1" and wall_total(tab) == "501 mm"
}

test "a measurement is kept when the arrow keys overshoot in the list of materials" {
  tab = open_tab("/")
  set_thickness(tab, 1, "310")
  for material in ["Cob (earth)", "Lime render", "Cob (earth)"] {
    tab.type("Material of layer 1", material)
  }

  expect tab.value("Thickness of layer 1") == "310"
}

test "a thickness that's typed after a change of material is the new measurement" {
  tab = open_tab("/")
  tab.type("Material of layer 1", "Lime render")
  set_thickness(tab, 1, "32")
  tab.type("Material of layer 1", "Cement render")
  expect tab.value("Thickness of layer 1") == "32"
}

test "any trip through the materials and back leaves the wall as it was measured" {
  set_time_limit(120s)
  seed = u32(each(0..20))
  var rng = random.new(seed)
  survey = drawn_survey(seed)
  tab = open_with(survey, "wall")
  offered = Material.all.filter(material => material.kind != :added)
  for i, layer in survey.wall.layers() {
    trip = List.filled_by(1 + rng.below(4), _ => offered[rng.below(offered.size)])
    for material in trip + [layer.material] {
      tab.type("Material of layer {i + 1}", material.label)
    }
  }

  expect saved_survey(tab) == survey
}

test "a removed layer can be put back in its place" {
  tab = open_tab("/")
  tab.click("Remove layer 2")
  expect wall_total(tab) == "400 mm"
  tab.click("Undo")
  expect drawn(tab) == ["200", "120", "180", "520 mm in all"]
}

test "a common wall replaces the layers, which can be undone" {
  tab = open_tab("/")
  set_thickness(tab, 1, "210")
  tab.click("Solid brick")
  expect wall_total(tab) == "345 mm" and tab.attribute("Solid brick", "aria-pressed") == "true"
  tab.click("Undo")
  expect wall_total(tab) == "530 mm"
}

test "the family's layers can be had back after a look at two common walls" {
  tab = open_tab("/")
  set_thickness(tab, 1, "210")
  for label in ["Solid brick", "Rendered cob", "Undo"] { tab.click(label) }
  expect wall_total(tab) == "530 mm"
}

test "there's always one layer, and never more than eight" {
  tab = open_tab("/")
  for _ in 0..3 { tab.click("Remove layer 1") }
  expect tab.is_disabled("Remove layer 1")
  for _ in 0..7 { tab.click("Add a layer") }
  expect tab.is_disabled("Add a layer") and wall_total(tab) == "160 mm"
}

test "layers are reordered from the keyboard" {
  tab = open_tab("/")
  tab.focus(css(".layers li:first-child > button"))
  for key in ["space", "down", "space"] { tab.press(key) }
  expect drawn(tab) == ["120", "200", "180", "520 mm in all"]
}

test "two tabs edit the same wall, and it's kept after a reload" {
  (first, second) = (open_tab("/"), open_tab("/"))
  set_thickness(first, 1, "210")
  set_thickness(second, 3, "185")
  first.reload()
  expect wall_total(first) == "535 mm" and wall_total(second) == "535 mm"
}
