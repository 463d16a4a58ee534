import test_tabs { BrowserTab, css, open_tab }
import ../helpers { drawn_spaces, open_with, ticked, toggle }
import ../rules/samples { layers_of, lined_rubble, living_room, wall_of }
import ../rules/survey { Survey }
import ../rules/wall { Preset }

with test_tabs

test "neither space is filled in for the family, or drawn" {
  tab = open_tab("/?step=space")
  tab.click("We'd be willing, and allowed, to cover the outside")
  for name in ["Space inside", "Space outside"] {
    expect tab.value("{name}, in millimeters") == ""
    expect tab.attribute(name, "aria-valuetext") == "Not given"
  }

  expect drawn_spaces(tab) == []
}

test "the slider, the field and the drawing agree" {
  tab = open_tab("/?step=space")
  tab.type("Space inside", "60")
  expect tab.value("Space inside, in millimeters") == "60" and drawn_spaces(tab) == ["60 mm"]
  tab.type("Space inside, in millimeters", "73")
  tab.press("enter")
  expect tab.value("Space inside") == "73" and drawn_spaces(tab) == ["73 mm"]
}

test "space outside is only asked about if the outside may change" {
  tab = open_tab("/?step=space")
  expect not tab.is_visible("Space outside, in millimeters")
  tab.click("We'd be willing, and allowed, to cover the outside")
  expect tab.is_visible("Space outside, in millimeters")
  tab.type("Space outside", "90")
  tab.type("Space inside", "100")
  expect drawn_spaces(tab) == ["90 mm", "100 mm"]
}

fn offered(tab: BrowserTab, side: Side) -> List<Text> {
  tab.texts(css(".finishes[data-side={side.name}] label"))
}

test "rubble stone offers only its plaster, which isn't ticked at first or in the example" {
  tab = open_tab("/")
  if each(false, true) { tab.click("See an example") }
  tab.click("Space")
  expect offered(tab, :inside) == ["Lime plaster 20 mm"] and offered(tab, :outside) == []
  expect ticked(tab) == [] and tab.count(css(".stripped")) == 0
}

test "nothing is offered from between two leaves of brick, or from a wall with no masonry" {
  layers = each(
    layers_of([(:brick, 100), (:lime_plaster, 20), (:brick, 100)]),
    layers_of([(:boards, 18), (:plasterboard, 13)]),
  )

  tab = open_with(Survey { wall: wall_of(layers) }, "space")
  expect offered(tab, :inside) == [] and offered(tab, :outside) == []
}

test "a tick takes all that covers its layer, and a gap goes or stays with its cover" {
  wall = lined_rubble([(:air_gap, 25), (:plasterboard, 13), (:paint, 1)])
  tab = open_with(Survey { wall }, "space")
  names: List<Text> = ["Plastic paint", "Plasterboard", "Air gap", "Lime plaster"]
  for (clicked, count) in [(1, 3), (2, 1), (3, 4), (3, 3), (0, 0), (2, 3)] {
    toggle(tab, :inside, names[clicked])
    expect ticked(tab) == names[..count]
  }

  tab.reload()
  expect ticked(tab) == names[..3]
}

test "the picture marks what comes off each face, and keeps the space at today's faces" {
  tab = open_with(Survey { ..living_room(85), wall: Preset.granite.wall() }, "space")
  zone_x = tab.attribute(css(".zone rect"), "x")
  toggle(tab, :outside, "Cement render")
  toggle(tab, :inside, "Gypsum plaster")
  expect tab.texts(css(".stripped text")) == ["15 mm off", "20 mm off"]
  for material in ["cement_render", "gypsum_plaster"] {
    band = css(".band[data-material={material}] rect")
    (x, width) = (tab.attribute(band, "x") else "", tab.attribute(band, "width") else "")
    expect tab.count(css(".stripped rect[x='{x}'][width='{width}']")) == 1
  }

  expect tab.attribute(css(".zone rect"), "x") == zone_x
  tab.click("Wall")
  expect tab.texts(css(".wall-total")) == ["585 mm thick, losing 2.18 W/m²K"]
  expect tab.count(css(".stripped")) == 0
}

test "two tabs each tick a face, and neither tick is lost" {
  first = open_with(Survey { wall: Preset.granite.wall() }, "space")
  second = open_tab("/?step=space")
  toggle(first, :outside, "Cement render")
  toggle(second, :inside, "Gypsum plaster")
  expect ticked(each(first, second)) == ["Gypsum plaster", "Cement render"]
}
