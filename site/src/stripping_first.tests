// What a family is told when old finishes come off first, from the ticks to the sheet.
import test_tabs { BrowserTab, css }
import ./helpers { choose, offered_changes, open_with, text, ticked, toggle, verdict }
import ./rules/conditions { Setting }
import ./rules/layers { Side }
import ./rules/samples { layers_of, lined_rubble, living_room, wall_of }
import ./rules/space { Space, Spare }
import ./rules/survey { Survey }
import ./rules/wall { Preset, Wall }

with test_tabs

fn open_advice(wall: Wall, inside_mm: Spare) -> BrowserTab {
  open_with(Survey { ..living_room(inside_mm), wall }, "advice")
}

// Goes to the Space step, clicks one layer, and comes back. Returns all that's then ticked.
fn retick(tab: BrowserTab, side: Side, layer: Str) -> List<Text> {
  tab.click("Space")
  toggle(tab, side, layer)
  found = ticked(tab)
  tab.click("Advice")
  found
}

fn space(tab: BrowserTab) -> Text { tab.texts(css(".figures > div > *"))[3..5].join(" ") }

test "each layer that's ticked makes room, but a tide line still comes first" {
  tab = open_advice(lined_rubble([(:paint, 1)], ticked: 1), 98)
  expect verdict(tab) == "40 mm of foil-faced foam board, inside"
  expect space(tab) == "Space it takes 58 mm"
  expect retick(tab, :inside, "Lime plaster") == ["Plastic paint", "Lime plaster"]
  expect tab.texts(css(".recommended > div > *"))[1..3] == [
    "First strip the plastic paint and lime plaster off the inside.",
    "80 mm of cork board, inside",
  ]
  expect space(tab) == "Space it takes 79 mm"
  expect text(tab, ".sum") == "521 mm old − 21 mm stripped + 100 mm new = 600 mm"
  expect retick(tab, :inside, "Plastic paint") == []
  expect retick(tab, :inside, "Lime plaster") == ["Plastic paint", "Lime plaster"]
  tab.click("100 mm Doesn't fit")
  expect text(tab, ".outcome").ends_with("it takes 99 mm, and you can spare 98 mm.")
  tab.click("Damp")
  choose(tab, "tide", "Yes")
  tab.click("Advice")
  expect verdict(tab) == "Repair first, insulate later"
}

test "a lining that's thinner than the dry lining it replaces gives space back" {
  tab = open_advice(lined_rubble([(:air_gap, 25), (:plasterboard, 13)]), 0)
  expect retick(tab, :inside, "Plasterboard") == ["Plasterboard", "Air gap"]
  expect verdict(tab) == "30 mm of hemp-lime plaster, inside"
  expect space(tab) == "Space it gives back 3 mm"
  expect text(tab, "#comparison td").contains("30 mm gives back 3 mm")
  expect tab.texts(css(".verdict dd"))[..2] == ["12% less", "From 1.24 to 1.10 W/m²K"]
  expect text(tab, ".sum") == "558 mm old − 38 mm stripped + 35 mm new = 555 mm"
  expect retick(tab, :inside, "Lime plaster").size == 3
  expect verdict(tab) == "25 mm of foil-faced foam board, inside"
  expect space(tab) == "Space it gives back 14 mm"
}

test "granite is lined once its gypsum is off, and takes more rain without its render" {
  tab = open_advice(Preset.granite.wall(), 85)
  expect verdict(tab) == "Leave this wall as it is, for now"
  expect text(tab, ".ruled-out").starts_with("Left out, as the gypsum plaster would have to go")
  expect retick(tab, :inside, "Gypsum plaster").size == 1
  expect verdict(tab) == "80 mm of cork board, inside" and space(tab) == "Space it takes 85 mm"
  expect text(tab, ".drying").starts_with("Water peaks at 246 g/m² in March")
  expect retick(tab, :outside, "Cement render").size == 2
  expect verdict(tab) == "80 mm of cork board, inside" and space(tab) == "Space it takes 85 mm"
  expect text(tab, ".drying").starts_with("Water peaks at 292 g/m²")
  expect text(tab, ".sum") == "585 mm old − 35 mm stripped + 100 mm new = 650 mm"
  expect text(tab, ".strip-first")
    == "First strip the gypsum plaster off the inside, and the cement render off the outside."

  // The list marks what comes off, but both cross sections are of the finished wall.
  layers = tab.texts(css(".build-up li"))
  expect layers == [
    "Cement render comes off 20 mm", "Granite 550 mm", "Gypsum plaster comes off 15 mm",
    "Lime bonding coat new 10 mm", "Cork new 80 mm", "Lime plaster new 10 mm",
  ]
  expect tab.texts(css(".viewer figure li")) == layers.filter(it => not it.contains("comes off"))
  for drawing in [".build-up", ".profile"] {
    expect tab.count(css("{drawing} .band")) == 4
      and text(tab, "{drawing} .total") == "650 mm in all"
  }
}

test "one coat of paint is all that has to go, and a button plans for it" {
  tab = open_advice(lined_rubble([(:paint, 1)]), 99)
  expect tab.count(css("table")) == 0
  expect tab.texts(css(".ruled-out li")).filter(reason => reason.contains("paint")) == [
    "Left out, as the plastic paint would have to go first: wood fiber board, cork board, hemp-lime plaster, calcium silicate board, mineral wool and membrane, foil-faced foam board.",
  ]
  expect offered_changes(tab) == [
    "Strip the plastic paint off the inside",
    "The advice would then be 80 mm of cork board, inside.",
    "With its finishes, that takes 99 mm.",
    "Cover the outside",
    "The advice would then be 80 mm of rendered wood fiber, outside.",
    "With its finishes, that takes 105 mm.",
  ]
  tab.click("Change what comes off the inside")
  expect tab.is_focused(css("#content"))
  if each(false, true) { tab.reload() }
  expect verdict(tab) == "80 mm of cork board, inside" and tab.is_visible("From 1.73 to 0.40 W/m²K")
  expect text(tab, ".sum") == "521 mm old − 1 mm stripped + 100 mm new = 620 mm"
}

test "after that button, it's the new recommendation that's being looked at" {
  tab = open_advice(Preset.rubble_stone.wall(), 20)
  tab.type("Insulation to look at", "Cork board")
  tab.click("Change what comes off the inside")
  expect verdict(tab) == "20 mm of wood fiber board, inside"
  expect tab.value("Insulation to look at") == "wood_fiber"
}

test "cob keeps its render, or gets a jacket in its place" {
  tab = open_advice(wall_of(Preset.cob.wall().layers(), outside: 1), 100)
  expect offered_changes(tab) == [
    "Keep the lime render on the outside",
    "The advice would then be 60 mm of wood fiber board, inside.",
    "With its finishes, that takes 80 mm.",
    "Cover the outside",
    "The advice would then be 60 mm of rendered wood fiber, outside.",
    "With its finishes, that takes 60 mm.",
  ]
  expect text(tab, ".ruled-out").starts_with("Left out, as stripping would leave the cob bare")
  if each(false, true) {
    tab.click("Change what comes off the outside")
    expect verdict(tab) == "60 mm of wood fiber board, inside" and text(tab, ".strip-first") == ""
    expect text(tab, ".sum") == "595 mm old + 80 mm new = 675 mm"
    return
  }

  for label in ["Space", "We'd be willing, and allowed, to cover the outside"] { tab.click(label) }
  tab.type("Space outside", "60")
  tab.click("Advice")
  expect verdict(tab) == "60 mm of rendered wood fiber, outside"
  expect tab.texts(css(".system")) == ["Rendered wood fiber"]
  expect text(tab, ".sum") == "595 mm old − 25 mm stripped + 85 mm new = 655 mm"
}

test "a lining that's no warmer than the paneling it replaces isn't recommended" {
  wall = lined_rubble([(:air_gap, 25), (:boards, 25)], ticked: 2)
  setting = Setting { room: :kitchen, climate: :upland }
  tab = open_with(Survey { ..living_room(0), wall, setting }, "advice")
  expect offered_changes(tab) == [
    "Fit an extractor fan",
    "The advice would then be 20 mm of wood fiber board, inside.",
    "With its finishes, that gives back 10 mm.",
    "Cover the outside",
    "The advice would then be 80 mm of rendered wood fiber, outside.",
    "With its finishes, that takes 105 mm.",
  ]
  expect tab.texts(css(".stamp"))[2] == "No warmer"
  tab.click(css(".system button", text: "Hemp-lime plaster"))
  expect text(tab, ".sizes [aria-pressed=true]") == "30 mm No warmer"
  expect text(tab, ".outcome")
    == "No warmer. It fits and dries out, but loses 1.10 W/m²K against today's 1.06."
}

test "cladding comes off with its gap, to make room for a jacket" {
  wall = wall_of(layers_of([(:boards, 18), (:air_gap, 25), (:brick, 330), (:lime_plaster, 15)]))
  spare = Space { inside_mm: 0, outside_mm: 60, may_change_outside: true }
  tab = open_with(Survey { ..living_room(0), wall, space: spare }, "advice")
  expect offered_changes(tab) == [
    "Strip the timber boards and air gap off the outside",
    "The advice would then be 60 mm of rendered polystyrene, outside.",
    "With its finishes, that takes 35 mm.",
    "Spare more space inside",
    "The advice would then be 60 mm of wood fiber board, inside.",
    "With its finishes, that takes 80 mm.",
  ]
  tab.click("Change what comes off the outside")
  expect text(tab, ".sum") == "388 mm old − 43 mm stripped + 78 mm new = 423 mm"
}

test "a change can keep some of what's ticked, and leaves the other face's ticks alone" {
  // The tiles trap a damp kitchen's vapor, and the cob needs its render.
  layers = layers_of([(:tiles, 40)]) + Preset.cob.wall().layers()
  wall = wall_of(layers, outside: 2, inside: 1)
  tab = open_with(
    Survey { ..Survey.example(), wall, setting: Setting { room: :kitchen } },
    "advice",
  )
  expect offered_changes(tab)[0]
    == "Strip only the glazed tiles off the outside, and keep the lime render"
  for label in ["Change what comes off the outside", "Space"] { tab.click(label) }
  expect ticked(tab) == ["Lime plaster", "Glazed tiles"]
}

test "all seven finishes of the thickest wall can be named, and come off" {
  set_time_limit(120s)
  var wall = wall_of(layers_of([(:sandstone, 1500), (:air_gap, 1500)]))
  for _ in 0..6 { wall.insert(8, wall.layers()[1]) }
  tab = open_advice(wall, 0)
  expect offered_changes(tab)[0]
    == "Strip the {"air gap, ".repeat(5)}air gap and air gap off the inside"
  tab.click("Change what comes off the inside")
  expect text(tab, ".sum").starts_with("12000 mm old − 10500 mm stripped + ")
}
