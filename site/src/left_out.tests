// What a family is told when its wall rules some materials out.
import test_tabs { css }
import ./helpers { offered_changes, open_with, read_sheet, text, verdict }
import ./rules/layers { Layer }
import ./rules/samples { layers_of, living_room, wall_of }
import ./rules/survey { Survey }

with test_tabs

test "vinyl wallpaper rules out every lining, and the page says why once, with no table" {
  var survey = Survey.example()
  survey.wall.insert(4, Layer { material: :vinyl, mm: 1 })
  tab = open_with(survey, "advice")
  expect tab.is_visible("None of the choices suits this wall") and tab.count(css("table")) == 0
  expect tab.texts(css(".ruled-out li")) == [
    "Left out, as the vinyl wallpaper would have to go first: wood fiber board, cork board, hemp-lime plaster, calcium silicate board, mineral wool and membrane, foil-faced foam board.",
    "Left out, as the outside won't be covered: rendered wood fiber, rendered polystyrene.",
  ]
}

test "no lining goes over timber or plasterboard that's behind a thin facing" {
  boarded = layers_of([(:sandstone, 450), (:boards, 18), (:brick, 20)])
  dry_lined = layers_of([(:sandstone, 450), (:air_gap, 25), (:plasterboard, 13), (:limestone, 10)])
  (layers, buried, offered) = each<(List<Layer>, Str, List<Text>)>(
    (
      boarded,
      "timber boards",
      [
        "Cover the outside",
        "The advice would then be 80 mm of rendered wood fiber, outside.",
        "With its finishes, that takes 105 mm.",
      ],
    ),
    (dry_lined, "plasterboard", []),
  )

  tab = open_with(Survey { ..living_room(100), wall: wall_of(layers) }, "advice")
  expect offered_changes(tab) == offered and tab.count(css("table")) == 0
  expect text(tab, ".ruled-out")
    .starts_with("Left out, as the {buried} would have to go first: wood fiber board, cork board,")
  tab.click("Space")
  expect tab.count(css(".finishes input")) == 0
}

test "a cavity rules out a jacket, and the surveyor is asked about it" {
  var survey = Survey.example()
  survey.wall.set(1, Layer { material: :air_gap, mm: 50 })
  survey.space.may_change_outside = true
  tab = open_with(survey, "advice")
  expect tab.texts(css(".ruled-out li"))[0]
    == "Left out, as outdoor air could get behind it, through the gap in the wall: rendered wood fiber, rendered polystyrene."
  tab.click("Surveyor")
  expect tab.has_text(css(".to-ask"), "Is the gap in the wall open to the outdoor air")
}

test "a cavity between two leaves may still be lined, and its sheet asks about \"our own wall\"" {
  layers = layers_of([(:brick, 102), (:air_gap, 50), (:brick, 102), (:lime_plaster, 15)])
  tab = open_with(Survey { ..living_room(100), wall: wall_of(layers) }, "advice")
  expect verdict(tab) == "80 mm of cork board, inside"
  expect text(tab, ".drying").starts_with("Water peaks at 161 g/m² in February")
  tab.click("Surveyor")
  expect read_sheet(tab).questions[0]
    == "Would a full moisture simulation, with our own wall and weather, support 80 mm of cork board, inside?"
}
