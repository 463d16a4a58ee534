import test_tabs { BrowserTab, css, open_tab }
import ../helpers {
  choose, open_with, read_and_copy_sheet, read_sheet, rule_out_damp, toggle, verdict,
}
import ../rules/conditions { Setting }
import ../rules/damp { Signs }
import ../rules/layers { Layer }
import ../rules/model_advice { plain_advice }
import ../rules/samples { living_room, sound_signs, stripped_granite }
import ../rules/space { Space }
import ../rules/survey { Survey }
import ../rules/wall { Wall }

with test_tabs

const strip_plaster = "Strip the lime plaster off the inside"

fn tasks(tab: BrowserTab) -> List<Text> { tab.texts(css(".tasks strong")) }

fn shows_insulation(tab: BrowserTab) -> Bool { tab.screen().lower_ascii().contains("cork") }

test "the example's recommendation, figures and layers" {
  tab = open_with(Survey.example(), "advice")
  expect verdict(tab) == "80 mm of cork board, inside" and shows_insulation(tab)
  expect tab.texts(css(".verdict .drying"))
    == ["Water peaks at 395 g/m² in March, and is gone by the end of July."]
  expect tab.texts(css(".verdict dd"))
    == ["77% less", "From 1.75 to 0.40 W/m²K", "100 mm", "Of the 100 mm you can spare"]
  expect tab.texts(css(".build-up li")) == [
    "Sandstone 200 mm", "Rubble core 120 mm", "Sandstone 180 mm", "Lime plaster 20 mm",
    "Lime bonding coat new 10 mm", "Cork new 80 mm", "Lime plaster new 10 mm",
  ]
  expect tab.texts(css(".sum")) == ["520 mm old + 100 mm new = 620 mm"]
  expect tab.has_text(css(".reason"), "thinnest") and tab.has_text(css(".reason"), "condensation")
}

test "insulation outside is listed first, and measured against the space outside" {
  space = Space { inside_mm: 0, outside_mm: 90, may_change_outside: true }
  tab = open_with(Survey { ..Survey.example(), space }, "advice")
  expect verdict(tab) == "60 mm of rendered polystyrene, outside"
  expect tab.texts(css(".verdict dd"))[2..] == ["78 mm", "Of the 90 mm you can spare"]
  expect tab.texts(css(".build-up li"))[2..4] == ["Adhesive new 10 mm", "Sandstone 200 mm"]
  expect tab.has_text(css(".reason"), "seals the wall")
}

test "skipping to the advice gives none, until the damp questions are answered" {
  tab = open_tab("/?step=advice")
  expect verdict(tab) == "Answer the questions about damp first" and not shows_insulation(tab)
  tab.click("Go to the damp questions")
  choose(tab, "outside", "No")
  choose(tab, "tide", "Not sure")
  choose(tab, "stain", "Nothing")
  tab.click("Advice")
  expect verdict(tab) == "Rule out a leak first" and not shows_insulation(tab)
  expect tasks(tab) == ["Look along the foot of the wall"]
  tab.click("Damp")
  choose(tab, "tide", "No")
  tab.click("Space")
  tab.type("Space inside", "100")
  tab.click("Advice")
  expect verdict(tab) == "80 mm of cork board, inside"
}

test "dry foil over a stain whose worst time isn't known leaves the family to watch it" {
  signs = Signs { ..sound_signs, stain: :patch, timing: :unsure, has_wet_pipe: :no, foil: :dry }
  tab = open_with(Survey { ..living_room(100), signs }, "advice")
  expect verdict(tab) == "Rule out a leak first" and tasks(tab) == ["Settle the cause of any stain"]
  expect tab.has_text(css(".tasks p"), "Note when it gets worse")
}

test "the advice asks for each space that it needs, but tells of repairs first" {
  tab = open_tab("/?step=damp")
  rule_out_damp(tab)
  tab.click("Advice")
  expect verdict(tab) == "Give the space inside first" and not shows_insulation(tab)
  for (tide, heading) in [
    ("Yes", "Repair first, insulate later"),
    ("No", "Give the space inside first"),
  ] {
    tab.click("Damp")
    choose(tab, "tide", tide)
    tab.click("Advice")
    expect verdict(tab) == heading
  }

  tab.click("Go to the space questions")
  tab.type("Space inside, in millimeters", "0")
  tab.click("Next: Advice")
  expect verdict(tab) == "Leave this wall as it is, for now"
  tab.click("Space")
  tab.type("Space inside, in millimeters", "100")
  tab.click("We'd be willing, and allowed, to cover the outside")
  tab.click("Next: Advice")
  expect verdict(tab) == "Give the space outside first" and not shows_insulation(tab)
}

test "a leak that's reported in another tab takes the recommendation away" {
  tab = open_with(Survey.example(), "advice")
  other = open_tab("/?step=damp")
  choose(other, "timing", "After rain")
  choose(other, "tide", "Yes")
  expect verdict(tab) == "Repair first, insulate later" and not shows_insulation(tab)
  expect tasks(tab) == ["Find where the rain gets in", "Deal with the damp at the foot of the wall"]
}

test "a wall with no masonry is sent back" {
  wall = Wall(Layer { material: :plasterboard, mm: 13 })
  tab = open_with(Survey { ..Survey.example(), wall }, "advice")
  expect verdict(tab) == "This isn't a solid wall yet"
  tab.click("Go to the wall questions")
  expect tab.is_visible("What is the wall made of?")
}

test "with no room to spare, nothing is recommended" {
  tab = open_with(Survey { ..Survey.example(), space: Space { inside_mm: 34 } }, "advice")
  expect verdict(tab) == "Leave this wall as it is, for now"
  expect tasks(tab) == [strip_plaster, "Spare more space inside", "Cover the outside"]
  expect tab.texts(css(".tasks p"))[2] == "The advice would then be 80 mm of cork board, inside."
}

test "the thickest and the thinnest walls both get advice that adds up" {
  set_time_limit(120s)
  (mm, sum) = each((1500, "12000 mm old"), (1, "107 mm old"))
  var wall = Wall(Layer { material: :granite, mm: max(mm, 100) })
  for _ in 0..7 { wall.insert(8, Layer { material: :boards, mm }) }
  space = Space { inside_mm: 100, outside_mm: 120, may_change_outside: true }
  tab = open_with(Survey { ..Survey.example(), wall, space }, "advice")
  expect tab.has_text(css(".sum"), sum) and tab.count(css(".profile .band")) >= 10
}

// The resistance is 0.17 + 1.47 / 0.13 + 0.5 / 1.5 = 11.81, and the lining adds 0.03 / 0.09 +
// 0.005 / 0.7 = 0.34. That saves 2.8%, though 0.08 is 5.5% less than 1 / 11.81.
test "the heat that's saved isn't worked out from a rounded figure" {
  var wall = Wall(Layer { material: :boards, mm: 1470 })
  wall.insert(1, Layer { material: :sandstone, mm: 500 })
  tab = open_with(Survey { ..Survey.example(), wall, space: Space { inside_mm: 35 } }, "advice")
  expect verdict(tab) == "30 mm of hemp-lime plaster, inside"
  expect tab.texts(css(".verdict dd"))[..2] == ["3% less", "From 0.08 to 0.08 W/m²K"]
}

// Checks that the one remedy with this label is offered, and returns the choice that it names.
fn promised(tab: BrowserTab, label: Str) -> Text {
  position = tasks(tab).find(label) else panic("{label} isn't offered")
  sentence = tab.texts(css(".tasks li:nth-child({position + 1}) p"))[0]
  sentence.strip_prefix("The advice would then be ")?.strip_suffix(".")
    else panic("no choice is named")
}

test "sparing just the space that's named brings the choice that's named" {
  tab = open_with(Survey { ..Survey.example(), space: Space { inside_mm: 34 } }, "advice")
  choice = promised(tab, "Spare more space inside")
  expect tab.is_visible("With its finishes, that takes 100 mm.")
  tab.click("Space")
  tab.type("Space inside", "100")
  tab.click("Advice")
  expect verdict(tab) == choice
}

test "covering the outside says how much space it takes, as the family hasn't been asked" {
  tab = open_with(Survey { ..Survey.example(), space: Space { inside_mm: 34 } }, "advice")
  expect promised(tab, "Cover the outside") == "80 mm of rendered wood fiber, outside"
  expect tab.is_visible("With its finishes, that takes 105 mm.")
}

test "more space outside is offered, whether or not the outside has been allowed" {
  space = Space { inside_mm: 20, outside_mm: 60, may_change_outside: true }
  tab = open_with(Survey { ..living_room(20), space }, "advice")
  for outside in ["Spare more space outside", "Cover the outside"] {
    expect verdict(tab) == "Leave this wall as it is, for now"
    expect tasks(tab) == [strip_plaster, "Spare more space inside", outside]
    expect tab.texts(css(".tasks p")) == [
      "The advice would then be 20 mm of wood fiber board, inside.",
      "With its finishes, that takes 20 mm.",
      "The advice would then be 80 mm of cork board, inside.",
      "With its finishes, that takes 100 mm.",
      "The advice would then be 80 mm of rendered wood fiber, outside.",
      "With its finishes, that takes 105 mm.",
    ]
    for label in ["Space", "We'd be willing, and allowed, to cover the outside", "Advice"] {
      tab.click(label)
    }
  }
}

test "a fan, or covering the outside, brings the choice that's named" {
  setting = Setting { room: :bathroom }
  survey = Survey { ..Survey.example(), wall: stripped_granite(), setting, signs: sound_signs }
  tab = open_with(survey, "advice")
  has_fan = each(true, false)
  choice = promised(tab, if has_fan { "Fit an extractor fan" } else { "Cover the outside" })
  if has_fan {
    tab.click("Room")
    choose(tab, "airing", "By a fan")
  } else {
    tab.click("Space")
    tab.click("We'd be willing, and allowed, to cover the outside")
  }

  tab.click("Advice")
  expect verdict(tab) == choice
}

test "a cool laundry on the coast is offered a fan, more heat or a jacket, in that order" {
  setting = Setting { room: :laundry, heating: :cool, climate: :coast }
  tab = open_with(Survey { ..living_room(100), setting }, "advice")
  expect verdict(tab) == "Leave this wall as it is, for now"
  expect tasks(tab) == ["Fit an extractor fan", "Keep the room at 20 °C", "Cover the outside"]
  expect tasks(tab).map(label => promised(tab, label)) == [
    "50 mm of calcium silicate board, inside",
    "70 mm of hemp-lime plaster, inside",
    "80 mm of rendered wood fiber, outside",
  ]
  tab.click("Surveyor")
  sheet = read_sheet(tab)
  expect sheet.fact("Advice") == "No insulation suits the wall, fits and stays dry enough."
  expect sheet.questions[0]
    == "Would we do better to insulate the roof and stop the drafts, and leave this wall alone?"
}

test "stripping the lining brings the choice that's named" {
  var survey = Survey.example()
  survey.wall.insert(4, Layer { material: :vinyl, mm: 1 })
  tab = open_with(survey, "advice")
  choice = promised(tab, "Strip the vinyl wallpaper off the inside")
  tab.click("Space")
  toggle(tab, :inside, "Vinyl wallpaper")
  tab.click("Advice")
  expect verdict(tab) == choice
}

test "each sign of a leak brings its own repair" {
  patch = Signs { ..sound_signs, stain: :patch, timing: :always_damp }
  (signs, repair) = each(
    (Signs { ..patch, has_outside_fault: :yes }, "Mend the fault outside"),
    (Signs { ..patch, has_wet_pipe: :yes }, "Stop the plumbing leak"),
    (Signs { ..patch, foil: :both_sides }, "Trace the water inside the wall"),
    (Signs { ..patch, has_tide_line: :yes, has_high_ground: :yes }, "Lower the ground outside"),
  )

  tab = open_with(Survey { ..Survey.example(), signs }, "advice")
  expect verdict(tab) == "Repair first, insulate later" and not shows_insulation(tab)
  expect tasks(tab).last() == repair
}

test "a dripping pipe is still to be mended when the stain also follows the rain" {
  tab = open_tab("/?step=damp")
  choose(tab, "stain", "A damp or brown patch")
  choose(tab, "timing", "It's always damp")
  choose(tab, "pipe", "Yes")
  choose(tab, "timing", "After rain")
  tab.click("Advice")
  expect tasks(tab) == ["Find where the rain gets in", "Stop the plumbing leak"]
  tab.click("Surveyor")
  expect tab.is_visible("Has the leaking pipe rotted any timber nearby?")
}

test "the recommendation, the sheet and its copy warn of mold when the face reaches 80%" {
  winter = "November, December, January and February"
  (setting, choice, months, highest) = each<(Setting, Str, Str?, Int)>(
    (Setting { room: :bathroom, airing: :seldom }, "40 mm of foil-faced foam board", winter, 83),
    (Setting { room: :bathroom }, "40 mm of foil-faced foam board", none, 72),
    (Setting { room: :bedroom, heating: :cool }, "80 mm of cork board", "October", 80),
    (Setting { heating: :cool }, "80 mm of cork board", none, 78),
  )

  survey = Survey { ..living_room(100), setting }
  recommended = plain_advice(survey).recommended else panic("something suits the wall")
  expect recommended.face_percents.max() == highest
  var warnings = List<Text>()
  if months is some(named) {
    warnings.push(
      "Mold may still grow on this wall in {named}, when the humidity at its face is up to {highest}%. Air and heat the room more."
    )
  }

  tab = open_with(survey, "advice")
  expect verdict(tab) == "{choice}, inside" and tab.texts(css(".verdict .mold")) == warnings
  tab.click("Surveyor")
  expect read_and_copy_sheet(tab).extras() == warnings.map(warning => "Mold: {warning}")
}
