import test_tabs { BrowserTab, css, open_tab }
import ../helpers { choose, open_with, read_and_copy_sheet, read_sheet, rule_out_damp }
import ../rules/conditions { Setting }
import ../rules/damp { Signs }
import ../rules/samples { layers_of, lined_rubble, living_room, wall_of }
import ../rules/space { Space, Spare }
import ../rules/survey { Survey }
import ../rules/wall { Preset }

with test_tabs

const sheet_styles: [u8] = embed "../../styles/sheet.css"

fn questions(tab: BrowserTab) -> List<Text> { read_sheet(tab).questions }

test "the sheet repeats the answers and the advice, and asks about them" {
  tab = open_with(Survey.example(), "surveyor")
  expect read_sheet(tab).facts.map(fact => fact.1) == [
    "From the outside in: sandstone 200 mm, rubble core 120 mm, sandstone 180 mm, lime plaster 20 mm.",
    "Kitchen, at 20 °C, aired by a fan.",
    "Temperate lowland. Exposure: open.",
    "Fault outside: no. Tide line: no. Black mold higher up. The stain looks like condensation: the room's own vapor, settling on a cold wall.",
    "100 mm inside. The outside won't be covered.",
    "80 mm of cork board, inside. Water peaks at 395 g/m² in March, and is gone by the end of July.",
  ]
  expect questions(tab).size == 7 and questions(tab)[0].ends_with("80 mm of cork board, inside?")
  expect questions(tab)[1].contains("between the sandstone and the lime plaster")
  expect questions(tab)[5].ends_with("What ventilation does the kitchen need?")
  expect tab.count(css(".build-up .band")) == 7
}

test "a damp wall's sheet is about repairs, and names no insulation" {
  survey = Survey {
    wall: Preset.granite.wall(),
    setting: Setting { room: :bathroom, exposure: :exposed },
    signs: Signs { has_tide_line: :yes, has_outside_fault: :unsure, stain: :clean },
  }

  tab = open_with(survey, "surveyor")
  expect questions(tab) == [
    "Is the tide line from rising damp, a broken drain or old salts?",
    "Are the gutters, sills and joints keeping the rain out?",
    "After the repairs, how long should the wall dry, and how will we know that it has?",
    "Should the bathroom have an extractor fan?",
    "Should the cement render come off, to let the wall dry?",
    "This wall takes the worst of the weather. Does it need more shelter from rain and frost?",
    "Can you confirm what's inside the wall? We make it 585 mm thick.",
  ]
  expect read_sheet(tab).fact("Advice")
    == "Repairs come before any insulation. Deal with the damp at the foot of the wall."
  expect tab.count(css(".build-up .band")) == 0
}

test "each fault gets its own question, and wet foil still counts once the rain is blamed" {
  tab = open_with(living_room(100), "damp")
  for question in ["outside", "tide", "ground"] { choose(tab, question, "Yes") }
  choose(tab, "stain", "A damp or brown patch")
  choose(tab, "timing", "It's dry and never changes")
  choose(tab, "foil", "The wall side")
  choose(tab, "timing", "After rain")
  tab.click("Surveyor")
  expect questions(tab) == [
    "Which gutters, cracks and joints need mending, and with what mortar?",
    "The stain gets worse after rain. Where is the water getting in?",
    "Foil taped to the wall got wet behind. Where is that water coming from?",
    "Is the tide line from rising damp, a broken drain or old salts?",
    "Can the ground be lowered or drained without disturbing the footings?",
    "After the repairs, how long should the wall dry, and how will we know that it has?",
    "Can you confirm what's inside the wall? We make it 520 mm thick.",
  ]
}

test "a wall with too little masonry has no advice, and two questions" {
  wall = wall_of(layers_of([(:brick, 99), (:plasterboard, 13)]))
  sheet = read_sheet(open_with(Survey { ..living_room(100), wall }, "surveyor"))
  expect sheet.fact("Advice") == "None, as these layers don't make a solid wall."
  expect sheet.questions == [
    "Is this a solid wall, or is there a frame in it?",
    "Can you confirm what's inside the wall? We make it 112 mm thick.",
  ]
}

test "a question that was skipped isn't reported as a no" {
  expect read_sheet(open_tab("/?step=surveyor")).fact("Damp")
    == "Fault outside: not answered. Tide line: not answered. Stains: not answered."
}

test "the copied text has everything on the sheet" {
  tab = open_with(Survey.example(), "surveyor")
  _ = read_and_copy_sheet(tab)
  expect tab.copied()?.starts_with("Wall: ") == true
}

test "the sheet asks about each thing that's still in doubt, and gives the space on both sides" {
  signs = Signs { has_outside_fault: :unsure, stain: :patch, timing: :unchanging, foil: :untried }
  space = Space { inside_mm: 45, outside_mm: 130, may_change_outside: true }
  tab = open_with(Survey { ..Survey.blank(), signs, space }, "surveyor")
  expect questions(tab)[..3] == [
    "Is there any damp at the foot of the wall?",
    "Are the gutters, sills and joints keeping the rain out?",
    "Is any stain on this wall from a leak, or from condensation?",
  ]
  sheet = read_sheet(tab)
  expect sheet.fact("Space") == "45 mm inside, or 130 mm outside." and sheet.extras() == []
  expect sheet.fact("Advice") == "No insulation until a leak and rising damp have been ruled out."
}

test "a space that was skipped isn't reported as one that the family can spare" {
  tab = open_tab("/?step=damp")
  rule_out_damp(tab)
  tab.click("Surveyor")
  expect read_sheet(tab).fact("Space") == "Inside: not answered. The outside won't be covered."
  expect not tab.is_visible(css(".build-up"))
}

test "the sheet says which space is still to be given, and asks about it" {
  (inside_mm, outside_mm, fact, sides) = each<(Spare?, Spare?, Str, Str)>(
    (none, none, "Inside: not answered. Outside: not answered.", "inside and outside"),
    (none, 60, "Inside: not answered. 60 mm outside.", "inside"),
    (0, none, "0 mm inside. Outside: not answered.", "outside"),
  )

  space = Space { inside_mm, outside_mm, may_change_outside: true }
  sheet = read_sheet(open_with(Survey { ..Survey.example(), space }, "surveyor"))
  expect sheet.fact("Space") == fact and sheet.extras() == []
  expect sheet.fact("Advice") == "None until the space {sides} has been given."
  expect sheet.questions[0] == "How much space could we spare {sides}?"
}

// Switches to the print styles, and checks that they keep the sheet and leave out the controls.
fn expect_printout(tab: BrowserTab) {
  sheet = read_sheet(tab)
  controls = [css("button"), css("[role=tab]")]
  expect sheet.questions.size >= 5 and controls.all(it => tab.is_visible(it))
  tab.set_printing(true)
  expect read_sheet(tab) == sheet
  for control in controls { expect tab.texts(control) == [] }
}

test "the printout has the questions and the facts, and no Undo, tabs or buttons" {
  tab = open_tab("/?step=damp")
  rule_out_damp(tab)
  tab.click("Space")
  tab.type("Space inside, in millimeters", "100")
  for label in ["Wall", "Solid brick", "Surveyor"] { tab.click(label) }
  expect tab.is_visible("Undo") and tab.is_visible(css(".toast"))
  expect_printout(tab)
  expect tab.texts(css(".sum")) == ["345 mm old + 100 mm new = 445 mm"]
  expect not tab.is_visible("Undo") and not tab.is_visible(css(".toast"))
  expect not tab.is_visible(css(".example-note"))

  // Stet's look hides notices on paper too, so no printout would show that our own rule had gone.
  print_rules = sheet_styles.cut_bytes("@media print").1 else panic("there are no print rules")
  expect print_rules.contains(".notices \{ display: none")
}

test "a printout of the example says that it's one" {
  tab = open_tab("/")
  for label in ["See an example", "Surveyor"] { tab.click(label) }
  expect_printout(tab)
  expect tab.texts(css(".example-note")).any(note => note.starts_with("This is an example"))
}

const about_hazards =
  "Could what we're stripping have lead paint or asbestos in it, and who should test it first?"

test "the sheet says what comes off and asks about lead and asbestos, copied or printed" {
  wall = lined_rubble([(:paint, 1)], ticked: 1)
  tab = open_with(Survey { ..living_room(99), wall }, "surveyor")
  sheet = read_and_copy_sheet(tab)
  expect sheet.fact("Wall").ends_with("lime plaster 20 mm, plastic paint 1 mm.")
  expect sheet.fact("Comes off") == "Outside: nothing. Inside: plastic paint 1 mm."
  expect sheet.fact("Advice")
    .starts_with("First strip the plastic paint off the inside. Then add 80 mm of cork")
  expect questions(tab).has(about_hazards) and not tab.has_text(css(".to-ask"), "come off")
  expect_printout(tab)
  expect tab.texts(css(".sum")) == ["521 mm old − 1 mm stripped + 100 mm new = 620 mm"]
}

test "whatever the advice, the sheet only asks about the finishes and gaps that stay" {
  layers = layers_of([
    (:paint, 1), (:cement_render, 20), (:brick, 330), (:air_gap, 25), (:plasterboard, 13),
    (:paint, 1),
  ])
  (outside, fact, staying) = each<(Size, Str, List<Str>)>(
    (0, "nothing", ["the cement render", "the rest of the plastic paint"]),
    (1, "plastic paint 1 mm", ["the cement render"]),
    (2, "plastic paint 1 mm, cement render 20 mm", []),
  )

  tab = open_with(Survey { wall: wall_of(layers, outside: outside, inside: 3) }, "surveyor")
  expect read_sheet(tab).fact("Comes off")
    == "Outside: {fact}. Inside: air gap 25 mm, plasterboard 13 mm, plastic paint 1 mm."
  asked = questions(tab)
  expect asked[3] == about_hazards and asked[asked.size - 1].ends_with("We make it 390 mm thick.")
  expect asked[4..asked.size - 1] == staying.map(it => "Should {it} come off, to let the wall dry?")
}
