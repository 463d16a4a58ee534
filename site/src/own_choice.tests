// What a family is told when it goes with a choice of its own, from the button to the sheet.
import test_tabs { BrowserTab, css, open_tab }
import ./helpers {
  Sheet, choose, offered_changes, open_with, read_and_copy_sheet, read_sheet, rule_out_damp,
  saved_survey, text, verdict,
}
import ./rules/conditions { Setting }
import ./rules/insulation { Choice, System }
import ./rules/layers { Thickness }
import ./rules/samples { layers_of, lined_rubble, living_room, wall_of }
import ./rules/space { Space }
import ./rules/survey { Survey }
import ./rules/wall { Preset }

with test_tabs

const cork = "80 mm of cork board, inside"
const hemp_lime = "70 mm of hemp-lime plaster, inside"

fn look_at(tab: BrowserTab, system: System, mm: Int, verdict_label: Str = "Dries out") {
  tab.type("Insulation to look at", system.label)
  tab.click("{mm} mm {verdict_label}")
}

fn go_with(tab: BrowserTab, system: System, mm: Int) {
  look_at(tab, system, mm)
  tab.click("Go with this one")
}

fn with_hemp_lime() -> BrowserTab {
  tab = open_with(living_room(100), "advice")
  go_with(tab, :hemp_lime, 70)
  tab
}

// Changes an answer, and comes back to the advice.
fn answer(tab: BrowserTab, step: Str, question: Str, reply: Str) {
  tab.click(step)
  choose(tab, question, reply)
  tab.click("Advice")
}

fn spare_inside(tab: BrowserTab, mm: Int) {
  tab.click("Space")
  tab.type("Space inside", "{mm}")
  tab.click("Advice")
}

// Reads the sheet, and comes back to the advice.
fn visit_sheet(tab: BrowserTab) -> Sheet {
  tab.click("Surveyor")
  sheet = read_and_copy_sheet(tab)
  tab.click("Advice")
  sheet
}

test "looking changes nothing, but going with the hemp-lime makes it the recommendation" {
  tab = open_with(living_room(100), "advice")
  look_at(tab, :hemp_lime, 70)
  expect verdict(tab) == cork and not tab.is_visible("Let the page choose")
  expect not tab.screen().contains("chose")
  tab.click("Go with this one")
  expect tab.is_focused(css("#content"))
  if each(false, true) { tab.reload() }
  expect verdict(tab) == hemp_lime
  expect tab.texts(css(".verdict dd"))[1..3] == ["From 1.75 to 0.74 W/m²K", "75 mm"]
  expect text(tab, ".drying").starts_with("Water peaks at 26 g/m² in January")
  expect text(tab, ".sum") == "520 mm old + 75 mm new = 595 mm"
  expect text(tab, ".reason") == "You chose this. The page's favorite is {cork}."
  expect tab.texts(css(".system"))[1..3] == ["Cork board", "Hemp-lime plaster"]
  expect tab.texts(css("#comparison td:nth-child(2)"))[1..3]
    == ["80 mm takes 100 mm", "70 mm takes 75 mm"]
  expect tab.texts(css(".stamp"))
    == ["Dries out", "Dries out", "Recommended", "Dries out", "Dries out", "Dries out"]
  expect text(tab, "#comparison hgroup").contains("at the thickness that you chose")
  expect text(tab, ".go-with p") == "This is your choice."
}

test "the choice follows the answers, until the page is left to choose" {
  tab = with_hemp_lime()
  answer(tab, "Room", "room", "Bedroom")
  expect verdict(tab) == hemp_lime
  expect text(tab, ".drying").starts_with("Water peaks at 178 g/m² in February")
  spare_inside(tab, 80)
  foam = "40 mm of foil-faced foam board, inside"
  expect verdict(tab) == hemp_lime and text(tab, ".reason").ends_with("favorite is {foam}.")
  tab.click("Let the page choose")
  expect tab.is_focused(css("#content"))
  if each(false, true) { tab.reload() }
  expect verdict(tab) == foam and not tab.is_visible("Let the page choose")
  expect text(tab, ".reason").starts_with("It's the thinnest of its kind that stays dry enough")
}

test "the chosen material opens at the chosen thickness, from its row or from the list" {
  tab = with_hemp_lime()
  look_at(tab, :cork, 40)
  expect text(tab, ".go-with p") == ""
  if each(false, true) {
    tab.click(css(".system button", text: "Hemp-lime plaster"))
  } else {
    tab.type("Insulation to look at", "Hemp-lime plaster")
  }

  expect text(tab, ".sizes [aria-pressed=true]") == "70 mm Dries out"
}

test "a thickness that doesn't pass can't be gone with, and the page says why" {
  (system, mm, label, why) = each<(System, Int, Str, Str)>(
    (:cork, 100, "Doesn't fit", "it doesn't fit the space"),
    (:wood_fiber, 60, "Gets too wet", "the wall would get too wet"),
  )

  tab = open_with(Survey.example(), "advice")
  expect not tab.is_disabled("Go with this one")
  look_at(tab, system, mm, verdict_label: label)
  expect tab.is_disabled("Go with this one")
  expect text(tab, ".go-with p") == "This one can't be recommended, as {why}."
}

test "nor can one that's no warmer than the paneling that it replaces" {
  wall = lined_rubble([(:air_gap, 25), (:boards, 25)], ticked: 2)
  tab = open_with(Survey { ..living_room(100), wall }, "advice")
  expect verdict(tab) == cork
  expect text(tab, ".reason")
    == "It's the thinnest of its kind that stays dry enough, saves heat and reaches 0.45 W/m²K, a sensible aim for an old wall."
  look_at(tab, :hemp_lime, 30, verdict_label: "No warmer")
  expect tab.is_disabled("Go with this one")
  expect text(tab, ".go-with p")
    == "This one can't be recommended, as it would be no warmer than today's wall."
}

test "Undo restores the choice, the example has its own, and starting over forgets it" {
  tab = with_hemp_lime()
  for label in ["Start over", "Undo", "Advice"] { tab.click(label) }
  expect verdict(tab) == hemp_lime and text(tab, ".reason").starts_with("You chose this.")
  tab.click("See an example")
  expect verdict(tab) == cork and not tab.is_visible("Let the page choose")
  go_with(tab, :cork, 40)
  expect verdict(tab) == "40 mm of cork board, inside"
  expect text(tab, ".reason").starts_with("You chose this. Your room already has condensation")
  expect text(tab, ".reason").ends_with("The page's favorite is {cork}.")
  for label in ["Go to your own wall", "Advice"] { tab.click(label) }
  expect verdict(tab) == hemp_lime
  for label in ["Start over", "Damp"] { tab.click(label) }
  rule_out_damp(tab)
  spare_inside(tab, 100)
  expect verdict(tab) == cork and saved_survey(tab) == living_room(100)
}

test "a choice is saved by name, and answers that were saved earlier have none" {
  (more, advised) = each(("", cork), (`,"choice":{"system":"hemp_lime","mm":70}`, hemp_lime))
  saved = [
    `{"stet_version":2,"wall":{"rows":[{"id":0,"layer":{"material":"sandstone","mm":500}}],`,
    `"stripping":{"outside":0,"inside":0}},"signs":{"has_tide_line":"no","has_outside_fault":"no",`,
    `"stain":"clean"},"space":{"inside_mm":100}`,
    more,
    "}",
  ].join("")
  tab = open_tab("/?step=advice")
  tab.store(:local, "survey", saved)
  tab.reload()
  expect verdict(tab) == advised and tab.is_visible("Let the page choose") == (more != "")
}

test "two tabs share one choice, and the later one stands" {
  first = with_hemp_lime()
  second = open_tab("/?step=advice")
  look_at(first, :foam, 40)
  go_with(second, :cork, 60)
  expect verdict(first) == "60 mm of cork board, inside"
  answer(second, "Room", "room", "Bedroom")
  first.click("Go with this one")
  expect verdict(second) == "40 mm of foil-faced foam board, inside"
  expect saved_survey(second).setting.room == :bedroom
}

test "the sheet is about the family's choice, copied or printed" {
  set_time_limit(120s)
  tab = with_hemp_lime()
  if each(false, true) { tab.reload() }
  asked = "Would a full moisture simulation, with our own wall and weather, support {hemp_lime}?"
  expect visit_sheet(tab).mentions(asked)
  tab.click("Surveyor")
  tab.set_printing(true)
  printed = read_sheet(tab)
  expect printed.questions[0] == asked
  expect printed.fact("Advice").starts_with("{hemp_lime}. Water peaks at 26 g/m² in January")
  expect printed.extras() == ["Choice: The family chose this. The page's favorite is {cork}."]
  expect text(tab, ".sum") == "520 mm old + 75 mm new = 595 mm"
}

test "each choice takes the last one's place, with its own warnings and questions" {
  tab = open_with(living_room(100), "advice")
  (seals, joints) = ("It seals the wall", "How will the joints and edges be sealed")
  go_with(tab, :foam, 40)
  expect text(tab, ".reason").starts_with("You chose this. {seals}")
    and visit_sheet(tab).mentions(joints)
  go_with(tab, :wood_fiber, 60)
  asked = visit_sheet(tab)
  expect not text(tab, ".reason").contains(seals) and not asked.mentions(joints)
  expect asked.mentions("Which paints will keep the new finish breathable?")
  expect asked.mentions("between the lime bonding coat and the wood fiber. Could we leave a")
  go_with(tab, :cork, 80)
  expect text(tab, ".reason") == "You chose this."
  expect visit_sheet(tab).fact("Choice") == "The family chose this."
}

test "a thin choice in a cool room is warned of mold, where the favorite isn't" {
  var survey = living_room(100)
  survey.setting.heating = :cool
  expect survey.setting.heating.celsius == 16.0
  tab = open_with(survey, "advice")
  expect verdict(tab) == cork
    and text(tab, ".mold") == ""
    and not visit_sheet(tab).mentions("Mold may")
  go_with(tab, :hemp_lime, 30)
  warning = text(tab, ".mold")
  expect warning.contains("wall in October, when the humidity at its face is up to 80%.")
  expect visit_sheet(tab).fact("Mold") == warning
}

test "a choice on either side has that side's space and questions" {
  space = Space { inside_mm: 100, outside_mm: 150, may_change_outside: true }
  tab = open_with(Survey { ..living_room(100), space }, "advice")
  expect verdict(tab) == "80 mm of rendered wood fiber, outside"
  go_with(tab, :cork, 60)
  expect tab.texts(css(".verdict dd"))[2..] == ["80 mm", "Of the 100 mm you can spare"]
  lined = visit_sheet(tab)
  expect lined.mentions("joists") and not lined.mentions("permission")
  go_with(tab, :outer_wood_fiber, 120)
  expect tab.texts(css(".verdict dd"))[1..]
    == ["From 1.75 to 0.29 W/m²K", "145 mm", "Of the 150 mm you can spare"]
  jacketed = visit_sheet(tab)
  expect jacketed.mentions("permission") and not jacketed.mentions("joists")
}

test "a choice goes on the wall that's left, whose stripped outside isn't said to stay as it is" {
  layers = layers_of([(:cement_render, 20)]) + Preset.rubble_stone.wall().layers()
  tab = open_with(Survey { ..living_room(100), wall: wall_of(layers, outside: 1) }, "advice")
  go_with(tab, :cork, 60)
  expect tab.texts(css(".recommended > div > *"))[1..3]
    == ["First strip the cement render off the outside.", "60 mm of cork board, inside"]
  expect tab.texts(css(".verdict dd"))[1] == "From 1.69 to 0.49 W/m²K"
  expect text(tab, ".sum") == "540 mm old − 20 mm stripped + 80 mm new = 600 mm"
  said = visit_sheet(tab)
  expect said.mentions("lead paint or asbestos") and said.mentions("The outside won't be covered.")
  expect said.mentions("between the sandstone and the lime plaster. Could we leave a")
  expect text(tab, ".ruled-out").starts_with("Left out, as the outside won't be covered:")
  expect not said.mentions("as it is") and not tab.screen().contains("as it is")
}

test "a choice that stops fitting is set aside, and comes back with the space" {
  tab = with_hemp_lime()
  spare_inside(tab, 74)
  if each(false, true) { tab.reload() }
  note = "choice of {hemp_lime}, is set aside, as it doesn't fit the space."
  expect verdict(tab) == "40 mm of foil-faced foam board, inside"
  expect text(tab, ".set-aside") == "Your {note} It's kept, in case your answers change."
  expect tab.texts(css("#comparison td:nth-child(2)"))[2] == "50 mm takes 55 mm"
  expect visit_sheet(tab).fact("Choice") == "The family's {note}"
  spare_inside(tab, 75)
  expect verdict(tab) == hemp_lime and text(tab, ".set-aside") == ""
}

test "a choice that can't be recommended changes nothing but a note that says why" {
  set_time_limit(120s)
  upland = Setting { climate: :upland, exposure: :exposed }
  paneled = lined_rubble([(:air_gap, 25), (:boards, 25)], ticked: 2)
  room = living_room(100)
  (survey, system, mm, why) = each<(Survey, System, Thickness, Str)>(
    (Survey.example(), :wood_fiber, 60, "the wall would get too wet"),
    (Survey { ..room, setting: upland }, :foam, 40, "the wall would never dry out"),
    (Survey { ..room, wall: paneled }, :hemp_lime, 30, "it would be no warmer than today's wall"),
    (room, :outer_wood_fiber, 80, "the outside won't be covered"),
    (Survey { ..room, wall: Preset.cob.wall() }, :foam, 40, "an earth wall must never be sealed"),
    (
      Survey { ..room, wall: Preset.granite.wall() },
      :cork,
      40,
      "the gypsum plaster would have to go first",
    ),
    (room, :cork, 33, "it doesn't come in that thickness"),
  )

  tab = open_with(Survey { ..survey, choice: Choice { system, mm } }, "advice")
  shown = ".verdict :is(h2, dd, .drying, .reason, .sum), #comparison"
  (advice, said) = (text(tab, shown), visit_sheet(tab))
  expect text(tab, ".set-aside").contains("is set aside, as {why}.")
  expect said.fact("Choice").ends_with("is set aside, as {why}.")
  tab.click("Let the page choose")
  expect saved_survey(tab) == survey and text(tab, ".set-aside") == ""
  expect text(tab, shown) == advice
  expect visit_sheet(tab) == Sheet { ..said, facts: said.facts.filter(fact => fact.0 != "Choice") }
  expect not visit_sheet(tab).mentions("set aside")
}

test "repairs come before the family's choice, which is still there after them" {
  tab = with_hemp_lime()
  answer(tab, "Damp", "tide", each("Yes", "Not sure"))
  expect verdict(tab) is "Repair first, insulate later" | "Rule out a leak first"
  expect not tab.screen().contains("hemp") and not visit_sheet(tab).mentions("hemp")
  answer(tab, "Damp", "tide", "No")
  expect verdict(tab) == hemp_lime
}

test "with nothing recommended, a change names the choice that it would bring back" {
  tab = with_hemp_lime()
  spare_inside(tab, 0)
  expect not tab.is_visible("Recommended")
  expect offered_changes(tab)[..3] == [
    "Spare more space inside",
    "The advice would then be {hemp_lime}.",
    "With its finishes, that takes 75 mm.",
  ]
}

test "a common wall keeps the choice, and Undo can't erase one that's made after it" {
  tab = with_hemp_lime()
  for label in ["Wall", "Solid brick", "Advice"] { tab.click(label) }
  expect verdict(tab) == hemp_lime and tab.is_visible("Undo")
  go_with(tab, :cork, 40)
  expect not tab.is_visible("Undo")
}

test "the thickest wall says why it sets a choice aside, and fits a phone" {
  set_time_limit(120s)
  var layers = layers_of([(:cement_render, 1500), (:sandstone, 1500)])
  for _ in 0..6 { layers += layers_of([(:boards, 1500)]) }
  choice = Choice { system: :mineral_wool, mm: 100 }
  tab = open_with(Survey { ..living_room(200), wall: wall_of(layers), choice }, "advice")
  tab.resize(360, 740)
  expect text(tab, ".set-aside").contains("the timber boards would have to go first")
  expect not tab.overflows_horizontally(css("html"))
}
