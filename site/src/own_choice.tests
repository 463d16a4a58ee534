// What a family is told when it goes with a choice of its own, from the button to the sheet.
import test_tabs { BrowserTab, css, open_tab }
import ./helpers { choose, open_with, rule_out_damp, saved_survey }
import ./rules/insulation { Choice, System }
import ./rules/samples { living_room }
import ./rules/survey { Survey }

with test_tabs

const cork = "80 mm of cork board, inside"
const hemp_lime = "70 mm of hemp-lime plaster, inside"

fn text(tab: BrowserTab, selector: Str) -> Text { tab.texts(css(selector)).join(" ") }

fn verdict(tab: BrowserTab) -> Text { text(tab, ".verdict h2") }

fn look_at(tab: BrowserTab, system: System, mm: Int, verdict_label: Str = "Dries out") {
  tab.type("Insulation to look at", system.label)
  tab.click("{mm} mm {verdict_label}")
}

fn go_with(tab: BrowserTab, system: System, mm: Int) {
  look_at(tab, system, mm)
  tab.click("Go with this one")
}

fn with_hemp_lime() -> BrowserTab {
  tab = open_with(living_room(100), "advice")
  go_with(tab, :hemp_lime, 70)
  tab
}

// Changes an answer, and comes back to the advice.
fn answer(tab: BrowserTab, step: Str, question: Str, reply: Str) {
  tab.click(step)
  choose(tab, question, reply)
  tab.click("Advice")
}

fn spare_inside(tab: BrowserTab, mm: Int) {
  tab.click("Space")
  tab.type("Space inside", "{mm}")
  tab.click("Advice")
}

test "looking changes nothing, but going with the hemp-lime makes it the recommendation" {
  tab = open_with(living_room(100), "advice")
  look_at(tab, :hemp_lime, 70)
  expect verdict(tab) == cork and not tab.is_visible("Let the page choose")
  expect not tab.screen().contains("chose")
  tab.click("Go with this one")
  expect tab.is_focused(css("#content"))
  if each(false, true) { tab.reload() }
  expect verdict(tab) == hemp_lime
  expect tab.texts(css(".verdict dd"))[1..3] == ["From 1.75 to 0.74 W/m²K", "75 mm"]
  expect text(tab, ".drying").starts_with("Water peaks at 26 g/m² in January")
  expect text(tab, ".sum") == "520 mm old + 75 mm new = 595 mm"
  expect text(tab, ".reason") == "You chose this. The page's favorite is {cork}."
  expect tab.texts(css(".system"))[1..3] == ["Cork board", "Hemp-lime plaster"]
  expect tab.texts(css("#comparison td:nth-child(2)"))[1..3]
    == ["80 mm takes 100 mm", "70 mm takes 75 mm"]
  expect tab.texts(css(".stamp"))
    == ["Dries out", "Dries out", "Recommended", "Dries out", "Dries out", "Dries out"]
  expect text(tab, "#comparison hgroup").contains("at the thickness that you chose")
  expect text(tab, ".go-with p") == "This is your choice."
}

test "the choice follows the answers, until the page is left to choose" {
  tab = with_hemp_lime()
  answer(tab, "Room", "room", "Bedroom")
  expect verdict(tab) == hemp_lime
  expect text(tab, ".drying").starts_with("Water peaks at 178 g/m² in February")
  spare_inside(tab, 80)
  foam = "40 mm of foil-faced foam board, inside"
  expect verdict(tab) == hemp_lime and text(tab, ".reason").ends_with("favorite is {foam}.")
  tab.click("Let the page choose")
  expect tab.is_focused(css("#content"))
  if each(false, true) { tab.reload() }
  expect verdict(tab) == foam and not tab.is_visible("Let the page choose")
  expect text(tab, ".reason").starts_with("It's the thinnest of its kind that stays dry enough")
}

test "the chosen material opens at the chosen thickness, from its row or from the list" {
  tab = with_hemp_lime()
  look_at(tab, :cork, 40)
  expect text(tab, ".go-with p") == ""
  if each(false, true) {
    tab.click(css(".system button", text: "Hemp-lime plaster"))
  } else {
    tab.type("Insulation to look at", "Hemp-lime plaster")
  }

  expect text(tab, ".sizes [aria-pressed=true]") == "70 mm Dries out"
}

test "a thickness that doesn't pass can't be gone with, and the page says why" {
  (system, mm, label, why) = each<(System, Int, Str, Str)>(
    (:cork, 100, "Doesn't fit", "it doesn't fit the space"),
    (:wood_fiber, 60, "Gets too wet", "the wall would get too wet"),
  )

  tab = open_with(Survey.example(), "advice")
  expect not tab.is_disabled("Go with this one")
  look_at(tab, system, mm, verdict_label: label)
  expect tab.is_disabled("Go with this one")
  expect text(tab, ".go-with p") == "This one can't be recommended, as {why}."
}

test "Undo restores the choice, the example has its own, and starting over forgets it" {
  tab = with_hemp_lime()
  for label in ["Start over", "Undo", "Advice"] { tab.click(label) }
  expect verdict(tab) == hemp_lime and text(tab, ".reason").starts_with("You chose this.")
  tab.click("See an example")
  expect verdict(tab) == cork and not tab.is_visible("Let the page choose")
  go_with(tab, :cork, 40)
  expect verdict(tab) == "40 mm of cork board, inside"
  expect text(tab, ".reason")
    .starts_with("You chose this. The page's favorite is {cork}. Your room")
  for label in ["Go to your own wall", "Advice"] { tab.click(label) }
  expect verdict(tab) == hemp_lime
  for label in ["Start over", "Damp"] { tab.click(label) }
  rule_out_damp(tab)
  spare_inside(tab, 100)
  expect verdict(tab) == cork and saved_survey(tab) == living_room(100)
}

test "a choice is saved by name, and answers that were saved earlier have none" {
  (more, advised) = each(("", cork), (`,"choice":{"system":"hemp_lime","mm":70}`, hemp_lime))
  saved = [
    `{"stet_version":2,"wall":{"rows":[{"id":0,"layer":{"material":"sandstone","mm":500}}],`,
    `"stripping":{"outside":0,"inside":0}},"signs":{"has_tide_line":"no","has_outside_fault":"no",`,
    `"stain":"clean"},"space":{"inside_mm":100}`,
    more,
    "}",
  ].join("")
  tab = open_tab("/?step=advice")
  tab.store(:local, "survey", saved)
  tab.reload()
  expect verdict(tab) == advised and tab.is_visible("Let the page choose") == (more != "")
}

test "two tabs share one choice, and the later one stands" {
  first = with_hemp_lime()
  second = open_tab("/?step=advice")
  look_at(first, :foam, 40)
  go_with(second, :cork, 60)
  expect verdict(first) == "60 mm of cork board, inside"
  answer(second, "Room", "room", "Bedroom")
  first.click("Go with this one")
  expect verdict(second) == "40 mm of foil-faced foam board, inside"
  expect saved_survey(second).setting.room == :bedroom
}
