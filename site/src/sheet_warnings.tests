// The sheet leaves the page, so it has to carry its own warnings.
import test_tabs { BrowserTab, css }
import ./helpers { open_with }
import ./rules/conditions { Setting }
import ./rules/samples { layers_of, living_room, stripped_granite, wall_of }
import ./rules/survey { Survey }

with test_tabs

// Returns the sheet's facts and questions, once it has seen that the copied text has them all.
fn sheet(tab: BrowserTab) -> List<Text> {
  tab.click("Copy as text")
  lines = tab.texts(css(".facts dd, .to-ask li"))
  copied = tab.copied() else panic("nothing was copied")
  for line in lines { expect copied.contains(" {line}\n") }
  lines
}

fn printed_sheet(tab: BrowserTab) -> List<Text> {
  lines = sheet(tab)
  tab.set_printing(true)
  expect tab.texts(css(".facts dd, .to-ask li")) == lines
  tab.set_printing(false)
  lines
}

fn advises(lines: [Text], choice: Str) -> Bool {
  lines.any(line => line.contains("{choice}. Water peaks") or line.contains("{choice}. No water"))
}

// `why` is none for a question that has no warning.
fn about_finish(finish: Str, why: Str?) -> Text {
  question = "Should {finish} come off, to let the wall dry?"
  reason = why else return question
  "{question} Warning: the advice depends on {finish} staying. Without it, this choice would fail, as {reason}."
}

const never_dries = "the wall would never dry out"
const too_wet = "the wall would get too wet"
const bares_cob = "stripping would leave the cob bare, and earth can't stand in the rain"

test "the sheet warns that its cork depends on the render, until the family goes with less" {
  set_time_limit(120s)
  setting = Setting { climate: :coast }
  tab = open_with(Survey { ..living_room(100), wall: stripped_granite(), setting }, "surveyor")
  thick = printed_sheet(tab)
  expect advises(thick, "80 mm of cork board, inside")
  expect thick.has(about_finish("the cement render", never_dries))
  for label in ["Advice", "60 mm Dries out", "Go with this one", "Surveyor"] { tab.click(label) }
  thin = printed_sheet(tab)
  expect advises(thin, "60 mm of cork board, inside")
  expect thin.has(about_finish("the cement render", none))
}

test "the warning says why the choice would fail, and there's none if it would pass" {
  cob = wall_of(layers_of([(:cement_render, 25), (:cob, 550), (:lime_plaster, 20)]))
  granite = Survey { ..living_room(100), wall: stripped_granite() }
  inland = Setting { climate: :inland, exposure: :exposed }
  (survey, choice, why) = each<(Survey, Str, Str?)>(
    (granite, "80 mm of cork board, inside", none),
    (Survey { ..granite, setting: inland }, "80 mm of cork board, inside", too_wet),
    (Survey { ..granite, wall: cob }, "60 mm of wood fiber board, inside", bares_cob),
  )

  lines = sheet(open_with(survey, "surveyor"))
  expect advises(lines, choice) and lines.has(about_finish("the cement render", why))
}
