// No claim says what a view draws, so these read the page back, and compare it with the model.
import test_tabs { BrowserTab, css }
import ./helpers { open_with, read_sheet, verdict }
import ./rules/conditions { Month }
import ./rules/damp { Signs }
import ./rules/layers { Layer }
import ./rules/model { u_value }
import ./rules/model_advice { Outcome, is_sealed, plain_advice, take_apart }
import ./rules/remedies { remedies, with_remedy }
import ./rules/samples { sample_survey, sound_signs }
import ./rules/survey { Survey }
import ./words/water { describe_place }

with test_tabs

fn name(outcome: Outcome) -> Text {
  choice = outcome.choice
  "{choice.mm} mm of {choice.system.label.lower_ascii()}, {choice.system.side.name}"
}

fn heat(outcome: Outcome) -> Text { "{(F64(outcome.hundredths) / 100.0).to_fixed(2)} W/m²K" }

fn takes(outcome: Outcome) -> Text {
  "{if outcome.taken_mm < 0 { "gives back" } else { "takes" }} {outcome.taken_mm.abs()} mm"
}

fn verdict_label(outcome: Outcome) -> Str {
  match outcome.shortfall {
    none => "Dries out"
    some(:no_warmer) => "No warmer"
    some(:too_wet) => "Gets too wet"
    some(:stays_wet) => "Never dries"
    some(:too_thick) => "Doesn't fit"
  }
}

fn grams(amount: Int) -> Text { "{amount.with_commas()} g/m²" }

fn drying(outcome: Outcome) -> Text {
  if outcome.peak() == 0 { return "No water collects in any month." }
  wettest = outcome.grams[12..].find(outcome.peak()) else panic("the peak is in the first year")
  dry = wettest + (outcome.grams[12 + wettest..].find(0) else panic("it never dries"))
  peak = "Water peaks at {grams(outcome.peak())} in {Month.all[wettest].label}"
  "{peak}, and is gone by the end of {Month.all[dry % 12].label}."
}

fn mold_warnings(outcome: Outcome) -> List<Text> {
  var months =
    Month.all.filter(month => outcome.face_percents[Int(month)] >= 80).map(month => month.label)
  last = months.pop() else return []
  named = if months.is_empty() { "{last}" } else { "{months.join(", ")} and {last}" }
  highest = outcome.face_percents.max() else 0
  [
    "Mold may still grow on this wall in {named}, when the humidity at its face is up to {highest}%. Air and heat the room more.",
  ]
}

fn name_layers(layers: [Layer]) -> Text {
  names = layers.map(layer => "{layer.material.label.lower_ascii()} {layer.mm} mm")
  if names.is_empty() { "nothing" } else { names.join(", ") }
}

fn comes_off(survey: Survey) -> List<Text> {
  parts = take_apart(survey)
  if parts.outer.is_empty() and parts.inner.is_empty() { return [] }
  ["Comes off: Outside: {name_layers(parts.outer)}. Inside: {name_layers(parts.inner)}."]
}

fn expect_layers(tab: BrowserTab, recommended: Outcome, survey: Survey) {
  parts = take_apart(survey)
  stripped = parts.outer + parts.inner
  (left_mm, stripped_mm) = (parts.left.sum(layer => layer.mm), stripped.sum(layer => layer.mm))
  total = recommended.layers.sum(layer => layer.mm)
  lines = tab.texts(css(".build-up li"))
  expect lines.filter(line => line.contains("comes off"))
    == stripped.map(layer => "{layer.material.label} comes off {layer.mm} mm")
  expect lines
      .filter(line => not line.contains("comes off"))
      .map(line => line.replace(" new ", " "))
    == recommended.layers.map(layer => "{layer.material.label} {layer.mm} mm")
  less = if stripped.is_empty() { "" } else { " − {stripped_mm} mm stripped" }
  expect tab.texts(css(".sum"))
    == ["{left_mm + stripped_mm} mm old{less} + {total - left_mm} mm new = {total} mm"]
}

fn expect_recommendation(survey: Survey) {
  (tab, plain) = (open_with(survey, "advice"), plain_advice(survey))
  recommended = plain.recommended else {
    expect verdict(tab) == "Leave this wall as it is, for now"
    expect tab.count(css(".build-up")) == 0 and not tab.is_visible("Recommended")
    expect not tab.is_visible(css(".mold"))
    return
  }

  before = u_value(survey.wall.layers())
  is_outside = recommended.choice.system.side == :outside
  spare = if is_outside { survey.space.outside_mm } else { survey.space.inside_mm }
  expect verdict(tab) == name(recommended) and tab.is_visible("Recommended")
  expect tab.texts(css(".verdict .drying")) == [drying(recommended)]
  expect tab.texts(css(".verdict .mold")) == mold_warnings(recommended)
  expect tab.texts(css(".verdict dd")) == [
    "{(100.0 * (1.0 - u_value(recommended.layers) / before)).to_fixed(0)}% less",
    "From {before.to_fixed(2)} to {heat(recommended)}",
    "{recommended.taken_mm.abs()} mm",
    if recommended.taken_mm < 0 {
      "It's thinner than what comes off"
    } else {
      "Of the {spare else panic("no space was given")} mm you can spare"
    },
  ]
  expect tab.texts(css(".figures > div > *"))[3..5].join(" ") == "Space it {takes(recommended)}"
  first = tab.texts(css(".strip-first")).map(sentence => "{sentence} Then add ").join("")
  expect first.is_empty() == (take_apart(survey).left == survey.wall.layers())
  is_chosen = survey.choice == recommended.choice
  favorite = plain.favorite else panic("something passes")
  other = if favorite.choice == recommended.choice {
    ""
  } else {
    " The page's favorite is {name(favorite)}."
  }

  expect tab.has_text(css(".reason"), "You chose this.") == is_chosen
  expect tab.texts(css(".reason"))[0].ends_with(other)
  expect tab.has_text(css(".reason"), "favorite") == (other != "")
  expect tab.has_text(css(".reason"), "misses the aim")
    == (recommended.hundredths > 45 and not is_chosen)
  expect tab.has_text(css(".reason"), "seals the wall") == is_sealed(recommended.choice.system)
  expect_layers(tab, recommended, survey)
  for i, month in Month.all {
    expect tab.is_visible("{month.label}: {grams(recommended.grams[12 + i])}")
  }

  // The month view and its table come from an estimate of their own.
  tab.click("January: {grams(recommended.grams[15])}")
  held = if recommended.grams[15] == 0 { "is dry" } else { "holds {grams(recommended.grams[15])}" }
  expect tab.has_text(css(".month-note"), "At the end of January, the wall {held}.")
  tab.click("The year in figures")
  expect tab.texts(css("#months tbody td:last-child"))
    == recommended.grams[12..24].map(it => it.with_commas())

  tab.click("Surveyor")
  sheet = read_sheet(tab)
  expect sheet.fact("Advice") == "{first}{name(recommended)}. {drying(recommended)}"
  credit: List<Text> = if is_chosen { ["Choice: The family chose this.{other}"] } else { [] }
  expect sheet.extras()
    == comes_off(survey) + credit + mold_warnings(recommended).map(it => "Mold: {it}")
  expect sheet.questions[0].ends_with("support {name(recommended)}?")
  expect_layers(tab, recommended, survey)
}

// Returns a sample in which the family has gone with one of the choices that pass, if any does.
fn with_a_choice(seed: Size) -> Survey {
  survey = sample_survey(u32(seed), has_ticks: seed % 2 == 1)
  passing = plain_advice(survey).tried.filter(outcome => outcome.shortfall is none)
  if passing.is_empty() { return survey }
  Survey { ..survey, choice: passing[seed % passing.size].choice }
}

test "the recommendation and the sheet show the winning choice's own figures" {
  set_time_limit(120s)
  expect_recommendation(sample_survey(u32(each(0..24)), has_ticks: each(false, true)))
}

test "or those of the family's choice" {
  set_time_limit(120s)
  expect_recommendation(with_a_choice(each(40..64)))
}

fn expect_rows(survey: Survey) {
  plain = plain_advice(survey)
  rows = plain.tried.filter(outcome => {
    if plain.recommended is some(recommended)
        and recommended.choice.system == outcome.choice.system {
      return outcome.choice == recommended.choice
    }

    is_alike = plain.tried.filter(other => other.choice.system == outcome.choice.system)
    best = plain.best_thicknesses.first_where(other => other.choice.system == outcome.choice.system)
    outcome.choice == (best?.choice else is_alike[0].choice)
  })

  tab = open_with(survey, "advice")
  expect tab.texts(css(".system")) == rows.map(row => "{row.choice.system.label}")
  for i, row in rows {
    cells = tab.texts(css("#comparison tbody tr:nth-child({i + 1}) td"))
    expect cells[1] == "{row.choice.mm} mm {takes(row)}" and cells[2] == heat(row)
    expect cells[3].starts_with("{grams(row.grams[..24].max() else 0)} limit")
    expect cells[4] == (row.wettest_mm.map(mm => describe_place(row.layers, mm)) else "nowhere")
    expect cells[6]
      == if plain.recommended?.choice == row.choice { "Recommended" } else { verdict_label(row) }
  }
}

test "each row of the table has its own choice's figures and verdict" {
  set_time_limit(120s)
  expect_rows(sample_survey(u32(each(24..40)), has_ticks: each(false, true)))
}

test "and so has the row of the family's choice" {
  set_time_limit(120s)
  expect_rows(with_a_choice(each(64..80)))
}

// The space outside may be one that nobody has been asked about, so no promise leaves its own out.
test "each remedy names its choice, and the space that it takes" {
  set_time_limit(120s)
  survey = sample_survey(u32(each(0..24)), has_ticks: each(false, true))
  if plain_advice(survey).recommended is not none { return }
  expect open_with(survey, "advice").texts(css(".tasks p"))
    == remedies(survey).flat_map(((remedy, _)) => {
      recommended =
        plain_advice(with_remedy(survey, remedy)).recommended else panic("the change isn't enough")
      [
        "The advice would then be {name(recommended)}.",
        "With its finishes, that {takes(recommended)}.",
      ]
    })
}

test "no step names any insulation while a leak is seen, or isn't ruled out" {
  cleared = Signs { ..sound_signs, stain: :patch, has_wet_pipe: :no }
  (signs, is_cleared) = each(
    (Signs { ..cleared, timing: :unchanging, foil: :dry }, true),
    (Signs { ..cleared, timing: :unchanging, foil: :untried }, false),
    (Signs { ..cleared, timing: :always_damp, foil: :dry }, false),
    (Signs { ..cleared, timing: :always_damp, foil: :wall_side }, false),
    (Signs { ..cleared, stain: :beads, timing: :unsure, foil: :dry }, false),
    (Signs { ..cleared, stain: :clean, has_outside_fault: :unsure }, false),
  )

  tab = open_with(Survey { ..Survey.example(), signs }, each("advice", "surveyor"))
  expect tab.screen().lower_ascii().contains("cork") == is_cleared
  expect tab.is_visible(css(".build-up")) == is_cleared
}
