// The sheet leaves the page, so it has to carry its own warnings.
import test_tabs { BrowserTab }
import ./helpers { Sheet, open_with, read_and_copy_sheet, read_sheet }
import ./rules/advice { advise }
import ./rules/conditions { Setting }
import ./rules/damp { Signs }
import ./rules/insulation { Choice }
import ./rules/layers { Layer, Side }
import ./rules/materials { Material }
import ./rules/model { is_stone_brick_or_cob }
import ./rules/model_advice { plain_outcome, take_apart }
import ./rules/samples {
  coated_survey, layers_of, living_room, stripped_granite, stripped_survey, wall_of,
}
import ./rules/space { Space }
import ./rules/survey { Survey }
import ./rules/wall { Preset }
import ./words/sheet { as_plain_text }
import ./words/questions { surveyor_questions }

with test_tabs

fn printed_sheet(tab: BrowserTab) -> Sheet {
  sheet = read_and_copy_sheet(tab)
  tab.set_printing(true)
  expect read_sheet(tab) == sheet
  tab.set_printing(false)
  sheet
}

fn advises(sheet: Sheet, choice: Str) -> Bool {
  advice = sheet.fact("Advice")
  advice.contains("{choice}. Water peaks") or advice.contains("{choice}. No water")
}

// `why` is none for a question that has no warning.
fn about_finish(finish: Str, why: Str?) -> Text {
  question = "Should {finish} come off, to let the wall dry?"
  reason = why else return question
  "{question} Warning: the advice depends on {finish} staying. Without it, this choice would fail, as {reason}."
}

const never_dries = "the wall would never dry out"
const too_wet = "the wall would get too wet"
const bares_cob = "stripping would leave the cob bare, and earth can't stand in the rain"

test "the sheet warns that its cork depends on the render, until the family goes with less" {
  set_time_limit(120s)
  setting = Setting { climate: :coast }
  tab = open_with(Survey { ..living_room(100), wall: stripped_granite(), setting }, "surveyor")
  thick = printed_sheet(tab)
  expect advises(thick, "80 mm of cork board, inside")
  expect thick.questions.has(about_finish("the cement render", never_dries))
  for label in ["Advice", "60 mm Dries out", "Go with this one", "Surveyor"] { tab.click(label) }
  thin = printed_sheet(tab)
  expect advises(thin, "60 mm of cork board, inside")
  expect thin.questions.has(about_finish("the cement render", none))
}

test "the warning says why the choice would fail, and there's none if it would pass" {
  cob = wall_of(layers_of([(:cement_render, 25), (:cob, 550), (:lime_plaster, 20)]))
  granite = Survey { ..living_room(100), wall: stripped_granite() }
  inland = Setting { climate: :inland, exposure: :exposed }
  (survey, choice, why) = each<(Survey, Str, Str?)>(
    (granite, "80 mm of cork board, inside", none),
    (Survey { ..granite, setting: inland }, "80 mm of cork board, inside", too_wet),
    (Survey { ..granite, wall: cob }, "60 mm of wood fiber board, inside", bares_cob),
  )

  sheet = read_and_copy_sheet(open_with(survey, "surveyor"))
  expect advises(sheet, choice) and sheet.questions.has(about_finish("the cement render", why))
}

test "a render on both faces is warned of, even if either coat could come off by itself" {
  layers = layers_of([(:cement_render, 20), (:sandstone, 506), (:cement_render, 20)])
  bathroom = Survey { ..living_room(100), setting: Setting { room: :bathroom, airing: :fan } }
  cork = Choice { system: :cork, mm: 80 }
  for (outside, inside) in [(0, 1), (1, 0), (1, 1)] {
    survey = Survey { ..bathroom, wall: wall_of(layers, outside: outside, inside: inside) }
    outcome = plain_outcome(cork, survey) else panic("cork suits the wall")
    expect (outcome.shortfall is none) == (outside + inside == 1)
  }

  sheet = read_and_copy_sheet(open_with(Survey { ..bathroom, wall: wall_of(layers) }, "surveyor"))
  expect advises(sheet, "80 mm of cork board, inside")
  expect sheet.questions.has(about_finish("the cement render", too_wet))
}

test "once one coat is ticked, the warning is about the rest of the render" {
  layers = layers_of([(:cement_render, 20), (:granite, 550), (:cement_render, 15)])
  (wall, setting) = (wall_of(layers, inside: 1), Setting { climate: :coast })
  sheet = read_and_copy_sheet(open_with(Survey { ..living_room(100), wall, setting }, "surveyor"))
  expect sheet.mentions("80 mm of cork board, inside. Water peaks at 222 g/m² in March")
  expect sheet.questions.has(about_finish("the rest of the cement render", never_dries))
}

// Returns how many layers come off a face now, and how many would with each layer of this finish.
fn counts_off(survey: Survey, side: Side, finish: Material) -> List<Size> {
  layers = if side == :outside { survey.wall.layers() } else { survey.wall.layers().reversed() }
  var counts: List<Size> = [survey.wall.stripping.on(side)]
  for depth in counts[0]..layers.size {
    if is_stone_brick_or_cob(layers[depth]) { break }
    if layers[depth].material != finish { continue }
    var count = depth + 1
    while layers[count].material == :air_gap { count += 1 }
    counts.push(count)
  }

  counts
}

// Returns each way that the model finds for a choice to fail, if the surveyor says yes.
fn failures_without(finish: Material, choice: Choice, survey: Survey) -> List<Str> {
  var reasons = List<Str>()
  for outside in counts_off(survey, :outside, finish) {
    for inside in counts_off(survey, :inside, finish) {
      wall = wall_of(survey.wall.layers(), outside: outside, inside: inside)
      outcome = plain_outcome(choice, Survey { ..survey, wall }) else {
        reasons.push(bares_cob)
        continue
      }

      match outcome.shortfall {
        none => {}
        some(:stays_wet) => reasons.push(never_dries)
        some(:too_wet) => reasons.push(too_wet)
        some(:no_warmer) => reasons.push("it would be no warmer than today's wall")
        some(:too_thick) => panic("stripping only makes more room")
      }
    }
  }

  reasons
}

// Returns the reasons that the sheet gave.
fn expect_warnings(survey: Survey) -> List<Str> {
  advice = advise(survey)
  :compare(comparison) = advice else panic("expected a comparison")
  asked = surveyor_questions(survey, advice).map(it => it.replace("the rest of the", "the"))
  var given = List<Str>()
  for finish in [Material.cement_render, Material.paint, Material.vinyl, Material.tiles] {
    if survey.wall.kept().all(layer => layer.material != finish) { continue }
    name = "the {finish.label.lower_ascii()}"
    reasons = comparison.recommended.map(
      recommended => failures_without(finish, recommended.choice, survey)
    ) else []
    why = reasons.first_where(reason => asked.has(about_finish(name, reason)))
    expect (why is none) == reasons.is_empty() and asked.has(about_finish(name, why))
    if why is some(reason) { given.push(reason) }
  }

  given
}

test "on any wall, a finish is warned of just when the model's choice fails without it" {
  set_time_limit(120s)
  var given = Set<Str>()
  for seed in 0..500 {
    survey = coated_survey(u32(seed))
    :compare(comparison) = advise(survey) else panic("expected a comparison")
    passing = comparison.candidates.flat_map(it => it.trials).filter(it => it.shortfall is none)
    choice = if seed % 2 == 0 { none } else { passing.get(seed % (passing.size + 1))?.choice }
    for reason in expect_warnings(Survey { ..survey, choice }) { given.add(reason) }
  }

  // The draws have to reach each of the reasons.
  expect given.size == 4
}

const bare_cob = "Stripping would leave the cob as the outer face. It can't stand bare in the rain, and needs a lime render."

test "the sheet warns of cob that's stripped bare, unless it's to be insulated outside" {
  set_time_limit(120s)
  bared = Survey { ..living_room(100), wall: wall_of(Preset.cob.wall().layers(), outside: 1) }
  roomy = Space { inside_mm: 100, outside_mm: 150, may_change_outside: true }
  (survey, advice, is_warned) = each(
    (bared, "No insulation suits the wall that's left", true),
    (Survey { ..bared, signs: Signs { ..bared.signs, has_tide_line: :yes } }, "Repairs come", true),
    (Survey { ..bared, space: roomy }, "add 60 mm of rendered wood fiber, outside", false),
    (Survey { ..bared, wall: Preset.cob.wall() }, "60 mm of wood fiber board, inside", false),
  )

  sheet = printed_sheet(open_with(survey, "surveyor"))
  expect sheet.fact("Advice").contains(advice) and sheet.mentions(bare_cob) == is_warned
  if is_warned { expect sheet.fact("Warning") == bare_cob }
}

test "whatever the advice, the sheet warns just when the work would newly leave cob in the rain" {
  set_time_limit(120s)
  var warned = 0, covered = 0
  for seed in 0..200 {
    var survey = stripped_survey(u32(seed))
    layers = survey.wall.layers().map(layer => {
      if is_stone_brick_or_cob(layer) and seed % 7 > 0 {
        Layer { ..layer, material: :cob }
      } else {
        layer
      }
    })

    ticks = survey.wall.stripping
    survey.wall = wall_of(layers, outside: ticks.outside, inside: ticks.inside)
    if seed % 3 == 0 { survey.choice = Choice { system: :hemp_lime, mm: 30 } }
    match seed % 8 {
      0 => survey.signs.has_tide_line = :yes
      1 => survey.signs.has_outside_fault = :unsure
      2 => survey.space.inside_mm = none
      else => {}
    }

    advice = advise(survey)
    left = take_apart(survey).left
    finished = advice.recommended().map(trial => trial.choice.on(left)) else left
    is_bared = finished[0].material == :cob and layers[0].material != :cob
    expect as_plain_text(survey, advice).contains(bare_cob) == is_bared
    if is_bared { warned += 1 }
    if left[0].material == :cob and finished[0].material != :cob and ticks.outside > 0 {
      covered += 1
    }
  }

  expect warned > 0 and covered > 0
}

test "no sheet speaks of a kind of masonry that its wall doesn't have" (seed: u32) {
  survey = stripped_survey(seed)
  said = as_plain_text(survey, advise(survey)).lower_ascii()
  materials = survey.wall.layers().map(layer => layer.material.label).join(" ").lower_ascii()
  for word in ["stone", "granite", "rubble", "brick", "cob"] {
    expect materials.contains(word) or not said.contains(word)
  }
}
