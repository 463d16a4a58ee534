// The questions to take to a building surveyor, which follow from the answers and the advice.
import ../rules/advice { Advice }
import ../rules/conditions { Setting }
import ../rules/damp { Check, Repair }
import ../rules/insulation { Choice }
import ../rules/layers { total_mm }
import ../rules/materials { Material }
import ../rules/reliance { failure_without, moisture_barriers }
import ../rules/survey { Survey }
import ../rules/trial { Failure, Trial }
import ../rules/wall { Wall }
import ./choices { name_choice }
import ./phrases { name_sides }
import ./verdicts { explain_failure }
import ./water { describe_place }

// The most pressing come first.
pub fn surveyor_questions(survey: Survey, advice: Advice) -> List<Text> {
  first: List<Text> = match advice {
    :repair_first(repairs) => repairs.map(about_repair)
      + survey.signs.open_checks().map(about_check)
      + ["After the repairs, how long should the wall dry, and how will we know that it has?"]
    :look_further(checks) => checks.map(about_check)
    :no_masonry => ["Is this a solid wall, or is there a frame in it?"]
    :needs_space(sides) => ["How much space could we spare {name_sides(sides)}?"]
    :compare(comparison) => comparison.recommended.map(trial => about_choice(trial, survey)) else [
      "Would we do better to insulate the roof and stop the drafts, and leave this wall alone?",
    ]
  }

  first
    + about_room(survey)
    + about_stripping(survey.wall)
    + about_finishes(survey, advice.recommended()?.choice)
    + about_gap(survey.wall)
    + about_exposure(survey.setting)
    + [about_layers(survey.wall)]
}

table about_repair(repair: Repair) -> Text {
  :outside_fault => "Which gutters, cracks and joints need mending, and with what mortar?"
  :rain          => "The stain gets worse after rain. Where is the water getting in?"
  :plumbing      => "Has the leaking pipe rotted any timber nearby?"
  :within_wall   => "Foil taped to the wall got wet behind. Where is that water coming from?"
  :rising_damp   => "Is the tide line from rising damp, a broken drain or old salts?"
  :high_ground   => "Can the ground be lowered or drained without disturbing the footings?"
}

table about_check(check: Check) -> Text {
  :outside   => "Are the gutters, sills and joints keeping the rain out?"
  :tide_line => "Is there any damp at the foot of the wall?"
  :stain     => "Is any stain on this wall from a leak, or from condensation?"
}

fn about_choice(trial: Trial, survey: Survey) -> List<Text> {
  system = trial.choice.system
  var questions: List<Text> = [
    "Would a full moisture simulation, with our own wall and weather, support {name_choice(trial.choice)}?",
  ]
  if trial.wettest_mm is some(mm) {
    place = describe_place(trial.choice.finished(survey.wall), mm)
    questions.push("The estimate finds water {place}. Could we leave a moisture sensor there?")
  }

  if system.side == :inside {
    questions.push("Do joists or lintels sit in this wall, and will they be safe once it's colder?")
    questions.push(
      "How should the window reveals and the corners be insulated, so that mold doesn't move there?"
    )
  } else {
    questions.push(
      "Do we need permission to cover the outside, and must the sills or downpipes move?"
    )
  }

  questions.push(
    if system.is_breathable {
      "Which paints will keep the new finish breathable?"
    } else {
      "How will the joints and edges be sealed, and how would we notice a leak behind them?"
    }
  )

  questions
}

fn about_room(survey: Survey) -> List<Text> {
  room = survey.setting.room
  if survey.has_condensation() {
    ["We seem to have condensation. What ventilation does the {room.label.lower_ascii()} need?"]
  } else if room is :kitchen | :laundry | :bathroom and survey.setting.airing != :fan {
    ["Should the {room.label.lower_ascii()} have an extractor fan?"]
  } else {
    []
  }
}

fn about_stripping(wall: Wall) -> List<Text> {
  if not wall.has_ticks() { return [] }
  ["Could what we're stripping have lead paint or asbestos in it, and who should test it first?"]
}

fn about_finishes(survey: Survey, recommended: Choice?) -> List<Text> {
  moisture_barriers(survey.wall).map(finish => {
    name = name_kept_finish(finish, survey.wall)
    question = "Should {name} come off, to let the wall dry?"
    if recommended is some(choice) and failure_without(finish, choice, survey) is some(failure) {
      "{question} {warn_of_reliance(name, failure)}"
    } else {
      question
    }
  })
}

fn name_kept_finish(finish: Material, wall: Wall) -> Text {
  stripped = wall.stripped(:outside) + wall.stripped(:inside)
  which = if stripped.any(layer => layer.material == finish) { "the rest of the" } else { "the" }
  "{which} {finish.label.lower_ascii()}"
}

fn warn_of_reliance(finish: Str, failure: Failure) -> Text {
  why = explain_failure(failure)
  "Warning: the advice depends on {finish} staying. Without it, this choice would fail, as {why}."
}

fn about_gap(wall: Wall) -> List<Text> {
  if not wall.kept().any(layer => layer.material == :air_gap) { return [] }
  ["Is the gap in the wall open to the outdoor air, and should it stay that way?"]
}

fn about_exposure(setting: Setting) -> List<Text> {
  if setting.exposure != :exposed { return [] }
  ["This wall takes the worst of the weather. Does it need more shelter from rain and frost?"]
}

fn about_layers(wall: Wall) -> Text {
  "Can you confirm what's inside the wall? We make it {total_mm(wall.layers())} mm thick."
}
