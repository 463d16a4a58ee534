// The questions to take to a building surveyor, which follow from the answers and the advice.
import ../rules/advice { Advice }
import ../rules/damp { Check, Repair }
import ../rules/insulation { Choice }
import ../rules/layers { total_mm }
import ../rules/materials { Material }
import ../rules/reliance { failure_without }
import ../rules/survey { Survey }
import ../rules/trial { Trial }
import ./choices { describe_place, name_choice, name_sides, warn_of_reliance }

// The most pressing come first.
pub fn surveyor_questions(survey: Survey, advice: Advice) -> List<Text> {
  first: List<Text> = match advice {
    :repair_first(repairs) => repairs.map(about_repair)
      + survey.signs.open_checks().map(about_check)
      + ["After the repairs, how long should the wall dry, and how will we know that it has?"]
    :look_further(checks) => checks.map(about_check)
    :no_masonry => ["Is this a solid wall, or is there a frame in it?"]
    :needs_space(sides) => ["How much space could we spare {name_sides(sides)}?"]
    :compare(comparison) => comparison.recommended.map(
      recommended => about_choice(recommended, survey)
    )
      else [
        "Would we do better to insulate the roof and stop the drafts, and leave this wall alone?",
      ]
  }

  first + about_room(survey) + about_wall(survey, advice.recommended())
}

table about_repair(repair: Repair) -> Text {
  :outside_fault => "Which gutters, cracks and joints need mending, and with what mortar?"
  :rain          => "The stain gets worse after rain. Where is the water getting in?"
  :plumbing      => "Has the leaking pipe rotted any timber nearby?"
  :within_wall   => "Foil taped to the wall got wet behind. Where is that water coming from?"
  :rising_damp   => "Is the tide line from rising damp, a broken drain or old salts?"
  :high_ground   => "Can the ground be lowered or drained without disturbing the footings?"
}

table about_check(check: Check) -> Text {
  :outside   => "Are the gutters, sills and joints keeping the rain out?"
  :tide_line => "Is there any damp at the foot of the wall?"
  :stain     => "Is any stain on this wall from a leak, or from condensation?"
}

fn about_choice(recommended: Trial, survey: Survey) -> List<Text> {
  system = recommended.choice.system
  var questions: List<Text> = [
    "Would a full moisture simulation, with our own wall and weather, support {name_choice(recommended.choice)}?",
  ]
  if recommended.wettest_mm is some(mm) {
    place = describe_place(recommended.choice.finished(survey.wall), mm)
    questions.push("The estimate finds water {place}. Could we leave a moisture sensor there?")
  }

  if system.side == :inside {
    questions.push("Do joists or lintels sit in this wall, and will they be safe once it's colder?")
    questions.push(
      "How should the window reveals and the corners be insulated, so that mold doesn't move there?"
    )
  } else {
    questions.push(
      "Do we need permission to cover the outside, and must the sills or downpipes move?"
    )
  }

  questions.push(
    if system.is_breathable {
      "Which paints will keep the new finish breathable?"
    } else {
      "How will the joints and edges be sealed, and how would we notice a leak behind them?"
    }
  )

  questions
}

fn about_room(survey: Survey) -> List<Text> {
  room = survey.setting.room
  if survey.has_condensation() {
    ["We seem to have condensation. What ventilation does the {room.label.lower_ascii()} need?"]
  } else if room is :kitchen | :laundry | :bathroom and survey.setting.airing != :fan {
    ["Should the {room.label.lower_ascii()} have an extractor fan?"]
  } else {
    []
  }
}

fn about_wall(survey: Survey, recommended: Choice?) -> List<Text> {
  wall = survey.wall
  (kept, stripped) = (wall.kept(), wall.stripped(:outside) + wall.stripped(:inside))
  var questions = List<Text>()
  if wall.has_ticks() {
    questions.push(
      "Could what we're stripping have lead paint or asbestos in it, and who should test it first?"
    )
  }

  for material in Material.all {
    is_barrier = material.kind == :sealed or material == :cement_render
    if is_barrier and kept.any(layer => layer.material == material) {
      which = if stripped.any(layer => layer.material == material) {
        "the rest of the"
      } else {
        "the"
      }

      name = "{which} {material.label.lower_ascii()}"
      var question = "Should {name} come off, to let the wall dry?"
      if recommended is some(choice) and failure_without(material, choice, survey) is some(why) {
        question.add(" {warn_of_reliance(name, why)}")
      }

      questions.push(question)
    }
  }

  if kept.any(layer => layer.material == :air_gap) {
    questions.push("Is the gap in the wall open to the outdoor air, and should it stay that way?")
  }

  if survey.setting.exposure == :exposed {
    questions.push(
      "This wall takes the worst of the weather. Does it need more shelter from rain and frost?"
    )
  }

  mm = total_mm(wall.layers())
  questions + ["Can you confirm what's inside the wall? We make it {mm} mm thick."]
}
