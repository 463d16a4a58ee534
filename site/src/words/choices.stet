// What the page says about a choice of insulation, and why it's the one that's recommended.
import ../rules/advice { Comparison, target_heat_loss }
import ../rules/insulation { Choice }
import ../rules/survey { Survey }
import ../rules/trial { Trial }
import ../rules/wall { Wall }
import ./verdicts { explain_failure }

pub fn name_choice(choice: Choice) -> Text {
  "{choice.mm} mm of {choice.system.label.lower_ascii()}, {choice.system.side.name}"
}

pub fn describe_space_taken(choice: Choice, wall: Wall) -> Text {
  mm = choice.space_mm(wall)
  if mm < 0 { "gives back {-mm} mm" } else { "takes {mm} mm" }
}

// Returns none if the family's choice is what's recommended, or they have none.
pub fn explain_set_aside(whose: Str, comparison: Comparison, survey: Survey) -> Text? {
  (choice, failure) = (try survey.choice, try comparison.set_aside)
  "{whose} choice of {name_choice(choice)}, is set aside, as {explain_failure(failure)}."
}

// Says why this trial is the one that's recommended, and what to beware of.
pub fn explain_recommendation(trial: Trial, comparison: Comparison, survey: Survey) -> Text {
  var sentences: List<Text> = [
    if comparison.recommends_own_choice(survey) {
      "You chose this."
    } else {
      explain_favorite(trial, survey.wall)
    },
  ]
  if not trial.choice.system.is_breathable {
    sentences.push("It seals the wall, so a torn joint or a new leak would be slow to dry.")
  }

  if survey.has_condensation() {
    sentences.push(
      "Your room already has condensation, so the estimate takes its air to be damper than usual. Air it more too."
    )
  }

  // This comes last, so that no warning can be read as the favorite's.
  if name_other_favorite(comparison) is some(sentence) { sentences.push(sentence) }
  sentences.join(" ")
}

fn explain_favorite(favorite: Trial, wall: Wall) -> Text {
  if favorite.heat_loss <= target_heat_loss {
    // Once the wall is stripped, a thinner size can reach the aim and still be no warmer.
    saves = if wall.has_ticks() { ", saves heat" } else { "" }
    "It's the thinnest of its kind that stays dry enough{saves} and reaches {target_heat_loss} W/m²K, a sensible aim for an old wall."
  } else {
    "It's the warmest choice that fits and stays dry enough, though it misses the aim of {target_heat_loss} W/m²K."
  }
}

// Returns none if the favorite is what's recommended.
pub fn name_other_favorite(comparison: Comparison) -> Text? {
  favorite = try comparison.favorite
  if favorite.choice == comparison.recommended?.choice { return none }
  "The page's favorite is {name_choice(favorite.choice)}."
}
