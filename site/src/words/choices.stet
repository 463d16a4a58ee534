// What the page says about insulation.
import ../rules/drying { History }
import ../rules/insulation { Choice, Objection }

pub fn name_choice(choice: Choice) -> Text {
  "{choice.mm} mm of {choice.system.label.lower_ascii()}, {choice.system.side.name}"
}

pub fn grams(amount: Int) -> Text { "{amount.with_commas()} g/m²" }

// Says how the water comes and goes, in a wall that dries out.
pub fn describe_drying(history: History) -> Text {
  wettest = history.wettest_month() else return "No water collects in any month."
  most = "Water peaks at {grams(history.peak())} in {wettest.label}"
  if history.dry_again() is some(dry) {
    "{most}, and is gone by the end of {dry.label}."
  } else {
    "{most}."
  }
}

pub fn explain_objection(objection: Objection) -> Text {
  match objection {
    :keeps_outside => "you're keeping the outside as it is"
    :seals_earth => "an earth wall must never be sealed"
    :covers(material) => "the {material.label.lower_ascii()} would have to go first"
  }
}
