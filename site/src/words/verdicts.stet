// What the page says about whether a choice passes, and why not.
import ../rules/estimate { heat_loss }
import ../rules/insulation { System }
import ../rules/objections { Objection }
import ../rules/survey { Survey }
import ../rules/trial { Failure, Shortfall, Trial }
import ./phrases { grams }
import ./water { describe_drying }

pub table name_verdict(shortfall: Shortfall?) -> Str {
  none             => "Dries out"
  some(:too_thick) => "Doesn't fit"
  some(:stays_wet) => "Never dries"
  some(:too_wet)   => "Gets too wet"
  some(:no_warmer) => "No warmer"
}

pub fn explain_verdict(trial: Trial, survey: Survey) -> Text {
  (choice, history) = (trial.choice, trial.history)
  shortfall = trial.shortfall else return describe_drying(history)
  match shortfall {
    :no_warmer => "It fits and dries out, but loses {trial.heat_loss.to_fixed(2)} W/m²K against today's {heat_loss(survey.wall.layers()).to_fixed(2)}."
    :too_wet => "It does dry, but its peak of {grams(history.peak())} is past the limit of {grams(choice.system.most_grams)}."
    :stays_wet if history.yearly_gain() == 0 => "Water is left over at the end of both summers."
    :stays_wet => "Water is left over at the end of summer, and the second year adds {grams(history.yearly_gain())} to it."
    :too_thick => "With its finishes it takes {choice.space_mm(survey.wall)} mm, and you can spare {choice.spare_mm(survey.space)} mm."
  }
}

pub fn explain_failure(failure: Failure) -> Text {
  match failure {
    :unsuitable(objection) => explain_objection(objection)
    :no_such_size => "it doesn't come in that thickness"
    :falls_short(shortfall) => explain_shortfall(shortfall)
  }
}

// These have no figures, so that they can stand beside another choice's.
pub table explain_shortfall(shortfall: Shortfall) -> Str {
  :too_thick => "it doesn't fit the space"
  :stays_wet => "the wall would never dry out"
  :too_wet   => "the wall would get too wet"
  :no_warmer => "it would be no warmer than today's wall"
}

fn explain_objection(objection: Objection) -> Text {
  match objection {
    :keeps_outside => "the outside won't be covered"
    :seals_cob => "an earth wall must never be sealed"
    :bares_cob => "stripping would leave the cob bare, and earth can't stand in the rain"
    :over_gap => "outdoor air could get behind it, through the gap in the wall"
    :covers(material) => "the {material.label.lower_ascii()} would have to go first"
  }
}

// Gives each reason once, with the systems that it rules out.
pub fn explain_ruled_out(ruled_out: [(System, Objection)]) -> List<Text> {
  var names = Map<Objection, List<Text>>()
  for (system, objection) in ruled_out {
    names.get_or_insert(objection, []).push(system.label.lower_ascii())
  }

  names.map(
    (objection, systems) => "Left out, as {explain_objection(objection)}: {systems.join(", ")}."
  )
}
