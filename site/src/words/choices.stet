// What the page says about insulation.
import ../rules/advice { Comparison }
import ../rules/conditions { Month }
import ../rules/drying { History }
import ../rules/estimate { Estimate, heat_loss }
import ../rules/insulation { Choice, System }
import ../rules/layers { Layer, Side, bands }
import ../rules/mold { MoldRisk }
import ../rules/objections { Objection }
import ../rules/remedies { Remedy }
import ../rules/space { Space }
import ../rules/survey { Survey }
import ../rules/trial { Failure, Shortfall, Trial }
import ../rules/wall { Wall }
import ./finishes { name_new_ticks }

pub fn name_choice(choice: Choice) -> Text {
  "{choice.mm} mm of {choice.system.label.lower_ascii()}, {choice.system.side.name}"
}

pub fn name_remedy(remedy: Remedy, survey: Survey) -> Text {
  match remedy {
    :strip(side, count) => name_new_ticks(survey.wall, side, count)
    :add_fan => "Fit an extractor fan"
    :heat_more => "Keep the room at 20 °C"
    :spare_more => "Spare more space inside"
    :cover_outside if survey.space.may_change_outside => "Spare more space outside"
    :cover_outside => "Cover the outside"
  }
}

pub fn name_sides(sides: [Side]) -> Text { listed(sides.map(side => side.name)) }

pub fn listed(names: [Str]) -> Text {
  if names.size <= 2 { return names.join(" and ") }
  "{names[..names.size - 1].join(", ")} and {names[names.size - 1]}"
}

pub fn grams(amount: Int) -> Text { "{amount.with_commas()} g/m²" }

// Says how the water comes and goes, in a wall that dries out.
pub fn describe_drying(history: History) -> Text {
  wettest = history.wettest_month() else return "No water collects in any month."
  most = "Water peaks at {grams(history.peak())} in {wettest.label}"
  if history.dry_again() is some(dry) {
    "{most}, and is gone by the end of {dry.label}."
  } else {
    "{most}."
  }
}

pub fn warn_of_mold(risk: MoldRisk) -> Text {
  months = listed(risk.months.map(month => month.label))
  "Mold may still grow on this wall in {months}, when the humidity at its face is up to {risk.highest}%. Air and heat the room more."
}

// Names the place that's this far from the wall's outer face.
pub fn describe_place(layers: [Layer], mm: Int) -> Text {
  touching = bands(layers).filter(band => band.from <= mm <= band.to)
  match touching.map(band => band.material.label.lower_ascii()) {
    [outer, inner] => "between the {outer} and the {inner}"
    [only] if touching[0].from < mm < touching[0].to => "inside the {only}"
    else => if mm == 0 { "on the outer face" } else { "on the room's face" }
  }
}

// Gives each reason once, with the systems that it rules out.
pub fn explain_ruled_out(ruled_out: [(System, Objection)]) -> List<Text> {
  var names = Map<Objection, List<Text>>()
  for (system, objection) in ruled_out {
    names.get_or_insert(objection, []).push(system.label.lower_ascii())
  }

  names.map(
    (objection, systems) => "Left out, as {explain_objection(objection)}: {systems.join(", ")}."
  )
}

fn explain_objection(objection: Objection) -> Text {
  match objection {
    :keeps_outside => "the outside won't be covered"
    :seals_cob => "an earth wall must never be sealed"
    :bares_cob => "stripping would leave the cob bare, and earth can't stand in the rain"
    :over_gap => "outdoor air could get behind it, through the gap in the wall"
    :covers(material) => "the {material.label.lower_ascii()} would have to go first"
  }
}

// For a choice that has been compared.
pub fn spare_for(choice: Choice, space: Space) -> Int {
  space.on(choice.system.side) else panic("nothing is compared until the space is given")
}

pub fn describe_space_taken(choice: Choice, wall: Wall) -> Text {
  mm = choice.space_mm(wall)
  if mm < 0 { "gives back {-mm} mm" } else { "takes {mm} mm" }
}

pub table name_verdict(shortfall: Shortfall?) -> Str {
  none             => "Dries out"
  some(:too_thick) => "Doesn't fit"
  some(:stays_wet) => "Never dries"
  some(:too_wet)   => "Gets too wet"
  some(:no_warmer) => "No warmer"
}

// These have no figures, so that they can stand beside another choice's.
pub table explain_shortfall(shortfall: Shortfall) -> Str {
  :too_thick => "it doesn't fit the space"
  :stays_wet => "the wall would never dry out"
  :too_wet   => "the wall would get too wet"
  :no_warmer => "it would be no warmer than today's wall"
}

fn explain_failure(failure: Failure) -> Text {
  match failure {
    :unsuitable(objection) => explain_objection(objection)
    :no_such_size => "it doesn't come in that thickness"
    :falls_short(shortfall) => explain_shortfall(shortfall)
  }
}

pub fn warn_of_reliance(finish: Str, failure: Failure) -> Text {
  why = explain_failure(failure)
  "Warning: the advice depends on {finish} staying. Without it, this choice would fail, as {why}."
}

// Returns none if the family's choice is what's recommended, or they have none.
pub fn explain_set_aside(whose: Str, comparison: Comparison, survey: Survey) -> Text? {
  (choice, failure) = (try survey.choice, try comparison.set_aside)
  "{whose} choice of {name_choice(choice)}, is set aside, as {explain_failure(failure)}."
}

// Returns none if the favorite is what's recommended.
pub fn name_other_favorite(comparison: Comparison) -> Text? {
  favorite = try comparison.favorite
  if favorite.choice == comparison.recommended?.choice { return none }
  "The page's favorite is {name_choice(favorite.choice)}."
}

pub fn explain_verdict(trial: Trial, survey: Survey) -> Text {
  (choice, history) = (trial.choice, trial.history)
  shortfall = trial.shortfall else return describe_drying(history)
  match shortfall {
    :no_warmer => "It fits and dries out, but loses {trial.heat_loss.to_fixed(2)} W/m²K against today's {heat_loss(survey.wall.layers()).to_fixed(2)}."
    :too_wet => "It does dry, but its peak of {grams(history.peak())} is past the limit of {grams(choice.system.most_grams)}."
    :stays_wet if history.yearly_gain() == 0 => "Water is left over at the end of both summers."
    :stays_wet => "Water is left over at the end of summer, and the second year adds {grams(history.yearly_gain())} to it."
    :too_thick => "With its finishes it takes {choice.space_mm(survey.wall)} mm, and you can spare {spare_for(choice, survey.space)} mm."
  }
}

pub fn describe_month(layers: [Layer], estimate: Estimate, month: Month) -> Text {
  wettest =
    estimate.in_month(month).wettest() else return "At the end of {month.label}, the wall is dry."
  held = grams(estimate.history.held(month))
  "At the end of {month.label}, the wall holds {held}. It's wettest {describe_place(layers, wettest.mm)}."
}
