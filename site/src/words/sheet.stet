// The sheet's summary of the answers and the advice, for someone who hasn't seen the page.
import ../rules/advice { Advice, Comparison }
import ../rules/conditions { Setting }
import ../rules/damp { Reply, Signs }
import ../rules/layers { Layer }
import ../rules/space { Space }
import ../rules/survey { Survey }
import ../rules/wall { Wall }
import ./choices { explain_set_aside, name_choice, name_other_favorite }
import ./findings { describe_repair, explain_cause }
import ./finishes { describe_stripping }
import ./phrases { name_sides }
import ./questions { surveyor_questions }
import ./water { describe_drying, warn_of_mold }

pub const caveat = "This is a simple estimate from sample materials and weather, and not a survey."

pub const example_note = "This is an example, which starts as a stone kitchen with a little mold in its corners. It isn't your wall, and changes to it aren't kept."

pub data Fact { topic: Str, text: Text }

pub fn facts(survey: Survey, advice: Advice) -> List<Fact> {
  (wall, setting) = (survey.wall, survey.setting)

  // A topic that has no text is left off the sheet.
  topics: List<(Str, Text?)> = [
    ("Wall", "From the outside in: {name_layers(wall.layers())}."),
    ("Comes off", describe_ticks(wall)),
    ("Room", describe_room(setting)),
    ("Weather", "{setting.climate.label}. Exposure: {setting.exposure.name}."),
    ("Damp", describe_signs(survey.signs)),
    ("Space", describe_space(survey.space)),
    ("Advice", summarize(advice, wall)),
    ("Warning", warn_of_bare_cob(advice, wall)),
    ("Choice", describe_own_choice(advice, survey)),
    ("Mold", advice.recommended()?.face.mold_risk().map(warn_of_mold)),
  ]
  topics.filter_map(((topic, text)) => Fact { topic, text: try text })
}

fn describe_ticks(wall: Wall) -> Text? {
  if not wall.has_ticks() { return none }
  "Outside: {name_layers(wall.stripped(:outside))}. Inside: {name_layers(wall.stripped(:inside))}."
}

fn name_layers(layers: [Layer]) -> Text {
  if layers.is_empty() { return "nothing" }
  layers.map(layer => "{layer.material.label} {layer.mm} mm").join(", ").lower_ascii()
}

fn describe_room(setting: Setting) -> Text {
  celsius = setting.heating.celsius.to_fixed(0)
  "{setting.room.label}, at {celsius} °C, aired {setting.airing.label.lower_ascii()}."
}

fn describe_signs(signs: Signs) -> Text {
  seen = "Fault outside: {reply(signs.has_outside_fault)}. Tide line: {reply(signs.has_tide_line)}."
  stain = signs.stain else return "{seen} Stains: not answered."
  mark = if signs.has_stain() { " {stain.label} higher up." } else { "" }
  "{seen}{mark} {explain_cause(signs.stain_cause())}"
}

fn reply(given: Reply?) -> Text { (given?.label else "not answered").lower_ascii() }

fn describe_space(space: Space) -> Text {
  inside = space.inside_mm.map(mm => "{mm} mm inside") else "Inside: not answered"
  if not space.may_change_outside { return "{inside}. The outside won't be covered." }
  outside = space.outside_mm.map(mm => "{mm} mm outside") else "Outside: not answered"
  if space.missing().is_empty() { "{inside}, or {outside}." } else { "{inside}. {outside}." }
}

fn summarize(advice: Advice, wall: Wall) -> Text {
  match advice {
    :repair_first(repairs) => {
      steps = repairs.map(repair => "{describe_repair(repair).title}.").join(" ")
      "Repairs come before any insulation. {steps}"
    }
    :look_further(_) => "No insulation until a leak and rising damp have been ruled out."
    :no_masonry => "None, as these layers don't make a solid wall."
    :needs_space(sides) => "None until the space {name_sides(sides)} has been given."
    :compare(comparison) => summarize_comparison(comparison, wall)
  }
}

fn summarize_comparison(comparison: Comparison, wall: Wall) -> Text {
  trial = comparison.recommended else {
    if not wall.has_ticks() {
      return "No insulation suits the wall, fits and stays dry enough."
    }

    return "No insulation suits the wall that's left, fits, stays dry enough and loses less heat than today."
  }

  choice = "{name_choice(trial.choice)}. {describe_drying(trial.history)}"
  if describe_stripping(wall) is some(first) { "{first} Then add {choice}" } else { choice }
}

fn warn_of_bare_cob(advice: Advice, wall: Wall) -> Text? {
  if not advice.leaves_cob_bare(wall) { return none }
  "Stripping would leave the cob as the outer face. It can't stand bare in the rain, and needs a lime render."
}

fn describe_own_choice(advice: Advice, survey: Survey) -> Text? {
  :compare(comparison) = advice else return none
  if not comparison.recommends_own_choice(survey) {
    return explain_set_aside("The family's", comparison, survey)
  }

  other = name_other_favorite(comparison).map(sentence => " {sentence}") else ""
  "The family chose this.{other}"
}

pub fn as_plain_text(survey: Survey, advice: Advice) -> Text {
  var text = ""
  for fact in facts(survey, advice) { text.add("{fact.topic}: {fact.text}\n") }
  text.add("\nOur questions:\n")
  for i, question in surveyor_questions(survey, advice) { text.add("{i + 1}. {question}\n") }
  "{text}\n{caveat}\n"
}
