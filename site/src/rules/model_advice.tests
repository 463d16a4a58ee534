// The README's rules for what's recommended, written plainly on top of the model's estimate. It
// judges four years, where the real advice looks at two. Never merge the two.
import ./insulation { Choice, System }
import ./layers { Layer }
import ./materials { Material }
import ./model {
  exact_resistance, face_percent, is_stone_brick_or_cob, months_of, u_value, weather,
}
import ./space { Space }
import ./survey { Survey }
import ./trial { Shortfall }

const years = 4

table thicknesses(system: System) -> List<Int> {
  :wood_fiber        => [20, 40, 60, 80, 100]
  :cork              => [20, 40, 60, 80, 100]
  :hemp_lime         => [30, 50, 70, 90]
  :calcium_silicate  => [30, 50, 80, 100]
  :mineral_wool      => [50, 75, 100]
  :foam              => [25, 40, 50, 70]
  :outer_wood_fiber  => [60, 80, 100, 120]
  :outer_polystyrene => [60, 80, 100, 120]
}

fn new_layers(choice: Choice) -> List<Layer> {
  parts: List<(Material, Int)> = match choice.system {
    :wood_fiber => [(:lime_coat, 10), (:wood_fiber, choice.mm), (:lime_plaster, 10)]
    :cork => [(:lime_coat, 10), (:cork, choice.mm), (:lime_plaster, 10)]
    :hemp_lime => [(:hemp_lime, choice.mm), (:lime_plaster, 5)]
    :calcium_silicate => [(:adhesive, 5), (:calcium_silicate, choice.mm), (:lime_plaster, 5)]
    :mineral_wool => [(:mineral_wool, choice.mm), (:membrane, 1), (:plasterboard, 13)]
    :foam => [(:adhesive, 5), (:foam, choice.mm), (:foil, 1), (:plasterboard, 13)]
    :outer_wood_fiber => [(:lime_render, 15), (:wood_fiber, choice.mm), (:lime_coat, 10)]
    :outer_polystyrene => [(:acrylic_render, 8), (:polystyrene, choice.mm), (:adhesive, 10)]
  }

  parts.map(((material, mm)) => Layer { material, mm })
}

fn is_outside(system: System) -> Bool { system is :outer_wood_fiber | :outer_polystyrene }

pub fn is_sealed(system: System) -> Bool { system is :mineral_wool | :foam | :outer_polystyrene }

fn may_use(system: System, parts: Parts, space: Space) -> Bool {
  layers = parts.left
  if is_sealed(system) and layers.any(layer => layer.material == :cob) { return false }
  if is_outside(system) {
    var is_past_gap = false
    for layer in layers {
      if layer.material == :air_gap { is_past_gap = true }
      if is_past_gap and is_stone_brick_or_cob(layer) { return false }
    }

    return space.may_change_outside
  }

  if not parts.outer.is_empty() and layers[0].material == :cob { return false }
  for layer in reverse layers {
    if is_stone_brick_or_cob(layer) { break }
    if layer.material == :air_gap { return false }
  }

  var is_past_masonry = false
  for layer in layers {
    if is_stone_brick_or_cob(layer) { is_past_masonry = true }
    if not is_past_masonry { continue }
    if layer.material is :paint | :vinyl | :tiles | :boards { return false }
    if layer.material is :gypsum_plaster | :plasterboard { return false }
  }

  true
}

// `hundredths` is the heat loss as it's shown, `grams` has the water in each month, and
// `face_percents` has the humidity at the room's face in each month of a year.
pub data Outcome {
  choice: Choice,
  layers: List<Layer>,
  taken_mm: Int,
  hundredths: Int,
  grams: List<Int>,
  wettest_mm: Int?,
  face_percents: List<Int>,
  shortfall: Shortfall?,
}

pub fn Outcome.peak(self) -> Int { @grams.max() else 0 }

// What comes off the outside, what's left, and what comes off the inside.
pub data Parts { outer: List<Layer> = [], left: List<Layer>, inner: List<Layer> = [] }

pub fn take_apart(survey: Survey) -> Parts {
  var parts = Parts { left: survey.wall.rows.map(row => row.layer) }
  for _ in 0..survey.wall.stripping.outside { parts.outer.push(parts.left.remove(0)) }
  for _ in 0..survey.wall.stripping.inside {
    parts.inner.insert(0, parts.left.remove(parts.left.size - 1))
  }

  parts
}

fn outcome_of(choice: Choice, survey: Survey, has_condensation: Bool) -> Outcome {
  (system, added, parts) = (choice.system, new_layers(choice), take_apart(survey))
  layers = if is_outside(system) { added + parts.left } else { parts.left + added }
  replaced = if is_outside(system) { parts.outer } else { parts.inner }
  taken_mm = added.sum(layer => layer.mm) - replaced.sum(layer => layer.mm)
  spare = if is_outside(system) { survey.space.outside_mm } else { survey.space.inside_mm }
  limit = if is_sealed(system) or system == :cork { 500 } else { 1000 }

  months = months_of(layers, survey.setting, has_condensation, years)
  grams = months.map(nodes => nodes.sum(node => node.water).ceil().to_int_clamped())
  shortfall: Shortfall? = if taken_mm > (spare else panic("no space was given")) {
    :too_thick
  } else if grams.chunks(12).any(year => not year.has(0)) {
    :stays_wet
  } else if grams.any(held => held > limit) {
    :too_wet
  } else if added.sum(exact_resistance) <= (parts.outer + parts.inner).sum(exact_resistance) {
    :no_warmer
  } else {
    none
  }

  wettest = List.filled_by(12, i => 12 + i).max_by(month => grams[month]) else 12
  Outcome {
    choice,
    layers,
    taken_mm,
    hundredths: (100.0 * u_value(layers)).round().to_int_clamped(),
    grams,
    wettest_mm: months[wettest].filter(node => node.water > 0.0).max_by(node => node.water)?.mm,
    face_percents: List.filled_by(
      12,
      month => face_percent(layers, weather(survey.setting, has_condensation, month)),
    ),
    shortfall,
  }
}

fn beats(a: Outcome, b: Outcome) -> Bool {
  if a.hundredths != b.hundredths and max(a.hundredths, b.hundredths) > 45 {
    return a.hundredths < b.hundredths
  }

  if is_sealed(a.choice.system) != is_sealed(b.choice.system) { return is_sealed(b.choice.system) }
  if a.peak() != b.peak() { return a.peak() < b.peak() }
  a.taken_mm < b.taken_mm
}

pub data PlainAdvice {
  tried: List<Outcome> = [],
  best_thicknesses: List<Outcome> = [],
  favorite: Outcome? = none,
  recommended: Outcome? = none,
}

// Of the stains that the samples have, only the one that never changes isn't condensation.
fn is_condensing(survey: Survey) -> Bool {
  survey.signs.stain != :clean and survey.signs.timing != :unchanging
}

// Returns none for a choice that doesn't suit the wall.
pub fn plain_outcome(choice: Choice, survey: Survey) -> Outcome? {
  if not may_use(choice.system, take_apart(survey), survey.space) { return none }
  outcome_of(choice, survey, is_condensing(survey))
}

pub fn plain_advice(survey: Survey) -> PlainAdvice {
  has_condensation = is_condensing(survey)
  var advice = PlainAdvice {}
  for system in System.all {
    if not may_use(system, take_apart(survey), survey.space) { continue }
    var best: Outcome? = none
    for mm in thicknesses(system) {
      outcome = outcome_of(Choice { system, mm }, survey, has_condensation)
      advice.tried.push(outcome)
      has_enough = best is some(thinner) and thinner.hundredths <= 45
      if outcome.shortfall is none and not has_enough { best = outcome }
    }

    found = best else continue
    advice.best_thicknesses.push(found)
    if advice.favorite is not some(other) or beats(found, other) { advice.favorite = found }
  }

  advice.recommended = advice.favorite
  for outcome in advice.tried {
    if outcome.choice == survey.choice and outcome.shortfall is none {
      advice.recommended = outcome
    }
  }

  advice
}
