// What the advice promises, for the claims in advice.stet, remedies.stet and reliance.stet. None of
// this runs.
import ./advice { Candidate, Comparison }
import ./damp { rules_out_leak_and_rising_damp }
import ./drying { is_never_wet_for_a_year }
import ./estimate { estimate, heat_loss, is_warmer }
import ./insulation { Choice, System, goes_outside, sizes }
import ./layers { Layer, Side, is_masonry, total_mm }
import ./mold { room_face }
import ./objections { objection_to }
import ./stripping { finish_count }
import ./suitability { suits }
import ./survey { Survey }
import ./trial { Trial }

// Whether the answers get as far as comparing insulation at all.
pub spec fn is_ready_to_compare(survey: Survey) -> Bool {
  rules_out_leak_and_rising_damp(survey.signs) and is_solid(survey) and is_space_given(survey)
}

// The limit is written out again here, to check `least_masonry_mm`.
pub spec fn is_solid(survey: Survey) -> Bool {
  survey.wall.layers().filter(is_masonry).sum(layer => layer.mm) >= 100
}

spec fn is_space_given(survey: Survey) -> Bool {
  space = survey.space
  space.inside_mm is not none and (space.outside_mm is not none or not space.may_change_outside)
}

// All that has to be true of a choice that's recommended, in terms of the survey alone.
pub spec fn passes(choice: Choice, survey: Survey) -> Bool {
  is_suitable(choice.system, survey)
    and sizes(choice.system).has(choice.mm)
    and fits_dries_and_warms(choice, survey)
}

pub spec fn is_suitable(system: System, survey: Survey) -> Bool {
  suits(system, survey.wall, survey.space)
}

// What comes off the far side thins the wall, but makes no room on this one.
spec fn has_room(choice: Choice, survey: Survey) -> Bool {
  wall = survey.wall
  off_far_side = wall.stripped(if goes_outside(choice.system) { :inside } else { :outside })
  growth = total_mm(choice.finished(wall)) + total_mm(off_far_side) - total_mm(wall.layers())
  if goes_outside(choice.system) {
    survey.space.may_change_outside and survey.space.outside_mm is some(spare) and growth <= spare
  } else {
    survey.space.inside_mm is some(spare) and growth <= spare
  }
}

// The part of passing that depends on the thickness, which is what a trial finds out.
pub spec fn fits_dries_and_warms(choice: Choice, survey: Survey) -> Bool {
  opaque

  history = estimate(choice.finished(survey.wall), survey.year()).history
  has_room(choice, survey)
    and history.dries_out()
    and is_never_wet_for_a_year(history)
    and history.peak() <= water_limit(choice.system)
    and is_warmer(choice.finished(survey.wall), survey.wall.layers())
}

// These can soak water up. The limits are written out again here, to check the table.
spec fn water_limit(system: System) -> Int {
  if system is :wood_fiber | :outer_wood_fiber | :hemp_lime | :calcium_silicate {
    1000
  } else {
    500
  }
}

pub spec fn has_passing_size(system: System, survey: Survey) -> Bool {
  any mm in sizes(system) { passes(Choice { system, mm }, survey) }
}

pub spec fn has_passing_choice(survey: Survey) -> Bool {
  any system in System.all { has_passing_size(system, survey) }
}

// A trial's figures are those of its own choice on this wall, and its shortfall is true of them.
pub spec fn is_faithful(trial: Trial, survey: Survey) -> Bool {
  opaque

  (choice, history) = (trial.choice, trial.history)
  layers = choice.finished(survey.wall)
  found = estimate(layers, survey.year())
  is_shortfall_true = match trial.shortfall {
    none => fits_dries_and_warms(choice, survey)
    some(:no_warmer) => has_room(choice, survey)
      and history.dries_out()
      and history.peak() <= water_limit(choice.system)
      and not is_warmer(layers, survey.wall.layers())
    some(:too_wet) => history.dries_out() and history.peak() > water_limit(choice.system)
    some(:stays_wet) => not history.dries_out()
    some(:too_thick) => not has_room(choice, survey)
  }

  history == found.history
    and trial.wettest_mm == found.wettest_mm()
    and trial.face == room_face(found)
    and identical(trial.heat_loss, heat_loss(layers).round_to(2))
    and is_shortfall_true
}

// The choice passes, and its trial says so, with the right figures.
pub spec fn is_faithful_pass(trial: Trial, survey: Survey) -> Bool {
  passes(trial.choice, survey) and is_faithful(trial, survey) and trial.shortfall is none
}

// Of the sizes that pass, the thinnest that reaches the aim is best, or else the thickest.
pub spec fn is_size_preferred(best: Trial, other: Trial) -> Bool {
  if other.shortfall is not none { return true }
  if other.heat_loss <= 0.45 {
    best.heat_loss <= 0.45 and best.choice.mm <= other.choice.mm
  } else {
    best.heat_loss <= 0.45 or best.choice.mm >= other.choice.mm
  }
}

// Every size is tried, and one is best unless none passes.
pub spec fn is_fairly_tried(candidate: Candidate, survey: Survey) -> Bool {
  opaque

  system = candidate.system
  are_all_tried = candidate.trials.size == sizes(system).size
    and every i, trial in candidate.trials {
      trial.choice == Choice { system, mm: sizes(system)[i] } and is_faithful(trial, survey)
    }

  are_all_tried and match candidate.best_thickness {
    some(best) => best.choice.system == system
      and is_faithful_pass(best, survey)
      and (every trial in candidate.trials { is_size_preferred(best, trial) })
    none => not has_passing_size(system, survey)
  }
}

// The favorite is one material's best thickness, and there's none only if nothing would do.
pub spec fn has_fair_favorite(comparison: Comparison, survey: Survey) -> Bool {
  favorite = comparison.favorite else return not has_passing_choice(survey)
  is_faithful_pass(favorite, survey) and any candidate in comparison.candidates {
    identical(candidate.best_thickness, some(favorite))
  }
}

// The family's choice is recommended whenever it passes. Otherwise the favorite is, and any choice
// of theirs is set aside.
pub spec fn respects_choice(comparison: Comparison, survey: Survey) -> Bool {
  if survey.choice is some(choice) and passes(choice, survey) {
    comparison.recommended?.choice == choice and comparison.set_aside is none
  } else {
    identical(comparison.recommended, comparison.favorite)
      and (comparison.set_aside is none) == (survey.choice is none)
  }
}

// Just the suitable systems are compared, and each of the others is given its own objection.
pub spec fn accounts_for_every_system(comparison: Comparison, survey: Survey) -> Bool {
  is_each_listed = every system in System.all {
    is_compared = any candidate in comparison.candidates { candidate.system == system }
    is_ruled_out = any entry in comparison.ruled_out { entry.0 == system }
    is_compared == is_suitable(system, survey) and is_ruled_out != is_compared
  }

  is_each_listed and every entry in comparison.ruled_out {
    objection_to(entry.0, survey.wall, survey.space) == entry.1
  }
}

// The layers between a face and the masonry, which never moves.
pub spec fn cover(layers: [Layer], side: Side) -> [Layer] {
  count = finish_count(layers, side)
  if side == :outside { layers[..count] } else { layers[layers.size - count..] }
}
