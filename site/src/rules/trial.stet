// Whether one choice passes, and if it doesn't, why not.
import ./drying { History }
import ./estimate { estimate, heat_loss, is_warmer }
import ./insulation { Choice, sizes }
import ./mold { Face, room_face }
import ./objections { Objection, objection_to }
import ./promises { fits_dries_and_warms, is_faithful, passes }
import ./survey { Survey }
import ./wall { Wall }

// What a trial can find wrong with a thickness.
pub type Shortfall = too_thick | stays_wet | too_wet | no_warmer

pub type Failure = unsuitable(Objection) | no_such_size | falls_short(Shortfall)

// One thickness of one system, tried on the wall that's left. `wettest_mm` is the depth where the
// most water collects. `heat_loss` is rounded as it's shown, so that 0.45 never misses the target.
pub data Trial {
  choice: Choice,
  heat_loss: F64,
  history: History,
  wettest_mm: Int?,
  face: Face,
  shortfall: Shortfall?,
}

// Returns why the choice doesn't pass, or none if it does. A caller that has its trial gives that
// as `known`, so that the estimate isn't run again.
pub fn failure(choice: Choice, survey: Survey, known: Trial? = none) -> Failure? {
  proved require if known is some(trial) { trial.choice == choice and is_faithful(trial, survey) }

  claim (result is none) == passes(choice, survey)

  if objection_to(choice.system, survey.wall, survey.space) is some(objection) {
    return :unsuitable(objection)
  }

  if not sizes(choice.system).has(choice.mm) { return :no_such_size }
  trial = known else try_choice(choice, survey)
  :falls_short(try trial.shortfall)
}

pub fn try_choice(choice: Choice, survey: Survey) -> Trial {
  claim result.choice == choice
  claim (result.shortfall is none) == fits_dries_and_warms(choice, survey)
  claim is_faithful(result, survey)

  layers = choice.finished(survey.wall)
  found = estimate(layers, survey.year())
  history = found.history
  shortfall: Shortfall? = if not choice.fits(survey.wall, survey.space) {
    :too_thick
  } else if not history.dries_out() {
    :stays_wet
  } else if history.peak() > choice.system.most_grams {
    :too_wet
  } else if not is_warmer(layers, survey.wall.layers()) {
    :no_warmer
  } else {
    none
  }

  Trial {
    choice,
    heat_loss: heat_loss(layers).round_to(2),
    history,
    wettest_mm: found.wettest_mm(),
    face: room_face(found),
    shortfall,
  }
}

// Today's heat loss, and the share of it that a choice saves.
pub data Saving { todays_loss: F64, percent: F64 }

// The trial's own heat loss is rounded, which could make a thick wall's saving negative.
pub fn Trial.saving(self, wall: Wall) -> Saving {
  todays_loss = heat_loss(wall.layers())
  Saving { todays_loss, percent: 100.0 - 100.0 * heat_loss(@choice.finished(wall)) / todays_loss }
}
