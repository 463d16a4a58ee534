// What the family could change, when no insulation can be recommended. Each is tried on the wall,
// so none is suggested on a hunch.
import ./advice { advise }
import ./conditions { Setting }
import ./insulation { Choice }
import ./layers { Side }
import ./promises { fits_dries_and_warms, has_passing_choice, is_ready_to_compare, passes }
import ./space { Space, Spare, max_spare_mm }
import ./stripping { can_strip }
import ./survey { Survey }

// `strip` ticks just this many layers on one face, which may be fewer than are ticked now.
pub type Remedy = strip(side: Side, count: Size) | add_fan | heat_more | spare_more | cover_outside

const other_than_stripping: List<Remedy> = [:add_fan, :heat_more, :spare_more, :cover_outside]

// Returns each change that would be enough by itself, with what would then be recommended.
pub fn remedies(survey: Survey) -> List<(Remedy, Choice)> {
  claim every entry in result {
    changed = with_remedy(survey, entry.0)
    is_ready_to_compare(changed) and passes(entry.1, changed)
  }

  claim every entry in result { recommendation(with_remedy(survey, entry.0)) == entry.1 }
  claim every remedy: Remedy {
    (any entry in result { entry.0 == remedy }) == is_worth_listing(remedy, survey)
  }

  to_try = Side.all.filter_map(side => least_stripping(survey, side)) + other_than_stripping
  to_try.filter_map(remedy => (remedy, try recommendation(with_remedy(survey, remedy))))
}

// Stripping more can make things worse, so every count is tried, from none.
fn least_stripping(survey: Survey, side: Side) -> Remedy? {
  claim every remedy: Remedy {
    (result == remedy)
      == (remedy is :strip(face, _) and face == side and is_worth_listing(remedy, survey))
  }

  for count in 0..survey.wall.rows.size {
    invariant every fewer in 0..count { not is_enough_off(survey, side, fewer) }

    if not can_strip(survey.wall.layers(), side, count) { continue }
    remedy = Remedy.strip(side, count)
    if recommendation(with_remedy(survey, remedy)) is not none { return remedy }
  }

  none
}

spec fn is_worth_listing(remedy: Remedy, survey: Survey) -> Bool {
  :strip(side, count) = remedy else return can_be_insulated(with_remedy(survey, remedy))
  is_enough_off(survey, side, count)
    and every fewer in 0..count { not is_enough_off(survey, side, fewer) }
}

spec fn is_enough_off(survey: Survey, side: Side, count: Size) -> Bool {
  can_strip(survey.wall.layers(), side, count)
    and can_be_insulated(with_remedy(survey, :strip(side, count)))
}

// The harm, whatever figure is tried: a family leaves its wall cold, and is never told that some
// amount of space on one side would have done.
pub proof fn no_space_inside_is_overlooked(survey: Survey, mm: Spare) {
  require remedies(survey) returns _
  require can_be_insulated(Survey { ..survey, space: Space { ..survey.space, inside_mm: mm } })

  claim any entry in remedies(survey) { entry.0 == :spare_more }

  more_space_does_too(
    Survey { ..survey, space: Space { ..survey.space, inside_mm: mm } },
    with_remedy(survey, :spare_more).space,
  )
}

pub proof fn no_space_outside_is_overlooked(survey: Survey, mm: Spare) {
  require remedies(survey) returns _
  require can_be_insulated(Survey {
    ..survey,
    space: Space { ..survey.space, outside_mm: mm, may_change_outside: true },
  })

  claim any entry in remedies(survey) { entry.0 == :cover_outside }

  more_space_does_too(
    Survey { ..survey, space: Space { ..survey.space, outside_mm: mm, may_change_outside: true } },
    with_remedy(survey, :cover_outside).space,
  )
}

proof fn more_space_does_too(survey: Survey, space: Space) {
  require can_be_insulated(survey), space.may_change_outside == survey.space.may_change_outside
  require every side: Side { (space.on(side) else -1) >= (survey.space.on(side) else 0) }

  spec roomier = Survey { ..survey, space }
  claim can_be_insulated(roomier)

  prove every choice: Choice {
    if fits_dries_and_warms(choice, survey) { fits_dries_and_warms(choice, roomier) }
  }
}

spec fn can_be_insulated(survey: Survey) -> Bool {
  is_ready_to_compare(survey) and has_passing_choice(survey)
}

fn recommendation(survey: Survey) -> Choice? {
  claim if result is some(choice) { is_ready_to_compare(survey) and passes(choice, survey) }
  claim (result is not none) == can_be_insulated(survey)
  claim if advise(survey) is :compare(comparison) { result == comparison.recommended?.choice }

  advise(survey).recommended()?.choice
}

pub fn with_remedy(survey: Survey, remedy: Remedy) -> Survey {
  // Each makes the one change that it names, and leaves every other answer alone.
  spec setting = survey.setting
  spec space = survey.space
  claim match remedy {
    :strip(side, count) => result == Survey { ..survey, wall: result.wall }
      and result.wall.rows == survey.wall.rows
      and every face: Side {
        is_set = face == side and can_strip(survey.wall.layers(), side, count)
        result.wall.stripping.on(face)
          == if is_set { count } else { survey.wall.stripping.on(face) }
      }
    :add_fan => result == Survey { ..survey, setting: Setting { ..setting, airing: :fan } }
    :heat_more => result == Survey { ..survey, setting: Setting { ..setting, heating: :warm } }
      and result.setting.heating.celsius == 20.0
    :spare_more => result == Survey { ..survey, space: Space { ..space, inside_mm: 200 } }
    :cover_outside => result
      == Survey { ..survey, space: Space { ..space, outside_mm: 200, may_change_outside: true } }
  }

  var changed = copy survey
  match remedy {
    :strip(side, count) => changed.wall.strip(side, count)
    :add_fan => changed.setting.airing = :fan
    :heat_more => changed.setting.heating = :warm
    :spare_more => changed.space.inside_mm = max_spare_mm
    :cover_outside => {
      changed.space.outside_mm = max_spare_mm
      changed.space.may_change_outside = true
    }
  }

  changed
}
