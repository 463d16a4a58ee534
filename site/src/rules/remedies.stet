// What the family could change, when no insulation can be recommended. Each is tried on the wall,
// so none is suggested on a hunch.
import ./advice { advise }
import ./insulation { Choice, max_spare_mm }
import ./layers { masonry_end }
import ./survey { Survey }

pub table Remedy | label: Str {
  strip_lining   | "Strip the inside back to the masonry"
  add_fan        | "Fit an extractor fan"
  heat_more      | "Keep the room at 20 °C"
  spare_more     | "Spare more space inside"
  cover_outside  | "Cover the outside"
}

// Returns each change that would be enough by itself, with what would then be recommended.
pub fn remedies(survey: Survey) -> List<(Remedy, Choice)> {
  Remedy.all.filter_map(remedy => {
    :compare(comparison) = advise(with_remedy(survey, remedy)) else return none
    (remedy, (try comparison.best).choice)
  })
}

fn with_remedy(survey: Survey, remedy: Remedy) -> Survey {
  var changed = copy survey
  match remedy {
    :strip_lining => {
      lining = changed.wall.rows[masonry_end(changed.wall.layers())..].map(row => row.id)
      for id in lining { _ = changed.wall.remove(id) }
    }
    :add_fan => changed.setting.airing = :fan
    :heat_more => changed.setting.heating = :warm
    :spare_more => changed.space.inside_mm = max_spare_mm
    :cover_outside => changed.space.may_change_outside = true
  }

  changed
}
