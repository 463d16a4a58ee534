// What the page calls each change under "What would change that".
import ../rules/remedies { Remedy }
import ../rules/survey { Survey }
import ./finishes { name_new_ticks }

pub fn name_remedy(remedy: Remedy, survey: Survey) -> Text {
  match remedy {
    :strip(side, count) => name_new_ticks(survey.wall, side, count)
    :add_fan => "Fit an extractor fan"
    :heat_more => "Keep the room at 20 °C"
    :spare_more => "Spare more space inside"
    :cover_outside if survey.space.may_change_outside => "Spare more space outside"
    :cover_outside => "Cover the outside"
  }
}
