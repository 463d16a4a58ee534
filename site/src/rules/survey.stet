// Everything that the family has told the page.
import json { Json }
import ./conditions { Conditions, Setting }
import ./damp { Signs, shows_condensation }
import ./insulation { Choice }
import ./space { Space, Spare }
import ./wall { Preset, Wall }

// `choice` is what the family would go with. It's kept even while their other answers rule it out.
pub data Survey {
  wall: Wall,
  setting: Setting = Setting {},
  signs: Signs = Signs {},
  space: Space = Space {},
  choice: Choice? = none,
}

pub Survey is Json {
  is_saved = true
  version = 2

  fn upgrade(take old: SurveyV1) -> Survey {
    space = Space {
      inside_mm: old.space.inside_mm,
      outside_mm: old.space.outside_mm,
      may_change_outside: old.space.may_change_outside,
    }

    Survey { wall: old.wall, setting: old.setting, signs: old.signs, space }
  }
}

// Answers as they were first saved, when both spaces started with a figure.
data SurveyV1 {
  wall: Wall,
  setting: Setting = Setting {},
  signs: Signs = Signs {},
  space: SpaceV1 = SpaceV1 {},
}

data SpaceV1 { inside_mm: Spare = 100, outside_mm: Spare = 120, may_change_outside: Bool = false }
pub SurveyV1 is Json
pub SpaceV1 is Json

// The damp and the space start unanswered, so nothing is recommended until they've been read.
pub fn Survey.blank() -> Survey { Survey { wall: Preset.rubble_stone.wall() } }

// A stone kitchen with a little mold in its corners.
pub fn Survey.example() -> Survey {
  Survey {
    wall: Preset.rubble_stone.wall(),
    setting: Setting { room: :kitchen, airing: :fan },
    signs: Signs {
      has_tide_line: :no,
      has_outside_fault: :no,
      stain: :mold,
      timing: :cold_weather,
      place: :cold_spots,
    },
    space: Space { inside_mm: 100, outside_mm: 120 },
  }
}

pub fn Survey.has_condensation(self) -> Bool {
  claim result == shows_condensation(@signs)

  @signs.stain_cause() == :condensation
}

pub fn Survey.year(self) -> List<Conditions> {
  claim identical(result, @setting.year(shows_condensation(@signs)))

  @setting.year(@has_condensation())
}
