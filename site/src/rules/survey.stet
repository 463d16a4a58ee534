// Everything that the family has told the page.
import json { Json }
import ./conditions { Conditions, Setting }
import ./damp { Signs, shows_condensation }
import ./insulation { Space }
import ./wall { Preset, Wall }

pub data Survey {
  wall: Wall,
  setting: Setting = Setting {},
  signs: Signs = Signs {},
  space: Space = Space {},
}

pub Survey is Json

// The questions about damp start unanswered, so nothing is recommended until they've been read.
pub fn Survey.blank() -> Survey { Survey { wall: Preset.rubble_stone.wall() } }

// A stone kitchen with a little mold in its corners.
pub fn Survey.example() -> Survey {
  Survey {
    wall: Preset.rubble_stone.wall(),
    setting: Setting { room: :kitchen, airing: :fan },
    signs: Signs {
      has_tide_line: :no,
      has_outside_fault: :no,
      stain: :mold,
      timing: :cold_weather,
      place: :cold_spots,
    },
  }
}

pub fn Survey.has_condensation(self) -> Bool {
  claim result == shows_condensation(@signs)

  @signs.stain_cause() == :condensation
}

pub fn Survey.year(self) -> List<Conditions> {
  claim identical(result, @setting.year(shows_condensation(@signs)))

  @setting.year(@has_condensation())
}
