// The rain outside the scene's wall, and the vapor in its room.
import random
import ../rules/conditions { Exposure, Setting }
import ./path
import ./scene { Faces, floor, wall_top }

table slant(exposure: Exposure) -> F64 {
  :sheltered => 1.0
  :open      => 7.0
  :exposed   => 14.0
}

pub view Rain(setting: Setting, faces: Faces) {
  live count = (10.0 + setting.climate.rain * setting.exposure.rain_factor / 7.0).to_int_clamped()

  <g class="rain">
    for i, (across, down) in spread(@count, 1) key i {
      x = across * (faces.outer - 22.0)
      y = wall_top + 30.0 + down * (floor - wall_top - 50.0)
      <path d={path.line([(x, y), (x + slant(setting.exposure), y + 17.0)])}/>
    }
  </g>
}

pub view Vapor(setting: Setting, faces: Faces) {
  live count = (setting.room.vapor * setting.airing.vapor_factor / 16.0).to_int_clamped()

  <g class="vapor">
    for i, (across, down) in spread(@count, 2) key i {
      <circle
        cx={faces.inner + 14.0 + across * (575.0 - faces.inner)}
        cy={wall_top + 20.0 + down * (floor - wall_top - 40.0)}
        r={2.0 + F64(i % 3)}
        style.animation-delay="{-(i % 7)}s"
      />
    }
  </g>
}

// Returns points in a unit square. A larger count adds to them, so the rest don't jump about.
fn spread(count: Int, seed: u64) -> List<(F64, F64)> {
  var rng = random.new(seed)
  List.filled_by(count, _ => (rng.float(), rng.float()))
}
