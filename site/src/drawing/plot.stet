// What's plotted over a cross section. Either way there are two curves, and water collects where
// the lower one meets the upper.
import ../rules/air { Air, saturation }
import ../rules/estimate { Estimate }

pub table Plot | label: Str    | upper_name: Str                   | lower_name: Str  | unit: Str | step: Int {
  heat         | "Temperature" | "Temperature"                     | "Dew point"      | "°C"      | 5
  vapor        | "Vapor"       | "The most vapor the air can hold" | "Vapor pressure" | "Pa"      | 500
}

pub fn Plot.upper(self, air: Air) -> F64 {
  if self == :heat { air.celsius } else { saturation(air.celsius) }
}

pub fn Plot.lower(self, air: Air) -> F64 {
  if self == :heat { air.dew_point() } else { air.vapor }
}

// The figures at the bottom and the top of the drawing.
pub data Axis { low: Int, high: Int }

// The axis spans the whole year, so that it holds still as the months go by.
pub fn Plot.axis(self, estimate: Estimate) -> Axis {
  var low = F64.infinity(), high = -F64.infinity()
  for snapshot in estimate.snapshots {
    low = min(low, @lower(snapshot.conditions.outside))
    high = max(high, @upper(snapshot.conditions.inside))
  }

  Axis {
    low: (low / F64(@step)).floor().to_int_clamped() * @step,
    high: (high / F64(@step)).ceil().to_int_clamped() * @step,
  }
}

pub fn Axis.share(self, figure: F64) -> F64 { (figure - F64(@low)) / F64(@high - @low) }
