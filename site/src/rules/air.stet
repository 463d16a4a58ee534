// How much vapor air can carry. Temperatures are in °C and pressures in pascals, and the formulas
// are those of ISO 13788, which have one pair of constants over water and another over ice.

const freezing_pressure = 610.5

pub data Air { celsius: F64, vapor: F64 }

// Returns the vapor pressure beyond which water condenses.
pub fn saturation(celsius: F64) -> F64 {
  (scale, offset) = constants(celsius < 0.0)
  freezing_pressure * (scale * celsius / (offset + celsius)).exp()
}

fn constants(is_frozen: Bool) -> (F64, F64) {
  if is_frozen { (21.875, 265.5) } else { (17.269, 237.3) }
}

// Returns the temperature at which this air's vapor would begin to condense.
pub fn Air.dew_point(self) -> F64 {
  power = (@vapor / freezing_pressure).ln()
  (scale, offset) = constants(power < 0.0)
  offset * power / (scale - power)
}

// Returns the relative humidity, as a percentage.
pub fn Air.humidity(self) -> F64 { 100.0 * @vapor / saturation(@celsius) }

test "saturation matches the published table" {
  for (celsius, pascals) in [(-10.0, 259.0), (0.0, 611.0), (10.0, 1227.0), (20.0, 2337.0)] {
    expect saturation(celsius).is_near(pascals, 0.6)
  }
}

test "saturated air is at its dew point" {
  celsius = F64(each(-20..35))
  air = Air { celsius, vapor: saturation(celsius) }
  expect air.dew_point().is_near(air.celsius, 1e-9) and air.humidity().is_near(100.0, 1e-9)
}
