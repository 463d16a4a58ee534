import ./model

expect Month.all.sum(month => month.days) == 365
expect Month.all.sum(month => month.rain_share) == 100

test "a lowland living room in January" {
  january = Setting {}.conditions(:january, false)

  // Outside is 86% of 813 Pa. The room adds 100 Pa, and four fifths of the other 440.
  expect january.outside.celsius == 4.0 and january.outside.vapor.is_near(699.0, 0.5)
  expect january.inside.celsius == 20.0 and january.inside.vapor.is_near(1151.0, 0.5)
  expect january.rain.is_near(19.5, 1e-9)
}

test "poor airing and signs of condensation each make the room damper" {
  setting = Setting { room: :kitchen, airing: :seldom }
  expect setting.conditions(:january, false).inside.vapor.is_near(699.0 + 862.4, 0.5)
  expect setting.conditions(:january, true).inside.vapor.is_near(699.0 + 1073.0, 0.5)
}

test "a barely heated room is at 16 °C, until the summer warms it" {
  setting = Setting { heating: :cool }
  expect setting.conditions(:january, false).inside.celsius == 16.0
  expect setting.conditions(:july, false).inside.celsius == 21.0
}

test "each climate's hint gives its January" (climate: Climate) {
  celsius = Setting { climate }.conditions(:january, false).outside.celsius
  expect climate.hint.replace("−", "-") == "{celsius.to_fixed(0)} °C in January"
}

test "the room is warmer than outdoors, and never foggy" (
  setting: Setting,
  month: Month,
  is_damp: Bool,
) {
  conditions = setting.conditions(month, is_damp)
  expect conditions.inside.celsius > conditions.outside.celsius
  expect 0.0 < conditions.inside.humidity() <= 90.001
}

test "every month of every setting is the model's" {
  setting = Setting {
    climate: each(Climate.all),
    exposure: each(Exposure.all),
    room: each(Room.all),
    heating: each(Heating.all),
    airing: each(Airing.all),
  }

  for is_damp in [false, true] {
    for month, found in setting.year(is_damp) {
      plain = model.weather(setting, is_damp, month)
      expect Int(found.month) == month and found.month.days == plain.days
      expect found.outside.celsius == plain.outside_celsius
      expect found.inside.celsius == plain.room_celsius
      expect found.outside.vapor.is_near(plain.outside_vapor, 1e-9)
      expect found.inside.vapor.is_near(plain.room_vapor, 1e-9)
      expect found.rain.is_near(plain.rain_liters, 1e-9)
    }
  }
}

test "each kind of heating's hint gives its temperature" (heating: Heating) {
  expect heating.hint == "About {heating.celsius.to_fixed(0)} °C"
}
