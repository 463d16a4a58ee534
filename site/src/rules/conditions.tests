expect Month.all.sum(month => month.days) == 365
expect Month.all.sum(month => month.rain_share) == 100

test "a lowland living room in January" {
  january = Setting {}.conditions(:january, false)

  // Outside is 86% of 813 Pa. The room adds 100 Pa, and four fifths of the other 440.
  expect january.outside.celsius == 4.0 and january.outside.vapor.is_near(699.0, 0.5)
  expect january.inside.celsius == 20.0 and january.inside.vapor.is_near(1151.0, 0.5)
  expect january.rain.is_near(19.5, 1e-9)
}

test "poor airing and signs of condensation each make the room damper" {
  setting = Setting { room: :kitchen, airing: :seldom }
  expect setting.conditions(:january, false).inside.vapor.is_near(699.0 + 862.4, 0.5)
  expect setting.conditions(:january, true).inside.vapor.is_near(699.0 + 1073.0, 0.5)
}

test "a barely heated room is at 16 °C, until the summer warms it" {
  setting = Setting { heating: :cool }
  expect setting.conditions(:january, false).inside.celsius == 16.0
  expect setting.conditions(:july, false).inside.celsius == 21.0
}

test "each climate's hint gives its January" (climate: Climate) {
  celsius = Setting { climate }.conditions(:january, false).outside.celsius
  expect climate.hint.replace("−", "-") == "{celsius.to_fixed(0)} °C in January"
}

test "the room is warmer than outdoors, and never foggy" (
  setting: Setting,
  month: Month,
  is_damp: Bool,
) {
  conditions = setting.conditions(month, is_damp)
  expect conditions.inside.celsius > conditions.outside.celsius
  expect 0.0 < conditions.inside.humidity() <= 90.001
}
