import ./conditions { Setting }
import ./insulation { Choice, System, sizes }
import ./model
import ./samples { drawn_survey }

const lined: List<Layer> = [
  Layer { material: :sandstone, mm: 450 },
  Layer { material: :mineral_wool, mm: 10 },
  Layer { material: :plasterboard, mm: 20 },
]

// Every month is 0 °C and 500 Pa outside, and 20 °C inside.
fn endless_winter(room_vapor: F64, rain: F64) -> [Conditions; 12] {
  outside = Air { celsius: 0.0, vapor: 500.0 }
  [Conditions {
    month: :april,
    outside,
    inside: Air { celsius: 20.0, vapor: room_vapor },
    rain,
  }; 12]
}

// The resistances are 0.04 + 0.3 + 0.25 + 0.08 + 0.13 = 0.8.
test "temperature falls in proportion to resistance" {
  expect heat_loss(lined).is_near(1.25, 1e-9)
  snapshot = estimate(lined, endless_winter(600.0, 0.0)).in_month(:january)
  for (mm, celsius) in [(0, 1.0), (450, 8.5), (460, 14.75), (480, 16.75)] {
    expect snapshot.at(mm).air.celsius.is_near(celsius, 1e-9)
  }

  expect snapshot.wettest() is none
}

// Behind the wool, saturation is 1109.3 Pa. Each month 0.5184 × 190.7 / 0.218 = 453.5 g arrives
// from the room, and 0.5184 × 609.3 / 8.108 = 39.0 g leaves through the stone.
test "vapor condenses behind the insulation, and adds up from month to month" {
  found = estimate(lined, endless_winter(1300.0, 0.0))
  expect found.in_month(:october).wettest()?.mm == 450
  expect found.history.grams[0] == 415
  expect F64(found.history.grams[23]).is_near(24.0 * 414.5, 3.0)
  expect not found.history.dries_out()
}

// 9 liters × 0.002 × 500 / 450 is 20 g a month.
test "rain adds to the water at the masonry's inner face" {
  without = estimate(lined, endless_winter(1300.0, 0.0)).in_month(:october).at(450).water
  soaked = estimate(lined, endless_winter(1300.0, 9.0)).in_month(:october).at(450).water
  expect (soaked - without).is_near(13.0 * 20.0, 1e-6)
}

test "any wall gives sound readings at the faces of all its layers" (
  first: Layer,
  others: List<Layer>,
  setting: Setting,
) {
  layers = [first] + others[..min(others.size, 7)]
  found = estimate(layers, setting.year(true))
  for month in Month.all {
    snapshot = found.in_month(month)
    expect (found.history.held(month) == 0) == (snapshot.wettest() is none)
    expect (snapshot.grams == 0) == snapshot.readings.all(reading => reading.water == 0.0)
    for band in bands(layers) {
      air = snapshot.at(band.to).air
      expect 0.0 < air.humidity() < 100.001
      expect snapshot.conditions.outside.celsius < air.celsius < snapshot.conditions.inside.celsius
    }
  }
}

// The page gives the peak of both years as the peak of the second one's wettest month.
test "no year is wetter than the second, if a wall dries out" (seed: u32, system: System) {
  survey = drawn_survey(seed)
  for mm in sizes(system) {
    layers = Choice { system, mm }.on(survey.wall.layers())
    history = estimate(layers, survey.year()).history
    if not history.dries_out() { continue }
    for month, snapshot in follow(layers, survey.year(), 5 * 12) {
      expect snapshot.grams <= history.held(Month.all[month % 12])
    }
  }
}

test "every reading of an insulated wall is the model's" (
  seed: u32,
  choice: Choice,
  is_damp: Bool,
) {
  survey = drawn_survey(seed)
  layers = choice.on(survey.wall.layers())
  expect heat_loss(layers).is_near(model.u_value(layers), 1e-12)

  plain = model.months_of(layers, survey.setting, is_damp, 2)
  for month, snapshot in follow(layers, survey.setting.year(is_damp), 24) {
    expect snapshot.readings.map(reading => reading.mm) == plain[month].map(node => node.mm)
    for i, node in plain[month] {
      reading = snapshot.readings[i]
      expect reading.air.celsius.is_near(node.celsius, 1e-9)
      expect reading.air.vapor.is_near(node.vapor, 0.001)
        and reading.water.is_near(node.water, 0.001)
    }

    expect -0.001 < F64(snapshot.grams) - plain[month].sum(node => node.water) < 1.001
  }
}
