// Follows heat, vapor and water through a wall, month by month, for two years from dry.
import ./air { Air, saturation }
import ./conditions { Conditions, Month }
import ./diffusion
import ./drying { History }
import ./layers { Layer, bands, masonry_end, masonry_mm }

part proofs/estimate

// The thin films of still air on each face resist heat, in m²K/W, and vapor, in meters of air.
const outer_film = 0.04
const inner_film = 0.13
const film_depth = 0.008

// Of the rain that soaks into half a meter of masonry, this share is taken to reach its inner face.
// The rest dries back out of the outer face.
const seepage = 0.002

// A thick layer is sliced, so that water can be found inside it too.
const most_slice_resistance = 0.25
const most_slice_mm = 100

// The air in the wall's pores at one depth, and the grams of water that lie there in each square
// meter at the end of the month.
pub data Reading { mm: Int, air: Air, water: F64 }

// The readings run from the wall's outer face to its inner one. `grams` is all of their water.
pub data Snapshot { conditions: Conditions, readings: List<Reading>, grams: Int }

// The snapshots are of the second year, which starts with whatever the first one left.
pub data Estimate { history: History, snapshots: List<Snapshot> }

// A cut through the wall, with the resistances to heat and to vapor between it and the outside air.
data Cut { mm: Int, resistance: F64, depth: F64, rain_share: F64 = 0.0 }

// Returns the wall's U-value: the watts that each square meter loses for each degree.
pub fn heat_loss(layers: [Layer]) -> F64 {
  1.0 / (outer_film + layers.sum(layer => layer.material.heat_resistance(layer.mm)) + inner_film)
}

// Two walls that lose just the same heat can differ in a float's last digits. Whole millimeters
// never make a real difference that's this small.
const float_error = 1e-13

pub fn is_warmer(layers: [Layer], than: [Layer]) -> Bool {
  claim if result { heat_loss(layers) < heat_loss(than) }

  (loss, other) = (heat_loss(layers), heat_loss(than))
  loss < other and other - loss > float_error
}

pub fn estimate(layers: [Layer], year: [Conditions]) -> Estimate {
  require year.size == 12

  spec run = follow(layers, year, 24)
  claim every month in 0..24 { result.history.grams[month] == run[month].grams }
  claim identical(result.snapshots, run[12..])

  var snapshots = follow(layers, year, 24), grams = [0; 24]
  for month in 0..24 { grams[month] = snapshots[month].grams }
  snapshots.remove_range(0, 12)
  Estimate { history: History { grams }, snapshots }
}

// Two years are enough: however long a wall that dries out is followed, each later year has just
// the water of the second.
pub proof fn later_years_repeat_the_second(layers: [Layer], year: [Conditions], months: Size) {
  require year.size == 12, months >= 24
  require estimate(layers, year) returns _, follow(layers, year, months) returns _

  spec history = estimate(layers, year).history
  spec run = follow(layers, year, months)
  claim if history.dries_out() {
    every month in 12..months { run[month].grams == history.grams[12 + month % 12] }
  }

  longer_run_repeats(run, follow(layers, year, 24), slice(layers), year)
}

// Returns the wall at the end of each of this many months, from dry.
fn follow(layers: [Layer], year: [Conditions], months: Size) -> List<Snapshot> {
  require year.size == 12

  claim result.size == months and is_run(result, slice(layers), year)

  cuts = slice(layers)
  var snapshots = List<Snapshot>()
  for month in 0..months {
    // The months so far are a run too.
    invariant snapshots.size == month and is_run(snapshots, cuts, year)

    water = if month == 0 { no_water(cuts) } else { water_left(cuts, snapshots[month - 1]) }
    snapshots.push(pass_month(cuts, water, year[month % 12]))
  }

  snapshots
}

fn no_water(cuts: [Cut]) -> List<F64> { List.filled(cuts.size, 0.0) }

// A wall that has dried carries nothing over, and so is just as it was at the start.
fn water_left(cuts: [Cut], snapshot: Snapshot) -> List<F64> {
  if snapshot.grams == 0 { no_water(cuts) } else { snapshot.readings.map(reading => reading.water) }
}

// Each month follows from the water that the one before it left, and from its own weather.
spec fn is_run(run: [Snapshot], cuts: [Cut], year: [Conditions]) -> Bool {
  year.size == 12 and every month, snapshot in run {
    water = if month == 0 { no_water(cuts) } else { water_left(cuts, run[month - 1]) }
    identical(snapshot, pass_month(cuts, water, year[month % 12]))
  }
}

fn slice(layers: [Layer]) -> List<Cut> {
  var cuts: List<Cut> = [Cut { mm: 0, resistance: outer_film, depth: film_depth }]
  for i, band in bands(layers) {
    (start, mm) = (cuts[cuts.size - 1], band.to - band.from)
    resistance = band.material.heat_resistance(mm)
    by_heat = (resistance / most_slice_resistance).ceil().to_int_clamped(1, mm)
    count = max(by_heat, mm.ceil_div(most_slice_mm))
    for part in 1..=count {
      so_far = mm * part / count
      cuts.push(Cut {
        mm: band.from + so_far,
        resistance: start.resistance + resistance * F64(so_far) / F64(mm),
        depth: start.depth + band.material.vapor_resistance(so_far),
      })
    }

    if i + 1 == masonry_end(layers) { cuts[cuts.size - 1].rain_share = rain_share(layers) }
  }

  cuts
}

// Less rain gets through a thicker wall. With no masonry, there's none for it to seep through.
fn rain_share(layers: [Layer]) -> F64 {
  mm = masonry_mm(layers)
  if mm == 0 { 0.0 } else { layers[0].material.soak * seepage * 500.0 / F64(mm) }
}

fn pass_month(cuts: [Cut], water: [F64], conditions: Conditions) -> Snapshot {
  (outside, inside, last) = (conditions.outside, conditions.inside, cuts[cuts.size - 1])
  rise = (inside.celsius - outside.celsius) / (last.resistance + inner_film)
  temperatures = cuts.map(cut => outside.celsius + rise * cut.resistance)

  var planes = List<diffusion.Plane>()
  planes.push(diffusion.Plane { depth: 0.0, saturation: outside.vapor, water: 0.0 })
  for i, cut in cuts {
    planes.push(diffusion.Plane {
      depth: cut.depth,
      saturation: saturation(temperatures[i]),
      water: water[i] + conditions.rain * 1000.0 * cut.rain_share,
    })
  }

  planes.push(diffusion.Plane {
    depth: last.depth + film_depth,
    saturation: inside.vapor,
    water: 0.0,
  })

  settled = diffusion.settle(planes, conditions.month.days)[1..]
  readings = List.filled_by(cuts.size, i => Reading {
    mm: cuts[i].mm,
    air: Air { celsius: temperatures[i], vapor: settled[i].vapor },
    water: settled[i].water,
  })

  // Rounding up means that only a wall with no water at all counts as dry.
  held = readings.sum(reading => reading.water).ceil()
  Snapshot { conditions, readings, grams: held.to_int() else panic("the estimate isn't a number") }
}

pub fn Estimate.in_month(self, month: Month) -> read Snapshot { @snapshots[Int(month)] }

pub fn Estimate.wettest_mm(self) -> Int? { @in_month(try @history.wettest_month()).wettest()?.mm }

// There's a reading at each face of every layer.
pub fn Snapshot.at(self, mm: Int) -> Reading {
  @readings.first_where(reading => reading.mm == mm) else panic("no layer has a face here")
}

pub fn Snapshot.wettest(self) -> Reading? {
  @readings.filter(reading => reading.water > 0.0).max_by(reading => reading.water)
}
