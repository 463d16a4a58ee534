// One month of vapor diffusing through a wall, by Glaser's method.
//
// Plot vapor pressure against resistance to vapor, and a steady flow is a straight line. It can't
// rise above saturation, so it's a string pulled tight under the saturation curve, and water
// collects at each plane where the string bends. Water that's already in the wall bends it the
// other way as it dries. Lifting the whole picture by that bend leaves only a tight string to find.

// The grams that cross a square meter of still air, a meter thick, in a day, for each pascal.
const daily_permeance = 2e-10 * 1000.0 * 86400.0

// `depth` is the resistance to vapor between the plane and the outside, in meters of still air.
// `water` is the grams in each square meter that it held, along with any that arrive as rain.
pub data Plane { depth: F64, saturation: F64, water: F64 }

// A plane's vapor pressure during the month, and its water at the end.
pub data Settled { vapor: F64, water: F64 }

data Point { x: F64, y: F64 }

// The planes have to be in order of depth. The first and the last stand for the air on either side,
// and give its vapor pressure as their `saturation`.
pub fn settle(planes: [Plane], days: Int) -> List<Settled> {
  require planes.size >= 2

  permeance = daily_permeance * F64(days)
  lifts = lift_for_drying(planes, permeance)
  ceiling = List.filled_by(planes.size, i => Point {
    x: planes[i].depth,
    y: planes[i].saturation + lifts[i],
  })

  var settled: List<Settled> = [Settled { vapor: planes[0].saturation, water: 0.0 }]
  bends = tight_string(ceiling)
  for at in 1..bends.size {
    (from, to) = (ceiling[bends[at - 1]], ceiling[bends[at]])
    for i in bends[at - 1] + 1..bends[at] {
      height = from.y + slope(from, to) * (ceiling[i].x - from.x)
      settled.push(Settled { vapor: height - lifts[i], water: 0.0 })
    }

    bend = if bends.get(at + 1) is some(next) {
      slope(to, ceiling[next]) - slope(from, to)
    } else {
      0.0
    }

    settled.push(Settled { vapor: planes[bends[at]].saturation, water: bend * permeance })
  }

  settled
}

// Returns the height at each plane of a line that bends upward in proportion to the water there.
fn lift_for_drying(planes: [Plane], permeance: F64) -> List<F64> {
  var lifts: List<F64> = [0.0], gradient = 0.0
  for i in 1..planes.size {
    gradient += planes[i - 1].water / permeance
    lifts.push(lifts[i - 1] + gradient * (planes[i].depth - planes[i - 1].depth))
  }

  lifts
}

// Returns the positions of the points that a string touches, when it's pulled tight from below.
fn tight_string(points: [Point]) -> List<Size> {
  var touched = List<Size>()
  for i, point in points {
    while touched is [.., before, last]
        and slope(points[before], points[last]) >= slope(points[last], point) {
      _ = touched.pop()
    }

    touched.push(i)
  }

  touched
}

fn slope(from: Point, to: Point) -> F64 { (to.y - from.y) / (to.x - from.x) }
