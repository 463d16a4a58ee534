// The stones, bricks and grains that make each material recognizable in a cross section.
import random
import ../rules/materials { Material }
import ./path

pub data Area { x: F64, y: F64, width: F64, height: F64 }

// Returns a path that stays inside the area. The same seed always gives the same stones.
pub fn texture(material: Material, area: Area, px_per_mm: F64, seed: Int) -> Text {
  if area.width < 4.0 { return "" }
  var rng = random.new(u64(seed))

  // On a very thick wall, stones at their true size would be too many to draw.
  zoom = max(px_per_mm, 0.3)
  match material {
    :sandstone | :limestone => stones(area, 230.0 * zoom, 105.0 * zoom, edit rng)
    :granite => stones(area, 280.0 * zoom, 170.0 * zoom, edit rng)
    :rubble => stones(area, 48.0 * zoom, 42.0 * zoom, edit rng)
    :brick => bricks(area, 112.0 * zoom, 75.0 * zoom)
    :cob | :hemp_lime | :wood_fiber | :boards => fibers(area, edit rng)
    :cork | :polystyrene | :calcium_silicate | :foam => grains(area, edit rng)
    :mineral_wool => zigzag(area)
    else => ""
  }
}

// Returns the edges of pieces of roughly this size, which fill the length exactly.
fn edges(from: F64, length: F64, size: F64, edit rng: random.Rng) -> List<F64> {
  count = (length / size + rng.float() * 0.9).to_int_clamped(1, 200)
  List.filled_by(count + 1, i => {
    shift = if i == 0 or i == count { 0.0 } else { (rng.float() - 0.5) * 0.5 }
    from + (F64(i) + shift) * length / F64(count)
  })
}

fn stones(area: Area, width: F64, height: F64, edit rng: random.Rng) -> Text {
  var drawn = ""
  rows = edges(area.y, area.height, height, edit rng)
  for row in 1..rows.size {
    joints = edges(area.x, area.width, width, edit rng)
    for at in 1..joints.size {
      drawn.add(
        stone(
          joints[at - 1] + 1.2,
          rows[row - 1] + 1.6,
          joints[at] - 1.2,
          rows[row] - 1.6,
          edit rng,
        )
      )
    }
  }

  drawn
}

// A rectangle whose corners are each worn away by a different amount.
fn stone(left: F64, top: F64, right: F64, bottom: F64, edit rng: random.Rng) -> Text {
  most = min(min(right - left, bottom - top) / 2.0, 24.0)
  wear = List.filled_by(8, _ => most * (0.25 + 0.75 * rng.float()))
  [
    "M{path.point(left, top + wear[0])}Q{path.point(left, top)} {path.point(left + wear[1], top)}",
    "L{path.point(right - wear[2], top)}Q{path.point(right, top)} {path.point(right, top + wear[3])}",
    "L{path.point(right, bottom - wear[4])}Q{path.point(right, bottom)} {path.point(right - wear[5], bottom)}",
    "L{path.point(left + wear[6], bottom)}Q{path.point(left, bottom)} {path.point(left, bottom - wear[7])}Z",
  ].join("")
}

// Every other course is shifted by half a brick.
fn bricks(area: Area, half: F64, height: F64) -> Text {
  var drawn = ""
  halves = (area.width / half).round().to_int_clamped(1, 200)
  courses = (area.height / height).round().to_int_clamped(1, 200)
  (step, rise) = (area.width / F64(halves), area.height / F64(courses))
  for course in 0..courses {
    (top, bottom) = (area.y + F64(course) * rise + 1.5, area.y + F64(course + 1) * rise - 1.5)
    for at in -(course % 2)..halves by 2 {
      left = area.x + F64(max(at, 0)) * step + 1.5
      right = area.x + F64(min(at + 2, halves)) * step - 1.5
      drawn.add(path.line([(left, top), (right, top), (right, bottom), (left, bottom)]) + "Z")
    }
  }

  drawn
}

// Returns points that keep a margin from the area's edges.
fn scatter(area: Area, margin: F64, edit rng: random.Rng) -> List<(F64, F64)> {
  (width, height) = (area.width - 2.0 * margin, area.height - 2.0 * margin)
  count = (width * height / 90.0).to_int_clamped(0, 700)
  List.filled_by(
    count,
    _ => (area.x + margin + rng.float() * width, area.y + margin + rng.float() * height),
  )
}

fn fibers(area: Area, edit rng: random.Rng) -> Text {
  scatter(area, 4.0, edit rng)
    .map(((x, y)) => {
      lean = rng.float() * 6.0 - 3.0
      path.line([(x - lean, y - 3.5), (x + lean, y + 3.5)])
    })
    .join("")
}

fn grains(area: Area, edit rng: random.Rng) -> Text {
  scatter(area, 2.5, edit rng).map(((x, y)) => path.circle(x, y, 0.7 + rng.float() * 1.4)).join("")
}

fn zigzag(area: Area) -> Text {
  count = (area.height / 9.0).to_int_clamped(1, 200)
  path.line(
    List.filled_by(
      count + 1,
      i => (
        if i % 2 == 0 { area.x + 1.0 } else { area.x + area.width - 1.0 },
        area.y + area.height * F64(i) / F64(count),
      ),
    )
  )
}
