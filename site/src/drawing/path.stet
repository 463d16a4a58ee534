// Pieces of an SVG path.

pub fn point(x: F64, y: F64) -> Text { "{x.to_fixed(1)} {y.to_fixed(1)}" }

pub fn line(points: [(F64, F64)]) -> Text { "M" + points.map(((x, y)) => point(x, y)).join("L") }

pub fn circle(x: F64, y: F64, radius: F64) -> Text {
  arc = "a{point(radius, radius)} 0 1 0 "
  "M{point(x - radius, y)}{arc}{point(2.0 * radius, 0.0)}{arc}{point(-2.0 * radius, 0.0)}"
}

// A drop of water, whose round part is centered on the point.
pub fn drop(x: F64, y: F64, radius: F64) -> Text {
  (side, shoulder) = (radius * 0.87, y - radius * 0.5)
  arc = "A{point(radius, radius)} 0 1 1 {point(x - side, shoulder)}"
  "M{point(x, y - 2.0 * radius)}L{point(x + side, shoulder)}{arc}Z"
}
