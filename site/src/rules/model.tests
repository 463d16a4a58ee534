// A second, plain version of the estimate, for the tests to compare the real one with. It shares
// only types with it: the figures are written out again, and each month is solved by another
// method. So a figure that's changed on purpose has to be changed here too. Never merge the two.
import ./conditions { Climate, Setting }
import ./layers { Layer }
import ./materials { Material }

// Conductivity, vapor factor and soak.
pub table figures(material: Material) -> (F64, F64, F64) {
  :sandstone        => (1.5, 18.0, 1.0)
  :limestone        => (1.3, 22.0, 0.9)
  :granite          => (2.3, 45.0, 0.6)
  :rubble           => (1.0, 8.0, 1.0)
  :brick            => (0.8, 10.0, 1.0)
  :cob              => (0.7, 8.0, 1.0)
  :lime_render      => (0.8, 10.0, 0.3)
  :cement_render    => (1.0, 60.0, 0.4)
  :lime_plaster     => (0.7, 10.0, 0.5)
  :gypsum_plaster   => (0.5, 10.0, 1.0)
  :plasterboard     => (0.25, 10.0, 1.0)
  :boards           => (0.13, 40.0, 0.1)
  :air_gap          => (0.045, 1.0, 1.0)
  :paint            => (0.2, 1500.0, 0.3)
  :vinyl            => (0.2, 2000.0, 0.3)
  :tiles            => (1.3, 300.0, 0.1)
  :lime_coat        => (0.7, 15.0, 0.5)
  :adhesive         => (0.8, 25.0, 0.5)
  :wood_fiber       => (0.042, 5.0, 1.0)
  :cork             => (0.042, 20.0, 0.3)
  :hemp_lime        => (0.09, 6.0, 1.0)
  :calcium_silicate => (0.062, 4.0, 1.0)
  :mineral_wool     => (0.04, 1.0, 1.0)
  :foam             => (0.023, 60.0, 0.1)
  :polystyrene      => (0.036, 50.0, 0.1)
  :membrane         => (0.2, 8000.0, 0.1)
  :foil             => (0.2, 30000.0, 0.1)
  :acrylic_render   => (0.7, 150.0, 0.1)
}

// These run from January, unlike the real ones.
const days = [31, 28, 31, 30, 31, 30, 31, 31, 30, 31, 30, 31]
const rain_percents = [13, 10, 8, 6, 5, 4, 5, 6, 7, 11, 12, 13]

table outdoor_celsius(climate: Climate) -> [Int; 12] {
  :coast   => [7, 7, 8, 10, 12, 15, 17, 17, 15, 12, 9, 8]
  :lowland => [4, 5, 7, 9, 12, 15, 18, 17, 14, 11, 7, 5]
  :upland  => [2, 2, 4, 6, 9, 12, 14, 14, 11, 8, 5, 3]
  :inland  => [-3, -1, 3, 9, 14, 17, 19, 18, 14, 9, 3, -1]
}

table outdoor_humidity(climate: Climate) -> [Int; 12] {
  :coast   => [86, 84, 82, 79, 79, 80, 80, 81, 82, 84, 85, 85]
  :lowland => [86, 82, 77, 72, 71, 71, 70, 73, 78, 83, 86, 87]
  :upland  => [89, 86, 82, 78, 76, 77, 78, 80, 83, 86, 88, 89]
  :inland  => [84, 80, 73, 66, 66, 67, 67, 68, 75, 79, 85, 86]
}

fn saturated(celsius: F64) -> F64 {
  if celsius >= 0.0 {
    610.5 * (17.269 * celsius / (237.3 + celsius)).exp()
  } else {
    610.5 * (21.875 * celsius / (265.5 + celsius)).exp()
  }
}

pub data Weather {
  days: Int,
  outside_celsius: F64,
  outside_vapor: F64,
  room_celsius: F64,
  room_vapor: F64,
  rain_liters: F64,
}

// Month 0 is the first October.
pub fn weather(setting: Setting, has_condensation: Bool, month: Int) -> Weather {
  at = (month + 9) % 12
  yearly_rain = match setting.climate {
    :coast | :upland => 300.0
    :lowland => 150.0
    :inland => 100.0
  }

  shelter = match setting.exposure {
    :sheltered => 0.25
    :open => 1.0
    :exposed => 2.0
  }

  heated = match setting.heating {
    :cool => 16.0
    :modest => 18.0
    :warm => 20.0
  }

  stuffiness = match setting.airing {
    :fan => 0.7
    :windows => 1.0
    :seldom => 1.3
  }

  steam = match setting.room {
    :living => 540.0
    :bedroom => 640.0
    :kitchen => 810.0
    :laundry => 950.0
    :bathroom => 1080.0
  }

  outside_celsius = F64(outdoor_celsius(setting.climate)[at])
  outside_vapor = saturated(outside_celsius) * F64(outdoor_humidity(setting.climate)[at]) / 100.0
  room_celsius = max(heated, outside_celsius + 3.0)

  // The room's extra vapor falls in a straight line, to 100 Pa when it's 20 °C outside.
  in_frost = steam * stuffiness * if has_condensation { 1.25 } else { 1.0 }
  extra = in_frost + (100.0 - in_frost) * outside_celsius.clamp(0.0, 20.0) / 20.0
  Weather {
    days: days[at],
    outside_celsius,
    outside_vapor,
    room_celsius,
    room_vapor: min(outside_vapor + extra, 0.9 * saturated(room_celsius)),
    rain_liters: yearly_rain * shelter * F64(rain_percents[at]) / 100.0,
  }
}

pub fn is_stone_brick_or_cob(layer: Layer) -> Bool {
  layer.material is :sandstone | :limestone | :granite | :rubble | :brick | :cob
}

fn resistance(layer: Layer) -> F64 {
  solid = F64(layer.mm) / 1000.0 / figures(layer.material).0
  if layer.material == :air_gap { min(solid, 0.18) } else { solid }
}

// Every conductivity, in mW/m·K, divides this.
const parts_in_one = 12000 * 3 * 7 * 13 * 23 * 31

// A resistance in whole parts of 1 m²K/W, so that a tie is exact.
pub fn exact_resistance(layer: Layer) -> Int {
  milliwatts = (figures(layer.material).0 * 1000.0).round().to_int_clamped()
  expect parts_in_one % milliwatts == 0
  solid = layer.mm * parts_in_one / milliwatts
  if layer.material == :air_gap { min(solid, parts_in_one * 18 / 100) } else { solid }
}

pub fn u_value(layers: [Layer]) -> F64 { 1.0 / (0.04 + layers.sum(resistance) + 0.13) }

// The face is colder than the room by the heat that crosses the film of air on it.
pub fn face_percent(layers: [Layer], air: Weather) -> Int {
  celsius = air.room_celsius - 0.13 * u_value(layers) * (air.room_celsius - air.outside_celsius)
  (100.0 * air.room_vapor / saturated(celsius) + 0.5).floor().to_int_clamped()
}

// One plane of the wall. `heat` and `air` are the resistances between it and the plane outside it,
// and `seepage` is the share of the rain that arrives there.
pub data Node {
  mm: Int,
  heat: F64,
  air: F64,
  seepage: F64 = 0.0,
  celsius: F64 = 0.0,
  vapor: F64 = 0.0,
  water: F64 = 0.0,
}

fn nodes_of(layers: [Layer]) -> List<Node> {
  var nodes: List<Node> = [Node { mm: 0, heat: 0.04, air: 0.008 }], masonry_face = 0
  for layer in layers {
    var count = 1
    while layer.mm > 100 * count or resistance(layer) > 0.25 * F64(count) { count += 1 }
    for part in 0..count {
      mm = layer.mm * (part + 1) / count - layer.mm * part / count
      nodes.push(Node {
        mm: nodes[nodes.size - 1].mm + mm,
        heat: resistance(layer) * F64(mm) / F64(layer.mm),
        air: figures(layer.material).1 * F64(mm) / 1000.0,
      })
    }

    if is_stone_brick_or_cob(layer) { masonry_face = nodes.size - 1 }
  }

  masonry = layers.filter(is_stone_brick_or_cob).sum(layer => layer.mm)
  nodes[masonry_face].seepage = figures(layers[0].material).2 * 0.002 * 500.0 / F64(masonry)
  nodes
}

// A wet plane is saturated, and a dry one passes on all that it has and gets. That's one equation
// for each plane, in its own vapor and its neighbors', and they're solved by elimination.
// `flow[i]` is the grams that a pascal drives through what's outside plane i.
fn find_vapor(edit nodes: List<Node>, is_wet: [Bool], flow: [F64], air: Weather) {
  // Each plane's vapor is `share` of the next one's, plus `rest`.
  var rows = List<(F64, F64)>(), share = 0.0, rest = air.outside_vapor
  for i, node in nodes {
    pivot = flow[i] * (1.0 - share) + flow[i + 1]
    (share, rest) = if is_wet[i] {
      (0.0, saturated(node.celsius))
    } else {
      (flow[i + 1] / pivot, (node.water + flow[i] * rest) / pivot)
    }

    rows.push((share, rest))
  }

  var next = air.room_vapor
  for i in reverse 0..nodes.size {
    next = rows[i].0 * next + rows[i].1
    nodes[i].vapor = next
  }
}

// Supposes that every plane is wet, and dries those that would be left with less than no water,
// until there are none.
fn pass(edit nodes: List<Node>, air: Weather) {
  watts = (air.room_celsius - air.outside_celsius) / (nodes.sum(node => node.heat) + 0.13)
  var celsius = air.outside_celsius
  for edit node in nodes {
    celsius += watts * node.heat
    node.celsius = celsius
    node.water += node.seepage * air.rain_liters * 1000.0
  }

  seconds = F64(air.days * 24 * 60 * 60)
  flow = (nodes.map(node => node.air) + [0.008]).map(meters => 2e-7 * seconds / meters)
  var is_wet = List.filled(nodes.size, true)
  loop {
    find_vapor(edit nodes, is_wet, flow, air)
    vapor = [air.outside_vapor] + nodes.map(node => node.vapor) + [air.room_vapor]
    left = List.filled_by(nodes.size, i => {
      arrives = flow[i + 1] * (vapor[i + 2] - vapor[i + 1])
      leaves = flow[i] * (vapor[i + 1] - vapor[i])
      if is_wet[i] { nodes[i].water + arrives - leaves } else { 0.0 }
    })

    for i, water in left {
      if water < 0.0 { is_wet[i] = false }
    }

    if left.any(water => water < 0.0) { continue }
    for i, water in left { nodes[i].water = water }
    return
  }
}

// Returns the planes of a wall that has masonry, at the end of each month.
pub fn months_of(
  layers: [Layer],
  setting: Setting,
  has_condensation: Bool,
  years: Int,
) -> List<List<Node>> {
  var nodes = nodes_of(layers), months = List<List<Node>>()
  for month in 0..12 * years {
    pass(edit nodes, weather(setting, has_condensation, month))
    months.push(nodes)
  }

  months
}
