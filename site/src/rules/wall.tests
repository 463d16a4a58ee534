import ./model { is_stone_brick_or_cob }
import ./samples { layers_of, lined_rubble, wall_of }

fn thicknesses(wall: Wall) -> List<Int> { wall.rows.map(row => row.layer.mm) }

test "a layer can be moved, changed, removed and put back" {
  var wall = Preset.rubble_stone.wall()
  wall.move(0, 2)
  expect thicknesses(wall) == [120, 180, 200, 20]
  wall.set(0, Layer { material: :brick, mm: 110 })
  expect thicknesses(wall) == [120, 180, 110, 20]
  layer = copy wall.rows[1].layer
  wall.remove(2)
  expect thicknesses(wall) == [120, 110, 20]
  wall.insert(1, layer)
  expect thicknesses(wall) == [120, 180, 110, 20]
}

test "a wall has from one to eight layers" (layer: Layer) {
  var wall = Wall(layer)
  wall.remove(0)
  expect wall.layers() == [layer]
  for _ in 0..20 { wall.insert(0, layer) }
  expect wall.rows.size == 8
}

test "a saved wall with no layers, or with an id twice, isn't read" {
  row = `{"id":1,"layer":{"material":"brick","mm":220}}`
  expect json.try_decode<Wall>("\{\"rows\":[{row}]}") is not none
  expect json.try_decode<Wall>("\{\"rows\":[{row},{row}]}") is none
  expect json.try_decode<Wall>(`{"rows":[]}`) is none
}

test "the common walls" {
  expect Preset.all.map(
    preset => preset.wall().layers().map(it => "{it.material.name} {it.mm}").join(", ")
  )
    == [
      "sandstone 200, rubble 120, sandstone 180, lime_plaster 20",
      "cement_render 20, granite 550, gypsum_plaster 15",
      "brick 330, lime_plaster 15",
      "lime_render 25, cob 550, lime_plaster 20",
    ]
}

test "what's stripped and what's kept make up today's wall" {
  layers = Preset.granite.wall().layers()
  wall = wall_of(layers, outside: 1, inside: 1)
  expect wall.stripped(:outside) == layers[..1] and wall.stripped(:inside) == layers[2..]
  expect wall.kept() == layers[1..2] and wall.layers() == layers
}

// The README's rules for one click, with a box for each layer. Both lists run from the face inward.
fn plain_click(edit boxes: List<Bool>, layers: [Layer], depth: Int) {
  masonry = layers.find_where(is_stone_brick_or_cob) else return
  if depth >= masonry { return }
  var at = depth
  if boxes[depth] {
    while at > 0 and layers[at].material == :air_gap { at -= 1 }
    for beneath in at..boxes.size { boxes[beneath] = false }
  } else {
    while layers[at + 1].material == :air_gap { at += 1 }
    for cover in 0..=at { boxes[cover] = true }
  }
}

test "any two clicks, on any five layers, tick what the plain rules do" {
  set_time_limit(120s)
  kinds = layers_of([(:brick, 100), (:boards, 18), (:air_gap, 25)])
  (pattern, side) = (each(0..3.pow(5)), each(Side.all))
  layers = List.filled_by(5, i => kinds[pattern / 3.pow(i) % 3])
  for clicks in 0..25 {
    var wall = wall_of(if side == :outside { layers } else { layers.reversed() })
    var boxes = List.filled(5, false)
    for depth in [clicks / 5, clicks % 5] {
      wall.tick(side, depth, not boxes[depth])
      plain_click(edit boxes, layers, depth)
      expect List.filled_by(5, i => i < wall.stripping.on(side)) == boxes
      expect wall.kept().size == boxes.count(is_ticked => not is_ticked)
    }
  }
}

test "the ticks outlast a new thickness, and an edit that changes nothing" {
  var wall = lined_rubble([(:paint, 1), (:paint, 1), (:paint, 1), (:vinyl, 1)], ticked: 2)
  wall.set(7, Layer { material: :vinyl, mm: 3 })
  wall.set(0, Layer { material: :sandstone, mm: 90 })
  wall.move(2, 2)
  wall.move(7, 99)
  wall.remove(99)
  wall.insert(0, Layer { material: :brick, mm: 100 })
  expect wall.stripped(:inside) == layers_of([(:paint, 1), (:vinyl, 3)])
}

test "any other change to the layers clears the ticks on both faces" {
  var wall = wall_of(Preset.granite.wall().layers(), outside: 1, inside: 1)
  match each(0..4) {
    0 => wall.insert(1, Layer { material: :brick, mm: 100 })
    1 => wall.remove(2)
    2 => wall.move(0, 1)
    else => wall.set(1, Layer { material: :brick, mm: 550 })
  }

  expect not wall.has_ticks()
}

test "saved ticks are only read if those layers can come off" {
  rows = json.encode(lined_rubble([(:air_gap, 25), (:boards, 18)]).rows)
  expect json.try_decode<Wall>("\{\"rows\":{rows}}")?.has_ticks() == false
  (outside, inside) = (each(0, 1), each(-1..=7))
  saved = "\{\"rows\":{rows},\"stripping\":\{\"outside\":{outside},\"inside\":{inside}}}"
  expect (json.try_decode<Wall>(saved) is not none) == (outside == 0 and inside is 0 | 2 | 3)
}
