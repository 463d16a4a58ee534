fn thicknesses(wall: Wall) -> List<Int> { wall.rows.map(row => row.layer.mm) }

test "a layer can be moved, changed, removed and put back" {
  var wall = Preset.rubble_stone.wall()
  wall.move(0, 2)
  expect thicknesses(wall) == [120, 180, 200, 20]
  wall.set(0, Layer { material: :brick, mm: 110 })
  expect thicknesses(wall) == [120, 180, 110, 20]
  layer = copy wall.rows[1].layer
  wall.remove(2)
  expect thicknesses(wall) == [120, 110, 20]
  wall.insert(1, layer)
  expect thicknesses(wall) == [120, 180, 110, 20]
}

test "a wall has from one to eight layers" (layer: Layer) {
  var wall = Wall(layer)
  wall.remove(0)
  expect wall.layers() == [layer]
  for _ in 0..20 { wall.insert(0, layer) }
  expect wall.rows.size == 8
}

test "a saved wall with no layers, or with an id twice, isn't read" {
  row = `{"id":1,"layer":{"material":"brick","mm":220}}`
  expect json.try_decode<Wall>("\{\"rows\":[{row}]}") is not none
  expect json.try_decode<Wall>("\{\"rows\":[{row},{row}]}") is none
  expect json.try_decode<Wall>(`{"rows":[]}`) is none
}

test "the common walls" {
  expect Preset.all.map(
    preset => preset.wall().layers().map(it => "{it.material.name} {it.mm}").join(", ")
  )
    == [
      "sandstone 200, rubble 120, sandstone 180, lime_plaster 20",
      "cement_render 20, granite 550, gypsum_plaster 15",
      "brick 330, lime_plaster 15",
      "lime_render 25, cob 550, lime_plaster 20",
    ]
}
