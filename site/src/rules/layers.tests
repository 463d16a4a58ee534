const layers: List<Layer> = [
  Layer { material: :lime_render, mm: 21 },
  Layer { material: :granite, mm: 333 },
  Layer { material: :rubble, mm: 100 },
  Layer { material: :vinyl, mm: 1 },
]

test "layers lie side by side" {
  expect bands(layers).map(band => (band.from, band.to))
    == [(0, 21), (21, 354), (354, 454), (454, 455)]
  expect total_mm(layers) == 455
}

test "only stone, brick and cob count as masonry" {
  expect masonry_mm(layers) == 433
  expect masonry_end(layers) == 3
}
