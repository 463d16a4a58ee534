const wall: List<Layer> = [
  Layer { material: :lime_render, mm: 21 },
  Layer { material: :granite, mm: 333 },
  Layer { material: :rubble, mm: 100 },
  Layer { material: :vinyl, mm: 1 },
]

test "layers lie side by side" {
  expect bands(wall).map(band => (band.from, band.to))
    == [(0, 21), (21, 354), (354, 454), (454, 455)]
  expect total_mm(wall) == 455
}

test "only stone, brick and earth count as masonry" {
  expect masonry_mm(wall) == 433
  expect masonry_end(wall) == 3
}
