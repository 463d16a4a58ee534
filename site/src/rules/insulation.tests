import ./samples { wall_of }

const stone: List<Layer> = [layer(:sandstone, 500), layer(:lime_plaster, 20)]

test "coats and boards count toward the space, to the millimeter" {
  foam = Choice { system: :foam, mm: 50 }
  wall = wall_of(stone)
  expect foam.space_mm(wall) == 69
  expect foam.fits(wall, Space { inside_mm: 69 })
  expect not foam.fits(wall, Space { inside_mm: 68 })
}

test "space on one side is no use on the other" {
  jacket = Choice { system: :outer_wood_fiber, mm: 60 }
  wall = wall_of(stone)
  expect jacket.fits(wall, Space { inside_mm: 0, outside_mm: 85, may_change_outside: true })
  expect not jacket.fits(wall, Space { inside_mm: 200, outside_mm: 84, may_change_outside: true })
  expect not jacket.fits(wall, Space { outside_mm: 200 })
}

test "a choice takes its new layers, less what comes off its own side" {
  wall = wall_of([layer(:cement_render, 90)] + stone, outside: 1, inside: 1)
  (foam, jacket) = (Choice { system: :foam, mm: 50 }, Choice { system: :outer_wood_fiber, mm: 60 })
  expect foam.space_mm(wall) == 49 and jacket.space_mm(wall) == -5
  expect foam.fits(wall, Space { inside_mm: 49 })
  expect not foam.fits(wall, Space { inside_mm: 48 })
  expect jacket.fits(wall, Space { outside_mm: 0, may_change_outside: true })
  expect not jacket.fits(wall, Space { outside_mm: 0 })
}

test "new layers go on their own side, with the finish outermost" {
  expect Choice { system: :cork, mm: 40 }.on(stone).map(it => it.material)
    == [:sandstone, :lime_plaster, :lime_coat, :cork, :lime_plaster]
  expect Choice { system: :outer_polystyrene, mm: 60 }.on(stone).map(it => it.material)
    == [:acrylic_render, :polystyrene, :adhesive, :sandstone, :lime_plaster]
}

test "sizes are listed thinnest first" (system: System) {
  expect sizes(system) == sizes(system).sorted()
}
