import ./samples { wall_of }

const stone: List<Layer> = [layer(:sandstone, 500), layer(:lime_plaster, 20)]
const anywhere = Space { may_change_outside: true }

test "coats and boards count toward the space, to the millimeter" {
  foam = Choice { system: :foam, mm: 50 }
  wall = wall_of(stone)
  expect foam.space_mm(wall) == 69
  expect foam.fits(wall, Space { inside_mm: 69 })
  expect not foam.fits(wall, Space { inside_mm: 68 })
}

test "space on one side is no use on the other" {
  jacket = Choice { system: :outer_wood_fiber, mm: 60 }
  wall = wall_of(stone)
  expect jacket.fits(wall, Space { inside_mm: 0, outside_mm: 85, may_change_outside: true })
  expect not jacket.fits(wall, Space { inside_mm: 200, outside_mm: 84, may_change_outside: true })
  expect not jacket.fits(wall, Space { outside_mm: 200 })
}

test "a choice takes its new layers, less what comes off its own side" {
  wall = wall_of([layer(:cement_render, 90)] + stone, outside: 1, inside: 1)
  (foam, jacket) = (Choice { system: :foam, mm: 50 }, Choice { system: :outer_wood_fiber, mm: 60 })
  expect foam.space_mm(wall) == 49 and jacket.space_mm(wall) == -5
  expect foam.fits(wall, Space { inside_mm: 49 })
  expect not foam.fits(wall, Space { inside_mm: 48 })
  expect jacket.fits(wall, Space { outside_mm: 0, may_change_outside: true })
  expect not jacket.fits(wall, Space { outside_mm: 0 })
}

test "new layers go on their own side, with the finish outermost" {
  expect Choice { system: :cork, mm: 40 }.on(stone).map(it => it.material)
    == [:sandstone, :lime_plaster, :lime_coat, :cork, :lime_plaster]
  expect Choice { system: :outer_polystyrene, mm: 60 }.on(stone).map(it => it.material)
    == [:acrylic_render, :polystyrene, :adhesive, :sandstone, :lime_plaster]
}

test "an earth wall is never sealed, even if most of it is stone" (system: System) {
  cob = layer(:cob, 500)
  wall = each(List.filled(1, cob), stone + [layer(:cob, 1)], [cob] + stone)
  expect (system.objection(wall_of(wall), anywhere) == :seals_earth)
    == (system is :foam | :mineral_wool | :outer_polystyrene)
}

test "a lining doesn't go over vinyl or a gap, but a painted outside is no bar" {
  expect System.cork.objection(wall_of(stone + [layer(:vinyl, 1)]), anywhere) == :covers(:vinyl)
  dry_lined = stone + [layer(:air_gap, 25), layer(:plasterboard, 13)]
  expect System.cork.objection(wall_of(dry_lined), anywhere) == :covers(:air_gap)
  expect System.outer_wood_fiber.objection(wall_of(dry_lined), anywhere) is none
  expect System.cork.objection(wall_of([layer(:paint, 1)] + stone), anywhere) is none
}

test "sizes are listed thinnest first" (system: System) {
  expect sizes(system) == sizes(system).sorted()
}

test "a jacket doesn't go over a cavity, or over cladding with a gap behind it" {
  outer_leaf = each(layer(:brick, 105), layer(:boards, 18))
  wall = [outer_leaf, layer(:air_gap, 50)] + stone
  expect System.outer_wood_fiber.objection(wall_of(wall), anywhere) == :over_gap
  expect System.cork.objection(wall_of(wall), anywhere) is none
}

test "a lining doesn't bury timber paneling, but a jacket keeps it warm" {
  paneled = stone + [layer(:boards, 18)]
  expect System.cork.objection(wall_of(paneled), anywhere) == :covers(:boards)
  expect System.outer_wood_fiber.objection(wall_of(paneled), anywhere) is none
  expect System.cork.objection(wall_of([layer(:boards, 18)] + stone), anywhere) is none
}

test "a lining doesn't go over gypsum, even under lime, until it's ticked" {
  gypsum = each(Material.gypsum_plaster, Material.plasterboard)
  layers = stone + [layer(gypsum, 13), layer(:lime_plaster, 3)]
  expect System.cork.objection(wall_of(layers, inside: each(0, 1)), anywhere) == :covers(gypsum)
  expect System.cork.objection(wall_of(layers, inside: 2), anywhere) is none
  expect System.outer_wood_fiber.objection(wall_of(layers), anywhere) is none
}

test "no lining suits cob that stripping would bare, but cob that's bare today may be lined" {
  layers = [layer(:paint, 1), layer(:lime_render, 25), layer(:cob, 550), layer(:lime_plaster, 20)]
  bared = wall_of(layers, outside: 2)
  expect System.all.filter(it => it.objection(bared, anywhere) is none) == [:outer_wood_fiber]
  expect System.cork.objection(bared, anywhere) == :bares_earth
  expect System.cork.objection(wall_of(layers, outside: 1), anywhere) is none
  expect System.cork.objection(wall_of(layers[2..], inside: each(0, 1)), anywhere) is none
}
