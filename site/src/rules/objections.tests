import ./layers { Thickness }
import ./samples { wall_of }

fn layer(material: Material, mm: Thickness) -> Layer { Layer { material, mm } }

const stone: List<Layer> = [layer(:sandstone, 500), layer(:lime_plaster, 20)]
const anywhere = Space { may_change_outside: true }

test "a cob wall is never sealed, even if most of it is stone" (system: System) {
  cob = layer(:cob, 500)
  layers = each(List.filled(1, cob), stone + [layer(:cob, 1)], [cob] + stone)
  expect (objection_to(system, wall_of(layers), anywhere) == :seals_cob)
    == (system is :foam | :mineral_wool | :outer_polystyrene)
}

test "a lining doesn't go over vinyl or a gap, but a painted outside is no bar" {
  expect objection_to(System.cork, wall_of(stone + [layer(:vinyl, 1)]), anywhere) == :covers(:vinyl)
  dry_lined = stone + [layer(:air_gap, 25), layer(:plasterboard, 13)]
  expect objection_to(System.cork, wall_of(dry_lined), anywhere) == :covers(:air_gap)
  expect objection_to(System.outer_wood_fiber, wall_of(dry_lined), anywhere) is none
  expect objection_to(System.cork, wall_of([layer(:paint, 1)] + stone), anywhere) is none
}

test "a jacket doesn't go over a cavity, or over cladding with a gap behind it" {
  outer_leaf = each(layer(:brick, 105), layer(:boards, 18))
  layers = [outer_leaf, layer(:air_gap, 50)] + stone
  expect objection_to(System.outer_wood_fiber, wall_of(layers), anywhere) == :over_gap
  expect objection_to(System.cork, wall_of(layers), anywhere) is none
}

test "a lining doesn't bury timber paneling, but a jacket keeps it warm" {
  paneled = stone + [layer(:boards, 18)]
  expect objection_to(System.cork, wall_of(paneled), anywhere) == :covers(:boards)
  expect objection_to(System.outer_wood_fiber, wall_of(paneled), anywhere) is none
  expect objection_to(System.cork, wall_of([layer(:boards, 18)] + stone), anywhere) is none
}

test "a lining doesn't go over gypsum, even under lime, until it's ticked" {
  gypsum = each(Material.gypsum_plaster, Material.plasterboard)
  layers = stone + [layer(gypsum, 13), layer(:lime_plaster, 3)]
  expect objection_to(System.cork, wall_of(layers, inside: each(0, 1)), anywhere) == :covers(gypsum)
  expect objection_to(System.cork, wall_of(layers, inside: 2), anywhere) is none
  expect objection_to(System.outer_wood_fiber, wall_of(layers), anywhere) is none
}

test "no lining suits cob that stripping would bare, but cob that's bare today may be lined" {
  layers = [layer(:paint, 1), layer(:lime_render, 25), layer(:cob, 550), layer(:lime_plaster, 20)]
  bared = wall_of(layers, outside: 2)
  expect System.all.filter(it => objection_to(it, bared, anywhere) is none) == [:outer_wood_fiber]
  expect objection_to(System.cork, bared, anywhere) == :bares_cob
  expect objection_to(System.cork, wall_of(layers, outside: 1), anywhere) is none
  expect objection_to(System.cork, wall_of(layers[2..], inside: each(0, 1)), anywhere) is none
}
