// Which walls a system suits, in the family's terms, for the claims in objections.stet. These name
// the systems and the materials, so that a slip in a table can't change a rule along with the code.
// None of this runs.
import ./insulation { System, goes_outside }
import ./layers { Layer, is_masonry }
import ./space { Space }
import ./wall { Wall }

pub spec fn suits(system: System, wall: Wall, space: Space) -> Bool {
  opaque

  kept = wall.kept()
  may_go_there = if goes_outside(system) {
    space.may_change_outside and not has_outer_gap(kept)
  } else {
    not is_cob_stripped_bare(wall) and every at in 0..kept.size {
      not is_inner_gap(kept, at) and not is_inner_perishable(kept, at)
    }
  }

  may_go_there and not (seals(system) and has_cob(kept))
}

pub spec fn seals(system: System) -> Bool { system is :mineral_wool | :foam | :outer_polystyrene }

pub spec fn has_cob(layers: [Layer]) -> Bool {
  any layer in layers { layer.material == :cob }
}

pub spec fn is_cob_stripped_bare(wall: Wall) -> Bool {
  wall.stripped(:outside).size > 0 and wall.kept().first()?.material == :cob
}

// A gap with masonry on its room side, or in a wall that has none.
pub spec fn has_outer_gap(layers: [Layer]) -> Bool {
  any at, layer in layers {
    layer.material == :air_gap and (has_masonry_inside(layers, at) or not layers.any(is_masonry))
  }
}

// A gap on the room side of all the masonry.
pub spec fn is_inner_gap(layers: [Layer], at: Int) -> Bool {
  layers.get(at)?.material == :air_gap
    and has_masonry_outside(layers, at)
    and not has_masonry_inside(layers, at)
}

// A sealed finish, timber or gypsum on the room side of any of the masonry.
pub spec fn is_inner_perishable(layers: [Layer], at: Int) -> Bool {
  layers.get(at)?.material
      is some(:paint | :vinyl | :tiles | :boards | :gypsum_plaster | :plasterboard)
    and has_masonry_outside(layers, at)
}

spec fn has_masonry_outside(layers: [Layer], at: Int) -> Bool {
  any i, layer in layers { i < at and is_masonry(layer) }
}

spec fn has_masonry_inside(layers: [Layer], at: Int) -> Bool {
  any i, layer in layers { i > at and is_masonry(layer) }
}
