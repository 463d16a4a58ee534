// Why a system doesn't suit a wall, at any thickness.
import ./insulation { Choice, System, goes_outside }
import ./layers { Layer, is_masonry, masonry_end }
import ./materials { Material }
import ./space { Space }
import ./suitability {
  has_cob, has_outer_gap, is_cob_stripped_bare, is_inner_gap, is_inner_perishable, seals, suits,
}
import ./wall { Wall }

pub type Objection = keeps_outside | seals_cob | bares_cob | over_gap | covers(Material)

pub fn objection_to(system: System, wall: Wall, space: Space) -> Objection? {
  claim (result is none) == suits(system, wall, space)
  claim if result == :keeps_outside { goes_outside(system) and not space.may_change_outside }
  claim if result == :seals_cob { seals(system) and has_cob(wall.kept()) }
  claim if result == :bares_cob { not goes_outside(system) and is_cob_stripped_bare(wall) }
  claim if result == :over_gap { goes_outside(system) and has_outer_gap(wall.kept()) }
  claim if result is some(:covers(material)) {
    not goes_outside(system)
      and (any at, layer in wall.kept() {
        layer.material == material
          and (is_inner_gap(wall.kept(), at) or is_inner_perishable(wall.kept(), at))
      })
  }

  kept = wall.kept()
  if system.side == :outside and not space.may_change_outside { return :keeps_outside }
  if not system.is_breathable and kept.any(layer => layer.material == :cob) { return :seals_cob }
  match system.side {
    :outside => objection_to_jacket(kept)
    :inside => if wall.is_cob_bared() { :bares_cob } else { objection_to_lining(kept) }
  }
}

// Outdoor air gets into a cavity, or a gap behind cladding, and would pass behind the jacket.
fn objection_to_jacket(layers: [Layer]) -> Objection? {
  has_gap = layers[..masonry_end(layers)].any(layer => layer.material.kind == :hollow)
  if has_gap { :over_gap } else { none }
}

// Room air would get into a gap behind the lining, a sealed finish there would go moldy, timber
// would rot, and gypsum would lie wet all winter. A leaf of masonry in front only makes the gap
// harmless, as a cavity.
fn objection_to_lining(layers: [Layer]) -> Objection? {
  outermost = try layers.find_where(layer => layer.material.kind == :masonry)
  for at in outermost..layers.size {
    material = layers[at].material
    is_open_gap = material.kind == :hollow and at >= masonry_end(layers)
    is_perishable =
      material.kind == :sealed or material is :boards | :gypsum_plaster | :plasterboard
    if is_open_gap or is_perishable { return :covers(material) }
  }

  none
}

// The harm, whatever a system is called: cob that's shut in by a layer that vapor can't cross.
pub proof fn cob_stays_open(choice: Choice, wall: Wall, space: Space) {
  require has_cob(wall.layers()), objection_to(choice.system, wall, space) is none

  claim every layer in choice.added() { layer.material.vapor_factor <= 25.0 }
}

// The harm, whichever side is insulated: cob that's out of the rain today ends up in it.
pub proof fn cob_stays_covered(choice: Choice, wall: Wall, space: Space) {
  require wall.layers()[0].material != :cob, objection_to(choice.system, wall, space) is none

  claim choice.finished(wall)[0].material != :cob
}

// The harm, whatever is barred by name: an old finish that rots or molds behind a lining, even with
// masonry in front of it. Only lime and cement may be left there, so a finish that's added later
// has to be put on one list or the other.
pub proof fn nothing_perishable_is_buried(choice: Choice, wall: Wall, space: Space) {
  require wall.kept().any(is_masonry), objection_to(choice.system, wall, space) is none
  require not goes_outside(choice.system)

  claim every at, layer in wall.kept() {
    is_cavity = layer.material == :air_gap and at < masonry_end(wall.kept())
    is_durable = is_masonry(layer)
      or layer.material.kind == :added
      or layer.material is :lime_render | :cement_render | :lime_plaster
    if wall.kept()[..at].any(is_masonry) { is_cavity or is_durable }
  }
}

// The harm, whichever side it's on: a gap between the insulation and the innermost masonry, in
// which air could get round it.
pub proof fn no_draft_gets_behind(choice: Choice, wall: Wall, space: Space) {
  require wall.kept().any(is_masonry), objection_to(choice.system, wall, space) is none

  spec innermost = masonry_end(wall.kept()) - 1
  claim every at, layer in wall.kept() {
    is_between = if goes_outside(choice.system) { at < innermost } else { at > innermost }
    if is_between { layer.material != :air_gap }
  }
}
