// The ways to insulate, the layers that each adds, and which walls and spaces they suit.
import json { Json }
import ./layers { Layer, Side, Thickness, is_masonry, masonry_end, total_mm }
import ./materials { Material }
import ./space { Space }
import ./wall { Wall }

// `most_grams` is how much water a square meter may hold at its wettest. What can't soak into the
// insulation runs down behind it, so that gets the lower limit.
pub table System | label: Str | side: Side | core: Material | is_breathable: Bool
    | most_grams: Int {
  wood_fiber        | "Wood fiber board"          | :inside  | :wood_fiber       | true  | 1000
  cork              | "Cork board"                | :inside  | :cork             | true  | 500
  hemp_lime         | "Hemp-lime plaster"         | :inside  | :hemp_lime        | true  | 1000
  calcium_silicate  | "Calcium silicate board"    | :inside  | :calcium_silicate | true  | 1000
  mineral_wool      | "Mineral wool and membrane" | :inside  | :mineral_wool     | false | 500
  foam              | "Foil-faced foam board"     | :inside  | :foam             | false | 500
  outer_wood_fiber  | "Rendered wood fiber"       | :outside | :wood_fiber       | true  | 1000
  outer_polystyrene | "Rendered polystyrene"      | :outside | :polystyrene      | false | 500
}

// The thicknesses that each is sold or laid in, thinnest first.
pub table sizes(system: System) -> List<Thickness> {
  :wood_fiber or :cork                    => [20, 40, 60, 80, 100]
  :hemp_lime                              => [30, 50, 70, 90]
  :calcium_silicate                       => [30, 50, 80, 100]
  :mineral_wool                           => [50, 75, 100]
  :foam                                   => [25, 40, 50, 70]
  :outer_wood_fiber or :outer_polystyrene => [60, 80, 100, 120]
}

// `mm` is the thickness of the insulation alone.
pub data Choice { system: System, mm: Thickness }
pub Choice is Json

fn layer(material: Material, mm: Thickness) -> Layer { Layer { material, mm } }

// Returns the insulation with all its coats and boards.
pub fn Choice.added(self) -> List<Layer> {
  claim result.filter(it => it.material == @system.core)
    == [Layer { material: @system.core, mm: @mm }]

  core = layer(@system.core, @mm)
  match @system {
    :wood_fiber | :cork => [layer(:lime_coat, 10), core, layer(:lime_plaster, 10)]
    :hemp_lime => [core, layer(:lime_plaster, 5)]
    :calcium_silicate => [layer(:adhesive, 5), core, layer(:lime_plaster, 5)]
    :mineral_wool => [core, layer(:membrane, 1), layer(:plasterboard, 13)]
    :foam => [layer(:adhesive, 5), core, layer(:foil, 1), layer(:plasterboard, 13)]
    :outer_wood_fiber => [layer(:lime_render, 15), core, layer(:lime_coat, 10)]
    :outer_polystyrene => [layer(:acrylic_render, 8), core, layer(:adhesive, 10)]
  }
}

pub fn Choice.added_mm(self) -> Int { total_mm(@added()) }

// Returns how far today's face moves out, on this choice's side. Below 0, space is given back.
pub fn Choice.space_mm(self, wall: Wall) -> Int {
  @added_mm() - total_mm(wall.stripped(@system.side))
}

// Returns these layers, with the new ones on their side.
pub fn Choice.on(self, wall: [Layer]) -> List<Layer> {
  claim total_mm(result) == total_mm(wall) + @added_mm()
  claim result == if goes_outside(@system) { @added() + wall } else { wall + @added() }

  match @system.side {
    :inside => wall + @added()
    :outside => @added() + wall
  }
}

// Returns the whole wall, once it's been stripped and insulated.
pub fn Choice.finished(self, wall: Wall) -> List<Layer> {
  claim result
    == if goes_outside(@system) { @added() + wall.kept() } else { wall.kept() + @added() }
  claim total_mm(result) == total_mm(wall.layers()) - wall.stripped_mm() + @added_mm()

  @on(wall.kept())
}

pub fn Choice.fits(self, wall: Wall, space: Space) -> Bool {
  // Stripping can make room for a jacket, even where the outside may not be covered.
  if @system.side == :outside and not space.may_change_outside { return false }
  space.on(@system.side) is some(spare) and @space_mm(wall) <= spare
}

// Why a system doesn't suit a wall, at any thickness.
pub type Objection = keeps_outside | seals_earth | bares_earth | over_gap | covers(Material)

pub fn System.objection(self, wall: Wall, space: Space) -> Objection? {
  claim (result is none) == suits(self, wall, space)
  claim if result == :keeps_outside { goes_outside(self) and not space.may_change_outside }
  claim if result == :seals_earth { seals(self) and has_earth(wall.kept()) }
  claim if result == :bares_earth { not goes_outside(self) and is_earth_bared(wall) }
  claim if result == :over_gap { goes_outside(self) and has_outer_gap(wall.kept()) }
  claim if result is some(:covers(material)) {
    not goes_outside(self)
      and (any i, layer in wall.kept() {
        layer.material == material and is_bad_backing(wall.kept(), i)
      })
  }

  kept = wall.kept()
  if @side == :outside and not space.may_change_outside { return :keeps_outside }
  if not @is_breathable and kept.any(layer => layer.material == :cob) { return :seals_earth }
  if @side == :outside {
    // Outdoor air gets into a cavity, or a gap behind cladding, and would pass behind the jacket.
    has_gap = kept[..masonry_end(kept)].any(layer => layer.material.kind == :hollow)
    return if has_gap { :over_gap } else { none }
  }

  if wall.is_cob_bared() { return :bares_earth }

  // Room air would get into a gap behind the lining, a sealed finish there would go moldy, timber
  // would rot, and gypsum would lie wet all winter. A leaf of masonry in front only makes the gap
  // harmless, as a cavity.
  outermost = try kept.find_where(layer => layer.material.kind == :masonry)
  for at in outermost..kept.size {
    material = kept[at].material
    is_open_gap = material.kind == :hollow and at >= masonry_end(kept)
    is_perishable =
      material.kind == :sealed or material is :boards | :gypsum_plaster | :plasterboard
    if is_open_gap or is_perishable { return :covers(material) }
  }

  none
}

// The rules in the family's terms. They name the systems and the materials, so that a slip in a
// table can't change a rule along with the code.
pub spec fn goes_outside(system: System) -> Bool {
  system is :outer_wood_fiber | :outer_polystyrene
}

pub spec fn seals(system: System) -> Bool { system is :mineral_wool | :foam | :outer_polystyrene }

spec fn has_earth(wall: [Layer]) -> Bool {
  any layer in wall { layer.material == :cob }
}

spec fn is_earth_bared(wall: Wall) -> Bool {
  wall.stripped(:outside).size > 0 and wall.kept().first()?.material == :cob
}

// A gap that isn't on the room side of all the masonry.
spec fn has_outer_gap(wall: [Layer]) -> Bool {
  any at, layer in wall { layer.material == :air_gap and not is_bad_backing(wall, at) }
}

// A gap on the room side of all the masonry, or a sealed finish, timber or gypsum on the room side
// of any of it.
spec fn is_bad_backing(wall: [Layer], at: Int) -> Bool {
  0 <= at < wall.size
    and (any i in 0..at { is_masonry(wall[i]) })
    and if wall[at].material == :air_gap {
      every i in at..wall.size { not is_masonry(wall[i]) }
    } else {
      wall[at].material is :paint | :vinyl | :tiles | :boards | :gypsum_plaster | :plasterboard
    }
}

pub spec fn suits(system: System, wall: Wall, space: Space) -> Bool {
  opaque

  may_go_there = if goes_outside(system) {
    space.may_change_outside and not has_outer_gap(wall.kept())
  } else {
    not is_earth_bared(wall)
      and every at in 0..wall.kept().size { not is_bad_backing(wall.kept(), at) }
  }

  may_go_there and not (seals(system) and has_earth(wall.kept()))
}

// The harm, whatever a system is called: earth that's shut in by a layer that vapor can't cross.
pub proof fn earth_stays_open(choice: Choice, wall: Wall, space: Space) {
  require has_earth(wall.layers()), choice.system.objection(wall, space) is none

  claim every layer in choice.added() { layer.material.vapor_factor <= 25.0 }
}

// The harm, whichever side is insulated: earth that's out of the rain today ends up in it.
pub proof fn earth_stays_covered(choice: Choice, wall: Wall, space: Space) {
  require wall.layers()[0].material != :cob, choice.system.objection(wall, space) is none

  claim choice.finished(wall)[0].material != :cob
}

// The harm, whatever is barred by name: an old finish that rots or molds behind a lining, even with
// masonry in front of it. Only lime and cement may be left there, so a finish that's added later
// has to be put on one list or the other.
pub proof fn nothing_perishable_is_buried(choice: Choice, wall: Wall, space: Space) {
  require wall.kept().any(is_masonry), choice.system.objection(wall, space) is none
  require not goes_outside(choice.system)

  claim every at, layer in wall.kept() {
    is_cavity = layer.material == :air_gap and at < masonry_end(wall.kept())
    is_durable = is_masonry(layer)
      or layer.material.kind == :added
      or layer.material is :lime_render | :cement_render | :lime_plaster
    if wall.kept()[..at].any(is_masonry) { is_cavity or is_durable }
  }
}

// The harm, whichever side it's on: a gap between the insulation and the innermost masonry, in
// which air could get round it.
pub proof fn no_draft_gets_behind(choice: Choice, wall: Wall, space: Space) {
  require wall.kept().any(is_masonry), choice.system.objection(wall, space) is none

  spec innermost = masonry_end(wall.kept()) - 1
  claim every at, layer in wall.kept() {
    is_between = if goes_outside(choice.system) { at < innermost } else { at > innermost }
    if is_between { layer.material != :air_gap }
  }
}
