// The ways to insulate, the layers that each adds, and the space that it takes.
import json { Json }
import ./layers { Layer, Side, Thickness, total_mm }
import ./materials { Material }
import ./space { Space }
import ./wall { Wall }

// `most_grams` is how much water a square meter may hold at its wettest. What can't soak into the
// insulation runs down behind it, so that gets the lower limit.
pub table System | label: Str | side: Side | core: Material | is_breathable: Bool
    | most_grams: Int {
  wood_fiber        | "Wood fiber board"          | :inside  | :wood_fiber       | true  | 1000
  cork              | "Cork board"                | :inside  | :cork             | true  | 500
  hemp_lime         | "Hemp-lime plaster"         | :inside  | :hemp_lime        | true  | 1000
  calcium_silicate  | "Calcium silicate board"    | :inside  | :calcium_silicate | true  | 1000
  mineral_wool      | "Mineral wool and membrane" | :inside  | :mineral_wool     | false | 500
  foam              | "Foil-faced foam board"     | :inside  | :foam             | false | 500
  outer_wood_fiber  | "Rendered wood fiber"       | :outside | :wood_fiber       | true  | 1000
  outer_polystyrene | "Rendered polystyrene"      | :outside | :polystyrene      | false | 500
}

// The thicknesses that each is sold or laid in, thinnest first.
pub table sizes(system: System) -> List<Thickness> {
  :wood_fiber or :cork                    => [20, 40, 60, 80, 100]
  :hemp_lime                              => [30, 50, 70, 90]
  :calcium_silicate                       => [30, 50, 80, 100]
  :mineral_wool                           => [50, 75, 100]
  :foam                                   => [25, 40, 50, 70]
  :outer_wood_fiber or :outer_polystyrene => [60, 80, 100, 120]
}

// The claims name the systems, so that they don't rest on the table's `side`.
pub spec fn goes_outside(system: System) -> Bool {
  system is :outer_wood_fiber | :outer_polystyrene
}

// `mm` is the thickness of the insulation alone.
pub data Choice { system: System, mm: Thickness }
pub Choice is Json

fn layer(material: Material, mm: Thickness) -> Layer { Layer { material, mm } }

// Returns the insulation with all its coats and boards.
pub fn Choice.added(self) -> List<Layer> {
  claim result.filter(it => it.material == @system.core)
    == [Layer { material: @system.core, mm: @mm }]

  core = layer(@system.core, @mm)
  match @system {
    :wood_fiber | :cork => [layer(:lime_coat, 10), core, layer(:lime_plaster, 10)]
    :hemp_lime => [core, layer(:lime_plaster, 5)]
    :calcium_silicate => [layer(:adhesive, 5), core, layer(:lime_plaster, 5)]
    :mineral_wool => [core, layer(:membrane, 1), layer(:plasterboard, 13)]
    :foam => [layer(:adhesive, 5), core, layer(:foil, 1), layer(:plasterboard, 13)]
    :outer_wood_fiber => [layer(:lime_render, 15), core, layer(:lime_coat, 10)]
    :outer_polystyrene => [layer(:acrylic_render, 8), core, layer(:adhesive, 10)]
  }
}

pub fn Choice.added_mm(self) -> Int { total_mm(@added()) }

// Returns how far today's face moves out, on this choice's side. Below 0, space is given back.
pub fn Choice.space_mm(self, wall: Wall) -> Int {
  @added_mm() - total_mm(wall.stripped(@system.side))
}

// Returns these layers, with the new ones on their side.
pub fn Choice.on(self, layers: [Layer]) -> List<Layer> {
  claim total_mm(result) == total_mm(layers) + @added_mm()
  claim result == if goes_outside(@system) { @added() + layers } else { layers + @added() }

  match @system.side {
    :inside => layers + @added()
    :outside => @added() + layers
  }
}

// Returns the whole wall, once it's been stripped and insulated.
pub fn Choice.finished(self, wall: Wall) -> List<Layer> {
  claim result
    == if goes_outside(@system) { @added() + wall.kept() } else { wall.kept() + @added() }
  claim total_mm(result) == total_mm(wall.layers()) - wall.stripped_mm() + @added_mm()

  @on(wall.kept())
}

pub fn Choice.fits(self, wall: Wall, space: Space) -> Bool {
  // Stripping can make room for a jacket, even where the outside may not be covered.
  if @system.side == :outside and not space.may_change_outside { return false }
  space.on(@system.side) is some(spare) and @space_mm(wall) <= spare
}

// Returns the space that can be spared on its side, for a choice that has been compared.
pub fn Choice.spare_mm(self, space: Space) -> Int {
  space.on(@system.side) else panic("nothing is compared until the space is given")
}
