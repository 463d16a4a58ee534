// The ways to insulate, the layers that each adds, and which walls and spaces they suit.
import json { Json }
import ./layers { Layer, Thickness, masonry_end, total_mm }
import ./materials { Material }

pub type Side = inside | outside

// `most_grams` is how much water a square meter may hold at its wettest. What can't soak into the
// insulation runs down behind it, so that gets the lower limit.
pub table System | label: Str | side: Side | core: Material | is_breathable: Bool
    | most_grams: Int {
  wood_fiber        | "Wood fiber board"          | :inside  | :wood_fiber       | true  | 1000
  cork              | "Cork board"                | :inside  | :cork             | true  | 500
  hemp_lime         | "Hemp-lime plaster"         | :inside  | :hemp_lime        | true  | 1000
  calcium_silicate  | "Calcium silicate board"    | :inside  | :calcium_silicate | true  | 1000
  mineral_wool      | "Mineral wool and membrane" | :inside  | :mineral_wool     | false | 500
  foam              | "Foil-faced foam board"     | :inside  | :foam             | false | 500
  outer_wood_fiber  | "Rendered wood fiber"       | :outside | :wood_fiber       | true  | 1000
  outer_polystyrene | "Rendered polystyrene"      | :outside | :polystyrene      | false | 500
}

// The thicknesses that each is sold or laid in, thinnest first.
pub table sizes(system: System) -> List<Thickness> {
  :wood_fiber or :cork                    => [20, 40, 60, 80, 100]
  :hemp_lime                              => [30, 50, 70, 90]
  :calcium_silicate                       => [30, 50, 80, 100]
  :mineral_wool                           => [50, 75, 100]
  :foam                                   => [25, 40, 50, 70]
  :outer_wood_fiber or :outer_polystyrene => [60, 80, 100, 120]
}

// `mm` is the thickness of the insulation alone.
pub data Choice { system: System, mm: Thickness }

fn layer(material: Material, mm: Thickness) -> Layer { Layer { material, mm } }

// Returns the insulation with all its coats and boards.
pub fn Choice.added(self) -> List<Layer> {
  core = layer(@system.core, @mm)
  match @system {
    :wood_fiber | :cork => [layer(:lime_coat, 10), core, layer(:lime_plaster, 10)]
    :hemp_lime => [core, layer(:lime_plaster, 5)]
    :calcium_silicate => [layer(:adhesive, 5), core, layer(:lime_plaster, 5)]
    :mineral_wool => [core, layer(:membrane, 1), layer(:plasterboard, 13)]
    :foam => [layer(:adhesive, 5), core, layer(:foil, 1), layer(:plasterboard, 13)]
    :outer_wood_fiber => [layer(:lime_render, 15), core, layer(:lime_coat, 10)]
    :outer_polystyrene => [layer(:acrylic_render, 8), core, layer(:adhesive, 10)]
  }
}

pub fn Choice.space_mm(self) -> Int { total_mm(@added()) }

// Returns the whole wall, once it's insulated.
pub fn Choice.on(self, wall: [Layer]) -> List<Layer> {
  claim total_mm(result) == total_mm(wall) + @space_mm()
  claim if @system.side == :inside { result[..wall.size] == wall }
  claim if @system.side == :outside { result[result.size - wall.size..] == wall }

  match @system.side {
    :inside => wall + @added()
    :outside => @added() + wall
  }
}

pub const max_spare_mm = 200

pub type Spare = Int
  where 0 <= it <= max_spare_mm, "Give a space from 0 to 200 mm. No choice needs more."

pub data Space { inside_mm: Spare = 100, outside_mm: Spare = 120, may_change_outside: Bool = false }
pub Space is Json

pub fn Space.on(self, side: Side) -> Spare {
  match side {
    :inside => @inside_mm
    :outside => if @may_change_outside { @outside_mm } else { 0 }
  }
}

pub fn Choice.fits(self, space: Space) -> Bool { @space_mm() <= space.on(@system.side) }

// Why a system doesn't suit a wall, at any thickness.
pub type Objection = keeps_outside | seals_earth | covers(Material)

pub fn System.objection(self, wall: [Layer], space: Space) -> Objection? {
  if @side == :outside and not space.may_change_outside { return :keeps_outside }
  if not @is_breathable and wall.any(layer => layer.material == :cob) { return :seals_earth }
  if @side == :outside { return none }

  // Room air would get into a gap behind the lining, and a sealed finish there would go moldy.
  hidden = try wall[masonry_end(wall)..].first_where(it => it.material.kind is :hollow | :sealed)
  :covers(hidden.material)
}
