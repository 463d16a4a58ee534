// Sample materials. Their figures are typical of published tables, and aren't any product's.
import json { Json }

// A finish that's `sealed` all but stops vapor. `added` materials only come with new insulation.
pub type Kind = masonry | finish | sealed | hollow | added

// - `conductivity` is in W/m·K.
// - `vapor_factor` is how many times more the material resists vapor than still air does. A stone's
//   figure includes its lime mortar, and a membrane's allows for its joints.
// - `soak` is the share of driving rain that it takes in, when it's the outermost layer.
// - `usual_mm` is the thickness that a new layer of it starts with.
pub table Material | label: Str | kind: Kind | conductivity: F64 | vapor_factor: F64 | soak: F64
    | usual_mm: Int {
  sandstone        | "Sandstone"         | :masonry | 1.5   | 18.0    | 1.0 | 450
  limestone        | "Limestone"         | :masonry | 1.3   | 22.0    | 0.9 | 450
  granite          | "Granite"           | :masonry | 2.3   | 45.0    | 0.6 | 500
  rubble           | "Rubble core"       | :masonry | 1.0   | 8.0     | 1.0 | 150
  brick            | "Old brick"         | :masonry | 0.8   | 10.0    | 1.0 | 330
  cob              | "Cob (earth)"       | :masonry | 0.7   | 8.0     | 1.0 | 550
  lime_render      | "Lime render"       | :finish  | 0.8   | 10.0    | 0.3 | 20
  cement_render    | "Cement render"     | :finish  | 1.0   | 60.0    | 0.4 | 20
  lime_plaster     | "Lime plaster"      | :finish  | 0.7   | 10.0    | 0.5 | 20
  gypsum_plaster   | "Gypsum plaster"    | :finish  | 0.5   | 10.0    | 1.0 | 15
  plasterboard     | "Plasterboard"      | :finish  | 0.25  | 10.0    | 1.0 | 13
  boards           | "Timber boards"     | :finish  | 0.13  | 40.0    | 0.1 | 18
  air_gap          | "Air gap"           | :hollow  | 0.045 | 1.0     | 1.0 | 25
  paint            | "Plastic paint"     | :sealed  | 0.2   | 1500.0  | 0.3 | 1
  vinyl            | "Vinyl wallpaper"   | :sealed  | 0.2   | 2000.0  | 0.3 | 1
  tiles            | "Glazed tiles"      | :sealed  | 1.3   | 300.0   | 0.1 | 10
  lime_coat        | "Lime bonding coat" | :added   | 0.7   | 15.0    | 0.5 | 10
  adhesive         | "Adhesive"          | :added   | 0.8   | 25.0    | 0.5 | 5
  wood_fiber       | "Wood fiber"        | :added   | 0.042 | 5.0     | 1.0 | 60
  cork             | "Cork"              | :added   | 0.042 | 20.0    | 0.3 | 60
  hemp_lime        | "Hemp-lime"         | :added   | 0.09  | 6.0     | 1.0 | 50
  calcium_silicate | "Calcium silicate"  | :added   | 0.062 | 4.0     | 1.0 | 50
  mineral_wool     | "Mineral wool"      | :added   | 0.04  | 1.0     | 1.0 | 75
  foam             | "Rigid foam"        | :added   | 0.023 | 60.0    | 0.1 | 50
  polystyrene      | "Polystyrene"       | :added   | 0.036 | 50.0    | 0.1 | 100
  membrane         | "Vapor membrane"    | :added   | 0.2   | 8000.0  | 0.1 | 1
  foil             | "Foil facing"       | :added   | 0.2   | 30000.0 | 0.1 | 1
  acrylic_render   | "Acrylic render"    | :added   | 0.7   | 150.0   | 0.1 | 8
}

pub Material is Json

// Whether an old finish of this would keep a wall from drying.
pub fn Material.holds_moisture_in(self) -> Bool { @kind == :sealed or self == :cement_render }

// Air circulates in a gap, so widening one soon stops adding to its resistance to heat.
const most_gap_resistance = 0.18

// Returns the resistance to heat of this many millimeters, in m²K/W.
pub fn Material.heat_resistance(self, mm: Int) -> F64 {
  resistance = F64(mm) / 1000.0 / @conductivity
  if @kind == :hollow { min(resistance, most_gap_resistance) } else { resistance }
}

// Returns the meters of still air that would resist vapor as much as this many millimeters do.
pub fn Material.vapor_resistance(self, mm: Int) -> F64 { F64(mm) / 1000.0 * @vapor_factor }

expect Material.all.filter(it => it.holds_moisture_in()) == [:cement_render, :paint, :vinyl, :tiles]
expect Material.sandstone.heat_resistance(450).is_near(0.3, 1e-9)
expect Material.air_gap.heat_resistance(200) == 0.18
expect Material.sandstone.vapor_resistance(500).is_near(9.0, 1e-9)
