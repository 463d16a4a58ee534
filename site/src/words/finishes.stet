// What the page says about stripping old finishes.
import ../rules/insulation { Side }
import ../rules/stripping { at_depth }
import ../rules/wall { Wall }
import ./choices { listed }

// Names the layers between these depths from a face, in the order that they'd come off.
pub fn name_finishes(wall: Wall, side: Side, from: Size, to: Size) -> Text {
  layers = List.filled_by(to - from, i => at_depth(wall.layers(), side, from + i))
  listed(layers.map(layer => layer.material.label)).lower_ascii()
}

pub fn describe_stripping(wall: Wall) -> Text? {
  if not wall.has_ticks() { return none }
  faces = Side.all.filter(side => wall.stripping.on(side) > 0).map(side => {
    "the {name_finishes(wall, side, 0, wall.stripping.on(side))} off the {side.name}"
  })

  "First strip {faces.join(", and ")}."
}
