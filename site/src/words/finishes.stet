// What the page says about stripping old finishes.
import ../rules/layers { Side }
import ../rules/stripping { at_depth }
import ../rules/wall { Wall }
import ./phrases { listed }

// Names the layers between these depths from a face, in the order that they'd come off.
fn name_finishes(wall: Wall, side: Side, from: Size, to: Size) -> Text {
  layers = List.filled_by(to - from, i => at_depth(wall.layers(), side, from + i))
  listed(layers.map(layer => layer.material.label)).lower_ascii()
}

pub fn describe_stripping(wall: Wall) -> Text? {
  if not wall.has_ticks() { return none }
  faces = Side.all.filter(side => wall.stripping.on(side) > 0).map(side => {
    "the {name_finishes(wall, side, 0, wall.stripping.on(side))} off the {side.name}"
  })

  "First strip {faces.join(", and ")}."
}

// Says what to strip or to keep, so that just this many layers come off a face.
pub fn name_new_ticks(wall: Wall, side: Side, count: Size) -> Text {
  (ticked, to_strip) = (wall.stripping.on(side), name_finishes(wall, side, 0, count))
  if count >= ticked { return "Strip the {to_strip} off the {side.name}" }
  to_keep = name_finishes(wall, side, count, ticked)
  if count == 0 { return "Keep the {to_keep} on the {side.name}" }
  "Strip only the {to_strip} off the {side.name}, and keep the {to_keep}"
}
