// Surveys for the tests. A generated Survey would seldom get as far as a comparison.
import random
import ./conditions { Airing, Climate, Exposure, Heating, Room, Setting }
import ./damp { Signs }
import ./layers { Layer, Side, Thickness, max_thickness }
import ./materials { Material }
import ./space { Space, Spare }
import ./stripping { Stripping }
import ./survey { Survey }
import ./wall { Preset, Wall, max_layers }

// No fault outside, tide line or stain.
pub const sound_signs = Signs { has_tide_line: :no, has_outside_fault: :no, stain: :clean }

// No stain, each kind of condensation, and an old stain.
const cleared: List<Signs> = [
  sound_signs,
  Signs { ..sound_signs, stain: :mold, timing: :cold_weather, place: :cold_spots },
  Signs { ..sound_signs, stain: :patch, timing: :always_damp, has_wet_pipe: :no, foil: :room_side },
  Signs { ..sound_signs, stain: :patch, timing: :unchanging, foil: :dry },
]

// The wall and the room that a family starts with, once they've ruled out damp.
pub fn living_room(inside_mm: Spare) -> Survey {
  Survey { ..Survey.blank(), signs: sound_signs, space: Space { inside_mm } }
}

// A wall of these layers, with this many of them ticked on each face.
pub fn wall_of(layers: [Layer], outside: Size = 0, inside: Size = 0) -> Wall {
  var wall = Wall(layers[0])
  for layer in layers[1..] { wall.insert(max_layers, layer) }
  wall.strip(:outside, outside)
  wall.strip(:inside, inside)
  expect wall.layers() == layers and wall.stripping == Stripping { outside, inside }
  wall
}

pub fn layers_of(parts: [(Material, Thickness)]) -> List<Layer> {
  parts.map(((material, mm)) => Layer { material, mm })
}

// Rubble stone and its lime plaster, with more finishes on the room side.
pub fn lined_rubble(parts: [(Material, Thickness)], ticked: Size = 0) -> Wall {
  wall_of(Preset.rubble_stone.wall().layers() + layers_of(parts), inside: ticked)
}

// Cemented granite with its gypsum ticked, so that it may be lined.
pub fn stripped_granite() -> Wall { wall_of(Preset.granite.wall().layers(), inside: 1) }

fn one_of<T: Copy>(edit rng: random.Rng, options: [T]) -> T { options[rng.below(options.size)] }

// Most layers are near their usual thickness, but one in ten can have any.
fn drawn_layer(edit rng: random.Rng) -> Layer {
  material = one_of(edit rng, Material.all.filter(it => it.kind != :added))
  most = if rng.below(10) == 0 { max_thickness } else { 2 * material.usual_mm }
  Layer { material, mm: 1 + rng.below(most) }
}

// A solid wall of any layers, in any room and weather, with no sign of a leak.
pub fn drawn_survey(seed: u32) -> Survey {
  var rng = random.new(seed)
  masonry = one_of(edit rng, Material.all.filter(it => it.kind == :masonry))
  var wall = Wall(Layer { material: masonry, mm: 100 + rng.below(600) })
  for _ in 0..rng.below(1 + rng.below(max_layers)) {
    wall.insert(rng.below(wall.rows.size + 1), drawn_layer(edit rng))
  }

  setting = Setting {
    climate: one_of(edit rng, Climate.all),
    exposure: one_of(edit rng, Exposure.all),
    room: one_of(edit rng, Room.all),
    heating: one_of(edit rng, Heating.all),
    airing: one_of(edit rng, Airing.all),
  }

  space = Space {
    inside_mm: rng.below(151),
    outside_mm: rng.below(161),
    may_change_outside: rng.below(3) == 0,
  }

  Survey { wall, setting, signs: one_of(edit rng, cleared), space }
}

// The same with more finishes on its faces, some of which are ticked.
pub fn stripped_survey(seed: u32) -> Survey {
  var survey = drawn_survey(seed), rng = random.new(u64(seed) + 1)
  for _ in 0..6 {
    layer = drawn_layer(edit rng)
    position = one_of(edit rng, [0, max_layers])
    if layer.material.kind != :masonry { survey.wall.insert(position, layer) }
  }

  for side in Side.all {
    survey.wall.strip(side, one_of(edit rng, survey.wall.ways_to_strip(side)))
  }

  survey
}

// The same with a few more finishes, most of which hold moisture in, and only the outer ones
// ticked.
pub fn coated_survey(seed: u32) -> Survey {
  var survey = drawn_survey(seed), rng = random.new(u64(seed) + 2)
  coats: List<Material> = [
    :cement_render, :cement_render, :paint, :tiles, :vinyl, :air_gap, :boards,
  ]
  for _ in 0..=rng.below(4) {
    material = one_of(edit rng, coats)
    position = one_of(edit rng, [0, 0, max_layers])
    survey.wall.insert(position, Layer { material, mm: material.usual_mm })
  }

  for side in Side.all { survey.wall.strip(side, rng.below(2)) }
  survey
}

pub fn sample_survey(seed: u32, has_ticks: Bool = false) -> Survey {
  if has_ticks { stripped_survey(seed) } else { drawn_survey(seed) }
}
