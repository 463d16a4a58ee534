// Which old finishes can come off a wall. They come off from a face inward, so what's stripped is
// just a count for each face, and no layer can be taken from under one that stays.
import json { Json }
import ./layers { Layer, Side, is_masonry, masonry_end }

pub data Stripping { outside: Size = 0, inside: Size = 0 }
pub Stripping is Json

pub fn Stripping.on(self, side: Side) -> Size {
  match side {
    :inside => @inside
    :outside => @outside
  }
}

// Returns the layer that has `depth` others between it and this face.
pub fn at_depth(layers: [Layer], side: Side, depth: Int) -> Layer {
  match side {
    :inside => layers[layers.size - 1 - depth]
    :outside => layers[depth]
  }
}

// Returns how many layers lie between this face and its nearest masonry.
pub fn finish_count(layers: [Layer], side: Side) -> Size {
  claim if layers.any(is_masonry) {
    result < layers.size and is_masonry(at_depth(layers, side, result))
  } else {
    result == 0
  }

  claim every depth in 0..result { not is_masonry(at_depth(layers, side, depth)) }

  match side {
    :inside => layers.size - masonry_end(layers)
    :outside => layers.find_where(layer => layer.material.kind == :masonry) else 0
  }
}

// An air gap goes with the layer that covers it, so stripping never stops just short of one.
pub fn can_strip(layers: [Layer], side: Side, count: Size) -> Bool {
  spec are_all_finishes = layers.any(is_masonry)
    and count < layers.size
    and every depth in 0..count { not is_masonry(at_depth(layers, side, depth)) }
  claim result
    == (count == 0 or (are_all_finishes and at_depth(layers, side, count).material != :air_gap))

  count == 0
    or (count <= finish_count(layers, side) and at_depth(layers, side, count).material != :air_gap)
}
