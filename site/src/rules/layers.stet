// Layers, and where each lies in a wall. Every list of them runs from the outside to the room, and
// every thickness is a whole number of millimeters, so that sums are exact.
import json { Json }
import ./materials { Material }

// A wall's two faces. The inside is the room's.
pub type Side = inside | outside

pub const max_thickness = 1500

pub type Thickness = Int where 1 <= it <= max_thickness, "Give a thickness from 1 to 1500 mm."

pub data Layer { material: Material, mm: Thickness }
pub Layer is Json

pub fn total_mm(layers: [Layer]) -> Int { layers.sum(layer => layer.mm) }

// The claims name the materials, so that they don't rest on the table's `kind`.
pub spec fn is_masonry(layer: Layer) -> Bool {
  layer.material is :sandstone | :limestone | :granite | :rubble | :brick | :cob
}

pub fn masonry_mm(layers: [Layer]) -> Int {
  claim result == layers.filter(is_masonry).sum(layer => layer.mm)

  total_mm(layers.filter(layer => layer.material.kind == :masonry))
}

// Returns how many layers there are up to the room side of the innermost masonry.
pub fn masonry_end(layers: [Layer]) -> Size {
  claim result <= layers.size
  claim every i in result..layers.size { not is_masonry(layers[i]) }
  claim if layers.any(is_masonry) {
    result > 0 and is_masonry(layers[result - 1])
  } else {
    result == layers.size
  }

  last = layers.find_last_where(layer => layer.material.kind == :masonry) else return layers.size
  last + 1
}

// A layer in its place, measured from the wall's outer face.
pub data Band { material: Material, from: Int, to: Int }

// Lays the layers side by side, with no gap and no overlap.
pub fn bands(layers: [Layer]) -> List<Band> {
  claim result.size == layers.size
  claim every i, band in result {
    band.material == layers[i].material and band.to - band.from == layers[i].mm
  }

  claim every i in 1..result.size { result[i].from == result[i - 1].to }
  claim if result.size > 0 {
    result[0].from == 0 and result[result.size - 1].to == total_mm(layers)
  }

  var placed = List<Band>(), depth = 0
  for layer in layers {
    placed.push(Band { material: layer.material, from: depth, to: depth + layer.mm })
    depth += layer.mm
  }

  placed
}
