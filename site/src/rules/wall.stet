// The wall as it stands, which the family describes a layer at a time.
import json { Json }
import ./layers { Layer }
import ./materials { Material }

pub const max_layers = 8

// The id lets a layer be found again after the layers have been reordered.
pub data Row { id: u8, layer: Layer }
Row is Json

pub type Wall { pub readonly rows: List<Row> }
  claim 1 <= @rows.size <= max_layers
  // allow(slow-guard): the claim above keeps a wall to eight rows.
  claim every i, a in @rows {
    every j, b in @rows { i == j or a.id != b.id }
  }

pub Wall is Json

pub fn Wall.new(first: Layer) -> Wall { Wall { rows: [Row { id: 0, layer: first }] } }

pub fn Wall.layers(self) -> List<Layer> {
  claim result.size == @rows.size and every i, row in @rows { result[i] == row.layer }

  @rows.map(row => row.layer)
}

pub fn Wall.is_full(self) -> Bool { @rows.size == max_layers }

// Adds a layer at this position, or else on the room side. A full wall is left as it is.
pub fn Wall.insert(edit self, position: Size, layer: Layer) {
  spec before = old @layers()
  spec at = min(position, before.size)
  claim @layers()
    == if before.size == max_layers { before } else { before[..at] + [layer] + before[at..] }

  if @is_full() { return }
  for id in 0..max_layers {
    if @rows.any(row => row.id == id) { continue }
    @rows.insert(min(position, @rows.size), Row { id: u8(id), layer })
    return
  }

  // This is never reached, as seven rows can't have all eight ids.
  proof pigeonhole(range_list(0, max_layers), id => id, @rows.map(row => Int(row.id)))
}

// The only layer that's left can't be removed.
pub fn Wall.remove(edit self, id: u8) {
  spec before = old @rows
  claim if before.size == 1 or (every row in before { row.id != id }) {
    @rows == before
  } else {
    any at, row in before { row.id == id and @rows == before[..at] + before[at + 1..] }
  }

  if @rows.size == 1 { return }
  position = @rows.find_where(row => row.id == id) else return
  _ = @rows.remove(position)
}

pub fn Wall.keep_outermost(edit self, count: Size) {
  require 1 <= count <= @rows.size

  claim @rows == (old @rows)[..count]

  @rows.truncate(count)
}

pub fn Wall.set(edit self, id: u8, layer: Layer) {
  claim @rows == (old @rows).map(row => if row.id == id { Row { id, layer } } else { row })

  position = @rows.find_where(row => row.id == id) else return
  @rows[position].layer = layer
}

pub fn Wall.move(edit self, id: u8, to: Size) {
  claim is_permutation(@rows, old @rows)
  claim every i, row in @rows {
    if row.id == id { i == min(to, @rows.size - 1) }
  }

  claim @rows.filter(row => row.id != id) == (old @rows).filter(row => row.id != id)

  from = @rows.find_where(row => row.id == id) else return
  row = @rows.remove(from)
  spec others = @rows
  prove (old @rows).filter(it => it.id != id) == others.filter(it => it.id != id)
  @rows.insert(min(to, @rows.size), row)
}

// Common walls to start from.
pub table Preset | label: Str {
  rubble_stone   | "Rubble stone"
  granite        | "Cemented granite"
  brick          | "Solid brick"
  cob            | "Rendered cob"
}

table preset_layers(preset: Preset) -> List<(Material, layers.Thickness)> {
  :rubble_stone => [(:sandstone, 200), (:rubble, 120), (:sandstone, 180), (:lime_plaster, 20)]
  :granite      => [(:cement_render, 20), (:granite, 550), (:gypsum_plaster, 15)]
  :brick        => [(:brick, 330), (:lime_plaster, 15)]
  :cob          => [(:lime_render, 25), (:cob, 550), (:lime_plaster, 20)]
}

pub fn Preset.wall(self) -> Wall {
  parts = preset_layers(self).map(((material, mm)) => Layer { material, mm })
  var wall = Wall(parts[0])
  for layer in parts[1..] { wall.insert(max_layers, layer) }
  wall
}
