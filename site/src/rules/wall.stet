// The wall as it stands, which the family describes a layer at a time, and what will come off it.
import json { Json }
import ./layers { Layer, Side, is_masonry, total_mm }
import ./materials { Material }
import ./stripping { Stripping, at_depth, can_strip }

pub const max_layers = 8

// The id lets a layer be found again after the layers have been reordered.
pub data Row { id: u8, layer: Layer }
Row is Json

pub type Wall { pub readonly rows: List<Row>, pub readonly stripping: Stripping = Stripping {} }
  claim 1 <= @rows.size <= max_layers
  // allow(slow-guard): the claim above keeps a wall to eight rows.
  claim every i, a in @rows {
    every j, b in @rows { i == j or a.id != b.id }
  }
  claim can_strip(@rows.map(row => row.layer), :outside, @stripping.outside)
  claim can_strip(@rows.map(row => row.layer), :inside, @stripping.inside)

pub Wall is Json

pub fn Wall.new(first: Layer) -> Wall { Wall { rows: [Row { id: 0, layer: first }] } }

// Returns today's layers, whatever is to come off.
pub fn Wall.layers(self) -> List<Layer> {
  claim result.size == @rows.size and every i, row in @rows { result[i] == row.layer }

  @rows.map(row => row.layer)
}

pub fn Wall.is_full(self) -> Bool { @rows.size == max_layers }

// Adds a layer at this position, or else on the room side. A full wall is left as it is.
pub fn Wall.insert(edit self, position: Size, layer: Layer) {
  spec before = old @layers()
  spec at = min(position, before.size)
  claim @layers()
    == if before.size == max_layers { before } else { before[..at] + [layer] + before[at..] }
  claim @stripping == if before.size == max_layers { old @stripping } else { Stripping {} }

  if @is_full() { return }
  @stripping = Stripping {}
  for id in 0..max_layers {
    if @rows.any(row => row.id == id) { continue }
    @rows.insert(min(position, @rows.size), Row { id: u8(id), layer })
    return
  }

  // This is never reached, as seven rows can't have all eight ids.
  proof pigeonhole(range_list(0, max_layers), id => id, @rows.map(row => Int(row.id)))
}

// The only layer that's left can't be removed.
pub fn Wall.remove(edit self, id: u8) {
  spec before = old @rows
  claim if before.size == 1 or (every row in before { row.id != id }) {
    @rows == before
  } else {
    any at, row in before { row.id == id and @rows == before[..at] + before[at + 1..] }
  }

  claim @stripping == if @rows.size == before.size { old @stripping } else { Stripping {} }

  if @rows.size == 1 { return }
  position = @rows.find_where(row => row.id == id) else return
  @stripping = Stripping {}
  _ = @rows.remove(position)
}

pub fn Wall.set(edit self, id: u8, layer: Layer) {
  claim @rows == (old @rows).map(row => if row.id == id { Row { id, layer } } else { row })
  spec is_swapped = any row in old @rows { row.id == id and row.layer.material != layer.material }
  claim @stripping == if is_swapped { Stripping {} } else { old @stripping }

  position = @rows.find_where(row => row.id == id) else return
  if layer.material != @rows[position].layer.material { @stripping = Stripping {} }
  @rows[position].layer = layer
}

pub fn Wall.move(edit self, id: u8, to: Size) {
  claim is_permutation(@rows, old @rows)
  claim every i, row in @rows {
    if row.id == id { i == min(to, @rows.size - 1) }
  }

  claim @rows.filter(row => row.id != id) == (old @rows).filter(row => row.id != id)
  claim @stripping == if @rows == old @rows { old @stripping } else { Stripping {} }

  from = @rows.find_where(row => row.id == id) else return
  if from == min(to, @rows.size - 1) { return }
  @stripping = Stripping {}
  row = @rows.remove(from)
  spec others = @rows
  prove (old @rows).filter(it => it.id != id) == others.filter(it => it.id != id)
  @rows.insert(min(to, @rows.size), row)
}

pub fn Wall.has_ticks(self) -> Bool { @stripping != Stripping {} }

// Returns the layers that come off this face, from the outside in.
pub fn Wall.stripped(self, side: Side) -> List<Layer> {
  claim result.size == if side == :outside { @stripping.outside } else { @stripping.inside }

  match side {
    :inside => @layers()[@rows.size - @stripping.inside..]
    :outside => @layers()[..@stripping.outside]
  }
}

pub fn Wall.stripped_mm(self) -> Int {
  total_mm(@stripped(:outside)) + total_mm(@stripped(:inside))
}

// Returns the layers that are left once both faces have been stripped.
pub fn Wall.kept(self) -> List<Layer> {
  claim @stripped(:outside) + result + @stripped(:inside) == @layers()

  @layers()[@stripping.outside..@rows.size - @stripping.inside]
}

// Whether the ticks would leave cob as the outer face. Cob that's bare today doesn't count.
pub fn Wall.is_cob_bared(self) -> Bool { @stripping.outside > 0 and @kept()[0].material == :cob }

// The harm, however the ticks came about: masonry that's taken down, or a gap that's left with
// nothing to cover it.
pub proof fn only_finishes_come_off(wall: Wall, side: Side) {
  claim every layer in wall.stripped(side) { not is_masonry(layer) }
  claim wall.kept().size > 0
  claim if wall.stripped(side).size > 0 {
    wall.kept().any(is_masonry) and at_depth(wall.kept(), side, 0).material != :air_gap
  }
}

// Returns each number of layers that could come off this face, fewest first.
pub fn Wall.ways_to_strip(self, side: Side) -> List<Size> {
  List
    .filled_by(@rows.size, count => Size(count))
    .filter(count => can_strip(@layers(), side, count))
}

// Ticks just this many layers on one face. If they can't come off, the ticks stay as they are.
pub fn Wall.strip(edit self, side: Side, count: Size) {
  claim @rows == old @rows
  claim every face: Side {
    is_set = face == side and can_strip(old @layers(), side, count)
    @stripping.on(face) == if is_set { count } else { (old @stripping).on(face) }
  }

  if not can_strip(@layers(), side, count) { return }
  match side {
    :inside => @stripping.inside = count
    :outside => @stripping.outside = count
  }
}

// Ticks or unticks the finish that lies under `depth` others, and as few more as have to follow it.
pub fn Wall.tick(edit self, side: Side, depth: Size, is_ticked: Bool) {
  if (depth < @stripping.on(side)) == is_ticked { return }
  ways = @ways_to_strip(side).filter(count => (depth < count) == is_ticked)
  nearest = if is_ticked { ways.first() } else { ways.last() }
  if nearest is some(count) { @strip(side, count) }
}

// Common walls to start from.
pub table Preset | label: Str {
  rubble_stone   | "Rubble stone"
  granite        | "Cemented granite"
  brick          | "Solid brick"
  cob            | "Rendered cob"
}

table preset_layers(preset: Preset) -> List<(Material, layers.Thickness)> {
  :rubble_stone => [(:sandstone, 200), (:rubble, 120), (:sandstone, 180), (:lime_plaster, 20)]
  :granite      => [(:cement_render, 20), (:granite, 550), (:gypsum_plaster, 15)]
  :brick        => [(:brick, 330), (:lime_plaster, 15)]
  :cob          => [(:lime_render, 25), (:cob, 550), (:lime_plaster, 20)]
}

pub fn Preset.wall(self) -> Wall {
  parts = preset_layers(self).map(((material, mm)) => Layer { material, mm })
  var wall = Wall(parts[0])
  for layer in parts[1..] { wall.insert(max_layers, layer) }
  wall
}
