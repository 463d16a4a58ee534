// The first step: what the wall is made of.
import icons { Icon }
import extra/sortable { Sortable }
import ../answers
import ../parts/millimeter_field { MillimeterField }
import ../parts/refusal
import ../rules/estimate { heat_loss }
import ../rules/layers { Layer, max_thickness, total_mm }
import ../rules/materials { Material }
import ../rules/measurements { read_thickness }
import ../rules/wall { Preset, Row, max_layers }

pub view WallStep() {
  live wall = answers.survey.wall

  <hgroup>
    <h2>"What is the wall made of?"</h2>
    <p>"Start from the nearest match. A doorway or a window is the easiest place to measure."</p>
  </hgroup>
  <div class="presets" role="group" aria-label="Common walls">
    for preset in Preset.all {
      <button
        aria-pressed={@wall.layers() == preset.wall().layers()}
        on.click={answers.use_preset(preset)}
      >
        {preset.label}
      </button>
    }
  </div>
  <div class="layers">
    <p class="side">"Outside"</p>
    <Sortable
      items={@wall.rows}
      id={row => row.id}
      name={row => row.layer.material.label}
      label="Layers, from the outside in"
      by_handle_only={true}
      on.move={answers.change(it => it.wall.move(value.id, value.to.index))}
    >
      view row(row) { <LayerRow row={row}/> }
    </Sortable>
    <p class="side">"The room"</p>
  </div>
  <div class="row">
    <button disabled={@wall.is_full()} on.click={add_layer()}>
      <Icon name={icons.plus}/>"Add a layer"
    </button>
    if @wall.is_full() {
      <small class="muted">"{max_layers} layers is the most."</small>
    }
    <p class="end wall-total">
      <strong>"{total_mm(@wall.layers())} mm"</strong>
      " thick, losing {heat_loss(@wall.layers()).to_fixed(2)} W/m²K"
    </p>
  </div>
}

fn usual_layer(material: Material) -> Layer { Layer { material, mm: material.usual_mm } }

// A measurement is kept when one stone is swapped for another, but wallpaper isn't 450 mm thick.
fn with_material(measured: Layer, material: Material) -> Layer {
  is_alike = material == measured.material
    or (material.kind == measured.material.kind and material.kind != :sealed)
  if is_alike { Layer { ..measured, material } } else { usual_layer(material) }
}

// A layer as the family gave it, and as their latest pick of a material left it.
data Swap { measured: Layer, picked: Layer }

fn add_layer() {
  answers.change(it => it.wall.insert(max_layers, usual_layer(:lime_plaster)))
}

view LayerRow(row: Row) {
  live number = (answers.survey.wall.rows.find_where(it => it.id == row.id) else 0) + 1

  var swap: Swap? = none

  // The arrow keys pick each material that they pass, so a run of picks starts from the same layer.
  fn set_material(material: Material) {
    measured = if @swap is some(swap) and swap.picked == row.layer {
      swap.measured
    } else {
      row.layer
    }

    picked = with_material(measured, material)
    @swap = Swap { measured, picked }
    set(picked)
  }

  fn enter_thickness(typed: Str) {
    if read_thickness(typed) is some(mm) { return set(Layer { ..row.layer, mm }) }
    refusal.show(
      "layer {row.id}",
      "That wasn't taken, so layer {@number} stays at {row.layer.mm} mm. Type a number of millimeters from 1 to {max_thickness}.",
    )
  }

  fn set(layer: Layer) {
    id = row.id
    refusal.withdraw("layer {id}")
    answers.change(it => it.wall.set(id, layer))
  }

  <div class="layer">
    <span class="swatch" data-material={row.layer.material}></span>
    <select
      aria-label="Material of layer {@number}"
      value={row.layer.material}
      on.change={set_material(value)}
    >
      for material in Material.all if material.kind != :added {
        <option value={material.name}>{material.label}</option>
      }
    </select>
    <MillimeterField
      label="Thickness of layer {@number}"
      mm={row.layer.mm}
      on.enter={enter_thickness(value)}
    />
    <button
      class="icon ghost"
      aria-label="Remove layer {@number}"
      disabled={answers.survey.wall.rows.size == 1}
      on.click={answers.remove_layer(row.id)}
    >
      <Icon name={icons.x}/>
    </button>
  </div>
}
