// Names the layers of an insulated wall, in the order that its cross section has them.
import ../rules/insulation { Choice }
import ../rules/layers { Layer }

pub view LayerList(wall: [Layer], choice: Choice) {
  live first_old = if choice.system.side == :outside { choice.added().size } else { 0 }

  <ol class="layer-list" aria-label="Layers, from the outside in">
    for i, layer in choice.on(wall) key i {
      <li>
        <span class="swatch" data-material={layer.material}></span>
        <span>{layer.material.label}</span>
        if not (@first_old <= i < @first_old + wall.size) {
          <span class="badge success">"new"</span>
        }
        <span class="end number">"{layer.mm} mm"</span>
      </li>
    }
  </ol>
}
