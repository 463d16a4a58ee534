// Names the layers of an insulated wall, in the order that its cross section has them.
import ../rules/insulation { Choice }
import ../rules/layers { Layer }
import ../rules/wall { Wall }

type Fate = kept | stripped | added

pub view LayerList(wall: Wall, choice: Choice, shows_stripped: Bool = false) {
  <ol class="layer-list" aria-label="Layers, from the outside in">
    if choice.system.side == :outside { <Items layers={choice.added()} fate={:added}/> }
    if shows_stripped {
      <Items layers={wall.stripped(:outside)} fate={:stripped}/>
    }
    <Items layers={wall.kept()} fate={:kept}/>
    if shows_stripped {
      <Items layers={wall.stripped(:inside)} fate={:stripped}/>
    }
    if choice.system.side == :inside { <Items layers={choice.added()} fate={:added}/> }
  </ol>
}

view Items(layers: [Layer], fate: Fate) {
  for i, layer in layers key i {
    <li data-fate={fate}>
      <span class="swatch" data-material={layer.material}></span>
      <span>{layer.material.label}</span>
      if fate == :added { <span class="badge success">"new"</span> }
      if fate == :stripped { <span class="badge warning">"comes off"</span> }
      <span class="end number">"{layer.mm} mm"</span>
    </li>
  }
}
