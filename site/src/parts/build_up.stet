// The insulated wall in cross section, with a list of its layers and of those that come off.
import ../drawing/section { Ruler, Scale, Section }
import ../rules/insulation { Choice }
import ../rules/layers { total_mm }
import ../rules/wall { Wall }
import ./layer_list { LayerList }

pub view BuildUp(wall: Wall, choice: Choice) {
  live layers = choice.finished(wall)
  live less = if wall.has_ticks() { " − {wall.stripped_mm()} mm stripped" } else { "" }
  live scale = Scale { left: 10.0, px_per_mm: 480.0 / F64(total_mm(@layers)) }

  <figure class="build-up">
    <svg
      class="drawing"
      viewBox="0 0 500 366"
      role="img"
      aria-label="A cross section of the insulated wall"
    >
      <text x="10" y="16">"Outside"</text>
      <text x="490" y="16" text-anchor="end">"Room"</text>
      <Section layers={@layers} scale={@scale} top={26.0} height={280.0}/>
      <Ruler layers={@layers} scale={@scale} y={334.0}/>
    </svg>
    <figcaption>
      <LayerList wall={wall} choice={choice} shows_stripped={true}/>
      <p class="sum">
        "{total_mm(wall.layers())} mm old{@less} "
        <span>"+ {choice.added_mm()} mm new = {total_mm(@layers)} mm"</span>
      </p>
    </figcaption>
  </figure>
}
