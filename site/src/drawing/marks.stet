// The damp that the family has reported, drawn on the scene's wall.
import ../rules/damp { Signs, Stain }
import ./path
import ./scene { Faces, floor, wall_top }

const stain_y = 250.0

pub view Marks(signs: Signs, faces: Faces) {
  <g class="marks">
    if signs.asks_about_ground() and signs.has_high_ground == :yes {
      <path class="bank" d={bank(faces.outer)}/>
    }
    if signs.has_outside_fault == :yes { <Spill faces={faces}/> }
    if signs.has_tide_line == :yes { <RisingDamp faces={faces}/> }
    if signs.has_stain() and signs.stain is some(stain) {
      <Stained stain={stain} x={faces.inner}/>
      <Source signs={signs} faces={faces}/>
    }
  </g>
}

fn bank(x: F64) -> Text {
  ground = floor + 14.0
  "M0 {ground}Q{path.point(x * 0.6, floor)} {path.point(x, floor - 46.0)}V{ground}Z"
}

view Spill(faces: Faces) {
  live start = path.point(faces.outer - 104.0, wall_top + 20.0)

  <path class="stream" d="M{@start}q70 4 102 80v110"/>
  <ellipse class="wet" cx={faces.outer + 8.0} cy={wall_top + 150.0} rx="10" ry="72"/>
  <text x={faces.outer - 14.0} y={wall_top + 180.0} text-anchor="end">"Water gets in"</text>
}

view RisingDamp(faces: Faces) {
  live half = (faces.inner - faces.outer) / 2.0
  live crest = "q{path.point(@half / 2.0, -22.0)} {path.point(@half, -4.0)}"
  live trough = "t{path.point(@half, -4.0)}"

  <path class="wet" d="M{path.point(faces.outer, floor + 14.0)}v-92{@crest}{@trough}v100Z"/>
  <text x={faces.inner + 14.0} y={floor - 88.0}>"Rising damp"</text>
}

view Stained(stain: Stain, x: F64) {
  <g data-stain={stain}>
    if stain == :patch {
      <ellipse cx={x} cy={stain_y} rx="9" ry="46"/>
    } else {
      for i in 0..9 {
        across = x + 3.0 + F64(i * 5 % 3) * 3.0
        y = stain_y - 44.0 + F64(i) * 11.0
        spot = path.circle(across, y, 2.5 + F64(i % 3))
        <path d={if stain == :mold { spot } else { path.drop(across, y, 3.2) }}/>
      }
    }
  </g>
}

// The way that a stain's water comes, as far as that's known.
view Source(signs: Signs, faces: Faces) {
  live label_x = faces.inner + 22.0
  live through_wall = path.line([(faces.outer, stain_y - 50.0), (faces.inner - 8.0, stain_y)])
  live from_above = path.line([(faces.inner + 4.0, wall_top), (faces.inner + 4.0, stain_y)])

  match signs.stain_cause() {
    :rain | :within_wall => {
      <path class="stream" d={@through_wall}/>
      <text x={@label_x} y={stain_y}>"Leak"</text>
    }
    :plumbing => {
      <path class="stream" d={@from_above}/>
      <text x={@label_x} y={stain_y}>"Leaking pipe"</text>
    }
    :condensation => <text x={@label_x} y={stain_y}>"Condensation"</text>
    :old_stain => <text x={@label_x} y={stain_y}>"Old stain"</text>
    :unknown | :no_stain => <text x={@label_x} y={stain_y}>"Cause unknown"</text>
  }
}
