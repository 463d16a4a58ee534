// The farmhouse wall between the weather and the room, which is redrawn as the answers change.
import ../rules/layers { Side, total_mm }
import ../rules/survey { Survey }
import ../rules/wall { Wall }
import ./marks { Marks }
import ./path
import ./section { Ruler, Scale, Section }
import ./weather { Rain, Vapor }

const middle = 300.0
pub const wall_top = 112.0
pub const floor = 452.0
const wall_height = floor - wall_top + 14.0

// Where the wall's two faces are in the drawing.
pub data Faces { outer: F64, inner: F64 }

pub view Scene(survey: Survey, shows_space: Bool = false) {
  live layers = survey.wall.layers()
  live total = total_mm(@layers)
  live px_per_mm = min(0.46, 250.0 / F64(@total))
  live scale = Scale { left: middle - F64(@total) * @px_per_mm / 2.0, px_per_mm: @px_per_mm }
  live faces = Faces { outer: @scale.x(0), inner: @scale.x(@total) }

  <svg
    class="drawing scene"
    viewBox="0 0 600 540"
    role="img"
    aria-label="A cross section of your wall, {@total} mm thick"
  >
    <Surroundings faces={@faces}/>
    <Rain setting={survey.setting} faces={@faces}/>
    <Vapor setting={survey.setting} faces={@faces}/>
    <Section layers={@layers} scale={@scale} top={wall_top} height={wall_height}/>
    if shows_space {
      if survey.space.on(:outside) is some(mm) { <Zone scale={@scale} from={-mm} mm={mm}/> }
      if survey.space.on(:inside) is some(mm) { <Zone scale={@scale} from={@total} mm={mm}/> }
      for side in Side.all {
        <Stripped wall={survey.wall} side={side} scale={@scale}/>
      }
    }
    <Roof faces={@faces}/>
    <Marks signs={survey.signs} faces={@faces}/>
    <Ruler layers={@layers} scale={@scale} y={floor + 48.0}/>
    <text class="place" x="18" y="510">"Outside"</text>
    <text class="place" x="582" y="510" text-anchor="end">{survey.setting.room.label}</text>
  </svg>
}

// The space that can be spared on one side.
view Zone(scale: Scale, from: Int, mm: Int) {
  if mm > 0 {
    <g class="zone">
      <rect x={scale.x(from)} y={wall_top} width={scale.width(mm)} height={floor - wall_top}/>
      if from < 0 {
        <text x={scale.x(from) - 8.0} y="330" text-anchor="end">"{mm} mm"</text>
      } else {
        <text x={scale.x(from + mm) + 8.0} y="330">"{mm} mm"</text>
      }
    </g>
  }
}

// Marks what comes off one face.
view Stripped(wall: Wall, side: Side, scale: Scale) {
  live mm = total_mm(wall.stripped(side))
  live from = if side == :outside { 0 } else { total_mm(wall.layers()) - @mm }

  if @mm > 0 {
    <g class="stripped">
      <rect x={scale.x(@from)} y={wall_top} width={scale.width(@mm)} height={wall_height}/>
      if side == :outside {
        <text x={scale.x(0) - 8.0} y="164" text-anchor="end">"{@mm} mm off"</text>
      } else {
        <text x={scale.x(@from + @mm) + 8.0} y="164">"{@mm} mm off"</text>
      }
    </g>
  }
}

view Surroundings(faces: Faces) {
  <rect class="sky" width="600" height="540"/>
  <path class="far-hill" d="M0 372C50 338 110 334 170 362S260 380 300 372V470H0Z"/>
  <path class="hill" d="M0 420C60 396 150 400 300 428V470H0Z"/>
  <rect class="room" x={middle} y={wall_top} width="300" height={floor - wall_top}/>
  <rect class="soil" y={floor + 14.0} width="600" height="80"/>
  <rect class="turf" y={floor + 8.0} width={faces.outer} height="7"/>
  <rect class="timber" x={faces.inner} y={floor} width={600.0 - faces.inner} height="14"/>
  <g class="furniture">
    <path d="M548 {wall_top}v62"/>
    <path class="lamp" d="M524 198q2-24 24-24t24 24Z"/>
    <path d="M522 378h78M534 378v74M534 394h66"/>
    <path class="jug" d="M558 376q-7-20 3-30l-3-9h20l-2 9q10 10 3 30Z"/>
  </g>
}

view Roof(faces: Faces) {
  live eave = faces.outer - 104.0
  live slope = [(@eave, wall_top + 10.0), (@eave + 190.0, -10.0)]

  <path
    class="loft"
    d={path.line([
      (@eave + 14.0, wall_top),
      (@eave + 190.0, -10.0),
      (600.0, -10.0),
      (600.0, wall_top),
    ])}
  />
  <rect class="timber" x={@eave + 22.0} y={wall_top - 14.0} width={600.0 - @eave} height="14"/>
  <path class="rafter" d={path.line(@slope)} transform="translate(10 0)"/>
  <path class="slates" d={path.line(@slope)} transform="translate(0 -5)"/>
  <path class="gutter" d="M{path.point(@eave - 16.0, wall_top + 12.0)}a12 12 0 0 0 24 0Z"/>
}
