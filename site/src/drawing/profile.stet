// One month in the wall: its cross section, the curves through it, and the water that it holds.
import ../rules/air { Air }
import ../rules/estimate { Reading, Snapshot }
import ../rules/layers { Layer, total_mm }
import ./path
import ./plot { Axis, Plot }
import ./section { Ruler, Scale, Section }

const plot_left = 56.0
const wall_left = 126.0
const wall_right = 626.0
const plot_right = 700.0
const top = 34.0
const bottom = 354.0

// The curves keep this far from the top and the bottom, to leave room for their labels.
const inset = 26.0

fn height_of(figure: F64, axis: Axis) -> F64 {
  bottom - inset - axis.share(figure) * (bottom - top - 2.0 * inset)
}

pub view Profile(layers: [Layer], snapshot: Snapshot, plot: Plot, axis: Axis) {
  live scale = Scale {
    left: wall_left,
    px_per_mm: (wall_right - wall_left) / F64(total_mm(layers)),
  }

  live upper = curve(snapshot, @scale, air => height_of(plot.upper(air), axis))
  live lower = curve(snapshot, @scale, air => height_of(plot.lower(air), axis))

  <svg
    class="drawing profile"
    viewBox="0 0 700 420"
    role="img"
    aria-label="{plot.label} through the wall in {snapshot.conditions.month.label}"
  >
    <rect
      class="outdoors"
      x={plot_left}
      y={top}
      width={wall_left - plot_left}
      height={bottom - top}
    />
    <rect
      class="indoors"
      x={wall_right}
      y={top}
      width={plot_right - wall_right}
      height={bottom - top}
    />
    <Section layers={layers} scale={@scale} top={top} height={bottom - top}/>
    <rect class="veil" x={wall_left} y={top} width={wall_right - wall_left} height={bottom - top}/>
    <Grid plot={plot} axis={axis}/>
    for reading in snapshot.readings key reading.mm {
      if reading.water > 0.0 { <Water reading={reading} scale={@scale}/> }
    }
    <path class="halo" d={@upper}/>
    <path class="halo" d={@lower}/>
    <path class="upper" d={@upper}/>
    <path class="lower" d={@lower}/>
    <AirLabels
      name="Outside"
      air={snapshot.conditions.outside}
      x={(plot_left + wall_left) / 2.0}
      plot={plot}
      axis={axis}
    />
    <AirLabels
      name="Room"
      air={snapshot.conditions.inside}
      x={(wall_right + plot_right) / 2.0}
      plot={plot}
      axis={axis}
    />
    <Ruler layers={layers} scale={@scale} y={bottom + 32.0}/>
  </svg>
}

// A curve is level in the air on either side, and bends in the film of still air on each face.
fn curve(snapshot: Snapshot, scale: Scale, y: fn(Air) -> F64) -> Text {
  (outside, inside) = (y(snapshot.conditions.outside), y(snapshot.conditions.inside))
  path.line(
    [(plot_left, outside), (wall_left - 10.0, outside)]
      + snapshot.readings.map(reading => (scale.x(reading.mm), y(reading.air)))
      + [(wall_right + 10.0, inside), (plot_right, inside)]
  )
}

view Grid(plot: Plot, axis: Axis) {
  <g class="grid">
    <text x={plot_left - 6.0} y={top - 10.0}>{plot.unit}</text>
    for steps in axis.low / plot.step..=axis.high / plot.step {
      y = height_of(F64(steps * plot.step), axis)
      <path d={path.line([(plot_left, y), (plot_right, y)])}/>
      <text x={plot_left - 6.0} y={y + 5.0}>"{steps * plot.step}"</text>
    }
  </g>
}

// More water is drawn as a wider streak, with more drops in it.
view Water(reading: Reading, scale: Scale) {
  live amount = min(reading.water / 600.0, 1.0).sqrt()
  live x = scale.x(reading.mm)
  live width = 2.0 + 12.0 * @amount

  <g class="water" data-mm={reading.mm}>
    <rect x={@x - @width / 2.0} y={top} width={@width} height={bottom - top}/>
    for i in 0..(@amount * 12.0).ceil().to_int_clamped() {
      <path d={path.drop(@x, bottom - 12.0 - F64(i) * 26.0, 5.5)}/>
    }
  </g>
}

view AirLabels(name: Str, air: Air, x: F64, plot: Plot, axis: Axis) {
  <g class="air">
    <text x={x} y={top - 10.0}>{name}</text>
    <text class="upper" x={x} y={height_of(plot.upper(air), axis) - 8.0}>
      {whole(plot.upper(air))}
    </text>
    <text class="lower" x={x} y={height_of(plot.lower(air), axis) + 8.0}>
      {whole(plot.lower(air))}
    </text>
  </g>
}

// Going through an Int keeps a figure just under zero from showing as -0.
fn whole(figure: F64) -> Text { "{figure.round().to_int_clamped()}" }
