// A wall's layers in cross section, drawn to scale, for use inside an <svg>.
import ../rules/layers { Band, Layer, bands, total_mm }
import ./path
import ./texture { Area, texture }

// Turns millimeters from the wall's outer face into a position across the drawing.
pub data Scale { left: F64, px_per_mm: F64 }

pub fn Scale.x(self, mm: Int) -> F64 { @left + F64(mm) * @px_per_mm }

pub fn Scale.width(self, mm: Int) -> F64 { F64(mm) * @px_per_mm }

pub view Section(layers: [Layer], scale: Scale, top: F64, height: F64) {
  <g class="section">
    for i, band in bands(layers) key i {
      <LayerBand band={band} scale={scale} top={top} height={height}/>
    }
  </g>
}

view LayerBand(band: Band, scale: Scale, top: F64, height: F64) {
  live area = Area {
    x: scale.x(band.from),
    y: top,
    width: scale.width(band.to - band.from),
    height,
  }

  <g class="band" data-material={band.material}>
    <title>"{band.material.label}, {band.to - band.from} mm"</title>
    <rect x={@area.x} y={top} width={@area.width} height={height}/>
    <path d={texture(band.material, @area, scale.px_per_mm, band.to - band.from)}/>
  </g>
}

// A line under the wall that's ticked at each layer, with the total below it.
pub view Ruler(layers: [Layer], scale: Scale, y: F64) {
  live total = total_mm(layers)

  <g class="ruler">
    <path d={path.line([(scale.x(0), y), (scale.x(@total), y)]) + tick(scale.x(0), y)}/>
    for i, band in bands(layers) key i {
      <path d={tick(scale.x(band.to), y)}/>
      if scale.width(band.to - band.from) >= 36.0 {
        <text x={(scale.x(band.from) + scale.x(band.to)) / 2.0} y={y - 6.0}>
          "{band.to - band.from}"
        </text>
      }
    }
    <text class="total" x={(scale.x(0) + scale.x(@total)) / 2.0} y={y + 23.0}>
      "{@total} mm in all"
    </text>
  </g>
}

fn tick(x: F64, y: F64) -> Text { path.line([(x, y - 5.0), (x, y + 5.0)]) }
