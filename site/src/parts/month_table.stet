// The estimate in figures, for those who'd rather read it than look at it.
import fields
import extra/data_table { column }
import ../rules/conditions { Month }
import ../rules/estimate { Estimate }
import ../rules/layers { Layer, masonry_end, total_mm }

type Tenths = Decimal(1)

data Line {
  month: Text,
  outside: Int,
  room_humidity: Int,
  masonry: Tenths,
  masonry_humidity: Int,
  water: Int,
}

Line is fields.Fields

fn whole(figure: F64) -> Int { figure.round().to_int_clamped() }

fn line_for(month: Month, estimate: Estimate, masonry_face: Int) -> Line {
  snapshot = estimate.in_month(month)
  air = snapshot.at(masonry_face).air
  Line {
    month: month.label,
    outside: whole(snapshot.conditions.outside.celsius),
    room_humidity: whole(snapshot.conditions.inside.humidity()),
    masonry: Tenths.units(whole(air.celsius * 10.0)),
    masonry_humidity: whole(air.humidity()),
    water: estimate.history.held(month),
  }
}

pub view MonthTable(layers: [Layer], estimate: Estimate) {
  live masonry_face = total_mm(layers[..masonry_end(layers)])
  live lines = Month.all.map(month => line_for(month, estimate, @masonry_face))
  live columns = [
    column("month", "Month", sortable: false),
    column("outside", "Outside, °C"),
    column("room_humidity", "Room humidity, %"),
    column("masonry", "Masonry's inner face, °C"),
    column("masonry_humidity", "Humidity there, %"),
    column("water", "Water in the wall, g/m²"),
  ]
  live table = data_table.table(@lines, line => line.month, @columns)

  <details id="months" class="panel">
    <summary>"The year in figures"</summary>
    <data_table.Table
      table={@table}
      label="The estimate for each month"
      cards={false}
      class="pin-first"
    />
  </details>
}
