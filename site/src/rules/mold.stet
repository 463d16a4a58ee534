// Whether mold may grow on the wall's face in the room. That doesn't count against a choice, since
// insulation only warms the face.
import ./air { Air }
import ./conditions { Month }
import ./estimate { Estimate, Snapshot }

pub const least_humidity = 80

// The humidity at the face in each month, to the nearest whole percent.
pub data Face { percents: [Int; 12] }

// The months in which mold may grow, and the face's highest humidity.
pub data MoldRisk { months: List<Month>, highest: Int }

pub fn room_face(estimate: Estimate) -> Face {
  claim every month in 0..12 {
    result.percents[month] == face_humidity(estimate.snapshots[month])
  }

  var percents = [0; 12]
  for month in 0..12 { percents[month] = face_humidity(estimate.snapshots[month]) }
  Face { percents }
}

// This takes the room's own vapor, as the last reading has that in the wall's pores.
fn face_humidity(snapshot: Snapshot) -> Int {
  celsius = snapshot.readings[snapshot.readings.size - 1].air.celsius
  air = Air { celsius, vapor: snapshot.conditions.inside.vapor }
  air.humidity().round().to_int() else panic("the estimate isn't a number")
}

pub fn Face.mold_risk(self) -> MoldRisk? {
  // The limit is written out again here, to check `least_humidity`.
  claim (result is none) == (every percent in @percents { percent < 80 })
  claim if result is some(risk) {
    risk.months == Month.all.filter(month => @percents[Int(month)] >= 80)
      and @percents.has(risk.highest)
      and every percent in @percents { percent <= risk.highest }
  }

  highest = try @percents.max()
  if highest < least_humidity { return none }
  MoldRisk { months: Month.all.filter(month => @percents[Int(month)] >= least_humidity), highest }
}
