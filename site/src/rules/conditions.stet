// The weather outside the wall and the air inside it, month by month. All the figures are samples.
import json { Json }
import ./air { Air, saturation }

// The year begins in October, when walls begin to cool. `rain_share` is the month's percentage of
// the year's driving rain.
pub table Month | label: Str  | days: Int | rain_share: Int {
  october       | "October"   | 31        | 11
  november      | "November"  | 30        | 12
  december      | "December"  | 31        | 13
  january       | "January"   | 31        | 13
  february      | "February"  | 28        | 10
  march         | "March"     | 31        | 8
  april         | "April"     | 30        | 6
  may           | "May"       | 31        | 5
  june          | "June"      | 30        | 4
  july          | "July"      | 31        | 5
  august        | "August"    | 31        | 6
  september     | "September" | 30        | 7
}

// `rain` is the liters of driving rain that reach each square meter of an open wall in a year.
pub table Climate | label: Str           | hint: Str          | rain: F64 {
  coast           | "Mild, wet coast"    | "7 °C in January"  | 300.0
  lowland         | "Temperate lowland"  | "4 °C in January"  | 150.0
  upland          | "Cool, wet upland"   | "2 °C in January"  | 300.0
  inland          | "Cold-winter inland" | "−3 °C in January" | 100.0
}

// Mean temperatures in °C, from October.
table temperatures(climate: Climate) -> [Int; 12] {
  :coast   => [12, 9, 8, 7, 7, 8, 10, 12, 15, 17, 17, 15]
  :lowland => [11, 7, 5, 4, 5, 7, 9, 12, 15, 18, 17, 14]
  :upland  => [8, 5, 3, 2, 2, 4, 6, 9, 12, 14, 14, 11]
  :inland  => [9, 3, -1, -3, -1, 3, 9, 14, 17, 19, 18, 14]
}

// Mean relative humidities, from October.
table humidities(climate: Climate) -> [Int; 12] {
  :coast   => [84, 85, 85, 86, 84, 82, 79, 79, 80, 80, 81, 82]
  :lowland => [83, 86, 87, 86, 82, 77, 72, 71, 71, 70, 73, 78]
  :upland  => [86, 88, 89, 89, 86, 82, 78, 76, 77, 78, 80, 83]
  :inland  => [79, 85, 86, 84, 80, 73, 66, 66, 67, 67, 68, 75]
}

pub table Exposure | label: Str  | hint: Str                                   | rain_factor: F64 {
  sheltered        | "Sheltered" | "It faces a yard, or away from the weather" | 0.25
  open             | "Open"      | "It gets wet in a storm"                    | 1.0
  exposed          | "Exposed"   | "It takes the full force of wind and rain"  | 2.0
}

// `vapor` is the pascals by which the room's vapor pressure exceeds that outside, in freezing
// weather. These follow the humidity classes of ISO 13788.
pub table Room | label: Str    | hint: Str           | vapor: F64 {
  living       | "Living room" | "People and plants" | 540.0
  bedroom      | "Bedroom"     | "Breath, all night" | 640.0
  kitchen      | "Kitchen"     | "Kettles and pans"  | 810.0
  laundry      | "Laundry"     | "Clothes drying"    | 950.0
  bathroom     | "Bathroom"    | "Steam, every day"  | 1080.0
}

pub table Heating | label: Str | hint: Str     | celsius: F64 {
  cool            | "Barely"   | "About 16 °C" | 16.0
  modest          | "Modestly" | "About 18 °C" | 18.0
  warm            | "Well"     | "About 20 °C" | 20.0
}

pub table Airing | label: Str   | hint: Str            | vapor_factor: F64 {
  fan            | "By a fan"   | "Or an open flue"    | 0.7
  windows        | "By windows" | "Open most days"     | 1.0
  seldom         | "Seldom"     | "Shut up all winter" | 1.3
}

pub data Setting {
  climate: Climate = :lowland,
  exposure: Exposure = :open,
  room: Room = :living,
  heating: Heating = :warm,
  airing: Airing = :windows,
}

pub Setting is Json

// `rain` is the liters that are driven onto each square meter of the wall in the month.
pub data Conditions { month: Month, outside: Air, inside: Air, rain: F64 }

// A room that already has condensation is taken to be damper than is usual for its use.
const condensation_factor = 1.25

// Windows are opened more as the weather warms, until only this much extra vapor is left.
const summer_vapor = 100.0

// Past this, the windows run with water, which dries the air.
const most_room_humidity = 0.9

pub fn Setting.year(self, has_condensation: Bool) -> List<Conditions> {
  Month.all.map(month => @conditions(month, has_condensation))
}

fn Setting.conditions(self, month: Month, has_condensation: Bool) -> Conditions {
  celsius = F64(temperatures(@climate)[Int(month)])
  humidity = F64(humidities(@climate)[Int(month)]) / 100.0
  outside = Air { celsius, vapor: humidity * saturation(celsius) }
  rain = @climate.rain * @exposure.rain_factor * F64(month.rain_share) / 100.0
  Conditions { month, outside, inside: @room_air(outside, has_condensation), rain }
}

fn Setting.room_air(self, outside: Air, has_condensation: Bool) -> Air {
  // Even with the heating off, a house is a little warmer than outdoors.
  celsius = max(@heating.celsius, outside.celsius + 3.0)
  usual = @room.vapor * @airing.vapor_factor
  winter_vapor = if has_condensation { usual * condensation_factor } else { usual }
  coldness = (1.0 - outside.celsius / 20.0).clamp(0.0, 1.0)
  vapor = outside.vapor + summer_vapor + (winter_vapor - summer_vapor) * coldness
  Air { celsius, vapor: min(vapor, most_room_humidity * saturation(celsius)) }
}
