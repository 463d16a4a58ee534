// What the page says about the water in a wall, and mold on its face.
import ../rules/conditions { Month }
import ../rules/drying { History }
import ../rules/estimate { Estimate }
import ../rules/layers { Layer, bands }
import ../rules/mold { MoldRisk }
import ./phrases { grams, listed }

// Says how the water comes and goes, in a wall that dries out.
pub fn describe_drying(history: History) -> Text {
  wettest = history.wettest_month() else return "No water collects in any month."
  most = "Water peaks at {grams(history.peak())} in {wettest.label}"
  if history.dry_again() is some(dry) {
    "{most}, and is gone by the end of {dry.label}."
  } else {
    "{most}."
  }
}

pub fn describe_month(layers: [Layer], estimate: Estimate, month: Month) -> Text {
  wettest =
    estimate.in_month(month).wettest() else return "At the end of {month.label}, the wall is dry."
  held = grams(estimate.history.held(month))
  "At the end of {month.label}, the wall holds {held}. It's wettest {describe_place(layers, wettest.mm)}."
}

// Names the place that's this far from the wall's outer face.
pub fn describe_place(layers: [Layer], mm: Int) -> Text {
  touching = bands(layers).filter(band => band.from <= mm <= band.to)
  match touching.map(band => band.material.label.lower_ascii()) {
    [outer, inner] => "between the {outer} and the {inner}"
    [only] if touching[0].from < mm < touching[0].to => "inside the {only}"
    else => if mm == 0 { "on the outer face" } else { "on the room's face" }
  }
}

pub fn warn_of_mold(risk: MoldRisk) -> Text {
  months = listed(risk.months.map(month => month.label))
  "Mold may still grow on this wall in {months}, when the humidity at its face is up to {risk.highest}%. Air and heat the room more."
}
