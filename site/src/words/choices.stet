// What the page says about insulation.
import ../rules/drying { History }
import ../rules/insulation { Choice, Objection }
import ../rules/layers { Layer, bands }

pub fn name_choice(choice: Choice) -> Text {
  "{choice.mm} mm of {choice.system.label.lower_ascii()}, {choice.system.side.name}"
}

pub fn grams(amount: Int) -> Text { "{amount.with_commas()} g/m²" }

// Says how the water comes and goes, in a wall that dries out.
pub fn describe_drying(history: History) -> Text {
  wettest = history.wettest_month() else return "No water collects in any month."
  most = "Water peaks at {grams(history.peak())} in {wettest.label}"
  if history.dry_again() is some(dry) {
    "{most}, and is gone by the end of {dry.label}."
  } else {
    "{most}."
  }
}

// Names the place that's this far from the wall's outer face.
pub fn describe_place(layers: [Layer], mm: Int) -> Text {
  touching = bands(layers).filter(band => band.from <= mm <= band.to)
  match touching.map(band => band.material.label.lower_ascii()) {
    [outer, inner] => "between the {outer} and the {inner}"
    [only] if touching[0].from < mm < touching[0].to => "inside the {only}"
    else => if mm == 0 { "on the outer face" } else { "on the room's face" }
  }
}

pub fn explain_objection(objection: Objection) -> Text {
  match objection {
    :keeps_outside => "you're keeping the outside as it is"
    :seals_earth => "an earth wall must never be sealed"
    :covers(material) => "the {material.label.lower_ascii()} would have to go first"
  }
}
