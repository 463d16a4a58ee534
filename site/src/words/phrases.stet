// Small phrases that many sentences share.
import ../rules/layers { Side }

pub fn listed(names: [Str]) -> Text {
  if names.size <= 2 { return names.join(" and ") }
  "{names[..names.size - 1].join(", ")} and {names[names.size - 1]}"
}

pub fn name_sides(sides: [Side]) -> Text { listed(sides.map(side => side.name)) }

pub fn grams(amount: Int) -> Text { "{amount.with_commas()} g/m²" }
