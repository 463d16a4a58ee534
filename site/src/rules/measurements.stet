// Reads the millimeters that the family types, such as "60", "62.5" or "60 mm".
import unicode
import ./layers { Thickness }
import ./space { Spare }

// A space is rounded down, so that what fits it fits the real one too.
pub fn read_space(typed: Str) -> Spare? { Spare.of((try read_tenths(typed)) / 10) }

// A thickness goes to the nearest millimeter, halves up.
pub fn read_thickness(typed: Str) -> Thickness? {
  tenths = try read_tenths(typed)
  Thickness.of(tenths / 10 + if tenths % 10 >= 5 { 1 } else { 0 })
}

// No digit after the tenths can change either rounding, so those are dropped.
fn read_tenths(typed: Str) -> Int? {
  entry = unicode.trim(typed).lower_ascii()
  (whole, fraction) = unicode.trim(entry.strip_suffix("mm") else entry).cut('.')
  decimals = fraction else ""
  digits = whole + decimals
  if digits.is_empty() or not digits.bytes.all(byte => byte.is_digit()) { return none }
  (whole + (decimals + "0").first_bytes(1)).to_int()
}
