test "an entry is rounded first, and then has to be in range" {
  (typed, space, thickness) = each<(Str, Int?, Int?)>(
    ("60", 60, 60),
    (" 060MM ", 60, 60),
    ("60.\u{a0}mm", 60, 60),
    ("12.5", 12, 13),
    ("12.49999999999999999999999", 12, 12),
    ("58.99999999999999999999999", 58, 59),
    ("0", 0, none),
    ("0.4", 0, none),
    (".5", 0, 1),
    ("200.9", 200, 201),
    ("201", none, 201),
    ("1500.4", none, 1500),
    ("1500.5", none, none),
    ("922337203685477580.7", none, none),
    ("99999999999999999999", none, none),
  )

  expect read_space(typed) == space and read_thickness(typed) == thickness
}

test "anything but a number of millimeters is refused" {
  typed = each([
    "", " ", ".", "mm", ". mm", "thin", "6 cm", "6 m", "60 mmm", "60 mm mm", "mm 60", "-0.4", "+60",
    "62,5", "1,500", "6 0", "6 .5", "1.2.3", "1.5x", "1e2", "1_0", "NaN", "½", "1.é",
  ])

  expect read_space(typed) is none and read_thickness(typed) is none
}

test "any number of thousandths is rounded as its exact value would be" (whole: u16, part: u16) {
  (mm, thousandths) = (Int(whole) % 1600, Int(part) % 1000)
  typed = "{mm}.{thousandths.zero_pad(3)}{each("", "mm", " mm")}"
  expect read_space(typed) == Spare.of(mm)
  expect read_thickness(typed) == Thickness.of(if thousandths >= 500 { mm + 1 } else { mm })
}
