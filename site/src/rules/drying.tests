fn history(first: [Int; 12], second: [Int; 12]) -> History {
  var grams = [0; 24]
  for month in 0..12 {
    (grams[month], grams[month + 12]) = (first[month], second[month])
  }

  History { grams }
}

test "a wet winter that's gone by summer dries out" {
  year = [0, 10, 50, 90, 120, 100, 40, 0, 0, 0, 0, 0]
  found = history(year, year)
  expect found.dries_out() and found.peak() == 120 and found.yearly_gain() == 0
  expect found.wettest_month() == :february and found.dry_again() == :may
}

test "a dry first October doesn't excuse a gram that's left over" {
  found = history([0, 9, 9, 9, 9, 9, 9, 9, 9, 5, 3, 1], [1, 9, 9, 9, 9, 9, 9, 9, 9, 6, 4, 2])
  expect not found.dries_out() and found.dry_again() is none and found.yearly_gain() == 1
}

test "a wall that's dry in August and wet again in September dries out" {
  found = history([5, 9, 9, 9, 9, 9, 9, 9, 4, 2, 0, 1], [6, 9, 9, 9, 9, 9, 9, 9, 5, 3, 0, 1])
  expect found.dries_out() and found.dry_again() == :august
}
