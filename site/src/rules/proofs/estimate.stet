// The steps of `later_years_repeat_the_second`.
part of estimate

proof fn longer_run_repeats(
  run: [Snapshot],
  two_years: [Snapshot],
  cuts: [Cut],
  year: [Conditions],
) {
  require is_run(run, cuts, year),
    is_run(two_years, cuts, year),
    two_years.size == 24,
    run.size >= 24

  claim if any dry in 0..12 { two_years[dry].grams == 0 and two_years[dry + 12].grams == 0 } {
    every month in 12..run.size { run[month].grams == two_years[12 + month % 12].grams }
  }

  // The same wall in the same weather has only one run.
  prove every month in 0..24 { identical(run[month], two_years[month]) }

  if range_list(0, 12).first_where(it => run[it].grams == 0 and run[it + 12].grams == 0)
      is some(dry) {
    prove every month in 12..run.size { run[month].grams == run[12 + month % 12].grams } by {
      run_repeats(run, cuts, year, dry, month)
    }
  }
}

// From two dry months that are a year apart, the wall goes on in the same way.
proof fn month_repeats(run: [Snapshot], cuts: [Cut], year: [Conditions], dry: Int, month: Int) {
  require is_run(run, cuts, year), 0 <= dry, dry + 12 < month < run.size
  require run[dry].grams == 0, run[dry + 12].grams == 0

  claim identical(run[month], run[month - 12])

  if month > dry + 13 { month_repeats(run, cuts, year, dry, month - 1) }
}

proof fn run_repeats(run: [Snapshot], cuts: [Cut], year: [Conditions], dry: Int, month: Int) {
  require is_run(run, cuts, year), 0 <= dry < 12 <= month < run.size, run.size >= 24
  require run[dry].grams == 0, run[dry + 12].grams == 0

  claim run[month].grams == run[12 + month % 12].grams

  if month >= 24 {
    month_repeats(run, cuts, year, dry, month)
    run_repeats(run, cuts, year, dry, month - 12)
  }
}
