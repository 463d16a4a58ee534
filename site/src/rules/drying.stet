// What it means for a wall to dry out.
import ./conditions { Month }

// The grams of water in each square meter of wall, at the end of each month of two years.
pub data History { grams: [Int; 24] }

// A wall that's dry in the same month of both years has come back to where it was, so every later
// year is like the second. One dry month in the first year isn't enough, as the wall starts dry.
pub fn History.dries_out(self) -> Bool {
  claim result == (any month in 0..12 { @grams[month] == 0 and @grams[month + 12] == 0 })
  claim if result { is_never_wet_for_a_year(self) }

  for month in 0..12 {
    if @grams[month] == 0 and @grams[month + 12] == 0 { return true }
  }

  false
}

// The harm that the family fears: any twelve months in a row in which the wall is never dry.
pub spec fn is_never_wet_for_a_year(history: History) -> Bool {
  every start in 0..=12 {
    any month in start..start + 12 { history.grams[month] == 0 }
  }
}

pub fn History.peak(self) -> Int {
  claim @grams.has(result) and every held in @grams { held <= result }

  @grams.max() else 0
}

// The rest of these are about the second year.
pub fn History.held(self, month: Month) -> Int { @grams[12 + Int(month)] }

pub fn History.wettest_month(self) -> Month? {
  Month.all.filter(month => @held(month) > 0).max_by(month => @held(month))
}

// Returns the first month that ends dry, after the wettest.
pub fn History.dry_again(self) -> Month? {
  wettest = Int(try @wettest_month())
  (Month.all[wettest..] + Month.all[..wettest]).first_where(month => @held(month) == 0)
}

pub fn History.yearly_gain(self) -> Int { @grams[23] - @grams[11] }
