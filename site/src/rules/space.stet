// The space that the family can spare, measured from today's faces.
import json { Json }
import ./layers { Side }

pub const max_spare_mm = 200

pub type Spare = Int
  where 0 <= it <= max_spare_mm, "Give a space from 0 to 200 mm. No choice needs more."

// A space is none until the family gives it.
pub data Space {
  inside_mm: Spare? = none,
  outside_mm: Spare? = none,
  may_change_outside: Bool = false,
}

pub Space is Json

// Returns the sides whose space has to be given before anything is compared.
pub fn Space.missing(self) -> List<Side> {
  claim result.has(:inside) == (@inside_mm is none)
  claim result.has(:outside) == (@may_change_outside and @outside_mm is none)

  Side.all.filter(side => @on(side) is none)
}

pub fn Space.on(self, side: Side) -> Spare? {
  match side {
    :inside => @inside_mm
    :outside => if @may_change_outside { @outside_mm } else { 0 }
  }
}
