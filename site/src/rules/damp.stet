// What the family has seen on the wall, which questions follow from it, and what it points to.
import json { Json }

pub table Reply | label: Str {
  no            | "No"
  yes           | "Yes"
  unsure        | "Not sure"
}

pub table Stain | label: Str {
  clean         | "Nothing"
  patch         | "A damp or brown patch"
  mold          | "Black mold"
  beads         | "Beads of water"
}

pub table Timing | label: Str {
  after_rain     | "After rain"
  cold_weather   | "In cold weather, even when it's dry"
  always_damp    | "It's always damp"
  unchanging     | "It's dry and never changes"
  unsure         | "Not sure"
}

pub table Place | label: Str {
  cold_spots    | "In corners, by windows or behind furniture"
  one_spot      | "In one spot on the open wall"
}

// Which side of a square of foil is wet, after it has been taped over the stain.
pub table Foil | label: Str {
  room_side    | "The room side"
  wall_side    | "The wall side"
  both_sides   | "Both sides"
  dry          | "Neither"
  untried      | "We haven't tried it"
}

// A field is none until its question has been answered.
pub data Signs {
  has_tide_line: Reply? = none,
  has_high_ground: Reply? = none,
  has_outside_fault: Reply? = none,
  stain: Stain? = none,
  timing: Timing? = none,
  place: Place? = none,
  has_wet_pipe: Reply? = none,
  foil: Foil? = none,
}

pub Signs is Json

pub fn Signs.has_stain(self) -> Bool { @stain is some(:patch | :mold | :beads) }

pub fn Signs.asks_about_ground(self) -> Bool { @has_tide_line == :yes }

pub fn Signs.asks_about_place(self) -> Bool { @has_stain() and @timing == :cold_weather }

// This question and the next stay once they're answered, so that a change to an earlier answer
// can't hide a sign of a leak.
pub fn Signs.asks_about_pipe(self) -> Bool {
  @has_stain() and (@timing is some(:always_damp | :unsure) or @has_wet_pipe is not none)
}

pub fn Signs.asks_about_foil(self) -> Bool { @has_stain() and (@needs_foil() or @foil is not none) }

// Mold or beads on the coldest spots in cold weather need no test. A patch there could still be a
// leak.
fn Signs.is_plain_condensation(self) -> Bool {
  @stain != :patch and @timing == :cold_weather and @place == :cold_spots
}

fn Signs.needs_foil(self) -> Bool {
  match (@timing else return false) {
    :after_rain => false
    :cold_weather => @place is not none and not @is_plain_condensation()
    :always_damp | :unsure => @has_wet_pipe is some(:no | :unsure)
    :unchanging => true
  }
}

// Where a stain's water comes from. An old stain has none now.
pub type Cause = no_stain | rain | plumbing | within_wall | condensation | old_stain | unknown

pub fn Signs.stain_cause(self) -> Cause {
  if @stain == :clean { return :no_stain }
  if not @has_stain() { return :unknown }
  if @timing == :after_rain { return :rain }
  if @has_wet_pipe == :yes { return :plumbing }
  if @foil is some(:wall_side | :both_sides) { return :within_wall }
  if @timing is none or (@asks_about_pipe() and @has_wet_pipe != :no) { return :unknown }
  if @is_plain_condensation() or @foil == :room_side { return :condensation }

  // Dry foil contradicts a stain that's known to get wet, so it only settles one that isn't.
  if @foil == :dry and @timing is some(:unchanging | :unsure) { :old_stain } else { :unknown }
}

// The rule in the family's terms. It's kept apart from the code above, which it checks.
pub spec fn shows_leak_or_rising_damp(signs: Signs) -> Bool {
  is_stained = signs.stain is not none and signs.stain != :clean
  signs.has_tide_line == :yes
    or signs.has_outside_fault == :yes
    or (is_stained and signs.timing == :after_rain)
    or (is_stained and signs.has_wet_pipe == :yes)
    or (is_stained and (signs.foil == :wall_side or signs.foil == :both_sides))
}

pub type Repair = rising_damp | high_ground | outside_fault | rain | plumbing | within_wall

pub fn Signs.repairs(self) -> List<Repair> {
  claim result.is_empty() == not shows_leak_or_rising_damp(self)

  var found = List<Repair>()
  if @has_outside_fault == :yes { found.push(:outside_fault) }
  match @stain_cause() {
    :rain => found.push(:rain)
    :plumbing => found.push(:plumbing)
    :within_wall => found.push(:within_wall)
    else => {}
  }

  if @has_tide_line == :yes { found.push(:rising_damp) }
  if @asks_about_ground() and @has_high_ground == :yes { found.push(:high_ground) }
  found
}

// Something to find out before a leak or rising damp can be ruled out.
pub type Check = tide_line | outside | stain

pub fn Signs.open_checks(self) -> List<Check> {
  // A question that's skipped, or answered with "Not sure", never counts as a no.
  claim if result.is_empty() and not shows_leak_or_rising_damp(self) {
    @has_tide_line == :no and @has_outside_fault == :no and @stain is not none
  }

  var unsettled = List<Check>()
  if @has_tide_line is none or @has_tide_line == :unsure { unsettled.push(:tide_line) }
  if @has_outside_fault is none or @has_outside_fault == :unsure { unsettled.push(:outside) }
  if @stain_cause() == :unknown { unsettled.push(:stain) }
  unsettled
}

// Whether any question that's being asked, and that the advice depends on, has no answer yet.
pub fn Signs.is_incomplete(self) -> Bool {
  @has_tide_line is none
    or @has_outside_fault is none
    or @stain is none
    or (@has_stain() and @timing is none)
    or (@asks_about_place() and @place is none)
    or (@asks_about_pipe() and @has_wet_pipe is none)
    or (@asks_about_foil() and @foil is none)
}
