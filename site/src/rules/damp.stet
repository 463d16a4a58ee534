// What the family has seen on the wall, which questions follow from it, and what it points to.
import json { Json }

pub table Reply | label: Str {
  no            | "No"
  yes           | "Yes"
  unsure        | "Not sure"
}

pub table Stain | label: Str {
  clean         | "Nothing"
  patch         | "A damp or brown patch"
  mold          | "Black mold"
  beads         | "Beads of water"
}

pub table Timing | label: Str {
  after_rain     | "After rain"
  cold_weather   | "In cold weather, even when it's dry"
  always_damp    | "It's always damp"
  unchanging     | "It's dry and never changes"
  unsure         | "Not sure"
}

pub table Place | label: Str {
  cold_spots    | "In corners, by windows or behind furniture"
  one_spot      | "In one spot on the open wall"
}

// Which side of a square of foil is wet, after it has been taped over the stain.
pub table Foil | label: Str {
  room_side    | "The room side"
  wall_side    | "The wall side"
  both_sides   | "Both sides"
  dry          | "Neither"
  untried      | "We haven't tried it"
}

// A field is none until its question has been answered.
pub data Signs {
  has_tide_line: Reply? = none,
  has_high_ground: Reply? = none,
  has_outside_fault: Reply? = none,
  stain: Stain? = none,
  timing: Timing? = none,
  place: Place? = none,
  has_wet_pipe: Reply? = none,
  foil: Foil? = none,
}

pub Signs is Json

pub fn Signs.has_stain(self) -> Bool { @stain is some(:patch | :mold | :beads) }

pub fn Signs.asks_about_ground(self) -> Bool { @has_tide_line == :yes }

pub fn Signs.asks_about_place(self) -> Bool { @has_stain() and @timing == :cold_weather }

// This question and the next stay once they're answered, so that a change to an earlier answer
// can't hide a sign of a leak.
pub fn Signs.asks_about_pipe(self) -> Bool {
  @has_stain() and (@timing is some(:always_damp | :unsure) or @has_wet_pipe is not none)
}

pub fn Signs.asks_about_foil(self) -> Bool { @has_stain() and (@needs_foil() or @foil is not none) }

// Mold or beads on the coldest spots in cold weather need no test. A patch there could still be a
// leak.
fn Signs.is_plain_condensation(self) -> Bool {
  @stain != :patch and @timing == :cold_weather and @place == :cold_spots
}

fn Signs.needs_foil(self) -> Bool {
  match (@timing else return false) {
    :after_rain => false
    :cold_weather => @place is not none and not @is_plain_condensation()
    :always_damp | :unsure => @has_wet_pipe is some(:no | :unsure)
    :unchanging => true
  }
}

// Where a stain's water comes from. An old stain has none now.
pub type Cause = no_stain | rain | plumbing | within_wall | condensation | old_stain | unknown

pub fn Signs.stain_cause(self) -> Cause {
  claim (result == :no_stain) == (@stain == :clean)
  claim (result is :rain | :plumbing | :within_wall) == shows_leaking_stain(self)
  claim (result == :condensation) == shows_condensation(self)
  claim (result == :old_stain) == shows_old_stain(self)

  // A leak is only blamed on something that the family has seen.
  claim if result == :rain { @timing == :after_rain }
  claim if result == :plumbing { @has_wet_pipe == :yes }
  claim if result == :within_wall { @foil is some(:wall_side | :both_sides) }

  if @stain == :clean { return :no_stain }
  if not @has_stain() { return :unknown }
  if @timing == :after_rain { return :rain }
  if @has_wet_pipe == :yes { return :plumbing }
  if @foil is some(:wall_side | :both_sides) { return :within_wall }
  if @timing is none or (@asks_about_pipe() and @has_wet_pipe != :no) { return :unknown }
  if @is_plain_condensation() or @foil == :room_side { return :condensation }

  // A few days of dry foil only confirm a stain that the family knows to stay dry.
  stays_dry = @stain != :beads and @timing == :unchanging
  if @foil == :dry and stays_dry { :old_stain } else { :unknown }
}

// The rules in the family's terms. They call none of the code above, which they check.
spec fn is_stained(signs: Signs) -> Bool { signs.stain is not none and signs.stain != :clean }

spec fn shows_leaking_stain(signs: Signs) -> Bool {
  is_wet_behind_foil = signs.foil == :wall_side or signs.foil == :both_sides
  is_stained(signs)
    and (signs.timing == :after_rain or signs.has_wet_pipe == :yes or is_wet_behind_foil)
}

pub spec fn shows_leak_or_rising_damp(signs: Signs) -> Bool {
  signs.has_tide_line == :yes or signs.has_outside_fault == :yes or shows_leaking_stain(signs)
}

// A stain that may be damp all year needs a "No" about the pipes. So does any other, once that
// question has been answered.
spec fn is_stain_without_leak(signs: Signs) -> Bool {
  are_pipes_cleared = match signs.timing {
    some(:always_damp | :unsure) => signs.has_wet_pipe == :no
    some(:cold_weather | :unchanging) => signs.has_wet_pipe is none or signs.has_wet_pipe == :no
    some(:after_rain) | none => false
  }

  is_stained(signs) and are_pipes_cleared and not shows_leaking_stain(signs)
}

pub spec fn shows_condensation(signs: Signs) -> Bool {
  is_telltale = signs.stain is some(:mold | :beads)
    and signs.timing == :cold_weather
    and signs.place == :cold_spots

  is_stain_without_leak(signs) and (is_telltale or signs.foil == :room_side)
}

spec fn shows_old_stain(signs: Signs) -> Bool {
  is_stain_without_leak(signs)
    and signs.stain is some(:patch | :mold)
    and signs.timing == :unchanging
    and signs.foil == :dry
}

spec fn is_stain_settled(signs: Signs) -> Bool {
  signs.stain == :clean or shows_condensation(signs) or shows_old_stain(signs)
}

pub spec fn rules_out_leak_and_rising_damp(signs: Signs) -> Bool {
  signs.has_tide_line == :no and signs.has_outside_fault == :no and is_stain_settled(signs)
}

// The harm, whatever the rules above say: a leak that's waved through as something harmless.
pub proof fn no_leak_is_explained_away(signs: Signs) {
  spec cause = signs.stain_cause()
  spec is_harmless = cause == :condensation or cause == :old_stain

  // A test that wasn't tried shows nothing, and a patch is never let off without one.
  claim Signs { ..signs, foil: :untried }.stain_cause()
    == Signs { ..signs, foil: none }.stain_cause()
  claim if is_harmless and signs.stain == :patch { signs.foil is some(:room_side | :dry) }

  // Water that's there all year is only the room's if the foil says so and the pipes are dry.
  claim if is_harmless and signs.timing == :always_damp {
    signs.foil == :room_side and signs.has_wet_pipe == :no
  }

  // A stain that's seen to be wet hasn't lost its cause.
  claim if cause == :old_stain {
    signs.stain != :beads and signs.timing is not some(:after_rain | :cold_weather | :always_damp)
  }

  claim if signs.has_wet_pipe == :unsure { not is_harmless }

  // A leak can stop for weeks, so if nobody knows when a stain is worst, only seeing where its
  // water comes from can clear it.
  claim if is_harmless and signs.timing == :unsure { signs.foil == :room_side }
}

pub type Repair = rising_damp | high_ground | outside_fault | rain | plumbing | within_wall

pub fn Signs.repairs(self) -> List<Repair> {
  claim result.is_empty() == not shows_leak_or_rising_damp(self)

  // Each sign that the family reports brings its own repair, whatever else they've seen.
  claim result.has(:outside_fault) == (@has_outside_fault == :yes)
  claim result.has(:rising_damp) == (@has_tide_line == :yes)
  claim result.has(:high_ground) == (@has_tide_line == :yes and @has_high_ground == :yes)
  claim result.has(:rain) == (is_stained(self) and @timing == :after_rain)
  claim result.has(:plumbing) == (is_stained(self) and @has_wet_pipe == :yes)
  claim result.has(:within_wall) == (is_stained(self) and @foil is some(:wall_side | :both_sides))

  var found = List<Repair>()
  if @has_outside_fault == :yes { found.push(:outside_fault) }
  if @has_stain() {
    if @timing == :after_rain { found.push(:rain) }
    if @has_wet_pipe == :yes { found.push(:plumbing) }
    if @foil is some(:wall_side | :both_sides) { found.push(:within_wall) }
  }

  if @has_tide_line == :yes { found.push(:rising_damp) }
  if @asks_about_ground() and @has_high_ground == :yes { found.push(:high_ground) }
  found
}

// Something to find out before a leak or rising damp can be ruled out.
pub type Check = tide_line | outside | stain

pub fn Signs.open_checks(self) -> List<Check> {
  // A question that's skipped, or answered with "Not sure", never counts as a no.
  claim if result.is_empty() and not shows_leak_or_rising_damp(self) {
    rules_out_leak_and_rising_damp(self)
  }

  claim result.has(:tide_line) == (@has_tide_line is not some(:yes | :no))
  claim result.has(:outside) == (@has_outside_fault is not some(:yes | :no))
  claim result.has(:stain) == not (shows_leaking_stain(self) or is_stain_settled(self))
  claim if rules_out_leak_and_rising_damp(self) { result.is_empty() }

  var unsettled = List<Check>()
  if @has_tide_line is none or @has_tide_line == :unsure { unsettled.push(:tide_line) }
  if @has_outside_fault is none or @has_outside_fault == :unsure { unsettled.push(:outside) }
  if @stain_cause() == :unknown { unsettled.push(:stain) }
  unsettled
}

// Whether any question that's being asked, and that the advice depends on, has no answer yet.
pub fn Signs.is_incomplete(self) -> Bool {
  @has_tide_line is none
    or @has_outside_fault is none
    or @stain is none
    or (@has_stain() and @timing is none)
    or (@asks_about_place() and @place is none)
    or (@asks_about_pipe() and @has_wet_pipe is none)
    or (@asks_about_foil() and @foil is none)
}

// No answer counts while its question is out of sight, where the family couldn't correct it.
pub proof fn hidden_answers_are_ignored(signs: Signs) {
  spec shown = Signs {
    ..signs,
    has_high_ground: if signs.asks_about_ground() { signs.has_high_ground } else { none },
    timing: if signs.has_stain() { signs.timing } else { none },
    place: if signs.asks_about_place() { signs.place } else { none },
    has_wet_pipe: if signs.asks_about_pipe() { signs.has_wet_pipe } else { none },
    foil: if signs.asks_about_foil() { signs.foil } else { none },
  }

  claim shown.stain_cause() == signs.stain_cause()
  claim shown.repairs() == signs.repairs()
}

// The follow-ups don't stop short. A stain that's unsettled when they've all been answered is left
// that way by the pipes or the foil, which the family can look at again.
pub proof fn follow_ups_reach_an_end(signs: Signs) {
  claim if signs.stain_cause() == :unknown and not signs.is_incomplete() {
    (signs.asks_about_pipe() and signs.has_wet_pipe == :unsure)
      or (signs.asks_about_foil() and signs.foil is some(:untried | :dry))
  }
}
