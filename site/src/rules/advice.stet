// Turns a survey into advice: repairs first, then whatever is still in doubt or unanswered, and
// only then insulation.
import ./damp { Check, Repair, rules_out_leak_and_rising_damp, shows_leak_or_rising_damp }
import ./estimate { heat_loss }
import ./insulation { Choice, System, sizes }
import ./layers { Side, is_masonry, masonry_mm, total_mm }
import ./objections { Objection, objection_to }
import ./promises {
  accounts_for_every_system, cover, fits_dries_and_warms, has_fair_favorite, has_passing_choice,
  has_passing_size, is_fairly_tried, is_faithful_pass, is_ready_to_compare, is_solid, is_suitable,
  passes, respects_choice,
}
import ./space { Space }
import ./stripping { finish_count }
import ./survey { Survey }
import ./trial { Failure, Trial, failure, try_choice }
import ./wall { Wall }

part proofs/advice

// Past this U-value, more insulation saves little heat and only makes an old wall colder.
pub const target_heat_loss = 0.45

// The estimate is made for solid walls, and not for a frame or a sheet of plaster.
pub const least_masonry_mm = 100

// A material has a `best_thickness` if any of its thicknesses passes.
pub data Candidate { system: System, trials: List<Trial>, best_thickness: Trial? }

// `favorite` is what the page would choose. `recommended` is the family's choice if it passes, and
// otherwise the favorite. `set_aside` is why their choice doesn't pass.
pub data Comparison {
  candidates: List<Candidate>,
  ruled_out: List<(System, Objection)>,
  favorite: Trial?,
  recommended: Trial?,
  set_aside: Failure?,
}

pub fn Comparison.recommends_own_choice(self, survey: Survey) -> Bool {
  @recommended is some(trial) and trial.choice == survey.choice
}

pub fn Comparison.candidate(self, system: System) -> read Candidate? {
  @candidates.first_where(candidate => candidate.system == system)
}

// Returns the thickness that stands for a material. Where none passes, the thinnest shows why.
pub fn Comparison.leading(self, candidate: Candidate) -> Trial {
  if @recommended is some(trial) and trial.choice.system == candidate.system { return trial }
  candidate.best_thickness else candidate.trials[0]
}

pub fn Comparison.trial(self, choice: Choice) -> Trial? { find_trial(@candidates, choice) }

fn find_trial(candidates: [Candidate], choice: Choice) -> Trial? {
  candidate = try candidates.first_where(it => it.system == choice.system)
  candidate.trials.first_where(trial => trial.choice == choice)
}

pub type Advice =
  | repair_first(List<Repair>)
  | look_further(List<Check>)
  | no_masonry
  | needs_space(List<Side>)
  | compare(Comparison)

pub fn Advice.recommended(self) -> Trial? {
  :compare(comparison) = self else return none
  comparison.recommended
}

// Only a jacket would cover cob again once it's stripped.
pub fn Advice.leaves_cob_bare(self, wall: Wall) -> Bool {
  wall.is_cob_bared() and @recommended()?.choice.system.side != :outside
}

pub fn advise(survey: Survey) -> Advice {
  claim (result is :repair_first(_)) == shows_leak_or_rising_damp(survey.signs)
  claim (result is :no_masonry | :needs_space(_) | :compare(_))
    == rules_out_leak_and_rising_damp(survey.signs)
  claim (result is :needs_space(_) | :compare(_))
    == (rules_out_leak_and_rising_damp(survey.signs) and is_solid(survey))
  claim (result is :compare(_)) == is_ready_to_compare(survey)
  claim if result is :repair_first(repairs) { repairs == survey.signs.repairs() }
  claim if result is :look_further(checks) { checks == survey.signs.open_checks() }
  claim if result is :needs_space(sides) { sides == survey.space.missing() }
  claim if result is :compare(comparison) {
    accounts_for_every_system(comparison, survey)
      and every candidate in comparison.candidates { is_fairly_tried(candidate, survey) }
  }

  claim if result is :compare(comparison) and comparison.recommended is some(trial) {
    is_faithful_pass(trial, survey)
  }

  claim if result is :compare(comparison) { has_fair_favorite(comparison, survey) }
  claim if result is :compare(comparison) { respects_choice(comparison, survey) }

  // Refusing everything would be safe too, so nothing is recommended only when nothing would do.
  claim if result is :compare(comparison) {
    (comparison.recommended is not none) == has_passing_choice(survey)
  }

  repairs = survey.signs.repairs()
  if not repairs.is_empty() { return :repair_first(repairs) }
  checks = survey.signs.open_checks()
  if not checks.is_empty() { return :look_further(checks) }
  if masonry_mm(survey.wall.layers()) < least_masonry_mm { return :no_masonry }
  sides = survey.space.missing()
  if not sides.is_empty() { return :needs_space(sides) }
  :compare(compare(survey))
}

// The harm, wherever a figure might come from: advice for a space that the family never gave. They
// start from a blank survey and answer all but the space inside, or all but the space outside.
pub proof fn no_space_is_assumed(given: Survey) {
  spec blank = Survey.blank().space
  spec no_inside = Space { ..given.space, inside_mm: blank.inside_mm }
  spec no_outside = Space { ..given.space, outside_mm: blank.outside_mm, may_change_outside: true }
  claim advise(Survey { ..given, space: no_inside }) is not :compare(_)
  claim advise(Survey { ..given, space: no_outside }) is not :compare(_)
}

// The harm, whatever comes off: a family pays for the work, and is left with a colder wall, or with
// a face that has moved further than they can spare.
pub proof fn no_worse_than_today(survey: Survey, choice: Choice) {
  require advise(survey) returns _
  require advise(survey) is :compare(comparison) and comparison.recommended?.choice == choice

  spec today = survey.wall.layers()
  spec finished = choice.finished(survey.wall)
  claim heat_loss(finished) < heat_loss(today)
  claim every side: Side {
    survey.space.on(side) is some(spare)
      and total_mm(cover(finished, side)) - total_mm(cover(today, side)) <= spare
  }

  prove today.any(is_masonry)
  prove fits_dries_and_warms(choice, survey)
  prove choice.fits(survey.wall, survey.space)
  face_moves(choice, survey.wall, :inside)
  face_moves(choice, survey.wall, :outside)
}

// The harm, whatever the family has chosen: that it alone decides whether a wall is insulated.
pub proof fn choosing_unlocks_nothing(survey: Survey, choice: Choice?) {
  require advise(survey) returns _, advise(Survey { ..survey, choice }) returns _

  spec before = advise(survey)
  spec after = advise(Survey { ..survey, choice })
  claim if before is :compare(one) {
    after is :compare(other) and (other.recommended is none) == (one.recommended is none)
  } else {
    identical(after, before)
  }

  // What passes doesn't depend on what the family has chosen.
  prove every it: Choice {
    passes(it, Survey { ..survey, choice }) == passes(it, survey)
  }
}

fn compare(survey: Survey) -> Comparison {
  claim accounts_for_every_system(result, survey)
  claim every candidate in result.candidates { is_fairly_tried(candidate, survey) }
  claim if result.recommended is some(trial) { is_faithful_pass(trial, survey) }
  claim has_fair_favorite(result, survey)
  claim respects_choice(result, survey)
  claim (result.recommended is not none) == has_passing_choice(survey)

  wall = survey.wall
  ruled_out =
    System.all.filter_map(system => (system, try objection_to(system, wall, survey.space)))
  suitable = System.all.filter(system => objection_to(system, wall, survey.space) is none)
  candidates = suitable.map(system => try_system(system, survey))
  favorite =
    candidates.filter_map(candidate => candidate.best_thickness).min_by(best => rank(best, wall))

  // Without this step, the claim about the favorite takes a long search.
  prove if favorite is some(best) {
    any candidate in candidates { identical(candidate.best_thickness, some(best)) }
  }

  (chosen, set_aside) = judge_own_choice(candidates, survey)
  Comparison {
    candidates,
    ruled_out,
    favorite,
    recommended: if chosen is none { favorite } else { chosen },
    set_aside,
  }
}

// Returns the trial of the family's choice if it passes, or else why not. With no choice, there's
// neither.
fn judge_own_choice(candidates: [Candidate], survey: Survey) -> (Trial?, Failure?) {
  proved require every candidate in candidates { is_fairly_tried(candidate, survey) }
  proved require every system in System.all {
    (any candidate in candidates { candidate.system == system }) == is_suitable(system, survey)
  }

  claim (result.0 is not none) == (survey.choice is some(wanted) and passes(wanted, survey))
  claim (result.1 is not none) == (survey.choice is some(wanted) and not passes(wanted, survey))
  claim if result.0 is some(trial) {
    trial.choice == survey.choice and is_faithful_pass(trial, survey)
  }

  choice = survey.choice else return (none, none)
  trial = find_trial(candidates, choice)
  if failure(choice, survey, known: trial) is some(why) { (none, why) } else { (trial, none) }
}

fn try_system(system: System, survey: Survey) -> Candidate {
  proved require is_suitable(system, survey)

  claim result.system == system
  claim is_fairly_tried(result, survey)
  claim (result.best_thickness is none) == not has_passing_size(system, survey)
  claim if result.best_thickness is some(best) {
    best.choice.system == system and is_faithful_pass(best, survey)
  }

  trials = sizes(system).map(mm => try_choice(Choice { system, mm }, survey))
  passing = trials.filter(trial => trial.shortfall is none)
  enough = passing.first_where(trial => trial.heat_loss <= target_heat_loss)
  Candidate { system, trials, best_thickness: if enough is none { passing.last() } else { enough } }
}

// The warmest comes first. Among those that reach the target, one that lets the wall dry both ways
// forgives more mistakes, and after that the driest wins.
fn rank(trial: Trial, wall: Wall) -> (Int, Bool, Int, Int) {
  milliwatts = (max(trial.heat_loss, target_heat_loss) * 1000.0).round().to_int_clamped()
  choice = trial.choice
  (milliwatts, not choice.system.is_breathable, trial.history.peak(), choice.space_mm(wall))
}
