import ./conditions { Climate, Month, Room, Setting }
import ./damp { Signs }
import ./layers { Layer, Thickness }
import ./model_advice { plain_advice }
import ./samples {
  drawn_survey, layers_of, living_room, sample_survey, sound_signs, stripped_granite,
  stripped_survey, wall_of,
}
import ./space { Space, Spare }
import ./trial { Shortfall }
import ./wall { Preset, Wall }

fn compared(survey: Survey) -> Comparison {
  :compare(comparison) = advise(survey) else panic("expected a comparison")
  comparison
}

fn best_thicknesses(survey: Survey) -> List<Int?> {
  compared(survey).candidates.map(candidate => candidate.best_thickness?.choice.mm)
}

// These figures came from a third program, which was written before model.tests.
test "the example's water matches an independent calculation" {
  comparison = compared(Survey.example())
  expect comparison.candidates.map(it => it.trials.map(trial => trial.history.peak())) == [
    [73, 801, 1089, 1154, 1132], [49, 299, 375, 395, 388], [0, 126, 362, 489],
    [72, 668, 1057, 1116], [103, 144, 169], [60, 88, 100, 116],
  ]
  recommended = comparison.recommended else panic("something suits the example")
  expect Month.all.map(month => recommended.history.held(month))
    == [13, 84, 186, 297, 370, 395, 367, 281, 160, 0, 0, 0]
}

test "the best thickness is the thinnest that reaches the target, or else the thickest that passes" {
  // Wood fiber and calcium silicate get too wet, and foam reaches the target at 40 mm.
  expect best_thicknesses(Survey.example()) == [40, 80, 90, 50, 75, 40]
}

test "among those that reach the target, a breathable one wins, and then the driest" {
  expect compared(Survey.example()).recommended?.choice == Choice { system: :cork, mm: 80 }
  roomy = Survey {
    ..Survey.example(),
    space: Space { inside_mm: 100, outside_mm: 120, may_change_outside: true },
  }

  expect compared(roomy).recommended?.choice.system == :outer_wood_fiber
}

test "a millimeter less room changes the advice" {
  tight = Survey { ..Survey.example(), space: Space { inside_mm: 99 } }
  expect best_thicknesses(tight) == [40, 60, 90, 50, 75, 40]
  expect compared(tight).recommended?.choice == Choice { system: :foam, mm: 40 }
}

test "a heat loss that's shown as the target reaches it" {
  // 100 mm of calcium silicate gives this wall 0.4546 W/m²K.
  survey = Survey { ..Survey.blank(), signs: sound_signs, space: Space { inside_mm: 110 } }
  expect compared(survey).candidate(:calcium_silicate)?.best_thickness?.heat_loss
    == target_heat_loss
}

test "sealed linings trap the rain in an exposed wall" {
  setting = Setting { climate: :upland, exposure: :exposed }
  for candidate in compared(Survey { ..Survey.example(), setting, signs: sound_signs }).candidates {
    expect (candidate.best_thickness is not none) == candidate.system.is_breathable
  }
}

test "nothing is recommended for a wet room behind granite, or with no room to spare" {
  bathroom = Survey {
    wall: stripped_granite(),
    setting: Setting { room: :bathroom },
    signs: sound_signs,
    space: Space { inside_mm: 100 },
  }

  expect compared(bathroom).recommended is none
  expect compared(Survey { ..Survey.example(), space: Space { inside_mm: 0 } }).recommended is none
}

test "repairs come first, then open questions, then the wall's layers, and then the space" {
  plaster = Wall(Layer { material: :lime_plaster, mm: 200 })
  expect advise(Survey { wall: plaster, signs: Signs { has_tide_line: :yes } })
    == :repair_first([:rising_damp])
  expect advise(Survey { wall: plaster }) == :look_further([:tide_line, :outside, :stain])
  expect advise(Survey { wall: plaster, signs: sound_signs }) == :no_masonry
  expect advise(Survey { ..Survey.blank(), signs: sound_signs }) == :needs_space([:inside])
}

test "the space outside is only needed if the family would cover it, and 0 is an answer" {
  (space, missing) = each<(Space, List<Side>)>(
    (Space { outside_mm: 120 }, [:inside]),
    (Space { may_change_outside: true }, [:inside, :outside]),
    (Space { outside_mm: 120, may_change_outside: true }, [:inside]),
    (Space { inside_mm: 100, may_change_outside: true }, [:outside]),
    (Space { inside_mm: 0 }, []),
    (Space { inside_mm: 0, outside_mm: 0, may_change_outside: true }, []),
  )

  advice = advise(Survey { ..Survey.example(), space })
  expect if missing.is_empty() { advice is :compare(_) } else { advice == :needs_space(missing) }
}

test "a solid wall has 100 mm of masonry, over all of its layers" {
  var wall = Wall(Layer { material: :brick, mm: 60 })
  wall.insert(1, Layer { material: :lime_plaster, mm: 50 })
  wall.insert(2, Layer { material: :cob, mm: 39 })
  expect advise(Survey { ..Survey.example(), wall }) == :no_masonry
  wall.insert(0, Layer { material: :granite, mm: 1 })
  expect advise(Survey { ..Survey.example(), wall }) is :compare(_)
}

// The advice looks at two years. This checks that a best thickness is no wetter when its second
// year ends than when its first did, so that the years after it bring no surprise.
test "no best thickness gains water from year to year" (
  preset: Preset,
  setting: Setting,
  inside_mm: Spare,
  outside_mm: Spare,
  may_change_outside: Bool,
) {
  space = Space { inside_mm, outside_mm, may_change_outside }
  for wall in [preset.wall(), wall_of(preset.wall().layers(), inside: 1)] {
    for candidate in compared(Survey { wall, setting, signs: sound_signs, space }).candidates {
      if candidate.best_thickness is some(best) { expect best.history.yearly_gain() == 0 }
    }
  }
}

fn expect_plain_advice(survey: Survey) {
  (comparison, plain) = (compared(survey), plain_advice(survey))
  trials = comparison.candidates.flat_map(candidate => candidate.trials)
  expect trials.map(trial => trial.choice) == plain.tried.map(outcome => outcome.choice)
  for i, trial in trials {
    outcome = plain.tried[i]
    expect trial.choice.finished(survey.wall) == outcome.layers
    expect trial.choice.space_mm(survey.wall) == outcome.taken_mm
    expect trial.heat_loss == F64(outcome.hundredths) / 100.0
    expect trial.history.grams[..] == outcome.grams[..24]
    expect trial.wettest_mm == outcome.wettest_mm and trial.shortfall == outcome.shortfall
    expect trial.face.percents[..] == outcome.face_percents[..]
    if trial.shortfall is none { expect trial.history.peak() == outcome.peak() }
  }

  expect comparison.candidates.filter_map(candidate => candidate.best_thickness?.choice)
    == plain.best_thicknesses.map(outcome => outcome.choice)
  expect comparison.favorite?.choice == plain.favorite?.choice
  expect comparison.recommended?.choice == plain.recommended?.choice
}

test "any solid wall gets the model's figures, verdicts and recommendation" (seed: u32) {
  expect_plain_advice(drawn_survey(seed))
}

test "so does a wall that's stripped first" (seed: u32) {
  expect_plain_advice(stripped_survey(seed))
}

test "so does a family with any choice, which alters nothing but what's recommended" (
  seed: u32,
  has_ticks: Bool,
  system: System,
) {
  set_time_limit(120s)
  survey = sample_survey(seed, has_ticks: has_ticks)
  before = compared(survey)
  expect before.recommended == before.favorite
  choosing = Survey {
    ..survey,
    choice: Choice { system, mm: sizes(system)[Int(seed) % sizes(system).size] },
  }

  expect_plain_advice(choosing)
  after = compared(choosing)
  expect after
    == Comparison { ..before, recommended: after.recommended, set_aside: after.set_aside }
  if after.recommended is some(recommended) {
    expect before.trial(recommended.choice) == recommended
  }
}

test "so does each common wall, in each climate and room" {
  set_time_limit(120s)
  setting = Setting { climate: each(Climate.all), room: each(Room.all) }
  space = Space { inside_mm: 200, outside_mm: 200, may_change_outside: each(false, true) }
  wall = each(Preset.all.map(preset => preset.wall()) + [stripped_granite()])
  expect_plain_advice(Survey { wall, setting, signs: sound_signs, space })
}

// 90 mm of hemp-lime resists heat just as 130 mm of boards does, and each has 5 mm of plaster.
test "a choice that exactly ties with today's wall is no warmer, but a little better passes" {
  (boards_mm, shortfall) = each<(Int, Shortfall?)>((130, :no_warmer), (129, none))
  top_mm = each(20..40)
  boards = layers_of([(:boards, boards_mm - top_mm), (:boards, top_mm)])
  layers = layers_of([(:brick, 330), (:lime_plaster, 5)]) + boards
  survey = Survey { ..living_room(0), wall: wall_of(layers, inside: 3) }
  trial =
    compared(survey).trial(Choice { system: :hemp_lime, mm: 90 }) else panic("it suits the wall")
  expect trial.shortfall == shortfall
}

test "the family's choice is recommended only if it passes" {
  (system, mm, why) = each<(System, Thickness, Failure?)>(
    (:hemp_lime, 70, none),
    (:cork, 40, none),
    (:cork, 100, :falls_short(:too_thick)),
    (:wood_fiber, 60, :falls_short(:too_wet)),
    (:outer_wood_fiber, 80, :unsuitable(:keeps_outside)),
    (:cork, 33, :no_such_size),
  )

  (choice, cork) = (Choice { system, mm }, Choice { system: :cork, mm: 80 })
  comparison = compared(Survey { ..Survey.example(), choice })
  expect comparison.set_aside == why and comparison.favorite?.choice == cork
  expect (comparison.trial(choice) is none) == (why is some(:unsuitable(_) | :no_such_size))
  expect comparison.recommended?.choice == if why is none { choice } else { cork }
}
