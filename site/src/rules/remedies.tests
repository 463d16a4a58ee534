import ./conditions { Setting }
import ./layers { Layer, Side }
import ./model_advice { plain_advice }
import ./samples { living_room, sample_survey, stripped_granite, stripped_survey }
import ./space { Space }
import ./wall { Preset }

fn found(survey: Survey) -> List<Remedy> { remedies(survey).map(((remedy, _)) => remedy) }

test "only the changes that would help are offered" {
  example = Survey.example()
  expect found(Survey { ..example, space: Space { inside_mm: 20 } })
    == [:strip(:inside, 1), :spare_more, :cover_outside]

  var papered = Survey.example()
  papered.wall.insert(4, Layer { material: :vinyl, mm: 1 })
  expect found(papered) == [:strip(:inside, 1), :cover_outside]

  // A fan is enough for this bathroom, unless it's so damp that it already has mold.
  var bathroom = Survey {
    ..example,
    wall: stripped_granite(),
    setting: Setting { room: :bathroom },
  }

  expect found(bathroom) == [:cover_outside]
  bathroom.signs.stain = :clean
  expect found(bathroom) == [:add_fan, :cover_outside]
}

test "nothing gets round a leak" {
  var leaking = Survey.example()
  leaking.signs.timing = :after_rain
  expect found(leaking) == []
}

test "stripping takes off only the layers that it names, and none on the other face" {
  var survey = Survey { ..Survey.example(), wall: Preset.cob.wall() }
  survey.wall.insert(3, Layer { material: :vinyl, mm: 1 })
  expect with_remedy(survey, :strip(:inside, 2)).wall.kept().map(layer => layer.material)
    == [:lime_render, :cob]

  // With no masonry to strip back to, the wall is left whole.
  survey.wall.set(1, Layer { material: :boards, mm: 18 })
  expect with_remedy(survey, :strip(:inside, 2)) == survey
}

test "each face gets the fewest layers that the model finds enough" (seed: u32, side: Side) {
  set_time_limit(120s)
  survey = stripped_survey(seed)
  enough = survey.wall.ways_to_strip(side).filter_map(count => {
    var changed = copy survey
    changed.wall.strip(side, count)
    (Remedy.strip(side, count), try plain_advice(changed).recommended?.choice)
  })

  listed = remedies(survey).filter(entry => entry.0 is :strip(face, _) and face == side)
  expect listed == enough[..min(1, enough.size)]
}

// The remedy is tried with 200 mm, but the page names the space that its choice takes.
test "sparing just the space that a choice takes is enough to get it" (
  seed: u32,
  has_ticks: Bool,
  side: Side,
) {
  var survey = with_remedy(
    sample_survey(seed, has_ticks: has_ticks),
    if side == :inside { :spare_more } else { :cover_outside },
  )
  choice = recommendation(survey) else return
  if choice.system.side != side { return }

  // A choice that gives space back needs none.
  needed = max(0, choice.space_mm(survey.wall))
  match side {
    :inside => survey.space.inside_mm = needed
    :outside => survey.space.outside_mm = needed
  }

  expect recommendation(survey) == choice
}

test "a change names the family's choice, if that would then be recommended" {
  hemp_lime = Choice { system: :hemp_lime, mm: 70 }
  expect remedies(Survey { ..living_room(0), choice: hemp_lime }) == [
    (Remedy.spare_more, hemp_lime),
    (Remedy.cover_outside, Choice { system: :outer_wood_fiber, mm: 80 }),
  ]
}
