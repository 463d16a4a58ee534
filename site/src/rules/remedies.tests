import ./conditions { Setting }
import ./insulation { Side, Space }
import ./layers { Layer }
import ./samples { drawn_survey, stripped_granite }
import ./wall { Preset }

fn found(survey: Survey) -> List<Remedy> { remedies(survey).map(((remedy, _)) => remedy) }

test "only the changes that would help are offered" {
  example = Survey.example()
  expect found(Survey { ..example, space: Space { inside_mm: 20 } })
    == [:spare_more, :cover_outside]

  var papered = Survey.example()
  papered.wall.insert(4, Layer { material: :vinyl, mm: 1 })
  expect found(papered) == [:strip_lining, :cover_outside]

  // A fan is enough for this bathroom, unless it's so damp that it already has mold.
  var bathroom = Survey {
    ..example,
    wall: stripped_granite(),
    setting: Setting { room: :bathroom },
  }

  expect found(bathroom) == [:cover_outside]
  bathroom.signs.stain = :clean
  expect found(bathroom) == [:add_fan, :cover_outside]
}

test "nothing gets round a leak" {
  var leaking = Survey.example()
  leaking.signs.timing = :after_rain
  expect found(leaking) == []
}

test "stripping takes off every layer inside the masonry, and none outside it" {
  var survey = Survey { ..Survey.example(), wall: Preset.cob.wall() }
  survey.wall.insert(3, Layer { material: :vinyl, mm: 1 })
  expect with_remedy(survey, :strip_lining).wall.layers().map(layer => layer.material)
    == [:lime_render, :cob]

  // With no masonry to strip back to, the wall is left whole.
  survey.wall.set(1, Layer { material: :boards, mm: 18 })
  expect with_remedy(survey, :strip_lining) == survey
}

// The remedy is tried with 200 mm, but the page names the space that its choice takes.
test "sparing just the space that a choice takes is enough to get it" (seed: u32, side: Side) {
  var survey =
    with_remedy(drawn_survey(seed), if side == :inside { :spare_more } else { :cover_outside })
  choice = recommendation(survey) else return
  if choice.system.side != side { return }
  match side {
    :inside => survey.space.inside_mm = choice.space_mm(survey.wall)
    :outside => survey.space.outside_mm = choice.space_mm(survey.wall)
  }

  expect recommendation(survey) == choice
}
