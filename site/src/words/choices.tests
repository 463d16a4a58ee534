import ../rules/advice { advise }
import ../rules/conditions { Setting }
import ../rules/survey { Survey }
import ../rules/wall { Wall }

test "a place is named by the layers that meet there" {
  layers = [Layer { material: :granite, mm: 400 }, Layer { material: :cork, mm: 40 }]
  expect [0, 399, 400, 401, 440].map(mm => describe_place(layers, mm)) == [
    "on the outer face", "inside the granite", "between the granite and the cork",
    "inside the cork", "on the room's face",
  ]
}

test "a wall that gains less than a gram a year isn't said to gain 0 g" {
  var wall = Wall(Layer { material: :granite, mm: 903 })
  wall.insert(1, Layer { material: :limestone, mm: 190 })
  setting = Setting { exposure: :exposed, room: :laundry, airing: :fan }
  survey = Survey { ..Survey.example(), wall, setting }
  :compare(comparison) = advise(survey) else panic("expected a comparison")
  trial = comparison.trial(Choice { system: :cork, mm: 80 }) else panic("cork suits the wall")
  expect trial.shortfall == :stays_wet and trial.history.held(:september) == 1
  expect explain_verdict(trial, survey) == "Water is left over at the end of both summers."
}
