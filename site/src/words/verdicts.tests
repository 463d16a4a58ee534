import ../rules/advice { advise }
import ../rules/conditions { Setting }
import ../rules/insulation { Choice }
import ../rules/layers { Layer }
import ../rules/survey { Survey }
import ../rules/wall { Wall }

test "a wall that gains less than a gram a year isn't said to gain 0 g" {
  var wall = Wall(Layer { material: :granite, mm: 903 })
  wall.insert(1, Layer { material: :limestone, mm: 190 })
  setting = Setting { exposure: :exposed, room: :laundry, airing: :fan }
  survey = Survey { ..Survey.example(), wall, setting }
  :compare(comparison) = advise(survey) else panic("expected a comparison")
  trial = comparison.trial(Choice { system: :cork, mm: 80 }) else panic("cork suits the wall")
  expect trial.shortfall == :stays_wet and trial.history.held(:september) == 1
  expect explain_verdict(trial, survey) == "Water is left over at the end of both summers."
}
