import test_tabs { css, open_tab, wait }
import ../helpers { choose, chosen, open_with, saved_survey, wall_total }
import ../rules/samples { drawn_survey }
import ../rules/survey { Survey }

with test_tabs

test "starting over clears the answers, and Undo can't erase a leak that's reported after it" {
  tab = open_with(Survey.example(), "wall")
  tab.click("Start over")
  tab.click("Damp")
  expect chosen(tab, "stain") == [] and tab.is_visible("Undo")
  choose(each(tab, open_tab("/?step=damp")), "outside", "Yes")
  expect not tab.is_visible("Undo") and chosen(tab, "outside") == ["Yes"]
}

test "however many buttons replace the answers, and however slowly, Undo brings back the family's" {
  set_time_limit(120s)
  buttons = ["Solid brick", "Rubble stone", "Start over"]
  own = drawn_survey(1)
  tab = open_with(own, "wall")
  for _ in 0..each(1..=3) {
    tab.click(each(buttons))
    wait(1m)
  }

  tab.click("Undo")
  expect saved_survey(tab) == own and not tab.is_visible("Undo")
}

test "Undo goes back no further than the family's last change, or an offer that they dismissed" {
  tab = open_with(drawn_survey(1), "wall")
  tab.click("Rendered cob")
  tab.click(each("Add a layer", "Remove layer 1", "Dismiss"))
  latest = saved_survey(tab)
  for label in ["Solid brick", "Undo"] { tab.click(label) }
  expect saved_survey(tab) == latest
}

test "Undo outlasts a visit to the example, and never brings back any of it" {
  own = drawn_survey(1)
  tab = open_with(own, "wall")
  for label in ["Start over", "See an example", "Wall", "Solid brick", "Remove layer 2", "Undo"] {
    tab.click(label)
  }

  expect saved_survey(tab) == own and not tab.is_visible(css(".example-note"))
}

test "only the latest removal is offered back" {
  tab = open_tab("/")
  tab.click("Remove layer 4")
  tab.click("Remove layer 2")
  tab.click("Undo")
  expect wall_total(tab) == "500 mm" and not tab.is_visible("Undo")
}

test "Undo isn't offered for a fresh start's wall, in the example, or with nothing to bring back" {
  (labels, is_offered) = each<(List<Str>, Bool)>(
    (["Solid brick"], false),
    (["Remove layer 2"], true),
    (["Solid brick", "Rendered cob"], true),
    (["Solid brick", "Rendered cob", "Solid brick"], false),
    (["Solid brick", "See an example", "Wall", each("Rendered cob", "Remove layer 2")], false),
  )

  tab = open_tab("/")
  for label in labels { tab.click(label) }
  expect tab.is_visible("Undo") == is_offered
}
