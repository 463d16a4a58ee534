import test_tabs { BrowserTab, css, open_tab }
import ../helpers { choose, chosen, open_with, read_sheet, saved_survey, text, verdict }
import ../rules/damp { Foil, Place, Reply, Signs, Stain, Timing }
import ../rules/samples { living_room }
import ../rules/survey { Survey }

with test_tabs

fn follow_ups(tab: BrowserTab) -> List<Text> { tab.texts(css(".follow-up legend")) }

fn marks(tab: BrowserTab) -> List<Text> { tab.texts(css(".marks text")) }

test "nothing is answered for the family, and nothing is drawn" {
  tab = open_tab("/?step=damp")
  expect tab.count(css("input:checked")) == 0 and follow_ups(tab) == [] and marks(tab) == []
}

test "mold in cold corners is named as condensation" {
  tab = open_tab("/?step=damp")
  choose(tab, "stain", "Black mold")
  expect follow_ups(tab) == ["When is it at its worst?"] and marks(tab) == ["Cause unknown"]
  choose(tab, "timing", "In cold weather, even when it's dry")
  choose(tab, "place", "In corners, by windows or behind furniture")
  expect follow_ups(tab) == ["When is it at its worst?", "Where is it?"]
  expect tab.has_text(css(".finding"), "looks like condensation") and marks(tab) == ["Condensation"]
}

test "a patch that's always damp is traced through the pipes to the foil test" {
  tab = open_tab("/?step=damp")
  choose(tab, "stain", "A damp or brown patch")
  choose(tab, "timing", "It's always damp")
  choose(tab, "pipe", "Yes")
  expect marks(tab) == ["Leaking pipe"] and follow_ups(tab).size == 2
  choose(tab, "pipe", "No")
  choose(tab, "foil", "The wall side")
  expect tab.has_text(css(".finding"), "looks like a leak") and marks(tab) == ["Leak"]

  // The wet foil stays in sight, and still counts, when an earlier answer changes.
  choose(tab, "timing", "In cold weather, even when it's dry")
  expect chosen(tab, "foil") == ["The wall side"] and marks(tab) == ["Leak"]
  choose(tab, "stain", "Nothing")
  expect follow_ups(tab) == [] and marks(tab) == []
}

test "a dry patch that wets no foil is an old stain, and gets the same advice as none" {
  tab = open_with(living_room(100), "advice")
  with_no_stain = text(tab, ".verdict")
  tab.click("Damp")
  choose(tab, "stain", "A damp or brown patch")
  choose(tab, "timing", "It's dry and never changes")
  choose(tab, "foil", "Neither")
  finding = "The stain looks like an old one, whose cause has gone."
  expect text(tab, ".finding") == finding and marks(tab) == ["Old stain"]
  tab.click("Advice")
  expect verdict(tab) == "80 mm of cork board, inside" and text(tab, ".verdict") == with_no_stain
  expect text(tab, ".drying").starts_with("Water peaks at 207 g/m² in February")
  tab.click("Surveyor")
  expect read_sheet(tab).fact("Damp").ends_with(finding)
}

test "a tide line brings a question about the ground" {
  tab = open_tab("/?step=damp")
  choose(tab, "outside", "Yes")
  choose(tab, "tide", "Yes")
  choose(tab, "ground", "Yes")
  expect marks(tab) == ["Water gets in", "Rising damp"] and tab.count(css(".bank")) == 1
  choose(tab, "tide", "No")
  expect marks(tab) == ["Water gets in"] and tab.count(css(".bank")) == 0
}

// The claims are about the saved answers, so those have to be the ones that were given.
test "each answer is saved as it's given, and changes no other" {
  set_time_limit(120s)
  start = Signs {
    has_tide_line: :yes,
    stain: :patch,
    timing: :cold_weather,
    has_wet_pipe: :no,
    foil: :dry,
  }

  (question, choices) = each(
    ("outside", Reply.all.map(it => (it.label, Signs { ..start, has_outside_fault: it }))),
    ("tide", Reply.all.map(it => (it.label, Signs { ..start, has_tide_line: it }))),
    ("ground", Reply.all.map(it => (it.label, Signs { ..start, has_high_ground: it }))),
    ("stain", Stain.all.map(it => (it.label, Signs { ..start, stain: it }))),
    ("timing", Timing.all.map(it => (it.label, Signs { ..start, timing: it }))),
    ("place", Place.all.map(it => (it.label, Signs { ..start, place: it }))),
    ("pipe", Reply.all.map(it => (it.label, Signs { ..start, has_wet_pipe: it }))),
    ("foil", Foil.all.map(it => (it.label, Signs { ..start, foil: it }))),
  )

  tab = open_with(Survey { ..Survey.blank(), signs: start }, "damp")
  for (label, expected) in choices {
    choose(tab, question, label)
    expect saved_survey(tab) == Survey { ..Survey.blank(), signs: expected }
    expect chosen(tab, question) == [label]
  }
}
