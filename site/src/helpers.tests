// Steps that the page tests share.
import json
import test_tabs { BrowserTab, css, open_tab }
import ./rules/insulation { Side }
import ./rules/survey { Survey }

pub fn text(tab: BrowserTab, selector: Str) -> Text { tab.texts(css(selector)).join(" ") }

// Returns the heading of the Advice step, which names the recommendation if there is one.
pub fn verdict(tab: BrowserTab) -> Text { text(tab, ".verdict h2") }

pub fn choose(tab: BrowserTab, question: Str, answer: Str) {
  tab.click(css("#{question} span", text: answer))
}

pub fn chosen(tab: BrowserTab, question: Str) -> List<Text> {
  tab.texts(css("#{question} input:checked + span"))
}

// Answers the Damp step for a wall with no fault outside, tide line or stain.
pub fn rule_out_damp(tab: BrowserTab) {
  choose(tab, "outside", "No")
  choose(tab, "tide", "No")
  choose(tab, "stain", "Nothing")
}

// Ticks or unticks a layer on the Space step.
pub fn toggle(tab: BrowserTab, side: Side, layer: Str) {
  tab.click(css(".finishes[data-side={side.name}] span", text: layer))
}

pub fn ticked(tab: BrowserTab) -> List<Text> { tab.texts(css(".finishes input:checked + span")) }

// Opens a step with these answers already saved.
pub fn open_with(survey: Survey, step: Str) -> BrowserTab {
  tab = open_tab("/")
  tab.store(:local, "survey", json.encode(survey))
  tab.visit("/?step={step}")
  tab
}

pub fn saved_survey(tab: BrowserTab) -> Survey {
  json.try_decode<Survey>(tab.stored(:local, "survey") else "") else panic("no answers are saved")
}
