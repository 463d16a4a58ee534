// Steps that the page tests share.
import json
import test_tabs { BrowserTab, css, open_tab }
import ./rules/layers { Side }
import ./rules/survey { Survey }
import ./words/sheet as wording { caveat }

pub fn text(tab: BrowserTab, selector: Str) -> Text { tab.texts(css(selector)).join(" ") }

// Returns the heading of the Advice step, which names the recommendation if there is one.
pub fn verdict(tab: BrowserTab) -> Text { text(tab, ".verdict h2") }

// Returns all that "What would change that" says, once it has seen that nothing is recommended.
pub fn offered_changes(tab: BrowserTab) -> List<Text> {
  expect verdict(tab) == "Leave this wall as it is, for now"
  tab.texts(css(".tasks strong, .tasks p"))
}

pub fn choose(tab: BrowserTab, question: Str, answer: Str) {
  tab.click(css("#{question} span", text: answer))
}

pub fn chosen(tab: BrowserTab, question: Str) -> List<Text> {
  tab.texts(css("#{question} input:checked + span"))
}

// Answers the Damp step for a wall with no fault outside, tide line or stain.
pub fn rule_out_damp(tab: BrowserTab) {
  choose(tab, "outside", "No")
  choose(tab, "tide", "No")
  choose(tab, "stain", "Nothing")
}

pub fn set_thickness(tab: BrowserTab, layer: Int, typed: Str) {
  tab.type("Thickness of layer {layer}", typed)
  tab.press("enter")
}

pub fn wall_total(tab: BrowserTab) -> Text { text(tab, ".wall-total strong") }

pub fn drawn_spaces(tab: BrowserTab) -> List<Text> { tab.texts(css(".zone text")) }

// Ticks or unticks a layer on the Space step.
pub fn toggle(tab: BrowserTab, side: Side, layer: Str) {
  tab.click(css(".finishes[data-side={side.name}] span", text: layer))
}

pub fn ticked(tab: BrowserTab) -> List<Text> { tab.texts(css(".finishes input:checked + span")) }

// Opens a step with these answers already saved.
pub fn open_with(survey: Survey, step: Str) -> BrowserTab {
  tab = open_tab("/")
  tab.store(:local, "survey", json.encode(survey))
  tab.visit("/?step={step}")
  tab
}

pub fn saved_survey(tab: BrowserTab) -> Survey {
  json.try_decode<Survey>(tab.stored(:local, "survey") else "") else panic("no answers are saved")
}

// The sheet as the Surveyor step shows it. Each fact is a topic and its text.
pub data Sheet { facts: List<(Text, Text)>, questions: List<Text> }

const usual_topics: List<Text> = ["Wall", "Room", "Weather", "Damp", "Space", "Advice"]

const topics_in_order: List<Text> = [
  "Wall", "Comes off", "Room", "Weather", "Damp", "Space", "Advice", "Warning", "Choice", "Mold",
]

// Tests look a fact up by its topic, so the order is checked here.
pub fn read_sheet(tab: BrowserTab) -> Sheet {
  (topics, texts) = (tab.texts(css(".facts dt")), tab.texts(css(".facts dd")))
  expect topics == topics_in_order.filter(topic => usual_topics.has(topic) or topics.has(topic))
  expect texts.size == topics.size
  Sheet {
    facts: List.filled_by(topics.size, i => (topics[i], texts[i])),
    questions: tab.texts(css(".to-ask li")),
  }
}

// Returns the sheet, once it has seen that "Copy as text" gives all of it and nothing else.
pub fn read_and_copy_sheet(tab: BrowserTab) -> Sheet {
  sheet = read_sheet(tab)
  var expected = tab.texts(css(".example-note")).map(note => "{note}\n\n").join("")
  for (topic, said) in sheet.facts { expected.add("{topic}: {said}\n") }
  expected.add("\nOur questions:\n")
  for i, question in sheet.questions { expected.add("{i + 1}. {question}\n") }
  tab.click("Copy as text")
  expect tab.copied() == "{expected}\n{caveat}\n"
  sheet
}

pub fn Sheet.fact(self, topic: Str) -> Text {
  @facts.first_where(fact => fact.0 == topic)?.1 else panic("the sheet has no \"{topic}\"")
}

// Returns the facts that not every sheet has, each after its topic.
pub fn Sheet.extras(self) -> List<Text> {
  @facts.filter(fact => not usual_topics.has(fact.0)).map(fact => "{fact.0}: {fact.1}")
}

pub fn Sheet.mentions(self, words: Str) -> Bool {
  (@facts.map(fact => fact.1) + @questions).any(line => line.contains(words))
}
