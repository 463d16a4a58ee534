// Steps that the page tests share.
import test_tabs { BrowserTab, css }

pub fn choose(tab: BrowserTab, question: Str, answer: Str) {
  tab.click(css("#{question} span", text: answer))
}

pub fn chosen(tab: BrowserTab, question: Str) -> List<Text> {
  tab.texts(css("#{question} input:checked + span"))
}
