import test_tabs { css, open_tab }

test "the page opens on a stone wall" with test_tabs {
  tab = open_tab("/")
  expect tab.texts(css("h1")) == ["Insulating an Old Wall"]
  expect tab.count(css(".scene .band")) == 4
}
