import test_tabs { css, open_tab }
import ../helpers { choose, chosen }

with test_tabs

test "the room's answers are kept, and a steamy room is drawn with more vapor" {
  tab = open_tab("/?step=room")
  before = tab.count(css(".vapor circle"))
  choose(tab, "room", "Bathroom")
  choose(tab, "heating", "Barely")
  choose(tab, "airing", "Seldom")
  tab.reload()
  expect ["room", "heating", "airing"].flat_map(it => chosen(tab, it))
    == ["Bathroom", "Barely", "Seldom"]
  expect tab.texts(css(".scene .place")) == ["Outside", "Bathroom"]
  expect tab.count(css(".vapor circle")) > 2 * before
}

test "the weather's answers are kept, and an exposed wall is drawn with more rain" {
  tab = open_tab("/?step=weather")
  before = tab.count(css(".rain path"))
  choose(tab, "climate", "Cool, wet upland")
  choose(tab, "exposure", "Exposed")
  tab.reload()
  expect chosen(tab, "climate") + chosen(tab, "exposure") == ["Cool, wet upland", "Exposed"]
  expect tab.count(css(".rain path")) > 2 * before
}
