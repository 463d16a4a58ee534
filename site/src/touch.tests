// On a phone, a finger that lands on a slider may only be there to scroll.
import json
import test_tabs { BrowserTab, css, open_blank_tab }
import ./helpers { saved_survey }
import ./rules/insulation { Side, Space }
import ./rules/samples { living_room }
import ./rules/survey { Survey }

with test_tabs

fn open_phone(survey: Survey) -> BrowserTab {
  tab = open_blank_tab()
  tab.add_touch_screen()
  tab.resize(390, 664)
  tab.store(:local, "survey", json.encode(survey))
  tab.visit("/?step=space")
  tab
}

// Puts a finger on a slider, this share of the way along, and moves it by each of these offsets
// from there. Returns whether the page scrolled.
fn slide(tab: BrowserTab, side: Side, share: F64, moves: [(F64, F64)]) -> Bool {
  slider = "Space {side.name}"
  box = tab.bounding_box(slider)
  (x, y) = (share * box.width, box.height / 2.0)
  tab.finger_down(slider, x, y)
  top = tab.bounding_box(slider).y
  for (right, down) in moves { tab.finger_move(slider, x + right, y + down) }
  tab.finger_up()
  tab.bounding_box(slider).y != top
}

test "a swipe up from the slider's track scrolls the page, and leaves the space alone" {
  set_time_limit(120s)
  tab = open_phone(living_room(60))
  expect slide(tab, :inside, 0.8, [(0.0, -150.0)])
  expect tab.value("Space inside, in millimeters") == "60" and tab.value("Space inside") == "60"
  tab.click("Next: Advice")
  expect tab.texts(css(".verdict h2")) == ["40 mm of foil-faced foam board, inside"]
}

test "dragging the knob to the right end gives 200" {
  set_time_limit(120s)
  tab = open_phone(living_room(60))
  expect not slide(tab, :inside, 0.3, [(200.0, 0.0)])
  expect tab.value("Space inside, in millimeters") == "200"
    and saved_survey(tab) == living_room(200)
}
