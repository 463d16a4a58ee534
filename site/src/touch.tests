// On a phone, a finger that lands on a slider may only be there to scroll.
import json
import random
import test_tabs { BrowserTab, css, open_blank_tab }
import ./helpers { drawn_spaces, saved_survey, verdict }
import ./rules/layers { Side }
import ./rules/samples { living_room }
import ./rules/space { Space, Spare }
import ./rules/survey { Survey }

with test_tabs

fn open_phone(survey: Survey) -> BrowserTab {
  tab = open_blank_tab()
  tab.add_touch_screen()
  tab.resize(390, 664)
  tab.store(:local, "survey", json.encode(survey))
  tab.visit("/?step=space")
  tab
}

// Puts a finger on a slider, this share of the way along, and moves it by each of these offsets
// from there. Returns whether the page scrolled.
fn slide(tab: BrowserTab, side: Side, share: F64, moves: [(F64, F64)]) -> Bool {
  slider = "Space {side.name}"
  box = tab.bounding_box(slider)
  (x, y) = (share * box.width, box.height / 2.0)
  tab.finger_down(slider, x, y)
  top = tab.bounding_box(slider).y
  for (right, down) in moves { tab.finger_move(slider, x + right, y + down) }
  tab.finger_up()
  tab.bounding_box(slider).y != top
}

test "a swipe up from the slider's track scrolls the page, and leaves the space alone" {
  set_time_limit(120s)
  tab = open_phone(living_room(60))
  expect slide(tab, :inside, 0.8, [(0.0, -150.0)])
  expect tab.value("Space inside, in millimeters") == "60" and tab.value("Space inside") == "60"
  tab.click("Next: Advice")
  expect verdict(tab) == "40 mm of foil-faced foam board, inside"
}

test "dragging the knob to the right end gives 200" {
  set_time_limit(120s)
  tab = open_phone(living_room(60))
  expect not slide(tab, :inside, 0.3, [(200.0, 0.0)])
  expect tab.value("Space inside, in millimeters") == "200"
    and saved_survey(tab) == living_room(200)
}

fn with_spaces(mm: Spare?) -> Survey {
  Survey {
    ..living_room(0),
    space: Space { inside_mm: mm, outside_mm: mm, may_change_outside: true },
  }
}

fn expect_shown(tab: BrowserTab, side: Side, mm: Spare?) {
  expect tab.value("Space {side.name}, in millimeters") == (mm.map(it => "{it}") else "")
  expect tab.value("Space {side.name}") == "{mm else 0}"
}

test "no touch that scrolls the page changes a space or gives one, even for a moment" {
  set_time_limit(120s)
  (side, mm, seed) = (each(Side.all), each<Spare?>(60, none), each(0..8))
  var rng = random.new(seed)

  // The first two start on the knob. Each may wobble, slant, or turn aside once it's scrolling.
  share = if seed < 2 { 0.03 + F64(mm else 0) / 210.0 } else { 0.1 + 0.8 * rng.float() }
  inward = if share < 0.5 { 1.0 } else { -1.0 }
  (wobble, slant, turn) = (rng.float() - 0.5, inward * rng.float(), inward * rng.float())
  moves = [(8.0 * wobble, -3.0), (45.0 * slant, -60.0), (120.0 * turn, -70.0)]
  tab = open_phone(with_spaces(mm))
  always(() => saved_survey(tab) == with_spaces(mm), () => expect slide(tab, side, share, moves))
  expect_shown(tab, side, mm)

  // The slider still works afterward.
  tab.press_in("Space {side.name}", "right")
  expect saved_survey(tab).space.on(side) == (mm else 0) + 1
}

test "nor does a second finger, that lands on the slider while the first is scrolling" {
  set_time_limit(120s)
  tab = open_phone(with_spaces(60))
  (heading, top) = (css("h2"), tab.bounding_box(css("h2")).y)
  tab.finger_down(heading, 20.0, 10.0)
  tab.finger_move(heading, 20.0, -50.0)
  tab.finger_down("Space inside", 180.0, 8.0, finger: 2)
  for finger in each([1, 2], [2, 1]) { tab.finger_up(finger: finger) }
  expect tab.bounding_box(heading).y < top and saved_survey(tab) == with_spaces(60)
  expect_shown(tab, :inside, 60)
}

test "a swipe at about 45 degrees either scrolls or sets the space, and never both" {
  set_time_limit(120s)
  tab = open_phone(with_spaces(60))
  has_scrolled = slide(tab, :inside, 0.5, [(80.0, each(-79.0, -80.0, -81.0)), (130.0, -80.0)])
  mm = if has_scrolled { 60 } else { 200 }
  expect saved_survey(tab).space.inside_mm == mm
  expect_shown(tab, :inside, mm)
}

test "a tap or a drag along a slider sets the space, however short it is" {
  set_time_limit(120s)
  (side, mm) = (each(Side.all), each<Spare?>(60, none))
  moves = each<List<(F64, F64)>>([], [(18.0, 0.0)], [(-40.0, 10.0), (30.0, -80.0)])
  tab = open_phone(with_spaces(mm))
  width = tab.bounding_box("Space {side.name}").width
  expect not slide(tab, side, 0.5 - (moves.last()?.0 else 0.0) / width, moves)
  expect saved_survey(tab).space.on(side) == 100
  expect_shown(tab, side, 100)
}

test "the drawing follows a drag as it goes, by a finger or a mouse" {
  set_time_limit(120s)
  tab = open_phone(living_room(60))
  (slider, is_finger) = ("Space inside", each(true, false))
  box = tab.bounding_box(slider)
  (x, y) = (each(0.3, 0.7) * box.width, box.height / 2.0)
  if is_finger {
    tab.finger_down(slider, x, y)
    tab.finger_move(slider, box.width, y)
  } else {
    tab.point_at(slider, x, y)
    tab.pointer_down()
    tab.point_at(slider, box.width, y)
  }

  expect drawn_spaces(tab) == ["200 mm"] and saved_survey(tab) == living_room(200)
}

// A finger on the slider doesn't take the cursor out of the field.
test "a drag replaces a space that's being typed, and a scroll doesn't" {
  set_time_limit(120s)
  (right, down, mm) = each((200.0, 0.0, 200), (0.0, -60.0, 45))
  tab = open_phone(living_room(each(60, 200)))
  tab.type("Space inside, in millimeters", "45")
  _ = slide(tab, :inside, 0.5, [(right, down)])
  expect tab.value("Space inside, in millimeters") == "{mm}"
  tab.click("Next: Advice")
  expect saved_survey(tab) == living_room(mm)
}
