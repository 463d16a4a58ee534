// Whatever is typed as a measurement is either taken or refused aloud, however the field is left.
import random
import test_tabs { BrowserTab, css, open_tab, wait }
import ./helpers {
  drawn_spaces, open_with, read_sheet, saved_survey, set_thickness, text, verdict, wall_total,
}
import ./rules/layers { Layer, Thickness }
import ./rules/samples { living_room }
import ./rules/space { Space, Spare }
import ./rules/survey { Survey }

with test_tabs

table Field | step: Str | label: Str                      | most: Int {
  inside    | "Space"   | "Space inside, in millimeters"  | 200
  outside   | "Space"   | "Space outside, in millimeters" | 200
  thickness | "Wall"    | "Thickness of layer 2"          | 1500
}

// A phone may never come back to a tab that's hidden, or say that it has closed it.
type Exit = enter | tab_key | next_step | back | forward | reload | other_page | hide | close

// `taken` is what the text rounds to, or none if it isn't a number of millimeters.
fn expect_entry(field: Field, typed: Str, taken: Int?, exit: Exit) {
  space = Space { inside_mm: 71, outside_mm: 93, may_change_outside: true }
  var expected = Survey { ..Survey.example(), space }
  var tab = open_with(expected, "room")
  for label in [field.step, "Weather"] { tab.click(label) }
  tab.back()
  tab.type(field.label, typed)
  match exit {
    :enter => tab.press("enter")
    :tab_key => tab.press("tab")
    :next_step => tab.click(css(".step-buttons .primary"))
    :back => tab.back()
    :forward => tab.forward()
    :reload => tab.reload()
    :other_page => tab.visit("/?step=damp")
    :hide => tab.hide()
    :close => {
      tab.close()
      tab = open_tab("/")
    }
  }

  spare = if taken is some(mm) { Spare.of(mm) } else { none }
  thickness = if taken is some(mm) { Thickness.of(mm) } else { none }
  match field {
    :inside => expected.space.inside_mm = spare
    :outside => expected.space.outside_mm = spare
    :thickness => expected.wall.set(1, Layer { material: :rubble, mm: thickness else 120 })
  }

  expect saved_survey(tab) == expected
  is_refused = if field == :thickness { thickness is none } else { spare is none and typed != "" }
  least = if field == :thickness { 1 } else { 0 }
  what_to_type = "Type a number of millimeters from {least} to {field.most}."
  if exit == :hide { tab.show() }
  if exit is not :reload | :other_page | :close {
    expect tab.has_text(css(".notices"), what_to_type) == is_refused
    expect tab.has_text(css(".notices"), "stays at 120 mm") == (is_refused and field == :thickness)
  }

  if not tab.is_visible(field.label) { tab.click(field.step) }
  shown = if field == :thickness { "{thickness else 120}" } else { spare.map(mm => "{mm}") else "" }
  expect tab.value(field.label) == shown
  if field == :thickness {
    expect wall_total(tab) == "{400 + (thickness else 120)} mm"
  } else {
    spaces = [expected.space.outside_mm else 0, expected.space.inside_mm else 0]
    expect drawn_spaces(tab) == spaces.filter(mm => mm > 0).map(mm => "{mm} mm")
  }
}

test "a drawn measurement is rounded, and then taken if it's in range" {
  set_time_limit(120s)
  field = each(Field.all)
  seed = each(0..2 * Exit.all.size)
  var rng = random.new(seed)

  // Half of them are at the ends of the range.
  whole = if rng.below(2) == 0 { rng.below(field.most) } else { [0, field.most][rng.below(2)] }
  hundredths = rng.below(100)
  unit = ["", "mm", " mm"][rng.below(3)]
  is_rounded_up = field == :thickness and hundredths >= 50
  taken = if is_rounded_up { whole + 1 } else { whole }
  expect_entry(
    field,
    "{whole}.{hundredths.zero_pad(2)}{unit}",
    taken,
    Exit.all[seed % Exit.all.size],
  )
}

test "anything else is refused, and an empty space is just not given" {
  set_time_limit(120s)
  expect_entry(each(Field.all), each("", "6 cm", "-1", "1501"), none, each(Exit.all))
}

test "a figure that's only just out of range is refused too, as is a word" {
  (field, typed) = each<(Field, Str)>(
    (:inside, "201"),
    (:inside, "-0.5"),
    (:thickness, "0"),
    (:thickness, "-5"),
    (:thickness, "1500.5"),
    (:thickness, "thick"),
  )

  expect_entry(field, typed, none, :tab_key)
}

test "a thickness is rounded, and one that's refused leaves the layer as it was" {
  tab = open_tab("/")
  set_thickness(tab, 4, "12.5")
  expect tab.value("Thickness of layer 4") == "13" and wall_total(tab) == "513 mm"
  set_thickness(tab, 4, each("0.4", "thin"))
  expect tab.value("Thickness of layer 4") == "13" and wall_total(tab) == "513 mm"
  expect tab.has_text(css(".notices"), "layer 4 stays at 13 mm")
}

test "on a phone, a refusal doesn't land on the Next that brought it" {
  tab = open_with(Survey.example(), each("wall", "space"))
  tab.resize(360, 740)
  is_wall = tab.is_visible("Thickness of layer 4")
  tab.type(if is_wall { "Thickness of layer 4" } else { "Space inside, in millimeters" }, "6 cm")
  tab.click(css(".step-buttons .primary"))
  expect tab.address().ends_with(if is_wall { "room" } else { "advice" })
  wait(1s)
  expect 0.0 <= tab.bounding_box(css(".toast")).y < 100.0
}

const space_inside = "Space inside, in millimeters"

// Goes from the advice to type another space inside, and comes back with the cursor still in it.
fn retype_space(typed: Str, way: Exit) -> BrowserTab {
  tab = open_with(living_room(100), "advice")
  expect verdict(tab) == "80 mm of cork board, inside"
  tab.click("Space")
  tab.type(space_inside, typed)
  if way == :reload { tab.reload() }
  if way == :next_step { tab.click("Next: Advice") } else { tab.back() }
  tab
}

test "the advice and the sheet are for the space that was typed, by Next, Back or a reload" {
  (typed, spare, foam, taken) =
    each(("60", 60, 40, 59), ("60 mm", 60, 40, 59), ("60.9", 60, 40, 59), ("58.9", 58, 25, 44))

  tab = retype_space(typed, each<Exit>(:next_step, :back, :reload))
  expect verdict(tab) == "{foam} mm of foil-faced foam board, inside"
  expect tab.texts(css(".verdict dd"))[2..] == ["{taken} mm", "Of the {spare} mm you can spare"]
  tab.click("Surveyor")
  expect read_sheet(tab).fact("Space") == "{spare} mm inside. The outside won't be covered."
  tab.click("Space")
  expect tab.value(space_inside) == "{spare}"
}

test "a refused space takes the advice away, and the family is told what to type" {
  tab = retype_space(each("6 cm", "250", "600"), each<Exit>(:next_step, :back))
  refusal = "The space inside wasn't taken. Type a number of millimeters from 0 to 200."
  expect verdict(tab) == "Give the space inside first" and tab.has_text(css(".notices"), refusal)
  if each(false, true) { tab.reload() }
  expect verdict(tab) == "Give the space inside first" and not tab.screen().contains("cork")
  tab.click("Surveyor")
  expect read_sheet(tab).fact("Space").starts_with("Inside: not answered.")
  expect not tab.screen().contains("cork")
}

test "a refusal goes when the space is given, and takes no Undo away meanwhile" {
  tab = open_with(living_room(100), "wall")
  for label in ["Start over", "Space"] { tab.click(label) }
  tab.type(space_inside, "6 cm")
  tab.press("enter")
  expect tab.has_text(css(".notices"), "wasn't taken") and tab.is_visible("Undo")
  expect tab.value(space_inside) == ""
  tab.type("Space inside", "60")
  expect not tab.has_text(css(".notices"), "wasn't taken")
}

test "a refusal goes when that thickness is put right, and not when another is typed" {
  tab = open_tab("/")
  set_thickness(tab, 4, "thin")
  set_thickness(tab, 1, "210")
  expect tab.has_text(css(".notices"), "layer 4 stays at 20 mm")
  set_thickness(tab, 4, "20.2 mm")
  expect not tab.has_text(css(".notices"), "layer 4") and tab.value("Thickness of layer 4") == "20"
}

test "a thickness counts on the way Forward, and no part of a refused one does" {
  (typed, way, old_mm) = each(
    ("350", "forward", 670),
    ("3500", "forward", 520),
    ("3500", "next", 520),
    ("3500", "reload", 520),
  )

  tab = open_with(living_room(100), "wall")
  tab.click("Advice")
  tab.back()
  tab.type("Thickness of layer 1", typed)
  match way {
    "forward" => tab.forward()
    "next" => tab.click("Next: Room")
    else => tab.reload()
  }

  if way != "forward" { tab.click("Advice") }
  expect tab.texts(css(".sum")) == ["{old_mm} mm old + 100 mm new = {old_mm + 100} mm"]
}

test "nothing is taken a key at a time, so a refused thickness leaves Undo on offer" {
  tab = open_with(living_room(100), "room")
  for label in ["Wall", "Solid brick"] { tab.click(label) }
  brick = saved_survey(tab)
  always(
    () => saved_survey(tab) == brick,
    () => {
      tab.type("Thickness of layer 1", each("3500", "330"))
      tab.back()
    },
  )

  expect tab.is_visible("Undo")
}

test "the last figure that's given counts, and not one that was typed before it" {
  tab = open_with(living_room(100), "advice")
  tab.click("Space")
  tab.type(space_inside, "60")
  match each("slider", "other tab", "keys") {
    "slider" => tab.type("Space inside", "100")
    "other tab" => {
      other = open_tab("/?step=space")
      for mm in ["150", "100"] { other.type("Space inside", mm) }
    }
    else => {
      tab.hide()
      tab.show()
      for key in ["home", "delete", "1", "0"] { tab.press(key) }
    }
  }

  expect tab.value(space_inside) == "100"
  tab.back()
  expect saved_survey(tab) == living_room(100)
}

test "what's being typed in the example stays there" {
  tab = open_with(living_room(100), "wall")
  for label in ["See an example", "Space"] { tab.click(label) }
  tab.type(space_inside, "60")
  if each(false, true) { tab.reload() }
  tab.back()
  expect tab.texts(css(".verdict dd"))[3] == "Of the 60 mm you can spare"
  expect saved_survey(tab) == living_room(100)
}

test "a thickness that's being typed stays the family's, when they go to the example" {
  tab = open_with(living_room(100), "wall")
  tab.type("Thickness of layer 1", "222")
  tab.click("See an example")
  expect text(tab, ".sum") == "520 mm old + 100 mm new = 620 mm"
  tab.click("Go to your own wall")
  expect wall_total(tab) == "542 mm"
}

test "a layer that's removed while it's being typed in comes back with that thickness" {
  tab = open_with(living_room(100), "wall")
  tab.type("Thickness of layer 2", "77")
  tab.click("Remove layer 2")
  expect wall_total(tab) == "400 mm"
  tab.click("Undo")
  expect tab.value("Thickness of layer 2") == "77" and wall_total(tab) == "477 mm"
}
