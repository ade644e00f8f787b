// A click changes the section, and so what's under the pointer for the second half of a double one.
import test_tabs { BrowserTab, css, wait }
import ./examples { Example }
import ./pages { click_layer, inspector_button, open_with, stored, stored_pins }
import ./rules/helpers { buried_valley, layer, link, survey_of }
import ./rules/survey { Landmark, Settings, Survey }

with test_tabs

// The pins that outlast one click, but not a double click. Both are undone.
fn lost_by_second_click(tab: BrowserTab, button: Str) -> List<(Int, Int)> {
  before = stored_pins(tab)
  tab.click(button)
  kept = stored_pins(tab).filter(pin => before.has(pin))
  tab.click("Undo")
  tab.double_click(button)
  left = stored_pins(tab)
  while tab.is_enabled("Undo") { tab.click("Undo") }
  kept.filter(pin => not left.has(pin))
}

test "a double click in the list loses no pin that one click keeps" {
  set_time_limit(120s)
  var survey = Example.shore.survey()
  for pin in [link(2, 4), link(3, 5), link(5, 6)] { survey.pin(pin) }
  tab = open_with(survey)
  for row in [1, 4, 6, 7, 9, 10] {
    for name in ["cut", "pin"] {
      button = css(".connections tbody tr:nth-child({row}) .{name}")
      expect lost_by_second_click(tab, button) == []
    }
  }
}

test "a double click on any other button loses no pin that one click keeps" {
  set_time_limit(120s)

  // The layers are alike, so that what's said of one pin takes the same room as the next.
  layers = List.filled_by(5, index => layer((index + 1) * 1_00, :clay))
  var survey = survey_of(layers, layers)
  for index in 1..4 { survey.pin(link(index, index)) }
  survey.rename(:left, "A")
  tab = open_with(survey)

  // The third layers are pinned, and the first with the fifth crosses every pin.
  for (left, right, panel, button) in [
    (3, 3, "Connections", inspector_button("pin")),
    (3, 3, "Connections", inspector_button("cut")),
    (1, 5, "Connections", "Release that pin"),
    (1, 5, "Connections", "Release all"),
    (1, 5, "Log A", "Remove layer 3"),
  ] {
    tab.click(panel)
    click_layer(tab, "left", left)
    click_layer(tab, "right", right)
    expect lost_by_second_click(tab, button) == []
    tab.press("escape")
  }
}

test "a double click doesn't also cut the connection that moves into the row" {
  var survey = survey_of(
    [layer(100, :fill), layer(200, :sand), layer(300, :clay)],
    [layer(100, :clay), layer(200, :fill), layer(300, :sand)],
  )
  survey.pin(link(2, 0))
  tab = open_with(survey)
  tab.double_click(css(".connections .cut"))
  expect tab.texts(css(".tally")) == ["0 pins and 1 cut, which every suggestion keeps."]
}

// Each click adds or takes away a row above the box, which brings a slider or Release all near.
test "a double click on the box for the first rock, or beside it, changes nothing else" {
  set_time_limit(120s)
  var survey = buried_valley()
  survey.pin(link(0, 0))
  survey.settings.always_join = each(none, some(Landmark.first_rock))
  tab = open_with(survey)
  line = tab.bounding_box(css(".first-rock"))
  for share in [0.02, 0.2, 0.6, 0.95] {
    for y in [2.0, line.height - 2.0] {
      tab.point_at(css(".first-rock"), share * line.width, y)
      for _ in 0..2 {
        tab.pointer_down()
        tab.pointer_up()
      }

      expect stored_pins(tab) == [(4_00, 28_00)] and tab.value("Reach of tapering layers") == "70"
      expect tab.value("Weight of position") == "60"
      while tab.is_enabled("Undo") { tab.click("Undo") }
    }
  }
}

fn percents(tab: BrowserTab) -> List<Text> { tab.texts(css(".slider .number")) }

fn point_along(tab: BrowserTab, target: Str, share: F64) {
  box = tab.bounding_box(target)
  tab.point_at(target, share * box.width, box.height / 2.0)
}

test "a double click on the least match leaves the weight of position alone" {
  (example, share, least) = each(
    (Example.valley, 0.3, "29%"),
    (Example.all[0], 0.01, "0%"),
    (Example.all[1], 0.01, "0%"),
    (Example.all[2], 0.01, "0%"),
  )
  tab = open_with(example.survey())
  tab.resize(1440, 900)
  point_along(tab, "Least match to suggest", share)
  tab.double_click("Least match to suggest")
  expect percents(tab) == [least, "60%", "70%"] and tab.value("Weight of position") == "60"
}

// Presses one point of the window, whatever comes under it, and returns what's then stored.
fn after_presses(tab: BrowserTab, target: Str, share: F64, count: Size, is_finger: Bool) -> Survey {
  point_along(tab, target, share)
  box = tab.bounding_box(target)
  for _ in 0..count {
    page = tab.bounding_box(css("html"))
    (x, y) = (box.x + share * box.width - page.x, box.y + box.height / 2.0 - page.y)
    if is_finger {
      tab.finger_down(css("html"), x, y)
      tab.finger_up()
    } else {
      tab.pointer_down()
      tab.pointer_up()
    }
  }

  now = stored(tab)
  while tab.is_enabled("Undo") { tab.click("Undo") }
  wait(1s)
  now
}

test "two quick presses on a slider do just what one does, and two near one don't move it" {
  set_time_limit(120s)
  var survey = Example.all[each(0..Example.all.size)].survey()
  survey.pin(link(0, 0))
  (width, is_finger) = each((1440, false), (1440, true), (390, true))
  tab = open_with(survey)
  tab.resize(width, 900)
  for slider in ["Least match to suggest", "Weight of position", "Reach of tapering layers"] {
    for share in [0.02, 0.3, 0.75, 0.98] {
      once = after_presses(tab, slider, share, 1, is_finger)
      twice = after_presses(tab, slider, share, 2, is_finger)
      expect once.settings != survey.settings
      expect twice.settings == once.settings and twice.decisions == survey.decisions
    }
  }

  for (control, share) in [(".first-rock label", 0.9), (".connections tr:last-child .cut", 0.1)] {
    twice = after_presses(tab, css(control), share, 2, is_finger)
    expect Settings { ..twice.settings, always_join: none } == survey.settings
  }
}

// The click has brought the weight's slider under the pointer.
fn after_click_on_least_match() -> BrowserTab {
  tab = open_with(Example.valley.survey())
  tab.resize(1440, 900)
  point_along(tab, "Least match to suggest", 0.3)
  tab.pointer_down()
  tab.pointer_up()
  tab
}

test "a later press in the same place, or a quick one elsewhere, still sets the next slider" {
  tab = after_click_on_least_match()
  is_later = each(false, true)
  if is_later { wait(600ms) } else { point_along(tab, "Weight of position", 0.5) }
  tab.pointer_down()
  tab.pointer_up()
  expect percents(tab) == ["29%", if is_later { "29%" } else { "50%" }, "70%"]
}

test "a drag, a key, a dialog and a notice all work straight after a click on a slider" {
  tab = after_click_on_least_match()
  match each("drag", "key", "dialog", "notice") {
    "drag" => {
      point_along(tab, "Least match to suggest", 0.3)
      tab.pointer_down()
      point_along(tab, "Least match to suggest", 0.5)
      tab.pointer_up()
      expect percents(tab) == ["50%", "60%", "70%"]
    }
    "key" => {
      tab.press_in("Join the first rock", "space")
      expect tab.is_checked("Join the first rock")
    }
    "dialog" => {
      tab.press_in("How it works", "enter")
      tab.click("Close")
      expect tab.count(css("dialog")) == 0
    }
    else => {
      tab.set_storage_full(true)
      tab.click("Weight of position")
      tab.click("Dismiss")
      expect not tab.is_visible("Dismiss")
    }
  }
}

test "a double click on a slider sets no other as the message about cleared data goes" {
  tab = open_with(Example.valley.survey())
  tab.resize(1440, 900)
  tab.store(:local, "survey", none)
  tab.double_click("Least match to suggest")
  expect percents(tab) == ["50%", "60%", "70%"]
}
