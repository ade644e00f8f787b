// A click changes the section, and so what's under the pointer for the second half of a double one.
import json
import test_tabs { BrowserTab, css }
import ./examples { Example }
import ./pages { click_layer, inspector_button, open_with }
import ./rules/helpers { buried_valley, layer, link, survey_of }
import ./rules/survey { Landmark, Survey }

with test_tabs

// A pin is known here by the bases of its two layers, which stay when another layer is removed.
fn saved_pins(tab: BrowserTab) -> List<(Int, Int)> {
  now = json.try_decode<Survey>(tab.stored(:local, "survey") else "")
    else panic("nothing is stored")
  now.decisions.pins.map(pin => (now.left.log.base(pin.left), now.right.log.base(pin.right)))
}

// The pins that outlast one click, but not a double click. Both are undone.
fn lost_by_second_click(tab: BrowserTab, button: Str) -> List<(Int, Int)> {
  before = saved_pins(tab)
  tab.click(button)
  kept = saved_pins(tab).filter(pin => before.has(pin))
  tab.click("Undo")
  tab.double_click(button)
  left = saved_pins(tab)
  while tab.is_enabled("Undo") { tab.click("Undo") }
  kept.filter(pin => not left.has(pin))
}

test "a double click in the list loses no pin that one click keeps" {
  set_time_limit(120s)
  var survey = Example.shore.survey()
  for pin in [link(2, 4), link(3, 5), link(5, 6)] { survey.pin(pin) }
  tab = open_with(survey)
  for row in [1, 4, 6, 7, 9, 10] {
    for name in ["cut", "pin"] {
      button = css(".connections tbody tr:nth-child({row}) .{name}")
      expect lost_by_second_click(tab, button) == []
    }
  }
}

test "a double click on any other button loses no pin that one click keeps" {
  set_time_limit(120s)

  // The layers are alike, so that what's said of one pin takes the same room as the next.
  layers = List.filled_by(5, index => layer((index + 1) * 1_00, :clay))
  var survey = survey_of(layers, layers)
  for index in 1..4 { survey.pin(link(index, index)) }
  survey.rename(:left, "A")
  tab = open_with(survey)

  // The third layers are pinned, and the first with the fifth crosses every pin.
  for (left, right, panel, button) in [
    (3, 3, "Connections", inspector_button("pin")),
    (3, 3, "Connections", inspector_button("cut")),
    (1, 5, "Connections", "Release that pin"),
    (1, 5, "Connections", "Release all"),
    (1, 5, "Log A", "Remove layer 3"),
  ] {
    tab.click(panel)
    click_layer(tab, "left", left)
    click_layer(tab, "right", right)
    expect lost_by_second_click(tab, button) == []
    tab.press("escape")
  }
}

test "a double click doesn't also cut the connection that moves into the row" {
  var survey = survey_of(
    [layer(100, :fill), layer(200, :sand), layer(300, :clay)],
    [layer(100, :clay), layer(200, :fill), layer(300, :sand)],
  )
  survey.pin(link(2, 0))
  tab = open_with(survey)
  tab.double_click(css(".connections .cut"))
  expect tab.texts(css(".tally")) == ["0 pins and 1 cut, which every suggestion keeps."]
}

// Each click adds or takes away a row above the box, which brings a slider or Release all near.
test "a double click on the box for the first rock, or beside it, changes nothing else" {
  set_time_limit(120s)
  var survey = buried_valley()
  survey.pin(link(0, 0))
  survey.settings.always_join = each(none, some(Landmark.first_rock))
  tab = open_with(survey)
  line = tab.bounding_box(css(".first-rock"))
  for share in [0.02, 0.2, 0.6, 0.95] {
    for y in [2.0, line.height - 2.0] {
      tab.point_at(css(".first-rock"), share * line.width, y)
      for _ in 0..2 {
        tab.pointer_down()
        tab.pointer_up()
      }

      expect saved_pins(tab) == [(4_00, 28_00)] and tab.value("Reach of tapering layers") == "70"
      expect tab.value("Weight of position") == "60"
      while tab.is_enabled("Undo") { tab.click("Undo") }
    }
  }
}

fn percents(tab: BrowserTab) -> List<Text> { tab.texts(css(".slider .number")) }

fn point_along(tab: BrowserTab, target: Str, share: F64) {
  box = tab.bounding_box(target)
  tab.point_at(target, share * box.width, box.height / 2.0)
}

test "a double click on the least match leaves the weight of position alone" {
  (example, share, least) = each(
    (Example.valley, 0.3, "29%"),
    (Example.all[0], 0.01, "0%"),
    (Example.all[1], 0.01, "0%"),
    (Example.all[2], 0.01, "0%"),
  )
  tab = open_with(example.survey())
  tab.resize(1440, 900)
  point_along(tab, "Least match to suggest", share)
  tab.double_click("Least match to suggest")
  expect percents(tab) == [least, "60%", "70%"] and tab.value("Weight of position") == "60"
}
